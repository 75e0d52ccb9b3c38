#!/bin/sh
# Has the built program, $PROGRAM, correct a million moves with about a thousand slips.
set -eu

# Queens wander at random, in games of 80 moves and of 1,000. One move in a thousand has its start or
# its landing miscopied by a rank. The generator's products are small enough for any awk.
awk 'function below(n) { seed = seed * 48271 % 2147483647; return seed % n }
BEGIN {
  seed = 1
  split("0 1 0 -1 1 1 -1 -1", files)
  split("1 0 -1 0 1 -1 1 -1", ranks)
  for (at = 0; at < 144; at++) name[at] = substr("abcdefghijkl", at % 12 + 1, 1) (int(at / 12) + 1)
  print "setup qqqqqq6/12/12/12/12/12/12/12/12/12/12/QQQQQQ6"
  for (game = 0; game < 6750; game++) {
    for (at = 0; at < 144; at++) on[at] = 0
    for (piece = 0; piece < 12; piece++) { spot[piece] = piece < 6 ? piece : 126 + piece; on[spot[piece]] = 1 }
    printf "game"
    for (move = 0; move < (game < 500 ? 1000 : 80);) {
      piece = below(12); from = to = spot[piece]; way = 1 + below(8)
      for (left = 1 + below(11); left > 0; left--) {
        file = to % 12 + files[way]; rank = int(to / 12) + ranks[way]
        if (file < 0 || file > 11 || rank < 0 || rank > 11 || on[12 * rank + file]) break
        to = 12 * rank + file
      }
      if (to == from) continue
      slip = below(2000)
      printf "%s%s-%s", move++ % 10 ? " " : "\n", name[slip == 0 ? (from + 12) % 144 : from], name[slip == 1 ? (to + 12) % 144 : to]
      on[from] = 0; on[to] = 1; spot[piece] = to
    }
    print ""
  }
}' > records
echo 'Q: slides in all eight directions, never capturing' > rules

# It takes about a second. The limit leaves room for a slow and busy machine.
timeout 30 "$PROGRAM" emend --errors 1000 rules records > emended 2> summary
grep -qxF '950 corrections in 762 games. Errors: 21,988 before, 310 after.' summary
"$PROGRAM" check --errors 21988 rules records > verdict
grep -qxF 'Accepted: 1,000,000 moves in 6,750 games, with 21,988 errors.' verdict
"$PROGRAM" check --errors 310 rules emended > verdict
grep -qxF 'Accepted: 1,000,000 moves in 6,750 games, with 310 errors.' verdict

cat records | STET_CORES=1 timeout 50 "$PROGRAM" emend --errors 1000 rules > piped 2> again
cmp piped emended
cmp again summary

# Putting back the noted moves and removing the notes gives the records.
awk '/^game/ { moves = 0 }
/^[a-l][0-9]/ {
  notes = split($0, parts, "  # move ")
  $0 = parts[1]
  for (i = 2; i <= notes; i++) { split(parts[i], words, " "); $(words[1] - moves) = words[3] }
  moves += NF
}
{ print }' emended | cmp - records
