#!/bin/sh
# Runs ten million moves in different games through the built program, $PROGRAM. The report has to
# be a known one, however the work is cut up.
set -eu

# Kings and knights wander at random, and one move in a thousand is miscopied. The generator's
# products are small enough for any awk to get exactly.
awk 'function below(n) { seed = seed * 48271 % 2147483647; return seed % n }
BEGIN {
  seed = 1
  split("0 1 0 -1 1 1 -1 -1 1 2 2 1 -1 -2 -2 -1", files)
  split("1 0 -1 0 1 -1 1 -1 2 1 -1 -2 -2 -1 1 2", ranks)
  for (at = 0; at < 90; at++) name[at] = substr("abcdefghi", at % 9 + 1, 1) (int(at / 9) + 1)
  print "setup knknkn3/9/9/9/9/9/9/9/9/KNKNKN3"
  for (game = 0; game < 125000; game++) {
    for (at = 0; at < 90; at++) on[at] = -1
    for (piece = 0; piece < 12; piece++) { spot[piece] = piece < 6 ? piece : 75 + piece; on[spot[piece]] = piece }
    line = "game\n"
    for (left = 40 + below(81); left > 0;) {
      piece = below(12); from = spot[piece]; way = 1 + below(8) + 8 * (piece % 2)
      file = from % 9 + files[way]; rank = int(from / 9) + ranks[way]; to = 9 * rank + file
      if (from < 0 || file < 0 || file > 8 || rank < 0 || rank > 9) continue
      if (on[to] >= 0 && (on[to] < 6) == (piece < 6)) continue
      line = line name[from] (on[to] < 0 ? "-" : "x") name[below(1000) ? to : (to + 9) % 90] " "
      if (on[to] >= 0) spot[on[to]] = -1
      on[from] = -1; on[to] = piece; spot[piece] = to; left--
    }
    print line
  }
}' > records

expect_sum() {
  sum=$(cksum < "$1")
  [ "$sum" = "$2" ] || { echo "$1 has the checksum $sum, and starts with: $(head -1 "$1")"; exit 1; }
}

expect_sum records '3795369570 62836576'
plain_sum='2193775571 3331204'

# It takes well under a second. The limit leaves room for a slow and busy machine.
for cores in 1 3 8; do
  STET_CORES=$cores timeout 30 "$PROGRAM" infer --errors 100000 --rivals 3 records > report
  expect_sum report "$plain_sum"
done

cat records | timeout 30 "$PROGRAM" infer --errors 100000 --rivals 3 > report
expect_sum report "$plain_sum"

# A result after every game makes no difference.
awk 'BEGIN { split("1-0|0-1 Black wins the game|1/2-1/2 # agreed|*", endings, "|") }
{ print $0 (/^(setup|game)/ ? "" : endings[1 + games++ % 4]) }' records > ended
expect_sum ended '1479494896 64180326'
timeout 30 "$PROGRAM" infer --errors 100000 --rivals 3 ended > report
expect_sum report "$plain_sum"

# With just the errors that it takes, the rules are forced, and the report says how many it would list.
count_in() { sed -n "$2"'s/.* \([0-9,]*\)'"$3"'\.$/\1/p' "$1" | tr -d ,; }
likeliest=$(count_in report 1 ' errors')
timeout 30 "$PROGRAM" infer records > report || [ $? = 1 ]
fewest=$(count_in report 1 '')
timeout 30 "$PROGRAM" infer --errors "$fewest" records > report
sed -n 2p report | grep -q '^The limit on errors forced these rules\.'
[ "$(count_in report 2 ' errors')" -eq "$likeliest" ]

# Giving the records twice, with twice the errors, changes none of those rules.
rules_in() { sed -n 's/^\([A-Z]: .*\)  #.*/\1/p' "$1"; }
cat records records | timeout 30 "$PROGRAM" infer --errors $((2 * fewest)) > doubled
[ "$(rules_in doubled)" = "$(rules_in report)" ]
