#!/bin/sh
# Runs a million moves through `infer` and `check` in the built program, $PROGRAM. emend.sh does the
# same for `emend`.
set -eu
examples=$(dirname "$0")/../examples

# Prints a file 1,000 times.
thousandfold() {
  awk '{ text = text $0 "\n" } END { for (i = 0; i < 1000; i++) printf "%s", text }' "$1"
}

# Keeps the rules of a report, without their counts.
rules_in() { sed -n 's/^\([A-Z]: .*\)  #.*/\1/p' "$1"; }

# The last move is a rook's leap, so it's only caught if every move is tested.
thousandfold "$examples/chess.txt" > records
printf 'game\na1-b3\n' >> records

# It takes well under a second. The limit leaves room for a slow and busy machine.
timeout 30 "$PROGRAM" infer --errors 1 records > report
grep -qxF 'Likely rules for 1,000,001 moves in 12,001 games, with 1 error.' report
grep -qF 'move 1, a1-b3: no rule for R permits it' report

rules_in report > rules
grep -qxF 'R: slides orthogonally, moving or capturing by landing' rules
timeout 30 "$PROGRAM" check --errors 1 rules < records > verdict
grep -q '^Accepted' verdict

code=0
timeout 30 "$PROGRAM" check rules records > verdict || code=$?
[ "$code" = 1 ]
grep -q '^Rejected' verdict

# This is one game on one line, on the largest board.
awk 'BEGIN {
  printf "setup R25"
  for (i = 0; i < 25; i++) printf "/26"
  printf "\ngame\n"
  for (i = 0; i < 250000; i++) printf "a26-z26 z26-z1 z1-a1 a1-a26 "
}' > records
timeout 30 "$PROGRAM" infer records > report
grep -qxF 'Likely rules for 1,000,000 moves in 1 game, with 0 errors.' report
