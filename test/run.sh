#!/bin/sh
# Tests the output and exit codes of the built program, $PROGRAM. It runs in an empty folder.
set -eu

# Runs a command, saves what it prints in the files out and err, and checks its exit code.
expect_exit() {
  expected_code=$1
  shift
  code=0
  "$@" > out 2> err || code=$?
  if [ "$code" != "$expected_code" ]; then
    echo "$*: expected exit code $expected_code, but got $code: $(cat err)"
    exit 1
  fi
}

expect_text() {
  grep -qF -- "$2" "$1" || { echo "expected '$2' in $1, but got: $(cat "$1")"; exit 1; }
}

printf 'setup R2\ngame\na1-c1\n' > records
echo 'R: slides sideways, never capturing' > rules
expect_exit 0 "$PROGRAM" check rules records
expect_text out Accepted

expect_exit 2 "$PROGRAM" check rules missing
expect_text err 'no such file or folder'

# There's no summary of records that were lost.
expect_exit 3 sh -c '"$PROGRAM" emend rules records >&-'
expect_text err 'output was lost'
[ "$(wc -l < err)" -eq 1 ]

# A word of 5 MB is quoted only in part, at four bytes for each escape.
head -c 5000000 /dev/zero > zeros
for command in 'infer zeros' 'check zeros records' 'emend rules zeros'; do
  expect_exit 2 "$PROGRAM" $command
  expect_text err 'oldrules: zeros:1: '
  expect_text err "but found \`$(printf '%0200d' 0 | sed 's/0/\\x00/g')...\`"
done

expect_exit 0 "$PROGRAM" --help
expect_text out usage
