#!/bin/sh
# Tests the output and exit codes of the built program.
set -eu
. "$(dirname "$0")/helpers.sh"

# Runs a command, saves what it prints in the files out and err, and checks its exit code.
expect_exit() {
  expected_code=$1
  shift
  code=0
  "$@" > out 2> err || code=$?
  [ "$code" = "$expected_code" ] ||
    fail "$*: expected exit code $expected_code, but got $code: $(cat err)"
}

expect_text() {
  grep -qF -- "$2" "$1" || fail "expected '$2' in $1, but got: $(cat "$1")"
}

printf 'It began.1\n\n1 Ann.\n' > in
printf 'It began.[^1]\n\n[^1]: Ann.\n' > expected
expect_exit 0 "$PROGRAM" in
diff expected out

expect_exit 0 "$PROGRAM" -o saved < in
diff expected saved

cp in original
ln -s in link
expect_exit 2 "$PROGRAM" in -o link
expect_text err 'would overwrite'
expect_exit 2 "$PROGRAM" -o in < in
expect_text err 'would overwrite'
expect_exit 2 "$PROGRAM" -o saved -r link < in
expect_text err 'would overwrite'
ln in other_name
expect_exit 2 "$PROGRAM" in -r other_name
expect_text err 'would overwrite'
diff original in

expect_exit 2 "$PROGRAM" missing
expect_text err 'no such file or folder'

expect_exit 0 "$PROGRAM" --help
expect_text out usage

# A list that's lost mustn't look like a book with no doubts.
if [ -w /dev/full ]; then
  expect_exit 2 sh -c '"$PROGRAM" in 2> /dev/full'
fi
