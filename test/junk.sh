#!/bin/sh
# Junk from a scanned border or picture mustn't stall the built program.
set -eu

# Prints $1 as many times as $2 says. It may have \n in it.
repeat() {
  awk -v junk="$1" -v count="$2" 'BEGIN { while (count-- > 0) printf "%s", junk }'
}

# Links the file `in`, which $1 describes. That takes well under a second, unless the time grows
# with the square of the junk. The limit is on processor time, so a busy machine doesn't matter.
link() {
  (ulimit -t 5 && exec "$PROGRAM" in -o out -r list) || { echo "stalled or failed on $1"; exit 1; }
}

expect_total() {
  total=$(tail -n 1 list)
  [ "$total" = "$1" ] || { echo "expected '$1', but got '$total'"; exit 1; }
}

{ printf 'club.'; repeat '"' 100000; echo; } > in
link 'quotation marks'
cmp in out

{ printf 'club.'; repeat '*' 100000; echo; } > in
link 'asterisks'
sed 's/\*/\\*/g' in | cmp - out

{ printf 'The club.*\n\n'; repeat '* A member.\n' 20000; } > in
link 'bullets'
expect_total '1 page, 20,000 notes: 0 linked, 1 linked with doubts, 19,999 without a marker'
