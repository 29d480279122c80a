#!/bin/sh
# Junk from a scanned border or picture mustn't stall the built program.
set -eu

# Prints $1 as many times as $2 says. It may have \n in it.
repeat() {
  awk -v junk="$1" -v count="$2" 'BEGIN { while (count-- > 0) printf "%s", junk }'
}

# Links the file `in`, which $1 describes. That takes well under a second, unless the time grows
# with the square of the junk. The limit is on processor time, so a busy machine doesn't matter.
link() {
  (ulimit -t 5 && exec "$PROGRAM" in -o out -r list) || { echo "stalled or failed on $1"; exit 1; }
}

expect_total() {
  total=$(tail -n 1 list)
  [ "$total" = "$1" ] || { echo "expected '$1', but got '$total'"; exit 1; }
}

{ printf 'club.'; repeat '"' 100000; echo; } > in
link 'quotation marks'
cmp in out

{ printf 'club.'; repeat '*' 100000; echo; } > in
link 'asterisks'
sed 's/\*/\\*/g' in | cmp - out

{ printf 'The club.*\n\n'; repeat '* A member.\n' 20000; } > in
link 'bullets'
expect_total '1 page, 20,000 notes: 0 linked, 1 linked with doubts, 19,999 without a marker'

# Any one or two characters, over and over, in the prose and in a note.
set -f
set -- '"' "'" '”' '*' . , '!' ')' I l 1 - ' ' '\n'
for first; do
  for second; do
    { printf 'The club.'; repeat "$first$second" 40000; printf '\n\n1 Ann. '; } > in
    repeat "$first$second" 10000 >> in
    link "a run of [$first$second]"
  done
  shift
done

# A long run of one kind, and then one of another.
for first in a ' ' '11--' '"'; do
  for second in '"' '*'; do
    { printf 'The *club'; repeat "$first" 40000; repeat "$second" 40000; } > in
    link "a run of [$first] and then of [$second]"
  done
done

# Lines that could each be the first note, with different evidence above and below them.
for line in '* A member.\n' '* A member\n' '* A member.\n\n' '2 boats sank.\n' '1 A member.\n' \
  '1 See p.\n'; do
  for ending in '' '\nThe end.' '1 Minutes.'; do
    { printf 'The club.* It met.1 It won.3 It shut.4\n\n'; repeat "$line" 20000; } > in
    repeat "$ending" 1 >> in
    link "lines of [$line] and then [$ending]"
  done
done
