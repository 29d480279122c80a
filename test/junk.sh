#!/bin/sh
# Junk from a scanned border or picture mustn't stall the built program.
set -eu
. "$(dirname "$0")/helpers.sh"

# Each run takes well under a second, unless the time grows with the square of the junk.
time_limit=5

{ printf 'club.'; repeat '"' 100000; echo; } > in
run_timed 'quotation marks'
cmp in out

{ printf 'club.'; repeat '*' 100000; echo; } > in
run_timed 'asterisks'
sed 's/\*/\\*/g' in | cmp - out

{ printf 'The club.*\n\n'; repeat '* A member.\n' 20000; } > in
run_timed 'bullets'
expect_total '1 page, 20,000 notes: 0 linked, 1 linked with doubts, 19,999 without a marker'

# Any one or two characters, over and over, in the prose and in a note.
set -f
set -- '"' "'" '”' '*' . , '!' ')' I l 1 - ' ' '\n'
for first; do
  for second; do
    { printf 'The club.'; repeat "$first$second" 40000; printf '\n\n1 Ann. '; } > in
    repeat "$first$second" 10000 >> in
    run_timed "a run of [$first$second]"
  done
  shift
done

# A long run of one kind, and then one of another.
for first in a ' ' '11--' '"'; do
  for second in '"' '*'; do
    { printf 'The *club'; repeat "$first" 40000; repeat "$second" 40000; } > in
    run_timed "a run of [$first] and then of [$second]"
  done
done

# Lines that could each be the first note, with different evidence above and below them.
for line in '* A member.\n' '* A member\n' '* A member.\n\n' '2 boats sank.\n' '1 A member.\n' \
  '1 See p.\n'; do
  for ending in '' '\nThe end.' '1 Minutes.'; do
    { printf 'The club.* It met.1 It won.3 It shut.4\n\n'; repeat "$line" 20000; } > in
    repeat "$ending" 1 >> in
    run_timed "lines of [$line] and then [$ending]"
  done
done
