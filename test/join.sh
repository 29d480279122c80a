#!/bin/sh
# Joins far more than a club ever prints, and junk of awkward shapes, with the built program.
set -eu
. "$(dirname "$0")/helpers.sh"

expect_count() {
  count=$(grep -cF -- "$2" "$1" || true)
  [ "$count" = "$3" ] || fail "expected '$2' on $3 lines of $1, but got $count"
}

# 5,000 full pages that are all one paragraph, with a word broken at every line's end. They're
# numbered from 2100, since 1500 to 2099 would be years.
large_book -v has_broken_words=1 -v heading='# OUR CLUB' -v first_page=2100 > in
for format in markdown html; do
  run_timed '5,000 pages' --join -f $format
  grep -v '^<title>' out > text  # A web page's title repeats its first line.
  expect_count text 'A boathouse.' 199999
  expect_count out 'OUR CLUB' 0
  expect_count list 'page 1, line 1: the running title "OUR CLUB" was dropped from 5,000 pages' 1
  expect_count list '"boat-house" was joined as "boathouse"' 199999
  expect_count list '5,000 pages, 20,000 notes: 20,000 linked' 1
done

# One word that's broken 100,000 times, in the prose and in a note.
{ printf 'The club.1\n'; repeat 'a-\n' 100000; printf '\n1 Ann\n'; repeat 'a-\n' 100000; } > in
run_timed 'a column of hyphens' --join
expect_count list 'was joined as' 199998

# Pages with nothing but a number that doesn't keep pace, and one line.
repeat 'CLUB\n\n7\n\f' 50000 > in
run_timed 'nearly empty pages' --join
expect_count list '"7" was kept from the foot of the page' 50000
expect_count list '"CLUB" was dropped from 49,999 pages' 1
