#!/bin/sh
# Gives stand-ins to far more notes than a club ever prints, with the built program.
set -eu
. "$(dirname "$0")/helpers.sh"

# Writes the file `in`, which $1 describes, in each format, joined and not. Each result has to have
# $2 warnings, and the same list as without stand-ins.
expect_stand_ins() {
  for join in '' --join; do
    run_timed "$1" $join
    mv list plain_list
    for format in markdown html; do
      run_timed "$1" --stand-ins $join -f $format
      count=$(grep -oF 'Marker not found' out | wc -l)
      [ "$count" -eq "$2" ] || fail "expected $2 stand-ins on $1, but got $count"
      cmp plain_list list
    done
  done
}

# Each page has lost its first and last markers, and ends in a broken word.
large_book -v has_broken_words=1 -v marked_lines='20 30' > in
expect_stand_ins '5,000 pages' 10000

{ printf 'The club.*\n'; repeat 'a-\n' 100000; echo; repeat '* A member.\n' 20000; } > in
expect_stand_ins 'bullets below a column of hyphens' 19999
