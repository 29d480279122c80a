#!/bin/sh
# Gives stand-ins to far more notes than a club ever prints, with the built program.
set -eu

# Writes the file `in`, which $1 describes, in each format, joined and not. Each result has to have
# $2 warnings, and the same list as without stand-ins. The limit is on processor time, so a busy
# machine doesn't matter.
expect_stand_ins() {
  for join in '' --join; do
    "$PROGRAM" in $join -o out -r plain_list
    for format in markdown html; do
      (ulimit -t 10 && exec "$PROGRAM" in --stand-ins $join -f $format -o out -r list) ||
        { echo "stalled or failed on $1"; exit 1; }
      count=$(grep -oF 'Marker not found' out | wc -l)
      [ "$count" -eq "$2" ] || { echo "expected $2 stand-ins on $1, but got $count"; exit 1; }
      cmp plain_list list
    done
  done
}

# Each page has lost its first and last markers, and ends in a broken word.
awk 'BEGIN {
  for (page = 0; page < 5000; page++) {
    first = page % 25 * 4
    for (line = 1; line <= 40; line++) {
      printf "house. In 1921 the club had 14 boats, and they cost 2.5 times as much."
      if (line == 20 || line == 30) printf "%d", first + line / 10
      printf " A boat-\n"
    }
    printf "\n"
    for (note = 1; note <= 4; note++) printf "%d Minutes, 3 May 1921.\n", first + note
    printf "\n%d\n\f", page + 1
  }
}' > in
expect_stand_ins '5,000 pages' 10000

awk 'BEGIN {
  printf "The club.*\n"
  for (line = 0; line < 100000; line++) printf "a-\n"
  printf "\n"
  for (line = 0; line < 20000; line++) printf "* A member.\n"
}' > in
expect_stand_ins 'bullets below a column of hyphens' 19999
