#!/bin/sh
# Joins far more than a club ever prints, and junk of awkward shapes, with the built program.
set -eu

# Joins the file `in`, which $1 describes, in the format $2. The limit is on processor time, so a
# busy machine doesn't matter.
join_pages() {
  (ulimit -t 10 && exec "$PROGRAM" in --join -f "$2" -o out -r list) ||
    { echo "stalled or failed on $1"; exit 1; }
}

expect_count() {
  count=$(grep -cF -- "$2" "$1" || true)
  [ "$count" = "$3" ] || { echo "expected '$2' on $3 lines of $1, but got $count"; exit 1; }
}

# 5,000 full pages that are all one paragraph, with a word broken at every line's end. They're
# numbered from 2100, since 1500 to 2099 would be years.
awk 'BEGIN {
  for (page = 0; page < 5000; page++) {
    first = page % 25 * 4
    printf "%d OUR CLUB\n\n", page + 2100
    for (line = 1; line <= 40; line++) {
      printf "house. In 1921 the club had 14 boats, and they cost 2.5 times as much."
      if (line % 10 == 0) printf "%d", first + line / 10
      printf " A boat-\n"
    }
    printf "\n"
    for (note = 1; note <= 4; note++) printf "%d Minutes, 3 May 1921.\n", first + note
    printf "\n%d\n\f", page + 2100
  }
}' > in
for format in markdown html; do
  join_pages '5,000 pages' $format
  grep -v '^<title>' out > text  # A web page's title repeats its first line.
  expect_count text 'A boathouse.' 199999
  expect_count out 'OUR CLUB' 0
  expect_count list 'page 1, line 1: the running title "OUR CLUB" was dropped from 5,000 pages' 1
  expect_count list '"boat-house" was joined as "boathouse"' 199999
  expect_count list '5,000 pages, 20,000 notes: 20,000 linked' 1
done

# One word that's broken 100,000 times, in the prose and in a note.
awk 'BEGIN {
  printf "The club.1\n"
  for (line = 0; line < 100000; line++) printf "a-\n"
  printf "\n1 Ann\n"
  for (line = 0; line < 100000; line++) printf "a-\n"
}' > in
join_pages 'a column of hyphens' markdown
expect_count list 'was joined as' 199998

# Pages with nothing but a number that doesn't keep pace, and one line.
awk 'BEGIN { for (page = 0; page < 50000; page++) printf "CLUB\n\n7\n\f" }' > in
join_pages 'nearly empty pages' markdown
expect_count list '"7" was kept from the foot of the page' 50000
expect_count list '"CLUB" was dropped from 49,999 pages' 1
