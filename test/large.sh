#!/bin/sh
# Runs the built program on far more than a club ever prints, and on pages of awkward shapes.
set -eu

# Links the file `in`, and checks the last line of the list.
expect_total() {
  "$PROGRAM" in -o out -r list
  total=$(tail -n 1 list)
  [ "$total" = "$1" ] || { echo "expected '$1', but got '$total'"; exit 1; }
}

# 5,000 full pages, with a new chapter every 25.
awk 'BEGIN {
  for (page = 0; page < 5000; page++) {
    first = page % 25 * 4
    for (line = 1; line <= 40; line++) {
      printf "In 1921 the club had 14 boats, and they cost 2.5 times as much as before."
      if (line % 10 == 0) printf "%d", first + line / 10
      printf "\n"
    }
    printf "\n"
    for (note = 1; note <= 4; note++) printf "%d Minutes, 3 May 1921.\n", first + note
    printf "\n%d\n\f", page + 1
  }
}' > in
expect_total '5,000 pages, 20,000 notes: 20,000 linked, 0 linked with doubts, 0 without a marker'

# The same, with a title at each foot that starts like a note, and one source for all the notes.
awk 'BEGIN {
  for (page = 0; page < 5000; page++) {
    first = page % 25 * 4
    for (line = 1; line <= 40; line++) {
      printf "In 1921 the club had 14 boats, and they cost 2.5 times as much as before."
      if (line % 10 == 0) printf "%d", first + line / 10
      printf "\n"
    }
    for (note = 1; note <= 4; note++) printf "\n%d Club archive\n", first + note
    printf "\n%d Ashby F.C.\n\f", page % 500 + 1
  }
}' > in
expect_total '5,000 pages, 20,000 notes: 20,000 linked, 0 linked with doubts, 0 without a marker'
[ "$(grep -c '^[0-9]* Ashby F.C.$' out)" = 5000 ] || { echo "a title was taken into a note"; exit 1; }

# One page with every number that a note can have.
awk 'BEGIN {
  for (note = 1; note <= 999; note++) printf "The club bought a boat.%d\n", note
  printf "\n"
  for (note = 1; note <= 999; note++) printf "%d Minutes.\n", note
}' > in
expect_total '1 page, 999 notes: 999 linked, 0 linked with doubts, 0 without a marker'

# The same, with all the markers in one row.
awk 'BEGIN {
  printf "It opened in 1921.1"
  for (note = 2; note <= 999; note++) printf ",%d", note
  printf " It grew.\n\n"
  for (note = 1; note <= 999; note++) printf "%d Minutes.\n", note
}' > in
expect_total '1 page, 999 notes: 999 linked, 0 linked with doubts, 0 without a marker'

# A book whose page breaks were lost, so that only its last notes are at a foot.
awk 'BEGIN {
  for (page = 0; page < 10000; page++) printf "A boat.1 A flag.2\n\n1 Minutes.\n2 Ibid.\n\n"
}' > in
"$PROGRAM" in -o out -r list
tail -n 1 list | grep -q '^1 page, 2 notes: '

# One line of over a megabyte, full of things that look like markers.
awk 'BEGIN { for (i = 0; i < 50000; i++) printf "A boat.1 And a flag.* " }' > in
expect_total '1 page, 0 notes: 0 linked, 0 linked with doubts, 0 without a marker'
