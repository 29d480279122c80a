#!/bin/sh
# Runs the built program on far more than a club ever prints, and on pages of awkward shapes.
set -eu
. "$(dirname "$0")/helpers.sh"

# Ordinary pages, each with its number at the foot.
large_book > in
run_timed '5,000 pages'
expect_total '5,000 pages, 20,000 notes: 20,000 linked, 0 linked with doubts, 0 without a marker'

# The same, with a title at each foot that starts like a note, and one source for all the notes.
large_book -v footer='# Ashby F.C.' -v pages_per_volume=500 \
  -v note='Club archive' -v note_gap='\n' > in
run_timed '5,000 pages with titles'
expect_total '5,000 pages, 20,000 notes: 20,000 linked, 0 linked with doubts, 0 without a marker'
[ "$(grep -c '^[0-9]* Ashby F.C.$' out)" = 5000 ] || fail 'a title was taken into a note'

# One page with every number that a note can have.
awk 'BEGIN {
  for (note = 1; note <= 999; note++) printf "The club bought a boat.%d\n", note
  printf "\n"
  for (note = 1; note <= 999; note++) printf "%d Minutes.\n", note
}' > in
run_timed '999 notes'
expect_total '1 page, 999 notes: 999 linked, 0 linked with doubts, 0 without a marker'

# The same, with all the markers in one row.
awk 'BEGIN {
  printf "It opened in 1921.1"
  for (note = 2; note <= 999; note++) printf ",%d", note
  printf " It grew.\n\n"
  for (note = 1; note <= 999; note++) printf "%d Minutes.\n", note
}' > in
run_timed 'a row of 999 markers'
expect_total '1 page, 999 notes: 999 linked, 0 linked with doubts, 0 without a marker'

# A book whose page breaks were lost, so that only its last notes are at a foot.
repeat 'A boat.1 A flag.2\n\n1 Minutes.\n2 Ibid.\n\n' 10000 > in
run_timed 'a book with no page breaks'
tail -n 1 list | grep -q '^1 page, 2 notes: '

# One line of over a megabyte, full of things that look like markers.
repeat 'A boat.1 And a flag.* ' 50000 > in
run_timed 'one long line'
expect_total '1 page, 0 notes: 0 linked, 0 linked with doubts, 0 without a marker'
