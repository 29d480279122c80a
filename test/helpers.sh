# What the scripts share. Each runs in an empty folder, with the built program in $PROGRAM.

fail() {
  echo "$1"
  exit 1
}

# Seconds of processor time for one run, so a busy machine doesn't matter.
time_limit=10

# Runs the program on the file `in`, which $1 describes, with the options that follow. The result
# goes to the file `out`, and the list to `list`.
run_timed() {
  description=$1
  shift
  (ulimit -t "$time_limit" && exec "$PROGRAM" in "$@" -o out -r list) ||
    fail "stalled or failed on $description"
}

# Checks the last line of the list.
expect_total() {
  total=$(tail -n 1 list)
  [ "$total" = "$1" ] || fail "expected '$1', but got '$total'"
}

# Prints $1 as many times as $2 says. It may have \n in it.
repeat() {
  awk -v text="$1" -v count="$2" 'BEGIN { while (count-- > 0) printf "%s", text }'
}

# Prints 5,000 full pages with four notes each, and a new chapter every 25. Any of the settings
# below can be changed by `-v`. In a heading or a footer, # is the page's number.
large_book() {
  awk -v heading='' -v footer='#' -v first_page=1 -v pages_per_volume=5000 \
    -v marked_lines='10 20 30 40' -v has_broken_words=0 \
    -v note='Minutes, 3 May 1921.' -v note_gap='' "$@" '
  function numbered(text, page) {
    sub(/#/, page % pages_per_volume + first_page, text)
    return text
  }

  BEGIN {
    sentence = "In 1921 the club had 14 boats, and they cost 2.5 times as much"
    start = has_broken_words ? "house. " sentence "." : sentence " as before."
    end = has_broken_words ? " A boat-" : ""
    for (page = 0; page < 5000; page++) {
      last_note = page % 25 * 4
      if (heading != "") printf "%s\n\n", numbered(heading, page)
      for (line = 1; line <= 40; line++) {
        is_marked = index(" " marked_lines " ", " " line " ")
        printf "%s%s%s\n", start, (is_marked ? last_note + line / 10 : ""), end
      }

      for (at = 1; at <= 4; at++) {
        printf "%s%d %s\n", (at == 1 ? "\n" : note_gap), last_note + at, note
      }

      printf "\n%s\n\f", numbered(footer, page)
    }
  }'
}
