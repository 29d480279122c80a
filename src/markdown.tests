fn rendered(scan: Str) -> Text { render(book.link([scan])) }

test "a marker becomes a reference, and its note a definition" {
  expect rendered("It began.1\n\n1 Ann,\nand Bob.\n\n7\n")
    == "It began.[^1]\n\n[^1]: Ann,\n    and Bob.\n\n7\n"
}

test "a note with no marker stays visible, with its number as scanned" {
  expect rendered("It began.\n\n1. Ann,\nand Bob.")
    == "It began.\n\n> **Note without a marker:** 1\\. Ann,\n> and Bob.\n"
}

test "an indented paragraph doesn't become code" {
  expect rendered("\tIt began.1\n\n1 Ann.") == "It began.[^1]\n\n[^1]: Ann.\n"
}

test escape {
  "see [^1] and [sic]"                 => "see [\\^1] and [sic]"
  "[a](b) [c]: d"                      => "[a\\](b) [c\\]: d"
  "`so' *it* <b>"                      => "\\`so' \\*it\\* \\<b>"
  "M&S &#49;"                          => "M&S \\&#49;"
  "# 1\n- 7 -"                         => "\\# 1\n\\- 7 -"
  "1921. It began in\n1920. It\n1. No" => "1921\\. It began in\n1920. It\n1\\. No"
  "3.5 miles"                          => "3.5 miles"
}
