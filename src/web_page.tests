fn rendered(scan: Str) -> Text { render(book.link([scan])) }

test "a marker and its note link to each other" {
  html = rendered("It began.1\n\n1 Ann.")
  expect html.contains("It began.<sup class='sure'><a id='marker-1' href='#note-1'>1</a></sup>")
  expect html.contains("<p id='note-1'><a href='#marker-1'>1</a> Ann.</p>")
}

test "a doubtful marker and a note with none stand out" {
  html = rendered("It began.l It had 2 boats.\n\n1 Ann.\n2. Bob.")
  expect html.contains("It began.<sup class='doubtful'>")
  expect html.contains("Ann. <mark>Check the marker: it was scanned as something other than digits")
  expect html.contains("<p id='note-2'>2. Bob. <mark>No marker was found.</mark></p>")
}

test "scanned text can't add markup" {
  expect not rendered("<script> began.1\n\n1 Ann <script>.").contains("<script")
}
