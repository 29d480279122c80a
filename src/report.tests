import ./helpers { jumble }

// The report without its last line, which is the total.
fn findings(scan: Str) -> Text {
  text = render(book.link([scan]))
  lines = text.lines()
  lines[..lines.size - 1].join("\n")
}

test "clear matches are only counted" {
  expect render(book.link(["It began.1 It grew.2\n\n1 Ann.\n2 Bob."]))
    == "1 page, 2 notes: 2 linked, 0 linked with doubts, 0 without a marker\n"
}

test "a note with no marker is listed" {
  expect findings("It had 1 boat.\n\n1 Ann,\nand Bob.")
    == `page 1, line 3: note 1 has no convincing marker: "Ann, and Bob."`
}

test "a weak marker is listed with its reason" {
  expect findings("It began.\nIt grew. 1 Then\nit shut.\n\n1 Ann.")
    == `page 1, line 2: note 1 is doubtful at "It grew.[ 1] Then": `
      + "a space comes before it, so it may be an ordinary number"
}

test "a close rival is listed, but not one that the order rules out" {
  expect findings("It began.1\nIt grew.1\n\n1 Ann.") == """
    page 1, line 1: note 1 is doubtful at "It began.[1]": it could also be on line 2, at "It grew.[1]"
    page 1, line 2: no note was attached to "It grew.[1]"
    """
  expect findings("It began.1 It won.2\nIt grew.1\n\n1 Ann.\n2 Bob.")
    == `page 1, line 2: no note was attached to "It grew.[1]"`
}

test "a marker that two notes could have is listed" {
  expect findings("It began.1\n\n1 Ann.\n1 Bob.") == """
    page 1, line 1: note 1 is doubtful at "It began.[1]": the marker could also be for note 1
    page 1, line 4: note 2-1 has no convincing marker: "Bob."
    """
}

test "skipped numbers are listed" {
  expect findings("It began.1\n\n1 Ann.\u{c}It grew.5\n\n5 Bob.\u{c}It won.2\n\n2 Cy.") == """
    page 2, line 3: notes 2 to 4 weren't found before this one
    page 3, line 3: note 1 wasn't found before this one
    """
}

test "a number that had to be corrected is listed, in the marker or in the note" {
  expect findings("It began.7\n\n1 Ann.\n2 Bob.").starts_with(
    `page 1, line 1: note 1 is doubtful at "It began.[7]": it was scanned as a different number`
  )
  expect findings("It began.1\n\nl Ann.")
    == `page 1, line 1: note 1 is doubtful at "It began.[1]": the note's own number was scanned as l`
}

test "text that was moved from another page is listed" {
  expect findings("One.1\n\n1 Ann and\u{c}Two.\n____\nher son.")
    == "page 1, line 3: note 1 was taken to run on at the foot of page 2"
}

test "a note is left off the list only if its own number was there in the prose" (seed: u32) {
  pages = book.link([jumble(seed)])
  list = render(pages)
  for page in pages {
    for footnote in page.footnotes {
      if footnote.marker is some(marker) {
        is_exact =
          page.prose[marker.start..marker.end].replace("²", "2") == "{footnote.note.number}"
        expect is_exact or list.contains(": note {footnote.id()} is doubtful at")
      } else {
        expect list.contains(": note {footnote.id()} has no convincing marker")
      }
    }
  }
}
