// A page's heading changes no note, name or marker, and the text below it stays in the prose.
import server/scenarios
import ./book
import ./helpers { expect_run, note_texts, summary }
import ./made_up { FirstPage, drawn_book, framed, headings_with, page_numbers }

test "text with only the page's heading above it stays in the prose" with scenarios {
  pages: List<Str> = [
    "It began.1 It had only\n\n1 Minutes, p. 4\n",
    "2\n\nOUR CLUB\n\nfourteen men.\n",
    "It grew.2 It bought\n\n2 Accounts, p. 9\n",
    "4 OUR CLUB\n________\na boat.\n\nIt sank.\n",
  ]
  result = """
    It began.[^1] It had only

    [^1]: Minutes, p. 4

    2

    OUR CLUB

    fourteen men.

    It grew.[^2] It bought

    [^2]: Accounts, p. 9

    4 OUR CLUB
    \\_\\_\\_\\_\\_\\_\\_\\_
    a boat.

    It sank.

    """
  listed = `4 pages, 2 notes: 2 linked, 0 linked with doubts, 0 without a marker`
  expect_run("", pages, result, listed)
}

const running_titles: List<Text> = [
  "OUR CLUB", "OUR CLUB.", "Ashby F.C.", "25 Years of Rowing", "A short history",
]

test "a heading on each page changes no note, name or marker" (seed: u32, first_page: FirstPage) {
  scans = drawn_book(seed)
  expected = summary(scans)
  title = running_titles[Int(seed) % running_titles.size]
  for heading in page_numbers + headings_with(title) {
    for gap in ["\n", "\n\n", "\n____\n", "\n\n____\n\n"] {
      expect (heading + gap, summary(framed(scans, "{heading}{gap}@", first_page)))
        == (heading + gap, expected)
    }
  }
}

test "a heading on one page keeps the text below it out of the note before" {
  heading = each(
    page_numbers
      + running_titles.flat_map(title => headings_with(title))
      + ["1922", "# A short history."]
  )
  for gap in ["\n\n", "\n____\n", "\n____\n\n", "\n\n____\n"] {
    for text in ["fourteen men.", "a boat.\n\nIt sank.", "Mr Ames."] {
      page = heading.replace("#", "2") + gap + text
      pages = book.link(["It began.1 It had\n\n1 Minutes, p. 4", page])
      expect note_texts(pages) == ["Minutes, p. 4"] and pages[1].prose == page
    }
  }
}

test "a second byte-order mark hides a page number from the notes, but not from the markers" {
  marks = "\u{feff}\u{feff}"
  expect summary(["{marks}12\n\n1 Ann."]) == ["1 Ann. <none>"]
  expect summary(["{marks}12\nOUR CLUB. 1\n\nIt began.\n\n1 Ann."]) == ["1 Ann. <none>"]
}
