// Where `--stand-ins` puts its markers, and that it changes nothing else.
import unicode
import server/scenarios
import ./book { Page }
import ./helpers { expect_run, joined_outline, linked, outline, with_stand_ins }
import ./made_up { broken_book, scans_from }
import ./report

// Page by page.

test "a note with no marker gets a stand-in on request" with scenarios {
  pages: List<Str> = ["The club began.1 It had two boats.\n\n1 Minutes.\n2 Accounts.\n"]
  result = """
    The club began.[^1] It had two boats.[^2]

    [^1]: Minutes.

    [^2]: **Marker not found (page 1):** Accounts.

    """
  listed = `page 1, line 4: note 2 has no convincing marker: "Accounts."`
  expect_run("--stand-ins", pages, result, listed)
}

test "several stand-ins follow a marker, above the page number" with scenarios {
  pages: List<Str> = ["The club began.1\n\n1 Minutes.\n2 Accounts.\n3 Ibid.\n\n17\n"]
  result = """
    The club began.[^1][^2][^3]

    [^1]: Minutes.

    [^2]: **Marker not found (page 1):** Accounts.

    [^3]: **Marker not found (page 1):** Ibid.

    17

    """
  listed = `1 page, 3 notes: 1 linked, 0 linked with doubts, 2 without a marker`
  expect_run("--stand-ins", pages, result, listed)
}

test "a stand-in takes no quantity or year" with scenarios {
  pages: List<Str> = [
    "The club grew.1 Each oar cost £1.2 then.\n\nIt had 2 boats in 1921\n\n1 Minutes.\n2 Accounts, kept by\nthe treasurer.\n",
  ]
  result = """
    The club grew.[^1] Each oar cost £1.2 then.

    It had 2 boats in 1921[^2]

    [^1]: Minutes.

    [^2]: **Marker not found (page 1):** Accounts, kept by
        the treasurer.

    """
  listed = `note 2 has no convincing marker`
  expect_run("--stand-ins", pages, result, listed)
}

test "a page with no prose has no stand-in" with scenarios {
  pages: List<Str> = ["The club began.1\n\n1 Minutes.\n", "__________\n2 Accounts.\n"]
  result = """
    The club began.[^1]

    [^1]: Minutes.

    > **Note without a marker:** 2 Accounts.

    """
  listed = `2 pages, 2 notes: 1 linked, 0 linked with doubts, 1 without a marker`
  expect_run("--stand-ins", pages, result, listed)
}

test "a stand-in keeps the markers in the order of their notes" with scenarios {
  pages: List<Str> = ["The club began. It grew.2 It shut.\n\n1 Minutes.\n2 Accounts.\n"]
  result = """
    The club began. It grew.[^1][^2] It shut.

    [^1]: **Marker not found (page 1):** Minutes.

    [^2]: Accounts.

    """
  listed = `1 page, 2 notes: 1 linked, 0 linked with doubts, 1 without a marker`
  expect_run("--stand-ins", pages, result, listed)
}

// Where the stand-ins go in `prose`, if notes 1 to 3 are below it.
fn above_three_notes(prose: Str) -> Text {
  outline(with_stand_ins(linked("{prose}\n____\n1 Ann.\n2 Bob.\n3 Cy.")))
}

test "stand-ins follow the last word, with its punctuation and its marker" {
  expect above_three_notes("It began.1 It grew.2 It won (twice).")
    == "It began.<1:1> It grew.<2:2> It won (twice).<3:>"
  expect above_three_notes("It began.1") == "It began.<1:1><2:><3:>"
  expect above_three_notes("It met Ames¹,") == "It met Ames<1:¹>,<2:><3:>"
  expect above_three_notes("It began.\n\nIn 1921") == "It began.\n\nIn 1921<1:><2:><3:>"
  expect above_three_notes("It began.\n* * *") == "It began.\n* * *<1:><2:><3:>"
  expect above_three_notes("Café\u{a0} \u{200b}").starts_with("Café<1:><2:><3:>\u{a0}")
}

test "stand-ins pass over the last words that end in a hyphen, but never over a marker" {
  hyphen = each("-", "\u{ad}", "\u{2010}", "\u{2011}")
  expect above_three_notes("A com{hyphen}\nmit{hyphen}") == "A<1:><2:><3:> com{hyphen}\nmit{hyphen}"
  expect above_three_notes("It met.\n\n1921{hyphen}") == "It met.<1:><2:><3:>\n\n1921{hyphen}"
  expect above_three_notes("A boat{hyphen}\nhouse—") == "A boat{hyphen}\nhouse—<1:><2:><3:>"
  expect above_three_notes("It grew.1Then{hyphen}") == "It grew.<1:1><2:><3:>Then{hyphen}"
}

test "a stand-in comes before the marker of a later note" {
  expect above_three_notes("It began. It grew.3 It shut.")
    == "It began. It grew.<1:><2:><3:3> It shut."
  expect above_three_notes("It began.1 It grew.3 It shut.")
    == "It began.<1:1> It grew.<2:><3:3> It shut."
  expect above_three_notes("It grew. 2 It shut.") == "It grew.<1:><2: 2> It shut.<3:>"
}

test "a page with no word to follow has no stand-in" {
  prose = each("", "boat-", "com-\nmit-")
  expect above_three_notes(prose) == "{prose} (no 1) (no 2) (no 3)"
}

// In the joined text.

test "joined, a stand-in stays where its page ended" with scenarios {
  pages: List<Str> = [
    "The club began.1\n\n1 Minutes.\n\n11\n",
    "The shed fell.1 The debt was paid by\n\n1 Accounts.\n2 Told by Mrs Hale.\n\n12\n",
    "Mr Ames, who had been the first\ncaptain.3\n\n3 Ibid.\n\n13\n",
  ]
  result = """
    The club began.[^1]

    The shed fell.[^2-1] The debt was paid by[^2-2]
    Mr Ames, who had been the first
    captain.[^2-3]

    [^1]: Minutes.

    [^2-1]: Accounts.

    [^2-2]: **Marker not found (page 2):** Told by Mrs Hale.

    [^2-3]: Ibid.

    """
  listed = `page 2, line 4: note 2-2 has no convincing marker`
  expect_run("--stand-ins --join", pages, result, listed)
}

test "joined, a word is still mended after a stand-in" with scenarios {
  pages: List<Str> = [
    "The club began.1 It built a boat-\n\n1 Minutes.\n2 Accounts.\n",
    "house.3 It still stands.\n\n3 Ibid.\n",
  ]
  result = """
    The club began.[^1] It built a[^2] boathouse.[^3]
    It still stands.

    [^1]: Minutes.

    [^2]: **Marker not found (page 1):** Accounts.

    [^3]: Ibid.

    """
  listed = `page 1, line 1: "boat-house" was joined as "boathouse"`
  expect_run("--stand-ins --join", pages, result, listed)
}

fn joined_with_stand_ins(scan: Str) -> Text { joined_outline(with_stand_ins(linked(scan))) }

test "a line with a stand-in is never dropped, and still counts toward dropping the others" {
  expect joined_with_stand_ins("4 CLUB\n____\n1 Ann.|5 CLUB\nTwo.") == "4 CLUB<1:>\n\nTwo."
}

test "a stand-in moves up with the end of a broken word" {
  expect joined_with_stand_ins("A boat-\nhouse.\n\n1 Ann.") == "A boathouse.<1:>"
  expect joined_with_stand_ins("A boat-\nhouse com-\n\n1 Ann.|mittee.")
    == "A boathouse<1:>\ncommittee."
}

test "a stand-in doesn't change whether its page ends in mid-sentence" {
  notes = "\n\n1 Ann.\n2 Bob.\n3 Cy.|Mr Ames\nrowed."
  expect joined_with_stand_ins("It met{notes}") == "It met<1:><2:><3:>\nMr Ames\nrowed."
  expect joined_with_stand_ins("It met.{notes}") == "It met.<1:><2:><3:>\n\nMr Ames\nrowed."
  expect joined_with_stand_ins("It met Hale¹,{notes}")
    == "It met Hale<1:¹>,<2:><3:>\nMr Ames\nrowed."
  expect joined_with_stand_ins("It met.¹,³{notes}") == "It met.<1:¹>,<2:><3:³>\n\nMr Ames\nrowed."
}

// On generated books.

// A plain version of the rule, which tries every position in the prose.
fn plain_stand_in(page: Page, index: Size) -> Size? {
  if page.footnotes[index].marker is not none { return none }
  for later in page.footnotes[index..] {
    if later.marker is some(marker) { return marker.start }
  }

  var last: Size? = none, word = ""
  for (at, c) in unicode.char_indices("{page.prose} ") {
    is_broken = ["-", "\u{ad}", "\u{2010}", "\u{2011}"].any(hyphen => word.ends_with(hyphen))
    if c.is_space() and not word.is_blank() and not is_broken { last = at }
    if page.footnotes.any(each => each.marker?.end == at) { last = at }
    if c.is_space() { word.clear() } else { word.push_char(c) }
  }

  last
}

test "stand-ins go where the plain version puts them, and change nothing else" (seed: u32) {
  for scan in scans_from(seed) + [broken_book(seed)] {
    (before, after) = (book.link([scan]), with_stand_ins(book.link([scan])))
    for position, page in before {
      expect after[position].prose == page.prose
      expect after[position].footnotes.map(each => (each.id(), each.marker))
        == page.footnotes.map(each => (each.id(), each.marker))
      expect after[position].footnotes.map(each => each.stand_in)
        == List.filled_by(page.footnotes.size, index => plain_stand_in(page, index))
    }

    expect report.render(after) == report.render(before)
  }
}

test "a reader meets the markers and the stand-ins in the order of their notes" (seed: u32) {
  for scan in scans_from(seed) + [broken_book(seed)] {
    for page in with_stand_ins(book.link([scan])) {
      met = page.spans().filter_map(span => if span is :marker(at) { at.footnote } else { none })
      expect met == List.filled_by(page.footnotes.size, index => index)
        or met.is_empty() and page.prose.words().all(word => word.ends_with("-") or word.is_blank())
    }
  }
}
