// Titles and page numbers at the foot are told from notes, on books whose right answer is known.
import random
import server/scenarios
import ./book
import ./helpers { expect_run, linked, note_texts, outline, summary }
import ./made_up { FirstPage, drawn_book, framed, headings_with, page_numbers }

// Lines that are footers.

test "a running title below the notes is neither a note nor part of one" {
  pages = book.link(["It began.1\n\n1 Ann.\n\n12 Our Club", "It grew.2\n\n2 Bob.\n\nOur Club\n13"])
  expect pages.map(page => page.footer) == ["12 Our Club", "Our Club\n13"]
  expect pages.flat_map(page => page.footnotes.map(each => each.note.text)) == ["Ann.", "Bob."]
}

test "a page number that's also a note's doesn't make a running title a note" {
  scan = "One.1\n\n1 Ann.\n\n1 Our Club|Two.2 More.3\n\n2 Bob.\n3 Cy.\n\n2 Our Club"
  expect note_texts(linked(scan)) == ["Ann.", "Bob.", "Cy."]
  expect outline(linked(scan)) == "One.<1:1> / Two.<2:2> More.<3:3>"
}

test "a page number may be above the title, or in Roman numerals" {
  expect note_texts(linked("One.1\n\n1 Ann.\n\n12\nOur Club|Two.2\n\n2 Bob.\n\n13\nOur Club"))
    == ["Ann.", "Bob."]
  expect note_texts(linked("One.1\n\n1 Ann.\n\niv")) == ["Ann."]
}

test "a title at the foot may have a Roman numeral, or differ on facing pages" {
  footers = each(
    ["viii PREFACE", "PREFACE ix", "x PREFACE", "PREFACE xi"],
    ["2 Ashby F.C.", "3 THE WAR.", "4 Ashby F.C.", "5 THE WAR."],
    ["2 Season 1921", "3 Season 1922", "4 Season 1923", "5 Season 1924"],
  )
  scans: List<Text> = ["It met.1\n\n1 Ann.", "It won.", "It lost.", "It shut.2\n\n2 Bob."]
  pages = book.link(List.filled_by(4, at => "{scans[at]}\n\n{footers[at]}"))
  expect note_texts(pages) == ["Ann.", "Bob."]
  expect pages.map(page => page.footer) == footers.map(footer => "{footer}")
}

test "a title doesn't become a note by having a lost note's number" {
  scans: List<Text> = ["It began.1\n\n1 Ann.", "It grew.2", "It won.3\n\n3 Cy."]
  expect summary(framed(scans, "@\n\n# Ashby F.C.", 1)) == ["1 Ann. <1>", "3 Cy. <3>"]
}

const three_linked = "3 pages, 3 notes: 3 linked, 0 linked with doubts, 0 without a marker"

test "a title at the foot that ends in a full stop isn't a note" with scenarios {
  pages: List<Str> = [
    "It began.1\n\n1 Minutes.\n\n1 Ashby F.C.\n",
    "It grew.2\n\n2 Accounts.\n\n2 Ashby F.C.\n",
    "It shut.3\n\n3 Letter.\n\n3 Ashby F.C.\n",
  ]
  result = [
    "It began.[^1]\n\n[^1]: Minutes.\n\n1 Ashby F.C.\n",
    "It grew.[^2]\n\n[^2]: Accounts.\n\n2 Ashby F.C.\n",
    "It shut.[^3]\n\n[^3]: Letter.\n\n3 Ashby F.C.\n",
  ]
  expect_run("", pages, result.join("\n"), three_linked)
}

test "joined, a title with a full stop and no number is dropped from the foot" with scenarios {
  pages: List<Str> = [
    "It began.1\n\n1 Minutes.\n\nAshby F.C.\n",
    "It grew.2\n\n2 Accounts.\n\nAshby F.C.\n",
    "It shut.3\n\n3 Letter.\n\nAshby F.C.\n",
  ]
  result = "It began.[^1]\n\nIt grew.[^2]\n\nIt shut.[^3]\n\n"
    + "[^1]: Minutes.\n\n[^2]: Accounts.\n\n[^3]: Letter.\n"
  listed = `page 1, line 5: the running title "Ashby F.C." was dropped from 3 pages`
  expect_run("--join", pages, result, listed)
}

test "joined, a title that starts with a note's number doesn't take its marker" with scenarios {
  pages: List<Str> = [
    "It began.24\n\n24 Ann.\n\n25 Years of Rowing\n",
    "It grew.25\n\n25 Bob.\n\n25 Years of Rowing\n",
    "It shut.26\n\n26 Cy.\n\n25 Years of Rowing\n",
  ]
  result = "It began.[^24]\n\nIt grew.[^25]\n\nIt shut.[^26]\n\n"
    + "[^24]: Ann.\n\n[^25]: Bob.\n\n[^26]: Cy.\n"
  listed = `page 1, line 5: the running title "25 Years of Rowing" was dropped from 3 pages`
  expect_run("--join", pages, result, listed)
}

test "joined, a title with a Roman page number is dropped from the foot" with scenarios {
  pages: List<Str> = [
    "It met.1\n\n1 Ann.\n\nviii PREFACE\n",
    "It won.\n\nPREFACE ix\n",
    "It shut.2\n\n2 Bob.\n\nx PREFACE\n",
  ]
  result = "It met.[^1]\n\nIt won.\n\nIt shut.[^2]\n\n[^1]: Ann.\n\n[^2]: Bob.\n"
  listed = `page 1, line 5: the running title "PREFACE" was dropped from 3 pages`
  expect_run("--join", pages, result, listed)
}

// Lines that only look like footers.

test "a note that ends several pages isn't a running title" {
  expect outline(linked("It began.1\n\n1 Club archive|It grew.\n\n2 Club archive"))
    == "It began.<1:1> / It grew. (no 2)"
}

test "a page's second note may end as another page's did, and have no marker" {
  expect outline(linked("One.1\n\n1 Mercury, 1921|Two.2 Three.\n\n2 Ann.\n\n3 Mercury, 1922"))
    == "One.<1:1> / Two.<2:2> Three. (no 3)"
  expect outline(linked("One.1\n\n1\nMercury, 1921|Two.2 Three.\n\n2\nAnn.\n\n3\nMercury, 1922"))
    == "One.<1:1> / Two.<2:2> Three. (no 3)"
}

test "joined, notes from one source are kept below a running title" with scenarios {
  (first, second) =
    each(("Club archive", "Club archive"), ("Annual Report, 1921", "Annual Report, 1925"))
  expect_run(
    "--join",
    ["12 OUR CLUB\n\nIt won.1\n\n1 {first}\n", "OUR CLUB 13\n\nIt lost.2\n\n2 {second}\n"],
    "It won.[^1]\n\nIt lost.[^2]\n\n[^1]: {first}\n\n[^2]: {second}\n",
    `2 pages, 2 notes: 2 linked, 0 linked with doubts, 0 without a marker`,
  )
}

test "joined, notes that repeat stay notes, though a page has lost one" with scenarios {
  source = each("Ibid.", "Club Archive.", "Club archive")
  pages: List<Str> = [
    "It began.1 It met.2\n\n1 Minutes.\n\n2 {source}\n",
    "It grew.1 It won.2\n\n1 Accounts.\n\n2 {source}\n",
    "It lost.1 It fell.2\n\n1 Letter.\n\n2 {source}\n",
    "It shut.2\n\n2 {source}\n",
  ]
  result = "It began.[^1] It met.[^2]\n\nIt grew.[^2-1] It won.[^2-2]\n\n"
    + "It lost.[^3-1] It fell.[^3-2]\n\nIt shut.[^4-2]\n\n"
    + "[^1]: Minutes.\n\n[^2]: {source}\n\n[^2-1]: Accounts.\n\n[^2-2]: {source}\n\n"
    + "[^3-1]: Letter.\n\n[^3-2]: {source}\n\n[^4-2]: {source}\n"
  listed = `4 pages, 7 notes: 7 linked, 0 linked with doubts, 0 without a marker`
  expect_run("--join", pages, result, listed)
}

const sources: List<Text> = [
  "Club archive",
  "Club Archive.",
  "Accounts.",
  "Ibid.",
  "Annual Report, 1921",
  "Told by Ann.",
]

test "notes that repeat need no markers, if their numbers count on" {
  (source, frame) = (each(sources), each("@", "# OUR CLUB\n\n@"))
  numbers = each([1, 2, 3, 4], [1, 1, 1, 1], [1, 2, 1, 2])
  scans = numbers.map(number => "It met.\n\n{number} {source}")
  expect note_texts(book.link(framed(scans, frame, 12))) == List.filled(4, "{source}")
}

test "a note's last line isn't a title for citing one page or day after another" {
  cited = each("Gazette, p. #", "Gazette, vol. #", "Gazette, No. #", "# May 1921")
  notes = List.filled_by(3, at => "See the\n" + cited.replace("#", "{at + 14}"))
  scans = List.filled_by(3, at => "One.{at + 1}\n\n{at + 1} {notes[at]}")
  expect note_texts(book.link(scans)) == notes
}

test "a numbered list in the prose doesn't make a title of the notes below it" {
  scans: List<Text> = [
    "It met.6 It won.\n\n6 Ibid.\n\n7 Club archive",
    "The rules were:\n\n7. No dogs.\n8. No hats.\n\nThey were kept.8\n\n8 Club archive",
    "It moved.\n\n27 Acacia Road was bought.9\n\n9 Club archive",
  ]
  expect note_texts(book.link(scans)) == ["Ibid.", "Club archive", "Club archive", "Club archive"]
}

test "a sentence that ends several pages stays in its note or its prose" {
  sentence = each("It was agreed.", "Told by Mrs Hale.", "See Hale.", "Agreed.", "14 men came.")
  expect note_texts(
    book.link(List.filled_by(3, at => "One.{at + 1}\n\n{at + 1} Ann.\n\n{sentence}"))
  ) == List.filled(3, "Ann.\n\n{sentence}")
  expect book.link(List.filled(3, "It met.\n\n{sentence}")).all(page => page.footer == "")
}

test "a heading doesn't make the line below it count as a note, against real ones" {
  scans: List<Text> = [
    "It met.1\n\n1 Ann.",
    "2 Boats were bought.",
    "It won.\n\n2 Club archive",
    "It lost.\n\n3 Club archive",
  ]
  expect note_texts(book.link(framed(scans, "#\n\n@", 7)))
    == ["Ann.", "Club archive", "Club archive"]
}

// Both, on generated books.

// A made-up book, and the text of each note that's printed in it.
data Printed {
  scans: List<Text> = [],
  notes: List<Text> = [],
  // A note with no marker, whose number isn't the next, may be left in the prose.
  may_be_overlooked: Bool = false,
}

// Each has a line that starts with a number, but is no note.
const numbered_prose: List<Text> = [
  "It moved.\n\n27 Acacia Road was bought.\nIt stood.",
  "The rules were:\n\n7. No dogs.\n8. No hats.\n\nThey were kept.\n\nAll agreed.",
]

// Its notes come from one source or two, and their numbers may start again on each page. One note
// may be lost, and one marker.
fn book_of_sources(seed: u32) -> Printed {
  var rng = random.new(seed), printed = Printed {}, number = 1, count = 0
  cited = List.filled_by(1 + rng.below(2), _ => sources[rng.below(sources.size)])
  (restarts, lost_note, lost_marker) = (rng.below(3) == 0, rng.below(8), rng.below(8))
  printed.may_be_overlooked = lost_marker == lost_note + 1
  for _ in 0..3 + rng.below(4) {
    if restarts { number = 1 }
    var prose: Text = if rng.below(4) == 0 { numbered_prose[rng.below(2)] } else { "It met." }
    var foot = ""
    for _ in 0..1 + rng.below(2) {
      prose += if count == lost_marker { " It won." } else { " It won.{number}" }
      if count != lost_note {
        source = cited[rng.below(cited.size)]
        foot += "\n\n{number} {source}"
        printed.notes.push(source)
      }

      (number, count) = (number + 1, count + 1)
    }

    printed.scans.push(prose + foot)
  }

  printed
}

test "no note is taken for a title, however often it repeats" (seed: u32, first_page: FirstPage) {
  printed = book_of_sources(seed)
  for frame in ["@", "# OUR CLUB\n\n@", "#\nOUR CLUB\n\n@", "@\n\n#"] {
    pages = book.link(framed(printed.scans, frame, first_page))
    expect pages.map(page => page.footer.trim_chars(ascii_set("0123456789"))).join("") == ""
    if not printed.may_be_overlooked { expect note_texts(pages) == printed.notes }
  }
}

const foot_titles: List<Text> = [
  "Our Club",
  "OUR CLUB.",
  "Ashby F.C.",
  "History of the Club.",
  "2 Centuries Afloat",
  "5 Years of Rowing.",
  "Ashby F.C. 1887-1987",
]

// A title that could be the next note on nearly every page is read as one. On these it couldn't be.
const settling_pages: List<Text> = ["It fell.50\n\n50 Ann.", "It shut.51\n\n51 Bob."]

test "a title at each page's foot changes no note, name or marker" (
  seed: u32,
  first_page: FirstPage,
) {
  scans = book_of_sources(seed).scans + drawn_book(seed) + settling_pages
  expected = summary(scans)
  title = foot_titles[Int(seed) % foot_titles.size]
  for footer in page_numbers + headings_with(title) + ["# A short history."] {
    pages = framed(scans, "@\n\n{footer}", first_page)
    expect (footer, summary(pages)) == (footer, expected)
    expect book.link(pages).map(page => page.footer) == framed(scans, footer, first_page)
  }
}

// What's printed at the bottom of each page of a made-up book. # is the page's number.
table Footer  | text: Str             | reads_as_note: Bool {
  plain       | ""                    | false
  number      | "\n\n#"               | false
  roman       | "\n\nxiv"             | false
  title       | "\n\nOur Club"        | false
  title_above | "\n\nOur Club\n#"     | false
  title_first | "\n\nOur Club #"      | false
  title_close | "\nOur Club #"        | false
  title_last  | "\n\n# Our Club"      | true
  title_below | "\n\n#\nOur Club"     | true
  dashed      | "\n\n- # -\nOur Club" | true
}

type HasMarkers = List<Bool> where it.size <= 3
type LowPage = Int where 1 <= it <= 6

test "whatever the footer, the notes are just those that were printed" (
  leaves: [HasMarkers; 4],
  first_page: LowPage,
) {
  footer = each(Footer.all)
  (note, gap) = (each("Told by Ann.", "Mercury, 1921"), each("\n", "\n\n"))
  var scans = List<Text>(), expected = List<(Int, Text, Bool)>(), number = 1, is_plain = false
  for index, has_markers in leaves {
    var prose = "The Club\nIt met.", notes = List<Text>()
    for has_marker in has_markers {
      prose.add(if has_marker { " It won.{number}" } else { " It won." })
      notes.push("{number} {note}")
      expected.push((number, note, has_marker))
      number += 1
    }

    if not notes.is_empty() and first_page + index != number { is_plain = true }
    foot = if notes.is_empty() { "" } else { "\n\n" + notes.join(gap) }
    scans.push(prose + foot + footer.text.replace("#", "{first_page + index}"))
  }

  // If "3 Our Club" could be the next note on every page, nothing shows that it isn't.
  if footer.reads_as_note and not is_plain { return }
  footnotes = book.link(scans).flat_map(page => page.footnotes)
  expect footnotes.map(found => (found.note.number, found.note.text, found.marker is not none))
    == expected
}
