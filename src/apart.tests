// Checks that titles, notes and prose are kept apart, on books whose right answer is known.
import random
import ./book { Page }
import ./helpers { note_texts, summary }
import ./joined

// The lines of the joined text, without its notes.
fn joined_lines(pages: [Page]) -> List<Text> {
  joined.join(pages).paragraphs.flat_map(lines => lines.map(line => line.scanned()))
}

fn printed_lines(texts: [Text]) -> List<Text> {
  texts.flat_map(text => text.lines().filter(line => not line.is_blank()).map(line => "{line}"))
}

// # is a year.
const bare_years: List<Text> = ["#", "- # -", "(#)", "Page #"]
const dated_lines: List<Text> = ["Season #", "Season#", "# Season", "Report for #"]

// Where a line with a year can be on a page. @ is that line.
table Dated    | prose: Str | note: Str {
  top          | "@\n\n%"   | "Ann."
  end_of_prose | "%\n\n@"   | ""
  end_of_note  | "%"        | "See the\n@"
  below_note   | "%"        | "Ann.\n\n@"
}

type FirstYear = Int where 1500 <= it <= 2097

test "a line with a year stays where it is, with or without page numbers" (first: FirstYear) {
  (form, place) = (each(bare_years + dated_lines), each(Dated.all))

  // Words that three pages share are a running title, whatever number is in them.
  step = if bare_years.has(form) { each(0, 1) } else { 1 }
  for numbered in ["@", "#\n@", "@\n\n#"] {
    var scans = List<Text>(), all_prose = List<Text>(), notes = List<Text>()
    for index, verb in ["won", "lost", "drew"] {
      line = form.replace("#", "{first + step * index}")
      note = place.note.replace("@", line)
      (marker, foot) = if note == "" { ("", "") } else { ("{index + 1}", "\n\n{index + 1} {note}") }
      prose = place.prose.replace("@", line).replace("%", "It {verb}.{marker}")
      scans.push(numbered.replace("#", "{index + 14}").replace("@", prose + foot))
      all_prose.push(prose)
      if note != "" { notes.push(note) }
    }

    pages = book.link(scans)
    expect note_texts(pages) == notes
    expect joined_lines(pages) == printed_lines(all_prose)
    expect pages.all(page => page.footer.size <= 2)
  }
}

// ~ is a space or a line break, and # is the page that's cited.
const references: List<Text> = [
  "Gazette, p.~#. See also Hale.",
  "Gazette, pp.~# Hale agrees.",
  "Gazette (p.~#) Ibid.",
  "Gazette, p.~#~Hale agrees.",
]

// Two pages, where @ is a reference.
const citing_books: List<Text> = [
  "One.1 Two.2\n\n1 @\n2 de Vere.|Three.3\n\n3 Cy.",
  "One.1 Two.2\n\n1 Ann.\n2 @|Three.3\n\n3 Cy.",
  "One. Two.\n\n1 @\n2 Bob.|Three.\n\n3 Cy.",
  "One.1 Two.2\n\n* @\n2 Bob.|Three.3\n\n3 Cy.",
  "One.1\n\n1 Ann.|One. Two.2\n\n1 @\n2 Bob.",
  "One.1\n\n1 Ann, in the|Two.2\n____\n@\n2 Bob.",
  "One.1\n\n1 Ann, in the|Two.\n____\n@",
]

type CitedPage = Int where 1 <= it <= 12

test "a line break in a page reference changes no note, name or marker" (cited: CitedPage) {
  printed = each(citing_books).replace("@", each(references)).replace("#", "{cited}")
  scans = printed.split('|').map(page => "{page}")
  expect summary(scans.map(page => page.replace("~", "\n")))
    == summary(scans.map(page => page.replace("~", " ")))
}

test "a note may follow any other p., or one in the prose" {
  ending = each("50p.", "£1.50p.", "2½p.", "n.p.", "J. P.", "the cup.")
  expect summary(["One.1 Two.2\n\n1 See {ending}\n2 Bob."]) == ["1 See {ending} <1>", "2 Bob. <2>"]
  expect summary(["One.1 It's on p.\n1 Ann."]) == ["1 Ann. <1>"]
}

test "page references that keep pace aren't a running title" {
  scans = List.filled_by(3, at => "One.{at + 1}\n\n{at + 1} Gazette, p.\n{at + 14} and after")
  expect summary(scans)
    == List.filled_by(3, at => "{at + 1} Gazette, p. {at + 14} and after <{at + 1}>")
}

// # is the page's number.
const page_numbers: List<Text> = ["#", "- # -", "Page #"]

fn headings_with(title: Str) -> List<Text> {
  ["@", "# @", "@ #", "#\n\n@", "#\n@", "@\n#", "@\n\n#"].map(form => form.replace("@", title))
}

const running_titles: List<Text> = [
  "OUR CLUB", "OUR CLUB.", "Ashby F.C.", "25 Years of Rowing", "A short history",
]

// Pages whose tops could be taken for their feet. # is the next note's number.
const page_shapes: List<Text> = [
  "It began.# It had only\n\n# Minutes, p. 4",
  "It grew.\n\n# Accounts.",
  "fourteen men.",
  "a boat.\n\nIt sank.",
  "It sank.\nIt was raised.",
  "# Boats were bought.",
  "It grew.\n\nthe secretary.",
  "It won.#\n____\nthe treasurer.\n# Letter from",
  "CHAPTER TWO\n____\nIt moved.",
  "It met.#\n# Ann\nand\nBob\nand\nCy\nand\nDi\nand\nEd.",
]

type PageNumber = Int where 1 <= it <= 30

// Draws a book of six pages from `shapes`.
fn drawn_book(seed: u32, shapes: [Text]) -> List<Text> {
  var rng = random.new(seed), scans = List<Text>(), number = 1
  for _ in 0..6 {
    shape = shapes[rng.below(shapes.size)]
    scans.push(shape.replace("#", "{number}"))
    if shape.contains("\n#") { number += 1 }
  }

  scans
}

// Puts each page in the place of the @ in `frame`, and its number in the place of any #.
fn framed(scans: [Text], frame: Str, first_page: Int) -> List<Text> {
  List.filled_by(scans.size, at => frame.replace("#", "{first_page + at}").replace("@", scans[at]))
}

test "a heading on each page changes no note, name or marker" (seed: u32, first_page: PageNumber) {
  scans = drawn_book(seed, page_shapes)
  expected = summary(scans)
  title = running_titles[Int(seed) % running_titles.size]
  for heading in page_numbers + headings_with(title) {
    for gap in ["\n", "\n\n", "\n____\n", "\n\n____\n\n"] {
      expect (heading + gap, summary(framed(scans, "{heading}{gap}@", first_page)))
        == (heading + gap, expected)
    }
  }
}

test "a heading on one page keeps the text below it out of the note before" {
  heading = each(
    page_numbers
      + running_titles.flat_map(title => headings_with(title))
      + ["1922", "# A short history."]
  )
  for gap in ["\n\n", "\n____\n", "\n____\n\n", "\n\n____\n"] {
    for text in ["fourteen men.", "a boat.\n\nIt sank.", "Mr Ames."] {
      page = heading.replace("#", "2") + gap + text
      pages = book.link(["It began.1 It had\n\n1 Minutes, p. 4", page])
      expect note_texts(pages) == ["Minutes, p. 4"] and pages[1].prose == page
    }
  }
}

test "a second byte-order mark hides a page number from the notes, but not from the markers" {
  marks = "\u{feff}\u{feff}"
  expect summary(["{marks}12\n\n1 Ann."]) == ["1 Ann. <none>"]
  expect summary(["{marks}12\nOUR CLUB. 1\n\nIt began.\n\n1 Ann."]) == ["1 Ann. <none>"]
}

test "a note still runs on below a heading and any prose" {
  heading = each("", "2\n\n", "2\n\nOUR CLUB\n\n", "2 OUR CLUB\n____\n")
  prose =
    each("It grew.", "It bought", "The club grew and", "a boat", "The shed2 fell", "Two\nmore")
  gap = each("\n\n", "\n____\n", "\n\n____\n")
  pages = book.link(["It began.1\n\n1 Minutes, kept by", "{heading}{prose}{gap}the secretary."])
  expect note_texts(pages) == ["Minutes, kept by\nthe secretary."]
}

test "a note may fill a page, below a heading and a rule" {
  scans: List<Text> = ["It began.1\n\n1 Minutes, kept by", "____\nthe secretary.", "It grew."]
  expect summary(framed(scans, "# OUR CLUB\n\n@", 1)) == summary(scans)
  expect summary(scans) == ["1 Minutes, kept by the secretary. <1>"]
}

// A made-up book, and the text of each note that's printed in it.
data Printed {
  scans: List<Text> = [],
  notes: List<Text> = [],
  // A note with no marker, whose number isn't the next, may be left in the prose.
  may_be_overlooked: Bool = false,
}

const sources: List<Text> = [
  "Club archive",
  "Club Archive.",
  "Accounts.",
  "Ibid.",
  "Annual Report, 1921",
  "Told by Ann.",
]

// Each has a line that starts with a number, but is no note.
const numbered_prose: List<Text> = [
  "It moved.\n\n27 Acacia Road was bought.\nIt stood.",
  "The rules were:\n\n7. No dogs.\n8. No hats.\n\nThey were kept.\n\nAll agreed.",
]

// Its notes come from one source or two, and their numbers may start again on each page. One note
// may be lost, and one marker.
fn book_of_sources(seed: u32) -> Printed {
  var rng = random.new(seed), printed = Printed {}, number = 1, count = 0
  cited = List.filled_by(1 + rng.below(2), _ => sources[rng.below(sources.size)])
  (restarts, lost_note, lost_marker) = (rng.below(3) == 0, rng.below(8), rng.below(8))
  printed.may_be_overlooked = lost_marker == lost_note + 1
  for _ in 0..3 + rng.below(4) {
    if restarts { number = 1 }
    var prose: Text = if rng.below(4) == 0 { numbered_prose[rng.below(2)] } else { "It met." }
    var foot = ""
    for _ in 0..1 + rng.below(2) {
      prose += if count == lost_marker { " It won." } else { " It won.{number}" }
      if count != lost_note {
        source = cited[rng.below(cited.size)]
        foot += "\n\n{number} {source}"
        printed.notes.push(source)
      }

      (number, count) = (number + 1, count + 1)
    }

    printed.scans.push(prose + foot)
  }

  printed
}

test "no note is taken for a title, however often it repeats" (seed: u32, first_page: PageNumber) {
  printed = book_of_sources(seed)
  for frame in ["@", "# OUR CLUB\n\n@", "#\nOUR CLUB\n\n@", "@\n\n#"] {
    pages = book.link(framed(printed.scans, frame, first_page))
    expect pages.map(page => page.footer.trim_chars(ascii_set("0123456789"))).join("") == ""
    if not printed.may_be_overlooked { expect note_texts(pages) == printed.notes }
  }
}

test "notes that repeat need no markers, if their numbers count on" {
  (source, frame) = (each(sources), each("@", "# OUR CLUB\n\n@"))
  numbers = each([1, 2, 3, 4], [1, 1, 1, 1], [1, 2, 1, 2])
  scans = numbers.map(number => "It met.\n\n{number} {source}")
  expect note_texts(book.link(framed(scans, frame, 12))) == List.filled(4, "{source}")
}

test "a note's last line isn't a title for citing one page or day after another" {
  cited = each("Gazette, p. #", "Gazette, vol. #", "Gazette, No. #", "# May 1921")
  notes = List.filled_by(3, at => "See the\n" + cited.replace("#", "{at + 14}"))
  scans = List.filled_by(3, at => "One.{at + 1}\n\n{at + 1} {notes[at]}")
  expect note_texts(book.link(scans)) == notes
}

test "a numbered list in the prose doesn't make a title of the notes below it" {
  scans: List<Text> = [
    "It met.6 It won.\n\n6 Ibid.\n\n7 Club archive",
    "The rules were:\n\n7. No dogs.\n8. No hats.\n\nThey were kept.8\n\n8 Club archive",
    "It moved.\n\n27 Acacia Road was bought.9\n\n9 Club archive",
  ]
  expect note_texts(book.link(scans)) == ["Ibid.", "Club archive", "Club archive", "Club archive"]
}

const foot_titles: List<Text> = [
  "Our Club",
  "OUR CLUB.",
  "Ashby F.C.",
  "History of the Club.",
  "2 Centuries Afloat",
  "5 Years of Rowing.",
  "Ashby F.C. 1887-1987",
]

// A title that could be the next note on nearly every page is read as one. On these it couldn't be.
const settling_pages: List<Text> = ["It fell.50\n\n50 Ann.", "It shut.51\n\n51 Bob."]

test "a title at each page's foot changes no note, name or marker" (
  seed: u32,
  first_page: PageNumber,
) {
  scans = book_of_sources(seed).scans + drawn_book(seed, page_shapes) + settling_pages
  expected = summary(scans)
  title = foot_titles[Int(seed) % foot_titles.size]
  for footer in page_numbers + headings_with(title) + ["# A short history."] {
    pages = framed(scans, "@\n\n{footer}", first_page)
    expect (footer, summary(pages)) == (footer, expected)
    expect book.link(pages).map(page => page.footer) == framed(scans, footer, first_page)
  }
}

test "a title at the foot may have a Roman numeral, or differ on facing pages" {
  footers = each(
    ["viii PREFACE", "PREFACE ix", "x PREFACE", "PREFACE xi"],
    ["2 Ashby F.C.", "3 THE WAR.", "4 Ashby F.C.", "5 THE WAR."],
    ["2 Season 1921", "3 Season 1922", "4 Season 1923", "5 Season 1924"],
  )
  scans: List<Text> = ["It met.1\n\n1 Ann.", "It won.", "It lost.", "It shut.2\n\n2 Bob."]
  pages = book.link(List.filled_by(4, at => "{scans[at]}\n\n{footers[at]}"))
  expect note_texts(pages) == ["Ann.", "Bob."]
  expect pages.map(page => page.footer) == footers.map(footer => "{footer}")
}

test "a sentence that ends several pages stays in its note or its prose" {
  sentence = each("It was agreed.", "Told by Mrs Hale.", "See Hale.", "Agreed.", "14 men came.")
  expect note_texts(
    book.link(List.filled_by(3, at => "One.{at + 1}\n\n{at + 1} Ann.\n\n{sentence}"))
  ) == List.filled(3, "Ann.\n\n{sentence}")
  expect book.link(List.filled(3, "It met.\n\n{sentence}")).all(page => page.footer == "")
}

test "a heading doesn't make the line below it count as a note, against real ones" {
  scans: List<Text> = [
    "It met.1\n\n1 Ann.",
    "2 Boats were bought.",
    "It won.\n\n2 Club archive",
    "It lost.\n\n3 Club archive",
  ]
  expect note_texts(book.link(framed(scans, "#\n\n@", 7)))
    == ["Ann.", "Club archive", "Club archive"]
}

test "a title doesn't become a note by having a lost note's number" {
  scans: List<Text> = ["It began.1\n\n1 Ann.", "It grew.2", "It won.3\n\n3 Cy."]
  expect summary(framed(scans, "@\n\n# Ashby F.C.", 1)) == ["1 Ann. <1>", "3 Cy. <3>"]
}
