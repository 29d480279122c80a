// Checks that titles, notes and prose are kept apart, on books whose right answer is known.
import ./book { Page }
import ./joined

fn note_texts(pages: [Page]) -> List<Text> {
  pages.flat_map(page => page.footnotes.map(footnote => footnote.note.text))
}

// The lines of the joined text, without its notes.
fn joined_lines(pages: [Page]) -> List<Text> {
  joined.join(pages).paragraphs.flat_map(lines => lines.map(line => line.scanned()))
}

fn printed_lines(texts: [Text]) -> List<Text> {
  texts.flat_map(text => text.lines().filter(line => not line.is_blank()).map(line => "{line}"))
}

// # is a year.
const bare_years: List<Text> = ["#", "- # -", "(#)", "Page #"]
const dated_lines: List<Text> = ["Season #", "Season#", "# Season", "Report for #"]

// Where a line with a year can be on a page. @ is that line.
table Dated    | prose: Str | note: Str {
  top          | "@\n\n%"   | "Ann."
  end_of_prose | "%\n\n@"   | ""
  end_of_note  | "%"        | "See the\n@"
  below_note   | "%"        | "Ann.\n\n@"
}

type FirstYear = Int where 1500 <= it <= 2097

test "a line with a year stays where it is, with or without page numbers" (first: FirstYear) {
  (form, place) = (each(bare_years + dated_lines), each(Dated.all))

  // Words that three pages share are a running title, whatever number is in them.
  step = if bare_years.has(form) { each(0, 1) } else { 1 }
  for numbered in ["@", "#\n@", "@\n\n#"] {
    var scans = List<Text>(), all_prose = List<Text>(), notes = List<Text>()
    for index, verb in ["won", "lost", "drew"] {
      line = form.replace("#", "{first + step * index}")
      note = place.note.replace("@", line)
      (marker, foot) = if note == "" { ("", "") } else { ("{index + 1}", "\n\n{index + 1} {note}") }
      prose = place.prose.replace("@", line).replace("%", "It {verb}.{marker}")
      scans.push(numbered.replace("#", "{index + 14}").replace("@", prose + foot))
      all_prose.push(prose)
      if note != "" { notes.push(note) }
    }

    pages = book.link(scans)
    expect note_texts(pages) == notes
    expect joined_lines(pages) == printed_lines(all_prose)
    expect pages.all(page => page.footer.size <= 2)
  }
}

// Each note's name, its text on one line, and its marker.
fn summary(scans: [Text]) -> List<Text> {
  book.link(scans).flat_map(page => page.footnotes.map(footnote => {
    marker = footnote.marker.map(found => "{page.prose[found.start..found.end]}") else "none"
    "{footnote.id()} {footnote.note.text.replace("\n", " ")} <{marker}>"
  }))
}

// ~ is a space or a line break, and # is the page that's cited.
const references: List<Text> = [
  "Gazette, p.~#. See also Hale.",
  "Gazette, pp.~# Hale agrees.",
  "Gazette (p.~#) Ibid.",
  "Gazette, p.~#~Hale agrees.",
]

// Two pages, where @ is a reference.
const citing_books: List<Text> = [
  "One.1 Two.2\n\n1 @\n2 de Vere.|Three.3\n\n3 Cy.",
  "One.1 Two.2\n\n1 Ann.\n2 @|Three.3\n\n3 Cy.",
  "One. Two.\n\n1 @\n2 Bob.|Three.\n\n3 Cy.",
  "One.1 Two.2\n\n* @\n2 Bob.|Three.3\n\n3 Cy.",
  "One.1\n\n1 Ann.|One. Two.2\n\n1 @\n2 Bob.",
  "One.1\n\n1 Ann, in the|Two.2\n____\n@\n2 Bob.",
  "One.1\n\n1 Ann, in the|Two.\n____\n@",
]

type CitedPage = Int where 1 <= it <= 12

test "a line break in a page reference changes no note, name or marker" (cited: CitedPage) {
  printed = each(citing_books).replace("@", each(references)).replace("#", "{cited}")
  scans = printed.split('|').map(page => "{page}")
  expect summary(scans.map(page => page.replace("~", "\n")))
    == summary(scans.map(page => page.replace("~", " ")))
}

test "a note may follow any other p., or one in the prose" {
  ending = each("50p.", "£1.50p.", "2½p.", "n.p.", "J. P.", "the cup.")
  expect summary(["One.1 Two.2\n\n1 See {ending}\n2 Bob."]) == ["1 See {ending} <1>", "2 Bob. <2>"]
  expect summary(["One.1 It's on p.\n1 Ann."]) == ["1 Ann. <1>"]
}

test "page references that keep pace aren't a running title" {
  scans = List.filled_by(3, at => "One.{at + 1}\n\n{at + 1} Gazette, p.\n{at + 14} and after")
  expect summary(scans)
    == List.filled_by(3, at => "{at + 1} Gazette, p. {at + 14} and after <{at + 1}>")
}
