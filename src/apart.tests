// Checks that titles, notes and prose are kept apart, on books whose right answer is known.
import ./book { Page }
import ./joined

fn note_texts(pages: [Page]) -> List<Text> {
  pages.flat_map(page => page.footnotes.map(footnote => footnote.note.text))
}

// The lines of the joined text, without its notes.
fn joined_lines(pages: [Page]) -> List<Text> {
  joined.join(pages).paragraphs.flat_map(lines => lines.map(line => line.scanned()))
}

fn printed_lines(texts: [Text]) -> List<Text> {
  texts.flat_map(text => text.lines().filter(line => not line.is_blank()).map(line => "{line}"))
}

// # is a year.
const bare_years: List<Text> = ["#", "- # -", "(#)", "Page #"]
const dated_lines: List<Text> = ["Season #", "Season#", "# Season", "Report for #"]

// Where a line with a year can be on a page. @ is that line.
table Dated    | prose: Str | note: Str {
  top          | "@\n\n%"   | "Ann."
  end_of_prose | "%\n\n@"   | ""
  end_of_note  | "%"        | "See the\n@"
  below_note   | "%"        | "Ann.\n\n@"
}

type FirstYear = Int where 1500 <= it <= 2097

test "a line with a year stays where it is, with or without page numbers" (first: FirstYear) {
  (form, place) = (each(bare_years + dated_lines), each(Dated.all))

  // Words that three pages share are a running title, whatever number is in them.
  step = if bare_years.has(form) { each(0, 1) } else { 1 }
  for numbered in ["@", "#\n@", "@\n\n#"] {
    var scans = List<Text>(), all_prose = List<Text>(), notes = List<Text>()
    for index, verb in ["won", "lost", "drew"] {
      line = form.replace("#", "{first + step * index}")
      note = place.note.replace("@", line)
      (marker, foot) = if note == "" { ("", "") } else { ("{index + 1}", "\n\n{index + 1} {note}") }
      prose = place.prose.replace("@", line).replace("%", "It {verb}.{marker}")
      scans.push(numbered.replace("#", "{index + 14}").replace("@", prose + foot))
      all_prose.push(prose)
      if note != "" { notes.push(note) }
    }

    pages = book.link(scans)
    expect note_texts(pages) == notes
    expect joined_lines(pages) == printed_lines(all_prose)
    expect pages.all(page => page.footer.size <= 2)
  }
}
