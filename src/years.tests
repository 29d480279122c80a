// A year is never taken for a page number, wherever on the page it is.
import server/scenarios
import ./book { Page }
import ./helpers { expect_run, note_texts }
import ./joined

test "joined, years at the tops of pages stay, and the page numbers go" with scenarios {
  expect_run(
    "--join",
    ["1921\n\nThe club won the cup.\n\n14\n", "1922\n\nThe club lost it.\n\n15\n"],
    "1921\n\nThe club won the cup.\n\n1922\n\nThe club lost it.\n",
    `2 pages, 0 notes`,
  )
}

test "joined, a note's last line stays though it ends in a year" with scenarios {
  pages: List<Str> = [
    "1921\n\nIt won.1\n\n1 See the Annual\nReport for 1921\n",
    "1922\n\nIt lost.2\n\n2 Accounts, in the\nReport for 1922\n",
    "1923\n\nIt drew.3\n\n3 Obituary in the\nReport for 1923\n",
  ]
  result = """
    1921

    It won.[^1]

    1922

    It lost.[^2]

    1923

    It drew.[^3]

    [^1]: See the Annual
        Report for 1921

    [^2]: Accounts, in the
        Report for 1922

    [^3]: Obituary in the
        Report for 1923

    """
  expect_run(
    "--join",
    pages,
    result,
    `3 pages, 3 notes: 3 linked, 0 linked with doubts, 0 without a marker`,
  )
}

// The lines of the joined text, without its notes.
fn joined_lines(pages: [Page]) -> List<Text> {
  joined.join(pages).paragraphs.flat_map(lines => lines.map(line => line.scanned()))
}

fn printed_lines(texts: [Text]) -> List<Text> {
  texts.flat_map(text => text.lines().filter(line => not line.is_blank()).map(line => "{line}"))
}

// # is a year.
const bare_years: List<Text> = ["#", "- # -", "(#)", "Page #"]
const dated_lines: List<Text> = ["Season #", "Season#", "# Season", "Report for #"]

// Where a line with a year can be on a page. @ is that line.
table Dated    | prose: Str | note: Str {
  top          | "@\n\n%"   | "Ann."
  end_of_prose | "%\n\n@"   | ""
  end_of_note  | "%"        | "See the\n@"
  below_note   | "%"        | "Ann.\n\n@"
}

type FirstYear = Int where 1500 <= it <= 2097

test "a line with a year stays where it is, with or without page numbers" (first: FirstYear) {
  (form, place) = (each(bare_years + dated_lines), each(Dated.all))

  // Words that three pages share are a running title, whatever number is in them.
  step = if bare_years.has(form) { each(0, 1) } else { 1 }
  for numbered in ["@", "#\n@", "@\n\n#"] {
    var scans = List<Text>(), all_prose = List<Text>(), notes = List<Text>()
    for index, verb in ["won", "lost", "drew"] {
      line = form.replace("#", "{first + step * index}")
      note = place.note.replace("@", line)
      (marker, foot) = if note == "" { ("", "") } else { ("{index + 1}", "\n\n{index + 1} {note}") }
      prose = place.prose.replace("@", line).replace("%", "It {verb}.{marker}")
      scans.push(numbered.replace("#", "{index + 14}").replace("@", prose + foot))
      all_prose.push(prose)
      if note != "" { notes.push(note) }
    }

    pages = book.link(scans)
    expect note_texts(pages) == notes
    expect joined_lines(pages) == printed_lines(all_prose)
    expect pages.all(page => page.footer.size <= 2)
  }
}
