// How the tests run the program and read its answers. The books that they share are in
// made_up.tests.
import server/scenarios { run_command }
import ./book { Footnote, Page, Span }
import ./footers
import ./headings
import ./joined
import ./labels { Label }
import ./layouts/sheets { Clues }
import ./lines { Line }
import ./main
import ./markers
import ./notes { Note }
import ./quotes { OpenQuotes }
import ./report
import ./vocabulary { Vocabulary }

// Runs the real main on a simulated machine, and checks the whole result and one part of the list.
pub fn expect_run(options: Str, pages: [Str], result: Str, listed: Str) {
  scenarios.run(main.main, autostart: false, () => {
    outcome = run_command(options, input: pages.join("\u{c}"))
    expect outcome.exit_code == 0 and outcome.stdout == result
    expect outcome.stderr.contains(listed)
  })
}

// In a scan that's written by hand, | stands for a page break.
pub fn linked(scan: Str) -> List<Page> { book.link([scan.replace("|", "\u{c}")]) }

pub fn with_stand_ins(take pages: List<Page>) -> List<Page> {
  for edit page in pages { page.add_stand_ins() }
  pages
}

pub fn note_texts(pages: [Page]) -> List<Text> {
  pages.flat_map(page => page.footnotes.map(footnote => footnote.note.text))
}

// Each note's name, its text on one line, and its marker.
pub fn summary(scans: [Text]) -> List<Text> {
  book.link(scans).flat_map(page => page.footnotes.map(footnote => {
    marker = footnote.marker.map(found => "{page.prose[found.start..found.end]}") else "none"
    "{footnote.id()} {footnote.note.text.replace("\n", " ")} <{marker}>"
  }))
}

// Each marker is shown as <name:scanned>, and each stand-in as <name:>.
fn shown_spans(pages: [Page], spans: [Span]) -> Text {
  var text = ""
  for span in spans {
    match span {
      :words(words) => text.add(words)
      :marker(marker) =>
        text.add("<{pages[marker.page - 1].footnotes[marker.footnote].id()}:{marker.scanned}>")
    }
  }

  text
}

// Each page's prose, and then the names of its notes that have neither a marker nor a stand-in.
pub fn outline(pages: [Page]) -> Text {
  each_page = pages.map(page => {
    unlinked = page.footnotes.filter(footnote => not footnote.is_linked())
    shown_spans(pages, page.spans()) + unlinked.map(footnote => " (no {footnote.id()})").join("")
  })

  each_page.join(" / ")
}

// The paragraphs of the joined text.
pub fn joined_outline(pages: [Page]) -> Text {
  paragraphs = joined.join(pages).paragraphs
  paragraphs.map(lines => lines.map(line => shown_spans(pages, line.spans)).join("\n")).join("\n\n")
}

pub fn joined_prose(scan: Str) -> Text { joined_outline(linked(scan)) }

// The list that `--join` gives, without its total.
pub fn joined_list(scan: Str) -> List<Text> {
  pages = linked(scan)
  list = report.render(pages, joined.join(pages).remarks)
  list.lines()[..list.count("\n") - 1].map(line => "{line}")
}

// The page's prose with `shown(footnote)` for each marker and stand-in. It doesn't use
// `Page.spans`, since the writers do.
pub fn marked_prose(page: Page, shown: fn(Footnote) -> Text) -> Text {
  var text = copy page.prose
  for footnote in reverse page.footnotes {
    if footnote.stand_in is some(at) { text.insert(at, shown(footnote)) }
    marker = footnote.marker else continue
    text = text[..marker.start] + shown(footnote) + text[marker.end..]
  }

  text
}

// The same for a paragraph of the joined text.
pub fn marked_lines(pages: [Page], paragraph: [Line], shown: fn(Footnote) -> Text) -> Text {
  var text = ""
  for index, line in paragraph {
    if index > 0 { text.add("\n") }
    for span in line.spans {
      match span {
        :words(words) => text.add(words)
        :marker(marker) => text.add(shown(pages[marker.page - 1].footnotes[marker.footnote]))
      }
    }
  }

  text
}

pub fn note_numbered(number: Int) -> Note {
  label = Label { scanned: "{number}", number, opening: :sentence }
  Note { number, label, text: "Ibid.", line: 1, text_line: 1 }
}

// What's known about a page that's the whole book.
pub fn clues_of(page: Str) -> Clues {
  var open = OpenQuotes {}
  (vocabulary, heading) = (Vocabulary.of([page]), headings.of_pages([page])[0])
  Clues {
    heading,
    footer_start: footers.starts([page], [heading], vocabulary)[0],
    places: markers.find(page, vocabulary, edit open),
  }
}
