// Turns recognized text into pages whose notes are attached to their markers.
import ./foot { Note }
import ./footers { Footers }
import ./markers { Place, Reading }
import ./matching
import ./quotes { OpenQuotes }
import ./vocabulary { Vocabulary }

pub data Footnote {
  note: Note,
  chapter: Int,  // Counts from 1, and goes up each time that the numbers start again.
  marker: Reading?,
  continued_on: List<Int> = [],  // The later pages that some of its text was moved from.
}

pub data Page {
  number: Int,  // Its position in the input, from 1.
  prose: Text,
  footnotes: List<Footnote>,
  footer: Text,
  places: List<Place>,  // Everything in the prose that could be a marker, chosen or not.
}

// A stretch of a page's prose. `footnote` is an index into the page's footnotes.
pub type Piece = words(Str) | marker(scanned: Str, footnote: Size)

// Each of `scans` is one or more pages, with a form feed after or between them.
pub fn link(scans: [Text]) -> List<Page> {
  texts = scans.flat_map(scan => page_texts(scan))
  vocabulary = Vocabulary.of(texts)
  footers = Footers.of(texts)
  var pages = List<Page>(), previous: Footnote? = none, open = OpenQuotes {}
  var open_note_page: Size? = none  // The page whose last note may run on to the next one.
  for position, text in texts {
    // This first search only helps to find the notes, whose own quotations mustn't affect `open`.
    var open_in_notes = copy open
    hints = markers.find(text, vocabulary, edit open_in_notes)
    layout = foot.split(text, hints, previous?.note, open_note_page is not none, footers)
    if layout.overflow.is_empty() {
      open_note_page = none
    } else {
      edit page = pages[open_note_page else panic("only an open note can overflow")]
      previous = page.continue_last_note(layout.overflow, position + 1)
    }

    if not layout.notes.is_empty() { open_note_page = position }
    places = markers.find(layout.prose, vocabulary, edit open)
    chosen = matching.attach(layout.notes.map(note => note.number), places)
    var footnotes = List<Footnote>()
    for index, note in layout.notes {
      footnote = Footnote { note, chapter: chapter_of(note, previous), marker: chosen[index] }
      footnotes.push(footnote)
      previous = footnote
    }

    pages.push(Page {
      number: position + 1,
      prose: layout.prose,
      footnotes,
      footer: layout.footer,
      places,
    })
  }

  pages
}

fn Page.continue_last_note(edit self, text: Str, from_page: Int) -> Footnote {
  edit footnote = @footnotes[@footnotes.size - 1]
  footnote.note.text.add("\n{text}")
  footnote.continued_on.push(from_page)
  footnote
}

const form_feed = '\u{c}'

fn page_texts(scan: Str) -> List<Text> {
  var texts = scan.split(form_feed).map(page => page.lines().join("\n"))
  if texts.size > 1 and texts[texts.size - 1].is_blank() { _ = texts.pop() }
  texts
}

fn chapter_of(note: Note, previous: Footnote?) -> Int {
  last = previous else return 1
  if note.number > last.note.number { last.chapter } else { last.chapter + 1 }
}

// A name that no other note in the book has: "3" in the first chapter, and "2-3" in the second.
pub fn Footnote.id(self) -> Text {
  if @chapter == 1 { "{@note.number}" } else { "{@chapter}-{@note.number}" }
}

// Cuts the prose at its markers.
pub fn Page.pieces(self) -> List<Piece> {
  var pieces = List<Piece>(), done: Size = 0
  for index, footnote in @footnotes {
    marker = footnote.marker else continue
    pieces.push(:words(@prose[done..marker.start]))
    pieces.push(:marker(@prose[marker.start..marker.end], index))
    done = marker.end
  }

  pieces.push(:words(@prose[done..]))
  pieces
}
