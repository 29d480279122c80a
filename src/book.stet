// Turns recognized text into pages whose notes are attached to their markers.
import ./foot { Layout, Note }
import ./footers { Footers }
import ./markers { Place, Reading }
import ./matching
import ./quotes { OpenQuotes }
import ./vocabulary { Vocabulary }

pub data Footnote {
  note: Note,
  chapter: Int,  // Counts from 1, and goes up each time that the numbers start again.
  marker: Reading?,
  continued_on: List<Int> = [],  // The later pages that some of its text was moved from.
}

pub type Page {
  pub readonly number: Int,  // Its position in the input, from 1.
  pub readonly prose: Text,
  pub readonly footnotes: List<Footnote>,
  pub readonly footer: Text,
  // Everything in the prose that could be a marker, chosen or not.
  pub readonly places: List<Place>,
}
  // No two notes share a marker, and the markers are in the same order as their notes.
  claim every later in 0..@footnotes.size {
    every earlier in 0..later {
      if @footnotes[earlier].marker is some(a) and @footnotes[later].marker is some(b) {
        a.end <= b.start
      }
    }
  }
  claim every footnote in @footnotes {
    if footnote.marker is some(marker) { matching.suits(marker, footnote.note.number) }
  }

// A stretch of a page's prose. `footnote` is an index into the page's footnotes.
pub type Piece = words(Str) | marker(scanned: Str, footnote: Size)

// Each of `scans` is one or more pages, with a form feed after or between them.
pub fn link(scans: [Text]) -> List<Page> {
  texts = scans.flat_map(scan => page_texts(scan))
  vocabulary = Vocabulary.of(texts)
  footers = Footers.of(texts)
  var pages = List<Page>(), previous: Footnote? = none, open = OpenQuotes {}
  var open_note_page: Size? = none  // The page whose last note may run on to the next one.
  for position, text in texts {
    // This first search only helps to find the notes, whose own quotations mustn't affect `open`.
    var open_in_notes = copy open
    hints = markers.find(text, vocabulary, edit open_in_notes)
    layout = foot.split(text, hints, previous?.note, open_note_page is not none, footers)
    if layout.overflow.is_empty() {
      open_note_page = none
    } else {
      edit earlier = pages[open_note_page else panic("only an open note can overflow")]
      previous = earlier.continue_last_note(layout.overflow, position + 1)
    }

    if not layout.notes.is_empty() { open_note_page = position }
    places = markers.find(layout.prose, vocabulary, edit open)
    page = Page(position + 1, layout, places, previous)
    if page.footnotes.last() is some(last) { previous = last }
    pages.push(page)
  }

  pages
}

// `previous` is the last footnote on an earlier page.
fn Page.new(number: Int, layout: Layout, places: [Place], previous: Footnote?) -> Page {
  proved require markers.are_sound(places)

  // Every note is kept, with or without a marker, and the prose isn't touched.
  claim result.footnotes.map(footnote => footnote.note) == layout.notes
  claim result.prose == layout.prose and result.footer == layout.footer

  chosen = matching.attach(layout.notes.map(note => note.number), places)
  var footnotes = List<Footnote>()
  for index, note in layout.notes {
    invariant footnotes.size == index
    invariant every done in 0..index {
      footnotes[done].note == layout.notes[done] and footnotes[done].marker == chosen[done]
    }

    chapter = chapter_of(note, if index > 0 { footnotes[index - 1] } else { previous })
    footnotes.push(Footnote { note, chapter, marker: chosen[index] })
  }

  Page { number, prose: layout.prose, footnotes, footer: layout.footer, places }
}

fn Page.continue_last_note(edit self, text: Str, from_page: Int) -> Footnote {
  edit footnote = @footnotes[@footnotes.size - 1]
  footnote.note.text.add("\n{text}")
  footnote.continued_on.push(from_page)
  footnote
}

const form_feed = '\u{c}'

fn page_texts(scan: Str) -> List<Text> {
  var texts = scan.split(form_feed).map(page => page.lines().join("\n"))
  if texts.size > 1 and texts[texts.size - 1].is_blank() { _ = texts.pop() }
  texts
}

fn chapter_of(note: Note, previous: Footnote?) -> Int {
  last = previous else return 1
  if note.number > last.note.number { last.chapter } else { last.chapter + 1 }
}

// A name that no other note in the book has: "3" in the first chapter, and "2-3" in the second.
pub fn Footnote.id(self) -> Text {
  if @chapter == 1 { "{@note.number}" } else { "{@chapter}-{@note.number}" }
}

spec fn scanned_bytes(piece: Piece) -> [u8] {
  match piece {
    :words(text) | :marker(text, _) => text.bytes
  }
}

// Cuts the prose at its markers.
pub fn Page.pieces(self) -> List<Piece> {
  // Together the pieces are exactly the prose.
  claim result.flat_map(piece => scanned_bytes(piece)) == @prose.bytes

  // An attached note has one marker among them, and any other has none.
  claim every note in 0..@footnotes.size {
    result.count(piece => piece is :marker(_, of) and of == note)
      == if @footnotes[note].marker is none { 0 } else { 1 }
  }

  var pieces = List<Piece>(), done: Size = 0
  for index, footnote in @footnotes {
    invariant done <= @prose.size
      and pieces.flat_map(piece => scanned_bytes(piece)) == @prose.bytes[..done]
    invariant every note in 0..@footnotes.size {
      pieces.count(piece => piece is :marker(_, of) and of == note)
        == if note >= index or @footnotes[note].marker is none { 0 } else { 1 }
    }

    marker = footnote.marker else continue
    pieces.push(:words(@prose[done..marker.start]))
    pieces.push(:marker(@prose[marker.start..marker.end], index))
    done = marker.end
  }

  pieces.push(:words(@prose[done..]))
  pieces
}
