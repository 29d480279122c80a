// Turns recognized text into pages whose notes are attached to their markers.
part proofs/book

import ./footers
import ./headings
import ./layouts { Layout }
import ./layouts/sheets { Clues, Earlier }
import ./markers { Place, Reading }
import ./matching
import ./notes { Note, as_scanned, note_words }
import ./quotes { OpenQuotes }
import ./spacing
import ./vocabulary { Vocabulary }
import ./words

pub data Footnote {
  note: Note,
  chapter: Int,  // Counts from 1, and goes up each time that the numbers start again.
  marker: Reading?,
  stand_in: Size? = none,          // Where the prose leads to it, though it has no marker.
  candidates: List<Size>,          // The page's places that might really be its marker, in order.
  continued_on: List<RunOn> = [],  // The later pages that some of its text was moved from.
}

// Whether a marker or a stand-in leads to it.
pub fn Footnote.is_linked(self) -> Bool { @extent() is not none }

// The bytes of the prose that its marker or its stand-in takes the place of.
fn Footnote.extent(self) -> (Size, Size)? {
  claim (result is none) == (@marker is none and @stand_in is none)
  claim if result is some((start, end)) {
    match @marker {
      some(marker) => start == marker.start and end == marker.end
      none => start == end and @stand_in == start  // A stand-in replaces nothing.
    }
  }

  if @marker is some(marker) { (marker.start, marker.end) } else { @stand_in.map(at => (at, at)) }
}

// A note's text from byte `start` on was moved from this page and line.
pub data RunOn { page: Int, line: Int, start: Size }

pub type Page {
  pub readonly number: Int,  // Its position in the input, from 1.
  pub readonly prose: Text,
  pub readonly footnotes: List<Footnote>,
  pub readonly footer: Text,
  pub readonly footer_line: Int,
  // Everything in the prose that could be a marker, chosen or not.
  pub readonly places: List<Place>,
  pub readonly layout: ProofOnly<Layout>,  // What it was made from.
}
  // The prose and the footer are as they were found, and so is each note, though more may follow
  // it.
  claim @prose == @layout.prose and @footer == @layout.footer
  claim @footnotes.size == @layout.notes.size and every index, footnote in @footnotes {
    footnote.note.label == @layout.notes[index].label
      and footnote.note.number == @layout.notes[index].number
      and footnote.note.text.starts_with(@layout.notes[index].text)
  }
  // No two notes share a marker, and the markers are in the same order as their notes.
  claim every later in 0..@footnotes.size {
    every earlier in 0..later {
      if @footnotes[earlier].marker is some(a) and @footnotes[later].marker is some(b) {
        a.end <= b.start
      }
    }
  }
  // That order holds with the stand-ins among them, and only a note with no marker has one.
  claim every later in 0..@footnotes.size {
    every earlier in 0..later {
      if @footnotes[earlier].extent() is some(a) and @footnotes[later].extent() is some(b) {
        a.1 <= b.0
      }
    }
  }
  claim every footnote in @footnotes { footnote.marker is none or footnote.stand_in is none }
  claim every footnote in @footnotes {
    if footnote.marker is some(marker) { matching.suits(marker, footnote.note.number) }
  }

// The marker of `pages[page - 1].footnotes[footnote]`, or its stand-in, which has nothing scanned.
pub data Marker { page: Int, footnote: Size, scanned: Text }

// A part of the prose, whether that's a whole page or a line of the joined text.
pub type Span = words(Text) | marker(Marker)

pub fn Span.is_stand_in(self) -> Bool { self is :marker(marker) and marker.scanned.is_empty() }

spec fn footnote_words(footnotes: [Footnote]) -> List<List<u8>> {
  footnotes.flat_map(footnote => note_words(footnote.note))
}

// All the words of the book's notes, with their labels.
spec fn kept_words(pages: [Page]) -> List<List<u8>> {
  pages.flat_map(page => footnote_words(page.footnotes))
}

// All the words that were found at the feet of its pages.
spec fn found_words(pages: [Page]) -> List<List<u8>> {
  pages.flat_map(page => layouts.foot_words(page.layout))
}

spec fn are_pages_of(pages: [Page], texts: [Text]) -> Bool {
  pages.size == texts.size and every index, page in pages {
    page.number == index + 1 and layouts.is_layout_of(page.layout, texts[index])
  }
}

// Whether no two notes have the same name, on one page or on two.
spec fn have_distinct_names(pages: [Page]) -> Bool {
  every p, one_page in pages {
    every q, other_page in pages {
      every i, one in one_page.footnotes {
        every j, other in other_page.footnotes { p == q and i == j or name(one) != name(other) }
      }
    }
  }
}

// Each of `scans` is one or more pages, with a form feed after or between them.
pub fn link(scans: [Text]) -> List<Page> {
  // Each page is made of what was scanned, and text that runs on goes to the note just before it.
  claim are_pages_of(result, scans.flat_map(scan => page_texts(scan)))
  claim kept_words(result) == found_words(result)
  claim have_distinct_names(result)

  texts = scans.flat_map(scan => page_texts(scan))
  vocabulary = Vocabulary.of(texts)
  page_headings = headings.of_pages(texts)
  footer_starts = footers.starts(texts, page_headings, vocabulary)
  var pages = List<Page>(), previous: Footnote? = none, open = OpenQuotes {}
  var open_note_page: Size? = none  // The page whose last note may run on to the next one.
  for position, text in texts {
    invariant are_pages_of(pages, texts[..position]) and kept_words(pages) == found_words(pages)
    invariant if open_note_page is some(index) { has_last_note(pages, index) }
    invariant count_up_to(pages, previous)
    invariant if open_note_page is some(index) {
      previous is some(last)
        and is_numbered_alike(last, pages[index].footnotes[pages[index].footnotes.size - 1])
    }

    // This first search only helps to find the notes, whose own quotations mustn't affect `open`.
    var open_in_notes = copy open
    heading = page_headings[position]
    clues = Clues {
      heading,
      footer_start: footer_starts[position],
      places: markers.find(text, vocabulary, edit open_in_notes, heading.end_for_markers),
    }

    earlier = Earlier {
      last_note: previous?.note,
      may_overflow: open_note_page is not none,
      is_prose_due: words.ends_mid_sentence(pages.last()?.prose else ""),
    }

    layout = layouts.split(text, clues, earlier)
    if layout.overflow.is_empty() {
      open_note_page = none
    } else {
      index = open_note_page else panic("only an open note can overflow")
      spec before = pages
      previous =
        pages[index].continue_last_note(layout.overflow, position + 1, layout.overflow_line)
      proof words_run_on(before, pages, index, layout.overflow.bytes.word_list())
    }

    if not layout.notes.is_empty() { open_note_page = position }
    places = markers.find(layout.prose, vocabulary, edit open, heading.end_for_markers)
    page = Page(position + 1, layout, places, previous)
    if page.footnotes.last() is some(last) { previous = last }
    pages.push(page)
  }

  proof names_differ(pages, previous)
  pages
}

// `previous` is the last footnote on an earlier page.
fn Page.new(number: Int, layout: Layout, places: [Place], previous: Footnote?) -> Page {
  proved require markers.are_sound(places)
  proved require if previous is some(last) { last.chapter >= 1 }
  claim count_up_from(previous, result.footnotes)

  // Every note is kept, with or without a marker, and the prose isn't touched.
  claim result.footnotes.map(footnote => footnote.note) == layout.notes
  claim result.number == number and identical(result.layout, layout)
  claim footnote_words(result.footnotes) == layout.notes.flat_map(note => note_words(note))

  numbers = layout.notes.map(note => note.number)
  chosen = matching.attach(numbers, places)
  candidates = matching.candidates(numbers, places)
  var footnotes = List<Footnote>()
  for index, note in layout.notes {
    invariant footnotes.size == index and count_up_from(previous, footnotes)
    invariant every done in 0..index {
      footnotes[done].note == layout.notes[done]
        and footnotes[done].marker == chosen[done]
        and footnotes[done].stand_in is none
    }

    chapter = chapter_of(note, if index > 0 { footnotes[index - 1] } else { previous })
    footnotes.push(Footnote { note, chapter, marker: chosen[index], candidates: candidates[index] })
  }

  Page {
    number,
    prose: layout.prose,
    footnotes,
    footer: layout.footer,
    footer_line: layout.footer_line,
    places,
    layout: proof_only(layout),
  }
}

fn Page.continue_last_note(edit self, text: Str, page: Int, line: Int) -> Footnote {
  claim @number == old @number and identical(@layout, old @layout)
  claim footnote_words(@footnotes) == footnote_words(old @footnotes) + text.bytes.word_list()
  claim @footnotes.size == old @footnotes.size
    and is_numbered_alike(result, @footnotes[@footnotes.size - 1])
  claim every index, footnote in @footnotes { is_numbered_alike(footnote, (old @footnotes)[index]) }

  edit footnote = @footnotes[@footnotes.size - 1]
  spec scanned = as_scanned(footnote.note)
  footnote.note.text.add("\n{text}")
  prove as_scanned(footnote.note) == scanned + ['\n'] + text.bytes

  // The line break keeps the note's last word apart from the first that's added.
  proof spacing.parted_by(scanned, '\n', text)
  footnote.continued_on.push(RunOn { page, line, start: footnote.note.text.size - text.size })
  footnote
}

spec fn are_same_but_for_stand_ins(after: [Footnote], before: [Footnote]) -> Bool {
  after.size == before.size and every index, footnote in after {
    identical(footnote, Footnote { ..before[index], stand_in: footnote.stand_in })
  }
}

// Gives each note with no marker a stand-in, if the prose has a word to put one after. It goes at
// the end, or just before the next note's marker, since markers keep the order of their notes.
pub fn Page.add_stand_ins(edit self) {
  // Nothing else changes, so each marker stays where it is, with the same note.
  claim identical(self, Page { ..old self, footnotes: @footnotes })
  claim are_same_but_for_stand_ins(@footnotes, old @footnotes)

  // No note is left out, if the page has a marker or a word to put a stand-in after.
  claim if @footnotes.any(each => each.marker is not none)
      or words.through_last_whole_word(@prose).size > 0 {
    every footnote in @footnotes { footnote.is_linked() }
  }

  marked_end = @footnotes.last_where(each => each.marker is not none)?.marker?.end else 0
  var at: Size = marked_end + words.through_last_whole_word(@prose[marked_end..]).size
  if at == 0 { return }
  for index in reverse 0..@footnotes.size {
    invariant are_same_but_for_stand_ins(@footnotes, old @footnotes)
    invariant every footnote in @footnotes { footnote.marker is none or footnote.stand_in is none }
    invariant every earlier in 0..index {
      if @footnotes[earlier].marker is some(marker) { marker.end <= at }
    }

    invariant every later in index..@footnotes.size {
      @footnotes[later].extent() is some(b)
        and at <= b.0
        and every earlier in index..later { @footnotes[earlier].extent() is some(a) and a.1 <= b.0 }
    }

    edit footnote = @footnotes[index]
    if footnote.marker is some(marker) { at = marker.start } else { footnote.stand_in = at }
  }
}

const form_feed = '\u{c}'

// The pages between the form feeds, with plain line endings. Blank text after the last isn't a
// page.
fn page_texts(scan: Str) -> List<Text> {
  spec parts = scan.bytes.parts(form_feed)
  claim result.size == parts.size
    or result.size == parts.size - 1
      and every code in utf8_chars(parts[result.size]) { is_blank_char(code) }
  claim every index, text in result {
    text.bytes.word_list() == spacing.without_bom(parts[index]).word_list()
  }

  var pages = scan.split(form_feed).list()
  if pages.size > 1 and pages[pages.size - 1].is_blank() { _ = pages.pop() }
  pages.map(page => with_plain_line_endings(page))
}

fn with_plain_line_endings(page: Str) -> Text {
  claim result.bytes.word_list() == spacing.without_bom(page).word_list()

  lines = page.lines()
  proof spacing.joining(lines)
  proof spacing.splitting_lines(page)
  lines.join("\n")
}

fn chapter_of(note: Note, previous: Footnote?) -> Int {
  last = previous else return 1
  if note.number > last.note.number { last.chapter } else { last.chapter + 1 }
}

// A name that no other note in the book has: "3" in the first chapter, and "2-3" in the second.
pub fn Footnote.id(self) -> Text {
  claim result == name(self)

  @id_in_chapter(@note.number)
}

// The name of the note with this number in the same chapter.
pub fn Footnote.id_in_chapter(self, number: Int) -> Text {
  claim if number == @note.number { result == name(self) }

  if @chapter == 1 { "{number}" } else { "{@chapter}-{number}" }
}

pub spec fn name(footnote: Footnote) -> [u8] {
  number = signed_decimal(footnote.note.number)
  if footnote.chapter == 1 { number } else { signed_decimal(footnote.chapter) + ['-'] + number }
}

spec fn scanned_bytes(span: Span) -> [u8] {
  match span {
    :words(text) => text.bytes
    :marker(marker) => marker.scanned.bytes
  }
}

// Cuts the prose at its markers and stand-ins.
pub fn Page.spans(self) -> List<Span> {
  // Together the spans are exactly the prose.
  claim result.flat_map(span => scanned_bytes(span)) == @prose.bytes

  // A note with a marker or a stand-in has one marker among them, and any other has none.
  claim every note in 0..@footnotes.size {
    result.count(span => span is :marker(marker) and marker.footnote == note)
      == if @footnotes[note].extent() is none { 0 } else { 1 }
  }

  claim every span in result {
    if span is :marker(marker) { marker.page == @number }
  }

  var spans = List<Span>(), done: Size = 0
  for index, footnote in @footnotes {
    // The spans so far are the prose as far as `done`.
    invariant done <= @prose.size
      and spans.flat_map(span => scanned_bytes(span)) == @prose.bytes[..done]
    invariant every note in 0..@footnotes.size {
      spans.count(span => span is :marker(marker) and marker.footnote == note)
        == if note >= index or @footnotes[note].extent() is none { 0 } else { 1 }
    }

    (start, end) = footnote.extent() else continue
    spans.push(:words(@prose[done..start]))
    spans.push(:marker(Marker { page: @number, footnote: index, scanned: @prose[start..end] }))
    done = end
  }

  spans.push(:words(@prose[done..]))
  spans
}
