// The lines of a linked page, which remember where they were scanned and can be moved about with
// their markers.
part proofs/lines

import unicode
import ./book { Footnote, Page, RunOn, Span }
import ./spacing { text_ink }
import ./words

// A line has no white space at its ends, and never two spans of words in a row. A blank one has no
// spans.
pub data Line { page: Int, number: Int, spans: List<Span> = [] }

pub fn of_prose(page: Page) -> List<Line> {
  claim ink(result) == spans_ink(page.spans())

  var lines: List<Line> = [Line { page: page.number, number: 1 }]
  spans = page.spans()
  for at, span in spans {
    invariant ink(lines) == spans_ink(spans[..at])

    match span {
      :words(text) => add_text(edit lines, text)
      :marker(_) => lines[lines.size - 1].spans.push(span)
    }
  }

  for edit line in lines { line.trim() }
  lines
}

// The lines of a text with no markers, which starts on line `number` of `page`.
pub fn of_text(text: Str, page: Int, number: Int) -> List<Line> {
  claim ink(result) == text_ink(text)

  var lines: List<Line> = [Line { page, number }]
  add_text(edit lines, text)
  for edit line in lines { line.trim() }
  lines
}

// The lines of a note that starts on `page`, and may have run on to later ones.
pub fn of_note(footnote: Footnote, page: Int) -> List<Line> {
  claim ink(result) == text_ink(footnote.note.text)

  text = footnote.note.text
  var lines = List<Line>(), part = RunOn { page, line: footnote.note.text_line, start: 0 }
  for next in footnote.continued_on {
    invariant part.start <= text.size
      and text.is_boundary(part.start)
      and ink(lines) == text_ink(text[..part.start])

    proof if part.start <= next.start <= text.size and text.is_boundary(next.start) {
      spacing.cutting_ink(text[..next.start], part.start)
    }

    lines += of_text(words.trim_end(text[part.start..next.start]), part.page, part.line)
    part = next
  }

  lines + of_text(text[part.start..], part.page, part.line)
}

// Carries on the last of `lines`, and adds a line for each line break.
fn add_text(edit lines: List<Line>, text: Str) {
  claim ink(lines) == ink(old lines) + text_ink(text)

  parts = text.split('\n').list()
  proof spacing.splitting_ink(text)
  proof flat_map_same(parts, each => text_ink(each), text.bytes.parts('\n'), each => text_ink(each))
  for index, part in parts {
    invariant ink(lines) == ink(old lines) + parts[..index].flat_map(each => text_ink(each))

    if index > 0 {
      above = lines[lines.size - 1]
      lines.push(Line { page: above.page, number: above.number + 1 })
    }

    prove ink(lines) == ink(old lines) + parts[..index].flat_map(each => text_ink(each))
    if not part.is_empty() { lines[lines.size - 1].spans.push(:words(part)) }
  }
}

fn Line.trim(edit self) {
  claim spans_ink(@spans) == spans_ink(old @spans)

  if @spans is [:words(text)] and text.is_blank() { @spans.clear() }
  prove spans_ink(@spans) == spans_ink(old @spans)
  if @spans.first() is some(:words(text)) { @spans[0] = :words(words.trim_start(text)) }

  prove spans_ink(@spans) == spans_ink(old @spans)
  if @spans.last() is some(:words(text)) { @spans[@spans.size - 1] = :words(words.trim_end(text)) }

  prove spans_ink(@spans) == spans_ink(old @spans)
  proof filter_flat_map(@spans, span => span is not :words(""), span => span_ink(span))
  @spans.retain(span => span is not :words(""))
}

pub fn Line.is_blank(self) -> Bool { @spans.is_empty() }

// The line with its markers as they were scanned.
pub fn Line.scanned(self) -> Text {
  var text = ""
  for span in @spans {
    match span {
      :words(part) => text.add(part)
      :marker(marker) => text.add(marker.scanned)
    }
  }

  text
}

// The words that it starts with, as far as its first marker.
pub fn Line.opening(self) -> Str {
  if @spans.first() is some(:words(text)) { text } else { "" }
}

// The words that it ends with, after its last marker.
pub fn Line.closing(self) -> Str {
  if @spans.last() is some(:words(text)) { text } else { "" }
}

// The words that it ends with, or that come before the marker or the row of them at its end.
// No comma was printed to part a stand-in from a marker, so one there is the sentence's own.
fn Line.closing_before_markers(self) -> Str {
  for index, span in reverse @spans {
    :words(text) = span else continue
    if text != "," or @spans[index + 1..].all(later => later.is_stand_in()) { return text }
  }

  ""
}

// Whether the last of `lines` that isn't blank ends in mid-sentence. It's none if they're all
// blank.
pub fn end_mid_sentence(lines: [Line]) -> Bool? {
  last = try lines.last_where(line => not line.is_blank())
  words.ends_mid_sentence(last.closing_before_markers())
}

// Moves the start of `below` up to this line, which ends in a hyphen.
pub fn Line.pull_up(edit self, edit below: Line, keeps_hyphen: Bool) {
  claim spans_ink(@spans) + spans_ink(below.spans)
    == spans_ink(old @spans) + spans_ink(old below.spans)

  if not keeps_hyphen { @drop_hyphen() }
  start = below.take_start()
  spec before = spans_ink(@spans)
  for at, span in start {
    invariant spans_ink(@spans) == before + spans_ink(start[..at])

    @add(span)
  }
}

fn Line.drop_hyphen(edit self) {
  claim spans_ink(@spans) == spans_ink(old @spans)

  :words(text) = edit @spans[@spans.size - 1] else panic("a broken line ends in words")
  stem = words.without_hyphen(text) else panic("a broken line ends in a hyphen")
  text.truncate(stem.size)
}

fn Line.add(edit self, span: Span) {
  claim spans_ink(@spans) == spans_ink(old @spans) + span_ink(span)

  if span is :words(more) and edit @spans.last() is some(:words(text)) {
    text.add(more)
  } else {
    @spans.push(span)
  }
}

// Takes out what comes before its first space. A space before a marker doesn't count, so that no
// marker is parted from its word.
fn Line.take_start(edit self) -> List<Span> {
  claim spans_ink(result) + spans_ink(@spans) == spans_ink(old @spans)

  for index, span in copy @spans {
    :words(text) = span else continue
    (start, spaced) = unicode.split_prefix_where(text, c => not c.is_space())
    rest = words.trim_start(spaced)
    if rest.is_empty() { continue }

    proof spacing.cutting_ink(text, start.size)
    prove span_ink(span) == text_ink(start) + text_ink(rest)
    prove identical(@spans, @spans[..index] + [span] + @spans[index + 1..])
    var taken = copy @spans[..index]
    if not start.is_empty() { taken.push(:words(start)) }
    @spans = [Span.words(rest)] + @spans[index + 1..]
    return taken
  }

  replace(edit @spans, [])
}
