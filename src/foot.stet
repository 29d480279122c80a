// Finds the notes at the foot of a page. Each line with a label is tried as the first note, and the
// one with the most evidence wins, so that a date or a numbered list stays in the prose.
import ./footers { Footers }
import ./glyphs
import ./labels { Label }
import ./markers { Place }
import ./words

pub data Note {
  number: Int,
  label: Label,
  text: Text,
  line: Int,  // The first line of a page is 1.
}

// Whether its number had to be worked out.
pub fn Note.is_renumbered(self) -> Bool { @label.is_misread or @label.number != @number }

pub data Layout {
  prose: Text,
  overflow: Text,  // The rest of the last page's last note, or nothing.
  notes: List<Note>,
  footer: Text,  // The page number and running title, if they're at the bottom.
}

data Line { text: Str, label: Label? }

// A page without its footer, and what's known that helps to recognize its notes.
data Sheet {
  lines: List<Line>,
  // The first line with a possible marker for each number, or for none.
  marker_lines: Map<Int?, Int>,
  previous: Note?,  // The last note on an earlier page.
}

// Where a note starts.
data Entry { line: Size, number: Int, label: Label }

// One guess at where the notes are, and the evidence for it.
data Block { entries: List<Entry>, points: Int }

// A blank line and a number that could be the next are just enough.
const min_points = 4

// For each note that has a possible marker.
const marker_points = 3

// More than a typist leaves between sentences.
const wide_gap = "   "

// `places` are the possible markers anywhere on the page, and `previous` is the last note before
// it. `may_overflow` says that this note ran to the bottom of the page just before.
pub fn split(
  page: Str,
  places: [Place],
  previous: Note?,
  may_overflow: Bool,
  footers: Footers,
) -> Layout {
  texts = page.split('\n').list()
  first_markers = marker_lines(places)
  end = footers.start(texts, line => {
    label = labels.read(line) else return false
    label.opening == :citation
      or first_markers.has(label.number)
      or label.number == number_after(previous)
  })

  sheet = Sheet {
    lines: List.filled_by(end, line => Line {
      text: texts[line],
      label: label_at(texts[..end], line),
    }),
    marker_lines: first_markers,
    previous,
  }

  footer = texts[end..].join("\n")
  entries = sheet.best_entries()
  notes_start = entries.first()?.line else end
  foot_start =
    (if may_overflow { sheet.overflow_start(notes_start) } else { none }) else notes_start
  prose_end = if foot_start < end { sheet.prose_end(foot_start) } else { end }
  Layout {
    prose: texts[..prose_end].join("\n").trim_end(),
    overflow: sheet.joined(foot_start, notes_start),
    notes: sheet.notes(entries),
    footer: footer.trim(),
  }
}

// Being raised, a label sometimes gets a line to itself, just above its text.
fn label_at(lines: [Str], line: Size) -> Label? {
  if lines[line].trim().parse_digits(10) is none { return labels.read(lines[line]) }
  below = try lines.get(line + 1)
  if labels.read(below) is not none { return none }
  labels.read("{lines[line]} {below}")
}

fn number_after(previous: Note?) -> Int { (previous?.number else 0) + 1 }

// The line that a printer draws above the notes.
fn is_rule(line: Str) -> Bool {
  marks = line.char_list().filter(c => not c.is_space())
  marks.size >= 3 and marks.all(c => c is '-' | '_' | '=' | '–' | '—' | '─')
}

fn marker_lines(places: [Place]) -> Map<Int?, Int> {
  var first_lines = Map<Int?, Int>()
  for place in places {
    for reading in place.readings {
      _ = first_lines.get_or_insert(reading.number, reading.line - 1)
    }
  }

  first_lines
}

fn Sheet.has_marker(self, number: Int?, above: Size) -> Bool {
  @marker_lines.get(number) is some(line) and line < above
}

// The nearest line above `line` that isn't blank.
fn Sheet.line_above(self, line: Size) -> Size? {
  @lines[..line].find_last_where(each => not each.text.is_blank())
}

fn Sheet.prose_end(self, foot_start: Size) -> Size {
  if @line_above(foot_start) is some(above) and is_rule(@lines[above].text) {
    above
  } else {
    foot_start
  }
}

fn Sheet.best_entries(self) -> List<Entry> {
  var best = Block { entries: [], points: min_points - 1 }
  for start in 0..@lines.size {
    block = @block_from(start) else continue
    if block.points > best.points + best.hold_on(start) { best = block }
  }

  best.entries
}

// How much more evidence it takes to cut this block in two above `line`. Notes that count up in one
// style belong together, even if the later number would follow the previous page better.
fn Block.hold_on(self, line: Size) -> Int {
  index = @entries.find_where(entry => entry.line == line) else return 0
  above = @entries.get(index - 1) else return 0
  is_same_style = above.label.is_punctuated() == @entries[index].label.is_punctuated()
  if is_same_style and above.number + 1 == @entries[index].number { 3 } else { 0 }
}

// Reads the rest of the page as notes, and weighs how well that goes.
fn Sheet.block_from(self, start: Size) -> Block? {
  label = try @lines[start].label
  expected = number_after(@previous)
  first = Entry { line: start, number: @number_at(start, label, expected, start), label }
  var entries: List<Entry> = [first], points = try @opening_points(first), number = first.number
  for line in start + 1..@lines.size {
    if @entry_at(line, number, start) is some(entry) {
      if entry.number != number + 1 { points -= 1 }
      number = entry.number
      entries.push(entry)
    } else if @lines[line - 1].text.is_blank() and not @lines[line].text.is_blank() {
      points -= 4  // A paragraph with no number is more often prose than part of a note.
    }

    // Give up once no markers could save it, or a book with no page breaks would take minutes.
    if points + marker_points * @marker_lines.size + 1 < min_points { return none }
  }

  numbers = Set.of(entries.map(entry => entry.number))
  points += marker_points * numbers.count(each => @has_marker(each, start))
  if first.number > 1 and numbers.has(first.number + 1) { points += 1 }
  if @lines.size - start > start + entries.size + 8 { points -= 2 }  // It's most of the page.
  Block { entries, points }
}

// The evidence that `first` is the page's first note. Returns none if nothing is above it.
fn Sheet.opening_points(self, first: Entry) -> Int? {
  above = try @line_above(first.line)
  text = @lines[above].text.trim_end()
  separation = if is_rule(text) {
    4
  } else if text.ends_with(":") {
    -2  // It introduces a list.
  } else if above + 1 < first.line {
    2
  } else if words.ends_sentence(text) {
    1
  } else {
    0
  }

  wording = match first.label.opening {
    :citation => 1
    :sentence => 0
    :mid_prose => -3
  }

  separation + wording + @legibility_points(first) + @numbering_points(first)
}

// "I" may be a word and "*" a bullet, unless numbered notes follow it or the prose has a marker
// that's just as illegible.
fn Sheet.legibility_points(self, first: Entry) -> Int {
  if first.label.number is not none {
    return if first.label.is_misread { -2 } else { 0 }
  }

  if @has_marker(none, first.line) or @next_number(first.line) is not none { -1 } else { -3 }
}

// How well the first note carries on from the pages before.
fn Sheet.numbering_points(self, first: Entry) -> Int {
  previous = @previous else return if first.number == 1 { 3 } else { 1 }
  style = if first.label.is_punctuated() == previous.label.is_punctuated() { 0 } else { -1 }
  step = first.number - previous.number
  order = if step == 1 { 3 } else if first.number == 1 or 2 <= step <= 3 { 2 } else { 0 }
  order + style
}

// Returns the note that starts on `line`, or none if that line goes on with note `last`.
fn Sheet.entry_at(self, line: Size, last: Int, start: Size) -> Entry? {
  label = try @lines[line].label
  above = @lines[line - 1].text
  number = @number_at(line, label, last + 1, start)
  is_marked = @has_marker(number, start)
  is_supported = is_marked or above.is_blank() or words.ends_sentence(above)
  follows_shared_line = above.contains("{wide_gap}{number - 1}")
  is_only_claimant = @next_number(line) != number
  reads_well = label.opening != :mid_prose
  is_note = if label.is_misread {
    is_supported and is_only_claimant and (number == last + 1 or is_marked)
  } else if number == last + 1 {
    reads_well or is_supported and is_only_claimant
  } else {
    reads_well and (is_supported or follows_shared_line)
  }

  if is_note { Entry { line, number, label } } else { none }
}

// The number of a note that starts on `line`. Its neighbors and the markers can overrule its label.
fn Sheet.number_at(self, line: Size, label: Label, expected: Int, start: Size) -> Int {
  next = @next_number(line)
  scanned = label.number else {
    return if line == start and next is some(second) and second > 1 { second - 1 } else { expected }
  }

  fits_better = next == expected + 1 or next is none and @has_marker(expected, start)
  is_wrong =
    fits_better and glyphs.look_alike(scanned, expected) and not @has_marker(scanned, start)
  if is_wrong { expected } else { scanned }
}

// The number on the next label below `line`, if there is one and it's legible.
fn Sheet.next_number(self, line: Size) -> Int? {
  label = try @lines[line + 1..].first_where(each => each.label is not none)?.label
  label.number
}

// Where the last paragraph above the notes starts, if it's the rest of the previous note.
fn Sheet.overflow_start(self, notes_start: Size) -> Size? {
  previous = try @previous
  last = try @line_above(notes_start)
  start =
    1 + try @lines[..=last].find_last_where(line => line.text.is_blank() or is_rule(line.text))
  if start > last or @marker_lines.any((_, line) => start <= line <= last) { return none }

  is_cut_off = not words.ends_sentence(previous.text)
  starts_mid_sentence = words.starts_lower(@lines[start].text.trim_start())
  above = try @line_above(start)
  is_overflow = if is_rule(@lines[above].text) {
    is_cut_off or starts_mid_sentence or last + 1 == notes_start and notes_start < @lines.size
  } else {
    // Below nothing but a running title, it's the prose that starts in mid-sentence.
    is_cut_off and starts_mid_sentence and @line_above(above) is not none
  }

  if is_overflow { start } else { none }
}

fn Sheet.joined(self, start: Size, end: Size) -> Text {
  text = @lines[start..end].map(line => line.text.trim()).join("\n")
  text.trim()
}

fn Sheet.notes(self, entries: [Entry]) -> List<Note> {
  var notes = List<Note>()
  for index, entry in entries {
    end = entries.get(index + 1)?.line else @lines.size
    whole = @joined(entry.line, end)
    text = whole[entry.label.scanned.size..].trim()
    var note = Note { number: entry.number, label: entry.label, text, line: entry.line + 1 }
    while entries.get(index + 1)?.number != note.number + 1
        and note.split_off_next(@has_marker(note.number + 1, entries[0].line)) is some(next) {
      notes.push(replace(edit note, next))
    }

    notes.push(note)
  }

  notes
}

// Short notes often share a line, as in "3 Ibid. 4 Minutes, 1921." Takes the next one out of this
// one's text. Unless a wide gap sets it off, it needs a marker to tell it from an ordinary number.
fn Note.split_off_next(edit self, is_marked: Bool) -> Note? {
  number = @number + 1
  for at in 1..@text.size {
    if @text[at - 1] != ' ' or not @text[at].is_digit() { continue }
    (before, rest) = (@text[..at], @text[at..])
    label = labels.read(rest.cut('\n').0) else continue
    is_set_off = before.ends_with(wide_gap) or is_marked and ends_reference(before)
    if label.number != number or label.opening == :mid_prose or not is_set_off { continue }

    text = rest[label.scanned.size..].trim()
    next = Note { number, label, text, line: @line + before.count("\n") }
    @text.truncate(before.trim_end().size)
    return next
  }

  none
}

// Whether `text` ends with a full stop, and not with the one in "vol." or "p."
fn ends_reference(text: Str) -> Bool {
  words.ends_sentence(text)
    and not words.abbreviations.has(words.last_word(text.trim_end().trim_suffix(".")))
}
