// Finds the notes at the foot of a page. Each line with a label is tried as the first note, and the
// one with the most evidence wins, so that a date or a numbered list stays in the prose.
import unicode
import ./labels { Label }
import ./markers { Place }
import ./words

pub data Note {
  number: Int,
  label: Label,
  text: Text,
  line: Int,  // The first line of a page is 1.
}

pub data Layout {
  prose: Text,
  notes: List<Note>,
  footer: Text,  // The page number, if it's at the bottom.
}

data Line { text: Str, label: Label? }

// A page without its footer, and what's known that helps to recognize its notes.
data Sheet {
  lines: List<Line>,
  marker_lines: Map<Int, Int>,  // The first line with a possible marker for each number.
  previous: Note?,              // The last note on an earlier page.
}

// Where a note starts.
data Entry { line: Size, number: Int, label: Label }

// One guess at where the notes are, and the evidence for it.
data Block { entries: List<Entry>, points: Int }

// A blank line and a number that could be the next are just enough.
const min_points = 4

// `places` are the possible markers anywhere on the page, and `previous` is the last note before
// it.
pub fn split(page: Str, places: [Place], previous: Note?) -> Layout {
  texts = page.split('\n').list()
  end = footer_start(texts)
  sheet = Sheet {
    lines: texts[..end].map(text => Line { text, label: labels.read(text) }),
    marker_lines: marker_lines(places),
    previous,
  }

  footer = texts[end..].join("\n")
  entries = sheet.best_entries()
  prose_end = if entries.first() is some(first) { sheet.prose_end(first.line) } else { end }
  Layout {
    prose: texts[..prose_end].join("\n").trim_end(),
    notes: sheet.notes(entries),
    footer: footer.trim(),
  }
}

fn footer_start(lines: [Str]) -> Size {
  last = lines.find_last_where(line => not line.is_blank()) else return lines.size
  if is_page_number(lines[last]) { last } else { lines.size }
}

// As in "12", "- 12 -" or "Page 12".
fn is_page_number(line: Str) -> Bool {
  core = unicode.trim_where(line, c => c.is_space() or c is '-' | '–' | '—' | '[' | ']' | '(' | ')')
  core.lower_ascii().trim_prefix("page ").parse_digits(10) is not none
}

// The line that a printer draws above the notes.
fn is_rule(line: Str) -> Bool {
  marks = line.char_list().filter(c => not c.is_space())
  marks.size >= 3 and marks.all(c => c is '-' | '_' | '=' | '–' | '—' | '─')
}

fn marker_lines(places: [Place]) -> Map<Int, Int> {
  var first_lines = Map<Int, Int>()
  for place in places {
    for reading in place.readings {
      if reading.number is some(number) { _ = first_lines.get_or_insert(number, reading.line - 1) }
    }
  }

  first_lines
}

fn Sheet.has_marker(self, number: Int, above: Size) -> Bool {
  @marker_lines.get(number) is some(line) and line < above
}

// The nearest line above `line` that isn't blank.
fn Sheet.line_above(self, line: Size) -> Size? {
  @lines[..line].find_last_where(each => not each.text.is_blank())
}

fn Sheet.prose_end(self, first_note: Size) -> Size {
  if @line_above(first_note) is some(above) and is_rule(@lines[above].text) {
    above
  } else {
    first_note
  }
}

fn Sheet.best_entries(self) -> List<Entry> {
  var best = Block { entries: [], points: min_points - 1 }
  for start in 0..@lines.size {
    if @block_from(start) is some(block) and block.points > best.points { best = block }
  }

  best.entries
}

// Reads the rest of the page as notes, and weighs how well that goes.
fn Sheet.block_from(self, start: Size) -> Block? {
  label = try @lines[start].label
  first = Entry { line: start, number: label.number, label }
  var entries: List<Entry> = [first], points = try @opening_points(first), number = first.number
  for line in start + 1..@lines.size {
    if @entry_at(line, number, start) is some(entry) {
      if entry.number != number + 1 { points -= 1 }
      number = entry.number
      entries.push(entry)
    } else if @lines[line - 1].text.is_blank() and not @lines[line].text.is_blank() {
      points -= 4  // A paragraph with no number is more often prose than part of a note.
    }
  }

  numbers = Set.of(entries.map(entry => entry.number))
  points += 3 * numbers.count(each => @has_marker(each, start))
  if first.number > 1 and numbers.has(first.number + 1) { points += 1 }
  if @lines.size - start > start + entries.size + 8 { points -= 2 }  // It's most of the page.
  Block { entries, points }
}

// The evidence that `first` is the page's first note. Returns none if nothing is above it.
fn Sheet.opening_points(self, first: Entry) -> Int? {
  above = try @line_above(first.line)
  text = @lines[above].text.trim_end()
  separation = if is_rule(text) {
    4
  } else if text.ends_with(":") {
    -2  // It introduces a list.
  } else if above + 1 < first.line {
    2
  } else if words.ends_sentence(text) {
    1
  } else {
    0
  }

  wording = match first.label.opening {
    :citation => 1
    :sentence => 0
    :mid_prose => -3
  }

  separation + wording + @numbering_points(first)
}

// How well the first note carries on from the pages before.
fn Sheet.numbering_points(self, first: Entry) -> Int {
  previous = @previous else return if first.number == 1 { 3 } else { 1 }
  style = if first.label.is_punctuated() == previous.label.is_punctuated() { 0 } else { -1 }
  step = first.number - previous.number
  order = if step == 1 { 3 } else if first.number == 1 or 2 <= step <= 3 { 2 } else { 0 }
  order + style
}

// Returns the note that starts on `line`, or none if that line goes on with note `number`.
fn Sheet.entry_at(self, line: Size, number: Int, start: Size) -> Entry? {
  label = try @lines[line].label
  above = @lines[line - 1].text
  is_after_break = above.is_blank() or words.ends_sentence(above)
  is_marked = @has_marker(label.number, start)
  reads_well = label.opening != :mid_prose
  is_note = if label.number == number + 1 {
    reads_well or (is_after_break or is_marked) and not @is_next_label(line, label.number)
  } else {
    reads_well and (is_after_break or is_marked)
  }

  if is_note { Entry { line, number: label.number, label } } else { none }
}

// Whether the next label below `line` is `number`.
fn Sheet.is_next_label(self, line: Size, number: Int) -> Bool {
  @lines[line + 1..].first_where(each => each.label is not none)?.label?.number == number
}

fn Sheet.notes(self, entries: [Entry]) -> List<Note> {
  var notes = List<Note>()
  for index, entry in entries {
    end = entries.get(index + 1)?.line else @lines.size
    whole = @lines[entry.line..end].map(line => line.text.trim()).join("\n")
    text = whole[entry.label.scanned.size..].trim()
    notes.push(Note { number: entry.number, label: entry.label, text, line: entry.line + 1 })
  }

  notes
}
