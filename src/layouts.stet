// Finds the notes at the foot of a page. Each line with a label is tried as the first note, and the
// one with the most evidence wins, so that a date or a numbered list stays in the prose.
import ./dashes { has_only_dashes, is_rule }
import ./glyphs
import ./headings { Heading }
import ./labels { Label }
import ./markers { Place }
import ./notes { Note, note_words, wide_gap }
import ./spacing { words_in }
import ./titles
import ./words

pub data Layout {
  prose: Text,
  overflow: Text,  // The rest of the last page's last note, or nothing.
  overflow_line: Int,
  notes: List<Note>,
  footer: Text,  // The page number and running title, if they're at the bottom.
  footer_line: Int,
  dropped: ProofOnly<List<List<u8>>>,  // The lines between the prose and the foot.
}

// Whether the parts of `layout`, read from the top down, have just the words of `page`, in order.
// The prose is the top of the page byte for byte, and nothing but a printer's rule is dropped.
pub spec fn is_layout_of(layout: Layout, page: [u8]) -> Bool {
  page.starts_with(layout.prose)
    and page.word_list()
      == layout.prose.bytes.word_list()
        + words_in(layout.dropped)
        + foot_words(layout)
        + layout.footer.bytes.word_list()
    and every line in layout.dropped { has_only_dashes(line) }
}

pub spec fn foot_words(layout: Layout) -> List<List<u8>> {
  layout.overflow.bytes.word_list() + layout.notes.flat_map(note => note_words(note))
}

// A line of the page, and the label that it starts with. That may only be a page that's cited.
data LabeledLine { text: Str, label: Label?, is_cited_page: Bool }

fn LabeledLine.new(texts: [Str], at: Size) -> LabeledLine {
  claim result.text == texts[at]
  claim if result.label is some(label) { labels.opens(label, result.text) }

  label = labels.read_at(texts, at)
  LabeledLine { text: texts[at], label, is_cited_page: label?.is_cited_page(texts, at) else false }
}

// A page without its footer, and what's known that helps to recognize its notes.
data Sheet {
  lines: List<LabeledLine>,
  // For each line, the number on the next label below it, if there is one and it's legible.
  next_numbers: List<Int?>,
  // The first line with a possible marker for each number, or for none.
  marker_lines: Map<Int?, Int>,
  earlier: Earlier,
  // The lines from `top` up to `bottom` are read as they would be with no page number or running
  // title. They have no blank line at either end.
  top: Size,
  bottom: Size,
  prose_start: Size,  // It's below `top` if the page may open with a title of its own.
}

spec fn has_true_labels(lines: [LabeledLine]) -> Bool {
  every line in lines {
    if line.label is some(label) { labels.opens(label, line.text) }
  }
}

spec fn line_words(lines: [LabeledLine]) -> List<List<u8>> {
  lines.flat_map(line => line.text.bytes.word_list())
}

proof fn same_words(lines: [LabeledLine], texts: [[u8]]) {
  require lines.size == texts.size and every at in 0..lines.size { lines[at].text == texts[at] }
  claim line_words(lines) == words_in(texts)
}

// Where a note starts.
data Entry { line: Size, number: Int, label: Label }

// Whether the entries go down the page, each with the label of its line.
spec fn are_entries_of(entries: [Entry], lines: [LabeledLine]) -> Bool {
  every index, entry in entries {
    entry.line < lines.size
      and lines[entry.line].label == entry.label
      and (index == 0 or entries[index - 1].line < entry.line)
  }
}

// One guess at where the notes are, and the evidence for it.
data Block { entries: List<Entry>, points: Int }

// What some lines add to a block.
data Stretch {
  last: Int,                // The number of the note that they end in.
  numbers: List<Int> = [],  // Those of its notes, with no repeats in a row.
  note_count: Int = 0,
  leaps: Int = 0,       // Notes whose numbers don't count on by one.
  paragraphs: Int = 0,  // Those that begin no note.
}

// A page of bullets has thousands of guesses, which mostly read the lines below them alike. So the
// page is weighed in stretches of `size` lines, which the guesses share.
data Stretches {
  size: Size,
  // No label or marker on the page is higher, so the lines read the same after any note from this
  // one on.
  highest: Int,
  // By their first line and the note before it. They depend on which markers are above the guess.
  known: Map<(Int, Int), Stretch> = Map(),
}

// A blank line and a number that could be the next are just enough.
const min_points = 4

// For each note that has a possible marker.
const marker_points = 3

// What's known about a page before it's divided.
pub data Clues {
  heading: Heading,
  footer_start: Size,   // The first line of its footer, or the number of lines if it has none.
  places: List<Place>,  // The possible markers anywhere on it.
}

// What the pages before this one leave unfinished.
pub data Earlier {
  last_note: Note? = none,
  may_overflow: Bool = false,  // That note ran to the bottom of the page just before.
  is_prose_due: Bool = false,  // The prose of that page ends in mid-sentence.
}

pub fn split(page: Str, clues: Clues, earlier: Earlier) -> Layout {
  claim is_layout_of(result, page)
  claim earlier.may_overflow or result.overflow.is_empty()

  texts = page.split('\n').list()
  footer_start = clues.footer_start
  sheet = Sheet(texts[..footer_start], clues, earlier)
  footer = texts[footer_start..].join("\n")
  entries = sheet.best_entries()
  notes_start = entries.first()?.line else footer_start
  foot_start = sheet.overflow_start(notes_start) else notes_start
  prose_end = if foot_start < footer_start { sheet.prose_end(foot_start) } else { footer_start }
  prose = texts[..prose_end].join("\n")
  proof {
    parts_rejoin(page, texts, "\n")
    spacing.joining(texts)
    spacing.joining(texts[..prose_end])
    spacing.joining(texts[footer_start..])
    spacing.joining_first(texts, prose_end)
    spacing.trimming_end([], prose, prose.trim_end().size)
    spacing.trimming(footer)
    same_words(sheet.lines[foot_start..notes_start], texts[foot_start..notes_start])
    same_words(sheet.lines[notes_start..], texts[notes_start..footer_start])
    spacing.cut_lines(texts, prose_end, foot_start, notes_start, footer_start)
  }

  Layout {
    prose: prose.trim_end(),
    overflow: sheet.joined(foot_start, notes_start),
    overflow_line: foot_start + 1,
    notes: sheet.notes(entries),
    footer: footer.trim(),
    footer_line: footer_start + 1,
    dropped: proof_only(texts[prose_end..foot_start].map(line => line.bytes)),
  }
}

fn Sheet.new(texts: [Str], clues: Clues, earlier: Earlier) -> Sheet {
  claim result.lines.size == texts.size and has_true_labels(result.lines)
  claim every at in 0..texts.size { result.lines[at].text == texts[at] }
  claim result.earlier.may_overflow == earlier.may_overflow

  lines = List.filled_by(texts.size, at => LabeledLine(texts, at))
  marker_lines = first_marker_lines(clues.places)

  // A title with a marker in it has a note, as a line of prose would.
  heading_end = clues.heading.end_in(texts)
  start = if marker_lines.any((_, line) => line < heading_end) { 0 } else { heading_end }
  top = start + (texts[start..].find_where(text => not text.is_blank()) else 0)
  Sheet {
    lines,
    next_numbers: next_numbers(lines),
    marker_lines,
    earlier,
    top,
    bottom: texts.find_last_where(text => not text.is_blank()).map(last => last + 1) else 0,
    prose_start: clues.heading.prose_start(
      texts,
      top,
      earlier.is_prose_due,
      at => marker_lines.any((_, line) => line == at),
    ),
  }
}

// The number that would follow on from the pages before.
fn Sheet.number_due(self) -> Int { (@earlier.last_note?.number else 0) + 1 }

fn first_marker_lines(places: [Place]) -> Map<Int?, Int> {
  var first_lines = Map<Int?, Int>()
  for place in places {
    for reading in place.readings {
      _ = first_lines.get_or_insert(reading.number, reading.line - 1)
    }
  }

  first_lines
}

fn next_numbers(lines: [LabeledLine]) -> List<Int?> {
  var numbers = List<Int?>(), next: Int? = none
  for line in reverse 0..lines.size {
    numbers.push(next)
    if lines[line].label is some(label) and not lines[line].is_cited_page { next = label.number }
  }

  numbers.reversed()
}

fn Sheet.has_marker(self, number: Int?, above: Size) -> Bool {
  @marker_lines.get(number) is some(line) and line < above
}

// The nearest line above `line` that isn't blank, or part of the page's heading.
fn Sheet.line_above(self, line: Size) -> Size? {
  above = try @lines[..line].find_last_where(each => not each.text.is_blank())
  if above < @top { none } else { above }
}

// Whether `line` is text below a blank line. A bare year that ends the page is no more a paragraph
// than a page number would be, though it's never taken for one.
fn Sheet.opens_paragraph(self, line: Size) -> Bool {
  text = @lines[line].text
  @lines[line - 1].text.is_blank()
    and not text.is_blank()
    and not (line + 1 == @bottom and titles.is_bare_year(text))
}

fn Sheet.prose_end(self, foot_start: Size) -> Size {
  claim result <= foot_start
  claim every line in result..foot_start { has_only_dashes(@lines[line].text) }

  if @line_above(foot_start) is some(above) and is_rule(@lines[above].text) {
    above
  } else {
    foot_start
  }
}

fn Sheet.best_entries(self) -> List<Entry> {
  claim are_entries_of(result, @lines)

  var best = Block { entries: [], points: min_points - 1 }
  for index, (start, points) in @likely_starts() {
    if @lines[start].is_cited_page and not @has_only_prose_above(start, index) { continue }

    if points > best.points + best.hold_on(start) {
      best = Block { entries: @entries_from(start), points }
    }
  }

  best.entries
}

// The first note may follow a "p." in the prose, but not one in a note. `line` is below a note if
// any likely start comes before it, or the rest of the last page's note does.
fn Sheet.has_only_prose_above(self, line: Size, earlier_starts: Size) -> Bool {
  earlier_starts == 0 and @overflow_start(line) is none
}

// How much more evidence it takes to cut this block in two above `line`. Notes that count up in one
// style belong together, even if the later number would follow the previous page better.
fn Block.hold_on(self, line: Size) -> Int {
  index = @entries.partition_point(entry => entry.line < line)
  if @entries.get(index)?.line != line { return 0 }
  above = @entries.get(index - 1) else return 0
  is_same_style = above.label.is_punctuated() == @entries[index].label.is_punctuated()
  if is_same_style and above.number + 1 == @entries[index].number { 3 } else { 0 }
}

// The page's first note, if that's on line `start`.
fn Sheet.first_entry(self, start: Size) -> Entry? {
  label = try @lines[start].label
  Entry { line: start, number: @number_at(start, label, @number_due(), start), label }
}

// Reads the rest of the page as notes.
fn Sheet.entries_from(self, start: Size) -> List<Entry> {
  claim are_entries_of(result, @lines)

  first = @first_entry(start) else return []
  var entries: List<Entry> = [first]
  for line in start + 1..@lines.size {
    invariant are_entries_of(entries, @lines)
      and entries.size > 0
      and entries[entries.size - 1].line < line

    if @entry_at(line, entries[entries.size - 1].number, start) is some(entry) {
      entries.push(entry)
    }
  }

  entries
}

// Each line with enough evidence to be the first note, and its points.
fn Sheet.likely_starts(self, stretch_size: Size = 128) -> List<(Size, Int)> {
  numbers =
    @lines.filter_map(line => line.label?.number) + @marker_lines.keys().filter_map(key => key)
  highest = max(numbers.max() else 0, @number_due())
  lines_with_markers = Set.of(@marker_lines.values())
  var stretches = Stretches { size: stretch_size, highest }, starts = List<(Size, Int)>()
  for start in 0..@lines.size {
    if lines_with_markers.has(start - 1) { stretches.known.clear() }
    if @points_from(start, edit stretches) is some(points) and points >= min_points {
      starts.push((start, points))
    }
  }

  starts
}

// Weighs how well the rest of the page reads as notes.
fn Sheet.points_from(self, start: Size, edit stretches: Stretches) -> Int? {
  first = try @first_entry(start)
  var points = try @opening_points(first)

  // A paragraph with no number is more often prose than part of a note, unless it's plainly the
  // foot.
  is_below_rule = @line_above(start) is some(above) and is_rule(@lines[above].text)
  paragraph_cost = if is_below_rule and @has_marker(first.number, start) { 1 } else { 4 }
  var numbers = Set.of([first.number]), note_count = 1, last = first.number, line = start + 1
  while line < @lines.size {
    // Give up once no markers could save it.
    if points + marker_points * @marker_lines.size + 1 < min_points { return none }

    end = min((line + 1).round_up(stretches.size), @lines.size)
    stretch = stretches.known.get_or_insert_by(
      (line, last),
      () => @stretch(line, end, last, start, stretches.highest),
    )
    points -= stretch.leaps + paragraph_cost * stretch.paragraphs
    numbers.extend(stretch.numbers)
    note_count += stretch.note_count
    (last, line) = (stretch.last, end)
  }

  points += marker_points * numbers.count(each => @has_marker(each, start))
  if first.number > 1 and numbers.has(first.number + 1) { points += 1 }
  if @bottom - start > start - @top + note_count + 8 { points -= 2 }  // It's most of the page.
  points
}

// Reads the lines from `first` up to `end` as they'd go on after note `last`.
fn Sheet.stretch(self, first: Size, end: Size, last: Int, start: Size, highest: Int) -> Stretch {
  var stretch = Stretch { last }
  for line in first..end {
    if @entry_at(line, stretch.last, start) is some(entry) {
      if entry.number != stretch.last + 1 { stretch.leaps += 1 }
      if stretch.numbers.last() != entry.number { stretch.numbers.push(entry.number) }
      stretch.note_count += 1
      stretch.last = min(entry.number, highest)
    } else if @opens_paragraph(line) {
      stretch.paragraphs += 1
    }
  }

  stretch
}

// The evidence that `first` is the page's first note. Returns none if nothing is above it.
fn Sheet.opening_points(self, first: Entry) -> Int? {
  above = try @line_above(first.line)
  text = @lines[above].text.trim_end()
  may_be_underline = above == @top and above > 0 and not @lines[above - 1].text.is_blank()
  separation = if is_rule(text) {
    if may_be_underline { 2 } else { 4 }
  } else if text.ends_with(":") {
    -2  // It introduces a list.
  } else if above + 1 < first.line {
    2
  } else if words.ends_sentence(text) {
    1
  } else {
    0
  }

  wording = match first.label.opening {
    :citation => 1
    :sentence => 0
    :mid_prose => -3
  }

  separation + wording + @legibility_points(first) + @numbering_points(first)
}

// "I" may be a word and "*" a bullet, unless numbered notes follow it or the prose has a marker
// that's just as illegible.
fn Sheet.legibility_points(self, first: Entry) -> Int {
  if first.label.number is not none {
    return if first.label.is_misread { -2 } else { 0 }
  }

  if @has_marker(none, first.line) or @next_numbers[first.line] is not none { -1 } else { -3 }
}

// How well the first note carries on from the pages before.
fn Sheet.numbering_points(self, first: Entry) -> Int {
  previous = @earlier.last_note else return if first.number == 1 { 3 } else { 1 }
  style = if first.label.is_punctuated() == previous.label.is_punctuated() { 0 } else { -1 }
  step = first.number - previous.number
  order = if step == 1 { 3 } else if first.number == 1 or 2 <= step <= 3 { 2 } else { 0 }
  order + style
}

// Returns the note that starts on `line`, or none if that line goes on with note `last`.
fn Sheet.entry_at(self, line: Size, last: Int, start: Size) -> Entry? {
  claim if result is some(entry) { entry.line == line and @lines[line].label == entry.label }

  label = try @lines[line].label
  if @lines[line].is_cited_page { return none }
  above = @lines[line - 1].text
  number = @number_at(line, label, last + 1, start)
  is_marked = @has_marker(number, start)
  is_supported = is_marked or above.is_blank() or words.ends_sentence(above)
  follows_shared_line = above.contains("{wide_gap}{number - 1}")
  next = @next_numbers[line]
  is_only_claimant = next != number
  reads_well = label.opening != :mid_prose
  is_note = if words.breaks_off(above) and label.opening != :citation {
    number == last + 1 and is_marked and is_only_claimant
  } else if label.is_misread {
    is_supported and is_only_claimant and (number == last + 1 or is_marked)
  } else if number == last + 1 {
    reads_well or is_supported and is_only_claimant
  } else {
    // A number that leaps ahead, just before the one that's due, is part of the note above.
    is_aside = number > last + 1 and next == last + 1 and not is_marked and not above.is_blank()
    reads_well and not is_aside and (is_supported or follows_shared_line)
  }

  if is_note { Entry { line, number, label } } else { none }
}

// The number of a note that starts on `line`. Its neighbors and the markers can overrule its label.
fn Sheet.number_at(self, line: Size, label: Label, expected: Int, start: Size) -> Int {
  next = @next_numbers[line]
  scanned = label.number else {
    return if line == start and next is some(second) and second > 1 { second - 1 } else { expected }
  }

  fits_better = next == expected + 1 or next is none and @has_marker(expected, start)
  is_wrong =
    fits_better and glyphs.look_alike(scanned, expected) and not @has_marker(scanned, start)
  if is_wrong { expected } else { scanned }
}

// Where the text just above the notes starts, if it's the rest of the previous note.
fn Sheet.overflow_start(self, notes_start: Size) -> Size? {
  claim if result is some(start) { @earlier.may_overflow and start < notes_start }

  if not @earlier.may_overflow { return none }
  previous = try @earlier.last_note
  last = try @line_above(notes_start)
  is_cut_off = not words.ends_sentence(previous.text)
  if is_cut_off and @sentence_below_rule(last) is some(first) { return first }

  // With less evidence than that, it can only be the last paragraph.
  start =
    1 + try @lines[..=last].find_last_where(line => line.text.is_blank() or is_rule(line.text))
  if start > last or @has_markers_in(start, last) { return none }

  starts_mid_sentence = words.starts_lower(@lines[start].text.trim_start())
  above = try @line_above(start)
  if above < @prose_start { return none }  // Below nothing but a heading, it's the prose.
  is_overflow = if is_rule(@lines[above].text) {
    is_cut_off or starts_mid_sentence or last + 1 == notes_start and notes_start < @lines.size
  } else {
    is_cut_off and starts_mid_sentence
  }

  if is_overflow { start } else { none }
}

// Where the text from a rule down to line `last` starts, if that's in mid-sentence and it has no
// markers.
fn Sheet.sentence_below_rule(self, last: Size) -> Size? {
  claim if result is some(start) { start <= last }

  below = 1 + try @lines[..last].find_last_where(line => is_rule(line.text))
  if below <= @prose_start { return none }  // It's a heading's underline.
  start = below + try @lines[below..=last].find_where(line => not line.text.is_blank())
  starts_mid_sentence = words.starts_lower(@lines[start].text.trim_start())
  if starts_mid_sentence and not @has_markers_in(start, last) { start } else { none }
}

fn Sheet.has_markers_in(self, first: Size, last: Size) -> Bool {
  @marker_lines.any((_, line) => first <= line <= last)
}

fn Sheet.joined(self, start: Size, end: Size) -> Text {
  claim result.bytes.word_list() == line_words(@lines[start..end])
  claim if start == end { result.is_empty() }
  claim if start < end { result.starts_with(@lines[start].text.trim()) }

  trimmed = @lines[start..end].map(line => line.text.trim())
  spec texts = @lines[start..end].map(line => line.text.bytes)
  proof spacing.joining_trimmed(texts, trimmed)
  proof same_words(@lines[start..end], texts)
  text = trimmed.join("\n")
  text.trim()
}

fn Sheet.notes(self, entries: [Entry]) -> List<Note> {
  proved require has_true_labels(@lines) and are_entries_of(entries, @lines)
  claim result.flat_map(note => note_words(note))
    == line_words(@lines[(entries.first()?.line else @lines.size)..])

  var notes = List<Note>()
  for index, entry in entries {
    invariant notes.flat_map(note => note_words(note)) == line_words(
      @lines[(entries.first()?.line else @lines.size)..(entries.get(index)?.line else @lines.size)]
    )

    end = entries.get(index + 1)?.line else @lines.size
    var note = Note(entry.number, entry.label, @joined(entry.line, end), entry.line + 1)
    while entries.get(index + 1)?.number != note.number + 1
        and note.split_off_next(@has_marker(note.number + 1, entries[0].line)) is some(next) {
      invariant notes.flat_map(each => note_words(each)) + note_words(note)
        == line_words(@lines[entries[0].line..end])

      notes.push(replace(edit note, next))
    }

    notes.push(note)
  }

  notes
}
