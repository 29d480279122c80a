// Weighs where a page's notes start. Each line with a label is tried as the first note, and the one
// with the most evidence wins, so that a date or a numbered list stays in the prose.
import ../dashes { is_rule }
import ../words
import ./entries { Entry, are_entries_of, entries_from, first_entry }
import ./overflow
import ./sheets { Sheet }
import ./stretches { Stretches }

// One guess at where the notes are, and the evidence for it.
data Block { entries: List<Entry>, points: Int }

// A blank line and a number that could be the next are just enough.
const min_points = 4

// For each note that has a possible marker.
const marker_points = 3

// Where each of the notes starts, by the best guess. There are none if no guess is good enough.
pub fn best_entries(sheet: Sheet) -> List<Entry> {
  claim are_entries_of(result, sheet.lines)

  var best = Block { entries: [], points: min_points - 1 }
  for index, (start, points) in likely_starts(sheet) {
    if is_page_cited_in_note(sheet, start, earlier_starts: index) { continue }
    if points > best.points + best.hold_on(start) {
      best = Block { entries: entries_from(sheet, start), points }
    }
  }

  best.entries
}

// The first note may follow a "p." in the prose, but not one in a note. `line` is below a note if
// any likely start comes before it, or the rest of the last page's note does.
fn is_page_cited_in_note(sheet: Sheet, line: Size, earlier_starts: Size) -> Bool {
  sheet.lines[line].is_cited_page
    and (earlier_starts > 0 or overflow.first_line(sheet, line) is not none)
}

// How much more evidence it takes to cut this block in two above `line`. Notes that count up in one
// style belong together, even if the later number would follow the previous page better.
fn Block.hold_on(self, line: Size) -> Int {
  index = @entries.partition_point(entry => entry.line < line)
  if @entries.get(index)?.line != line { return 0 }
  above = @entries.get(index - 1) else return 0
  is_same_style = above.label.is_punctuated() == @entries[index].label.is_punctuated()
  if is_same_style and above.number + 1 == @entries[index].number { 3 } else { 0 }
}

// Each line with enough evidence to be the first note, and its points.
fn likely_starts(sheet: Sheet, stretch_size: Size = 128) -> List<(Size, Int)> {
  var stretches = Stretches(sheet, stretch_size), starts = List<(Size, Int)>()
  for start in 0..sheet.lines.size {
    stretches.move_to(start)
    if points_from(sheet, start, edit stretches) is some(points) and points >= min_points {
      starts.push((start, points))
    }
  }

  starts
}

// Weighs how well the rest of the page reads as notes.
fn points_from(sheet: Sheet, start: Size, edit stretches: Stretches) -> Int? {
  first = try first_entry(sheet, start)
  var points = try opening_points(sheet, first)

  // A paragraph with no number is more often prose than part of a note, unless it's plainly the
  // foot.
  is_below_rule = sheet.line_above(start) is some(above) and is_rule(sheet.lines[above].text)
  paragraph_cost = if is_below_rule and sheet.has_marker(first.number, start) { 1 } else { 4 }
  var numbers = Set.of([first.number]), note_count = 1, last = first.number, line = start + 1
  while line < sheet.lines.size {
    // Give up once no markers could save it.
    if points + marker_points * sheet.marker_lines.size + 1 < min_points { return none }

    stretch = stretches.get(sheet, line, last)
    points -= stretch.leaps + paragraph_cost * stretch.paragraphs
    numbers.extend(stretch.numbers)
    note_count += stretch.note_count
    (last, line) = (stretch.last, stretch.end)
  }

  points += marker_points * numbers.count(each => sheet.has_marker(each, start))
  if first.number > 1 and numbers.has(first.number + 1) { points += 1 }
  is_most_of_page = sheet.bottom - start > start - sheet.top + note_count + 8
  if is_most_of_page { points -= 2 }
  points
}

// The evidence that `first` is the page's first note. Returns none if nothing is above it.
fn opening_points(sheet: Sheet, first: Entry) -> Int? {
  above = try sheet.line_above(first.line)
  text = sheet.lines[above].text.trim_end()
  may_be_underline = above == sheet.top and above > 0 and not sheet.lines[above - 1].text.is_blank()
  separation = if is_rule(text) {
    if may_be_underline { 2 } else { 4 }
  } else if text.ends_with(":") {
    -2  // It introduces a list.
  } else if above + 1 < first.line {
    2
  } else if words.ends_sentence(text) {
    1
  } else {
    0
  }

  wording = match first.label.opening {
    :citation => 1
    :sentence => 0
    :mid_prose => -3
  }

  separation + wording + legibility_points(sheet, first) + numbering_points(sheet, first)
}

// "I" may be a word and "*" a bullet, unless numbered notes follow it or the prose has a marker
// that's just as illegible.
fn legibility_points(sheet: Sheet, first: Entry) -> Int {
  if first.label.number is not none {
    return if first.label.is_misread { -2 } else { 0 }
  }

  is_supported = sheet.has_marker(none, first.line) or sheet.next_numbers[first.line] is not none
  if is_supported { -1 } else { -3 }
}

// How well the first note carries on from the pages before.
fn numbering_points(sheet: Sheet, first: Entry) -> Int {
  previous = sheet.earlier.last_note else return if first.number == 1 { 3 } else { 1 }
  style = if first.label.is_punctuated() == previous.label.is_punctuated() { 0 } else { -1 }
  step = first.number - previous.number
  order = if step == 1 { 3 } else if first.number == 1 or 2 <= step <= 3 { 2 } else { 0 }
  order + style
}
