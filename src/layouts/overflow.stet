// Finds the rest of the last page's last note, which may have run on to the foot of this one.
import ../dashes { is_rule }
import ../words
import ./sheets { Sheet }

// Where the text just above the notes starts, if it's the rest of the previous note.
pub fn first_line(sheet: Sheet, notes_start: Size) -> Size? {
  claim if result is some(start) { sheet.earlier.may_overflow and start < notes_start }

  if not sheet.earlier.may_overflow { return none }
  previous = try sheet.earlier.last_note
  last = try sheet.line_above(notes_start)
  is_cut_off = not words.ends_sentence(previous.text)
  if is_cut_off and sentence_below_rule(sheet, last) is some(first) { return first }

  // With less evidence than that, it can only be the last paragraph.
  start =
    1 + try sheet.lines[..=last].find_last_where(line => line.text.is_blank() or is_rule(line.text))
  if start > last or sheet.has_markers_in(start, last) { return none }

  starts_mid_sentence = words.starts_lower(sheet.lines[start].text.trim_start())
  above = try sheet.line_above(start)
  if above < sheet.prose_start { return none }  // Below nothing but a heading, it's the prose.
  is_overflow = if is_rule(sheet.lines[above].text) {
    is_cut_off or starts_mid_sentence or last + 1 == notes_start and notes_start < sheet.lines.size
  } else {
    is_cut_off and starts_mid_sentence
  }

  if is_overflow { start } else { none }
}

// Where the text from a rule down to line `last` starts, if that's in mid-sentence and it has no
// markers.
fn sentence_below_rule(sheet: Sheet, last: Size) -> Size? {
  claim if result is some(start) { start <= last }

  below = 1 + try sheet.lines[..last].find_last_where(line => is_rule(line.text))
  if below <= sheet.prose_start { return none }  // It's a heading's underline.
  start = below + try sheet.lines[below..=last].find_where(line => not line.text.is_blank())
  starts_mid_sentence = words.starts_lower(sheet.lines[start].text.trim_start())
  if starts_mid_sentence and not sheet.has_markers_in(start, last) { start } else { none }
}
