// Decides which lines start a note, and with what number, given the line that starts the first.
import ../glyphs
import ../labels { Label }
import ../notes { wide_gap }
import ../words
import ./sheets { LabeledLine, Sheet }

// Where a note starts.
pub data Entry { line: Size, number: Int, label: Label }

// Whether the entries go down the page, each with the label of its line.
pub spec fn are_entries_of(entries: [Entry], lines: [LabeledLine]) -> Bool {
  every index, entry in entries {
    entry.line < lines.size
      and lines[entry.line].label == entry.label
      and (index == 0 or entries[index - 1].line < entry.line)
  }
}

// The page's first note, if that's on line `start`.
pub fn first_entry(sheet: Sheet, start: Size) -> Entry? {
  label = try sheet.lines[start].label
  Entry { line: start, number: number_at(sheet, start, label, sheet.number_due(), start), label }
}

// Reads the rest of the page as notes.
pub fn entries_from(sheet: Sheet, start: Size) -> List<Entry> {
  claim are_entries_of(result, sheet.lines)

  first = first_entry(sheet, start) else return []
  var entries: List<Entry> = [first]
  for line in start + 1..sheet.lines.size {
    invariant are_entries_of(entries, sheet.lines)
      and entries.size > 0
      and entries[entries.size - 1].line < line

    if entry_at(sheet, line, entries[entries.size - 1].number, start) is some(entry) {
      entries.push(entry)
    }
  }

  entries
}

// Returns the note that starts on `line`, or none if that line goes on with note `last`.
pub fn entry_at(sheet: Sheet, line: Size, last: Int, start: Size) -> Entry? {
  claim if result is some(entry) {
    entry.line == line and sheet.lines[line].label == entry.label
  }

  label = try sheet.lines[line].label
  if sheet.lines[line].is_cited_page { return none }
  above = sheet.lines[line - 1].text
  number = number_at(sheet, line, label, last + 1, start)
  is_marked = sheet.has_marker(number, start)
  is_supported = is_marked or above.is_blank() or words.ends_sentence(above)
  follows_shared_line = above.contains("{wide_gap}{number - 1}")
  next = sheet.next_numbers[line]
  is_only_claimant = next != number
  reads_well = label.opening != :mid_prose
  is_note = if words.breaks_off(above) and label.opening != :citation {
    number == last + 1 and is_marked and is_only_claimant
  } else if label.is_misread {
    is_supported and is_only_claimant and (number == last + 1 or is_marked)
  } else if number == last + 1 {
    reads_well or is_supported and is_only_claimant
  } else {
    // A number that leaps ahead, just before the one that's due, is part of the note above.
    is_aside = number > last + 1 and next == last + 1 and not is_marked and not above.is_blank()
    reads_well and not is_aside and (is_supported or follows_shared_line)
  }

  if is_note { Entry { line, number, label } } else { none }
}

// The number of a note that starts on `line`. Its neighbors and the markers can overrule its label.
fn number_at(sheet: Sheet, line: Size, label: Label, expected: Int, start: Size) -> Int {
  next = sheet.next_numbers[line]
  scanned = label.number else {
    return if line == start and next is some(second) and second > 1 { second - 1 } else { expected }
  }

  fits_better = next == expected + 1 or next is none and sheet.has_marker(expected, start)
  is_wrong =
    fits_better and glyphs.look_alike(scanned, expected) and not sheet.has_marker(scanned, start)
  if is_wrong { expected } else { scanned }
}
