// A page of bullets has thousands of guesses at its first note, which mostly read the lines below
// them alike. So the page is read in stretches of lines, which the guesses share.
import ./entries { entry_at }
import ./sheets { Sheet }

// What some lines add to a guess.
pub data Stretch {
  end: Size,
  last: Int,                // The number of the note that they end in.
  numbers: List<Int> = [],  // Those of its notes, with no repeats in a row.
  note_count: Int = 0,
  leaps: Int = 0,       // Notes whose numbers don't count on by one.
  paragraphs: Int = 0,  // Those that begin no note.
}

pub type Stretches {
  size: Size,  // In lines.
  // No label or marker on the page is higher, so the lines read the same after any note from this
  // one on.
  highest: Int,
  lines_with_markers: Set<Int>,
  start: Size = 0,                          // The line that's being tried as the first note.
  known: Map<(Int, Int), Stretch> = Map(),  // By their first line and the note before it.
}

pub fn Stretches.new(sheet: Sheet, size: Size) -> Stretches {
  numbers = sheet.lines.filter_map(line => line.label?.number)
    + sheet.marker_lines.keys().filter_map(key => key)
  Stretches {
    size,
    highest: max(numbers.max() else 0, sheet.number_due()),
    lines_with_markers: Set.of(sheet.marker_lines.values()),
  }
}

// Call this for each line of the page in turn. How a stretch reads depends on which markers are
// above the first note, so what's known is forgotten when one is passed.
pub fn Stretches.move_to(edit self, start: Size) {
  @start = start
  if @lines_with_markers.has(start - 1) { @known.clear() }
}

// The stretch that begins at line `first`, as it would go on after note `last`.
pub fn Stretches.get(edit self, sheet: Sheet, first: Size, last: Int) -> edit Stretch {
  (start, highest) = (@start, @highest)
  end = min((first + 1).round_up(@size), sheet.lines.size)
  @known.get_or_insert_by(
    (first, last),
    () => read_stretch(sheet, first, end, last, start, highest),
  )
}

fn read_stretch(
  sheet: Sheet,
  first: Size,
  end: Size,
  last: Int,
  start: Size,
  highest: Int,
) -> Stretch {
  var stretch = Stretch { end, last }
  for line in first..end {
    if entry_at(sheet, line, stretch.last, start) is some(entry) {
      if entry.number != stretch.last + 1 { stretch.leaps += 1 }
      if stretch.numbers.last() != entry.number { stretch.numbers.push(entry.number) }
      stretch.note_count += 1
      stretch.last = min(entry.number, highest)
    } else if sheet.opens_paragraph(line) {
      stretch.paragraphs += 1
    }
  }

  stretch
}
