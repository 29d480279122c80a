// A page's lines, read for their labels and markers, as each step of dividing it needs them.
import ../headings { Heading }
import ../labels { Label }
import ../markers { Place }
import ../notes { Note }
import ../titles

// What's known about a page before it's divided.
pub data Clues {
  heading: Heading,
  footer_start: Size,   // The first line of its footer, or the number of lines if it has none.
  places: List<Place>,  // The possible markers anywhere on it.
}

// What the pages before this one leave unfinished.
pub data Earlier {
  last_note: Note? = none,
  may_overflow: Bool = false,  // That note ran to the bottom of the page just before.
  is_prose_due: Bool = false,  // The prose of that page ends in mid-sentence.
}

// A line of the page, and the label that it starts with. That may only be a page that's cited.
pub data LabeledLine { text: Str, label: Label?, is_cited_page: Bool }

fn LabeledLine.new(texts: [Str], at: Size) -> LabeledLine {
  claim result.text == texts[at]
  claim if result.label is some(label) { labels.opens(label, result.text) }

  label = labels.read_at(texts, at)
  LabeledLine { text: texts[at], label, is_cited_page: label?.is_cited_page(texts, at) else false }
}

// A page without its footer, and what's known that helps to recognize its notes.
pub data Sheet {
  lines: List<LabeledLine>,
  // For each line, the number on the next label below it, if there is one and it's legible.
  next_numbers: List<Int?>,
  // The first line with a possible marker for each number, or for none.
  marker_lines: Map<Int?, Int>,
  earlier: Earlier,
  // The lines from `top` up to `bottom` are read as they would be with no page number or running
  // title. They have no blank line at either end.
  top: Size,
  bottom: Size,
  prose_start: Size,  // It's below `top` if the page may open with a title of its own.
}

pub spec fn has_true_labels(lines: [LabeledLine]) -> Bool {
  every line in lines {
    if line.label is some(label) { labels.opens(label, line.text) }
  }
}

pub fn Sheet.new(texts: [Str], clues: Clues, earlier: Earlier) -> Sheet {
  claim result.lines.size == texts.size and has_true_labels(result.lines)
  claim every at in 0..texts.size { result.lines[at].text == texts[at] }
  claim result.earlier.may_overflow == earlier.may_overflow

  lines = List.filled_by(texts.size, at => LabeledLine(texts, at))
  marker_lines = first_marker_lines(clues.places)

  // A title with a marker in it has a note, as a line of prose would.
  heading_end = clues.heading.end_in(texts)
  start = if marker_lines.any((_, line) => line < heading_end) { 0 } else { heading_end }
  top = start + (texts[start..].find_where(text => not text.is_blank()) else 0)
  Sheet {
    lines,
    next_numbers: next_numbers(lines),
    marker_lines,
    earlier,
    top,
    bottom: texts.find_last_where(text => not text.is_blank()).map(last => last + 1) else 0,
    prose_start: clues.heading.prose_start(
      texts,
      top,
      earlier.is_prose_due,
      at => marker_lines.any((_, line) => line == at),
    ),
  }
}

// The number that would follow on from the pages before.
pub fn Sheet.number_due(self) -> Int { (@earlier.last_note?.number else 0) + 1 }

fn first_marker_lines(places: [Place]) -> Map<Int?, Int> {
  var first_lines = Map<Int?, Int>()
  for place in places {
    for reading in place.readings {
      _ = first_lines.get_or_insert(reading.number, reading.line - 1)
    }
  }

  first_lines
}

fn next_numbers(lines: [LabeledLine]) -> List<Int?> {
  var numbers = List<Int?>(), next: Int? = none
  for line in reverse 0..lines.size {
    numbers.push(next)
    if lines[line].label is some(label) and not lines[line].is_cited_page { next = label.number }
  }

  numbers.reversed()
}

pub fn Sheet.has_marker(self, number: Int?, above: Size) -> Bool {
  @marker_lines.get(number) is some(line) and line < above
}

// The nearest line above `line` that isn't blank, or part of the page's heading.
pub fn Sheet.line_above(self, line: Size) -> Size? {
  above = try @lines[..line].find_last_where(each => not each.text.is_blank())
  if above < @top { none } else { above }
}

// Whether `line` is text below a blank line. A bare year that ends the page is never its footer,
// but it's no more a paragraph than a page number would be.
pub fn Sheet.opens_paragraph(self, line: Size) -> Bool {
  text = @lines[line].text
  @lines[line - 1].text.is_blank()
    and not text.is_blank()
    and not (line + 1 == @bottom and titles.is_bare_year(text))
}

pub fn Sheet.has_markers_in(self, first: Size, last: Size) -> Bool {
  @marker_lines.any((_, line) => first <= line <= last)
}
