// Recognizes the page number and the running title, which may be printed below the notes.
import unicode
import ./headings { Headings }
import ./labels { Label }
import ./markers
import ./numbering { Numbered, break_cost }
import ./quotes { OpenQuotes }
import ./titles { PageNumber, is_page_number }
import ./vocabulary { Vocabulary }
import ./words

// The last line of a page, with the page number if that's just above it.
data Ending {
  position: Size,  // Of its page.
  start: Size,
  text: Text,
  stands_apart: Bool,
  label: Label?,             // If it's shaped like a note.
  follows_on: Bool = false,  // Its number is the next note's.
  rival: Size? = none,       // The nearest line above it that may be the note with that number.
}

// For each page, the index of its first line of footer, or the number of lines if it has none.
pub fn starts(pages: [Text], headings: Headings, vocabulary: Vocabulary) -> List<Size> {
  var found = List<Size>(), endings = List<Ending>(), numbered = List<Numbered>()
  for position, page in pages {
    all_lines = page.split('\n').list()
    lines = all_lines[..above_page_number(all_lines)]
    found.push(lines.size)
    last = ending_of(lines, position)
    numbers = note_numbers(lines[..(last?.start else lines.size)], headings)
    numbered += numbers.map(((_, number)) => Numbered { number, position })
    var ending = last else continue
    if ending.label?.number is some(number) {
      line = Numbered { number, position, title: ending.title() }
      ending.follows_on = numbering.step_cost(numbered.last(), line) == 0
      ending.rival = numbers.last_where(each => each.1 == number)?.0
      numbered.push(line)
    }

    if ending.label?.opening != :citation { endings.push(ending) }
  }

  groups = endings.group_by(ending => ending.title())
  upsets = numbering.upsets(numbered, title => groups.get(title) is some(group) and group.size > 1)
  for title, group in groups {
    upset = upsets.get(title) else 0
    for ending in running_titles(group, upset, each => each.has_marker(pages, vocabulary)) {
      found[ending.position] = ending.start
    }
  }

  found
}

// Picks out those that are a running title, from all the endings with the same words. `upset` is
// what their numbers do to those of the notes.
fn running_titles(group: [Ending], upset: Int, has_marker: fn(Ending) -> Bool) -> List<Ending> {
  if group.size < 2 or not is_title(group, upset, has_marker) { return [] }
  is_running = group.count(ending => ending.stands_apart) > 1
  var found = List<Ending>()
  for lead, series in group.group_by(ending => ending.lead()) {
    // Two notes' last lines may keep pace by chance.
    if lead is not none and (series.size > 2 or series.count(each => each.stands_apart) > 1) {
      found += series
    } else if is_running {
      found += series.filter(
        each => each.stands_apart and not each.follows_on and not has_marker(each)
      )
    }
  }

  found
}

// Whether there's more against these endings being notes than for it.
fn is_title(group: [Ending], upset: Int, has_marker: fn(Ending) -> Bool) -> Bool {
  keeps_pace = group.all(ending => ending.lead() is not none and ending.lead() == group[0].lead())
  lost_notes = if keeps_pace { 0 } else { group.size / 2 }
  against = upset + break_cost * group.count(ending => ending.label?.number is none) - lost_notes

  // Looking for markers is slow, and a book's own title is usually wedged between its notes.
  if against <= 0 or against > break_cost * group.size { return against > 0 }
  marked = group.count(has_marker)
  2 * marked < group.size and against > break_cost * marked
}

fn last_line(lines: [Str]) -> Size? { lines.find_last_where(line => not line.is_blank()) }

fn above_page_number(lines: [Str]) -> Size {
  if last_line(lines) is some(last) and is_page_number(lines[last]) { last } else { lines.size }
}

// The lines that read like notes, with their numbers. The first below the heading can't be one.
fn note_numbers(lines: [Str], headings: Headings) -> List<(Size, Int)> {
  var numbers = List<(Size, Int)>(), is_below_text = false
  for line in headings.end(lines)..lines.size {
    if is_below_text
        and labels.read_at(lines, line) is some(label)
        and label.opening != :mid_prose
        and label.number is some(number)
        and not words.ends_with_page_word(lines[line - 1]) {
      numbers.push((line, number))
    }

    if not lines[line].is_blank() { is_below_text = true }
  }

  numbers
}

// Returns none if the last line is a sentence, a year or the rest of a page reference, or is all
// that the page has.
fn ending_of(lines: [Str], position: Size) -> Ending? {
  last = try last_line(lines)
  if last == 0 or words.ends_sentence(lines[last]) { return none }
  line = lines[last].trim()
  if words.ends_with_page_word(lines[last - 1]) { return none }
  if titles.bare_number(line) is some(year) and words.is_year(year) { return none }

  has_number_above = last > 1 and is_page_number(lines[last - 1]) and lines[last - 2].is_blank()
  start = if has_number_above { last - 1 } else { last }
  ending = Ending {
    position,
    start,
    text: if has_number_above { "{titles.undecorated(lines[start])} {line}" } else { line },
    stands_apart: lines[start - 1].is_blank(),
    label: labels.read_at(lines, start),
  }

  // Just below other text, it's only a title by its page number, which "Gazette, p. 4" hasn't.
  is_reference =
    ending.title().strip_suffix(".") is some(stem) and words.ends_with_abbreviation(stem)
  if ending.stands_apart or ending.number() is not none and not is_reference {
    ending
  } else {
    none
  }
}

// The text without the figures at its ends, if it has a page number. "Season 1921" has none.
fn Ending.title(self) -> Text {
  if @number() is none {
    @text
  } else {
    unicode.trim_where(@text, c => c.is_space() or c.is_digit())
  }
}

// The page number that it starts with, or else the one that it ends with.
fn Ending.number(self) -> PageNumber? {
  titles.read_number(unicode.split_prefix_where(@text, c => c.is_digit()).0)
    else titles.read_number(unicode.split_suffix_where(@text, c => c.is_digit()).1)
}

// How far its number is ahead of its page's position. Numbers that keep pace have the same lead.
fn Ending.lead(self) -> Int? { @number().map(number => number - @position) }

// Whether the page above it has a marker for it, which no other note would take.
fn Ending.has_marker(self, pages: [Text], vocabulary: Vocabulary) -> Bool {
  label = @label else return false
  var open = OpenQuotes {}
  markers.find(pages[@position], vocabulary, edit open).any(place => {
    place.readings.any(reading => {
      line = reading.line - 1
      reading.number == label.number and (@rival else 0) <= line < @start
    })
  })
}
