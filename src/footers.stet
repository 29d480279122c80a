// Recognizes the page number and the running title, which may be printed below the notes.
import ./headings { Heading }
import ./labels { Label }
import ./markers
import ./numbering { Numbered, break_cost }
import ./quotes { OpenQuotes }
import ./titles { PageNumber, is_page_number }
import ./vocabulary { Vocabulary }
import ./words

// The last line of a page, with the page number if that's just above it.
data Ending {
  position: Size,  // Of its page.
  start: Size,
  footer_start: Size,  // It's above `start` if a blank line parts it from the page number.
  text: Text,
  stands_apart: Bool,
  label: Label?,             // If it's shaped like a note.
  follows_on: Bool = false,  // Its number is the next note's.
  rival: Size? = none,       // The nearest line above it that may be the note with that number.
}

const many_pages = 20

spec fn are_on_pages(starts: [Size], pages: [Text]) -> Bool {
  starts.size <= pages.size
    and every at, start in starts { start <= pages[at].bytes.parts('\n').size }
}

// For each page, the index of its first line of footer, or the number of lines if it has none.
pub fn starts(pages: [Text], headings: [Heading], vocabulary: Vocabulary) -> List<Size> {
  claim result.size == pages.size and are_on_pages(result, pages)

  var found = List<Size>(), endings = List<Ending>(), numbered = List<Numbered>()
  for position, page in pages {
    invariant found.size == position and are_on_pages(found, pages)

    all_lines = page.split('\n').list()
    lines = all_lines[..above_page_number(all_lines)]
    found.push(lines.size)
    last = ending_of(lines, position)
    first = first_possible_note(lines, headings[position])
    numbers = note_numbers(lines[..(last?.start else lines.size)], first)
    numbered += numbers.map(((_, number)) => Numbered { number, position })
    var ending = last else continue
    if ending.start >= first and ending.label?.number is some(number) {
      line = Numbered { number, position, title: ending.title() }
      ending.follows_on = numbering.step_cost(numbered.last(), line) == 0
      ending.rival = numbers.last_where(each => each.1 == number)?.0
      numbered.push(line)
    }

    if ending.label?.opening != :citation { endings.push(ending) }
  }

  groups = endings.group_by(ending => ending.title())
  upsets = numbering.upsets(numbered, title => groups.get(title) is some(group) and group.size > 1)
  for title, group in groups {
    upset = upsets.get(title) else 0
    for ending in running_titles(group, upset, each => each.has_marker(pages, vocabulary)) {
      // The footer starts at its title or its page number, whichever is higher.
      found[ending.position] = min(found[ending.position], ending.footer_start)
    }
  }

  found
}

// Picks out those that are a running title, from all the endings with the same words. `upset` is
// what their numbers do to those of the notes.
fn running_titles(group: [Ending], upset: Int, has_marker: fn(Ending) -> Bool) -> List<Ending> {
  if group.size < 2 or not is_title(group, upset, has_marker) { return [] }
  like_titles = group.filter(ending => ending.is_like_title())
  by_number = like_titles.group_by(ending => ending.number())
  var found = List<Ending>()
  for lead, series in group.group_by(ending => ending.lead()) {
    // Two notes' last lines may keep pace by chance.
    if lead is not none and (series.size > 2 or series.count(each => each.stands_apart) > 1) {
      found += series
    } else if like_titles.size > 1 {
      // One whose number no other has may be a note that cites the book.
      found += series.filter(each => {
        is_shared = by_number.get(each.number()) is some(same) and same.size > 1
        each.is_like_title() and (is_shared or not each.follows_on and not has_marker(each))
      })
    }
  }

  found
}

// Whether there's more against these endings being notes than for it.
fn is_title(group: [Ending], upset: Int, has_marker: fn(Ending) -> Bool) -> Bool {
  unlabeled = group.count(ending => ending.label?.number is none)
  doubled = group.count(ending => ending.rival is not none)
  against = upset + break_cost * unlabeled + doubled - leeway(group)
  if against <= 0 { return false }

  // Looking for markers is slow, and no notes would upset the numbers so often.
  if group.size > many_pages and against > break_cost * group.size { return true }
  marked = group.count(has_marker)
  2 * marked < group.size and against > break_cost * marked
}

// How much these endings may upset the numbers, and still be notes. It's counted in lost notes.
fn leeway(group: [Ending]) -> Int {
  keeps_pace = group.all(ending => ending.lead() is not none and ending.lead() == group[0].lead())
  wording = if group.all(ending => ending.is_sentence()) {
    2
  } else if group.all(ending => words.ends_sentence(ending.text)) {
    1
  } else {
    0
  }

  wording + if keeps_pace { 0 } else { group.size.ceil_div(4) }
}

fn last_line(lines: [Str]) -> Size? { lines.find_last_where(line => not line.is_blank()) }

fn above_page_number(lines: [Str]) -> Size {
  if last_line(lines) is some(last) and is_page_number(lines[last]) { last } else { lines.size }
}

// No note starts in the page's heading, or on the first line of text below it.
fn first_possible_note(lines: [Str], heading: Heading) -> Size {
  top = heading.end_in(lines)
  lines[top..].find_where(line => not line.is_blank()).map(at => top + at + 1) else lines.size
}

// The lines from `first` on that read like notes, with their numbers.
fn note_numbers(lines: [Str], first: Size) -> List<(Size, Int)> {
  var numbers = List<(Size, Int)>()
  for line in first..lines.size {
    label = labels.read_at(lines, line) else continue
    if label.opening == :mid_prose or label.is_cited_page(lines, line) { continue }
    if label.number is some(number) { numbers.push((line, number)) }
  }

  numbers
}

// Returns none if the last line can't be a title.
fn ending_of(lines: [Str], position: Size) -> Ending? {
  claim if result is some(ending) {
    ending.position == position and ending.footer_start <= ending.start < lines.size
  }

  last = try last_line(lines)
  line = lines[last].trim()
  if last == 0 or labels.carries_on_reference(lines, last) { return none }
  if titles.is_bare_year(line) { return none }

  footer_start = page_number_above(lines, last) else last
  has_number_above = footer_start == last - 1
  start = if has_number_above { footer_start } else { last }
  ending = Ending {
    position,
    start,
    footer_start,
    text: if has_number_above { "{titles.undecorated(lines[start])} {line}" } else { line },
    stands_apart: lines[start - 1].is_blank(),
    label: labels.read_at(lines, start),
  }

  if ending.may_be_title() { ending } else { none }
}

// The nearest line above `line`, if that's a page number below a blank line.
fn page_number_above(lines: [Str], line: Size) -> Size? {
  claim if result is some(above) { above < line }

  above = try last_line(lines[..line])
  if above > 0 and is_page_number(lines[above]) and lines[above - 1].is_blank() {
    above
  } else {
    none
  }
}

// Only its page number can show that it's a title, if it's a sentence or just below other text.
fn Ending.may_be_title(self) -> Bool {
  title = @title()
  if not @stands_apart {
    // As in "Gazette, p. 4" or "4 May 1921".
    is_reference = title.strip_suffix(".") is some(stem) and words.ends_with_abbreviation(stem)
      or words.months.has(title)
    return @number() is not none and not is_reference and not words.ends_sentence(@text)
  }

  not @is_sentence() or @number() is not none and words.starts_upper(title)
}

fn Ending.is_like_title(self) -> Bool { @stands_apart and not @is_sentence() }

// As "It won." and "See Hale." are, but not "Ashby F.C."
fn Ending.is_sentence(self) -> Bool {
  title = @title()
  words.ends_sentence(@text)
    and (not titles.is_capitalized(title) or words.citation_openers.has(words.next_word(title)))
}

fn Ending.title(self) -> Text { titles.without_figures(@text) }

// The page number that it starts with, or else the one that it ends with.
fn Ending.number(self) -> PageNumber? { titles.cuts(@text).first()?.number }

fn Ending.lead(self) -> Int? { titles.lead(try @number(), @position) }

// Whether the page above it has a marker for it, which no other note would take.
fn Ending.has_marker(self, pages: [Text], vocabulary: Vocabulary) -> Bool {
  label = @label else return false
  var open = OpenQuotes {}
  markers.find(pages[@position], vocabulary, edit open).any(place => {
    place.readings.any(reading => {
      line = reading.line - 1
      reading.number == label.number and (@rival else 0) <= line < @start
    })
  })
}
