// Recognizes the page number and the running title, which may be printed below the notes.
import unicode
import ./labels
import ./titles { PageNumber, is_page_number }
import ./words

pub type Footers {
  counts: Map<Text, Int>,  // How many of the book's pages end with each title, set apart.
  numbered: Set<Text>,     // The endings, such as "2 Our Club", whose number is the page's.
}

// The last line of a page, with the page number if that's just above it.
data Ending { start: Size, text: Text, stands_apart: Bool }

// The pages that end with one title, and with a number that keeps pace with the pages.
data Series { endings: List<Ending> = [], could_all_be_notes: Bool = true }

pub fn Footers.of(pages: [Text]) -> Footers {
  var counts = Map<Text, Int>(), all_series = Map<(Text, Int), Series>()
  for position, page in pages {
    lines = page.lines()
    ending = ending_of(lines[..above_page_number(lines)]) else continue
    if ending.stands_apart { counts.increment(ending.title()) }

    number = ending.number() else continue
    edit series = all_series.get_or_insert((ending.title(), number - position), Series {})
    if not ending.could_be_note(lines) { series.could_all_be_notes = false }
    series.endings.push(ending)
  }

  var numbered = Set<Text>()
  for _, series in all_series {
    if series.is_footer() { numbered.extend(series.endings.map(ending => ending.text)) }
  }

  Footers { counts, numbered }
}

// Notes keep pace too, if each page has one. So may two notes' last lines, as "p. 4" and "p. 5" do.
fn Series.is_footer(self) -> Bool {
  not @could_all_be_notes and (@endings.size > 2 or @endings.count(each => each.stands_apart) > 1)
}

// The index of the page's first line of footer, or the number of lines if it has none.
// `is_note` picks out a line such as "2 Club archive", which may well end several pages.
pub fn Footers.start(self, lines: [Str], is_note: fn(Str) -> Bool) -> Size {
  claim result <= lines.size

  end = above_page_number(lines)
  ending = ending_of(lines[..end]) else return end
  if @numbered.has(ending.text) { return ending.start }

  is_running = ending.stands_apart and @counts.get(ending.title()) is some(count) and count > 1
  follows_note = ending.number() is some(number) and ending.note_above(lines) == number - 1
  is_next_note = follows_note and labels.read(ending.text) is not none
  if is_running and not is_next_note and not is_note(ending.text) { ending.start } else { end }
}

fn last_line(lines: [Str]) -> Size? { lines.find_last_where(line => not line.is_blank()) }

fn above_page_number(lines: [Str]) -> Size {
  if last_line(lines) is some(last) and is_page_number(lines[last]) { last } else { lines.size }
}

// Returns none if the last line is a sentence, a year or the rest of a page reference, or is all
// that the page has.
fn ending_of(lines: [Str]) -> Ending? {
  claim if result is some(ending) { ending.start < lines.size }

  last = try last_line(lines)
  if last == 0 or words.ends_sentence(lines[last]) { return none }
  text = lines[last].trim()
  if words.ends_with_page_word(lines[last - 1]) { return none }
  if titles.bare_number(text) is some(year) and words.is_year(year) { return none }
  if last > 1 and is_page_number(lines[last - 1]) and lines[last - 2].is_blank() {
    number = titles.undecorated(lines[last - 1])
    return Ending { start: last - 1, text: "{number} {text}", stands_apart: true }
  }

  Ending { start: last, text, stands_apart: lines[last - 1].is_blank() }
}

// The text without the figures at its ends, if it has a page number. "Season 1921" has none.
fn Ending.title(self) -> Text {
  if @number() is none {
    @text
  } else {
    unicode.trim_where(@text, c => c.is_space() or c.is_digit())
  }
}

// The page number that it starts with, or else the one that it ends with.
fn Ending.number(self) -> PageNumber? {
  titles.read_number(unicode.split_prefix_where(@text, c => c.is_digit()).0)
    else titles.read_number(unicode.split_suffix_where(@text, c => c.is_digit()).1)
}

// The number on the nearest of the page's `lines` above it that reads like a note.
fn Ending.note_above(self, lines: [Str]) -> Int? {
  for line in reverse 0..@start {
    label = labels.read_at(lines, line) else continue
    if label.opening != :mid_prose { return label.number }
  }

  none
}

fn Ending.could_be_note(self, lines: [Str]) -> Bool {
  label = labels.read(@text) else return false
  above = @note_above(lines) else return true
  label.opening == :citation or label.number == above + 1
}
