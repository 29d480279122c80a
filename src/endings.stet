// Reads how a page ends. One page can't show whether its last line is a running title, so this only
// says what the line looks like, and footers.stet compares it with those of the other pages.
import ./labels { Label }
import ./markers
import ./quotes { OpenQuotes }
import ./titles { PageNumber, is_page_number }
import ./vocabulary { Vocabulary }
import ./words

// The last line of a page, with the page number if that's just above it.
pub data Ending {
  position: Size,  // Of its page.
  start: Size,
  footer_start: Size,  // It's above `start` if a blank line parts it from the page number.
  text: Text,
  title: Text,               // Its words, which are compared with those of other pages.
  number: PageNumber?,       // The one that it starts with, or else the one that it ends with.
  stands_apart: Bool,        // A blank line is above it.
  label: Label?,             // If it's shaped like a note.
  follows_on: Bool = false,  // Its number is the next note's.
  rival: Size? = none,       // The nearest line above it that may be the note with that number.
}

// How many of `lines` are above a bare page number that ends them. It's all of them if none does.
pub fn above_page_number(lines: [Str]) -> Size {
  if last_line(lines) is some(last) and is_page_number(lines[last]) { last } else { lines.size }
}

// Returns none if the last line can't be a title, whatever the other pages have.
pub fn read(lines: [Str], position: Size) -> Ending? {
  claim if result is some(ending) {
    ending.position == position and ending.footer_start <= ending.start < lines.size
  }

  last = try last_line(lines)
  line = lines[last].trim()
  if last == 0 or labels.carries_on_reference(lines, last) { return none }
  if titles.is_bare_year(line) { return none }

  footer_start = page_number_above(lines, last) else last
  has_number_above = footer_start == last - 1
  start = if has_number_above { footer_start } else { last }
  text: Text = if has_number_above { "{titles.undecorated(lines[start])} {line}" } else { line }
  ending = Ending {
    position,
    start,
    footer_start,
    text,
    title: titles.without_figures(text),
    number: titles.cuts(text).first()?.number,
    stands_apart: lines[start - 1].is_blank(),
    label: labels.read_at(lines, start),
  }

  if ending.is_set_like_title() or ending.could_be_title_by_pace() { ending } else { none }
}

fn last_line(lines: [Str]) -> Size? { lines.find_last_where(line => not line.is_blank()) }

// The nearest line above `line`, if that's a page number below a blank line.
fn page_number_above(lines: [Str], line: Size) -> Size? {
  claim if result is some(above) { above < line }

  above = try last_line(lines[..line])
  if above > 0 and is_page_number(lines[above]) and lines[above - 1].is_blank() {
    above
  } else {
    none
  }
}

// Whether it could be a title with no help from a page number, as "Our Club" below a blank line.
pub fn Ending.is_set_like_title(self) -> Bool { @stands_apart and not @is_sentence() }

// Whether a sentence, or a line just below other text, would be a title if its number kept pace.
fn Ending.could_be_title_by_pace(self) -> Bool {
  if @number is none { return false }
  if @stands_apart { return words.starts_upper(@title) }

  // As in "Gazette, p. 4" or "4 May 1921".
  is_reference = @title.strip_suffix(".") is some(stem) and words.ends_with_abbreviation(stem)
    or words.months.has(@title)
  not is_reference and not words.ends_sentence(@text)
}

// As "It won." and "See Hale." are, but not "Ashby F.C."
pub fn Ending.is_sentence(self) -> Bool {
  words.ends_sentence(@text)
    and (not titles.is_capitalized(@title) or words.citation_openers.has(words.next_word(@title)))
}

pub fn Ending.lead(self) -> Int? { titles.lead(try @number, @position) }

// Whether the page above it has a marker for it, which no other note would take.
pub fn Ending.has_marker(self, pages: [Text], vocabulary: Vocabulary) -> Bool {
  label = @label else return false
  var open = OpenQuotes {}
  markers.find(pages[@position], vocabulary, edit open).any(place => {
    place.readings.any(reading => {
      line = reading.line - 1
      reading.number == label.number and (@rival else 0) <= line < @start
    })
  })
}
