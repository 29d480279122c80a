// Reads page numbers, alone or in a running title.
import unicode
import ./words

// No page number is a year, whatever pace it keeps.
pub type PageNumber = Int where not words.is_year(it)

// Reads a line such as "12", "- 12 -", "Page 12" or "xii", though it may be a year.
pub fn bare_number(line: Str) -> Int? {
  core = undecorated(line)
  core.lower_ascii().trim_prefix("page ").parse_digits(10) else read_roman(core)
}

pub fn page_number(line: Str) -> PageNumber? { PageNumber.of(try bare_number(line)) }

pub fn is_page_number(line: Str) -> Bool { page_number(line) is not none }

// Reads the "12" or the "xii" at one end of a title.
pub fn read_number(figures: Str) -> PageNumber? {
  PageNumber.of(try (figures.parse_digits(10) else read_roman(figures)))
}

pub fn undecorated(line: Str) -> Str {
  unicode.trim_where(line, c => c.is_space() or c is '-' | '–' | '—' | '[' | ']' | '(' | ')')
}

const roman_units: List<Text> = ["", "i", "ii", "iii", "iv", "v", "vi", "vii", "viii", "ix"]

fn read_roman(text: Str) -> Int? {
  if text.is_empty() { return none }
  units = text.trim_start_chars("x")
  10 * (text.size - units.size) + try roman_units.find_where(each => each == units)
}

test page_number {
  "1499"      => 1499
  "1500"      => none
  "Page 2099" => none
  "- 2100 -"  => 2100
  "xii"       => 12
}
