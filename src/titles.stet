// Reads page numbers and titles, wherever on the page they are.
import unicode
import ./words

// No page number is a year, whatever pace it keeps.
pub type PageNumber = Int where not words.is_year(it)

// Reads a line such as "12", "- 12 -", "Page 12" or "xii", though it may be a year.
fn bare_number(line: Str) -> Int? {
  core = undecorated(line)
  core.lower_ascii().trim_prefix("page ").parse_digits(10) else read_roman(core)
}

pub fn page_number(line: Str) -> PageNumber? { PageNumber.of(try bare_number(line)) }

pub fn is_page_number(line: Str) -> Bool { page_number(line) is not none }

pub fn is_bare_year(line: Str) -> Bool {
  bare_number(line) is some(number) and words.is_year(number)
}

// Reads the "12" or the "xii" at one end of a title.
pub fn read_number(figures: Str) -> PageNumber? {
  PageNumber.of(try (figures.parse_digits(10) else read_roman(figures)))
}

// The two ways to cut a page number from `line`, each with the rest. Digits may be stuck to a word.
pub fn number_cuts(line: Str) -> [(Str, Str); 2] {
  (first, after) = if words.starts_digit(line) {
    unicode.split_prefix_where(line, c => c.is_digit())
  } else {
    unicode.split_prefix_where(line, c => not c.is_space())
  }

  (before, last) = if words.last_char(line) is some('0'..='9') {
    unicode.split_suffix_where(line, c => c.is_digit())
  } else {
    unicode.split_suffix_where(line, c => not c.is_space())
  }

  [(first, after), (last, before)]
}

// `line` without a page number that a space sets off at either end.
pub fn without_number(line: Str) -> Str {
  var title = unicode.trim(line)
  (first, after) = unicode.split_prefix_where(title, c => not c.is_space())
  if read_number(first) is not none { title = words.trim_start(after) }
  (before, last) = unicode.split_suffix_where(title, c => not c.is_space())
  if read_number(last) is none { title } else { words.trim_end(before) }
}

// Whether `text` is written like "OUR CLUB." or "History of the Club", and not like "It won."
pub fn is_capitalized(text: Str) -> Bool {
  parts = unicode.split_where(text, c => c.is_space()).filter(part => has_letter(part))
  for index, part in parts {
    is_last = index == parts.size - 1
    if words.starts_lower(part) and (index == 0 or is_last or not words.title_links.has(part)) {
      return false
    }

    // A full stop after small letters ends a sentence, unless it ends a title of several words.
    (stem, after_stop) = part.cut('.')
    is_word = words.last_char(stem) is some(c) and unicode.is_lower(c)
    is_title_stop = is_last and index > 0 and after_stop == ""
    if after_stop is not none
        and is_word
        and not is_title_stop
        and not words.abbreviations.has(stem) {
      return false
    }
  }

  not parts.is_empty()
}

pub fn has_letter(text: Str) -> Bool { text.char_list().any(c => words.is_letter(c)) }

pub fn undecorated(line: Str) -> Str {
  unicode.trim_where(line, c => c.is_space() or c is '-' | '–' | '—' | '[' | ']' | '(' | ')')
}

const roman_units: List<Text> = ["", "i", "ii", "iii", "iv", "v", "vi", "vii", "viii", "ix"]

fn read_roman(text: Str) -> Int? {
  if text.is_empty() { return none }
  units = text.trim_start_chars("x")
  10 * (text.size - units.size) + try roman_units.find_where(each => each == units)
}

test page_number {
  "1499"      => 1499
  "1500"      => none
  "Page 2099" => none
  "- 2100 -"  => 2100
  "xii"       => 12
}

test is_capitalized {
  "OUR CLUB."              => true
  "Ashby F.C."             => true
  "25 Years of Rowing"     => true
  "History of St. Mary's." => true
  "It won."                => false
  "Told by Mrs Hale."      => false
  "Minutes."               => false
  "One. Two."              => false
  "Mr Ames.3"              => false
  "History of"             => false
  "1921"                   => false
}
