// Reads page numbers and titles, wherever on the page they are. headings.stet and footers.stet use
// this to keep them apart from the notes, and margins.stet to drop them when the pages are joined.
import unicode
import ./words

// No page number is a year, whatever pace it keeps.
pub type PageNumber = Int where not words.is_year(it)

// Reads a line such as "12", "- 12 -", "Page 12" or "xii", though it may be a year.
fn bare_number(line: Str) -> Int? {
  core = undecorated(line)
  core.lower_ascii().trim_prefix("page ").parse_digits(10) else read_roman(core)
}

pub fn page_number(line: Str) -> PageNumber? { PageNumber.of(try bare_number(line)) }

pub fn is_page_number(line: Str) -> Bool { page_number(line) is not none }

pub fn is_bare_year(line: Str) -> Bool {
  bare_number(line) is some(number) and words.is_year(number)
}

// How far a number is ahead of its page's position in the book. Two numbers keep pace, as page
// numbers do, if they have the same lead.
pub fn lead(number: Int, position: Int) -> Int { number - position }

// A line that's read as a title with a page number at one end.
pub data Cut { number: PageNumber, title: Str }

// Each way to cut one page number from `line`, the start first. The digits may be stuck to a word,
// and any number at the other end stays in the title. Only the pace can show which cut is right.
pub fn cuts(line: Str) -> List<Cut> {
  [cut_start(line, may_be_stuck: true), cut_end(line, may_be_stuck: true)].filter_map(cut => cut)
}

// `line` without a page number that a space sets off, at either end or both. A heading is judged
// before any marker is chosen, so stuck digits stay: "The Season1" may be a title with a marker.
pub fn without_spaced_numbers(line: Str) -> Str {
  whole = unicode.trim(line)
  rest = cut_start(whole, may_be_stuck: false)?.title else whole
  cut_end(rest, may_be_stuck: false)?.title else rest
}

// `line` without any figures at its ends, if it has a page number. Footers are compared by this, so
// "2 Season 1921" and "3 Season 1922" are one title. A line with only a year keeps it, so the last
// lines of two notes, "Report for 1921" and "Report for 1922", stay different.
pub fn without_figures(line: Str) -> Str {
  if cuts(line).is_empty() { return line }
  unicode.trim_where(without_spaced_numbers(line), c => c.is_space() or c.is_digit())
}

fn cut_start(line: Str, may_be_stuck: Bool) -> Cut? {
  is_digits = may_be_stuck and words.starts_digit(line)
  (figures, rest) = unicode.split_prefix_where(line, c => is_in_number(c, is_digits))
  Cut { number: try read_number(figures), title: unicode.trim(rest) }
}

fn cut_end(line: Str, may_be_stuck: Bool) -> Cut? {
  is_digits = may_be_stuck and words.last_char(line) is some('0'..='9')
  (rest, figures) = unicode.split_suffix_where(line, c => is_in_number(c, is_digits))
  Cut { number: try read_number(figures), title: unicode.trim(rest) }
}

// Only digits can be told from a word that they're stuck to. "Appendix" doesn't end in page ix.
fn is_in_number(c: Char, is_digits: Bool) -> Bool {
  if is_digits { c.is_digit() } else { not c.is_space() }
}

// Reads the "12" or the "xii" at one end of a title.
fn read_number(figures: Str) -> PageNumber? {
  PageNumber.of(try (figures.parse_digits(10) else read_roman(figures)))
}

// Where a page number or a title may be at the top of a page: on the first line that isn't blank,
// and on the second if either of the two is a bare page number.
pub fn top_lines<T>(lines: [T], text_of: fn(T) -> Text) -> List<Size> {
  var top = List<Size>(), has_number = false
  for at, line in lines {
    text = text_of(line)
    if text.is_blank() { continue }
    top.push(at)
    has_number = has_number or is_page_number(text)
    if top.size == 2 { break }
  }

  if not has_number { top.truncate(1) }
  top
}

// Whether `text` is written like "OUR CLUB." or "History of the Club", and not like "It won."
pub fn is_capitalized(text: Str) -> Bool {
  parts = unicode.split_where(text, c => c.is_space()).filter(part => has_letter(part))
  for index, part in parts {
    is_last = index == parts.size - 1
    if words.starts_lower(part) and (index == 0 or is_last or not words.title_links.has(part)) {
      return false
    }

    // A full stop after small letters ends a sentence, unless it ends a title of several words.
    (stem, after_stop) = part.cut('.')
    is_word = words.last_char(stem) is some(c) and unicode.is_lower(c)
    is_title_stop = is_last and index > 0 and after_stop == ""
    if after_stop is not none
        and is_word
        and not is_title_stop
        and not words.abbreviations.has(stem) {
      return false
    }
  }

  not parts.is_empty()
}

pub fn has_letter(text: Str) -> Bool { text.char_list().any(c => words.is_letter(c)) }

pub fn undecorated(line: Str) -> Str {
  unicode.trim_where(line, c => c.is_space() or c is '-' | '–' | '—' | '[' | ']' | '(' | ')')
}

const roman_units: List<Text> = ["", "i", "ii", "iii", "iv", "v", "vi", "vii", "viii", "ix"]

fn read_roman(text: Str) -> Int? {
  if text.is_empty() { return none }
  units = text.trim_start_chars("x")
  10 * (text.size - units.size) + try roman_units.find_where(each => each == units)
}
