// Reads the number that a note begins with.
import unicode
import ./glyphs
import ./words

// What the text after a label looks like.
pub type Opening =
  | citation   // "Ibid." or "Minutes, 1921"
  | sentence   // anything else that could begin a note
  | mid_prose  // "members came" or "May 1921", where a line merely broke before a number

pub data Label {
  scanned: Text,  // With its punctuation, as in "3." or "(3)".
  number: Int,
  opening: Opening,
}

// Whether it's written as "3." or "3)", and not as a bare number.
pub fn Label.is_punctuated(self) -> Bool { words.last_char(@scanned) is some('.' | ')' | ']') }

// Returns the label that `line` starts with, if any text follows it.
pub fn read(line: Str) -> Label? {
  text = line.trim()
  (figures, rest) = unicode.split_prefix_where(text.trim_start_chars(brackets), c => c.is_digit())
  if figures.size > glyphs.max_digits or figures.starts_with("0") { return none }
  number = try figures.to_int()
  note = if words.first_char(rest) is some('.' | ')' | ']') { rest[1..] } else { rest }
  if not is_set_off(note) { return none }
  Label { scanned: text[..text.size - note.size], number, opening: opening_of(note.trim_start()) }
}

const brackets = ascii_set("([")

// A raised label often loses its space, as in "3Minutes", but "3rd" and "3.50" aren't labels.
fn is_set_off(note: Str) -> Bool {
  first = words.first_char(note) else return false
  first.is_space()
    or first is '"' | '“' | '‘'
    or words.starts_upper(note) and words.starts_lower(note[first.utf8_size()..])
}

fn opening_of(note: Str) -> Opening {
  word = words.next_word(note)
  if word.is_empty() {
    // A note may well open with a quotation, or with a year as in "1921 accounts".
    is_plausible =
      words.starts_digit(note) or words.first_char(note) is some('"' | '\'' | '“' | '‘' | '(' | '[')
    return if is_plausible { :sentence } else { :mid_prose }
  }

  if words.months.has(word) and not words.starts_upper(note[word.size..].trim_start()) {
    return :mid_prose
  }

  if words.citation_openers.has(word) and (words.starts_upper(word) or not words.units.has(word)) {
    return :citation
  }

  if words.starts_lower(word) { :mid_prose } else { :sentence }
}
