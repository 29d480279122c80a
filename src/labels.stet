// Reads the number that a note begins with.
import unicode
import ./glyphs
import ./words

// What the text after a label looks like.
pub type Opening =
  | citation   // "Ibid." or "Minutes, 1921"
  | sentence   // anything else that could begin a note
  | mid_prose  // "members came" or "May 1921", where a line merely broke before a number

pub data Label {
  scanned: Text,             // With its punctuation, as in "3." or "(3)".
  number: Int?,              // It's none if the label is illegible.
  is_misread: Bool = false,  // It was scanned as something other than digits.
  opening: Opening,
}

// Whether it's written as "3." or "3)", and not as a bare number.
pub fn Label.is_punctuated(self) -> Bool { words.last_char(@scanned) is some('.' | ')' | ']') }

// Whether `label` is the first word of `text`, or the start of it.
pub spec fn opens(label: Label, text: [u8]) -> Bool {
  label.scanned.size > 0
    and text.trim().starts_with(label.scanned)
    and every byte in label.scanned.bytes { not byte.is_space() }
}

// Returns the label that `line` starts with, if any text follows it.
pub fn read(line: Str) -> Label? {
  claim if result is some(label) { opens(label, line) }

  text = line.trim()
  unbracketed = text.trim_start_chars(brackets)
  (figures, rest) = split_figures(unbracketed)
  note = without_stop(rest)
  if glyphs.read(figures) is some(numeral) and is_set_off(note, numeral.spelling) {
    scanned = text[..text.size - note.size]
    return Label { scanned, number: numeral.number, opening: opening_of(words.trim_start(note)) }
  }

  read_misread(text)
}

// Being raised, a label sometimes gets a line to itself, just above its text.
pub fn read_at(lines: [Str], line: Size) -> Label? {
  claim if result is some(label) { opens(label, lines[line]) }

  if lines[line].trim().parse_digits(10) is none { return read(lines[line]) }
  below = try lines.get(line + 1)
  if read(below) is not none { return none }
  read("{lines[line]} {below}")
}

// Whether `line` carries on a page reference, because the line above it ends with the word "p." or
// "pp." The end of "50p." or "n.p." isn't that word. Such a line is neither a note nor a title.
pub fn carries_on_reference(lines: [Str], line: Size) -> Bool {
  above = lines.get(line - 1) else return false
  lead = words.trim_end(above).strip_suffix("p.") else return false
  before = words.last_char(lead.trim_suffix("p")) else return true
  before.is_space() or before is '(' | '[' | ',' | ';' | ':' | '—'
}

// Whether `label`, which starts `line`, is really the page that's cited. An illegible one isn't.
pub fn Label.is_cited_page(self, lines: [Str], line: Size) -> Bool {
  @number is not none and carries_on_reference(lines, line)
}

fn split_figures(text: Str) -> (Str, Str) {
  claim text == result.0 + result.1
  claim every byte in result.0.bytes { not byte.is_space() }

  if words.starts_digit(text) { return unicode.split_prefix_where(text, c => c.is_digit()) }
  unicode.split_prefix_where(text, c => glyphs.is_raised(c))
}

// As in "l Minutes" or "* Ibid."
fn read_misread(text: Str) -> Label? {
  claim if result is some(label) {
    label.scanned.size > 0
      and text.starts_with(label.scanned)
      and every byte in label.scanned.bytes { not byte.is_space() }
  }

  (scanned, note) = unicode.split_prefix_where(text, c => not c.is_space())
  opening = opening_of(words.trim_start(note))
  if opening == :mid_prose { return none }
  core = scanned.trim_suffix(".").trim_suffix(")")
  chars = core.char_list()
  if 1 <= chars.size <= glyphs.max_digits and chars.all(c => glyphs.is_smudge(c)) {
    return Label { scanned, number: none, is_misread: true, opening }
  }

  Label { scanned, number: (try glyphs.read(core)).number, is_misread: true, opening }
}

fn without_stop(text: Str) -> Str {
  if words.first_char(text) is some('.' | ')' | ']') { text[1..] } else { text }
}

const brackets = ascii_set("([")

// A label often loses its space, as in "3Minutes" or "3A. Smith", but "3rd", "3.50" and "¹/₂"
// aren't labels.
fn is_set_off(note: Str, spelling: glyphs.Spelling) -> Bool {
  first = words.first_char(note) else return false
  if spelling == :raised { return first is not '/' | '\u{2044}' }
  rest = note[first.utf8_size()..]
  first.is_space()
    or first is '"' | '“' | '‘'
    or words.starts_upper(note) and (words.starts_lower(rest) or rest.starts_with("."))
}

fn opening_of(note: Str) -> Opening {
  word = words.next_word(note)
  if word.is_empty() {
    // A note may well open with a quotation, a sum of money, or a year as in "1921 accounts".
    is_plausible = words.starts_digit(note)
      or words.first_char(note) is some('"' | '\'' | '“' | '‘' | '(' | '[' | '£' | '$' | '€')
    return if is_plausible { :sentence } else { :mid_prose }
  }

  if words.months.has(word) and not words.starts_upper(words.trim_start(note[word.size..])) {
    return :mid_prose
  }

  if words.citation_openers.has(word) and (words.starts_upper(word) or not words.units.has(word)) {
    return :citation
  }

  if words.starts_lower(word) { :mid_prose } else { :sentence }
}
