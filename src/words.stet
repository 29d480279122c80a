// What the program knows about English words, and how it finds the words next to a number.
import unicode
import ./spacing { text_ink }

// The letters that `text` ends with, which may be none.
pub fn last_word(text: Str) -> Str { unicode.split_suffix_where(text, c => is_letter(c)).1 }

// The letters that come first in `text`, after any spaces or line breaks.
pub fn next_word(text: Str) -> Str {
  unicode.split_prefix_where(trim_start(text), c => is_letter(c)).0
}

// Str's own trimming leaves no-break, thin and em spaces, which are common next to numbers.
pub fn trim_start(text: Str) -> Str {
  claim text_ink(result) == text_ink(text)

  unicode.split_prefix_where(text, c => c.is_space()).1
}

pub fn trim_end(text: Str) -> Str {
  claim text_ink(result) == text_ink(text)

  trimmed = unicode.split_suffix_where(text, c => c.is_space()).0
  prove every code in utf8_chars(text[trimmed.size..]) { is_blank_char(code) }
  proof spacing.cutting_ink(text, trimmed.size)
  trimmed
}

// Any of those, or a plain space, but not a tab or a line break.
pub fn is_word_space(c: Char) -> Bool { c is ' ' | '\u{a0}' | '\u{2000}'..='\u{200a}' | '\u{202f}' }

pub fn is_letter(c: Char) -> Bool { unicode.is_letter(c) }

pub fn first_char(text: Str) -> Char? {
  var rest = text
  rest.next_char()
}

pub fn last_char(text: Str) -> Char? {
  var rest = text
  rest.next_back()
}

pub fn starts_lower(text: Str) -> Bool { first_char(text) is some(c) and unicode.is_lower(c) }
pub fn starts_upper(text: Str) -> Bool { first_char(text) is some(c) and unicode.is_upper(c) }
pub fn starts_digit(text: Str) -> Bool { first_char(text) is some(c) and c.is_digit() }

pub fn is_year(number: Int) -> Bool { 1500 <= number <= 2099 }

// A quotation mark or a bracket that can close a phrase.
pub fn is_closer(c: Char) -> Bool { c is '"' | '\'' | '”' | '’' | '»' | ')' | ']' }

pub fn without_closers(text: Str) -> Str { unicode.split_suffix_where(text, c => is_closer(c)).0 }

pub fn ends_sentence(text: Str) -> Bool {
  last_char(without_closers(trim_end(text))) is some('.' | '!' | '?' | '…')
}

pub fn is_hyphen(c: Char) -> Bool { c is '-' | '\u{ad}' | '\u{2010}' | '\u{2011}' }

// Returns none unless `text` ends with a hyphen.
pub fn without_hyphen(text: Str) -> Str? {
  claim if result is some(stem) { text.starts_with(stem) and text_ink(stem) == text_ink(text) }

  var rest = text
  last = try rest.next_back()
  proof spacing.cutting_ink(text, rest.size)
  prove utf8_chars(text[rest.size..]) == [Int(last)]
  if is_hyphen(last) { rest } else { none }
}

// `text` as far as its last word that doesn't end in a hyphen. Only white space parts these words.
pub fn through_last_whole_word(text: Str) -> Str {
  var rest = text
  loop {
    rest = trim_end(rest)
    (before, word) = unicode.split_suffix_where(rest, c => not c.is_space())
    is_whole = not word.is_blank() and without_hyphen(word) is none
    if is_whole or rest.is_empty() { return rest }
    rest = before
  }
}

// Whether `text` ends in a comma, a hyphen or a word of small letters, which "Hale's" and "1920s"
// aren't.
pub fn ends_mid_sentence(text: Str) -> Bool {
  trimmed = trim_end(text)
  last = last_char(trimmed) else return false
  if not unicode.is_lower(last) { return last == ',' or is_hyphen(last) }
  lead = unicode.split_suffix_where(trimmed, c => unicode.is_lower(c) or c is '\'' | '’').0
  not (last_char(lead) is some(c) and (is_letter(c) or c.is_digit()))
}

// Whether the last word is like "vol" or "Mr". The end of "21st" or "F.C" only looks like one.
pub fn ends_with_abbreviation(text: Str) -> Bool {
  word = last_word(text)
  lead = text[..text.size - word.size]
  abbreviations.has(word)
    and not takes_suffix(lead)
    and not (word.char_count() == 1 and lead.ends_with("."))
}

// Whether letters after `text` would only be an ending, as in "1920s" or "Lord's".
pub fn takes_suffix(text: Str) -> Bool { last_char(text) is some('0'..='9' | '\'' | '’') }

// Whether `line` ends with a word that no note could end with, as in "he lived at" or "see vol."
pub fn breaks_off(line: Str) -> Bool {
  text = trim_end(line)
  if text.strip_suffix(".") is some(stem) { return number_abbreviations.has(last_word(stem)) }
  word = last_word(text)
  starts_lower(word) and connectives.has(word)
}

// Whether `word` looks like "oars" or "ladies". It takes verbs such as "stands" too.
pub fn is_lower_plural(word: Str) -> Bool {
  starts_lower(word)
    and word.size > 3
    and word.ends_with("s")
    and not ["ss", "us", "is"].any(ending => word.ends_with(ending))
}

pub type WordList { words: Set<Text> }

fn WordList.of(text: Str) -> WordList {
  var words = Set<Text>()
  for word in text.words() { words.add(word) }
  WordList { words }
}

pub fn WordList.has(self, word: Str) -> Bool { @words.has(word.lower_ascii()) }

pub const months = WordList.of("""
  january february march april may june july august september october november december
  jan feb mar apr jun jul aug sep sept oct nov dec
  """)

// The full stop after one of these doesn't end a sentence, as in "p.3" or "Mr.S Jones".
pub const abbreviations = WordList.of("""
  p pp no nos vol vols ch chap fig figs pl col cols para sec art pt div ed c ca approx est v vs
  fol ff ms mr mrs dr st rev rs jan feb mar apr jun jul aug sep sept oct nov dec
  """)

// With a full stop, one of these needs a number after it. "2 vols." and "45 pp." can end a note.
const number_abbreviations = WordList.of("nos vol ch chap fig para")

const connectives = WordList.of("of at to in on by for from with and or the was were had")

// These have no capital letter in a title such as "History of the Club".
pub const title_links = WordList.of("a an the and of in on at for")

// A line that starts with one of these is a sentence, and not a title.
pub const subjects = WordList.of("it he she they we there")

// A number that's stuck to one of these has only lost its space, as in "about12" or "page3".
pub const number_leaders = WordList.of("""
  the and but for from with about some only just nearly almost over under than least were was had
  has have all another first last next top aged scored cost numbered totalled totaled between page
  pages chapter volume figure plate number
  """)

// Things that often have a number, as in "Rule3", but are ordinary nouns too.
pub const numbered_things = WordList.of("rule division section round grade class room team court")

// A number before one of these is a quantity.
pub const units = WordList.of("""
  am pm second seconds minute minutes hour hours day days week weeks month months year years season
  seasons times inch inches foot feet ft yard yards yds mile miles mm cm km metre metres meter meters
  acre acres lb lbs oz kg stone ton tons pint pints gallon gallons mph knots degrees pound pounds
  shilling shillings pence guinea guineas dollar dollars cents euros per percent dozen hundred
  thousand million man men women boys girls people member members player players spectators votes
  teams clubs boats games matches wins goal goals point points run runs wicket wickets overs tries
  holes lengths laps
  """)

// One of these between two numbers makes them one quantity, as in "7min12" or "2s.6".
pub const divided_units =
  WordList.of("h hr hrs m min mins s sec secs in ins ft yd yds cwt st lb lbs")

// A 2 or a 3 after one of these may be a power.
pub const lengths = WordList.of("""
  inch inches foot feet yard yards mile miles metre metres meter meters
  """)

// A number after one of these is a sum of money.
pub const currencies = WordList.of("rs gbp usd eur")

// With a capital letter, one of these starts a sentence and can't be part of a name or a measure.
pub const sentence_openers = WordList.of("""
  the this that these those there then it its he she they we his her their our in on at by for from
  after before when while with but however although since during an
  """)

// A number after one of these is probably a year.
pub const year_leaders = WordList.of("""
  in since until till during before after early late spring summer autumn winter
  """)

// A line that begins with one of these, after its number, is very likely a note.
pub const citation_openers = WordList.of("""
  ibid idem op loc cf see minutes interview letter quoted source www http https
  """)

// Common words whose last letters can be taken for digits, for a book too short to show them all.
pub const often_misread = WordList.of("""
  will well ball hall call fall full tell till still shall small until local final total goal school
  annual general several special social council football this thus less also into
  """)
