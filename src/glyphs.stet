// What a small raised digit can come out as.
import unicode
import ./quotes
import ./words

// Four digits would be a year.
pub const max_digits = 3

pub type Spelling = digits | raised | lookalike

pub data Numeral { number: Int, spelling: Spelling }

table raised_digit(c: Char) -> Int? {
  '⁰'       => 0
  '¹'       => 1
  '²'       => 2
  '³'       => 3
  '⁴'..='⁹' => Int(c) - Int('⁰')
  else      => none
}

table lookalike_digit(c: Char) -> Int? {
  'O' or 'o' or '°' => 0
  'l' or 'I' or 'i' or '|' or '!' or '\'' or '’' => 1
  'Z' or 'z'        => 2
  'S' or 's'        => 5
  'G' or 'b'        => 6
  'B'               => 8
  'g' or 'q'        => 9
  else              => none
}

pub fn is_raised(c: Char) -> Bool { raised_digit(c) is not none }

// What's left of a marker that could have been any number.
pub fn is_smudge(c: Char) -> Bool {
  quotes.is_mark(c)
    or c is '*' | '?' | '!' | '^' | '°' | 'º' | '®' | '©' | '™' | '†' | '‡' | '§' | '\u{fffd}'
}

pub fn digit(c: Char) -> Int? {
  if c.is_digit() { Int(c) - Int('0') } else { raised_digit(c) else lookalike_digit(c) }
}

// Reads `text` as a note's number, which has no leading zero.
pub fn read(text: Str) -> Numeral? {
  claim if result is not none { text.size > 0 }

  if text is "\"" | "”" { return Numeral { number: 11, spelling: :lookalike } }
  chars = text.char_list()
  if chars.is_empty() or chars.size > max_digits or digit(chars[0]) == 0 { return none }
  var number = 0
  for c in chars { number = number * 10 + try digit(c) }

  if chars.all(c => c.is_digit()) { return Numeral { number, spelling: :digits } }
  if chars.all(c => is_raised(c)) { return Numeral { number, spelling: :raised } }
  if chars.any(c => is_raised(c)) or is_ordinary(text) { return none }
  Numeral { number, spelling: :lookalike }
}

// What follows `number` in `text`, if that starts with it, in plain or raised digits.
pub fn strip_digits(text: Str, number: Int) -> Str? {
  var rest = text, value = 0
  while value < number {
    c = try rest.next_char()
    if not c.is_digit() and not is_raised(c) { return none }
    value = value * 10 + try digit(c)
    if value == 0 { return none }
  }

  is_whole = not (words.first_char(rest) is some(c) and (c.is_digit() or is_raised(c)))
  if value == number and is_whole { rest } else { none }
}

// The same, though the number may also have been misread, as in "1O".
pub fn strip_number(text: Str, number: Int) -> Str? {
  if strip_digits(text, number) is some(rest) { return rest }
  (word, rest) = unicode.split_prefix_where(text, c => c.is_digit() or words.is_letter(c))
  if read(word)?.number == number { rest } else { none }
}

// Lookalikes that make a word, or an amount such as "3s" or "1lb".
fn is_ordinary(text: Str) -> Bool {
  if text.size == 1 { return false }
  text.ends_with("s")
    or text.ends_with("b")
    or text.lower_ascii() is "so" | "go"
    or text.size > 2 and not text.bytes.any(byte => byte.is_digit())
}

const similar_digits: List<Text> = ["17", "27", "35", "38", "56", "68", "89", "08", "06", "09"]

// Whether the numbers differ in just one digit, in a way that recognition often gets wrong.
pub fn look_alike(a: Int, b: Int) -> Bool {
  (first, second) = ("{a}", "{b}")
  if first.size != second.size { return false }
  same = first.common_prefix(second).size
  if same == first.size or first[same + 1..] != second[same + 1..] { return false }
  similar_digits.any(pair => pair.has(first[same]) and pair.has(second[same]))
}

// The letters that `digits` may have been, as in "wi11", if each of them resembles one.
pub fn as_letters(digits: Str) -> List<Text> {
  if not digits.bytes.all(byte => byte is '0' | '1' | '5') { return [] }
  rest = digits.replace("0", "o").replace("5", "s")
  [rest.replace("1", "l"), rest.replace("1", "i")]
}

test look_alike {
  3, 8   => true
  15, 16 => true
  3, 3   => false
  3, 4   => false
  33, 88 => false
  3, 38  => false
}

test read {
  "12"   => Numeral { number: 12, spelling: :digits }
  "¹⁹"   => Numeral { number: 19, spelling: :raised }
  "lO"   => Numeral { number: 10, spelling: :lookalike }
  "2S"   => Numeral { number: 25, spelling: :lookalike }
  "01"   => none
  "1921" => none
  "so"   => none
  "3s"   => none
  "Big"  => none
  "x"    => none
}

test strip_digits {
  "12 Ann", 12 => " Ann"
  "¹²", 12     => ""
  "1000", 1000 => ""
  "123", 12    => none
  "1", 12      => none
  "012", 12    => none
  "l2", 12     => none
}
