// Scores a possible marker by its surroundings. `before` and `after` are the rest of the page's
// prose on each side of it.
import unicode
import ./glyphs
import ./words { first_char, last_char, last_word, next_word }

// A possible marker, with all the prose before and after it.
pub data Spot {
  before: Str,
  marks: Punctuation,  // Those that `before` ends with.
  text: Str,
  after: Str,
  after_row: Str,  // `after` without the rest of a row, such as the ",4,5" that follows a 3.
  // What it takes over from the marker before it in a row, if any.
  row_doubts: List<Doubt>? = none,
}

pub fn Spot.end(self) -> Size { @before.size + @text.size }

// The punctuation that a text ends with. It's counted as the text is read, since looking back from
// each mark of a scanned border would take minutes.
pub data Punctuation { size: Size = 0, dots: Int = 0 }

// The marks that the text ends with once `c` is added.
pub fn Punctuation.then(self, c: Char) -> Punctuation {
  if not is_punctuation(c) { return Punctuation {} }
  dots = if c == '.' { 1 } else if c == '…' { 3 } else { 0 }
  Punctuation { size: @size + c.utf8_size(), dots: @dots + dots }
}

fn Punctuation.ending(text: Str) -> Punctuation {
  var marks = Punctuation {}
  for c in unicode.split_suffix_where(text, c => is_punctuation(c)).1.chars {
    marks = marks.then(c)
  }

  marks
}

// More dots than an ellipsis and a full stop, as lead to a figure in a table.
fn Punctuation.is_dotted_line(self) -> Bool { @dots > 4 }

// What a marker is attached to, unless it's still raised and needs no such evidence.
pub table Anchor | points: Int {
  raised         | 100
  punctuation    | 90
  word           | 80
  year           | 80
}

// A reason to check a match by eye, and what it takes off the score.
pub table Doubt  | cost: Int | message: Str {
  joined         | 15        | "no space follows it"
  before_plural  | 20        | "it may be counting the word after it"
  after_initials | 25        | "it follows initials or capitals, and may be part of a name"
  after_noun     | 25        | "it may be the number of the thing named before it"
  maybe_letter   | 25        | "it may be a misread last letter of the word"
  misread        | 30        | "it was scanned as something other than digits"
  detached       | 30        | "a space comes before it, so it may be an ordinary number"
  inside_year    | 30        | "it was split from the end of a year"
  before_month   | 35        | "it may be the day of a month"
  illegible      | 40        | "it's a stray mark, so only its position suggests this note"
  after_number   | 40        | "it may be part of the number before it"
  wrong_digit    | 50        | "it was scanned as a different number that looks similar"
}

pub data Evidence { anchor: Anchor, doubts: List<Doubt> = [] }

// A lower score isn't convincing.
pub const min_score = 40

pub fn Evidence.score(self) -> Int { @anchor.points - @doubts.sum(doubt => doubt.cost) }

// Weighs a marker for `number`, or an illegible one. Returns none if it's plainly something else.
pub fn weigh(spot: Spot, number: Int?) -> Evidence? {
  (before, after) = (spot.before, spot.after_row)
  if continues_number(number, spot.after) or starts_with_unit(after) { return none }
  var evidence = if spot.row_doubts is some(doubts) {
    Evidence { anchor: :punctuation, doubts }
  } else {
    try what_precedes(before, spot.marks, number, after)
  }

  if words.starts_upper(spot.after) { evidence.doubts.push(:joined) }
  if words.is_lower_plural(next_word(after)) { evidence.doubts.push(:before_plural) }
  is_before_month =
    words.months.has(next_word(after)) and words.starts_upper(words.trim_start(after))
  if is_before_month and not evidence.doubts.has(:before_month) {
    if not words.ends_sentence(before) or evidence.doubts.has(:detached) { return none }
    evidence.doubts.push(:before_month)
  }

  evidence
}

// A digit that was recognized as raised is a marker, unless it's a power as in "m²".
pub fn weigh_raised(spot: Spot) -> Evidence? {
  last = try last_char(spot.before)
  if last.is_space() or glyphs.is_raised(last) { return none }
  if first_char(spot.after) is some(next) and (glyphs.is_raised(next) or next is '/' | '\u{2044}') {
    return none
  }

  is_small = spot.text is "²" | "³"
  unit = last_word(spot.before)
  if is_small and unit is "m" | "mm" | "cm" | "km" | "ft" | "yd" { return none }
  if is_small and unit is "in" | "ins" | "yds" and ends_with_measure(spot.before) { return none }

  is_maybe_power = last.is_digit() and not ends_with_year(spot.before)
    or is_small and ends_with_length(spot.before)
  Evidence {
    anchor: :raised,
    doubts: spot.row_doubts else if is_maybe_power { [:after_number] } else { [] },
  }
}

// As in "3 miles" or "3%".
fn starts_with_unit(after: Str) -> Bool {
  next = first_char(after) else return false
  if not next.is_space() { return next == '%' }
  unit = next_word(after)
  words.starts_lower(unit) and words.units.has(unit)
}

// Whether what touches it makes this an ordinal, a decimal, a score, a date, a file's name or the
// like.
fn continues_number(number: Int?, after: Str) -> Bool {
  next = first_char(after) else return false
  if next.is_space() { return false }

  rest = after[next.utf8_size()..]
  match next {
    // Markers in a row.
    ',' if number is some(first) and glyphs.strip_number(rest, first + 1) is not none => false
    '.' => words.starts_digit(rest) or words.starts_lower(rest)
    ',' | ':' | '–' => words.starts_digit(rest)
    '-' => not rest.starts_with("-")
    ';' | '!' | '?' | '—' => false
    else =>
      not words.is_closer(next) and not (words.starts_upper(after) and words.starts_lower(rest))
  }
}

fn leading_number(text: Str) -> Int? {
  unicode.split_prefix_where(text, c => c.is_digit()).0.to_int()
}

fn what_precedes(before: Str, marks: Punctuation, number: Int?, after: Str) -> Evidence? {
  last = try last_char(before)
  if words.is_word_space(last) {
    return after_space(before[..before.size - last.utf8_size()], after)
  }

  if last.is_digit() { return inside_year(before) }
  if words.is_letter(last) { return after_letters(before, number) }
  after_punctuation(before, marks, number, after)
}

// "7min12" is one quantity, and "5 lbs3" or "40 yards2" may be.
fn after_letters(before: Str, number: Int?) -> Evidence? {
  word = last_word(before)
  is_measure = ends_with_measure(before)
  if is_measure and last_char(before[..before.size - word.size]) is some('0'..='9') { return none }
  var evidence = try after_word(word)
  if is_measure or number is some(2 | 3) and ends_with_length(before) {
    evidence.doubts.push(:after_number)
  }

  evidence
}

// As in "the club3".
fn after_word(word: Str) -> Evidence? {
  if word.char_count() < 3 and word != "it" and word != "up" { return none }
  if words.number_leaders.has(word) or words.months.has(word) { return none }
  if words.numbered_things.has(word) {
    return if words.starts_upper(word) {
      none
    } else {
      Evidence { anchor: :word, doubts: [:after_noun] }
    }
  }

  if unicode.upper(word) == word { return Evidence { anchor: :word, doubts: [:after_initials] } }
  Evidence { anchor: :word }
}

fn is_punctuation(c: Char) -> Bool {
  c is '.' | ',' | ';' | ':' | '!' | '?' | '…' or words.is_closer(c)
}

// As in "the club.3", but not "p.3".
fn after_punctuation(before: Str, ending: Punctuation, number: Int?, after: Str) -> Evidence? {
  (stem, marks) = (before[..before.size - ending.size], before[before.size - ending.size..])
  if marks.is_empty() or ending.is_dotted_line() { return none }
  if marks is ":\"" | ":'" { return none }  // The mark opens a quotation, as in said:"3 cheers".
  last = try last_char(stem)
  if last is '%' | '½' | '¼' | '¾' { return Evidence { anchor: :punctuation } }
  if not last.is_digit() and not words.is_letter(last) { return none }

  // Only a single mark can be part of a number or a word, so a longer run needs no look at those.
  if first_char(marks)?.utf8_size() != marks.size { return Evidence { anchor: :punctuation } }
  if last.is_digit() or ends_with_measure(stem) { return after_figures(stem, marks, number, after) }

  word = last_word(stem)
  if marks is "'" | "’" and word.size < 3 { return none }
  if marks == "." {
    if words.ends_with_abbreviation(stem) { return none }
    if word.char_count() == 1 and not words.takes_suffix(stem[..stem.size - word.size]) {
      return Evidence { anchor: :punctuation, doubts: [:after_initials] }
    }
  }

  Evidence { anchor: :punctuation }
}

// As in "in 1921.3 The", but not "2.3", "2,300" or "2:30".
fn after_figures(stem: Str, marks: Str, number: Int?, after: Str) -> Evidence? {
  is_year = ends_with_year(stem)
  if is_year and (marks == "," or marks == "." and starts_sentence(after)) {
    // As in "2000,500" or "1500.5 Metres".
    fits_quantity = if marks == "," {
      number is some(100..=999)
    } else {
      words.units.has(next_word(after))
    }

    is_doubtful = fits_quantity and not is_led_as_year(stem)
    return Evidence { anchor: :year, doubts: if is_doubtful { [:after_number] } else { [] } }
  }

  match marks {
    "." if opens_plainly(after) => Evidence { anchor: :punctuation, doubts: [:after_number] }
    "." | "," | ":" | "'" | "’" => none
    ";" | "\"" | "”" if not is_year => Evidence { anchor: :punctuation, doubts: [:after_number] }
    else => Evidence { anchor: :punctuation }
  }
}

// As in "in 19213 the".
fn inside_year(before: Str) -> Evidence? {
  if not is_led_as_year(before) or not ends_with_year(before) { return none }
  Evidence { anchor: :year, doubts: [:inside_year] }
}

// Whether the figures that end `text` come after a word such as "in" or "May".
fn is_led_as_year(text: Str) -> Bool {
  leader = last_word(words.trim_end(unicode.split_suffix_where(text, c => c.is_digit()).0))
  words.year_leaders.has(leader) or words.months.has(leader)
}

// As in "the club. 3 The". Anywhere else, a number that stands alone is just a number.
fn after_space(before: Str, after: Str) -> Evidence? {
  if not words.ends_sentence(before) or not starts_sentence(after) { return none }
  if words.units.has(next_word(after)) { return none }
  var evidence = try after_punctuation(before, Punctuation.ending(before), none, after)
  evidence.doubts.push(:detached)
  evidence
}

// Whether `text` ends with a year or a season, such as 1921 or 1921-22, that isn't a sum of money.
fn ends_with_year(text: Str) -> Bool {
  (lead, figures) = unicode.split_suffix_where(text, c => c.is_digit() or c is '-' | '–' | '/')
  if lead.ends_with(".") or ends_with_currency(words.trim_end(lead)) { return false }
  year = leading_number(figures) else return false
  words.is_year(year)
}

// The range is Unicode's block of currency signs, which has € and ₹.
fn ends_with_currency(text: Str) -> Bool {
  last_char(text) is some('$' | '£' | '¥' | '₠'..='₿') or words.currencies.has(last_word(text))
}

// Whether `text` ends like "7min" or "5 ft", which a smaller unit's number may follow.
fn ends_with_measure(text: Str) -> Bool {
  (figures, unit) = last_amount(text)
  is_decade = unit == "s" and figures.size == 4
  is_ordinal = unit == "st" and figures.ends_with("1") and not figures.ends_with("11")
  not figures.is_empty() and words.divided_units.has(unit) and not is_decade and not is_ordinal
}

fn ends_with_length(text: Str) -> Bool {
  (figures, unit) = last_amount(text)
  not figures.is_empty() and words.lengths.has(unit)
}

// The word that ends `text`, and the figures just before it. Either may be empty.
fn last_amount(text: Str) -> (Str, Str) {
  word = last_word(text)
  lead = words.trim_end(text[..text.size - word.size])
  (unicode.split_suffix_where(lead, c => c.is_digit()).1, word)
}

// Whether a new sentence, a new paragraph or the end of the page comes next.
pub fn starts_sentence(after: Str) -> Bool {
  rest = words.trim_start(after)
  gap = after[..after.size - rest.size]
  if rest.is_empty() or gap.count("\n") > 1 { return true }
  if gap.is_empty() { return false }
  words.starts_upper(rest) or first_char(rest) is some('"' | '“' | '‘' | '\'' | '(')
}

fn opens_plainly(after: Str) -> Bool {
  word = next_word(after)
  words.starts_upper(word) and words.sentence_openers.has(word)
}
