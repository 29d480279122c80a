// Scores the markers that recognition turned into something else, and discounts the letters that it
// turned into digits.
import unicode
import ./glyphs
import ./scoring { Evidence, Spot }
import ./vocabulary { Vocabulary }
import ./words { first_char, last_char, last_word }

// Digits at the end of a word may be its own last letters, as in "footbal1".
pub fn weigh_digits(spot: Spot, number: Int, vocabulary: Vocabulary) -> Evidence? {
  var evidence = try scoring.weigh(spot, number)
  stem = last_word(spot.before)
  endings = glyphs.as_letters(spot.text)
  if stem.is_empty() or endings.is_empty() { return evidence }

  completes_word = endings.any(ending => vocabulary.has(stem + ending))
  if completes_word and not vocabulary.has(stem) { return none }
  if completes_word or not vocabulary.has(stem) and could_end_with(stem, endings[0]) {
    evidence.doubts.push(:maybe_letter)
  }

  evidence
}

// Whether English spelling allows `ending` after `stem`.
fn could_end_with(stem: Str, ending: Str) -> Bool {
  if ending.starts_with("s") { return not stem.ends_with("ss") }
  last_char(stem) is some('a' | 'e' | 'i' | 'o' | 'u' | 'y' | 'l' | 'r' | 'w' | 'h')
    and not stem.ends_with("ll")
}

// As in "the club.l The" or "the clubS was".
pub fn weigh_lookalike(spot: Spot, number: Int, vocabulary: Vocabulary) -> Evidence? {
  if is_part_of_prose(spot, vocabulary) { return none }
  var evidence = try scoring.weigh(spot, number)
  evidence.doubts.push(:misread)
  evidence
}

// As in `the club.* The`, or a quotation mark that closes nothing. A lone letter between two
// sentences counts too.
pub fn weigh_smudge(spot: Spot, vocabulary: Vocabulary) -> Evidence? {
  claim if result is some(found) { found.doubts.has(:illegible) }

  is_lone_letter = spot.text.char_count() == 1
    and words.next_word(spot.text) == spot.text
    and spot.before.ends_with(".")
    and scoring.starts_sentence(spot.after)
  if not is_lone_letter and not spot.text.char_list().all(c => glyphs.is_smudge(c)) { return none }
  if is_part_of_prose(spot, vocabulary) { return none }
  var evidence = try scoring.weigh(spot, none)
  evidence.doubts.push(:illegible)
  evidence
}

fn is_part_of_prose(spot: Spot, vocabulary: Vocabulary) -> Bool {
  first = first_char(spot.text) else return true
  if words.is_letter(first) { return is_ordinary_letter(spot, vocabulary) }

  // As in "Why?", "Why?!" or "(in 1921)?". Only after a full stop or a comma is one out of place.
  if first is '!' | '?' {
    return last_char(spot.before) is not some('.' | ',') or spot.before.ends_with("..")
  }

  if first == '*' and closes_emphasis(spot.before) { return true }

  // As in `20°`, `6'2"` or "not out, 45*".
  not first.is_digit() and last_char(spot.before) is some('0'..='9')
    or spot.text.ends_with("°") and first.is_digit() and not words.ends_sentence(spot.before)
}

// Some recognizers write italics as *this*, within a line.
fn closes_emphasis(before: Str) -> Bool {
  lead = unicode.split_suffix_where(before, c => c != '*' and c != '\n').0
  opening = before[lead.size..]
  lead.ends_with("*") and first_char(opening) is some(c) and words.is_letter(c)
}

// Whether the letters are better explained as part of a word, an initial or the word "I".
fn is_ordinary_letter(spot: Spot, vocabulary: Vocabulary) -> Bool {
  is_inside_word = last_char(spot.before) is some(last)
    and words.is_letter(last)
    and first_char(spot.after) is some(next)
    and words.is_letter(next)
  if is_inside_word { return true }
  if spot.text == "I" and not scoring.starts_sentence(spot.after_row) { return true }
  stem = last_word(spot.before)
  if stem.is_empty() {
    is_contraction =
      last_char(spot.before) is some('\'' | '’') and not words.ends_sentence(spot.before)
    return is_contraction or first_char(spot.after) is some('.' | ')' | '\'' | '’')
  }

  // Plenty of words are another word with an l on the end, but they're short, or end in "al".
  if spot.text.starts_with("l") {
    is_whole_word = stem.size >= 5 and not stem.ends_with("a") and vocabulary.has(stem)
    return could_end_with(stem, "l") and not is_whole_word
  }

  words.starts_lower(spot.text)
}
