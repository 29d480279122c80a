// One note, and where the next may begin within its line.
import ./labels { Label }
import ./spacing
import ./words

pub data Note {
  number: Int,
  label: Label,
  text: Text,
  line: Int,       // The first line of a page is 1.
  text_line: Int,  // It's the next one if the label has a line to itself.
  // Whether no space came between the label and the text, as in "3Minutes".
  is_stuck: ProofOnly<Bool> = proof_only(false),
}

// The note with its label in front.
pub spec fn as_scanned(note: Note) -> [u8] {
  note.label.scanned.bytes + (if note.is_stuck { [] } else { [' '] }) + note.text.bytes
}

pub spec fn note_words(note: Note) -> List<List<u8>> { as_scanned(note).word_list() }

// `scanned` is the whole note, with its label.
pub fn Note.new(number: Int, label: Label, scanned: Str, line: Int) -> Note {
  proved require scanned.starts_with(label.scanned)
  claim note_words(result) == scanned.bytes.word_list()
  claim result.number == number

  rest = scanned[label.scanned.size..]
  spec is_stuck = rest.size == 0 or not rest[0].is_space()
  proof spacing.trimming_after(label.scanned, rest)
  text_line = line + rest[..rest.size - rest.trim_start().size].count("\n")
  Note { number, label, text: rest.trim(), line, text_line, is_stuck: proof_only(is_stuck) }
}

// Whether its number had to be worked out.
pub fn Note.is_renumbered(self) -> Bool { @label.is_misread or @label.number != @number }

// More than a typist leaves between sentences.
pub const wide_gap = "   "

// Short notes often share a line, as in "3 Ibid. 4 Minutes, 1921." Takes the next one out of this
// one's text. Unless a wide gap sets it off, it needs a marker or a word such as "Ibid." to tell it
// from an ordinary number.
pub fn Note.split_off_next(edit self, is_marked: Bool) -> Note? {
  claim match result {
    some(next) => note_words(self) + note_words(next) == note_words(old self)
    none => note_words(self) == note_words(old self)
  }

  number = @number + 1
  for at in 1..@text.size {
    if @text[at - 1] is not ' ' | '\t' or @text[at].is_space() or @text[at].is_letter() { continue }
    (before, rest) = (@text[..at], @text[at..])
    label = labels.read(rest.cut('\n').0) else continue
    is_set_off = before.ends_with(wide_gap)
      or before.ends_with("\t")
      or (is_marked or label.opening == :citation) and surely_ends_note(before)
    if label.number != number or label.opening == :mid_prose or not is_set_off { continue }

    next = Note(number, label, rest, @text_line + before.count("\n"))
    spec lead = @label.scanned.bytes + (if @is_stuck { [] } else { [' '] })
    proof spacing.cut_at_space(lead + before, rest)
    proof spacing.trimming_end(lead, before, before.trim_end().size)
    @text.truncate(before.trim_end().size)
    return next
  }

  none
}

// `words.ends_sentence` looks only at the last mark, but the stop in "vol. 2" ends no note. Parting
// two notes changes the result, so this refuses anything like an abbreviation, even "21st."
fn surely_ends_note(text: Str) -> Bool {
  words.ends_sentence(text)
    and not words.abbreviations.has(words.last_word(text.trim_end().trim_suffix(".")))
}

// This only leads to a line on the list, so it refuses just a real abbreviation. No space need
// follow `text`, so it also refuses the stop in "1.2".
pub fn may_end_note(text: Str) -> Bool {
  if words.last_char(text.strip_suffix(".") else "") is some('0'..='9') { return false }
  stem = words.trim_end(text).strip_suffix(".") else return words.ends_sentence(text)
  not words.ends_with_abbreviation(stem)
}
