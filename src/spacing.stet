// Lemmas on what leaves a text's words alone, for dividing a page, and its ink, for joining pages.
//
// A word here is any run of bytes between ASCII whitespace, so two texts with the same `word_list`
// differ only in how much space parts the words. Ink is every character but white space and
// hyphens, so two texts with the same `text_ink` may also differ in where their words are broken.

pub spec fn words_in(lines: [[u8]]) -> List<List<u8>> { lines.flat_map(line => line.word_list()) }

// Cutting a text next to whitespace cuts no word.
pub proof fn cut_at_space(a: [u8], b: [u8]) {
  require a.size == 0 or b.size == 0 or a[a.size - 1].is_space() or b[0].is_space()
  claim (a + b).word_list() == a.word_list() + b.word_list()
  decreases a.size

  if a.size > 0 and b.size > 0 {
    if a[0].is_space() {
      cut_at_space(a[1..], b)
    } else {
      end = a.word_end(1)
      cut_at_space(a[end..], b)
    }
  }
}

pub proof fn parted_by(a: [u8], space: u8, b: [u8]) {
  require space.is_space()
  claim (a + [space] + b).word_list() == a.word_list() + b.word_list()
}

// Whitespace can go from the end of `text`, whatever comes before it.
pub proof fn trimming_end(lead: [u8], text: [u8], end: Int) {
  require 0 <= end <= text.size and every at in end..text.size { text[at].is_space() }
  claim (lead + text[..end]).word_list() == (lead + text).word_list()

  cut_at_space(lead + text[..end], text[end..])
}

pub proof fn trimming(text: [u8]) {
  claim text.trim().word_list() == text.word_list()

  start = spaces_from(text, 0)
  end = spaces_back(text, start, text.size)
  trimming_end([], text, end)
}

// Trimming `text` only joins it to `lead` if it began with whitespace, and one space makes up for
// that.
pub proof fn trimming_after(lead: [u8], text: [u8]) {
  claim (lead + text).word_list()
    == if text.size > 0 and text[0].is_space() {
      (lead + [' '] + text.trim()).word_list()
    } else {
      (lead + text.trim()).word_list()
    }

  if text.size > 0 and text[0].is_space() {
    trimming(text)
  } else {
    trimming_end(lead, text, spaces_back(text, 0, text.size))
  }
}

pub proof fn joining(lines: [[u8]]) {
  claim lines.join("\n").word_list() == words_in(lines)
  decreases lines.size

  if lines.size > 1 { joining(lines[..lines.size - 1]) }
}

pub proof fn joining_first(lines: [[u8]], count: Int) {
  require 0 <= count <= lines.size
  claim lines.join("\n").starts_with(lines[..count].join("\n"))
  decreases lines.size

  if 0 < count < lines.size { joining_first(lines[..lines.size - 1], count) }
}

// `trimmed` is each of `lines`, trimmed.
pub proof fn joining_trimmed(lines: [[u8]], trimmed: [[u8]]) {
  require trimmed.size == lines.size
  require every index in 0..lines.size { trimmed[index] == lines[index].trim() }
  claim trimmed.join("\n").trim().word_list() == words_in(lines)
  claim if lines.size > 0 { trimmed.join("\n").trim().starts_with(trimmed[0]) }

  whole = trimmed.join("\n")
  trimming(whole)
  joining(trimmed)

  flat_map_same(lines, line => line.word_list(), trimmed, line => line.word_list())
  if lines.size > 0 and trimmed[0].size > 0 {
    joining_first(trimmed, 1)
    prove whole.starts_with(trimmed[0])
  }
}

pub proof fn cut_lines(lines: [[u8]], a: Int, b: Int, c: Int, d: Int) {
  require 0 <= a <= b <= c <= d <= lines.size
  claim words_in(lines)
    == words_in(lines[..a])
      + words_in(lines[a..b])
      + words_in(lines[b..c])
      + words_in(lines[c..d])
      + words_in(lines[d..])
}

// `text` without a byte-order mark at its start.
pub spec fn without_bom(text: [u8]) -> [u8] {
  if text.starts_with("\u{feff}") { text[3..] } else { text }
}

pub proof fn splitting_lines(text: Str) {
  claim words_in(text.lines()) == without_bom(text).word_list()

  listing_lines(without_bom(text))
}

proof fn listing_lines(text: [u8]) {
  claim words_in(text.line_list()) == text.word_list()
  decreases text.size

  end = text.find_or_end('\n')
  if end < text.size {
    listing_lines(text[end + 1..])
    prove text == text[..end] + ['\n'] + text[end + 1..]
    parted_by(text[..end], '\n', text[end + 1..])
    if end > 0 and text[end - 1] == '\r' { trimming_end([], text[..end], end - 1) }
  }
}

// Whether a code point is neither white space nor a hyphen.
pub spec fn is_ink(code: Int) -> Bool {
  not is_blank_char(code) and code is not 0x2d | 0xad | 0x2010 | 0x2011
}

pub spec fn text_ink(text: [u8]) -> List<Int> { utf8_chars(text).filter(code => is_ink(code)) }

pub proof fn cutting_ink(text: [u8], at: Int) {
  require is_utf8(text) and text.is_boundary(at)
  claim text_ink(text) == text_ink(text[..at]) + text_ink(text[at..])

  utf8_chars_cut(text, at)
}

pub proof fn splitting_ink(text: [u8]) {
  require is_utf8(text)
  claim text.parts('\n').flat_map(part => text_ink(part)) == text_ink(text)
  decreases text.size

  end = text.find_or_end('\n')
  if end < text.size {
    utf8_chars_around(text, end, code => is_ink(code))
    splitting_ink(text[end + 1..])
  }
}
