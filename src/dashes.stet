// Recognizes the line that a printer draws above the notes, or below a heading.

// Whether `line` has only dashes, underscores, equals signs and blanks.
pub spec fn has_only_dashes(line: [u8]) -> Bool {
  every code in utf8_chars(line) {
    is_blank_char(code) or code is 0x2d | 0x3d | 0x5f | 0x2013 | 0x2014 | 0x2500
  }
}

pub fn is_rule(line: Str) -> Bool {
  claim if result { has_only_dashes(line) }

  marks = line.char_list().filter(c => not c.is_space())
  marks.size >= 3 and marks.all(c => c is '-' | '_' | '=' | '–' | '—' | '─')
}
