// The words that the book itself uses. They tell "wil1", where a letter was misread, from "club1".
import unicode
import ./words

pub type Vocabulary { known: Set<Text> }

pub fn Vocabulary.of(scans: [Text]) -> Vocabulary {
  var known = Set<Text>()
  for scan in scans {
    for word in unicode.split_where(scan, c => not words.is_letter(c) and not c.is_digit()) {
      known.add(word.lower_ascii())
    }
  }

  Vocabulary { known }
}

pub fn Vocabulary.has(self, word: Str) -> Bool {
  @known.has(word.lower_ascii()) or words.often_misread.has(word)
}
