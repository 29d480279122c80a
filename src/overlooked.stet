// Finds where a note may have been left in the note above it or in the prose. The text can't settle
// whether it's a note, so it's only listed.
import unicode
import ./book { Footnote, Page }
import ./glyphs
import ./notes
import ./words

// A number that may begin the note called `id`. `text` runs from it to the end of its line.
pub data Suspect { page: Int, line: Int, id: Text, text: Str }

// The note that should come next.
data Due { number: Int, id: Text }

// Returns the suspects in the order of their pages and lines.
pub fn find(pages: [Page]) -> List<Suspect> {
  var found = List<Suspect>(), since_last = List<Suspect>(), due = Due { number: 1, id: "1" }
  for page in pages {
    if page.footnotes.is_empty() {
      since_last += due.suspects(page.prose, page.number, 1, is_note: false)
    }

    for footnote in page.footnotes {
      if footnote.note.number != due.number { found += since_last }
      number = footnote.note.number + 1
      due = Due { number, id: footnote.id_in_chapter(number) }
      since_last = due.suspects_in_note(footnote, page.number)
    }
  }

  (found + since_last).sorted_by(suspect => (suspect.page, suspect.line))
}

fn Due.suspects_in_note(self, footnote: Footnote, page: Int) -> List<Suspect> {
  from footnote

  var found = List<Suspect>(), text: Str = footnote.note.text
  for part in reverse footnote.continued_on {
    found += @suspects(text[part.start..], part.page, part.line, is_note: true)
    text = text[..part.start]
  }

  found + @suspects(text, page, footnote.note.text_line, is_note: true)
}

// Prose is only searched at the starts of its lines.
fn Due.suspects(self, text: Str, page: Int, first_line: Int, is_note: Bool) -> List<Suspect> {
  from text

  var found = List<Suspect>()
  for index, untrimmed in text.split('\n').list() {
    line = words.trim_start(words.trim_end(untrimmed))
    for (at, _) in unicode.char_indices(line) {
      if at > 0 and not is_note { break }
      if opens_note(line[at..], @number) and (at == 0 or notes.may_end_note(line[..at])) {
        found.push(Suspect { page, line: first_line + index, id: @id, text: line[at..] })
      }
    }
  }

  found
}

// Whether `text` starts like "2 de Vere" or "2. Bob", for this number.
fn opens_note(text: Str, number: Int) -> Bool {
  after = glyphs.strip_digits(text, number) else return false
  spaced = after.trim_prefix(".")
  word = words.trim_start(spaced)
  word.size < spaced.size and words.first_char(word) is some(c) and words.is_letter(c)
}
