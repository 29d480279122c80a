// Mends the words that are broken at the ends of lines.
import unicode
import ./book { Page }
import ./lines { Line }
import ./words

// How the book writes its words, without their case. It also has each two that a hyphen ties, as
// "vice-president".
pub type Spellings { known: Set<Text> }

pub fn Spellings.of(pages: [Page]) -> Spellings {
  var spellings = Spellings { known: Set() }
  for page in pages {
    spellings.learn(page.prose)
    for footnote in page.footnotes { spellings.learn(footnote.note.text) }
    spellings.learn(page.footer)
  }

  spellings
}

fn Spellings.learn(edit self, text: Str) {
  folded = unicode.fold_simple(text)
  compounds = unicode.split_where(folded, c => not words.is_letter(c) and not words.is_hyphen(c))
  for compound in compounds {
    var before: Str = ""
    for word in unicode.split_where(compound, c => words.is_hyphen(c)) {
      @known.add(word)
      if not before.is_empty() { @known.add("{before}-{word}") }
      before = word
    }
  }
}

fn Spellings.has(self, word: Str) -> Bool { @known.has(unicode.fold_simple(word)) }

// The letters before a break, and where they were scanned.
pub data Half { letters: Text, page: Int, line: Int }

// A word that lost its hyphen, though the book doesn't show how it's written.
pub data GuessedWord { first: Half, second: Text }

// Without a limit, a column of junk such as "l-" would be listed in full for each of its lines.
const max_carried_bytes = 100

// `broken` is a paragraph or a note.
pub fn mend(broken: [Line], spellings: Spellings, edit guesses: List<GuessedWord>) -> List<Line> {
  // Only white space and hyphens change, and each marker keeps its place among the letters.
  claim lines.ink(result) == lines.ink(broken)

  var mended = List<Line>(), open: Half? = none
  for at, line in broken {
    invariant lines.ink(mended) == lines.ink(broken[..at])

    var rest = copy line
    if open is some(first) and words.starts_lower(line.opening()) {
      second = words.next_word(line.opening())
      keeps_hyphen = spellings.has("{first.letters}-{second}")
      if not keeps_hyphen and not spellings.has("{first.letters}{second}") {
        guesses.push(GuessedWord { first, second })
      }

      mended[mended.size - 1].pull_up(edit rest, keeps_hyphen)
      if rest.is_blank() {
        is_middle = not keeps_hyphen and is_one_half(line)
        carried = first.letters.last_bytes(max_carried_bytes)
        open = if is_middle {
          Half { ..first, letters: "{carried}{second}" }
        } else {
          first_half(line)
        }

        continue
      }
    }

    mended.push(rest)
    open = first_half(line)
  }

  mended
}

// It's none unless the line ends in a letter and a hyphen.
fn first_half(line: Line) -> Half? {
  letters = words.last_word(try words.without_hyphen(line.closing()))
  if letters.is_empty() { none } else { Half { letters, page: line.page, line: line.number } }
}

// Whether the line has only letters and a hyphen, as in the middle of a word that's broken twice.
fn is_one_half(line: Line) -> Bool {
  line.spans.size == 1 and words.without_hyphen(line.opening()) == words.next_word(line.opening())
}
