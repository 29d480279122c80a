// Joins linked pages into one continuous text. The pages themselves are left alone, so that the
// notes keep their names, markers and doubts.
import ./book { Page }
import ./hyphens { Spellings }
import ./lines { Line }
import ./margins { Leaf }
import ./words

pub data Joined {
  paragraphs: List<List<Line>>,
  notes: List<Endnote>,
  remarks: List<Remark>,  // In the order of their pages and lines.
}

// `pages[page - 1].footnotes[footnote]`, and the text to show for it.
pub data Endnote { page: Int, footnote: Size, text: Text }

// Something that joining did on a guess, and where that was scanned.
pub data Remark { page: Int, line: Int, guess: Guess }

pub type Guess =
  | dropped_title(title: Text, page_count: Int)
  | kept_footer(Text)
  | joined_word(first: Text, second: Text)

// Some prose, and the footer lines that stay from the pages that end in it. The book's first has no
// prose, and holds the footers that come before any.
data Paragraph { lines: List<Line> = [], footers: List<Line> = [] }

pub fn join(pages: [Page]) -> Joined {
  var leaves = pages.map(page => Leaf.of(page))
  var remarks = margins.strip(edit leaves).map(title => Remark {
    page: title.page,
    line: title.line,
    guess: :dropped_title(title.text, title.dropped_from.size),
  })

  spellings = Spellings.of(pages)
  var paragraphs = List<List<Line>>(), guessed = List<hyphens.GuessedWord>()
  for paragraph in flow(leaves) {
    if not paragraph.lines.is_empty() {
      paragraphs.push(hyphens.mend(paragraph.lines, spellings, edit guessed))
    }

    for line in paragraph.footers {
      paragraphs.push([line])
      remarks.push(Remark {
        page: line.page,
        line: line.number,
        guess: :kept_footer(line.scanned()),
      })
    }
  }

  var notes = List<Endnote>()
  for page in pages {
    for index, footnote in page.footnotes {
      mended = hyphens.mend(lines.of_note(footnote, page.number), spellings, edit guessed)
      text = mended.map(line => line.scanned()).join("\n")
      notes.push(Endnote { page: page.number, footnote: index, text })
    }
  }

  remarks += guessed.map(word => Remark {
    page: word.first.page,
    line: word.first.line,
    guess: :joined_word(word.first.letters, word.second),
  })

  remarks.sort_by(remark => (remark.page, remark.line))
  Joined { paragraphs, notes, remarks }
}

fn flow(leaves: [Leaf]) -> List<Paragraph> {
  // Every line of prose that isn't blank is in one paragraph, in order, and so is every footer
  // line.
  claim result.flat_map(each => each.lines)
    == leaves.flat_map(leaf => leaf.prose.filter(line => not line.is_blank()))
  claim result.flat_map(each => each.footers) == leaves.flat_map(leaf => leaf.footer)

  var paragraphs: List<Paragraph> = [Paragraph {}], is_mid_sentence = false
  for position, leaf in leaves {
    invariant paragraphs.size > 0
    invariant paragraphs.flat_map(each => each.lines)
      == leaves[..position].flat_map(done => done.prose.filter(line => not line.is_blank()))
    invariant paragraphs.flat_map(each => each.footers)
      == leaves[..position].flat_map(done => done.footer)

    spec before = paragraphs
    runs = leaf.prose.split_where(line => line.is_blank())
    proof splitting_paragraphs(leaf.prose)
    var is_first = true
    for index, run in runs {
      invariant paragraphs.size > 0
      invariant paragraphs.flat_map(each => each.lines)
        == before.flat_map(each => each.lines) + runs[..index].flat_map(each => each)
      invariant paragraphs.flat_map(each => each.footers) == before.flat_map(each => each.footers)

      if run.is_empty() { continue }
      if is_first and paragraphs.size > 1 and continues(run, is_mid_sentence) {
        paragraphs[paragraphs.size - 1].lines.extend(run)
      } else {
        paragraphs.push(Paragraph { lines: run })
      }

      is_first = false
    }

    paragraphs[paragraphs.size - 1].footers.extend(leaf.footer)
    is_mid_sentence = lines.end_mid_sentence(leaf.prose) else is_mid_sentence
  }

  paragraphs
}

// Whether a page's first paragraph carries on from the page before. A line alone may be a heading.
fn continues(paragraph: [Line], is_mid_sentence: Bool) -> Bool {
  words.starts_lower(paragraph[0].opening()) or paragraph.size >= 2 and is_mid_sentence
}

proof fn splitting_paragraphs(prose: [Line]) {
  claim prose.split_where(line => line.is_blank()).flat_map(run => run)
    == prose.filter(line => not line.is_blank())
  decreases prose.size

  if prose.find_where(line => line.is_blank()) is some(end) {
    splitting_paragraphs(prose[end + 1..])
  }
}
