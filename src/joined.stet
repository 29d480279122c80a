// Joins linked pages into one continuous text. The pages themselves are left alone, so that the
// notes keep their names, markers and doubts.
import ./book { Page }
import ./lines { Line }
import ./words

pub data Joined { paragraphs: List<List<Line>>, notes: List<Endnote> }

// `pages[page - 1].footnotes[footnote]`, and the text to show for it.
pub data Endnote { page: Int, footnote: Size, text: Text }

pub fn join(pages: [Page]) -> Joined {
  var notes = List<Endnote>()
  for page in pages {
    for index, footnote in page.footnotes {
      notes.push(Endnote { page: page.number, footnote: index, text: footnote.note.text })
    }
  }

  Joined { paragraphs: flow(pages.map(page => lines.of_prose(page))), notes }
}

// What introduces a note that has no marker to show where it belongs.
pub fn Endnote.unattached_heading(self) -> Text { "Note without a marker (page {@page})" }

fn flow(leaves: [List<Line>]) -> List<List<Line>> {
  var paragraphs = List<List<Line>>(), is_mid_sentence = false
  for leaf in leaves {
    var is_first = true
    for run in leaf.split_where(line => line.is_blank()) {
      if run.is_empty() { continue }
      if is_first and continues(run, is_mid_sentence) and edit paragraphs.last() is some(last) {
        last.extend(run)
      } else {
        paragraphs.push(run)
      }

      is_first = false
    }

    is_mid_sentence = lines.end_mid_sentence(leaf) else is_mid_sentence
  }

  paragraphs
}

// Whether a page's first paragraph carries on from the page before. A line alone may be a heading.
fn continues(paragraph: [Line], is_mid_sentence: Bool) -> Bool {
  words.starts_lower(paragraph[0].opening()) or paragraph.size >= 2 and is_mid_sentence
}
