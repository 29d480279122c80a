// Joins linked pages into one continuous text. The pages themselves are left alone, so that the
// notes keep their names, markers and doubts.
import ./book { Page }
import ./lines { Line }
import ./words

pub data Joined { paragraphs: List<List<Line>> }

pub fn join(pages: [Page]) -> Joined {
  Joined { paragraphs: flow(pages.map(page => lines.of_prose(page))) }
}

fn flow(leaves: [List<Line>]) -> List<List<Line>> {
  var paragraphs = List<List<Line>>(), is_mid_sentence = false
  for leaf in leaves {
    var is_first = true
    for run in leaf.split_where(line => line.is_blank()) {
      if run.is_empty() { continue }
      if is_first and continues(run, is_mid_sentence) and edit paragraphs.last() is some(last) {
        last.extend(run)
      } else {
        paragraphs.push(run)
      }

      is_first = false
    }

    is_mid_sentence = lines.end_mid_sentence(leaf) else is_mid_sentence
  }

  paragraphs
}

// Whether a page's first paragraph carries on from the page before. A line alone may be a heading.
fn continues(paragraph: [Line], is_mid_sentence: Bool) -> Bool {
  words.starts_lower(paragraph[0].opening()) or paragraph.size >= 2 and is_mid_sentence
}
