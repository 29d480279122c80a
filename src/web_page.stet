// Writes the book as one HTML file, in which markers and notes link to each other, and those that
// need checking stand out.
import markup
import ./book { Page }
import ./report
import ./review

const style: Html = embed "style.html"

pub fn render(pages: [Page]) -> Text {
  sections = pages.map(page => section(page))
  document: Html = """
    <!doctype html>
    <meta charset="utf-8">
    <meta name="viewport" content="width=device-width">
    <title>{title(pages)}</title>
    {style}{sections}
    """

  document.into_text()
}

// The book's first line.
fn title(pages: [Page]) -> Str {
  page = pages.first_where(each => not each.prose.is_blank()) else return "Scanned pages"
  page.prose.trim_start().cut('\n').0
}

fn section(page: Page) -> Html {
  prose = page.pieces().map(piece => piece_html(page, piece))
  notes = List.filled_by(page.footnotes.size, index => note_html(page, index))
  """
    <section id="page-{page.number}">
    <div class="prose">{prose}</div>
    <aside>{notes}</aside>
    <footer>{page.footer}</footer>
    </section>

    """
}

fn piece_html(page: Page, piece: book.Piece) -> Html {
  match piece {
    :words(words) => "{words}"
    :marker(_, index) => {
      footnote = page.footnotes[index]
      id = footnote.id()
      kind = if review.verdict(page, index) is :sure { "sure" } else { "doubtful" }
      "<sup class='{kind}'><a id='marker-{id}' href='#note-{id}'>{footnote.note.number}</a></sup>"
    }
  }
}

fn note_html(page: Page, index: Size) -> Html {
  footnote = page.footnotes[index]
  (id, note) = (footnote.id(), footnote.note)
  link: Html = "<a href='#marker-{id}'>{note.number}</a>"
  match review.verdict(page, index) {
    :sure => "<p id='note-{id}'>{link} {note.text}</p>"
    :doubtful(concerns) => {
      reasons = report.reasons(page, concerns)
      "<p id='note-{id}'>{link} {note.text} <mark>Check the marker: {reasons}.</mark></p>"
    }
    :no_marker =>
      "<p id='note-{id}'>{note.label.scanned} {note.text} <mark>No marker was found.</mark></p>"
  }
}
