// Writes the book as one HTML file, in which markers and notes link to each other, and those that
// need checking stand out.
import markup
import ./book { Page, Span }
import ./joined { Endnote, Joined }
import ./lines { Line }
import ./report
import ./review
import ./unmarked

const style: Html = embed "style.html"

const untitled = "Scanned pages"

pub fn render(pages: [Page]) -> Text {
  document(title(pages), pages.map(page => section(pages, page)))
}

pub fn render_joined(pages: [Page], whole: Joined) -> Text {
  paragraphs = whole.paragraphs.map(paragraph => paragraph_html(pages, paragraph))
  notes = whole.notes.map(note => endnote_html(pages[note.page - 1], note))
  body: Html = """
    <main>
    {paragraphs}</main>
    <aside>{notes}</aside>

    """

  first_line = whole.paragraphs.first().map(paragraph => paragraph[0].scanned())
  document(first_line else untitled, [body])
}

fn document(heading: Str, parts: [Html]) -> Text {
  html: Html = """
    <!doctype html>
    <meta charset="utf-8">
    <meta name="viewport" content="width=device-width">
    <title>{heading}</title>
    {style}{parts}
    """

  html.into_text()
}

// The book's first line.
fn title(pages: [Page]) -> Str {
  page = pages.first_where(each => not each.prose.is_blank()) else return untitled
  page.prose.trim_start().cut('\n').0
}

fn section(pages: [Page], page: Page) -> Html {
  prose = page.spans().map(span => span_html(pages, span))
  notes = List.filled_by(page.footnotes.size, index => note_html(page, index))
  """
    <section id="page-{page.number}">
    <div class="prose">{prose}</div>
    <aside>{notes}</aside>
    <footer>{page.footer}</footer>
    </section>

    """
}

fn span_html(pages: [Page], span: Span) -> Html {
  match span {
    :words(words) => "{words}"
    :marker(marker) => marker_html(pages[marker.page - 1], marker.footnote)
  }
}

// A browser shows each line break in it as a space.
fn paragraph_html(pages: [Page], paragraph: [Line]) -> Html {
  var parts = List<Html>()
  for index, line in paragraph {
    if index > 0 { parts.push("\n") }
    for span in line.spans { parts.push(span_html(pages, span)) }
  }

  "<p>{parts}</p>\n"
}

fn marker_html(page: Page, index: Size) -> Html {
  footnote = page.footnotes[index]
  id = footnote.id()
  kind = if review.verdict(page, index) is :sure { "sure" } else { "doubtful" }
  "<sup class='{kind}'><a id='marker-{id}' href='#note-{id}'>{footnote.note.number}</a></sup>"
}

fn note_html(page: Page, index: Size) -> Html {
  footnote = page.footnotes[index]
  (id, note) = (footnote.id(), footnote.note)
  if footnote.is_linked() { return linked_note(page, index, "{note.number}", note.text) }
  "<p id='note-{id}'>{note.label.scanned} {note.text} <mark>{unmarked.remark}</mark></p>"
}

fn endnote_html(page: Page, note: Endnote) -> Html {
  footnote = page.footnotes[note.footnote]
  id = footnote.id()
  if footnote.is_linked() { return linked_note(page, note.footnote, id, note.text) }
  remark: Html = "<mark>{unmarked.heading_with_page(page.number)}:</mark>"
  "<p id='note-{id}'>{id} {remark} {footnote.note.label.scanned} {note.text}</p>"
}

fn linked_note(page: Page, index: Size, name: Str, text: Str) -> Html {
  id = page.footnotes[index].id()
  link: Html = "<a href='#marker-{id}'>{name}</a>"
  body: Html = match review.verdict(page, index) {
    :sure => "{text}"
    :doubtful(concerns) => "{text} <mark>Check the marker: {report.reasons(page, concerns)}.</mark>"
    :no_marker => "<mark>{unmarked.stand_in_warning(page.number)}:</mark> {text}"
  }

  "<p id='note-{id}'>{link} {body}</p>"
}
