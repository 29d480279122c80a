// Writes the book as Markdown, with footnotes as GitHub and Pandoc read them.
import unicode
import ./book { Footnote, Page, Span }
import ./joined { Joined }
import ./unmarked

pub fn render(pages: [Page]) -> Text {
  var blocks = List<Text>()
  for page in pages {
    blocks.push(escape_line_starts(prose(pages, page.spans())))
    for footnote in page.footnotes {
      blocks.push(note(page, footnote, footnote.note.text, unmarked.heading))
    }

    blocks.push(escape(page.footer))
  }

  document(blocks)
}

pub fn render_joined(pages: [Page], whole: Joined) -> Text {
  paragraphs = whole.paragraphs.map(paragraph => {
    escape_line_starts(paragraph.map(line => prose(pages, line.spans)).join("\n"))
  })

  notes = whole.notes.map(each => {
    page = pages[each.page - 1]
    note(page, page.footnotes[each.footnote], each.text, unmarked.heading_with_page(page.number))
  })

  document(paragraphs + notes)
}

fn document(blocks: [Text]) -> Text {
  blocks.filter(block => not block.is_blank()).map(block => "{block}\n").join("\n")
}

fn prose(pages: [Page], spans: [Span]) -> Text {
  var text = ""
  for span in spans {
    match span {
      :words(words) => add_words(edit text, words)
      :marker(marker) => text.add(reference(pages[marker.page - 1].footnotes[marker.footnote]))
    }
  }

  text
}

fn add_words(edit text: Text, words: Str) {
  // "[^1](see over)" would be a link, which shows neither the note nor those words.
  if text.ends_with("]") and words.starts_with("(") { text.push('\\') }
  text.add(escape_inline(words))
}

fn reference(footnote: Footnote) -> Text { "[^{footnote.id()}]" }

// A renderer drops a footnote that nothing refers to, so a note with neither a marker nor a
// stand-in is a quotation.
fn note(page: Page, footnote: Footnote, text: Str, unmarked_heading: Str) -> Text {
  if not footnote.is_linked() {
    labeled = escape("{footnote.note.label.scanned} {text}")
    return "> **{unmarked_heading}:** {prefix_later_lines(labeled, "> ")}"
  }

  warning: Text = if footnote.stand_in is none {
    ""
  } else {
    "**{unmarked.stand_in_warning(page.number)}:** "
  }

  "{reference(footnote)}: {prefix_later_lines(warning + escape(text), "    ")}"
}

fn prefix_later_lines(text: Str, prefix: Str) -> Text {
  text.replace("\n", "\n{prefix}").split('\n').map(line => "{line.trim_end()}").join("\n")
}

// Scanned text isn't Markdown. Left alone, a stray backtick or an indent would turn a footnote into
// code, "[^1]" would be a second marker, and a list's numbers would be replaced.
fn escape(text: Str) -> Text { escape_line_starts(escape_inline(text)) }

fn escape_inline(text: Str) -> Text {
  var escaped = ""
  for (at, c) in unicode.char_indices(text) {
    if is_markup(c, text[at + c.utf8_size()..]) { escaped.push('\\') }
    escaped.push_char(c)
  }

  escaped
}

fn is_markup(c: Char, after: Str) -> Bool {
  match c {
    '\\' | '`' | '*' | '_' | '~' | '<' | '^' => true
    ']' => after.starts_with("(") or after.starts_with(":")
    '&' => after.trim_start_chars(entity_name).starts_with(";")
    else => false
  }
}

const entity_name = ascii_set_where(c => c is 'a'..='z' | 'A'..='Z' | '0'..='9' | '#')

fn escape_line_starts(text: Str) -> Text {
  var lines = List<Text>()
  for line in text.split('\n') {
    opens_paragraph = lines.last()?.is_blank() else true
    lines.push(escape_line_start(line.trim_start(), opens_paragraph))
  }

  lines.join("\n")
}

fn escape_line_start(line: Str, opens_paragraph: Bool) -> Text {
  if line.get(0) is some('#' | '>' | '-' | '+' | '=' | '|' | ':') { return "\\{line}" }
  (figures, rest) = unicode.split_prefix_where(line, c => c.is_digit())
  is_item = rest.get(0) is some('.' | ')') and (rest.get(1)?.is_space() else true)

  // Only a list that starts at 1 can interrupt a paragraph.
  if is_item and figures.to_int() is some(number) and (opens_paragraph or number == 1) {
    return "{figures}\\{rest}"
  }

  line
}
