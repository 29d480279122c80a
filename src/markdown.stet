// Writes the book as Markdown, with footnotes as GitHub and Pandoc read them.
import unicode
import ./book { Footnote, Page }

pub fn render(pages: [Page]) -> Text {
  var blocks = List<Text>()
  for page in pages {
    blocks.push(escape_line_starts(prose(page)))
    for footnote in page.footnotes { blocks.push(note(footnote)) }
    blocks.push(escape(page.footer))
  }

  blocks.filter(block => not block.is_blank()).map(block => "{block}\n").join("\n")
}

fn prose(page: Page) -> Text {
  var text = ""
  for piece in page.pieces() {
    match piece {
      :words(words) => {
        // "[^1](see over)" would be a link, which shows neither the note nor those words.
        if text.ends_with("]") and words.starts_with("(") { text.push('\\') }
        text.add(escape_inline(words))
      }
      :marker(_, index) => text.add("[^{page.footnotes[index].id()}]")
    }
  }

  text
}

// A renderer drops a footnote that nothing refers to, so a note with no marker is a quotation.
fn note(footnote: Footnote) -> Text {
  if footnote.marker is none {
    text = escape("{footnote.note.label.scanned} {footnote.note.text}")
    return "> **Note without a marker:** {prefix_later_lines(text, "> ")}"
  }

  "[^{footnote.id()}]: {prefix_later_lines(escape(footnote.note.text), "    ")}"
}

fn prefix_later_lines(text: Str, prefix: Str) -> Text {
  text.replace("\n", "\n{prefix}").split('\n').map(line => "{line.trim_end()}").join("\n")
}

// Scanned text isn't Markdown. Left alone, a stray backtick or an indent would turn a footnote into
// code, "[^1]" would be a second marker, and a list's numbers would be replaced.
fn escape(text: Str) -> Text { escape_line_starts(escape_inline(text)) }

fn escape_inline(text: Str) -> Text {
  var escaped = ""
  for (at, c) in unicode.char_indices(text) {
    if is_markup(c, text[at + c.utf8_size()..]) { escaped.push('\\') }
    escaped.push_char(c)
  }

  escaped
}

fn is_markup(c: Char, after: Str) -> Bool {
  match c {
    '\\' | '`' | '*' | '_' | '~' | '<' | '^' => true
    ']' => after.starts_with("(") or after.starts_with(":")
    '&' => after.trim_start_chars(entity_name).starts_with(";")
    else => false
  }
}

const entity_name = ascii_set_where(c => c is 'a'..='z' | 'A'..='Z' | '0'..='9' | '#')

fn escape_line_starts(text: Str) -> Text {
  var lines = List<Text>()
  for line in text.split('\n') {
    opens_paragraph = lines.last()?.is_blank() else true
    lines.push(escape_line_start(line.trim_start(), opens_paragraph))
  }

  lines.join("\n")
}

fn escape_line_start(line: Str, opens_paragraph: Bool) -> Text {
  if line.get(0) is some('#' | '>' | '-' | '+' | '=' | '|' | ':') { return "\\{line}" }
  (figures, rest) = unicode.split_prefix_where(line, c => c.is_digit())
  is_item = rest.get(0) is some('.' | ')') and (rest.get(1)?.is_space() else true)

  // Only a list that starts at 1 can interrupt a paragraph.
  if is_item and figures.to_int() is some(number) and (opens_paragraph or number == 1) {
    return "{figures}\\{rest}"
  }

  line
}
