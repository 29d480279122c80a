// Recognizes the page number and the running title, which may be printed below the notes.
import unicode
import ./words

// How many of the book's pages end with each title.
pub type Footers { titles: Map<Text, Int> }

pub fn Footers.of(pages: [Text]) -> Footers {
  var titles = Map<Text, Int>()
  for page in pages {
    lines = page.lines()
    if title_line(lines[..above_page_number(lines)]) is some(line) {
      titles.increment(title(lines[line]))
    }
  }

  Footers { titles }
}

// The index of the page's first line of footer, or the number of lines if it has none.
// `is_note` picks out a line such as "2 Club archive", which may well end several pages.
pub fn Footers.start(self, lines: [Str], is_note: fn(Str) -> Bool) -> Size {
  claim result <= lines.size

  end = above_page_number(lines)
  line = title_line(lines[..end]) else return end
  is_running = @titles.get(title(lines[line])) is some(count) and count > 1
  if is_running and not is_note(lines[line]) { line } else { end }
}

fn last_line(lines: [Str]) -> Size? { lines.find_last_where(line => not line.is_blank()) }

fn above_page_number(lines: [Str]) -> Size {
  if last_line(lines) is some(last) and is_page_number(lines[last]) { last } else { lines.size }
}

// As in "12", "- 12 -" or "Page 12".
fn is_page_number(line: Str) -> Bool {
  core = unicode.trim_where(line, c => c.is_space() or c is '-' | '–' | '—' | '[' | ']' | '(' | ')')
  core.lower_ascii().trim_prefix("page ").parse_digits(10) is not none
}

// The last line, if it stands apart and isn't a sentence.
fn title_line(lines: [Str]) -> Size? {
  last = try last_line(lines)
  if last > 0 and lines[last - 1].is_blank() and not words.ends_sentence(lines[last]) {
    last
  } else {
    none
  }
}

// The line without a page number at either end.
fn title(line: Str) -> Str { unicode.trim_where(line, c => c.is_space() or c.is_digit()) }
