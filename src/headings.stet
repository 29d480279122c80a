// Recognizes a page's heading: its number, a title or both, underlined or not.
import unicode
import ./dashes { is_rule }
import ./titles { is_page_number }
import ./words

// One page's heading, which may take up no lines at all.
pub type Heading {
  pub readonly end: Size,  // How many lines its number, its running title and their rule take up.
  // The same, unless the page was scanned with two byte-order marks. The one that's left is part of
  // the first line when the page is divided, but it's passed over when markers are ruled out.
  pub readonly end_for_markers: Size,
  style: Frozen<Style>,
}

// How the book heads its pages.
type Style {
  counts: Map<Text, Int>,  // How many of the book's pages start with each line, page numbers aside.
  are_ruled_off: Bool,     // Whether a rule below one is its own, and not the one above the notes.
}

pub fn of_pages(pages: [Text]) -> List<Heading> {
  style = Frozen.of(Style.of(pages))
  pages.map(page => {
    end = style.heading_end(page.split('\n').list())
    end_for_markers = if page.starts_with("\u{feff}") {
      style.heading_end(page.lines())
    } else {
      end
    }

    Heading { end, end_for_markers, style }
  })
}

// Where it ends in `lines`, which are the page without its footer. If nothing else is on the page,
// the two may overlap.
pub fn Heading.end_in(self, lines: [Str]) -> Size { min(@end, lines.size) }

fn Style.of(pages: [Text]) -> Style {
  var style = Style { counts: Map(), are_ruled_off: false }
  for page in pages {
    lines = page.lines()
    if heading_lines(lines).first_where(at => not is_page_number(lines[at])) is some(at) {
      style.counts.increment(titles.without_spaced_numbers(lines[at]))
    }
  }

  var headed = 0, ruled = 0
  for page in pages {
    lines = page.lines()
    end = style.heading_end(lines)
    if end > 0 { headed += 1 }
    if end > 0 and next_line(lines, end) is some(at) and is_rule(lines[at]) { ruled += 1 }
  }

  style.are_ruled_off = ruled > 1 and 4 * ruled > 3 * headed
  style
}

fn Style.heading_end(self, lines: [Str]) -> Size {
  top = heading_lines(lines)
  has_number = top.any(at => is_page_number(lines[at]))
  var end: Size = 0
  for at in top {
    if not is_page_number(lines[at]) and not @is_running(lines[at], has_number) { break }
    end = at + 1
  }

  if end > 0 and @are_ruled_off and next_line(lines, end) is some(at) and is_rule(lines[at]) {
    return at + 1
  }

  end
}

fn Style.is_running(self, line: Str, is_beside_number: Bool) -> Bool {
  title = titles.without_spaced_numbers(line)
  if titles.is_capitalized(title) {
    return is_beside_number or is_numbered(line) or @is_repeated(title)
  }

  @is_repeated(title) and not words.ends_sentence(title) and not reads_as_prose(title)
}

fn Style.is_repeated(self, title: Str) -> Bool { @counts.get(title) is some(count) and count > 1 }

// The first line from `start` on that's surely no part of a heading. A chapter's title, or any line
// that may be one, is passed over with its underline. A rule below a blank line is only taken for
// that if `is_prose_due`, when the page before has cut a sentence of its prose.
pub fn Heading.prose_start(
  self,
  lines: [Str],
  start: Size,
  is_prose_due: Bool,
  has_marker: fn(Size) -> Bool,
) -> Size {
  var has_title = false
  for at in start..lines.size {
    line = lines[at]
    if line.is_blank() or is_page_number(line) { continue }
    if is_rule(line) {
      above = lines[..at].find_last_where(each => not each.is_blank()) else return at
      if is_rule(lines[above]) or above + 1 < at and not is_prose_due { return at }
    } else {
      if has_title or not @style.may_be_title(line, has_marker(at)) { return at }
      has_title = true
    }
  }

  lines.size
}

fn Style.may_be_title(self, line: Str, has_marker: Bool) -> Bool {
  title = titles.without_spaced_numbers(line)
  if titles.is_capitalized(title) { return true }
  if has_marker or words.starts_lower(title) or reads_as_prose(title) { return false }
  is_numbered(line) or @is_repeated(title) or not words.ends_sentence(title)
}

fn is_numbered(line: Str) -> Bool { titles.without_spaced_numbers(line) != unicode.trim(line) }

// As in "It had" or "The club met at".
fn reads_as_prose(text: Str) -> Bool {
  words.subjects.has(words.next_word(text))
    or words.breaks_off(text)
    or words.last_char(text) is some(c) and (c == ',' or words.is_hyphen(c))
}

fn next_line(lines: [Str], start: Size) -> Size? {
  start + try lines[start..].find_where(line => not line.is_blank())
}

// The top lines that a heading may take up. The notes haven't been found yet, so these are fewer
// than `--join` looks at: a rule may be the one above them, and a second number may be a note's.
fn heading_lines(lines: [Str]) -> List<Size> {
  var top = titles.top_lines(lines, line => line)
  if top.all(at => is_page_number(lines[at])) { top.truncate(1) }
  if top.find_where(at => is_rule(lines[at])) is some(rule) { top.truncate(rule) }
  top
}
