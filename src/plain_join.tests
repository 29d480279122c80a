// Checks joining against a slow, plain version of its rules.
import ./book { Page }
import ./helpers { marked_lines, marked_prose, with_stand_ins }
import ./joined
import ./made_up { broken_book }
import ./report

fn shown(footnote: book.Footnote) -> Text {
  if footnote.stand_in is none { "⟦{footnote.id()}⟧" } else { "⟪{footnote.id()}⟫" }
}

// `text` has ⟦name⟧ for each marker, and ⟪name⟫ for each stand-in.
data Row { page: Int, line: Int, scanned: Text, text: Text, is_prose: Bool }

data Entry { page: Int, line: Int, message: Text }

fn rows_of(page: Page, scan: Str) -> List<Row> {
  scanned = scan.lines()
  marked = marked_prose(page, footnote => shown(footnote)).lines()
  footer_size = page.footer.lines().count(line => not line.is_blank())
  var rows = List<Row>()
  for at, line in scanned {
    is_prose = at < marked.size
    is_footer = not line.is_blank() and scanned[at..].count(x => not x.is_blank()) <= footer_size
    if not is_prose and not is_footer { continue }
    text = if is_prose { marked[at].trim() } else { line.trim() }
    rows.push(Row { page: page.number, line: at + 1, scanned: line.trim(), text, is_prose })
  }

  rows
}

// Only the forms that the made-up books have.
fn number_in(text: Str) -> Int? {
  match text {
    "ii" => 2
    "iii" => 3
    else => {
      number = try text.trim_chars(ascii_set("- ")).parse_digits(10)
      if 1500 <= number <= 2099 { none } else { number }
    }
  }
}

fn looked_at(rows: [Row]) -> List<Row> {
  top = rows.filter(row => row.is_prose and row.text != "")
  count = if top.first_items(2).any(row => number_in(row.scanned) is not none) { 2 } else { 1 }
  top.first_items(count) + rows.filter(row => not row.is_prose)
}

// Each title that the row could be, with its number.
fn titles_in(row: Row) -> List<(Text, Int)> {
  text = row.scanned
  (after, before) = (text.trim_start_chars(digits), text.trim_end_chars(digits))
  var cuts = [(text[..text.size - after.size], after), (text[before.size..], before)].map(x => x)
  if text.strip_prefix("iii ") is some(rest) { cuts.push(("iii", rest)) }
  cuts.filter_map(((figures, title)) => {
    if not title.bytes.any(byte => byte.is_letter()) { return none }
    ("{title.trim()}", try number_in(figures))
  })
}

const digits = ascii_set("0123456789")
const letters = ascii_set_where(c => c is 'a'..='z' | 'A'..='Z')

fn keep_pace(a: Row, a_number: Int, b: Row, b_number: Int) -> Bool {
  a.page != b.page and a_number - b_number == a.page - b.page
}

fn running_title(row: Row, all: [Row]) -> (Text, Int)? {
  for (title, number) in titles_in(row) {
    for other in all {
      if titles_in(other).any(x => x.0 == title and keep_pace(row, number, other, x.1)) {
        return (title, number)
      }
    }
  }

  none
}

// The title that's dropped with this row, which is "" for a page number, or none if the row stays.
fn dropped_as(row: Row, all: [Row], is_mid_sentence: Bool) -> Text? {
  if row.text != row.scanned { return none }
  if number_in(row.scanned) is some(number) {
    for other in all {
      theirs = (number_in(other.scanned) else running_title(other, all)?.1) else continue
      if keep_pace(row, number, other, theirs) { return "" }
    }

    return none
  }

  if running_title(row, all) is some((title, _)) { return title }
  same = all.filter(other => other.scanned == row.scanned)
  is_heading = same[0] == row and row.is_prose and not is_mid_sentence
  if Set.of(same.map(other => other.page)).size >= 3 and not is_heading {
    row.scanned
  } else {
    none
  }
}

fn is_small(byte: u8?) -> Bool { byte is some('a'..='z') }

fn is_cut_off(text: Str) -> Bool {
  without_stand_ins = text.split_text("⟪").map(part => part.cut_text("⟫").1 else part).join("")
  var rest: Str = without_stand_ins
  while rest.ends_with("⟧") and rest.cut_last_text("⟦") is (before, some(_)) {
    rest = before
    if rest.ends_with("⟧,") { rest = rest.trim_suffix(",") }
  }

  word = rest.cut_last(' ').1 else rest
  rest.ends_with(",") or rest.ends_with("-") or word.bytes.all(byte => is_small(byte))
}

fn has_word(scan: Str, word: Str) -> Bool {
  (text, sought) = (" {scan.lower_ascii()} ", word.lower_ascii())
  for at in 1..text.size - sought.size {
    is_whole = not text[at - 1].is_letter() and not text[at + sought.size].is_letter()
    if is_whole and text[at..].starts_with(sought) { return true }
  }

  false
}

fn mended(take rows: List<Row>, scan: Str, edit entries: List<Entry>) -> Text {
  var at = 0
  while at + 1 < rows.size {
    (above, below) = (copy rows[at], copy rows[at + 1])
    stem = above.text.strip_suffix("-") else ""
    first = stem[stem.trim_end_chars(letters).size..]
    if first.is_empty() or not is_small(below.text.get(0)) {
      at += 1
      continue
    }

    second = below.text[..below.text.size - below.text.trim_start_chars(letters).size]
    has_hyphen = has_word(scan, "{first}-{second}")
    if not has_hyphen and not has_word(scan, first + second) {
      message = "\"{first}-{second}\" was joined as \"{first}{second}\""
      entries.push(Entry { page: above.page, line: above.line, message })
    }

    (start, rest) = below.text.cut(' ')
    rows[at].text = (if has_hyphen { above.text[..] } else { stem }) + start
    if rest is some(left) {
      rows[at + 1].text = left.trim()
      at += 1
    } else {
      // The next break's first half is on the lower line, unless it began on this one.
      if has_hyphen or start != "{second}-" { rows[at] = Row { ..below, text: rows[at].text } }
      rows.remove(at + 1)
    }
  }

  rows.map(row => row.text).join("\n")
}

fn note_rows(page: Page, footnote: book.Footnote) -> List<Row> {
  var rows = List<Row>(), place = (page.number, footnote.note.text_line), offset = 0
  for text in footnote.note.text.split('\n') {
    if footnote.continued_on.first_where(part => part.start == offset) is some(part) {
      place = (part.page, part.line)
    }

    rows.push(Row { page: place.0, line: place.1, scanned: text, text, is_prose: false })
    (place, offset) = ((place.0, place.1 + 1), offset + text.size + 1)
  }

  rows
}

// The list shows any run of white space as one space.
fn quoted(text: Str) -> Text { "\"{text.words().list().join(" ")}\"" }

data Outcome { paragraphs: List<Text>, notes: List<Text>, new_lines: List<Text> }

fn plainly_joined(scan: Str, pages: [Page]) -> Outcome {
  sheets = pages.map(page => rows_of(page, scan.split('\u{c}').list()[page.number - 1]))
  all = sheets.flat_map(rows => looked_at(rows))
  var drops = List<(Text, Row)>(), blocks = List<List<Row>>(), entries = List<Entry>()
  var is_mid_sentence = false
  for rows in sheets {
    var left = List<Row>()
    for row in rows {
      title = if all.has(row) { dropped_as(row, all, is_mid_sentence) } else { none }
      if title is some(text) { drops.push((text, row)) } else { left.push(row) }
    }

    prose = left.filter(row => row.is_prose)
    for index, run in prose.split_where(row => row.text == "").filter(run => run.size > 0) {
      goes_on = index == 0 and (is_small(run[0].text.get(0)) or run.size > 1 and is_mid_sentence)
      last = blocks.find_last_where(block => block[0].is_prose)
      if goes_on and last is some(at) { blocks[at].extend(run) } else { blocks.push(run) }
    }

    if prose.last_where(row => row.text != "") is some(row) {
      is_mid_sentence = is_cut_off(row.text)
    }

    for row in left.filter(row => not row.is_prose) {
      blocks.push([row])
      message = "{quoted(row.text)} was kept from the foot of the page"
      entries.push(Entry { page: row.page, line: row.line, message })
    }
  }

  for title, those in drops.filter(drop => drop.0 != "").group_by(drop => drop.0) {
    count = Set.of(those.map(drop => drop.1.page)).size.with_noun("page")
    message = "the running title {quoted(title)} was dropped from {count}"
    entries.push(Entry { page: those[0].1.page, line: those[0].1.line, message })
  }

  var paragraphs = List<Text>(), notes = List<Text>()
  for block in blocks { paragraphs.push(mended(block, scan, edit entries)) }
  for page in pages {
    for footnote in page.footnotes {
      notes.push(mended(note_rows(page, footnote), scan, edit entries))
    }
  }

  entries.sort_by(entry => (entry.page, entry.line))
  new_lines = entries.map(entry => "page {entry.page}, line {entry.line}: {entry.message}")
  Outcome { paragraphs, notes, new_lines }
}

fn page_of(line: Str) -> Int {
  line.strip_prefix("page ")?.cut(',').0.to_int() else Int.max_value()
}

test "the text, the notes and the list are those of the plain version" (seed: u32) {
  scan = broken_book(seed, first_page: each(1, 1496, 2095))
  pages = if each(false, true) { with_stand_ins(book.link([scan])) } else { book.link([scan]) }
  plain = plainly_joined(scan, pages)
  whole = joined.join(pages)
  expect whole.paragraphs.map(each => marked_lines(pages, each, note => shown(note)))
    == plain.paragraphs
  expect whole.notes.map(note => note.text) == plain.notes

  old_lines = report.render(pages).lines().map(line => "{line}")
  expected = (old_lines + plain.new_lines).sorted_by(line => page_of(line))
  expect report.render(pages, whole.remarks) == expected.join("\n") + "\n"
}

test "the made-up books have everything that joining deals with" {
  scans = List.filled_by(40, seed => broken_book(u32(seed)))
  outcomes = scans.flat_map(scan => {
    [
      plainly_joined(scan, book.link([scan])),
      plainly_joined(scan, with_stand_ins(book.link([scan]))),
    ]
  })

  text = outcomes.flat_map(each => each.paragraphs + each.notes + each.new_lines).join("\n")
  for part in [
    "boat-house",
    "boathouse.⟦",
    "boatyard,",
    "boatshed",
    "was joined",
    "was kept",
    "dropped from 3",
    "\"our club\" was dropped",
    "The Season⟦",
    "OUR CLUB⟪",
    "⟧,⟪",
    "⟫⟦",
    "⟫ boat-house",
    "⟫ boatyard",
    "\"OUR CLUB\" was kept",
  ] {
    expect text.contains(part)
  }
}
