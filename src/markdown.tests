import html
import ./helpers { linked, marked_lines, marked_prose, with_stand_ins }
import ./made_up { books_from, jumble }

fn rendered(scan: Str) -> Text { render(book.link([scan])) }

test "a marker becomes a reference, and its note a definition" {
  expect rendered("It began.1\n\n1 Ann,\nand Bob.\n\n7\n")
    == "It began.[^1]\n\n[^1]: Ann,\n    and Bob.\n\n7\n"
}

test "a note with no marker stays visible, with its number as scanned" {
  expect rendered("It began.\n\n1. Ann,\nand Bob.")
    == "It began.\n\n> **Note without a marker:** 1\\. Ann,\n> and Bob.\n"
}

test "a note with a stand-in is a footnote that opens with a warning" {
  expect render(with_stand_ins(linked("Preface.|It began.\n\n1. Ann *Hale*,\nand Bob.")))
    == "Preface.\n\nIt began.[^1]\n\n[^1]: **Marker not found (page 2):** Ann \\*Hale\\*,\n    and Bob.\n"
}

test "an indented paragraph doesn't become code" {
  expect rendered("\tIt began.1\n\n1 Ann.") == "It began.[^1]\n\n[^1]: Ann.\n"
}

test "a bracket straight after a marker doesn't make it a link" {
  expect rendered("It began¹(in May).\n\n1 Ann.") == "It began[^1]\\(in May).\n\n[^1]: Ann.\n"
}

test escape {
  "see [^1] and [sic]"                 => "see [\\^1] and [sic]"
  "[a](b) [c]: d"                      => "[a\\](b) [c\\]: d"
  "`so' *it* <b>"                      => "\\`so' \\*it\\* \\<b>"
  "M&S &#49;"                          => "M&S \\&#49;"
  "# 1\n- 7 -"                         => "\\# 1\n\\- 7 -"
  "1921. It began in\n1920. It\n1. No" => "1921\\. It began in\n1920. It\n1\\. No"
  "3.5 miles"                          => "3.5 miles"
}

// A sentence of a made-up book. # is the number of the next note, and @ is where its marker
// belongs.
table Sentence | scanned: Str         | linked: Str          | has_note: Bool {
  clear        | "It had a boat.#"    | "It had a boat.@"    | true
  on_word      | "The club# met."     | "The club@ met."     | true
  after_year   | "It won in 1921.#"   | "It won in 1921.@"   | true
  after_quote  | "He said \"no.\"#"   | "He said \"no.\"@"   | true
  lost         | "It had a flag."     | "It had a flag."     | true
  quantity     | "It had # boats."    | "It had # boats."    | false
  decimal      | "It ran 2.# miles."  | "It ran 2.# miles."  | false
  money        | "It cost £1.# each." | "It cost £1.# each." | false
  date         | "It met on # May."   | "It met on # May."   | false
  reference    | "It is on p.# too."  | "It is on p.# too."  | false
  year         | "It shut in 192#."   | "It shut in 192#."   | false
}

table Gap | text: Str {
  blank   | "\n\n"
  rule    | "\n______\n"
}

data Leaf { sentences: Sentences, gap: Gap, starts_chapter: Bool }
type Sentences = List<Sentence> where it.size <= 8
type Leaves = List<Leaf> where it.size <= 6

test "a made-up book comes out with just the footnotes that were put in" (leaves: Leaves) {
  var scans = List<Text>(), blocks = List<Text>(), number = 1, chapter = 1
  for leaf in leaves {
    if leaf.starts_chapter and number > 1 { (number, chapter) = (1, chapter + 1) }
    var scanned = "The Club", linked = "The Club", notes = List<Text>(), kept = List<Text>()
    for sentence in leaf.sentences {
      id = if chapter == 1 { "{number}" } else { "{chapter}-{number}" }
      scanned.add("\n" + sentence.scanned.replace("#", "{number}"))
      linked.add("\n" + sentence.linked.replace("#", "{number}").replace("@", "[^{id}]"))
      if not sentence.has_note { continue }
      notes.push("{number} Told by Ann.")
      lead = if sentence == :lost { "> **Note without a marker:** {number}" } else { "[^{id}]:" }
      kept.push("{lead} Told by Ann.")
      number += 1
    }

    scans.push(if notes.is_empty() { scanned } else { scanned + leaf.gap.text + notes.join("\n") })
    blocks.push(linked)
    blocks.append(kept)
  }

  expect render(book.link(scans)) == blocks.map(block => "{block}\n").join("\n")
}

// The printed characters, in a fixed order, since the rest of a note moves back to its own page.
// Underscores are left out because the rule above the notes is dropped.
fn ink(text: Str) -> List<Char> {
  text.char_list().filter(c => not c.is_space() and c != '_').sorted()
}

test "whatever is scanned, only the markers and the labels of their notes change" (seed: u32) {
  scan = jumble(seed)
  pages = book.link([scan])
  var text = render(pages).replace("> **Note without a marker:**", "").replace("\n>", "\n")
  for page in pages {
    for footnote in page.footnotes {
      marker = footnote.marker else continue
      reference = "[^{footnote.id()}]"
      expect text.count("\n{reference}: ") == 1 and text.count(reference) == 2
      text = text.replace("{reference}:", footnote.note.label.scanned)
      text = text.replace(reference, page.prose[marker.start..marker.end])
    }
  }

  expect ink(text.replace("\\", "")) == ink(scan)
}

// A paragraph as a reader sees it. `home` is "page", a footnote's id and any warning, or "no
// marker" and any page that the note names. A reference is shown as ⟦id⟧.
data Paragraph { home: Text, lines: List<Text> }

const unattached_lead = "> **Note without a marker"

// Reads Markdown by CommonMark's rules, as far as the writer should use them. Any other markup is
// shown as ⟦markup⟧, which no scan has.
fn read_back(markdown: Str) -> List<Paragraph> {
  var paragraphs = List<Paragraph>(), home = "page", opens_paragraph = true
  for line in markdown.lines() {
    var content = line
    if line.strip_prefix("[^")?.cut_text("]: ") is some((id, some(rest))) {
      (home, content, opens_paragraph) = (id, rest, true)
      if rest.strip_prefix("**")?.cut_text(":** ") is some((warning, some(after))) {
        (home, content) = ("{id}, {warning}", after)
      }
    } else if line.strip_prefix(unattached_lead)?.cut_text(":** ") is some((page, some(rest)))
        and opens_paragraph {
      (home, content) = ("no marker{page}", rest)
    } else if home.starts_with("no marker") and line.starts_with(">") {
      content = line[1..].trim_prefix(" ")
    } else if home != "page" and not home.starts_with("no marker") and line.starts_with("    ") {
      content = line[4..]
    } else if opens_paragraph and not line.is_blank() {
      home = "page"
    }

    if not content.is_blank() {
      if opens_paragraph { paragraphs.push(Paragraph { home, lines: [] }) }
      is_block = starts_block(content, opens_paragraph)
      shown = if is_block { "⟦markup⟧{content}" } else { read_inline(content.trim_end()) }
      paragraphs[paragraphs.size - 1].lines.push(shown)
    }

    opens_paragraph = content.is_blank()
  }

  paragraphs
}

// Whether the line would begin code, a heading, a quotation, a list, a table or a definition.
fn starts_block(line: Str, opens_paragraph: Bool) -> Bool {
  if " \t#>-+=|:".has(line[0]) { return true }
  first = line.words().first() else return false
  number = (first.strip_suffix(".") else first.strip_suffix(")"))?.parse_digits(10)
  number is not none and (opens_paragraph or number == 1)
}

fn read_inline(line: Str) -> Text {
  var shown = "", rest = line
  while rest.next_char() is some(c) {
    if c == '\\' and rest.get(0) is some('!'..='/' | ':'..='@' | '['..='`' | '{'..='~') {
      shown.add(rest[..1])
      rest = rest[1..]
    } else if c == '[' and rest.strip_prefix("^")?.cut(']') is some((id, some(after))) {
      shown.add(if after.starts_with("(") { "⟦markup⟧" } else { "⟦{id}⟧" })
      rest = after
    } else if c is '`' | '*' | '_' | '~' | '<' | '^'
        or c == ']' and rest.get(0) is some('(' | ':') {
      shown.add("⟦markup⟧")
    } else if c == '&'
        and html.parse_reference(rest, false) is some((_, size))
        and rest[size - 1] == ';' {
      shown.add("⟦markup⟧")
    } else {
      shown.push_char(c)
    }
  }

  shown
}

fn paragraphs_of(home: Str, text: Str) -> List<Paragraph> {
  lines = text.split('\n').map(line => "{line.trim()}")
  runs = lines.split_where(line => line.is_blank()).filter(run => not run.is_empty())
  runs.map(run => Paragraph { home, lines: run })
}

fn home_of(footnote: Footnote, page: Int) -> Text {
  if footnote.stand_in is none { return footnote.id() }
  "{footnote.id()}, Marker not found (page {page})"
}

test "a reader sees each line as it was, in its place, and each note by its name" (seed: u32) {
  for pages in books_from(seed) {
    var expected = List<Paragraph>()
    for page in pages {
      expected += paragraphs_of("page", marked_prose(page, footnote => "⟦{footnote.id()}⟧"))
      for footnote in page.footnotes {
        expected += if footnote.marker is none and footnote.stand_in is none {
          paragraphs_of("no marker", "{footnote.note.label.scanned} {footnote.note.text}")
        } else {
          paragraphs_of(home_of(footnote, page.number), footnote.note.text)
        }
      }

      expected += paragraphs_of("page", page.footer)
    }

    expect read_back(render(pages)) == expected
  }
}

test "a reader sees each joined line in its place, and then each note by its name" (seed: u32) {
  for pages in books_from(seed) {
    whole = joined.join(pages)
    var expected = List<Paragraph>()
    for paragraph in whole.paragraphs {
      expected += paragraphs_of("page", marked_lines(pages, paragraph, each => "⟦{each.id()}⟧"))
    }

    for endnote in whole.notes {
      footnote = pages[endnote.page - 1].footnotes[endnote.footnote]
      expected += if footnote.marker is none and footnote.stand_in is none {
        text = "{footnote.note.label.scanned} {endnote.text}"
        paragraphs_of("no marker (page {endnote.page})", text)
      } else {
        paragraphs_of(home_of(footnote, endnote.page), endnote.text)
      }
    }

    expect read_back(render_joined(pages, whole)) == expected
  }
}
