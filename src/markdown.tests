import ./helpers { jumble }

fn rendered(scan: Str) -> Text { render(book.link([scan])) }

test "a marker becomes a reference, and its note a definition" {
  expect rendered("It began.1\n\n1 Ann,\nand Bob.\n\n7\n")
    == "It began.[^1]\n\n[^1]: Ann,\n    and Bob.\n\n7\n"
}

test "a note with no marker stays visible, with its number as scanned" {
  expect rendered("It began.\n\n1. Ann,\nand Bob.")
    == "It began.\n\n> **Note without a marker:** 1\\. Ann,\n> and Bob.\n"
}

test "an indented paragraph doesn't become code" {
  expect rendered("\tIt began.1\n\n1 Ann.") == "It began.[^1]\n\n[^1]: Ann.\n"
}

test escape {
  "see [^1] and [sic]"                 => "see [\\^1] and [sic]"
  "[a](b) [c]: d"                      => "[a\\](b) [c\\]: d"
  "`so' *it* <b>"                      => "\\`so' \\*it\\* \\<b>"
  "M&S &#49;"                          => "M&S \\&#49;"
  "# 1\n- 7 -"                         => "\\# 1\n\\- 7 -"
  "1921. It began in\n1920. It\n1. No" => "1921\\. It began in\n1920. It\n1\\. No"
  "3.5 miles"                          => "3.5 miles"
}

// A sentence of a made-up book. # is the number of the next note, and @ is where its marker
// belongs.
table Sentence | scanned: Str         | linked: Str          | has_note: Bool {
  clear        | "It had a boat.#"    | "It had a boat.@"    | true
  on_word      | "The club# met."     | "The club@ met."     | true
  after_year   | "It won in 1921.#"   | "It won in 1921.@"   | true
  after_quote  | "He said \"no.\"#"   | "He said \"no.\"@"   | true
  lost         | "It had a flag."     | "It had a flag."     | true
  quantity     | "It had # boats."    | "It had # boats."    | false
  decimal      | "It ran 2.# miles."  | "It ran 2.# miles."  | false
  money        | "It cost £1.# each." | "It cost £1.# each." | false
  date         | "It met on # May."   | "It met on # May."   | false
  reference    | "It is on p.# too."  | "It is on p.# too."  | false
  year         | "It shut in 192#."   | "It shut in 192#."   | false
}

table Gap | text: Str {
  blank   | "\n\n"
  rule    | "\n______\n"
}

data Leaf { sentences: Sentences, gap: Gap, starts_chapter: Bool }
type Sentences = List<Sentence> where it.size <= 8
type Leaves = List<Leaf> where it.size <= 6

test "a made-up book comes out with just the footnotes that were put in" (leaves: Leaves) {
  var scans = List<Text>(), blocks = List<Text>(), number = 1, chapter = 1
  for leaf in leaves {
    if leaf.starts_chapter and number > 1 { (number, chapter) = (1, chapter + 1) }
    var scanned = "The Club", linked = "The Club", notes = List<Text>(), kept = List<Text>()
    for sentence in leaf.sentences {
      id = if chapter == 1 { "{number}" } else { "{chapter}-{number}" }
      scanned.add("\n" + sentence.scanned.replace("#", "{number}"))
      linked.add("\n" + sentence.linked.replace("#", "{number}").replace("@", "[^{id}]"))
      if not sentence.has_note { continue }
      notes.push("{number} Told by Ann.")
      lead = if sentence == :lost { "> **Note without a marker:** {number}" } else { "[^{id}]:" }
      kept.push("{lead} Told by Ann.")
      number += 1
    }

    scans.push(if notes.is_empty() { scanned } else { scanned + leaf.gap.text + notes.join("\n") })
    blocks.push(linked)
    blocks.append(kept)
  }

  expect render(book.link(scans)) == blocks.map(block => "{block}\n").join("\n")
}

// The printed characters, in a fixed order, since the rest of a note moves back to its own page.
// Underscores are left out because the rule above the notes is dropped.
fn ink(text: Str) -> List<Char> {
  text.char_list().filter(c => not c.is_space() and c != '_').sorted()
}

test "whatever is scanned, only the markers and the labels of their notes change" (seed: u32) {
  scan = jumble(seed)
  pages = book.link([scan])
  var text = render(pages).replace("> **Note without a marker:**", "").replace("\n>", "\n")
  for page in pages {
    for footnote in page.footnotes {
      marker = footnote.marker else continue
      reference = "[^{footnote.id()}]"
      expect text.count("\n{reference}: ") == 1 and text.count(reference) == 2
      text = text.replace("{reference}:", footnote.note.label.scanned)
      text = text.replace(reference, page.prose[marker.start..marker.end])
    }
  }

  expect ink(text.replace("\\", "")) == ink(scan)
}
