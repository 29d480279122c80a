// Input that several modules' tests share.
import random
import ./book { Footnote, Page }
import ./footers
import ./headings
import ./labels { Label }
import ./layouts/sheets { Clues }
import ./lines { Line }
import ./markers
import ./notes { Note }
import ./quotes { OpenQuotes }
import ./scoring { Anchor, Doubt }
import ./vocabulary { Vocabulary }

// Pieces that between them trigger every rule about markers, notes and footers.
const scraps: List<Text> = [
  "club",
  "Club",
  " The",
  " in ",
  "Ibid.",
  "é",
  "1",
  "2",
  "3",
  "8",
  "1921",
  "l",
  "²",
  ".",
  ",",
  "\"",
  "'",
  "*",
  " ",
  "   ",
  "\n",
  "\n\n",
  "\n____\n",
  "\u{c}",
  "boat.1 ",
  "boat.2 ",
  "\n1 Ann",
  "\n2 Bob.",
  "\n\n1 Ann.",
  " 2 Cy.",
  "[^1]",
]

pub fn jumble(seed: u32) -> Text {
  var rng = random.new(seed)
  List.filled_by(rng.below(60), _ => scraps[rng.below(scraps.size)]).join("")
}

// In the parts of a made-up book, # stands for a note's number and % for any other number.
const phrases: List<Text> = [
  "The club had % boats",
  "It won % - % in 19%",
  "They paid £%.% for % % oars",
  "Café %,%",
  "A shed  was\tbuilt",
]

// Between them, these give a marker every anchor and every doubt.
const endings: List<Text> = [
  ".",
  ".#",
  " at home#.",
  " in 1921.#",
  " there²(see over).",
  ".#Then",
  ", and bought# oars.",
  " at the MCC#.",
  " in a room#.",
  " in a kenne#.",
  ".l",
  ". #",
  " in 1921#.",
  ".# May was wet.",
  ".*",
  " for £250.#",
  ".%",
  ".7",
  ".8",
]

const note_openings: List<Text> = ["# Ibid. ", "#. ", "(#) ", "#Minutes. ", "#\n", "l ", "% "]
const note_gaps: List<Text> = ["\n", "\n", "\n\n", "    "]
const foot_gaps: List<Text> = ["\n\n", "\n____\n", "\n\n— — —\n\n", "\n____\nand so on, % %\n"]
const footer_forms: List<Text> = ["", "\n\n%", "\n- % -\n", "\n\n% Our <Club>", "\n\nOur Club\n%"]

// What Markdown or HTML would read as markup, and a few other things that could upset a writer.
const noise: List<Text> = [
  "[^1]",
  "[a](b)",
  "[a]: b",
  "&amp;",
  "&#49;",
  "</p>",
  "\n\n1. ",
  "\n1) ",
  "\n\n    ",
  "\u{a0}",
  "\r\n",
] + "!\"#$%&'()*+,-./:;<=>?@[\\]^_`\{|}~".char_list().flat_map(c => ["{c}", "\n{c} "])

// Most numbers are small, so that they often repeat, or look like a note's.
const number_limits = [1, 3, 10, 100]

fn pick(edit rng: random.Rng, parts: [Text], note: Int) -> Text {
  var text = ""
  for c in parts[rng.below(parts.size)].chars {
    match c {
      '#' => text.add_int(note)
      '%' => text.add_int(rng.below(number_limits[rng.below(number_limits.size)]))
      else => text.push_char(c)
    }
  }

  text
}

fn phrase(edit rng: random.Rng) -> Text {
  lead = if rng.below(4) == 0 { noise[rng.below(noise.size)] } else { "" }
  lead + pick(edit rng, phrases, 0)
}

// Several pages that are laid out as a book is, so that most have notes, where a jumble has few.
pub fn damaged_book(seed: u32) -> Text {
  var rng = random.new(seed), pages = List<Text>(), number = 1
  for _ in 0..8 {
    var prose = "", foot = pick(edit rng, foot_gaps, 0)
    for _ in 0..rng.below(6) {
      if rng.below(8) == 0 { number = 1 }
      prose += phrase(edit rng) + pick(edit rng, endings, number)
      prose += pick(edit rng, [" ", " ", "\n", "\n\n  "], 0)
      foot += pick(edit rng, note_openings, number) + phrase(edit rng)
      foot += pick(edit rng, [".", ".", "", ".\n\n  It had % %."], 0) + pick(edit rng, note_gaps, 0)
      number += 1
    }

    pages.push(prose + "The end." + foot + pick(edit rng, footer_forms, 0))
  }

  pages.join("\u{c}")
}

// Each generated test of a whole book tries both kinds.
pub fn scans_from(seed: u32) -> List<Text> { [jumble(seed), damaged_book(seed)] }

pub fn with_stand_ins(scan: Str) -> List<Page> {
  var pages = book.link([scan])
  for edit page in pages { page.add_stand_ins() }
  pages
}

// The books that the writers are tried on, each with and without stand-ins.
pub fn books_from(seed: u32) -> List<List<Page>> {
  scans_from(seed).flat_map(scan => [book.link([scan]), with_stand_ins(scan)])
}

// The page's prose with `shown(footnote)` for each marker and stand-in. It doesn't use
// `Page.spans`, since the writers do.
pub fn marked_prose(page: Page, shown: fn(Footnote) -> Text) -> Text {
  var text = copy page.prose
  for footnote in reverse page.footnotes {
    if footnote.stand_in is some(at) { text.insert(at, shown(footnote)) }
    marker = footnote.marker else continue
    text = text[..marker.start] + shown(footnote) + text[marker.end..]
  }

  text
}

// The same for a paragraph of the joined text.
pub fn marked_lines(pages: [Page], paragraph: [Line], shown: fn(Footnote) -> Text) -> Text {
  var text = ""
  for index, line in paragraph {
    if index > 0 { text.add("\n") }
    for span in line.spans {
      match span {
        :words(words) => text.add(words)
        :marker(marker) => text.add(shown(pages[marker.page - 1].footnotes[marker.footnote]))
      }
    }
  }

  text
}

pub fn note_numbered(number: Int) -> Note {
  label = Label { scanned: "{number}", number, opening: :sentence }
  Note { number, label, text: "Ibid.", line: 1, text_line: 1 }
}

// What's known about a page that's the whole book.
pub fn clues_of(page: Str) -> Clues {
  var open = OpenQuotes {}
  (vocabulary, heading) = (Vocabulary.of([page]), headings.of_pages([page])[0])
  Clues {
    heading,
    footer_start: footers.starts([page], [heading], vocabulary)[0],
    places: markers.find(page, vocabulary, edit open),
  }
}

test "the damaged books have everything that the tests on them are meant to try" {
  pages = List.filled_by(40, seed => book.link([damaged_book(u32(seed))])).flat_map(each => each)
  footnotes = pages.flat_map(page => page.footnotes)
  evidence = footnotes.filter_map(footnote => footnote.marker?.evidence)
  expect Anchor.all.filter(anchor => not evidence.any(each => each.anchor == anchor)) == []
  expect Doubt.all.filter(doubt => not evidence.any(each => each.doubts == [doubt])) == []
  expect footnotes.any(footnote => footnote.marker is none)
  expect footnotes.any(footnote => footnote.marker is not none and footnote.chapter > 2)
  expect footnotes.any(footnote => footnote.note.is_renumbered())
  expect footnotes.any(footnote => not footnote.continued_on.is_empty())
  expect footnotes.any(footnote => footnote.note.text.contains("\n\n"))
  expect pages.any(page => page.footer.contains("Our <Club>"))
}
