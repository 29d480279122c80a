// Makes up the books that several modules' tests share.
import random
import ./book { Page }
import ./helpers { with_stand_ins }
import ./scoring { Anchor, Doubt }

fn any_of(edit rng: random.Rng, parts: [Text]) -> Text { parts[rng.below(parts.size)] }

// Pieces that between them trigger every rule about markers, notes and footers.
const scraps: List<Text> = [
  "club",
  "Club",
  " The",
  " in ",
  "Ibid.",
  "é",
  "1",
  "2",
  "3",
  "8",
  "1921",
  "l",
  "²",
  ".",
  ",",
  "\"",
  "'",
  "*",
  " ",
  "   ",
  "\n",
  "\n\n",
  "\n____\n",
  "\u{c}",
  "boat.1 ",
  "boat.2 ",
  "\n1 Ann",
  "\n2 Bob.",
  "\n\n1 Ann.",
  " 2 Cy.",
  "[^1]",
]

pub fn jumble(seed: u32) -> Text {
  var rng = random.new(seed)
  List.filled_by(rng.below(60), _ => any_of(edit rng, scraps)).join("")
}

// In the parts of a damaged book, # stands for a note's number and % for any other number.
const phrases: List<Text> = [
  "The club had % boats",
  "It won % - % in 19%",
  "They paid £%.% for % % oars",
  "Café %,%",
  "A shed  was\tbuilt",
]

// Between them, these give a marker every anchor and every doubt.
const endings: List<Text> = [
  ".",
  ".#",
  " at home#.",
  " in 1921.#",
  " there²(see over).",
  ".#Then",
  ", and bought# oars.",
  " at the MCC#.",
  " in a room#.",
  " in a kenne#.",
  ".l",
  ". #",
  " in 1921#.",
  ".# May was wet.",
  ".*",
  " for £250.#",
  ".%",
  ".7",
  ".8",
]

const note_openings: List<Text> = ["# Ibid. ", "#. ", "(#) ", "#Minutes. ", "#\n", "l ", "% "]
const note_gaps: List<Text> = ["\n", "\n", "\n\n", "    "]
const foot_gaps: List<Text> = ["\n\n", "\n____\n", "\n\n— — —\n\n", "\n____\nand so on, % %\n"]
const footer_forms: List<Text> = ["", "\n\n%", "\n- % -\n", "\n\n% Our <Club>", "\n\nOur Club\n%"]

// What Markdown or HTML would read as markup, and a few other things that could upset a writer.
const noise: List<Text> = [
  "[^1]",
  "[a](b)",
  "[a]: b",
  "&amp;",
  "&#49;",
  "</p>",
  "\n\n1. ",
  "\n1) ",
  "\n\n    ",
  "\u{a0}",
  "\r\n",
] + "!\"#$%&'()*+,-./:;<=>?@[\\]^_`\{|}~".char_list().flat_map(c => ["{c}", "\n{c} "])

// Most numbers are small, so that they often repeat, or look like a note's.
const number_limits = [1, 3, 10, 100]

fn pick(edit rng: random.Rng, parts: [Text], note: Int) -> Text {
  var text = ""
  for c in any_of(edit rng, parts).chars {
    match c {
      '#' => text.add_int(note)
      '%' => text.add_int(rng.below(number_limits[rng.below(number_limits.size)]))
      else => text.push_char(c)
    }
  }

  text
}

fn phrase(edit rng: random.Rng) -> Text {
  lead = if rng.below(4) == 0 { any_of(edit rng, noise) } else { "" }
  lead + pick(edit rng, phrases, 0)
}

// Several pages that are laid out as a book is, so that most have notes, where a jumble has few.
pub fn damaged_book(seed: u32) -> Text {
  var rng = random.new(seed), pages = List<Text>(), number = 1
  for _ in 0..8 {
    var prose = "", foot = pick(edit rng, foot_gaps, 0)
    for _ in 0..rng.below(6) {
      if rng.below(8) == 0 { number = 1 }
      prose += phrase(edit rng) + pick(edit rng, endings, number)
      prose += pick(edit rng, [" ", " ", "\n", "\n\n  "], 0)
      foot += pick(edit rng, note_openings, number) + phrase(edit rng)
      foot += pick(edit rng, [".", ".", "", ".\n\n  It had % %."], 0) + pick(edit rng, note_gaps, 0)
      number += 1
    }

    pages.push(prose + "The end." + foot + pick(edit rng, footer_forms, 0))
  }

  pages.join("\u{c}")
}

test "the damaged books have everything that the tests on them are meant to try" {
  pages = List.filled_by(40, seed => book.link([damaged_book(u32(seed))])).flat_map(each => each)
  footnotes = pages.flat_map(page => page.footnotes)
  evidence = footnotes.filter_map(footnote => footnote.marker?.evidence)
  expect Anchor.all.filter(anchor => not evidence.any(each => each.anchor == anchor)) == []
  expect Doubt.all.filter(doubt => not evidence.any(each => each.doubts == [doubt])) == []
  expect footnotes.any(footnote => footnote.marker is none)
  expect footnotes.any(footnote => footnote.marker is not none and footnote.chapter > 2)
  expect footnotes.any(footnote => footnote.note.is_renumbered())
  expect footnotes.any(footnote => not footnote.continued_on.is_empty())
  expect footnotes.any(footnote => footnote.note.text.contains("\n\n"))
  expect pages.any(page => page.footer.contains("Our <Club>"))
}

// In the parts of a broken book, # is the page's number, % any number and @ the next note's.
// A ~ is a marker that was lost.
const tops: List<Text> = [
  "", "", "#\n", "- # -\n\n", "# OUR CLUB\n\n", "OUR CLUB #\n", "% OUR CLUB\n", "OUR CLUB\n\n",
  "#\n\nOUR CLUB\n", "\nOUR CLUB\n%\n", "The Season@\n\n", "ii\n", "iii OUR CLUB\n", "our club\n",
  "# OUR CLUB~\n\n",
]

const starts: List<Text> = ["It had", "  it had", "house", "house.@ It", "yard,", "% men", "Mr"]
const middles: List<Text> = ["", "", " a boat.@", " a Boat-House", "  a boatyard", " 19%"]

const ends: List<Text> = [
  "", ".", ".@", ".@,@", ",", ",@", " Ames", " boat-", " boat- ", "-", " 1920s", "~", " Ames@,~",
  "~ boat-",
]

const feet: List<Text> = [
  "", "", "\n\n#", "\n\n%\n", "\n\nOUR CLUB", "\n\n# OUR CLUB", "\n\nOUR CLUB\n#",
]

const broken_notes: List<Text> = [
  "Ann.",
  "Ann's boat-",
  "A boat-\nyard.",
  "A boat-\nhouse-\nboat 7\n8.",
]

const rules: List<Text> = ["\n\n", "\n____\n", "\n____\nhouse and boat-\nshed.\n"]

// Nine pages with titles, page numbers, and sentences and words that their ends cut in two.
pub fn broken_book(seed: u32, first_page: Int = 1) -> Text {
  var rng = random.new(seed), pages = List<Text>(), next_note = 1
  for position in 0..9 {
    var template = any_of(edit rng, tops)
    for _ in 0..rng.below(5) {
      for parts in [starts, middles, ends] { template += any_of(edit rng, parts) }
      template += any_of(edit rng, ["\n", "\n", "\n\n"])
    }

    note_count = template.count("@") + template.count("~")
    if note_count > 0 { template += any_of(edit rng, rules) }
    for note in 0..note_count {
      template += "{next_note + note} {any_of(edit rng, broken_notes)}\n"
    }

    var page = ""
    for c in (template + any_of(edit rng, feet)).chars {
      match c {
        '#' => page.add_int(first_page + position)
        '%' => page.add_int(rng.below(12))
        '@' => page.add_int(replace(edit next_note, next_note + 1))
        '~' => next_note += 1
        else => page.push_char(c)
      }
    }

    pages.push(page)
  }

  pages.join("\u{c}")
}

// Each generated test of a whole book tries both kinds.
pub fn scans_from(seed: u32) -> List<Text> { [jumble(seed), damaged_book(seed)] }

// The books that the writers are tried on, each with and without stand-ins.
pub fn books_from(seed: u32) -> List<List<Page>> {
  scans_from(seed).flat_map(scan => [book.link([scan]), with_stand_ins(book.link([scan]))])
}

// # is the page's number.
pub const page_numbers: List<Text> = ["#", "- # -", "Page #"]

// Each way to print `title` with the page's number, or without.
pub fn headings_with(title: Str) -> List<Text> {
  ["@", "# @", "@ #", "#\n\n@", "#\n@", "@\n#", "@\n\n#"].map(form => form.replace("@", title))
}

// Pages whose tops could be taken for their feet. # is the next note's number.
const page_shapes: List<Text> = [
  "It began.# It had only\n\n# Minutes, p. 4",
  "It grew.\n\n# Accounts.",
  "fourteen men.",
  "a boat.\n\nIt sank.",
  "It sank.\nIt was raised.",
  "# Boats were bought.",
  "It grew.\n\nthe secretary.",
  "It won.#\n____\nthe treasurer.\n# Letter from",
  "CHAPTER TWO\n____\nIt moved.",
  "It met.#\n# Ann\nand\nBob\nand\nCy\nand\nDi\nand\nEd.",
]

pub type FirstPage = Int where 1 <= it <= 30

// Draws a book of six such pages.
pub fn drawn_book(seed: u32) -> List<Text> {
  var rng = random.new(seed), scans = List<Text>(), number = 1
  for _ in 0..6 {
    shape = any_of(edit rng, page_shapes)
    scans.push(shape.replace("#", "{number}"))
    if shape.contains("\n#") { number += 1 }
  }

  scans
}

// Puts each page in the place of the @ in `frame`, and its number in the place of any #.
pub fn framed(scans: [Text], frame: Str, first_page: Int) -> List<Text> {
  List.filled_by(scans.size, at => frame.replace("#", "{first_page + at}").replace("@", scans[at]))
}
