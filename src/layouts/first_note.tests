import random
import ../helpers { clues_of, note_numbered }
import ./sheets { Earlier }

// Weighs the notes from `start` on in one go, and never gives up.
fn plain_points(sheet: Sheet, start: Size) -> Int? {
  entries = entries_from(sheet, start)
  first = try entries.first()
  var points = try opening_points(sheet, first)
  for at in 1..entries.size {
    if entries[at].number != entries[at - 1].number + 1 { points -= 1 }
  }

  is_below_rule = sheet.line_above(start) is some(above) and is_rule(sheet.lines[above].text)
  for line in start + 1..sheet.lines.size {
    opens_paragraph =
      sheet.lines[line - 1].text.is_blank() and not sheet.lines[line].text.is_blank()
    is_last_year = line == sheet.bottom - 1 and sheet.lines[line].text == "1921"
    if opens_paragraph and not is_last_year and not entries.any(entry => entry.line == line) {
      points -= if is_below_rule and sheet.has_marker(first.number, start) { 1 } else { 4 }
    }
  }

  numbers = Set.of(entries.map(entry => entry.number))
  points += marker_points * numbers.count(each => sheet.has_marker(each, start))
  if first.number > 1 and numbers.has(first.number + 1) { points += 1 }
  if sheet.bottom - start > start - sheet.top + entries.size + 8 { points -= 2 }
  points
}

// # is any number.
const foot_lines: List<Text> = [
  "", "____", "It met.#", "It won.*", "* Ann.", "* Ann.", "* Ann", "# Ann.", "# Ann.#", "# oars.",
  "Z Ibid.", "See vol.", "# See p.", "1921",
]

test "sharing stretches of lines changes no guess's points" (seed: u32) {
  var rng = random.new(seed)
  page = List
    .filled_by(30, _ => {
      foot_lines[rng.below(foot_lines.size)].replace("#", "{1 + rng.below(8)}")
    })
    .join("\n")
  texts = page.split('\n').list()
  sheet = Sheet(texts, clues_of(page), Earlier { last_note: note_numbered(each(1, 4, 20)) })
  var expected = List<(Size, Int)>()
  for start in 0..texts.size {
    if plain_points(sheet, start) is some(points) and points >= min_points {
      expected.push((start, points))
    }
  }

  for size in [1, 4, 128] { expect likely_starts(sheet, size) == expected }
}
