// Weighs a book's note numbers, which count on by one. A running title such as "12 Our Club" upsets
// them if it's read as a note, where a real note is needed to fill its place.
import ./titles

// A line that could start a note. `title` is what follows the number, if the line ends its page.
pub data Numbered { number: Int, position: Int, title: Text? = none }

// It's none unless the line ends its page. What's weighed here is the harm of reading it as a note,
// so the number is the one that the note would have, and never one at the end of the line.
fn Numbered.lead(self) -> Int? { @title.map(_ => titles.lead(@number, @position)) }

// What's counted for a number that doesn't follow on, if one lost note explains it and if not.
pub const lost_note_cost = 1
pub const break_cost = 2

// `before` is none at the start of the book.
pub fn step_cost(before: Numbered?, next: Numbered) -> Int {
  step = next.number - (before?.number else 0)
  may_restart = before?.position != next.position
  if step == 1 or may_restart and next.number == 1 { return 0 }
  has_lost_first = may_restart and next.number == 2 and next.title is not none
  if step == 2 or has_lost_first { lost_note_cost } else { break_cost }
}

// For each title that `is_repeated`, how much worse the numbers count on with its lines than
// without them.
pub fn upsets(lines: [Numbered], is_repeated: fn(Str) -> Bool) -> Map<Text, Int> {
  var totals = Map<Text, Int>(), done = 0

  // Titles that keep pace follow on from one another, so they're left out together.
  for run in lines.chunks_by(line => line.lead()) {
    start = replace(edit done, done + run.size)
    suspects = run.map(line => line.title is some(title) and is_repeated(title))
    first = suspects.find(true) else continue
    last = suspects.find_last(true) else continue
    upset = upset_by(lines, start + first, start + last + 1)
    for title in Set.of(run[first..=last].filter_map(line => line.title)) {
      totals.get_or_insert(title, 0) += upset
    }
  }

  totals
}

fn upset_by(lines: [Numbered], start: Size, end: Size) -> Int {
  var upset = 0
  for at in start..min(end + 1, lines.size) { upset += step_cost(lines.get(at - 1), lines[at]) }
  if end < lines.size { upset -= step_cost(lines.get(start - 1), lines[end]) }
  upset
}
