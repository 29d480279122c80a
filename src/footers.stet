// Finds each page's footer: the page number and the running title that are printed below the notes.
//
// A bare page number is always a footer. A title is harder, since "2 Ashby F.C." and "2 Club
// archive" look alike, and either may end page after page. So all the last lines that have the same
// words are taken together, and asked two questions.
//
// 1. Could they be notes (`could_be_notes`)? A book's notes count on by one. Below notes 1, 2 and
//    3, the lines "1 Ashby F.C.", "2 Ashby F.C." and "3 Ashby F.C." make that 1, 1, 2, 2, 3, 3, and
//    have no markers of their own, so they can't be. If "2 Club archive" comes between notes 1 and
//    3, the count is better with it than without, so it's a note, with or without a marker.
// 2. If not, which of them recur as a running title does (`recurring_as_title`)?
//
// The weights are rules of thumb, and footers.tests has the books that they have to get right.
import ./endings { Ending }
import ./headings { Heading }
import ./labels
import ./numbering { Numbered, break_cost, lost_note_cost }
import ./vocabulary { Vocabulary }
import ./words

spec fn are_on_pages(starts: [Size], pages: [Text]) -> Bool {
  starts.size <= pages.size
    and every at, start in starts { start <= pages[at].bytes.parts('\n').size }
}

// For each page, the index of its first line of footer, or the number of lines if it has none.
pub fn starts(pages: [Text], headings: [Heading], vocabulary: Vocabulary) -> List<Size> {
  claim result.size == pages.size and are_on_pages(result, pages)

  var found = List<Size>(), survey = Survey {}
  for position, page in pages {
    invariant found.size == position and are_on_pages(found, pages)

    lines = page.split('\n').list()
    end = endings.above_page_number(lines)
    found.push(end)
    survey.add_page(lines[..end], position, headings[position])
  }

  for ending in survey.running_titles(each => each.has_marker(pages, vocabulary)) {
    // The footer starts at its title or its page number, whichever is higher.
    found[ending.position] = min(found[ending.position], ending.footer_start)
  }

  found
}

// What's gathered from the whole book before any line is judged.
data Survey {
  endings: List<Ending> = [],     // The last lines that might be titles.
  numbered: List<Numbered> = [],  // Every line that could start a note, those among them.
}

// `lines` are the page as far as any bare page number at its end.
fn Survey.add_page(edit self, lines: [Str], position: Size, heading: Heading) {
  last = endings.read(lines, position)
  first = first_possible_note(lines, heading)
  notes_above = note_numbers(lines[..(last?.start else lines.size)], first)
  @numbered += notes_above.map(((_, number)) => Numbered { number, position })

  var ending = last else return
  if ending.start >= first and ending.label?.number is some(number) {
    as_note = Numbered { number, position, title: ending.title }
    ending.follows_on = numbering.step_cost(@numbered.last(), as_note) == 0
    ending.rival = notes_above.last_where(each => each.1 == number)?.0
    @numbered.push(as_note)
  }

  // "2 Ibid." and "2 Minutes" are always notes.
  if ending.label?.opening != :citation { @endings.push(ending) }
}

// No note starts in the page's heading, or on the first line of text below it.
fn first_possible_note(lines: [Str], heading: Heading) -> Size {
  top = heading.end_in(lines)
  lines[top..].find_where(line => not line.is_blank()).map(at => top + at + 1) else lines.size
}

// The lines from `first` on that read like notes, with their numbers.
fn note_numbers(lines: [Str], first: Size) -> List<(Size, Int)> {
  var numbers = List<(Size, Int)>()
  for line in first..lines.size {
    label = labels.read_at(lines, line) else continue
    if label.opening == :mid_prose or label.is_cited_page(lines, line) { continue }
    if label.number is some(number) { numbers.push((line, number)) }
  }

  numbers
}

// `has_marker` is slow, so it's only asked where it would decide the matter.
fn Survey.running_titles(self, has_marker: fn(Ending) -> Bool) -> List<Ending> {
  var groups = @endings.group_by(ending => ending.title)
  groups.retain((_, group) => group.size > 1)
  upsets = numbering.upsets(@numbered, title => groups.has(title))
  var found = List<Ending>()
  for title, group in groups {
    if not could_be_notes(group, upsets.get(title) else 0, has_marker) {
      found += recurring_as_title(group, has_marker)
    }
  }

  found
}

// The markers of a group that's no larger are quick to look for.
const many_pages = 20

// Whether the endings of `group`, which have the same words, are better read as notes than as a
// title. `upset` is how much worse the notes' numbers count on with them than without.
fn could_be_notes(group: [Ending], upset: Int, has_marker: fn(Ending) -> Bool) -> Bool {
  against = upset + cost_of_labels(group) - allowance_for_wording(group) - allowance_for_pace(group)
  if against <= 0 { return true }

  // No markers could make up for more than a break on every page, so they aren't looked for.
  if group.size > many_pages and against > break_cost * group.size { return false }

  // Each marker makes up for one break in the count. If half have one, that's enough by itself.
  marked = group.count(has_marker)
  break_cost * marked >= against or 2 * marked >= group.size
}

// What their own numbers say against them, beyond the count. One with no number to read as a note's
// is as bad as a break. One whose number is already on its page leaves a note too many, which is as
// bad as one too few.
fn cost_of_labels(group: [Ending]) -> Int {
  break_cost * group.count(ending => ending.label?.number is none)
    + lost_note_cost * group.count(ending => ending.rival is not none)
}

// Notes end in a full stop more often than titles do, and are more often sentences.
fn allowance_for_wording(group: [Ending]) -> Int {
  if group.all(ending => ending.is_sentence()) { return 2 * lost_note_cost }
  if group.all(ending => words.ends_sentence(ending.text)) { lost_note_cost } else { 0 }
}

// A damaged book may have lost a note beside one in every so many of those that are left.
const notes_per_lost_note = 4

// Real notes upset the count too, where their neighbors were lost, and the more so the more there
// are. Lines whose numbers all keep pace with the pages get no such benefit of the doubt.
fn allowance_for_pace(group: [Ending]) -> Int {
  keeps_pace = group.all(ending => ending.lead() is not none and ending.lead() == group[0].lead())
  if keeps_pace { 0 } else { lost_note_cost * group.size.ceil_div(notes_per_lost_note) }
}

// Those of `group` whose numbers keep pace, and those that are set like a title, if two or more
// are.
fn recurring_as_title(group: [Ending], has_marker: fn(Ending) -> Bool) -> List<Ending> {
  like_titles = group.filter(ending => ending.is_set_like_title())
  by_number = like_titles.group_by(ending => ending.number)
  var found = List<Ending>()
  for lead, series in group.group_by(ending => ending.lead()) {
    // Two notes' last lines may keep pace by chance, so it takes three unless two stand apart.
    if lead is not none and (series.size > 2 or series.count(each => each.stands_apart) > 1) {
      found += series
    } else if like_titles.size > 1 {
      // "25 Years of Rowing" has the same number each time. One whose number no other has may be a
      // note that cites the book.
      found += series.filter(each => {
        is_shared = by_number.get(each.number) is some(same) and same.size > 1
        each.is_set_like_title() and (is_shared or not each.follows_on and not has_marker(each))
      })
    }
  }

  found
}
