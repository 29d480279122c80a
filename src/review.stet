// Works out what a person should check by eye.
import ./book { Footnote, Page }
import ./markers { Reading }
import ./matching
import ./scoring { Doubt }

// A reason to doubt that a note is attached to the right marker.
pub type Concern =
  | marker(Doubt)
  | label(Text)     // The note's own number was scanned as this.
  | rival(Reading)  // Another place would suit this note about as well.
  | contested(Int)  // The marker would also suit the note with this number, which has none.

pub type Verdict = sure | doubtful(List<Concern>) | no_marker

// A rival whose score is no further behind than this might be the real marker.
const rival_margin = 15

// Judges the page's footnote at `index`.
pub fn verdict(page: Page, index: Size) -> Verdict {
  claim (result is :no_marker) == (page.footnotes[index].marker is none)

  // A match is never called sure if its score was marked down, or either number was illegible or
  // corrected.
  claim if result is :sure {
    page.footnotes[index].marker is some(chosen)
      and chosen.evidence.doubts.is_empty()
      and chosen.number == page.footnotes[index].note.number
      and not page.footnotes[index].note.label.is_misread
      and page.footnotes[index].note.label.number == page.footnotes[index].note.number
  }

  marker = page.footnotes[index].marker else return :no_marker
  var concerns = marker.evidence.doubts.map(doubt => Concern.marker(doubt))
  note = page.footnotes[index].note
  if note.is_renumbered() { concerns.push(:label(note.label.scanned)) }
  if rival(page, index, marker) is some(reading) { concerns.push(:rival(reading)) }
  if contender(page, index, marker) is some(number) { concerns.push(:contested(number)) }
  if concerns.is_empty() { :sure } else { :doubtful(concerns) }
}

// Only a place between the markers of the neighboring notes could replace the chosen one.
fn rival(page: Page, index: Size, marker: Reading) -> Reading? {
  low = page.footnotes[..index].last_where(each => each.marker is not none)?.marker?.end else 0
  next = page.footnotes[index + 1..].first_where(each => each.marker is not none)
  high = next?.marker?.start else page.prose.size
  page.places
    .filter(place => low <= place.start and place.end <= high and not place.holds(marker))
    .filter_map(place => matching.reading_for(place, page.footnotes[index].note.number))
    .first_where(reading => is_close(reading, marker))
}

// Only a note with no attached one in between could take the marker without breaking the order.
fn contender(page: Page, index: Size, marker: Reading) -> Int? {
  place = try page.places.first_where(each => each.holds(marker))
  first = page.footnotes[..index].find_last_where(each => each.marker is not none) else 0
  after = page.footnotes[index + 1..]
  end = index + 1 + (after.find_where(each => each.marker is not none) else after.size)
  page.footnotes[first..end].first_where(footnote => {
    footnote.marker is none
      and matching.reading_for(place, footnote.note.number) is some(reading)
      and is_close(reading, marker)
  })?.note.number
}

fn is_close(other: Reading, chosen: Reading) -> Bool {
  other.evidence.score() >= chosen.evidence.score() - rival_margin
}

// What looks plainly like a marker, but was left as it was scanned.
pub fn unused_markers(page: Page) -> List<Reading> {
  used = page.footnotes.filter_map(footnote => footnote.marker)
  page.places
    .filter(place => not used.any(marker => place.holds(marker)))
    .filter_map(place => place.readings.first_where(reading => reading.evidence.doubts.is_empty()))
}

// The first and last of the numbers that were skipped just before `footnote`.
pub fn gap_before(footnote: Footnote, previous: Footnote?) -> (Int, Int)? {
  first = if previous is some(last) and last.chapter == footnote.chapter {
    last.note.number + 1
  } else {
    1
  }

  if first < footnote.note.number { (first, footnote.note.number - 1) } else { none }
}
