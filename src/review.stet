// Works out what a person should check by eye.
import ./book { Footnote, Page }
import ./markers { Reading }
import ./matching
import ./scoring { Doubt }

// A reason to doubt that a note is attached to the right marker.
pub type Concern =
  | marker(Doubt)
  | label(Text)      // The note's own number was scanned as this.
  | rival(Reading)   // Another place would suit this note about as well.
  | contested(Text)  // The marker would also suit the note with this name.

pub type Verdict = sure | doubtful(List<Concern>) | no_marker

// Judges the page's footnote at `index`.
pub fn verdict(page: Page, index: Size) -> Verdict {
  claim (result is :no_marker) == (page.footnotes[index].marker is none)

  // A match is never called sure if its score was marked down, or either number was illegible or
  // corrected.
  claim if result is :sure {
    page.footnotes[index].marker is some(chosen)
      and chosen.evidence.doubts.is_empty()
      and chosen.number == page.footnotes[index].note.number
      and not page.footnotes[index].note.label.is_misread
      and page.footnotes[index].note.label.number == page.footnotes[index].note.number
  }

  marker = page.footnotes[index].marker else return :no_marker
  var concerns = marker.evidence.doubts.map(doubt => Concern.marker(doubt))
  note = page.footnotes[index].note
  if note.is_renumbered() { concerns.push(:label(note.label.scanned)) }
  if rival(page, index, marker) is some(reading) { concerns.push(:rival(reading)) }
  if contender(page, index, marker) is some(id) { concerns.push(:contested(id)) }
  if concerns.is_empty() { :sure } else { :doubtful(concerns) }
}

fn rival(page: Page, index: Size, marker: Reading) -> Reading? {
  footnote = page.footnotes[index]
  other = try footnote.candidates.first_where(place => not page.places[place].holds(marker))
  matching.reading_for(page.places[other], footnote.note.number)
}

fn contender(page: Page, index: Size, marker: Reading) -> Text? {
  place = page.places.partition_point(each => each.end <= marker.start)
  for other, footnote in page.footnotes {
    at = footnote.candidates.partition_point(each => each < place)
    if other != index and footnote.candidates.get(at) == place { return footnote.id() }
  }

  none
}

// What looks plainly like a marker, but was left as it was scanned.
pub fn unused_markers(page: Page) -> List<Reading> {
  used = page.footnotes.filter_map(footnote => footnote.marker)
  page.places
    .filter(place => not used.any(marker => place.holds(marker)))
    .filter_map(place => place.readings.first_where(reading => reading.evidence.doubts.is_empty()))
}

// The first and last of the numbers that were skipped just before `footnote`.
pub fn gap_before(footnote: Footnote, previous: Footnote?) -> (Int, Int)? {
  first = if previous is some(last) and last.chapter == footnote.chapter {
    last.note.number + 1
  } else {
    1
  }

  if first < footnote.note.number { (first, footnote.note.number - 1) } else { none }
}
