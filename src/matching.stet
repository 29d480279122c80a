// Attaches a page's notes to markers.
import ./glyphs
import ./markers { Place, Reading }
import ./scoring
import ./sequence { Weight }

// Whether each marker comes wholly after those of the notes before it.
pub spec fn are_in_order(chosen: [Reading?]) -> Bool {
  every later in 0..chosen.size {
    every earlier in 0..later {
      if chosen[earlier] is some(a) and chosen[later] is some(b) { a.end <= b.start }
    }
  }
}

// Whether `marker` is convincing, and either reads as `number` or admits that it doesn't.
pub spec fn suits(marker: Reading, number: Int) -> Bool {
  markers.is_convincing(marker) and match marker.number {
    some(scanned) => scanned == number or marker.evidence.doubts.has(:wrong_digit)
    none => marker.evidence.doubts.has(:illegible)
  }
}

// Returns the marker for each of `numbers`, which are the page's notes in the order printed. Only
// that order matters, so the numbers may skip, or start again for a new chapter.
pub fn attach(numbers: [Int], places: [Place]) -> List<Reading?> {
  proved require markers.are_sound(places)
  claim result.size == numbers.size and are_in_order(result)
  claim every note in 0..result.size {
    if result[note] is some(marker) { suits(marker, numbers[note]) }
  }

  chosen = sequence.best(weights(numbers, places), places.size)
  List.filled_by(numbers.size, note => { reading_for(places[try chosen[note]], numbers[note]) })
}

// A sequence whose score is no further behind than this might be the real one.
const rival_margin = 15

// For each of `numbers`, the indexes of the places that might really be its marker, in order.
pub fn candidates(numbers: [Int], places: [Place]) -> List<List<Size>> {
  sequence.close_places(weights(numbers, places), places.size, rival_margin)
}

fn weights(numbers: [Int], places: [Place]) -> List<List<Weight>> {
  numbers.map(number => places.map(place => weight(reading_for(place, number))))
}

// The best way to read `place` as the marker of note `number`.
pub fn reading_for(place: Place, number: Int) -> Reading? {
  claim if markers.is_sound(place) and result is some(marker) {
    place.start <= marker.start and marker.end <= place.end and suits(marker, number)
  }

  place.readings
    .filter_map(reading => read_as(reading, number))
    .max_by(reading => reading.evidence.score())
}

fn read_as(reading: Reading, number: Int) -> Reading? {
  scanned = reading.number else return reading
  if scanned == number { return reading }
  if not glyphs.look_alike(scanned, number) { return none }
  var corrected = copy reading
  corrected.evidence.doubts.push(:wrong_digit)
  if markers.is_convincing(corrected) { corrected } else { none }
}

// Only the points beyond "barely convincing" count, so that a few weak markers can't outvote a
// strong one.
fn weight(reading: Reading?) -> Weight {
  found = reading else return 0
  max(found.evidence.score() - scoring.min_score + 1, 0)
}
