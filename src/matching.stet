// Attaches a page's notes to markers.
import ./glyphs
import ./markers { Place, Reading }
import ./scoring
import ./sequence { Weight }

// Returns the marker for each of `numbers`, which are the page's notes in the order printed. Only
// that order matters, so the numbers may skip, or start again for a new chapter.
pub fn attach(numbers: [Int], places: [Place]) -> List<Reading?> {
  weights = numbers.map(number => places.map(place => weight(reading_for(place, number))))
  chosen = sequence.best(weights, places.size)
  List.filled_by(numbers.size, note => { reading_for(places[try chosen[note]], numbers[note]) })
}

// The best way to read `place` as the marker of note `number`.
pub fn reading_for(place: Place, number: Int) -> Reading? {
  place.readings
    .filter_map(reading => read_as(reading, number))
    .max_by(reading => reading.evidence.score())
}

fn read_as(reading: Reading, number: Int) -> Reading? {
  scanned = reading.number else return reading
  if scanned == number { return reading }
  if not glyphs.look_alike(scanned, number) { return none }
  var corrected = copy reading
  corrected.evidence.doubts.push(:wrong_digit)
  if corrected.evidence.score() >= scoring.min_score { corrected } else { none }
}

// Only the points beyond "barely convincing" count, so that a few weak markers can't outvote a
// strong one.
fn weight(reading: Reading?) -> Weight {
  found = reading else return 0
  max(found.evidence.score() - scoring.min_score + 1, 0)
}
