// Finds the places in a page's prose where a marker might be.
import unicode
import ./glyphs
import ./misreads
import ./scoring { Evidence, Spot }
import ./vocabulary { Vocabulary }

// One way to read the bytes from `start` up to `end` as a marker.
pub data Reading {
  start: Size,
  end: Size,
  line: Int,  // The first line of a page is 1.
  number: Int,
  evidence: Evidence,
} where start < end

// Readings that overlap, such as 3 and 13, so at most one of them can be right.
pub data Place { start: Size, end: Size, readings: List<Reading> }

// Returns the places with a convincing reading, in reading order.
pub fn find(prose: Str, vocabulary: Vocabulary) -> List<Place> {
  var readings = List<Reading>(), line = 1
  for (start, first) in unicode.char_indices(prose) {
    if first == '\n' { line += 1 }
    var rest = prose[start..]
    for _ in 0..glyphs.max_digits {
      if not (rest.next_char() is some(c) and glyphs.digit(c) is not none) { break }
      spot = Spot {
        before: prose[..start],
        text: prose[start..prose.size - rest.size],
        after: rest,
      }

      if read(spot, line, vocabulary) is some(reading) { readings.push(reading) }
    }
  }

  group(readings.filter(reading => reading.evidence.score() >= scoring.min_score))
}

fn read(spot: Spot, line: Int, vocabulary: Vocabulary) -> Reading? {
  numeral = try glyphs.read(spot.text)
  evidence = try match numeral.spelling {
    :digits => misreads.weigh_digits(spot, numeral.number, vocabulary)
    :raised => scoring.weigh_raised(spot)
    :lookalike => misreads.weigh_lookalike(spot, numeral.number, vocabulary)
  }

  // A footnote sits against its word, so a space before the marker is part of it.
  start = spot.before.size - if evidence.doubts.has(:detached) { 1 } else { 0 }
  Reading { start, end: spot.before.size + spot.text.size, line, number: numeral.number, evidence }
}

fn group(readings: [Reading]) -> List<Place> {
  var places = List<Place>()
  for reading in readings.sorted_by(reading => reading.start) {
    if edit places.last() is some(place) and reading.start < place.end {
      place.end = max(place.end, reading.end)
      place.readings.push(reading)
    } else {
      places.push(Place { start: reading.start, end: reading.end, readings: [reading] })
    }
  }

  places
}

pub fn Place.holds(self, reading: Reading) -> Bool { @start <= reading.start < @end }
