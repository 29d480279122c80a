// Finds the places in a page's prose where a marker might be.
import ./scoring { Evidence }

// One way to read the bytes from `start` up to `end` as a marker.
pub data Reading {
  start: Size,
  end: Size,
  line: Int,  // The first line of a page is 1.
  number: Int,
  evidence: Evidence,
} where start < end

// Readings that overlap, such as 3 and 13, so at most one of them can be right.
pub data Place { start: Size, end: Size, readings: List<Reading> }

// Four digits would be a year.
pub const max_digits = 3

// Returns the places with a convincing reading, in reading order.
pub fn find(prose: Str) -> List<Place> {
  var readings = List<Reading>(), line = 1
  for start in 0..prose.size {
    if prose[start] == '\n' { line += 1 }
    for end in start + 1..=min(start + max_digits, prose.size) {
      if not prose[end - 1].is_digit() { break }
      if read(prose, start, end, line) is some(reading) { readings.push(reading) }
    }
  }

  group(readings.filter(reading => reading.evidence.score() >= scoring.min_score))
}

fn read(prose: Str, start: Size, end: Size, line: Int) -> Reading? {
  if prose[start] == '0' { return none }
  number = try prose[start..end].to_int()
  evidence = try scoring.weigh(prose[..start], number, prose[end..])

  // A footnote sits against its word, so a space before the marker is part of it.
  Reading {
    start: if evidence.doubts.has(:detached) { start - 1 } else { start },
    end,
    line,
    number,
    evidence,
  }
}

fn group(readings: [Reading]) -> List<Place> {
  var places = List<Place>()
  for reading in readings.sorted_by(reading => reading.start) {
    if edit places.last() is some(place) and reading.start < place.end {
      place.end = max(place.end, reading.end)
      place.readings.push(reading)
    } else {
      places.push(Place { start: reading.start, end: reading.end, readings: [reading] })
    }
  }

  places
}

pub fn Place.holds(self, reading: Reading) -> Bool { @start <= reading.start < @end }
