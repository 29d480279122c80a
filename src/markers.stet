// Finds the places in a page's prose where a marker might be.
import unicode
import ./glyphs
import ./misreads
import ./quotes { OpenQuotes }
import ./rows { Rows }
import ./scoring { Evidence, Punctuation, Spot }
import ./vocabulary { Vocabulary }
import ./words

// One way to read the bytes from `start` up to `end` as a marker.
pub data Reading {
  start: Size,
  end: Size,
  line: Int,     // The first line of a page is 1.
  number: Int?,  // It's none if the marker is illegible, and so could be any note's.
  evidence: Evidence,
} where start < end

// Readings that overlap, such as 3 and 13, so at most one of them can be right.
pub data Place { start: Size, end: Size, readings: List<Reading> }

// Whether the places come one after another, and each holds only convincing readings within it.
pub spec fn are_sound(places: [Place]) -> Bool {
  every later in 0..places.size {
    is_sound(places[later])
      and every earlier in 0..later { places[earlier].end <= places[later].start }
  }
}

pub spec fn is_sound(place: Place) -> Bool {
  place.start < place.end and every reading in place.readings {
    place.start <= reading.start
      and reading.end <= place.end
      and is_convincing(reading)
      and admits_if_illegible(reading)
  }
}

pub spec fn admits_if_illegible(reading: Reading) -> Bool {
  reading.number is not none or reading.evidence.doubts.has(:illegible)
}

pub fn is_convincing(reading: Reading) -> Bool { reading.evidence.score() >= scoring.min_score }

// Returns the places with a convincing reading, in reading order. `open` holds the quotations that
// are under way before the prose, and then those that are after it. The first `heading_lines`
// are the page's heading.
pub fn find(
  prose: Str,
  vocabulary: Vocabulary,
  edit open: OpenQuotes,
  heading_lines: Size = 0,
) -> List<Place> {
  claim are_sound(result)

  strays = open.strays(prose)
  var readings = List<Reading>(), rows = Rows(), marks = Punctuation {}, line = 1
  for (start, first) in unicode.char_indices(prose) {
    invariant every reading in readings { admits_if_illegible(reading) }

    if first == '\n' { line += 1 }
    var end = start
    for _ in 0..glyphs.max_digits {
      c = words.first_char(prose[end..]) else break
      if quotes.is_mark(c) and not strays.has(end) { break }
      if glyphs.digit(c) is none and not glyphs.is_smudge(c) and not words.is_letter(c) { break }
      end += c.utf8_size()
      after = prose[end..]
      if words.starts_lower(after) { continue }  // Nearly every spot is just inside a word.
      spot = Spot {
        before: prose[..start],
        marks,
        text: prose[start..end],
        after,
        after_row: after,
      }

      if read_numeral(spot, line, vocabulary, edit rows) is some(reading) { readings.push(reading) }
      if misreads.weigh_smudge(spot, vocabulary) is some(evidence) {
        readings.push(reading_at(spot, line, none, evidence))
      }
    }

    marks = marks.then(first)
  }

  kept =
    readings.filter(each => is_convincing(each) and not each.is_loose_in_heading(heading_lines))
  group(kept.sorted_by(reading => reading.start))
}

// A number that a space parts from a heading's words is the page's, as in "OUR CLUB. 13".
fn Reading.is_loose_in_heading(self, heading_lines: Size) -> Bool {
  @line <= heading_lines and @evidence.doubts.has(:detached)
}

fn read_numeral(alone: Spot, line: Int, vocabulary: Vocabulary, edit rows: Rows) -> Reading? {
  claim if result is some(reading) { reading.number is not none }

  numeral = try glyphs.read(alone.text)
  spot = rows.place(alone, numeral.number)
  evidence = try match numeral.spelling {
    :digits => misreads.weigh_digits(spot, numeral.number, vocabulary)
    :raised => scoring.weigh_raised(spot)
    :lookalike => misreads.weigh_lookalike(spot, numeral.number, vocabulary)
  }

  reading = reading_at(spot, line, numeral.number, evidence)
  if is_convincing(reading) { rows.accept(spot, numeral.number, evidence) }
  reading
}

fn reading_at(spot: Spot, line: Int, number: Int?, evidence: Evidence) -> Reading {
  // A footnote sits against its word, so a space before the marker is part of it.
  var lead = spot.before
  if evidence.doubts.has(:detached) { _ = lead.next_back() }
  start = lead.size
  Reading { start, end: spot.end(), line, number, evidence }
}

fn group(readings: [Reading]) -> List<Place> {
  proved require every reading in readings {
    is_convincing(reading) and admits_if_illegible(reading)
  }

  proved require every index in 1..readings.size {
    readings[index - 1].start <= readings[index].start
  }

  claim are_sound(result)

  var places = List<Place>()
  for index, reading in readings {
    invariant if places.last() is some(last) {
      index > 0 and last.start <= readings[index - 1].start
    }

    if edit places.last() is some(place) and reading.start < place.end {
      place.end = max(place.end, reading.end)
      place.readings.push(reading)
    } else {
      places.push(Place { start: reading.start, end: reading.end, readings: [reading] })
    }
  }

  places
}

pub fn Place.holds(self, reading: Reading) -> Bool { @start <= reading.start < @end }
