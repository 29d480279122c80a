// Picks the best increasing sequence of markers for a page's notes. It knows nothing about text:
// `weights[note][place]` says how well a place in the text suits a note, and 0 means not at all.

pub type Weight = Int where 0 <= it <= 100

// Whether `chosen` gives the notes places in reading order, all of them below `end`.
pub spec fn is_increasing(chosen: [Size?], end: Int) -> Bool {
  every later in 0..chosen.size {
    if chosen[later] is some(b) {
      b < end and every earlier in 0..later {
        if chosen[earlier] is some(a) { a < b }
      }
    }
  }
}

// What the first `count` notes get from the places that `chosen` gives them.
pub spec fn total(weights: [List<Weight>], chosen: [Size?], count: Int) -> Int {
  if not (0 < count <= min(weights.size, chosen.size)) { return 0 }
  earlier = total(weights, chosen, count - 1)
  place = chosen[count - 1] else return earlier
  earlier + (weights[count - 1].get(place) else 0)
}

// The most that the notes from `note` on can get from the places from `place` on.
spec fn most(weights: [List<Weight>], note: Int, place: Int) -> Int {
  claim result >= 0
  decreases (weights.size - note, (weights.get(note)?.size else 0) - place)

  if not (0 <= note < weights.size and 0 <= place < weights[note].size) { return 0 }
  skipping = max(most(weights, note + 1, place), most(weights, note, place + 1))
  max(skipping, weights[note][place] + most(weights, note + 1, place + 1))
}

// Returns the place for each note, or none for a note that's better left without one. Of equally
// good sequences, it takes the one that gives the earliest notes the earliest places.
pub fn best(weights: [List<Weight>], place_count: Size) -> List<Size?> {
  require every row in weights { row.size == place_count }
  claim result.size == weights.size and is_increasing(result, place_count)
  claim every note in 0..result.size {
    if result[note] is some(place) { weights[note][place] > 0 }
  }

  claim total(weights, result, weights.size) == most(weights, 0, 0)

  totals = best_totals(weights, place_count)
  var chosen = List<Size?>(), free: Size = 0
  for note, row in weights {
    invariant chosen.size == note and free <= place_count and is_increasing(chosen, free)
    invariant total(weights, chosen, note) + most(weights, note, free) == most(weights, 0, 0)

    place = first_place(row, totals[note + 1], free, totals[note][free])
    proof if place is none { can_skip(weights, place_count, note, free) }
    chosen.push(place)
    if place is some(taken) { free = taken + 1 }
  }

  chosen
}

// Returns, for each note and in order, the places that it has in any sequence that weighs no more
// than `margin` less than the best.
pub fn close_places(weights: [List<Weight>], place_count: Size, margin: Int) -> List<List<Size>> {
  require every row in weights { row.size == place_count }
  claim result.size == weights.size

  later = best_totals(weights, place_count)
  earlier = best_totals(weights.reversed().map(row => row.reversed()), place_count)
  List.filled_by(weights.size, note => {
    var places = List<Size>()
    for place, weight in weights[note] {
      around = earlier[weights.size - note][place_count - place] + later[note + 1][place + 1]
      if weight > 0 and weight + around >= later[0][0] - margin { places.push(place) }
    }

    places
  })
}

// Returns the first place from `free` on that lets this note and the later ones reach `goal`.
fn first_place(row: [Weight], later: [Int], free: Size, goal: Int) -> Size? {
  require later.size == row.size + 1
  claim match result {
    some(place) =>
      free <= place < row.size and row[place] > 0 and row[place] + later[place + 1] == goal
    none => every place in free..row.size {
      row[place] == 0 or row[place] + later[place + 1] != goal
    }
  }

  for place in free..row.size {
    if row[place] > 0 and row[place] + later[place + 1] == goal { return place }
  }

  none
}

spec fn is_row_of_totals(
  totals: [Int],
  weights: [List<Weight>],
  note: Int,
  place_count: Int,
) -> Bool {
  totals.size == place_count + 1
    and every place in 0..totals.size { totals[place] == most(weights, note, place) }
}

// Tabulates `most` for every note and place.
fn best_totals(weights: [List<Weight>], place_count: Size) -> List<List<Int>> {
  require every row in weights { row.size == place_count }
  claim result.size == weights.size + 1
  claim every note in 0..result.size { is_row_of_totals(result[note], weights, note, place_count) }

  var totals = List.filled(weights.size + 1, List.filled(place_count + 1, 0))
  for note in reverse 0..weights.size { totals[note] = add_note(weights, note, totals[note + 1]) }

  totals
}

// Works out a note's row of totals from the row for the notes after it.
fn add_note(weights: [List<Weight>], note: Size, later: [Int]) -> List<Int> {
  proved require note < weights.size
    and is_row_of_totals(later, weights, note + 1, weights[note].size)
  claim is_row_of_totals(result, weights, note, weights[note].size)

  row = weights[note]
  var totals = List.filled(row.size + 1, 0)
  for place in reverse 0..row.size {
    totals[place] = max(max(later[place], totals[place + 1]), row[place] + later[place + 1])
  }

  totals
}

// No increasing sequence weighs more than the one that `best` picks.
pub proof fn best_is_unbeaten(weights: [List<Weight>], place_count: Size, other: [Size?]) {
  require every row in weights { row.size == place_count }
  require other.size == weights.size and is_increasing(other, place_count)
  claim total(weights, other, weights.size)
    <= total(weights, best(weights, place_count), weights.size)

  bounded_by_most(weights, place_count, other, weights.size, place_count)
}

proof fn bounded_by_most(
  weights: [List<Weight>],
  place_count: Size,
  other: [Size?],
  count: Int,
  end: Int,
) {
  require every row in weights { row.size == place_count }
  require other.size == weights.size and is_increasing(other, place_count)
  require 0 <= count <= other.size and 0 <= end <= place_count
  require every note in 0..count {
    if other[note] is some(place) { place < end }
  }

  claim total(weights, other, count) + most(weights, count, end) <= most(weights, 0, 0)
  decreases count

  if count == 0 {
    fewer_places(weights, place_count, 0, 0, end)
  } else if other[count - 1] is some(place) {
    bounded_by_most(weights, place_count, other, count - 1, place)
    fewer_places(weights, place_count, count, place + 1, end)
  } else {
    bounded_by_most(weights, place_count, other, count - 1, end)
  }
}

// Fewer places never give more.
proof fn fewer_places(weights: [List<Weight>], place_count: Size, note: Int, low: Int, high: Int) {
  require every row in weights { row.size == place_count }
  require 0 <= low <= high
  claim most(weights, note, high) <= most(weights, note, low)
  decreases high - low

  if low < high { fewer_places(weights, place_count, note, low + 1, high) }
}

// If no place lets a note reach the most, the later notes reach it without that one.
proof fn can_skip(weights: [List<Weight>], place_count: Size, note: Int, free: Int) {
  require every row in weights { row.size == place_count }
  require 0 <= note < weights.size and 0 <= free <= place_count
  require every place in free..place_count {
    weights[note][place] == 0
      or weights[note][place] + most(weights, note + 1, place + 1) != most(weights, note, free)
  }

  claim most(weights, note, free) == most(weights, note + 1, free)
  decreases place_count - free

  if free < place_count {
    if most(weights, note, free + 1) == most(weights, note, free) {
      can_skip(weights, place_count, note, free + 1)
    }
  }
}
