// Picks the best increasing sequence of markers for a page's notes. It knows nothing about text:
// `weights[note][place]` says how well a place in the text suits a note, and 0 means not at all.

pub type Weight = Int where 0 <= it <= 100

// Returns the place for each note, or none for a note that's better left without one. Of equally
// good sequences, it takes the one that gives the earliest notes the earliest places.
pub fn best(weights: [List<Weight>], place_count: Size) -> List<Size?> {
  require every row in weights { row.size == place_count }

  totals = best_totals(weights, place_count)
  var chosen = List<Size?>(), free: Size = 0
  for note, row in weights {
    place = first_place(row, totals[note + 1], free, totals[note][free])
    chosen.push(place)
    if place is some(taken) { free = taken + 1 }
  }

  chosen
}

// Returns the first place from `free` on that lets this note and the later ones reach `goal`.
fn first_place(row: [Weight], later: [Int], free: Size, goal: Int) -> Size? {
  for place in free..row.size {
    if row[place] > 0 and row[place] + later[place + 1] == goal { return place }
  }

  none
}

// `result[note][place]` is the most that the notes from `note` on can get from the places from
// `place` on.
fn best_totals(weights: [List<Weight>], place_count: Size) -> List<List<Int>> {
  var totals = List.filled(weights.size + 1, List.filled(place_count + 1, 0))
  for note in reverse 0..weights.size { totals[note] = add_note(weights[note], totals[note + 1]) }

  totals
}

// Works out a note's row of totals from the row for the notes after it.
fn add_note(row: [Weight], later: [Int]) -> List<Int> {
  var totals = copy later
  for place in reverse 0..row.size {
    totals[place] = max(max(later[place], totals[place + 1]), row[place] + later[place + 1])
  }

  totals
}
