test "takes each note's place when they're in order" {
  expect best([[9, 0, 0], [0, 0, 9]], 3) == [0, 2]
}

test "skips a note whose marker is missing" {
  expect best([[9, 0], [0, 0], [0, 9]], 2) == [0, none, 1]
}

test "passes over a better place that's out of order" {
  expect best([[5, 0, 9], [0, 9, 0]], 3) == [0, 1]
}

test "one strong marker beats two weak ones that cross it" {
  expect best([[0, 2, 0], [0, 0, 2], [9, 0, 0]], 3) == [none, none, 0]
}

test "a tie goes to the earlier note and the earlier place" {
  expect best([[5], [5]], 1) == [0, none]
  expect best([[5, 5]], 2) == [0]
}

test "no notes, or no places" {
  expect best([], 3).is_empty()
  expect best([[], []], 0) == [none, none]
}

type Small = Int where 0 <= it <= 3

// Tries every increasing sequence.
fn most_by_search(weights: [List<Weight>], free: Int) -> Int {
  if weights.is_empty() { return 0 }
  var most = most_by_search(weights[1..], free)
  for place in free..weights[0].size {
    most = max(most, weights[0][place] + most_by_search(weights[1..], place + 1))
  }

  most
}

test "no other increasing sequence is better" (grid: [[Small; 5]; 4]) {
  weights = grid.map(row => List<Weight>.filled_by(5, place => row[place]))
  var total = 0, free = 0
  for note, choice in best(weights, 5) {
    place = choice else continue
    expect place >= free and weights[note][place] > 0
    total += weights[note][place]
    free = place + 1
  }

  expect total == most_by_search(weights, 0)
}

test "the close places are those of the sequences near the best" (
  grid: [[Small; 5]; 4],
  margin: Small,
) {
  weights = grid.map(row => List<Weight>.filled_by(5, place => row[place]))
  close = close_places(weights, 5, margin)
  for note, row in weights {
    for place, weight in row {
      earlier = weights[..note].map(each => copy each[..place])
      most = most_by_search(earlier, 0) + weight + most_by_search(weights[note + 1..], place + 1)
      expect close[note].has(place) == (weight > 0 and most >= most_by_search(weights, 0) - margin)
    }
  }
}
