import ./reasons { SharedWord, Sighting }

// Returns the credit for each function, given the scores of their own words.
fn credit(scores: [Int], callers: [List<Size>]) -> List<Int> {
  sighting = Sighting { written: "tax", place: :name, line: 1 }
  shared = SharedWord { word: "tax", sighting, function_count: 1 }
  var direct = List.filled(scores.size, List<Reason>())
  for at, points in scores {
    if points > 0 { direct[at].push(Reason { points, why: :word(shared) }) }
  }

  spread(direct, callers).map(links => total(links))
}

test "credit goes one call up and one call down" {
  expect credit([0, 0, 100, 0, 0], [[], [0], [1], [2], [3]]) == [0, 30, 0, 30, 0]
}

test "a helper's credit is divided among its callers" {
  expect credit([100, 0, 0, 0], [[1, 2, 3], [], [], []]) == [0, 10, 10, 10]
}

test "a helper that everything uses gains nothing from it" {
  var callers = List.filled(51, List<Size>())
  for caller in 1..51 { callers[0].push(caller) }
  expect credit(List.filled(51, 100), callers) == List.filled(51, 0)
}

test "a dispatcher keeps only its three strongest links" {
  expect credit([0, 10, 100, 20, 100, 100], [[], [0], [0], [0], [0], [0]])[0] == 90
}

test "two functions that call each other are one link, the stronger" {
  expect credit([100, 0, 0], [[1, 2], [0], []]) == [0, 30, 15]
}
