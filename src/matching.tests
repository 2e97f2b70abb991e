import random

fn weigh(weights: [List<Weight>], pairs: [Pair]) -> Int {
  pairs.sum(pair => weights[pair.row][pair.column])
}

// Tries every way to pair the rows.
fn most_by_trial(weights: [List<Weight>], taken: [Int]) -> Int {
  row = weights.first() else return 0
  var most = most_by_trial(weights[1..], taken)
  for column, weight in row {
    if not taken.has(column) {
      most = max(most, weight + most_by_trial(weights[1..], copy taken + [column]))
    }
  }

  most
}

// Gives each row in turn the first column that still lets the pairs weigh the most.
fn earliest_by_trial(weights: [List<Weight>]) -> List<Pair> {
  var pairs = List<Pair>()
  for row, line in weights {
    taken: List<Int> = pairs.map(pair => pair.column)
    most = most_by_trial(weights[row..], taken)
    for column, weight in line {
      if weight == 0 or taken.has(column) { continue }
      if weight + most_by_trial(weights[row + 1..], copy taken + [column]) == most {
        pairs.push(Pair { row, column })
        break
      }
    }
  }

  pairs
}

test "an earlier row gives way when that makes room for a later one" {
  expect heaviest([[1, 1], [1, 0]], 2) == [Pair { row: 0, column: 1 }, Pair { row: 1, column: 0 }]
}

test "one heavy pair beats two light ones" {
  expect heaviest([[1, 0], [5, 1]], 2) == [Pair { row: 1, column: 0 }]
}

test "there may be no rows, no columns or no pairs" {
  expect heaviest([], 3).is_empty() and heaviest([[], []], 0).is_empty()
  expect heaviest([[0, 0]], 2).is_empty()
}

test "it finds what trying every matching finds" (seed: u64) {
  var rng = random.new(seed)
  (rows, columns, levels) = (rng.below(6), rng.below(6), 2 + rng.below(8))
  weights = List<List<Weight>>.filled_by(rows, _ => List.filled_by(columns, _ => rng.below(levels)))
  expect weigh(weights, heaviest(weights, columns)) == most_by_trial(weights, [])
}

test "a tie goes to the earliest columns, a row at a time" (seed: u64) {
  var rng = random.new(seed)
  for _ in 0..20 {
    // Few levels make many ties.
    (rows, columns, levels) = (rng.below(7), rng.below(7), 2 + rng.below(3))
    weights =
      List<List<Weight>>.filled_by(rows, _ => List.filled_by(columns, _ => rng.below(levels)))
    expect heaviest(weights, columns) == earliest_by_trial(weights)
  }
}

test "the check refuses a light matching, a shared column and prices that are too low" {
  weights: List<List<Weight>> = [[2, 1], [2, 0]]
  (best, light) =
    ([Pair { row: 0, column: 1 }, Pair { row: 1, column: 0 }], [Pair { row: 0, column: 0 }])
  expect is_justified(weights, best, Prices { rows: [1, 1], columns: [1, 0] })
  expect not is_justified(weights, light, Prices { rows: [1, 1], columns: [1, 0] })
  expect not is_justified(weights, light, Prices { rows: [0, 0], columns: [2, 0] })

  sharing = [Pair { row: 0, column: 0 }, Pair { row: 1, column: 0 }]
  expect not is_justified(weights, sharing, Prices { rows: [2, 2], columns: [0, 0] })
}
