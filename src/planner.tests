import random
import ./fit { Readings }
import ./samples { shaft, sleeve, usual }

// Round parts that were measured at one point.
fn stock_of(diameters: [Int], bores: [Int]) -> Stock {
  Stock {
    clearance: usual,
    points: 1,
    shafts: diameters.map(diameter => shaft([[diameter]])),
    sleeves: bores.map(bore => sleeve([[bore]])),
  }
}

fn paired(diameters: [Int], bores: [Int]) -> List<(Int, Int)> {
  best_pairs(stock_of(diameters, bores)).map(pair => (diameters[pair.row], bores[pair.column]))
}

test "a shaft that fits two sleeves leaves the one that another shaft needs" {
  expect paired([500_000, 499_850], [500_420, 500_580]) == [(500_000, 500_580), (499_850, 500_420)]
}

test "of two sleeves that fit, the one that's nearer to another shaft is kept for it" {
  expect paired([500_000, 500_300], [500_600, 500_400]) == [(500_000, 500_400), (500_300, 500_600)]
}

test "an uncut pair isn't given up for two cut ones" {
  // Neither the second shaft nor the second sleeve has the metal to suit the other.
  stock = Stock {
    clearance: usual,
    points: 1,
    shafts: [shaft([[500_000]]), shaft([[500_200]], min_diameter: 500_200)],
    sleeves: [sleeve([[500_500]]), sleeve([[500_300]], max_bore: 500_400)],
  }

  expect stock.remedy(Pair { row: 0, column: 1 }) is some(:cut(_))
  expect stock.remedy(Pair { row: 1, column: 0 }) is some(:cut(_))
  expect best_pairs(stock) == [Pair { row: 0, column: 0 }]
}

// ## A model, written from NOTES.md, which cuts each reading to every diameter in turn

data Measured { readings: Readings, limit: Int }

// Uncut pairs, cut pairs and minus the depth, so that the greatest is the best.
type Score = (Int, Int, Int)

fn model_fits(diameters: Readings, bores: Readings, turn_to: Int, bore_to: Int) -> Bool {
  for point, around in diameters {
    for diameter in around {
      if bores[point].any(bore => not 3 <= max(bore, bore_to) - min(diameter, turn_to) <= 7) {
        return false
      }
    }
  }

  true
}

fn model_pair(journal: Measured, bush: Measured) -> Score? {
  (diameters, bores) =
    (journal.readings.flat_map(it => copy it), bush.readings.flat_map(it => copy it))
  if diameters.any(it => it < journal.limit) or bores.any(it => it > bush.limit) { return none }

  (top, bottom) = (try diameters.max(), try bores.min())
  for depth in 0..50 {
    can_turn =
      top - depth >= journal.limit and model_fits(journal.readings, bush.readings, top - depth, 0)
    can_bore = bottom + depth <= bush.limit
      and model_fits(journal.readings, bush.readings, top, bottom + depth)
    if can_turn or can_bore {
      return if depth == 0 { (1, 0, 0) } else { (0, 1, -depth) }
    }
  }

  none
}

fn plus(a: Score, b: Score) -> Score { (a.0 + b.0, a.1 + b.1, a.2 + b.2) }

fn model_best(shafts: [Measured], sleeves: [Measured]) -> Score {
  first = shafts.first() else return (0, 0, 0)
  var best = model_best(shafts[1..], sleeves)
  for at, bush in sleeves {
    score = model_pair(first, bush) else continue
    total = plus(score, model_best(shafts[1..], copy sleeves[..at] + sleeves[at + 1..]))
    if total > best { best = total }
  }

  best
}

fn draw(edit rng: random.Rng, points: Int, least: Int, least_limit: Int) -> Measured {
  size = least + rng.below(10)
  Measured {
    readings: List.filled_by(
      points,
      _ => List.filled_by(1 + rng.below(2), _ => size + rng.below(3)),
    ),
    limit: least_limit + rng.below(14),
  }
}

test "the plan is as good as the best that the model finds" (seed: u64) {
  var rng = random.new(seed)
  points = 1 + rng.below(3)
  shafts = List.filled_by(rng.below(6), _ => draw(edit rng, points, 100, 90))
  sleeves = List.filled_by(rng.below(6), _ => draw(edit rng, points, 102, 108))
  stock = Stock {
    clearance: Clearance { min_um: 3, max_um: 7 },
    points,
    shafts: shafts.map(it => shaft(it.readings, it.limit)),
    sleeves: sleeves.map(it => sleeve(it.readings, it.limit)),
  }

  var total: Score = (0, 0, 0)
  for pair in best_pairs(stock) {
    score: Score = match stock.remedy(pair) else panic("a chosen pair has a remedy") {
      :as_is => (1, 0, 0)
      :cut(cut) => (0, 1, -cut.depth_um)
    }

    expect model_pair(shafts[pair.row], sleeves[pair.column]) == score
    total = plus(total, score)
  }

  expect total == model_best(shafts, sleeves)
}
