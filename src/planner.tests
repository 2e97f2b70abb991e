import random
import ./buying
import ./model { Score }
import ./samples { shaft, sleeve, stock_of }

// These are round parts that were measured at one point.
fn paired(diameters: [Int], bores: [Int]) -> List<(Int, Int)> {
  stock = stock_of(diameters.map(it => shaft([[it]])), bores.map(it => sleeve([[it]])))
  choose(stock).pairs.map(pair => (diameters[pair.row], bores[pair.column]))
}

test "a shaft that fits two sleeves leaves the one that another shaft needs" {
  expect paired([500_000, 499_850], [500_420, 500_580]) == [(500_000, 500_580), (499_850, 500_420)]
}

test "of two sleeves that fit, the one that's nearer to another shaft is kept for it" {
  expect paired([500_000, 500_300], [500_600, 500_400]) == [(500_000, 500_400), (500_300, 500_600)]
}

test "an uncut pair isn't given up for two cut ones" {
  // Neither the second shaft nor the second sleeve has the metal to suit the other.
  stock = stock_of(
    [shaft([[500_000]]), shaft([[500_200]], min_diameter: 500_200)],
    [sleeve([[500_500]]), sleeve([[500_300]], max_bore: 500_400)],
  )

  expect stock.remedy(Pair { row: 0, column: 1 }) is some(:cut(_))
  expect stock.remedy(Pair { row: 1, column: 0 }) is some(:cut(_))
  expect choose(stock).pairs == [Pair { row: 0, column: 0 }]
}

// Many of these are worn out or uneven, so that it matters which parts are left over.
fn draw_shaft(edit rng: random.Rng, points: Int) -> model.Piece {
  piece = model.draw(edit rng, :shaft, points, wear: rng.below(6))
  if rng.below(4) > 0 { return piece }
  model.Piece { ..piece, limit: piece.readings[0][0] + 1 }
}

test "the plan is the best that the model finds, with its ties settled the same way" (seed: u64) {
  var rng = random.new(seed)
  for _ in 0..100 { check_drawn_job(edit rng) }
}

fn check_drawn_job(edit rng: random.Rng) {
  (points, settings) = (1 + rng.below(3), model.draw_settings(edit rng))
  shafts = List.filled_by(rng.below(6), _ => draw_shaft(edit rng, points))
  sleeves = List.filled_by(rng.below(6), _ => model.draw(edit rng, :sleeve, points))
  stock = stock_of(
    shafts.map(it => shaft(it.readings, it.limit)),
    sleeves.map(it => sleeve(it.readings, it.limit)),
    points,
    settings,
  )

  choice = choose(stock)
  var total: Score = (0, 0, 0, 0)
  for pair in choice.pairs {
    score: Score = match stock.remedy(pair) else panic("a chosen pair has a remedy") {
      :as_is => (1, 0, 0, 0)
      :cut(cut) => (0, 1, -model.cost(cut.depth_um, settings.min_depth_um), 0)
    }

    expect model.score(shafts[pair.row], sleeves[pair.column], settings) == score
    total = model.plus(total, score)
  }

  for shortage in buying.shortages(stock, choice) {
    piece = shafts[shortage.shaft]
    total = model.plus(total, match shortage.need {
      :shaft(_, spare) => model.score_if_kept(piece, sleeves[spare], settings)
        else panic("a kept sleeve suits a new shaft")
      else => model.score_alone(piece, settings)
    })
  }

  best = model.best_plan(shafts, sleeves, settings)
  expect total == best.score

  chosen = choice.pairs + choice.reuses
  for row, column in best.sleeves {
    expect chosen.first_where(pair => pair.row == row)?.column == column
  }
}
