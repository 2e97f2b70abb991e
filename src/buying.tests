import ./samples { shaft, sleeve, stock_of }

fn needs(shafts: [Shaft], sleeves: [Sleeve]) -> List<Need> {
  stock = stock_of(shafts, sleeves)
  shortages(stock, planner.choose(stock)).map(shortage => shortage.need)
}

fn sizes(min_um: Int, max_um: Int) -> Sizes { Sizes { min_um, max_um } }

test "nothing is bought for a paired shaft or a spare sleeve" {
  expect needs([shaft([[500_000]])], [sleeve([[500_500]]), sleeve([[505_000]])]).is_empty()
}

test "a leftover shaft needs a sleeve, with a bore that allows for its wear" {
  expect needs([shaft([[500_000, 499_950]])], [sleeve([[505_000]])])
    == [:sleeve(sizes(500_400, 500_550), none)]
}

test "a shaft is only turned first if no round bore would fit it" {
  expect needs([shaft([[500_200, 500_000]])], []) == [:sleeve(sizes(500_600, 500_600), none)]

  cut = Cut { part: :shaft, to_um: 500_200, no_further_than_um: 500_000, depth_um: 1 }
  expect needs([shaft([[500_201, 500_000]])], []) == [:sleeve(sizes(500_600, 500_600), cut)]
}

test "a worn-out shaft is replaced by one that suits a spare sleeve, while those last" {
  expect needs([shaft([[489_000]]), shaft([[489_000]])], [sleeve([[500_500, 500_520]])])
    == [:shaft(sizes(499_920, 500_100), 0), :shaft_and_sleeve]
}

test "a sleeve isn't kept if it's paired, worn out or too small for a sound shaft" {
  sleeves = [sleeve([[500_500]]), sleeve([[510_001]]), sleeve([[490_399]])]
  expect needs([shaft([[489_000]]), shaft([[500_000]])], sleeves) == [:shaft_and_sleeve]
}

test "the larger spare sleeve is kept for the shaft that needs it" {
  worn = [shaft([[489_000]]), shaft([[489_000]], min_diameter: 495_049)]
  expect needs(worn, [sleeve([[500_500]]), sleeve([[495_500]])])
    == [:shaft(sizes(494_900, 495_100), 1), :shaft(sizes(500_000, 500_100), 0)]
}
