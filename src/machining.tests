import ./samples { settings, shaft, sleeve }

fn cutting(part: Kind, to_um: Length, no_further_than_um: Length, depth_um: Length) -> Remedy? {
  :cut(Cut { part, to_um, no_further_than_um, depth_um })
}

test "a pair that fits isn't cut, and one that's loose can't be saved" {
  expect remedy(shaft([[500_000]]), sleeve([[500_400]]), settings()) == :as_is
  expect remedy(shaft([[500_000]]), sleeve([[500_601]]), settings()) is none
}

test "the sleeve is widened when either cut would be as deep" {
  expect remedy(shaft([[500_000]]), sleeve([[500_370]]), settings())
    == cutting(:sleeve, 500_400, 500_600, 30)
}

test "the shaft is thinned when that's the shallower cut" {
  // Only the first point binds, but boring it would take 130 from the second.
  expect remedy(shaft([[500_000], [499_850]]), sleeve([[500_370], [500_270]]), settings())
    == cutting(:shaft, 499_970, 499_770, 30)
}

test "a cut may reach a part's minimum, and may not pass it" {
  thin_sleeve = sleeve([[500_370]], max_bore: 500_399)
  expect remedy(shaft([[500_000]]), sleeve([[500_370]], max_bore: 500_400), settings())
    == cutting(:sleeve, 500_400, 500_400, 30)
  expect remedy(shaft([[500_000]], min_diameter: 499_970), thin_sleeve, settings())
    == cutting(:shaft, 499_970, 499_970, 30)
  expect remedy(shaft([[500_000]], min_diameter: 499_971), thin_sleeve, settings()) is none
}

test "a pair that binds at one point and is loose at another can't be saved" {
  expect remedy(shaft([[500_000], [499_700]]), sleeve([[500_350], [500_350]]), settings()) is none
}

test "a part that's worn out isn't used, even if it fits" {
  expect remedy(shaft([[500_000]], min_diameter: 500_001), sleeve([[500_500]]), settings()) is none
  expect remedy(shaft([[500_000]]), sleeve([[500_500]], max_bore: 500_499), settings()) is none
}

test "a cut aims inside its range by its leeway, and isn't offered if that leaves no size" {
  (thick, narrow) = (shaft([[500_000]]), sleeve([[500_200]], max_bore: 500_439))
  expect remedy(thick, narrow, settings(19)) == cutting(:sleeve, 500_419, 500_420, 219)
  expect remedy(thick, narrow, settings(20)) == cutting(:shaft, 499_780, 499_620, 220)
  expect remedy(shaft([[500_000]], min_diameter: 499_760), narrow, settings(20))
    == cutting(:shaft, 499_780, 499_780, 220)
  expect remedy(shaft([[500_000]], min_diameter: 499_761), narrow, settings(20)) is none
}

test "a pair at either end of its clearance fits, whatever the leeway" {
  expect remedy(shaft([[500_000]]), sleeve([[each(500_400, 500_600)]]), settings(50)) == :as_is
}

// ## With a minimum depth

test "a light cut stops short of the minimum depth where the pair would be too loose" {
  (thick, narrow) = (shaft([[500_000]]), sleeve([[500_390]]))
  expect remedy(thick, narrow, settings(20, 190)) == cutting(:sleeve, 500_580, 500_580, 190)
  expect remedy(thick, narrow, settings(20, each(191, 5_000_000)))
    == cutting(:sleeve, 500_580, 500_580, 190)
}

test "a light cut stops short of the minimum depth at its part's own minimum" {
  spent = shaft([[500_000]], min_diameter: 500_000)
  expect remedy(spent, sleeve([[500_390]], max_bore: 500_509), settings(20, 100))
    == cutting(:sleeve, 500_489, 500_489, 99)

  thin = sleeve([[500_390]], max_bore: 500_390)
  expect remedy(shaft([[500_000]], min_diameter: 499_881), thin, settings(20, 100))
    == cutting(:shaft, 499_901, 499_901, 99)
}

test "if only one part can be cut to just the minimum depth, it's the one that's cut" {
  expect remedy(shaft([[500_000]]), sleeve([[500_390]], max_bore: 500_509), settings(20, 100))
    == cutting(:shaft, 499_900, 499_810, 100)
  expect remedy(shaft([[500_000]], min_diameter: 499_881), sleeve([[500_390]]), settings(20, 100))
    == cutting(:sleeve, 500_490, 500_580, 100)
}

test "a cut that stays light doesn't give way to one that's over the minimum depth" {
  // The shaft can be turned 80 deep at most, and the least boring is 101.
  tapered = shaft([[500_000], [499_900]], min_diameter: 499_900)
  narrow = sleeve([[500_390], [500_319]])
  expect remedy(tapered, narrow, settings(20)) == cutting(:shaft, 499_970, 499_920, 30)
  expect remedy(tapered, narrow, settings(20, 100)) == cutting(:shaft, 499_920, 499_920, 80)
  expect remedy(tapered, narrow, settings(20, 101)) == cutting(:sleeve, 500_420, 500_480, 101)
}
