import ./samples { shaft, sleeve, usual }

fn cutting(part: Kind, to_um: Length, no_further_than_um: Length, depth_um: Length) -> Remedy? {
  :cut(Cut { part, to_um, no_further_than_um, depth_um })
}

test "a pair that fits isn't cut, and one that's loose can't be saved" {
  expect remedy(shaft([[500_000]]), sleeve([[500_400]]), usual, 0) == :as_is
  expect remedy(shaft([[500_000]]), sleeve([[500_601]]), usual, 0) is none
}

test "the sleeve is widened when either cut would be as deep" {
  expect remedy(shaft([[500_000]]), sleeve([[500_370]]), usual, 0)
    == cutting(:sleeve, 500_400, 500_600, 30)
}

test "the shaft is thinned when that's the shallower cut" {
  // Only the first point binds, but boring it would take 130 from the second.
  expect remedy(shaft([[500_000], [499_850]]), sleeve([[500_370], [500_270]]), usual, 0)
    == cutting(:shaft, 499_970, 499_770, 30)
}

test "a cut may reach a part's minimum, and may not pass it" {
  thin_sleeve = sleeve([[500_370]], max_bore: 500_399)
  expect remedy(shaft([[500_000]]), sleeve([[500_370]], max_bore: 500_400), usual, 0)
    == cutting(:sleeve, 500_400, 500_400, 30)
  expect remedy(shaft([[500_000]], min_diameter: 499_970), thin_sleeve, usual, 0)
    == cutting(:shaft, 499_970, 499_970, 30)
  expect remedy(shaft([[500_000]], min_diameter: 499_971), thin_sleeve, usual, 0) is none
}

test "a pair that binds at one point and is loose at another can't be saved" {
  expect remedy(shaft([[500_000], [499_700]]), sleeve([[500_350], [500_350]]), usual, 0) is none
}

test "a part that's worn out isn't used, even if it fits" {
  expect remedy(shaft([[500_000]], min_diameter: 500_001), sleeve([[500_500]]), usual, 0) is none
  expect remedy(shaft([[500_000]]), sleeve([[500_500]], max_bore: 500_499), usual, 0) is none
}

test "a cut aims inside its range by its leeway, and isn't offered if that leaves no size" {
  (thick, narrow) = (shaft([[500_000]]), sleeve([[500_200]], max_bore: 500_439))
  expect remedy(thick, narrow, usual, 19) == cutting(:sleeve, 500_419, 500_420, 219)
  expect remedy(thick, narrow, usual, 20) == cutting(:shaft, 499_780, 499_620, 220)
  expect remedy(shaft([[500_000]], min_diameter: 499_760), narrow, usual, 20)
    == cutting(:shaft, 499_780, 499_780, 220)
  expect remedy(shaft([[500_000]], min_diameter: 499_761), narrow, usual, 20) is none
}

test "a pair at either end of its clearance fits, whatever the leeway" {
  expect remedy(shaft([[500_000]]), sleeve([[each(500_400, 500_600)]]), usual, 50) == :as_is
}
