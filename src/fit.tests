import ./samples { shaft, sleeve, usual }

fn readings_fit(diameters: Readings, bores: Readings) -> Bool {
  fits(profile_of(diameters), profile_of(bores), usual)
}

test "both ends of the clearance fit, and a micrometer past either doesn't" {
  expect readings_fit([[500_000]], [[500_400]]) and readings_fit([[500_000]], [[500_600]])
  expect not readings_fit([[500_000]], [[500_399]]) and not readings_fit([[500_000]], [[500_601]])
}

test "one bad point spoils a fit" {
  expect not readings_fit([[500_000], [500_000], [500_101]], [[500_500], [500_500], [500_500]])
}

test "a tapered shaft fits a sleeve with the same taper, but only one way round" {
  expect readings_fit([[500_000], [499_700]], [[500_500], [500_200]])
  expect not readings_fit([[500_000], [499_700]], [[500_200], [500_500]])
}

test "two oval parts don't fit, even if they would while the shaft stood still" {
  expect not readings_fit([[500_000, 500_150]], [[500_500, 500_650]])
  expect gaps_between(profile_of([[500_000, 500_150]]), profile_of([[500_650, 500_500]]))
    == Gaps { tightest_um: 350, loosest_um: 650 }
}

test "a part at its minimum isn't worn out, and one past it anywhere is" {
  expect not shaft([[490_000]]).is_worn_out()
  expect shaft([[500_000], [490_000, 489_999]]).is_worn_out()
  expect not sleeve([[510_000]]).is_worn_out()
  expect sleeve([[500_000], [510_001, 500_000]]).is_worn_out()
}
