// Parts and settings for the tests of the rules.
import ./fit { Clearance, Depth, Leeway, PointCount, Readings, Settings, Shaft, Sleeve, Tolerance }
import ./planner { Stock }

pub const usual = Clearance { min_um: 400, max_um: 600 }

// The usual clearance, with no tolerance or minimum depth unless they're given.
pub fn settings(cut_um: Leeway = 0, min_depth_um: Depth = 0) -> Settings {
  Settings { clearance: usual, tolerance: Tolerance { cut_um, purchase_um: 0 }, min_depth_um }
}

pub fn shaft(readings: Readings, min_diameter: Int = 490_000) -> Shaft {
  Shaft { profile: fit.profile_of(readings), min_diameter }
}

pub fn sleeve(readings: Readings, max_bore: Int = 510_000) -> Sleeve {
  Sleeve { profile: fit.profile_of(readings), outer_diameter: max_bore + 80_000, min_wall: 40_000 }
}

pub fn stock_of(
  shafts: [Shaft],
  sleeves: [Sleeve],
  points: PointCount = 1,
  given: Settings = settings(),
) -> Stock {
  Stock { settings: given, points, shafts: copy shafts, sleeves: copy sleeves }
}
