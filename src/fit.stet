// Parts as they were measured, and whether two of them fit. Every length is in whole micrometers.
import json { Json }
import sql { Row }

pub const max_length = 5_000_000  // Five meters, which is far more than any mill's bearing.
pub const max_points = 20

pub type Length = Int where 1 <= it <= max_length
pub type Depth = Int where 0 <= it <= max_length
pub type PointCount = Int where 1 <= it <= max_points

// The range allowed for a sleeve's bore minus its shaft's diameter, including both ends.
pub data Clearance { min_um: Length, max_um: Length } where min_um <= max_um
pub Clearance is Json

pub Clearance is Row {
  min_um as "min_clearance_um"
  max_um as "max_clearance_um"
}

// How far a size may be missed, on either side.
pub type Leeway = Int where it >= 0

// The leeway that a job gives the lathe, and the supplier of a new part.
pub data Tolerance { cut_um: Leeway, purchase_um: Leeway }
pub Tolerance is Json

pub Tolerance is Row {
  cut_um as "cut_tolerance_um"
  purchase_um as "purchase_tolerance_um"
}

pub const exact = Tolerance { cut_um: 0, purchase_um: 0 }

// All that an engineer sets for a job.
pub data Settings is Json, Row {
  clearance: Clearance,
  tolerance: Tolerance,
  min_depth_um: Depth,  // On a lighter cut, the tool rubs instead of cutting.
}

// A quarter each leaves room for a turned shaft and its new sleeve both to miss, either way.
pub fn Clearance.has_room_for(self, tolerance: Tolerance) -> Bool {
  claim result
    == (4 * tolerance.cut_um <= @max_um - @min_um
      and 4 * tolerance.purchase_um <= @max_um - @min_um)

  max(tolerance.cut_um, tolerance.purchase_um) <= (@max_um - @min_um) / 4
}

// The smallest and largest diameter at one point. They differ where a part has worn oval.
pub data Span { low: Length, high: Length } where low <= high

// A span for each point along a part.
pub type Profile = List<Span> where 1 <= it.size <= max_points

pub data Shaft { profile: Profile, min_diameter: Length }
pub data Sleeve { profile: Profile, outer_diameter: Length, min_wall: Length }

// The diameters that were read around a part at one point.
pub type PointReadings = List<Length> where 1 <= it.size <= 12
pub type Readings = List<PointReadings> where 1 <= it.size <= max_points

pub fn profile_of(readings: Readings) -> Profile {
  claim result.size == readings.size
  claim every point, span in result { is_span_of(span, readings[point]) }

  readings.map(around => span_of(around))
}

fn span_of(around: PointReadings) -> Span {
  claim is_span_of(result, around)

  Span {
    low: around.min() else panic("a point has a reading"),
    high: around.max() else panic("a point has a reading"),
  }
}

pub spec fn is_span_of(span: Span, around: [Length]) -> Bool {
  around.has(span.low)
    and around.has(span.high)
    and every reading in around { span.low <= reading <= span.high }
}

pub fn Shaft.is_worn_out(self) -> Bool {
  claim result == any span in @profile { span.low < @min_diameter }

  @profile.any(span => span.low < @min_diameter)
}

// The widest bore that leaves the minimum wall on both sides.
pub fn Sleeve.max_bore(self) -> Int { @outer_diameter - 2 * @min_wall }

pub fn Sleeve.is_worn_out(self) -> Bool {
  claim result == any span in @profile { @outer_diameter - span.high < 2 * @min_wall }

  @profile.any(span => span.high > @max_bore())
}

// The narrowest and widest gap anywhere in a pair. A negative gap means that it won't go together.
pub data Gaps { tightest_um: Int, loosest_um: Int }
pub Gaps is Json

// The shaft turns, so at each point its thickest side passes the sleeve's narrowest, and its
// thinnest side passes the widest.
pub fn gaps_between(shaft: Profile, sleeve: Profile) -> Gaps {
  require shaft.size == sleeve.size
  claim every point in 0..shaft.size {
    result.tightest_um <= sleeve[point].low - shaft[point].high
      and sleeve[point].high - shaft[point].low <= result.loosest_um
  }

  claim any point in 0..shaft.size { result.tightest_um == sleeve[point].low - shaft[point].high }
  claim any point in 0..shaft.size { result.loosest_um == sleeve[point].high - shaft[point].low }

  var tightest_um = sleeve[0].low - shaft[0].high, loosest_um = sleeve[0].high - shaft[0].low
  for point in 1..shaft.size {
    tightest_um = min(tightest_um, sleeve[point].low - shaft[point].high)
    loosest_um = max(loosest_um, sleeve[point].high - shaft[point].low)
  }

  Gaps { tightest_um, loosest_um }
}

pub spec fn clears(shaft: [Span], sleeve: [Span], clearance: Clearance) -> Bool {
  shaft.size == sleeve.size and every point in 0..shaft.size {
    sleeve[point].low - shaft[point].high >= clearance.min_um
      and sleeve[point].high - shaft[point].low <= clearance.max_um
  }
}

pub fn fits(shaft: Profile, sleeve: Profile, clearance: Clearance) -> Bool {
  require shaft.size == sleeve.size
  claim result == clears(shaft, sleeve, clearance)

  gaps = gaps_between(shaft, sleeve)
  clearance.min_um <= gaps.tightest_um and gaps.loosest_um <= clearance.max_um
}

// In terms of what the machinist wrote down: a pair fits exactly when no reading of the shaft would
// bind or rattle against any reading of the sleeve at the same point.
pub proof fn fit_covers_every_reading(shaft: Readings, sleeve: Readings, clearance: Clearance) {
  require shaft.size == sleeve.size
  claim fits(profile_of(shaft), profile_of(sleeve), clearance) == every point in 0..shaft.size {
    every diameter in shaft[point] {
      every bore in sleeve[point] { clearance.min_um <= bore - diameter <= clearance.max_um }
    }
  }
}
