// The least cut that makes a pair fit. A cut goes to one diameter along the whole part, and leaves
// alone any place that has already worn past that diameter. It may land anywhere within its leeway
// of the size that it aims at. One that's too light for the tool to bite is deepened.
import json { Json }
import sql { Row }
import ./fit { Clearance, Depth, Leeway, Length, Profile, Settings, Shaft, Sleeve, Span, clears }

pub type Kind = shaft | sleeve
pub Kind is Json
pub Kind is Row

// `to_um` is the size to aim at, and `depth_um` is the most that this takes off the diameter
// anywhere. Aiming as far as `no_further_than_um` would also work.
pub data Cut { part: Kind, to_um: Length, no_further_than_um: Length, depth_um: Length }
pub Cut is Json

pub fn Cut.allows(self, diameter: Int) -> Bool {
  match @part {
    :shaft => @no_further_than_um <= diameter <= @to_um
    :sleeve => @to_um <= diameter <= @no_further_than_um
  }
}

// Takes a lighter cut on to `min_depth`, but stops at the end of its range, since any further would
// spoil the part or the fit.
fn Cut.deepened_to(self, min_depth: Depth) -> Cut {
  if @depth_um >= min_depth { return self }

  extra = min(min_depth - @depth_um, (@to_um - @no_further_than_um).abs())
  deeper = if @part == :shaft { -extra } else { extra }
  Cut { ..self, to_um: @to_um + deeper, depth_um: @depth_um + extra }
}

pub const max_cost = 2 * fit.max_length + 1
pub type Cost = Int where 0 <= it <= max_cost

// What cuts are compared by, which is their depth in half micrometers. One that couldn't reach
// `min_depth` counts as just over that, or the cuts that rub would be the first to be chosen.
pub fn Cut.cost(self, min_depth: Depth) -> Cost {
  claim if @depth_um >= min_depth {
    result == 2 * @depth_um
  } else {
    2 * min_depth < result < 2 * (min_depth + 1)
  }

  2 * max(@depth_um, min_depth) + Int(@depth_um < min_depth)
}

// The sizes that a cut may come out at. They leave no room to miss, so they aren't sizes to aim at.
data Landings { part: Kind, shallowest_um: Length, deepest_um: Length, least_depth_um: Length }

spec fn Landings.has(self, diameter: Int) -> Bool {
  match @part {
    :shaft => @deepest_um <= diameter <= @shallowest_um
    :sleeve => @shallowest_um <= diameter <= @deepest_um
  }
}

// The cut that's sure to land on one of these. Returns none if they're too close together.
fn Landings.cut(self, leeway: Leeway) -> Cut? {
  if (@shallowest_um - @deepest_um).abs() / 2 < leeway { return none }

  deeper = if @part == :shaft { -leeway } else { leeway }
  Cut {
    part: @part,
    to_um: @shallowest_um + deeper,
    no_further_than_um: @deepest_um - deeper,
    depth_um: @least_depth_um + leeway,
  }
}

// What a machinist is told to cut to, and how far they may miss it.
pub data Aim { to_um: Length, tolerance_um: Leeway }

pub fn largest(profile: Profile) -> Length {
  claim every span in profile { span.high <= result }
  claim any span in profile { span.high == result }

  (profile.max_by(span => span.high) else panic("a profile has a point")).high
}

pub fn smallest(profile: Profile) -> Length {
  claim every span in profile { span.low >= result }
  claim any span in profile { span.low == result }

  (profile.min_by(span => span.low) else panic("a profile has a point")).low
}

// ## What a cut must and mustn't do

// The cut removes some metal, and what's left is nowhere under the minimum diameter.
pub spec fn is_safe_to_turn(shaft: Shaft, diameter: Int) -> Bool {
  (any span in shaft.profile { span.high > diameter })
    and every span in shaft.profile { min(span.low, diameter) >= shaft.min_diameter }
}

// The cut removes some metal, and the wall that's left is nowhere under its minimum.
pub spec fn is_safe_to_bore(sleeve: Sleeve, bore: Int) -> Bool {
  (any span in sleeve.profile { span.low < bore }) and every span in sleeve.profile {
    sleeve.outer_diameter - max(span.high, bore) >= 2 * sleeve.min_wall
  }
}

pub spec fn clears_if_turned(shaft: [Span], sleeve: [Span], clearance: Clearance, to: Int) -> Bool {
  shaft.size == sleeve.size and every point in 0..shaft.size {
    sleeve[point].low - min(shaft[point].high, to) >= clearance.min_um
      and sleeve[point].high - min(shaft[point].low, to) <= clearance.max_um
  }
}

pub spec fn clears_if_bored(shaft: [Span], sleeve: [Span], clearance: Clearance, to: Int) -> Bool {
  shaft.size == sleeve.size and every point in 0..shaft.size {
    max(sleeve[point].low, to) - shaft[point].high >= clearance.min_um
      and max(sleeve[point].high, to) - shaft[point].low <= clearance.max_um
  }
}

pub type Refusal = past_minimum | removes_nothing

pub fn refusal_to_turn(shaft: Shaft, to: Length, leeway: Leeway) -> Refusal? {
  claim (result is none)
    == every landing in to - leeway..=to + leeway { is_safe_to_turn(shaft, landing) }

  if shaft.is_worn_out() or to - leeway < shaft.min_diameter { return :past_minimum }
  if to + leeway >= largest(shaft.profile) { :removes_nothing } else { none }
}

pub fn refusal_to_bore(sleeve: Sleeve, to: Length, leeway: Leeway) -> Refusal? {
  claim (result is none)
    == every landing in to - leeway..=to + leeway { is_safe_to_bore(sleeve, landing) }

  if sleeve.is_worn_out() or to + leeway > sleeve.max_bore() { return :past_minimum }
  if to - leeway <= smallest(sleeve.profile) { :removes_nothing } else { none }
}

// ## Finding the cut

// Returns none if the pair already fits, or if no safe turning would make it fit.
fn turning_landings(shaft: Shaft, sleeve: Profile, clearance: Clearance) -> Landings? {
  require shaft.profile.size == sleeve.size
  claim if result is some(landings) {
    landings.part == :shaft
      and landings.has(landings.shallowest_um)
      and landings.least_depth_um == largest(shaft.profile) - landings.shallowest_um
  }

  claim every diameter: Int {
    (result is some(landings) and landings.has(diameter))
      == (not clears(shaft.profile, sleeve, clearance)
        and is_safe_to_turn(shaft, diameter)
        and clears_if_turned(shaft.profile, sleeve, clearance, diameter))
  }

  if shaft.is_worn_out() { return none }

  thickest = largest(shaft.profile)
  var to: Int = thickest, furthest: Int = shaft.min_diameter
  for point, span in shaft.profile {
    // The range suits every point so far.
    invariant to <= thickest and furthest >= shaft.min_diameter and every at in 0..point {
      sleeve[at].low - min(shaft.profile[at].high, to) >= clearance.min_um
        and sleeve[at].high - min(shaft.profile[at].low, furthest) <= clearance.max_um
    }

    // Once an end of it has moved, some point rules out any size past that end.
    invariant to == thickest or any at in 0..point {
      to == sleeve[at].low - clearance.min_um and to < shaft.profile[at].high
    }

    invariant furthest == shaft.min_diameter
      or any at in 0..point { furthest == sleeve[at].high - clearance.max_um }

    bore = sleeve[point]
    if bore.high - span.low > clearance.max_um { return none }  // Cutting only loosens it more.
    if bore.low - span.high < clearance.min_um { to = min(to, bore.low - clearance.min_um) }
    furthest = max(furthest, bore.high - clearance.max_um)
  }

  if to == thickest or to < furthest { return none }
  Landings { part: :shaft, shallowest_um: to, deepest_um: furthest, least_depth_um: thickest - to }
}

// Returns none if the pair already fits, or if no safe boring would make it fit.
fn boring_landings(shaft: Profile, sleeve: Sleeve, clearance: Clearance) -> Landings? {
  require shaft.size == sleeve.profile.size
  claim if result is some(landings) {
    landings.part == :sleeve
      and landings.has(landings.shallowest_um)
      and landings.least_depth_um == landings.shallowest_um - smallest(sleeve.profile)
  }

  claim every diameter: Int {
    (result is some(landings) and landings.has(diameter))
      == (not clears(shaft, sleeve.profile, clearance)
        and is_safe_to_bore(sleeve, diameter)
        and clears_if_bored(shaft, sleeve.profile, clearance, diameter))
  }

  if sleeve.is_worn_out() { return none }

  narrowest = smallest(sleeve.profile)
  var to: Int = narrowest, furthest = sleeve.max_bore()
  for point, span in shaft {
    // These mirror the invariants in `turning_landings`.
    invariant to >= narrowest and furthest <= sleeve.max_bore() and every at in 0..point {
      max(sleeve.profile[at].low, to) - shaft[at].high >= clearance.min_um
        and max(sleeve.profile[at].high, furthest) - shaft[at].low <= clearance.max_um
    }

    invariant to == narrowest or any at in 0..point {
      to == shaft[at].high + clearance.min_um and to > sleeve.profile[at].low
    }

    invariant furthest == sleeve.max_bore()
      or any at in 0..point { furthest == shaft[at].low + clearance.max_um }

    bore = sleeve.profile[point]
    if bore.high - span.low > clearance.max_um { return none }  // Cutting only loosens it more.
    if bore.low - span.high < clearance.min_um { to = max(to, span.high + clearance.min_um) }
    furthest = min(furthest, span.low + clearance.max_um)
  }

  if to == narrowest or to > furthest { return none }
  Landings {
    part: :sleeve,
    shallowest_um: to,
    deepest_um: furthest,
    least_depth_um: to - narrowest,
  }
}

// The turning that a shaft needs before enough round, straight bores will fit it for a supplier to
// hit one. Returns none if enough already would, or if the shaft is worn out, and so is replaced.
pub fn turning_for_new_sleeve(shaft: Shaft, settings: Settings) -> Cut? {
  require settings.clearance.has_room_for(settings.tolerance)

  Settings { clearance, tolerance, min_depth_um } = settings
  (thinnest, thickest) = (smallest(shaft.profile), largest(shaft.profile))
  shallowest_um = thinnest + clearance.max_um - clearance.min_um - 2 * tolerance.purchase_um
  if shaft.is_worn_out() or shallowest_um >= thickest { return none }

  // The sleeve is bought to suit the cut, so only the shaft's minimum limits how far it's deepened.
  landings = Landings {
    part: :shaft,
    shallowest_um,
    deepest_um: shaft.min_diameter,
    least_depth_um: thickest - shallowest_um,
  }

  least = landings.cut(tolerance.cut_um) else panic("the clearance has room for both tolerances")
  cut = least.deepened_to(min_depth_um)

  // Aiming any further could leave the shaft thinner than its bores allow for.
  Cut { ..cut, no_further_than_um: min(cut.to_um, thinnest + tolerance.cut_um) }
}

// The sizes that this part of the pair could be cut to. Returns none if the pair already fits, or
// if no size would work wherever it landed.
pub fn least_cut(
  shaft: Shaft,
  sleeve: Sleeve,
  clearance: Clearance,
  part: Kind,
  leeway: Leeway,
) -> Cut? {
  require shaft.profile.size == sleeve.profile.size
  claim if result is some(cut) {
    cut.part == part
      and cut.allows(cut.to_um)
      and cut.depth_um == depth(shaft, sleeve, part, cut.to_um)
  }

  claim every to: Int {
    (result is some(cut) and cut.allows(to))
      == (not clears(shaft.profile, sleeve.profile, clearance)
        and cut_works(shaft, sleeve, clearance, part, to, leeway))
  }

  landings = try match part {
    :shaft => turning_landings(shaft, sleeve.profile, clearance)
    :sleeve => boring_landings(shaft.profile, sleeve, clearance)
  }

  landings.cut(leeway)
}

// What it takes to use two parts together.
pub type Remedy = as_is | cut(Cut)

// Returns none if either part is worn out, or if no cut of one part is sure to make them fit.
pub fn remedy(shaft: Shaft, sleeve: Sleeve, settings: Settings) -> Remedy? {
  require shaft.profile.size == sleeve.profile.size
  spec are_sound = not shaft.is_worn_out() and not sleeve.is_worn_out()
  spec is_fit = clears(shaft.profile, sleeve.profile, settings.clearance)
  spec leeway = settings.tolerance.cut_um

  claim (result is some(:as_is)) == (are_sound and is_fit)

  // Every diameter that a cut allows is safe, and makes the pair fit, wherever it lands.
  claim if result is some(:cut(cut)) {
    are_sound and cut.allows(cut.to_um) and every diameter: Int {
      if cut.allows(diameter) {
        cut_works(shaft, sleeve, settings.clearance, cut.part, diameter, leeway)
      }
    }
  }

  claim if result is some(:cut(cut)) { is_right_cut(shaft, sleeve, cut, settings) }

  // If any cut would work, one is found, and only the minimum depth makes it any deeper.
  claim every part: Kind, diameter: Int {
    if are_sound
        and not is_fit
        and cut_works(shaft, sleeve, settings.clearance, part, diameter, leeway) {
      result is some(:cut(cut))
        and cut.depth_um == depth(shaft, sleeve, cut.part, cut.to_um)
        and cut.depth_um <= max(depth(shaft, sleeve, part, diameter), settings.min_depth_um)
    }
  }

  Settings { clearance, tolerance, min_depth_um } = settings
  if shaft.is_worn_out() or sleeve.is_worn_out() { return none }
  if fit.fits(shaft.profile, sleeve.profile, clearance) { return :as_is }

  // A tie goes to the sleeve, which is the cheaper part to replace.
  boring = least_cut(shaft, sleeve, clearance, :sleeve, tolerance.cut_um)?.deepened_to(min_depth_um)
  turning = least_cut(shaft, sleeve, clearance, :shaft, tolerance.cut_um)?.deepened_to(min_depth_um)
    else return :cut(try boring)
  if boring is some(cut) and cut.cost(min_depth_um) <= turning.cost(min_depth_um) {
    return :cut(cut)
  }

  :cut(turning)
}

spec fn landing_works(
  shaft: Shaft,
  sleeve: Sleeve,
  clearance: Clearance,
  part: Kind,
  to: Int,
) -> Bool {
  match part {
    :shaft =>
      is_safe_to_turn(shaft, to) and clears_if_turned(shaft.profile, sleeve.profile, clearance, to)
    :sleeve =>
      is_safe_to_bore(sleeve, to) and clears_if_bored(shaft.profile, sleeve.profile, clearance, to)
  }
}

// Wherever the cut lands, it removes metal, passes no minimum and makes the pair fit.
pub spec fn cut_works(
  shaft: Shaft,
  sleeve: Sleeve,
  clearance: Clearance,
  part: Kind,
  to: Int,
  leeway: Leeway,
) -> Bool {
  every landing in to - leeway..=to + leeway {
    landing_works(shaft, sleeve, clearance, part, landing)
  }
}

// A real cut wanders, so each reading may land somewhere else. As long as they're all within the
// leeway, the part isn't spoiled: it isn't worn out, and the pair doesn't bind or rattle.
pub proof fn uneven_cut_spoils_nothing(
  shaft: Shaft,
  sleeve: Sleeve,
  clearance: Clearance,
  part: Kind,
  to: Int,
  leeway: Leeway,
  after: Profile,
) {
  require cut_works(shaft, sleeve, clearance, part, to, leeway), after.size == shaft.profile.size
  require every point, span in after {
    match part {
      :shaft => min(shaft.profile[point].low, to - leeway) <= span.low
        and span.high <= min(shaft.profile[point].high, to + leeway)
      :sleeve => point < sleeve.profile.size
        and max(sleeve.profile[point].low, to - leeway) <= span.low
        and span.high <= max(sleeve.profile[point].high, to + leeway)
    }
  }

  claim match part {
    :shaft => clears(after, sleeve.profile, clearance)
      and every span in after { span.low >= shaft.min_diameter }
    :sleeve => clears(shaft.profile, after, clearance)
      and every span in after { sleeve.outer_diameter - span.high >= 2 * sleeve.min_wall }
  }
}

// All that a machinist relies on in a cut that's proposed. It's needed, and both ends of its range
// work. If it's over the minimum depth, no cut of either part that works is shallower. If it's
// under, no deeper cut of its part works, and nor does one of the other that's just that minimum.
pub spec fn is_right_cut(shaft: Shaft, sleeve: Sleeve, cut: Cut, settings: Settings) -> Bool {
  (clearance, leeway, min_depth) =
    (settings.clearance, settings.tolerance.cut_um, settings.min_depth_um)
  not clears(shaft.profile, sleeve.profile, clearance)
    and cut_works(shaft, sleeve, clearance, cut.part, cut.to_um, leeway)
    and cut_works(shaft, sleeve, clearance, cut.part, cut.no_further_than_um, leeway)
    and cut.depth_um == depth(shaft, sleeve, cut.part, cut.to_um)
    and every part: Kind, to: Int {
      if cut_works(shaft, sleeve, clearance, part, to, leeway) {
        other = depth(shaft, sleeve, part, to)
        cut.depth_um <= max(other, min_depth)
          and if cut.depth_um < min_depth {
            if part == cut.part { other <= cut.depth_um } else { other != min_depth }
          }
      }
    }
}

spec fn depth(shaft: Shaft, sleeve: Sleeve, part: Kind, to: Int) -> Int {
  match part {
    :shaft => largest(shaft.profile) - to
    :sleeve => to - smallest(sleeve.profile)
  }
}
