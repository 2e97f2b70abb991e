// Checks a plan against the model. It reads the plan's JSON into types of its own, as a client
// would.
import json { Json }
import ./fit { Clearance, Gaps, Settings, Tolerance }
import ./machining { Cut }
import ./model { Piece, Score }
import ./parts { State }

// A part of a job, with its latest readings.
pub data Entry {
  id: Int,
  tag: Text,
  piece: Piece,
  state: State = :measured,
  pairing_id: Int? = none,
}

pub data Name { id: Int, tag: Text }
pub Name is Json

pub fn Entry.name(self) -> Name { Name { id: @id, tag: @tag } }

data Plan is Json {
  clearance: Clearance,
  tolerance: Tolerance,
  min_depth_um: Int,
  pairings: List<Held>,
  fits: List<Fit>,
  near_misses: List<NearMiss>,
  purchases: List<Purchase>,
  spare_sleeves: List<Name>,
  worn_out: List<Name>,
  waiting: List<Name>,
  before_buying: List<Task>,
}

data Held { id: Int, shaft: Name, sleeve: Name }
data Fit { shaft: Name, sleeve: Name, gaps: Gaps }
data Task { part: Name, step: Text }
data NearMiss { shaft: Name, sleeve: Name, cut: Cut }

type Purchase = sleeve(SleevePurchase) | shaft(ShaftPurchase) | shaft_and_sleeve(SetPurchase)
Purchase is Json { tag = :member("buy") }

data Sizes { min_um: Int, max_um: Int }
data SleevePurchase { for_shaft: Name, bore: Sizes, turn_first: Cut? }
data ShaftPurchase { replaces: Name, for_sleeve: Name, diameter: Sizes }
data SetPurchase { replaces: Name, min_diameter_um: Int }

// The parts that the plan has yet to place. Each can only be taken once, and only by its own name.
data Unplaced { entries: List<Entry> }

fn Unplaced.place(edit self, name: Name, kind: machining.Kind, pairing_id: Int? = none) -> Entry {
  at = @entries.find_where(entry => entry.name() == name)
    else panic("{name} is in the plan twice, or isn't in the job")
  entry = @entries.remove(at)
  expect entry.piece.kind == kind and entry.pairing_id == pairing_id
  entry
}

fn Unplaced.use(edit self, name: Name, kind: machining.Kind) -> Piece {
  entry = @place(name, kind)
  expect entry.state == :measured
  entry.piece
}

pub fn check_plan(body: Str, entries: [Entry], settings: Settings) {
  plan = json.decode<Plan>(body)
  unheld = entries.filter(entry => entry.pairing_id is none)
  free = unheld.filter(entry => entry.state == :measured)
  Settings { clearance, tolerance, min_depth_um } = settings
  expect plan.clearance == clearance and plan.tolerance == tolerance
  expect plan.min_depth_um == min_depth_um
  expect plan.waiting == unheld.filter(entry => entry.state != :measured).map(entry => entry.name())
  expect plan.worn_out
    == free.filter(entry => not entry.piece.is_sound()).map(entry => entry.name())

  var left = Unplaced { entries: copy entries }
  for held in plan.pairings {
    _ = [left.place(held.shaft, :shaft, held.id), left.place(held.sleeve, :sleeve, held.id)]
  }

  for pair in plan.fits {
    (shaft, sleeve) = (left.use(pair.shaft, :shaft), left.use(pair.sleeve, :sleeve))
    expect model.fits(shaft, sleeve, clearance) and pair.gaps == model.gaps(shaft, sleeve)
  }

  for pair in plan.near_misses {
    check_cut(pair.cut, left.use(pair.shaft, :shaft), left.use(pair.sleeve, :sleeve), settings)
  }

  for purchase in plan.purchases { check_purchase(purchase, edit left, settings) }

  // No sleeve is bought for a new shaft while a spare would suit it.
  for name in plan.spare_sleeves {
    spare = left.use(name, :sleeve)
    expect spare.is_sound() and plan.purchases.all(purchase => {
      not (purchase is :shaft_and_sleeve(new)
        and model.are_enough(model.new_diameters(spare, new.min_diameter_um, clearance), tolerance))
    })
  }

  // A worn-out shaft was placed by the purchase that replaces it, and a worn-out sleeve is scrap.
  expect left.entries.all(entry => {
    plan.waiting.has(entry.name())
      or (entry.piece.kind == :sleeve and plan.worn_out.has(entry.name()))
  })

  entered = free.sorted_by(entry => entry.id)
  (shafts, sleeves) =
    (entered.filter(it => it.piece.kind == :shaft), entered.filter(it => it.piece.kind == :sleeve))
  best = model.best_plan(shafts.map(it => it.piece), sleeves.map(it => it.piece), settings)
  cuts = plan.near_misses.map(pair => pair.cut)
    + plan.purchases.filter_map(it => if it is :sleeve(new) { new.turn_first } else { none })
  cost = cuts.sum(cut => model.cost(cut.depth_um, min_depth_um))
  kept = plan.purchases.count(it => it is :shaft(_))
  score: Score = (plan.fits.size, plan.near_misses.size, -cost, kept)
  expect score == best.score
  for at, shaft in shafts {
    expect (plan.sleeve_of(shaft, entries)?.name() else plan.spare_kept_for(shaft))
      == best.sleeves[at].map(sleeve => sleeves[sleeve].name())
  }

  if plan.before_buying.is_empty() {
    for entry in entries {
      expect entry.state == :measured
      if entry.piece.kind == :shaft { expect is_provided_for(entry, plan, entries, settings) }
    }
  }

  expect plan.before_buying == entries.sorted_by(entry => entry.id).filter_map(entry => {
    Task { part: entry.name(), step: try step_for(entry, plan, entries, settings) }
  })
}

fn Plan.sleeve_of(self, shaft: Entry, entries: [Entry]) -> Entry? {
  name = @pairings.first_where(pair => pair.shaft == shaft.name())?.sleeve
    else @fits.first_where(pair => pair.shaft == shaft.name())?.sleeve
    else @near_misses.first_where(pair => pair.shaft == shaft.name())?.sleeve
  entries.first_where(entry => entry.name() == name)
}

fn Plan.spare_kept_for(self, shaft: Entry) -> Name? {
  for purchase in @purchases {
    if purchase is :shaft(new) and new.replaces == shaft.name() { return new.for_sleeve }
  }

  none
}

// The shaft has a purchase, or a sleeve that fits it as it is or after one cut.
fn is_provided_for(shaft: Entry, plan: Plan, entries: [Entry], settings: Settings) -> Bool {
  if plan.sleeve_of(shaft, entries) is some(sleeve) {
    return model.score(shaft.piece, sleeve.piece, settings) is not none
  }

  plan.purchases.any(purchase => match purchase {
    :sleeve(new) => new.for_shaft == shaft.name()
    :shaft(new) => new.replaces == shaft.name()
    :shaft_and_sleeve(new) => new.replaces == shaft.name()
  })
}

fn step_for(entry: Entry, plan: Plan, entries: [Entry], settings: Settings) -> Text? {
  if entry.state != :measured { return "measure" }
  if entry.piece.kind == :sleeve { return none }

  if plan.sleeve_of(entry, entries) is some(sleeve) {
    is_hopeless =
      sleeve.state == :measured and model.score(entry.piece, sleeve.piece, settings) is none
    return if is_hopeless { "release" } else { none }
  }

  is_too_uneven = model.first_turning(entry.piece, settings) is not none
  if is_too_uneven { "turn" } else { none }
}

// The cut is needed and is the one to propose, and its range goes on as far as would work.
pub fn check_cut(cut: Cut, shaft: Piece, sleeve: Piece, settings: Settings) {
  (piece, mate) = if cut.part == :shaft { (shaft, sleeve) } else { (sleeve, shaft) }
  working = model.working_cuts(piece, mate, settings.clearance, settings.tolerance.cut_um)
  expect piece.proposed(working, settings.min_depth_um) == cut.to_um
  expect working.max_by(to => piece.depth(to)) == cut.no_further_than_um
  expect cut.depth_um == piece.depth(cut.to_um)

  cost = model.cost(cut.depth_um, settings.min_depth_um)
  expect model.score(shaft, sleeve, settings) == (0, 1, -cost, 0)
  expect (cut.part == :sleeve) == (model.cost_to_cut(sleeve, shaft, settings) == cost)
}

fn Sizes.list(self) -> List<Int> { List.filled_by(@max_um - @min_um + 1, at => @min_um + at) }

// The bores are all those that fit wherever the turning lands, and its range is just the sizes at
// which they'd all still fit.
fn check_turning(cut: Cut, bore: Sizes, shaft: Piece, settings: Settings) {
  (clearance, leeway) = (settings.clearance, settings.tolerance.cut_um)
  expect cut.part == :shaft and cut.depth_um == shaft.depth(cut.to_um)
  expect bore.list() == model.bores_after(shaft, cut.to_um, clearance, leeway)
  expect cut.no_further_than_um <= cut.to_um
  for to in cut.no_further_than_um - 1..=cut.to_um {
    fitting = model.bores_after(shaft, to, clearance, leeway)
    expect bore.list().all(size => fitting.has(size)) == (to >= cut.no_further_than_um)
  }
}

fn check_purchase(purchase: Purchase, edit left: Unplaced, settings: Settings) {
  Settings { clearance, tolerance, .. } = settings
  match purchase {
    :sleeve(new) => {
      shaft = left.use(new.for_shaft, :shaft)
      expect model.are_enough(new.bore.list(), tolerance)
      expect new.turn_first?.to_um == model.first_turning(shaft, settings)
      match new.turn_first {
        none => { expect new.bore.list() == model.new_bores(shaft, clearance) }
        some(cut) => check_turning(cut, new.bore, shaft, settings)
      }
    }
    :shaft(new) => {
      (worn, sleeve) = (left.use(new.replaces, :shaft), left.use(new.for_sleeve, :sleeve))
      expect not worn.is_sound() and model.are_enough(new.diameter.list(), tolerance)
      expect new.diameter.list() == model.new_diameters(sleeve, worn.limit, clearance)
    }
    :shaft_and_sleeve(new) => {
      worn = left.use(new.replaces, :shaft)
      expect not worn.is_sound() and new.min_diameter_um == worn.limit
    }
  }
}
