// A slow model of the rules, written from NOTES.md and README.md. It compares each reading with
// each other, cuts to every diameter in turn, and tries every way to pair the parts. It calls none
// of the real code.
import random
import ./fit { Clearance, Gaps, Readings, Settings, Tolerance }
import ./machining { Kind }

// `limit` is a shaft's least diameter, or a sleeve's greatest bore.
pub data Piece { kind: Kind, readings: Readings, limit: Int }

// Every drawn reading and limit is well inside these.
pub const least_diameter = 85
pub const greatest_diameter = 128

pub const usual = Clearance { min_um: 3, max_um: 7 }

// Some are so narrow that an oval shaft has to be turned before any sleeve will fit it.
pub fn draw_clearance(edit rng: random.Rng) -> Clearance {
  min_um = 2 + rng.below(3)
  Clearance { min_um, max_um: min_um + rng.below(10) }
}

// Each number is at most a quarter of the clearance's range.
pub fn draw_tolerance(edit rng: random.Rng, clearance: Clearance) -> Tolerance {
  choices = (clearance.max_um - clearance.min_um) / 4 + 1
  Tolerance { cut_um: rng.below(choices), purchase_um: rng.below(choices) }
}

// It's often 0, and often more than some parts can be cut.
pub fn draw_min_depth(edit rng: random.Rng) -> Int { max(rng.below(16) - 4, 0) }

pub fn draw_settings(edit rng: random.Rng) -> Settings {
  clearance = draw_clearance(edit rng)
  tolerance = draw_tolerance(edit rng, clearance)
  Settings { clearance, tolerance, min_depth_um: draw_min_depth(edit rng) }
}

// Every size that a cut to `to` could come out at.
pub fn landings(to: Int, leeway: Int) -> List<Int> {
  List.filled_by(2 * leeway + 1, at => to - leeway + at)
}

// The part's readings differ by up to `wear`.
pub fn draw(edit rng: random.Rng, kind: Kind, points: Int, wear: Int = 2) -> Piece {
  (least, least_limit) = if kind == :shaft { (100, 90) } else { (102, 108) }
  size = least + rng.below(10)
  Piece {
    kind,
    readings: List.filled_by(
      points,
      _ => List.filled_by(1 + rng.below(2), _ => size + rng.below(wear + 1)),
    ),
    limit: least_limit + rng.below(14),
  }
}

// ## One part

pub fn Piece.is_sound(self) -> Bool {
  @readings.all(around => around.all(it => if @kind == :shaft {
    it >= @limit
  } else {
    it <= @limit
  }))
}

pub fn Piece.cut_to(self, to: Int) -> Piece {
  readings: Readings = @readings.map(around => {
    around.map(it => if @kind == :shaft { min(it, to) } else { max(it, to) })
  })

  Piece { ..self, readings }
}

// The most that a cut would take off any reading.
pub fn Piece.depth(self, to: Int) -> Int {
  var most = 0
  for around in @readings {
    for it in around {
      most = max(most, if @kind == :shaft { it - to } else { to - it })
    }
  }

  most
}

// Of the diameters that would work, the shallowest is moved deeper until it's `min_depth` deep, or
// the next wouldn't work.
pub fn Piece.proposed(self, working: [Int], min_depth: Int) -> Int? {
  var to = try working.min_by(it => @depth(it))
  step = if @kind == :shaft { -1 } else { 1 }
  while @depth(to) < min_depth and working.has(to + step) { to += step }

  to
}

// In half micrometers. A cut that stays light counts as one more than `min_depth`.
pub fn cost(depth: Int, min_depth: Int) -> Int {
  if depth < min_depth { 2 * min_depth + 1 } else { 2 * depth }
}

// Some reading from before stands proud of all of these.
pub fn Piece.has_less_metal_than(self, before: Piece) -> Bool {
  now = @readings.flat_map(around => around)
  before.readings.flat_map(around => around).any(was => {
    now.all(it => if @kind == :shaft { it < was } else { it > was })
  })
}

// ## Two parts

pub fn gaps(shaft: Piece, sleeve: Piece) -> Gaps {
  var tightest_um = Int.max_value(), loosest_um = Int.min_value()
  for point, around in shaft.readings {
    for diameter in around {
      for bore in sleeve.readings[point] {
        tightest_um = min(tightest_um, bore - diameter)
        loosest_um = max(loosest_um, bore - diameter)
      }
    }
  }

  Gaps { tightest_um, loosest_um }
}

pub fn fits(shaft: Piece, sleeve: Piece, clearance: Clearance) -> Bool {
  Gaps { tightest_um, loosest_um } = gaps(shaft, sleeve)
  shaft.is_sound()
    and sleeve.is_sound()
    and tightest_um >= clearance.min_um
    and loosest_um <= clearance.max_um
}

// Each diameter that `piece` could be cut to, after which it would fit `mate` wherever it landed.
pub fn working_cuts(piece: Piece, mate: Piece, clearance: Clearance, leeway: Int) -> List<Int> {
  var diameters = List<Int>()
  for to in least_diameter..=greatest_diameter {
    if piece.depth(to) == 0 { continue }
    cut = piece.cut_to(to)
    works = if piece.kind == :shaft {
      fits(cut, mate, clearance)
    } else {
      fits(mate, cut, clearance)
    }

    if works { diameters.push(to) }
  }

  diameters.filter(to => landings(to, leeway).all(landing => diameters.has(landing)))
}

// The cost of the cut that would be proposed, if it had to be of `piece`.
pub fn cost_to_cut(piece: Piece, mate: Piece, settings: Settings) -> Int? {
  working = working_cuts(piece, mate, settings.clearance, settings.tolerance.cut_um)
  to = try piece.proposed(working, settings.min_depth_um)
  cost(piece.depth(to), settings.min_depth_um)
}

// ## New parts

// The sizes of a new, round part that would fit `mate`.
fn new_sizes(mate: Piece, limit: Int, clearance: Clearance) -> List<Int> {
  var sizes = List<Int>()
  for size in least_diameter..=greatest_diameter {
    readings: Readings = mate.readings.map(_ => [size])
    suits = match mate.kind {
      :shaft => fits(mate, Piece { kind: :sleeve, readings, limit }, clearance)
      :sleeve => fits(Piece { kind: :shaft, readings, limit }, mate, clearance)
    }

    if suits { sizes.push(size) }
  }

  sizes
}

pub fn new_bores(shaft: Piece, clearance: Clearance) -> List<Int> {
  new_sizes(shaft, greatest_diameter, clearance)
}

// The sizes of a new shaft that would fit this sleeve, and be at least 1% over its minimum.
pub fn new_diameters(sleeve: Piece, limit: Int, clearance: Clearance) -> List<Int> {
  new_sizes(sleeve, limit, clearance).filter(size => 100 * size >= 101 * limit)
}

pub fn are_enough(sizes: [Int], tolerance: Tolerance) -> Bool {
  sizes.size > 2 * tolerance.purchase_um
}

// The new bores that would fit wherever a turning landed. There are none if it might remove
// nothing, or pass the minimum.
pub fn bores_after(shaft: Piece, to: Int, clearance: Clearance, leeway: Int) -> List<Int> {
  if landings(to, leeway).any(landing => shaft.depth(landing) == 0) { return [] }

  by_landing = landings(to, leeway).map(landing => new_bores(shaft.cut_to(landing), clearance))
  by_landing[0].filter(bore => by_landing.all(bores => bores.has(bore)))
}

// The turning that leaves a sound shaft enough new bores, unless it has those already.
pub fn first_turning(shaft: Piece, settings: Settings) -> Int? {
  Settings { clearance, tolerance, min_depth_um } = settings
  if not shaft.is_sound() or are_enough(new_bores(shaft, clearance), tolerance) { return none }

  var working = List<Int>()
  for to in least_diameter..greatest_diameter {
    if are_enough(bores_after(shaft, to, clearance, tolerance.cut_um), tolerance) {
      working.push(to)
    }
  }

  shaft.proposed(working, min_depth_um) else panic("some turning leaves enough bores")
}

// ## A whole job

// Uncut pairs, cut pairs, minus the cost, and sleeves that are kept for new shafts, so that the
// greatest is the best.
pub type Score = (Int, Int, Int, Int)

pub fn plus(a: Score, b: Score) -> Score { (a.0 + b.0, a.1 + b.1, a.2 + b.2, a.3 + b.3) }

pub fn score(shaft: Piece, sleeve: Piece, settings: Settings) -> Score? {
  if fits(shaft, sleeve, settings.clearance) { return (1, 0, 0, 0) }

  turning = cost_to_cut(shaft, sleeve, settings)
  boring = cost_to_cut(sleeve, shaft, settings)
  (0, 1, -(try [turning, boring].filter_map(it => it).min()), 0)
}

// A worn-out shaft is replaced, and the new one may be made to suit an old sleeve.
pub fn score_if_kept(shaft: Piece, sleeve: Piece, settings: Settings) -> Score? {
  diameters = new_diameters(sleeve, shaft.limit, settings.clearance)
  if shaft.is_sound() or not are_enough(diameters, settings.tolerance) { return none }

  (0, 0, 0, 1)
}

// A sound shaft that's left without a sleeve is turned until enough new ones would fit it.
pub fn score_alone(shaft: Piece, settings: Settings) -> Score {
  to = first_turning(shaft, settings) else return (0, 0, 0, 0)
  (0, 0, -cost(shaft.depth(to), settings.min_depth_um), 0)
}

// What a shaft scores with each sleeve, and with none.
data Options { paired: List<Score?>, alone: Score }

// `sleeves` has the position of each shaft's sleeve, or of the spare that's kept to replace it.
pub data Best { score: Score, sleeves: List<Int?> }

// Each shaft in turn gets the earliest sleeve that still allows a plan with the best score.
pub fn best_plan(shafts: [Piece], sleeves: [Piece], settings: Settings) -> Best {
  rows = shafts.map(shaft => Options {
    paired: sleeves.map(sleeve => {
      score(shaft, sleeve, settings) else score_if_kept(shaft, sleeve, settings)
    }),
    alone: score_alone(shaft, settings),
  })

  var given = List<Int?>()
  for at in 0..rows.size {
    given.push(earliest_for(rows[at..], given.filter_map(it => it)))
  }

  Best { score: best_of(rows, []), sleeves: given }
}

// The sleeve for the first of these shafts.
fn earliest_for(rows: [Options], taken: [Int]) -> Int? {
  best = best_of(rows, taken)
  for at, found in rows[0].paired {
    if taken.has(at) { continue }
    if plus(found else continue, best_of(rows[1..], copy taken + [at])) == best { return at }
  }

  none
}

fn best_of(rows: [Options], taken: [Int]) -> Score {
  row = rows.first() else return (0, 0, 0, 0)
  var best = plus(row.alone, best_of(rows[1..], taken))
  for at, found in row.paired {
    if taken.has(at) { continue }
    total = plus(found else continue, best_of(rows[1..], copy taken + [at]))
    if total > best { best = total }
  }

  best
}
