// Sends the server drawn runs of a shop's work, and compares each reply, and the plan after it,
// with the model. The request search only notices a 500, but this also notices a request that's
// wrongly accepted or wrongly refused.
import json
import keys { KeyChecks }
import random { Rng }
import server/scenarios { Reply, TestClient }
import ./fit { Clearance, Settings, Tolerance }
import ./machining { Kind }
import ./model { Piece }
import ./plan_check { Entry }
import ./shop

with scenarios, Keys, KeyChecks = shop.fake_keys()

data Held { id: Int, shaft_id: Int, sleeve_id: Int, is_approved: Bool = false }
data Ordered { id: Int, to_um: Int, tolerance_um: Int, is_cancelled: Bool = false }

// What the server should have saved about its one job.
data Workshop {
  job: Int,
  machinist: TestClient,
  settings: Settings = Settings { clearance: model.usual, tolerance: fit.exact, min_depth_um: 0 },
  parts: Map<Int, Entry> = Map(),
  pairings: List<Held> = [],
  last_cuts: Map<Int, Ordered> = Map(),  // By the id of the part.
  outcomes: Set<Text> = Set(),           // Each kind of request and reply that the run has had.
}

fn Workshop.part(self, id: Int) -> Entry { @parts.get(id) else panic("the part is in the job") }

// Expects the reply to be this refusal, or a success if there's none. Returns whether it succeeded.
fn Workshop.expects(edit self, action: Str, reply: Reply, refusal: Str?) -> Bool {
  @outcomes.add("{action}: {refusal else "done"}")
  match refusal {
    some(code) => {
      expect reply.status() == if code == "tolerance_too_wide" { 400 } else { 409 }
      expect reply.text_at("code") == code
    }
    none => { expect reply.status() is 200..=204 }
  }

  refusal is none
}

fn stale(entries: [Entry]) -> Text? {
  entry = try entries.first_where(entry => entry.state != :measured)
  if entry.state == :being_machined { "being_machined" } else { "awaiting_measurement" }
}

fn unless(is_allowed: Bool, code: Str) -> Text? {
  if is_allowed { none } else { code }
}

// ## Parts

fn Workshop.add(edit self, edit rng: Rng, kind: Kind, tag: Text) {
  piece = model.draw(edit rng, kind, 2)
  readings = json.encode(piece.readings)
  reply = match kind {
    :shaft => shop.enter_shaft(@job, tag, readings, piece.limit, caller: @machinist)
    :sleeve => shop.enter_sleeve(@job, tag, readings, piece.limit, caller: @machinist)
  }

  @parts[reply.int_at("id")] = Entry { id: reply.int_at("id"), tag, piece }
}

fn Workshop.remove(edit self, id: Int) {
  refusal = unless(@part(id).pairing_id is none, "already_paired") else stale([@part(id)])
  if @expects("remove", shop.engineer().delete("/parts/{id}"), refusal) {
    @parts.retain((other, _) => other != id)
  }
}

fn Workshop.refusal_to_measure(self, entry: Entry, piece: Piece) -> Text? {
  if entry.state == :being_machined { return "being_machined" }

  was_cut = entry.state == :awaiting_measurement
    and @last_cuts.get(entry.id) is some(cut)
    and not cut.is_cancelled
  if was_cut and not piece.has_less_metal_than(entry.piece) { return "cut_not_shown" }

  mate = try @mate_of(entry)
  unless(not @would_spoil(mate, piece, @settings.clearance), "cut_in_progress")
}

// A machined part usually comes out within its tolerance, but its old sheet may be typed in again.
fn Workshop.measure(edit self, edit rng: Rng, id: Int) {
  entry = @part(id)
  var piece = Piece { ..model.draw(edit rng, entry.piece.kind, 2), limit: entry.piece.limit }
  if @last_cuts.get(id) is some(cut) and rng.below(4) > 0 {
    landing = cut.to_um - cut.tolerance_um + rng.below(2 * cut.tolerance_um + 1)
    piece = if rng.below(4) > 0 { entry.piece.cut_to(landing) } else { entry.piece }
  }

  reply = shop.measure(id, json.encode(piece.readings))
  is_cutting = @mate_of(entry) is some(mate) and mate.state == :being_machined
  action = if is_cutting { "measure during a cut" } else { "measure" }
  if @expects(action, reply, @refusal_to_measure(entry, piece)) {
    @parts[id] = Entry { ..entry, piece, state: :measured }
    for edit held in @pairings {
      if entry.pairing_id == held.id { held.is_approved = false }
    }
  }
}

// ## Cuts

fn Workshop.mate_of(self, entry: Entry) -> Entry? {
  held = try @pairings.first_where(held => entry.pairing_id == held.id)
  @part(if held.shaft_id == entry.id { held.sleeve_id } else { held.shaft_id })
}

fn Workshop.refusal_to_cut(self, entry: Entry, to_um: Int) -> Text? {
  if stale([entry]) is some(code) { return code }

  leeway = @settings.tolerance.cut_um
  landings = model.landings(to_um, leeway)
  if landings.any(landing => not entry.piece.cut_to(landing).is_sound()) { return "past_minimum" }
  if landings.any(landing => entry.piece.depth(landing) == 0) { return "removes_nothing" }

  mate = try @mate_of(entry)
  if stale([mate]) is some(code) { return code }

  unless(is_called_for(entry.piece, to_um, leeway, mate.piece, @settings.clearance), "wrong_cut")
}

fn is_called_for(piece: Piece, to_um: Int, leeway: Int, mate: Piece, clearance: Clearance) -> Bool {
  (shaft, sleeve) = if mate.kind == :sleeve { (piece, mate) } else { (mate, piece) }
  not model.fits(shaft, sleeve, clearance)
    and model.working_cuts(piece, mate, clearance, leeway).has(to_um)
}

// Whether the part is on the lathe, for a cut that this mate and clearance don't call for.
fn Workshop.would_spoil(self, entry: Entry, mate: Piece, clearance: Clearance) -> Bool {
  entry.state == :being_machined
    and @last_cuts.get(entry.id) is some(cut)
    and not is_called_for(entry.piece, cut.to_um, cut.tolerance_um, mate, clearance)
}

// The diameter is near a reading, near the part's limit, or one that would suit its mate if the
// cut didn't miss.
fn Workshop.order(edit self, edit rng: Rng, id: Int) {
  entry = @part(id)
  var choices: List<Int> =
    [entry.piece.readings[0][0], entry.piece.limit].map(near => near - 2 + rng.below(5))
  if @mate_of(entry) is some(mate) {
    choices += model.working_cuts(entry.piece, mate.piece, @settings.clearance, 0)
  }

  to_um = choices[rng.below(choices.size)]
  reply = shop.order(id, to_um)
  action = if entry.pairing_id is none { "cut a free part" } else { "cut a held part" }
  refusal = @refusal_to_cut(entry, to_um)
  if @settings.tolerance.cut_um > 0 {
    @outcomes.add("{action} with a tolerance: {refusal else "done"}")
  }

  if @expects(action, reply, refusal) {
    expect reply.int_at("part_id") == id and reply.int_at("to_um") == to_um
    expect reply.int_at("tolerance_um") == @settings.tolerance.cut_um
    @parts[id] = Entry { ..entry, state: :being_machined }
    @last_cuts[id] = Ordered {
      id: reply.int_at("id"),
      to_um,
      tolerance_um: @settings.tolerance.cut_um,
    }
  }
}

// Finishing a cut again changes nothing.
fn Workshop.finish(edit self, id: Int) {
  cut = @last_cuts.get(id) else return
  reply = @machinist.post("/cuts/{cut.id}/finish", "")
  if @expects("finish", reply, unless(not cut.is_cancelled, "cut_cancelled")) {
    @take_off_the_lathe(id)
  }
}

// Nor does cancelling one again.
fn Workshop.cancel(edit self, id: Int) {
  cut = @last_cuts.get(id) else return
  refusal = unless(cut.is_cancelled or @part(id).state != :measured, "already_measured")
  if @expects("cancel", shop.cancel(cut.id), refusal) {
    @last_cuts[id] = Ordered { ..cut, is_cancelled: true }
    @take_off_the_lathe(id)
  }
}

fn Workshop.take_off_the_lathe(edit self, id: Int) {
  if @part(id).state == :being_machined {
    @parts[id] = Entry { ..@part(id), state: :awaiting_measurement }
  }
}

// ## Pairings

fn Workshop.set_holder(edit self, held: Held, pairing_id: Int?) {
  for id in [held.shaft_id, held.sleeve_id] { @parts[id] = Entry { ..@part(id), pairing_id } }
}

fn Workshop.hold(edit self, edit rng: Rng, id: Int) {
  entry = @part(id)
  others = @parts.values().filter(other => other.piece.kind != entry.piece.kind)
  mate = rng.choice(others) else return
  (shaft, sleeve) = if entry.piece.kind == :shaft { (entry, mate) } else { (mate, entry) }
  refusal = unless(shaft.pairing_id is none and sleeve.pairing_id is none, "already_paired")
    else stale([shaft, sleeve])
    else unless(model.score(shaft.piece, sleeve.piece, @settings) is not none, "no_fit")

  reply = shop.hold(shaft.id, sleeve.id)
  if @expects("hold", reply, refusal) {
    held = Held { id: reply.int_at("id"), shaft_id: shaft.id, sleeve_id: sleeve.id }
    @set_holder(held, held.id)
    @pairings.push(held)
  }
}

fn Workshop.release(edit self, at: Int) {
  held = @pairings[at]
  refusal = unless(@status(held) != "being_machined", "cut_in_progress")
  if @expects("release", shop.release(held.id), refusal) { @set_holder(@pairings.remove(at), none) }
}

fn Workshop.fits(self, held: Held) -> Bool {
  model.fits(@part(held.shaft_id).piece, @part(held.sleeve_id).piece, @settings.clearance)
}

fn Workshop.approve(edit self, at: Int) {
  held = @pairings[at]
  refusal = stale([@part(held.shaft_id), @part(held.sleeve_id)]) else unless(@fits(held), "no_fit")
  was_cut = @last_cuts.has(held.shaft_id) or @last_cuts.has(held.sleeve_id)
  if @expects(
    if was_cut { "approve after a cut" } else { "approve" },
    shop.approve(held.id),
    refusal,
  ) {
    @pairings[at].is_approved = true
  }
}

fn refusal_for_room(clearance: Clearance, tolerance: Tolerance) -> Text? {
  range = clearance.max_um - clearance.min_um
  unless([tolerance.cut_um, tolerance.purchase_um].all(it => 4 * it <= range), "tolerance_too_wide")
}

// It's drawn for a range that's a little wider than the job's, so some are refused.
fn Workshop.set_tolerance(edit self, edit rng: Rng) {
  clearance = @settings.clearance
  tolerance =
    model.draw_tolerance(edit rng, Clearance { ..clearance, max_um: clearance.max_um + 1 })
  reply = shop.set_tolerance(@job, tolerance.cut_um, tolerance.purchase_um)
  is_cutting = @pairings.any(held => @status(held) == "being_machined")
  action = if is_cutting { "tolerance during a cut" } else { "tolerance" }
  if @expects(action, reply, refusal_for_room(clearance, tolerance)) {
    @settings.tolerance = tolerance
  }
}

fn Workshop.set_min_depth(edit self, edit rng: Rng) {
  @settings.min_depth_um = model.draw_min_depth(edit rng)
  is_cutting = @pairings.any(held => @status(held) == "being_machined")
  action = if is_cutting { "minimum depth during a cut" } else { "minimum depth" }
  _ = @expects(action, shop.set_min_depth(@job, @settings.min_depth_um), none)
}

fn Workshop.set_clearance(edit self, clearance: Clearance) {
  spoiled = @parts.values().filter(entry => {
    @mate_of(entry) is some(mate) and @would_spoil(entry, mate.piece, clearance)
  })

  reply = shop.set_clearance(@job, clearance.min_um, clearance.max_um)
  is_cutting = @pairings.any(held => @status(held) == "being_machined")
  action = if is_cutting { "clearance during a cut" } else { "clearance" }
  refusal = refusal_for_room(clearance, @settings.tolerance)
    else unless(spoiled.is_empty(), "cut_in_progress")
  if not @expects(action, reply, refusal) {
    if refusal == "cut_in_progress" {
      expect spoiled.any(entry => reply.text_at("error").contains(entry.tag))
    }

    return
  }

  @settings.clearance = clearance
  withdrawn = @pairings.filter(held => held.is_approved and not @fits(held)).map(held => held.id)
  expect reply.json_at("withdrawn_approvals") == json.encode(withdrawn)

  for edit held in @pairings {
    if not held.is_approved { continue }
    held.is_approved = not withdrawn.has(held.id)
    @outcomes.add(if held.is_approved { "clearance: keeps" } else { "clearance: withdraws" })
  }
}

// ## Running it

fn Workshop.status(self, held: Held) -> Str {
  (shaft, sleeve) = (@part(held.shaft_id), @part(held.sleeve_id))
  if shaft.state == :being_machined or sleeve.state == :being_machined { return "being_machined" }
  if stale([shaft, sleeve]) is not none { return "awaiting_measurement" }
  if @fits(held) {
    return if held.is_approved { "approved" } else { "ready" }
  }

  if model.score(shaft.piece, sleeve.piece, @settings) is none { "no_fit" } else { "needs_cut" }
}

fn Workshop.check(self) {
  plan = shop.plan_of(@job)
  plan_check.check_plan(plan.body, @parts.values(), @settings)
  for at, held in @pairings {
    (shaft, sleeve) = (@part(held.shaft_id), @part(held.sleeve_id))
    shown = json.decode<Shown>(plan.json_at("pairings.{at}"))
    is_current = stale([shaft, sleeve]) is none
    expect shown.id == held.id and shown.status == @status(held)
    expect shown.gaps == if is_current { model.gaps(shaft.piece, sleeve.piece) } else { none }
    expect (shown.cut is not none) == (shown.status == "needs_cut")
    if shown.cut is some(cut) {
      plan_check.check_cut(cut, shaft.piece, sleeve.piece, @settings)
    }
  }
}

data Shown is json.Json { id: Int, status: Text, gaps: fit.Gaps?, cut: machining.Cut? }

// Chance alone would seldom take a pairing through its cut and its measurement to an approval, or
// disturb it on the way.
fn Workshop.advance(edit self, edit rng: Rng, at: Int) {
  held = @pairings[at]
  id = if rng.below(2) == 0 { held.shaft_id } else { held.sleeve_id }
  match @part(id).state {
    :being_machined => match rng.below(8) {
      0 => @release(at)
      1 => @set_clearance(model.draw_clearance(edit rng))
      2 => @measure(edit rng, held.shaft_id + held.sleeve_id - id)
      3 => @set_tolerance(edit rng)
      4 => @set_min_depth(edit rng)
      else => @finish(id)
    }
    :awaiting_measurement => @measure(edit rng, id)
    :measured => if @status(held) == "ready" { @approve(at) } else { @order(edit rng, id) }
  }
}

fn Workshop.step(edit self, edit rng: Rng, number: Int) {
  if @parts.size < 6 {
    shafts = @parts.count((_, entry) => entry.piece.kind == :shaft)
    return @add(edit rng, if shafts < 3 { :shaft } else { :sleeve }, "P{number}")
  }

  id = @parts.keys()[rng.below(@parts.size)]
  match rng.below(if @pairings.is_empty() { 19 } else { 33 }) {
    0 => @remove(id)
    1..=3 => @measure(edit rng, id)
    4..=5 => @order(edit rng, id)
    6..=7 => {
      @finish(id)
      if @part(id).state == :awaiting_measurement { @remove(id) }  // Chance would seldom try this.
    }
    8..=11 => @hold(edit rng, id)
    12..=13 => @set_clearance(model.draw_clearance(edit rng))
    14..=15 => @cancel(id)
    16..=17 => @set_tolerance(edit rng)
    18 => @set_min_depth(edit rng)
    19 => @release(rng.below(@pairings.size))
    20..=22 => @approve(rng.below(@pairings.size))
    else => @advance(edit rng, rng.below(@pairings.size))
  }
}

// Returns the outcomes that the run had.
fn run(seed: u64, steps: Int) -> Set<Text> {
  job = shop.open_job(clearance: model.usual)
  var workshop = Workshop { job, machinist: shop.hire("bia") }, rng = random.new(seed)
  for number in 0..steps {
    workshop.step(edit rng, number)
    workshop.check()
  }

  workshop.outcomes
}

test "the server agrees with the model after each request" (seed: u64) {
  set_time_limit(5m)
  shop.with_server(() => { _ = run(seed, 60) })
}

test "the drawn runs get each kind of success and refusal" {
  set_time_limit(5m)
  shop.with_server(() => {
    var outcomes = Set<Text>()
    for seed in 0..16 { outcomes.add_all(run(u64(seed), 100)) }

    unmeasured = "being_machined awaiting_measurement"
    for (action, endings) in [
      ("measure", "done being_machined cut_not_shown"),
      ("remove", "done {unmeasured} already_paired"),
      ("hold", "done {unmeasured} already_paired no_fit"),
      ("cut a free part", "done {unmeasured} past_minimum removes_nothing"),
      ("cut a held part", "done {unmeasured} past_minimum removes_nothing wrong_cut"),
      ("cut a free part with a tolerance", "done past_minimum removes_nothing"),
      ("cut a held part with a tolerance", "done past_minimum removes_nothing wrong_cut"),
      ("finish", "done cut_cancelled"),
      ("cancel", "done already_measured"),
      ("approve", "done no_fit"),
      ("approve after a cut", "done {unmeasured} no_fit"),
      ("clearance", "keeps withdraws tolerance_too_wide"),
      ("tolerance", "done tolerance_too_wide"),
      ("tolerance during a cut", "done"),
      ("minimum depth", "done"),
      ("minimum depth during a cut", "done"),
      ("clearance during a cut", "done cut_in_progress"),
      ("measure during a cut", "done cut_in_progress"),
      ("release", "done cut_in_progress"),
    ] {
      expect endings.words().map(ending => "{action}: {ending}").filter(it => not outcomes.has(it))
        == []
    }
  })
}
