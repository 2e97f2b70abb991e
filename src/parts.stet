// Shafts and sleeves, and their measurements. Every measurement is kept, and the latest counts.
import error
import json { Json }
import sql { Row }
import server/db { Page, Tx }
import server/http { Created }
import server/owned
import server/row
import server/row_ids { Id }
import server/verbs { Verbs }
import ./access { Engineer, Parts, Worker }
import ./cuts { CutSince }
import ./fit { Length, Profile, Readings, Shaft, Sleeve }
import ./jobs
import ./machining { Kind }
import ./pairings
import ./planner

pub fn add_routes(edit router: http.Router<Text>) {
  router.change("POST /jobs/:job_id/shafts", add_shaft)
  router.change("POST /jobs/:job_id/sleeves", add_sleeve)
  router.query("GET /jobs/:job_id/parts", list_parts)
  router.query("GET /parts/:id", show_part)
  router.change("DELETE /parts/:id", remove_part)
  router.change("POST /parts/:id/measurements", measure)
  router.query("GET /parts/:id/measurements", list_measurements)
}

// ## Reading parts

// Whether a part's latest measurement still describes it.
pub type State = measured | being_machined | awaiting_measurement
pub State is Json

// A part with its latest measurement. It only has the limits of its own kind.
pub data Part is Row {
  id: Id<Parts>,
  job_id: Int,
  kind: Kind,
  tag: Text,
  min_diameter_um: Length?,
  outer_diameter_um: Length?,
  min_wall_um: Length?,
  measurement_id: Int,
  readings_um: json.AsText<Readings>,
  cut: CutSince,
  pairing_id: Int?,
}

// The claims about plans, cuts and approvals all see a part through these three functions, as the
// code does. So each has its own, in terms of what the machinist entered.
pub fn Part.as_shaft(self) -> Shaft {
  claim describes(result.profile, @readings_um.value)
  claim @min_diameter_um == result.min_diameter

  Shaft {
    profile: fit.profile_of(@readings_um.value),
    min_diameter: @min_diameter_um else panic("a shaft has a minimum diameter"),
  }
}

pub fn Part.as_sleeve(self) -> Sleeve {
  claim describes(result.profile, @readings_um.value)
  claim @outer_diameter_um == result.outer_diameter and @min_wall_um == result.min_wall

  Sleeve {
    profile: fit.profile_of(@readings_um.value),
    outer_diameter: @outer_diameter_um else panic("a sleeve has an outer diameter"),
    min_wall: @min_wall_um else panic("a sleeve has a minimum wall"),
  }
}

pub fn Part.is_worn_out(self) -> Bool {
  claim result == any around in @readings_um.value {
    any reading in around { is_past_minimum(self, reading) }
  }

  match @kind {
    :shaft => @as_shaft().is_worn_out()
    :sleeve => @as_sleeve().is_worn_out()
  }
}

spec fn describes(profile: Profile, readings: Readings) -> Bool {
  profile.size == readings.size
    and every point, span in profile { fit.is_span_of(span, readings[point]) }
}

spec fn is_past_minimum(part: Part, reading: Int) -> Bool {
  match part.kind {
    :shaft => part.min_diameter_um is some(least) and reading < least
    :sleeve => part.outer_diameter_um is some(outer)
      and part.min_wall_um is some(wall)
      and outer - reading < 2 * wall
  }
}

pub fn Part.state(self) -> State {
  claim (result == :measured) == (@cut is :not_ordered)
  claim (result == :being_machined) == (@cut is :open(_))

  match @cut {
    :not_ordered => :measured
    :open(_) => :being_machined
    :finished | :cancelled => :awaiting_measurement
  }
}

fn Part.check_is_off_the_lathe(self) {
  if @state() == :being_machined {
    fail error.conflict("A part has a cut that isn't finished.", code: "being_machined")
  }
}

pub fn Part.check_is_measured(self) {
  claim succeeds == (@state() == :measured)

  @check_is_off_the_lathe()
  if @state() == :awaiting_measurement {
    fail error.conflict("A machined part has to be measured again.", code: "awaiting_measurement")
  }
}

pub fn Part.check_is_free(self) {
  if @pairing_id is not none {
    fail error.conflict("A part is held by a pairing. Release that first.", code: "already_paired")
  }
}

// How other replies name a part.
pub data Label { id: Id<Parts>, tag: Text }
pub Label is Json

pub fn Part.label(self) -> Label { Label { id: @id, tag: @tag } }

fn rows(worker: Worker) -> sql.Rows<Part> {
  """
    select part.*, latest.id as measurement_id, latest.readings_um,
      case when cut.id is null then null when {cuts.is_open} then 'open'
        when cut.cancelled_at is null then 'finished' else 'cancelled' end as progress,
      cut.to_um, cut.tolerance_um,
      (select id from {access.pairings(worker)}
        where shaft_id = part.id or sleeve_id = part.id) as pairing_id
    from {access.parts(worker)} cross join lateral (
      select id, readings_um from {access.measurements(worker)}
      where part_id = part.id order by id desc limit 1) latest
    left join {access.cuts(worker)} on cut.measurement_id = latest.id
    """
}

pub fn find(worker: Worker, edit tx: Tx, id: Int) -> Part {
  error.found(tx.find<Part>(rows(worker), id))
}

pub fn all_in(worker: Worker, edit tx: Tx, job: jobs.Job) -> List<Part> {
  tx.all<Part>("select * from {rows(worker)} as measured where job_id = {job.id} order by id")
}

pub fn with_ids(worker: Worker, edit tx: Tx, ids: [Int]) -> List<Part> {
  tx.all<Part>("select * from {rows(worker)} as measured where id = any({ids})")
}

data PartView is Json {
  id: Id<Parts>,
  job_id: Int,
  kind: Kind,
  tag: Text,
  min_diameter_um: Length?,
  outer_diameter_um: Length?,
  min_wall_um: Length?,
  readings_um: Readings,
  is_worn_out: Bool,
  state: State,
  pairing_id: Int?,
}

fn Part.view(self) -> PartView {
  PartView {
    id: @id,
    job_id: @job_id,
    kind: @kind,
    tag: @tag,
    min_diameter_um: @min_diameter_um,
    outer_diameter_um: @outer_diameter_um,
    min_wall_um: @min_wall_um,
    readings_um: @readings_um.value,
    is_worn_out: @is_worn_out(),
    state: @state(),
    pairing_id: @pairing_id,
  }
}

fn show_part(worker: Worker, edit tx: Tx, id: Int) -> PartView { find(worker, edit tx, id).view() }

fn list_parts(
  worker: Worker,
  edit tx: Tx,
  job_id: Int,
  paging: owned.Wanted<100>,
) -> Page<PartView> {
  job = jobs.find(worker, edit tx, job_id)
  page = tx.page<Part>(rows(worker).where("job_id = {job.id}"), "id", paging.page())
  Page { items: page.items.map(part => part.view()), next: page.next }
}

// ## Adding and removing parts

type Tag = Text where 1 <= it.char_count() <= 100

data NewShaft is Json { tag: Tag, min_diameter_um: Length, readings_um: Readings }

data NewSleeve is Json {
  tag: Tag,
  outer_diameter_um: Length,
  min_wall_um: Length,
  readings_um: Readings,
}

data NewPart {
  kind: Kind,
  tag: Text,
  min_diameter_um: Length? = none,
  outer_diameter_um: Length? = none,
  min_wall_um: Length? = none,
}

fn add_shaft(worker: Worker, edit tx: Tx, job_id: Int, new: NewShaft) -> Created<PartView> {
  part = NewPart { kind: :shaft, tag: new.tag, min_diameter_um: new.min_diameter_um }
  add_part(worker, edit tx, job_id, part, new.readings_um)
}

fn add_sleeve(worker: Worker, edit tx: Tx, job_id: Int, new: NewSleeve) -> Created<PartView> {
  part = NewPart {
    kind: :sleeve,
    tag: new.tag,
    outer_diameter_um: new.outer_diameter_um,
    min_wall_um: new.min_wall_um,
  }

  add_part(worker, edit tx, job_id, part, new.readings_um)
}

fn add_part(
  worker: Worker,
  edit tx: Tx,
  job_id: Int,
  new: NewPart,
  readings: Readings,
) -> Created<PartView> {
  job = jobs.find(worker, edit tx, job_id)
  check_readings(readings, job, new.outer_diameter_um)

  count = row.required(
    tx.one<Int>(
      "select count(*) from {access.parts(worker)} where job_id = {job.id} and kind = {new.kind}"
    )
  )
  if count >= planner.max_parts {
    fail error.conflict("The job has no room for another part of this kind.", code: "job_full")
  }

  id = tx.execute_one<Int>("""
    insert into {access.parts(worker)}
      (job_id, kind, tag, min_diameter_um, outer_diameter_um, min_wall_um)
    values ({job.id}, {new.kind}, {new.tag}, {new.min_diameter_um}, {new.outer_diameter_um},
      {new.min_wall_um})
    on conflict (job_id, kind, tag) do nothing returning id
    """)
    else fail error.conflict("Another part of this kind has that tag.", code: "tag_taken")

  save_measurement(worker, edit tx, id, readings)
  Created(show_part(worker, edit tx, id))
}

fn remove_part(engineer: Engineer, edit tx: Tx, id: Int) {
  worker = http.caller_of_staff(engineer)
  part = find(worker, edit tx, id)
  part.check_is_free()

  // Otherwise it could be entered again with readings from before its cut, and count as measured.
  part.check_is_measured()
  tx.must_change("delete from {access.parts(worker)} where id = {id}")
}

// ## Measurements

data NewMeasurement is Json { readings_um: Readings }

fn measure(worker: Worker, edit tx: Tx, id: Int, new: NewMeasurement) -> Created<PartView> {
  part = find(worker, edit tx, id)
  part.check_is_off_the_lathe()
  check_readings(new.readings_um, jobs.find(worker, edit tx, part.job_id), part.outer_diameter_um)
  check_shows_its_cut(part, new.readings_um)
  save_measurement(worker, edit tx, id, new.readings_um)
  if part.pairing_id is some(pairing_id) {
    tx.execute("delete from {access.approvals(worker)} where pairing_id = {pairing_id}")
    cuts.check_orders_suit(pairings.find(worker, edit tx, pairing_id).1)
  }

  Created(show_part(worker, edit tx, id))
}

// No reading is more than twice another, as it would be if one had lost a digit.
spec fn are_close(readings: Readings) -> Bool {
  every here in readings {
    every there in readings {
      every reading in here {
        every other in there { reading <= 2 * other }
      }
    }
  }
}

fn check_readings(readings: Readings, job: jobs.Job, outer_diameter: Length?) {
  claim succeeds
    == (readings.size == job.points
      and are_close(readings)
      and if outer_diameter is some(outer) {
        every around in readings {
          every bore in around { bore < outer }
        }
      })

  if readings.size != job.points {
    fail error.bad_request("Give readings for each of the job's points.", code: "wrong_points")
  }

  profile = fit.profile_of(readings)
  if machining.largest(profile) > 2 * machining.smallest(profile) {
    fail error.bad_request(
      "One reading is more than twice another. Look for a missing or extra digit.",
      code: "readings_too_far_apart",
    )
  }

  if outer_diameter is some(outer) and machining.largest(profile) >= outer {
    fail error.bad_request("A bore must be under the sleeve's outer diameter.", code: "no_wall")
  }
}

// One of the part's last readings has more metal than any of the new ones.
spec fn shows_less_metal(part: Part, readings: Readings) -> Bool {
  any before in part.readings_um.value {
    any was in before {
      every around in readings {
        every reading in around {
          if part.kind == :shaft { reading < was } else { reading > was }
        }
      }
    }
  }
}

// A cut may fall short of its order, but readings that show none of it are from an old sheet.
fn check_shows_its_cut(part: Part, readings: Readings) {
  claim succeeds == (part.cut is not :finished or shows_less_metal(part, readings))

  if part.cut is not :finished { return }

  (before, after) = (fit.profile_of(part.readings_um.value), fit.profile_of(readings))
  is_shown = match part.kind {
    :shaft => machining.largest(after) < machining.largest(before)
    :sleeve => machining.smallest(after) > machining.smallest(before)
  }

  if not is_shown {
    fail error.conflict(
      "These readings don't show the part's cut. If it wasn't made, an engineer can cancel it.",
      code: "cut_not_shown",
    )
  }
}

fn save_measurement(worker: Worker, edit tx: Tx, part_id: Int, readings: Readings) {
  // This isn't part of the type, since stored measurements from before the rule still have to open.
  proved require are_close(readings)

  tx.execute("""
    insert into {access.measurements(worker)} (part_id, readings_um, measured_by)
    values ({part_id}, {json.AsText(readings)}, {access.account_id(worker)})
    """)
}

data Measurement is Json, Row {
  id: Int,
  readings_um: json.AsText<Readings>,
  measured_by: Int,
  measured_at: Moment,
}

fn list_measurements(
  worker: Worker,
  edit tx: Tx,
  id: Int,
  paging: owned.Wanted<100>,
) -> Page<Measurement> {
  part = find(worker, edit tx, id)
  tx.page<Measurement>(
    access.measurements(worker).where("part_id = {part.id}"),
    "id",
    paging.page(),
  )
}
