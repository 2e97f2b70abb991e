// An engineer orders a cut before it's made. The order is open, and its part is on the lathe, until
// a machinist finishes it or an engineer cancels it. From the order on, the part's measurement is
// out of date. It can't be measured again while it's on the lathe, or a measurement from before the
// cut could pass for one from after it.
import error
import json { Json }
import sql { Row }
import server/db { Page, Tx }
import server/http { Created }
import server/owned
import server/row
import server/row_ids { Id }
import server/verbs { Verbs }
import ./access { Cuts, Engineer, Worker }
import ./fit { Leeway, Length }
import ./jobs
import ./machining { Aim, Kind }
import ./pairings { Couple }
import ./parts { Part }

pub fn add_routes(edit router: http.Router<Text>) {
  router.change("POST /parts/:part_id/cuts", order_cut)
  router.change("POST /cuts/:id/finish", finish_cut)
  router.change("POST /cuts/:id/cancel", cancel_cut)
  router.query("GET /jobs/:job_id/cuts", list_cuts)
}

// ## The cut since a part's last measurement

// An order that was finished and then cancelled is `cancelled`.
pub type CutSince = not_ordered | open(Aim) | finished | cancelled

// The order's part is on the lathe. Filter by this, and not by a `progress` that's worked out from
// it, since Postgres can't estimate how many rows a `case` will match.
pub const is_open: Sql = "cut.finished_at is null and cut.cancelled_at is null"

pub type Progress = open | finished | cancelled
pub Progress is Row

// How `parts.rows` reads a CutSince. These are all null if no cut has been ordered.
pub data CutColumns is Row {
  progress: Progress? = none,
  to_um: Length? = none,
  tolerance_um: Leeway? = none,
}

pub CutSince is StandIn {
  As = CutColumns

  fn from_stand_in(take columns: CutColumns) -> CutSince? {
    match columns.progress else return :not_ordered {
      :open => :open(Aim { to_um: try columns.to_um, tolerance_um: try columns.tolerance_um })
      :finished => :finished
      :cancelled => :cancelled
    }
  }

  fn stand_in(self) -> CutColumns {
    match self {
      :not_ordered => CutColumns {}
      :open(aim) => CutColumns { progress: :open, to_um: aim.to_um, tolerance_um: aim.tolerance_um }
      :finished => CutColumns { progress: :finished }
      :cancelled => CutColumns { progress: :cancelled }
    }
  }
}

// ## Ordering, finishing and cancelling

data WorkOrder is Json, Row {
  id: Id<Cuts>,
  job_id: Int,
  part_id: Int,
  kind: Kind,
  tag: Text,
  to_um: Length,
  tolerance_um: Leeway,  // The job's `cut_um` when the order was given.
  ordered_by: Int,
  ordered_at: Moment,
  finished_by: Int?,
  finished_at: Moment?,
  cancelled_by: Int?,
  cancelled_at: Moment?,
}

fn rows(worker: Worker) -> sql.Rows<WorkOrder> {
  """
    select cut.*, part.job_id, part.kind, part.tag
    from {access.cuts(worker)} join {access.parts(worker)} on part.id = cut.part_id
    """
}

fn find(worker: Worker, edit tx: Tx, id: Int) -> WorkOrder {
  error.found(tx.find<WorkOrder>(rows(worker), id))
}

fn list_cuts(
  worker: Worker,
  edit tx: Tx,
  job_id: Int,
  paging: owned.Wanted<100>,
) -> Page<WorkOrder> {
  job = jobs.find(worker, edit tx, job_id)
  tx.page<WorkOrder>(rows(worker).where("job_id = {job.id}"), "id", paging.page())
}

data NewCut is Json { to_um: Length }

fn order_cut(engineer: Engineer, edit tx: Tx, part_id: Int, new: NewCut) -> Created<WorkOrder> {
  // The order is for the size that was asked for, with the tolerance of its part's job.
  claim before save_order(_, _, cut_part, saved) {
    saved.to_um == new.to_um and any jobs.find(_, _, job_id) returned job {
      job_id == cut_part.job_id and saved.tolerance_um == job.settings.value.tolerance.cut_um
    }
  }

  // A held part's cut is checked against the pairing that holds it.
  claim before save_order(_, _, cut_part, saved) {
    if cut_part.pairing_id is some(held_by) {
      any pairings.find(_, _, found_id) returned found {
        found_id == held_by and suits_its_mate(found.1, cut_part.kind, saved)
      }
    }
  }

  worker = http.caller_of_staff(engineer)
  part = parts.find(worker, edit tx, part_id)
  tolerance = jobs.find(worker, edit tx, part.job_id).settings.value.tolerance
  aim = Aim { to_um: new.to_um, tolerance_um: tolerance.cut_um }
  check_is_safe(part, aim)
  if part.pairing_id is some(pairing_id) {
    (_, couple) = pairings.find(worker, edit tx, pairing_id)
    check_makes_a_fit(couple, part.kind, aim)
  }

  id = save_order(engineer, edit tx, part, aim)
  Created(find(worker, edit tx, id))
}

spec fn is_safe(part: Part, aim: Aim) -> Bool {
  (least, most) = (aim.to_um - aim.tolerance_um, aim.to_um + aim.tolerance_um)
  part.state() == :measured and match part.kind {
    :shaft => every landing in least..=most { machining.is_safe_to_turn(part.as_shaft(), landing) }
    :sleeve => every landing in least..=most {
      machining.is_safe_to_bore(part.as_sleeve(), landing)
    }
  }
}

fn check_is_safe(part: Part, aim: Aim) {
  claim succeeds == is_safe(part, aim)

  part.check_is_measured()
  refusal = match part.kind {
    :shaft => machining.refusal_to_turn(part.as_shaft(), aim.to_um, aim.tolerance_um)
    :sleeve => machining.refusal_to_bore(part.as_sleeve(), aim.to_um, aim.tolerance_um)
  }

  match refusal else return {
    :past_minimum => fail error.conflict(
      "That would leave the part under its minimum diameter or wall.",
      code: "past_minimum",
    )
    :removes_nothing => fail error.conflict("A cut has to remove metal.", code: "removes_nothing")
  }
}

// By their latest readings, the parts are sound and don't fit, and would wherever this cut landed.
spec fn is_called_for(couple: Couple, kind: Kind, aim: Aim) -> Bool {
  (shaft, sleeve) = (couple.shaft.as_shaft(), couple.sleeve.as_sleeve())
  clearance = couple.settings.clearance
  not shaft.is_worn_out()
    and not sleeve.is_worn_out()
    and not fit.clears(shaft.profile, sleeve.profile, clearance)
    and machining.cut_works(shaft, sleeve, clearance, kind, aim.to_um, aim.tolerance_um)
}

// It needn't be the part that the plan would have cut.
fn calls_for(couple: Couple, kind: Kind, aim: Aim) -> Bool {
  claim result == is_called_for(couple, kind, aim)

  (shaft, sleeve) = (couple.shaft.as_shaft(), couple.sleeve.as_sleeve())
  cut = machining.least_cut(shaft, sleeve, couple.settings.clearance, kind, aim.tolerance_um)
  not shaft.is_worn_out()
    and not sleeve.is_worn_out()
    and cut is some(found)
    and found.allows(aim.to_um)
}

spec fn suits_its_mate(couple: Couple, kind: Kind, aim: Aim) -> Bool {
  pairings.is_current_and_sound(couple) and is_called_for(couple, kind, aim)
}

// A held part is only cut to suit its mate, since a cut from an old plan can't be taken back.
fn check_makes_a_fit(couple: Couple, kind: Kind, aim: Aim) {
  claim succeeds == suits_its_mate(couple, kind, aim)

  couple.check_is_measured()
  if not calls_for(couple, kind, aim) {
    fail error.conflict("The part's pairing doesn't call for that cut.", code: "wrong_cut")
  }
}

fn save_order(engineer: Engineer, edit tx: Tx, part: Part, aim: Aim) -> Int {
  proved require is_safe(part, aim)

  worker = http.caller_of_staff(engineer)
  row.required(tx.execute_one<Int>("""
    insert into {access.cuts(worker)} (part_id, measurement_id, to_um, tolerance_um, ordered_by)
    values ({part.id}, {part.measurement_id}, {aim.to_um}, {aim.tolerance_um},
      {access.account_id(worker)}) returning id
    """))
}

// This says that the cut was made, so the part's next measurement has to show it.
fn finish_cut(worker: Worker, edit tx: Tx, id: Int) -> WorkOrder {
  if find(worker, edit tx, id).cancelled_at is not none {
    fail error.conflict("That cut was cancelled.", code: "cut_cancelled")
  }

  tx.execute("""
    update {access.cuts(worker)} set finished_by = {access.account_id(worker)}, finished_at = now()
    where id = {id} and finished_at is null
    """)
  find(worker, edit tx, id)
}

// Nobody can be sure that the cut wasn't begun, so the part still has to be measured again. If it's
// already cancelled, the first cancellation stands.
fn cancel_cut(engineer: Engineer, edit tx: Tx, id: Int) -> WorkOrder {
  worker = http.caller_of_staff(engineer)
  tx.execute("""
    update {access.cuts(worker)}
    set cancelled_by = {access.account_id(worker)}, cancelled_at = now()
    where id = {id} and cancelled_at is null and measurement_id =
      (select max(id) from {access.measurements(worker)} where part_id = cut.part_id)
    """)
  order = find(worker, edit tx, id)
  if order.cancelled_at is none {
    fail error.conflict("The part has been measured since that cut.", code: "already_measured")
  }

  order
}

// ## While a held part is on the lathe

// Call this with the pair as a change has left it. Failing undoes the change. An order is judged by
// its own tolerance, whatever the job's is now.
pub fn check_orders_suit(couple: Couple) {
  claim succeeds
    == ((if couple.shaft.cut is :open(aim) { is_called_for(couple, :shaft, aim) })
      and if couple.sleeve.cut is :open(aim) { is_called_for(couple, :sleeve, aim) })

  if couple.shaft.cut is :open(aim) and not calls_for(couple, :shaft, aim) {
    fail cut_in_progress(couple.shaft)
  }

  if couple.sleeve.cut is :open(aim) and not calls_for(couple, :sleeve, aim) {
    fail cut_in_progress(couple.sleeve)
  }
}

pub fn check_has_no_open_order(couple: Couple) {
  if couple.shaft.cut is :open(_) { fail cut_in_progress(couple.shaft) }
  if couple.sleeve.cut is :open(_) { fail cut_in_progress(couple.sleeve) }
}

fn cut_in_progress(part: Part) -> error.Error {
  error.with_sentence(
    error.conflict(code: "cut_in_progress"),
    `The {kind} {tag} is on the lathe for its pairing. Finish or cancel its cut first.`,
    [("kind", "{part.kind}"), ("tag", part.tag)],
  )
}
