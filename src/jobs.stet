// A job is a set of shafts and sleeves that may be paired with each other, under the same settings.
import error
import format { Flat }
import json { Json }
import sql { Row }
import server/db { Page, Tx }
import server/http { Created }
import server/owned
import server/row
import server/row_ids { Id }
import server/verbs { Verbs }
import ./access { Engineer, Jobs, Worker }
import ./cuts
import ./fit { Clearance, Depth, PointCount, Settings, Tolerance }
import ./pairings

pub fn add_routes(edit router: http.Router<Text>) {
  router.change("POST /jobs", add_job)
  router.read("GET /jobs", list_jobs)
  router.query("GET /jobs/:id", find)
  router.change("PUT /jobs/:id/clearance", set_clearance)
  router.change("PUT /jobs/:id/tolerance", set_tolerance)
  router.change("PUT /jobs/:id/min-depth", set_min_depth)
}

// In JSON, each setting is a member of the job itself.
pub data Job is Json, Row { id: Id<Jobs>, name: Text, points: PointCount, settings: Flat<Settings> }

type JobName = Text where 1 <= it.char_count() <= 200

// The settings are written out here so that a refusal names the first bad field that was sent. A
// `Flat` is read apart from the other fields.
data NewJob is Json {
  name: JobName,
  points: PointCount,
  clearance: Clearance,
  tolerance: Tolerance = fit.exact,
  min_depth_um: Depth = 0,
}

fn check_has_room(clearance: Clearance, tolerance: Tolerance) {
  claim succeeds == clearance.has_room_for(tolerance)

  if not clearance.has_room_for(tolerance) {
    fail error.bad_request(
      "Neither tolerance may be over a quarter of the clearance's range.",
      code: "tolerance_too_wide",
    )
  }
}

fn add_job(engineer: Engineer, edit tx: Tx, new: NewJob) -> Created<Job> {
  check_has_room(new.clearance, new.tolerance)
  Created(row.required(tx.execute_one<Job>("""
    insert into {access.jobs_to_change(engineer)}
      (name, points, min_clearance_um, max_clearance_um, cut_tolerance_um, purchase_tolerance_um,
        min_depth_um)
    values ({new.name}, {new.points}, {new.clearance.min_um}, {new.clearance.max_um},
      {new.tolerance.cut_um}, {new.tolerance.purchase_um}, {new.min_depth_um})
    returning *
    """)))
}

fn list_jobs(worker: Worker, paging: owned.Wanted<100>) -> Page<Job> {
  db.page<Job>(access.jobs(worker), "id", paging.page())
}

pub fn find(worker: Worker, edit tx: Tx, id: Int) -> Job {
  error.found(tx.find<Job>(access.jobs(worker), id))
}

// `withdrawn_approvals` has the ids of the pairings that were approved, and no longer fit.
data ClearanceChange is Json { clearance: Clearance, withdrawn_approvals: List<Int> }

fn set_clearance(
  engineer: Engineer,
  edit tx: Tx,
  id: Int,
  clearance: Clearance,
) -> ClearanceChange {
  worker = http.caller_of_staff(engineer)
  var job = find(worker, edit tx, id)
  job.settings.value.clearance = clearance
  check_has_room(clearance, job.settings.value.tolerance)
  tx.must_change("""
    update {access.jobs_to_change(engineer)}
    set min_clearance_um = {clearance.min_um}, max_clearance_um = {clearance.max_um} where id = {id}
    """)
  for couple in pairings.being_machined(worker, edit tx, job) { cuts.check_orders_suit(couple) }

  withdrawn = tx.execute_all<Int>("""
    delete from {access.approvals(worker)}
    where pairing_id in (select id from {access.pairings(worker)} where job_id = {id})
      and (tightest_um < {clearance.min_um} or loosest_um > {clearance.max_um})
    returning pairing_id
    """)
  ClearanceChange { clearance, withdrawn_approvals: withdrawn.sorted() }
}

// An open order keeps its own tolerance and an approval goes by readings, so neither is looked at.
fn set_tolerance(engineer: Engineer, edit tx: Tx, id: Int, tolerance: Tolerance) -> Job {
  var job = find(http.caller_of_staff(engineer), edit tx, id)
  job.settings.value.tolerance = tolerance
  check_has_room(job.settings.value.clearance, tolerance)
  tx.must_change("""
    update {access.jobs_to_change(engineer)}
    set cut_tolerance_um = {tolerance.cut_um}, purchase_tolerance_um = {tolerance.purchase_um}
    where id = {id}
    """)
  job
}

data NewMinDepth is Json { min_depth_um: Depth }

// This only changes which cuts are proposed, so no order or approval is looked at.
fn set_min_depth(engineer: Engineer, edit tx: Tx, id: Int, new: NewMinDepth) -> Job {
  error.found(tx.execute_one<Job>("""
    update {access.jobs_to_change(engineer)} set min_depth_um = {new.min_depth_um} where id = {id}
    returning *
    """))
}
