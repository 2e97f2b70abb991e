// A pairing holds a shaft and a sleeve for each other, so that later plans leave them alone.
import error
import json { Json }
import sql { Row }
import server/db { Tx }
import server/http { Created }
import server/row
import server/verbs { Verbs }
import ./access { Engineer, Worker }
import ./cuts
import ./fit { Gaps, Settings }
import ./jobs { Job }
import ./machining { Cut, Remedy }
import ./parts { Label, Part }

pub fn add_routes(edit router: http.Router<Text>) {
  router.change("POST /pairings", hold)
  router.query("GET /jobs/:job_id/pairings", list_pairings)
  router.query("GET /pairings/:id", show_pairing)
  router.change("DELETE /pairings/:id", release)
}

pub data Pairing is Row {
  id: Int,
  job_id: Int,
  shaft_id: Int,
  sleeve_id: Int,
  approved_by: Int?,
  approved_at: Moment?,
}

fn rows(worker: Worker) -> sql.Rows<Pairing> {
  """
    select pairing.*, approval.approved_by, approval.approved_at
    from {access.pairings(worker)}
    left join {access.approvals(worker)} on approval.pairing_id = pairing.id
    """
}

// Two parts as they're now measured, and their job's settings as they now are.
pub data Couple { shaft: Part, sleeve: Part, settings: Settings }

pub fn Couple.remedy(self) -> Remedy? {
  machining.remedy(@shaft.as_shaft(), @sleeve.as_sleeve(), @settings)
}

pub fn Couple.gaps(self) -> Gaps {
  fit.gaps_between(@shaft.as_shaft().profile, @sleeve.as_sleeve().profile)
}

pub fn Couple.check_is_measured(self) {
  @shaft.check_is_measured()
  @sleeve.check_is_measured()
}

// Neither part has been cut since it was measured, or is worn past its minimum.
pub spec fn is_current_and_sound(couple: Couple) -> Bool {
  couple.shaft.state() == :measured
    and couple.sleeve.state() == :measured
    and not couple.shaft.as_shaft().is_worn_out()
    and not couple.sleeve.as_sleeve().is_worn_out()
}

pub spec fn is_fit_for_service(couple: Couple) -> Bool {
  is_current_and_sound(couple)
    and fit.clears(
      couple.shaft.as_shaft().profile,
      couple.sleeve.as_sleeve().profile,
      couple.settings.clearance,
    )
}

pub type Status = being_machined | awaiting_measurement | needs_cut | no_fit | ready | approved

// The status that these parts would have in a pairing that isn't approved.
pub fn Couple.status(self) -> Status {
  states = [@shaft.state(), @sleeve.state()]
  if states.has(:being_machined) { return :being_machined }
  if states.has(:awaiting_measurement) { return :awaiting_measurement }

  match @remedy() {
    some(:as_is) => :ready
    some(:cut(_)) => :needs_cut
    none => :no_fit
  }
}

// ## Reading pairings

pub data PairingView is Json {
  id: Int,
  shaft: Label,
  sleeve: Label,
  status: Status,
  gaps: Gaps?,  // These are left out while a part's measurement is out of date.
  cut: Cut?,
  approved_by: Int?,
  approved_at: Moment?,
}

fn Pairing.view(self, couple: Couple) -> PairingView {
  claim result.shaft == couple.shaft.label() and result.sleeve == couple.sleeve.label()
  claim (result.status == :approved) == (@approved_at is not none)
  claim (result.status == :ready) == (@approved_at is none and is_fit_for_service(couple))
  claim (result.status == :needs_cut) == (result.cut is not none)
  claim (result.status == :no_fit)
    == (@approved_at is none
      and couple.shaft.state() == :measured
      and couple.sleeve.state() == :measured
      and couple.remedy() is none)

  claim if @approved_at is none
      and couple.shaft.state() == :measured
      and couple.sleeve.state() == :measured {
    result.status is :ready | :needs_cut | :no_fit
  }

  claim if result.cut is some(cut) {
    is_current_and_sound(couple)
      and machining.is_right_cut(
        couple.shaft.as_shaft(),
        couple.sleeve.as_sleeve(),
        cut,
        couple.settings,
      )
  }

  status: Status = if @approved_at is none { couple.status() } else { :approved }
  PairingView {
    id: @id,
    shaft: couple.shaft.label(),
    sleeve: couple.sleeve.label(),
    status,
    gaps: if status is :being_machined | :awaiting_measurement { none } else { couple.gaps() },
    cut: if status == :needs_cut and couple.remedy() is some(:cut(cut)) { cut } else { none },
    approved_by: @approved_by,
    approved_at: @approved_at,
  }
}

pub fn find(worker: Worker, edit tx: Tx, id: Int) -> (Pairing, Couple) {
  pairing = error.found(tx.find<Pairing>(rows(worker), id))
  job = jobs.find(worker, edit tx, pairing.job_id)
  couple = Couple {
    shaft: parts.find(worker, edit tx, pairing.shaft_id),
    sleeve: parts.find(worker, edit tx, pairing.sleeve_id),
    settings: job.settings.value,
  }

  (pairing, couple)
}

pub fn show_pairing(worker: Worker, edit tx: Tx, id: Int) -> PairingView {
  (pairing, couple) = find(worker, edit tx, id)
  pairing.view(couple)
}

fn Pairing.couple(self, by_id: Map<Int, Part>, job: Job) -> Couple {
  Couple {
    shaft: by_id.get(@shaft_id) else panic("a pairing's shaft is read with it"),
    sleeve: by_id.get(@sleeve_id) else panic("a pairing's sleeve is read with it"),
    settings: job.settings.value,
  }
}

// `in_job` is all of the job's parts.
pub fn all_in(worker: Worker, edit tx: Tx, job: Job, in_job: [Part]) -> List<PairingView> {
  by_id = Map.of(in_job, part => (part.id.value, copy part))
  tx.all<Pairing>("select * from {rows(worker)} as held where job_id = {job.id} order by id")
    .map(pairing => pairing.view(pairing.couple(by_id, job)))
}

// The job's held pairs that have a part on the lathe.
pub fn being_machined(worker: Worker, edit tx: Tx, job: Job) -> List<Couple> {
  held = tx.all<Pairing>("""
    select * from {rows(worker)} as held where job_id = {job.id}
      and exists (select 1 from {access.cuts(worker)}
        where cut.part_id in (held.shaft_id, held.sleeve_id) and {cuts.is_open})
    order by id
    """)
  ids = held.flat_map(pairing => [pairing.shaft_id, pairing.sleeve_id])
  by_id = Map.of(parts.with_ids(worker, edit tx, ids), part => (part.id.value, copy part))
  held.map(pairing => pairing.couple(by_id, job))
}

data Pairings is Json { items: List<PairingView> }

fn list_pairings(worker: Worker, edit tx: Tx, job_id: Int) -> Pairings {
  job = jobs.find(worker, edit tx, job_id)
  in_job = parts.all_in(worker, edit tx, job)
  Pairings { items: all_in(worker, edit tx, job, in_job) }
}

// ## Holding and releasing

data NewPairing is Json { shaft_id: Int, sleeve_id: Int }

// The engineer may choose any pair that can be made to fit, and not only one from the plan.
fn hold(engineer: Engineer, edit tx: Tx, new: NewPairing) -> Created<PairingView> {
  worker = http.caller_of_staff(engineer)
  shaft = parts.find(worker, edit tx, new.shaft_id)
  sleeve = parts.find(worker, edit tx, new.sleeve_id)
  if shaft.kind != :shaft or sleeve.kind != :sleeve or shaft.job_id != sleeve.job_id {
    fail error.bad_request("A pairing is a shaft and a sleeve from one job.", code: "not_a_pair")
  }

  shaft.check_is_free()
  sleeve.check_is_free()

  job = jobs.find(worker, edit tx, shaft.job_id)
  couple = Couple { shaft, sleeve, settings: job.settings.value }

  couple.check_is_measured()
  if couple.status() == :no_fit {
    fail error.conflict("These parts don't fit, and no cut would make them.", code: "no_fit")
  }

  id = row.required(tx.execute_one<Int>("""
    insert into {access.pairings_to_change(engineer)} (job_id, shaft_id, sleeve_id)
    values ({job.id}, {new.shaft_id}, {new.sleeve_id}) returning id
    """))
  Created(show_pairing(worker, edit tx, id))
}

fn release(engineer: Engineer, edit tx: Tx, id: Int) {
  (_, couple) = find(http.caller_of_staff(engineer), edit tx, id)
  cuts.check_has_no_open_order(couple)
  tx.must_change("delete from {access.pairings_to_change(engineer)} where id = {id}")
}
