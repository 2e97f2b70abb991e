// Who is calling, and which rows they may reach. The whole shop works on the same jobs, so everyone
// who is signed in may read them, and a role only decides what they may change.

import json { Json }
import keys
import sql { Row }
import server/auth
import server/http { SignedIn, Staff }
import server/row_ids
import server/tables

// ## Callers

// Engineers are the library's staff. Machinists are everyone else who is signed in.
pub type Engineer = Staff<Text>
pub type Worker = SignedIn<Text>

// In order of rank, since the library knows a role by its number.
pub type Role = machinist | engineer
pub Role is Json
pub Role is Row

// The first migration adds this account, which is an engineer's.
pub const admin_id = 1

data TokenOwner is Row { id: Int, role: Role }

// The admin's token is a setting. Every other is stored, as its hash.
pub fn sign_in(request: http.SignInRequest, admin_token: keys.Key) -> auth.SignIn<Text> {
  proof = auth.verify_key("ADMIN_TOKEN", request.bearer(), admin_token) catch e {
    return auth.key_unavailable(e)
  }

  if proof is not none {
    return auth.by_proof_lookup(proof, _ => :found("{admin_id}", Int(Role.engineer)))
  }

  auth.by_hash(request.bearer(), hash => {
    owner = Accounts.whole().find_by_token<TokenOwner>("token_hash", hash) else return :unknown
    :found("{owner.id}", Int(owner.role))
  })
}

pub fn account_id(worker: Worker) -> Int {
  worker.id.to_int() else panic("sign_in names each caller by their account's id")
}

// ## Tables

pub type Accounts {}

Accounts is tables.OfMember {
  name = "account"
  member_column = "id"
}

pub fn accounts(engineer: Engineer) -> sql.Writable<Accounts, sql.Everyone> {
  Accounts.whole().for_staff(engineer)
}

pub type Jobs {}

Jobs is tables.Shared {
  name = "job"
  fixed = ["points"]
}

pub Jobs is row_ids.Table {
  Key = Int
  fn column() -> row_ids.Column { Jobs.whole().ids_in("id") }
}

pub fn jobs(_: Worker) -> sql.Rows<Jobs> { Jobs.rows().read_only() }
pub fn jobs_to_change(_: Engineer) -> sql.Writable<Jobs, sql.Everyone> { Jobs.rows() }

pub type Parts {}

Parts is tables.Shared {
  name = "part"
  fixed = ["job_id", "kind", "min_diameter_um", "outer_diameter_um", "min_wall_um"]
}

pub Parts is row_ids.Table {
  Key = Int
  fn column() -> row_ids.Column { Parts.whole().ids_in("id") }
}

pub fn parts(_: Worker) -> sql.Writable<Parts, sql.Everyone> { Parts.rows() }

pub type Measurements {}

Measurements is tables.Shared {
  name = "measurement"
  fixed = ["part_id", "readings_um"]
}

pub fn measurements(_: Worker) -> sql.Writable<Measurements, sql.Everyone> { Measurements.rows() }

pub type Pairings {}

Pairings is tables.Shared {
  name = "pairing"
  fixed = ["job_id", "shaft_id", "sleeve_id"]
}

pub fn pairings(_: Worker) -> sql.Rows<Pairings> { Pairings.rows().read_only() }
pub fn pairings_to_change(_: Engineer) -> sql.Writable<Pairings, sql.Everyone> { Pairings.rows() }

pub type Cuts {}

Cuts is tables.Shared {
  name = "cut"
  fixed = ["part_id", "measurement_id", "to_um", "tolerance_um"]
}

pub Cuts is row_ids.Table {
  Key = Int
  fn column() -> row_ids.Column { Cuts.whole().ids_in("id") }
}

pub fn cuts(_: Worker) -> sql.Writable<Cuts, sql.Everyone> { Cuts.rows() }

pub type Approvals {}
Approvals is tables.Shared { name = "approval" }

// A machinist's measurement withdraws an approval, so they can write these too.
pub fn approvals(_: Worker) -> sql.Writable<Approvals, sql.Everyone> { Approvals.rows() }
