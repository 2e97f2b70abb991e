// A job is a set of shafts and sleeves that may be paired with each other, under one clearance.
import error
import json { Json }
import sql { Row }
import server/db { Page, Tx }
import server/http { Created }
import server/owned
import server/row
import server/row_ids { Id }
import server/verbs { Verbs }
import ./access { Engineer, Jobs, Worker }
import ./fit { Clearance, PointCount }

pub fn add_routes(edit router: http.Router<Text>) {
  router.change("POST /jobs", add_job)
  router.read("GET /jobs", list_jobs)
  router.query("GET /jobs/:id", find)
}

pub data Job is Json, Row { id: Id<Jobs>, name: Text, points: PointCount, clearance: Clearance }

type JobName = Text where 1 <= it.char_count() <= 200
data NewJob is Json { name: JobName, points: PointCount, clearance: Clearance }

fn add_job(engineer: Engineer, edit tx: Tx, new: NewJob) -> Created<Job> {
  Created(row.required(tx.execute_one<Job>("""
    insert into {access.jobs_to_change(engineer)} (name, points, min_clearance_um, max_clearance_um)
    values ({new.name}, {new.points}, {new.clearance.min_um}, {new.clearance.max_um})
    returning *
    """)))
}

fn list_jobs(worker: Worker, paging: owned.Wanted<100>) -> Page<Job> {
  db.page<Job>(access.jobs(worker), "id", paging.page())
}

pub fn find(worker: Worker, edit tx: Tx, id: Int) -> Job {
  error.found(tx.find<Job>(access.jobs(worker), id))
}
