// A job's plan. It's worked out from the latest measurements each time, and never stored. This
// file has the route, and the rest is in plans/:
// - reply: the types that are sent.
// - promises: what has to be true of each line of a plan.
// - planning: `plan_for`, which puts a plan together and claims those promises.
// - bench: turns parts into the planner's stock, and its answers back into lines of a plan.
// - before_buying: the steps that could still change the purchases.
part plans/reply, plans/promises, plans/planning, plans/bench, plans/before_buying

import format { Flat }
import json { Json }
import server/db
import server/http
import server/verbs { Verbs }
import ./access { Worker }
import ./buying { Shortage, Sizes }
import ./fit { Clearance, Depth, Gaps, Length, Settings }
import ./jobs { Job }
import ./machining { Cut, Kind }
import ./matching { Pair }
import ./pairings { PairingView }
import ./parts { Label, Part }
import ./planner { Stock }

pub fn add_routes(edit router: http.Router<Text>) {
  // The hardest job takes over half a second, which is more than a request's usual CPU time.
  router.with(http.Options { slow: :cut }, group => group.read("GET /jobs/:job_id/plan", show_plan))
}

// The search runs after the snapshot has ended, so that a large job doesn't hold a connection.
fn show_plan(worker: Worker, request: http.Request, job_id: Int) -> Plan {
  (job, in_job, held) = db.snapshot(tx => {
    found = jobs.find(worker, edit tx, job_id)
    its_parts = parts.all_in(worker, edit tx, found)
    its_pairings = pairings.all_in(worker, edit tx, found, its_parts)
    (found, its_parts, its_pairings)
  })

  request.compute(() => plan_for(job, in_job, held))
}
