// A job's plan. It's worked out from the latest measurements each time, and never stored.
import json { Json }
import server/db
import server/http
import server/verbs { Verbs }
import ./access { Worker }
import ./buying { Purchase, Sizes }
import ./fit { Clearance, Gaps, Length }
import ./jobs { Job }
import ./machining { Cut }
import ./pairings { PairingView }
import ./parts { Label, Part }
import ./planner { Stock }

pub fn add_routes(edit router: http.Router<Text>) {
  // The hardest job takes over half a second, which is more than a request's usual CPU time.
  router.with(http.Options { slow: :cut }, group => group.read("GET /jobs/:job_id/plan", show_plan))
}

data Plan is Json {
  clearance: Clearance,
  pairings: List<PairingView>,  // The rest of the plan is about the parts that these don't hold.
  fits: List<Fit> = [],
  near_misses: List<NearMiss> = [],
  purchases: List<Order> = [],
  spare_sleeves: List<Label> = [],
  worn_out: List<Label> = [],
  waiting: List<Label> = [],  // These are left out until they're measured again.
}

data Fit { shaft: Label, sleeve: Label, gaps: Gaps }
data NearMiss { shaft: Label, sleeve: Label, cut: Cut }

type Order = sleeve(SleeveOrder) | shaft(ShaftOrder) | shaft_and_sleeve(SetOrder)
Order is Json { tag = :member("buy") }

data SleeveOrder { for_shaft: Label, bore: Sizes, turn_first: Cut? }
data ShaftOrder { replaces: Label, for_sleeve: Label, diameter: Sizes }
data SetOrder { replaces: Label, min_diameter_um: Length }

// The search runs after the snapshot has ended, so that a large job doesn't hold a connection.
fn show_plan(worker: Worker, request: http.Request, job_id: Int) -> Plan {
  (job, in_job, held) = db.snapshot(tx => {
    found = jobs.find(worker, edit tx, job_id)
    its_parts = parts.all_in(worker, edit tx, found)
    its_pairings = pairings.all_in(worker, edit tx, found, its_parts)
    (found, its_parts, its_pairings)
  })

  request.compute(() => plan_for(job, in_job, held))
}

fn plan_for(job: Job, in_job: [Part], held: [PairingView]) -> Plan {
  unpaired = in_job.filter(part => part.pairing_id is none)
  free = unpaired.filter(part => part.state == :measured)
  shafts = free.filter(part => part.kind == :shaft)
  sleeves = free.filter(part => part.kind == :sleeve)
  stock = Stock {
    clearance: job.clearance,
    points: job.points,
    shafts: shafts.map(part => part.as_shaft()),
    sleeves: sleeves.map(part => part.as_sleeve()),
  }

  var plan = Plan { clearance: job.clearance, pairings: copy held }
  var is_used = List.filled(sleeves.size, false)
  pairs = planner.best_pairs(stock)
  for pair in pairs {
    (shaft, sleeve) = (shafts[pair.row].label(), sleeves[pair.column].label())
    is_used[pair.column] = true
    match stock.remedy(pair) else panic("a chosen pair has a remedy") {
      :as_is => {
        gaps = fit.gaps_between(stock.shafts[pair.row].profile, stock.sleeves[pair.column].profile)
        plan.fits.push(Fit { shaft, sleeve, gaps })
      }
      :cut(cut) => plan.near_misses.push(NearMiss { shaft, sleeve, cut })
    }
  }

  for purchase in buying.purchases(stock, pairs) {
    if purchase.need is :shaft(_, spare) { is_used[spare] = true }
    plan.purchases.push(order_for(purchase, shafts[purchase.shaft], sleeves))
  }

  for at, sleeve in sleeves {
    if not is_used[at] and not sleeve.is_worn_out() { plan.spare_sleeves.push(sleeve.label()) }
  }

  plan.worn_out = free.filter(part => part.is_worn_out()).map(part => part.label())
  plan.waiting = unpaired.filter(part => part.state != :measured).map(part => part.label())
  plan
}

fn order_for(purchase: Purchase, shaft: Part, sleeves: [Part]) -> Order {
  match purchase.need {
    :sleeve(bore, turn_first) => :sleeve(SleeveOrder { for_shaft: shaft.label(), bore, turn_first })
    :shaft(diameter, spare) =>
      :shaft(ShaftOrder { replaces: shaft.label(), for_sleeve: sleeves[spare].label(), diameter })
    :shaft_and_sleeve => :shaft_and_sleeve(SetOrder {
      replaces: shaft.label(),
      min_diameter_um: shaft.as_shaft().min_diameter,
    })
  }
}
