// A job's plan. It's worked out from the latest measurements each time, and never stored.
import format { Flat }
import json { Json }
import server/db
import server/http
import server/verbs { Verbs }
import ./access { Worker }
import ./buying { Shortage, Sizes }
import ./fit { Clearance, Depth, Gaps, Length, Settings }
import ./jobs { Job }
import ./machining { Cut, Kind }
import ./matching { Pair }
import ./pairings { PairingView }
import ./parts { Label, Part }
import ./planner { Stock }

pub fn add_routes(edit router: http.Router<Text>) {
  // The hardest job takes over half a second, which is more than a request's usual CPU time.
  router.with(http.Options { slow: :cut }, group => group.read("GET /jobs/:job_id/plan", show_plan))
}

data Plan is Json {
  settings: Flat<Settings>,
  pairings: List<PairingView>,  // The rest of the plan is about the parts that these don't hold.
  fits: List<Fit> = [],
  near_misses: List<NearMiss> = [],
  purchases: List<Purchase> = [],
  spare_sleeves: List<Label> = [],
  worn_out: List<Label> = [],
  waiting: List<Label> = [],       // These are left out until they're measured again.
  before_buying: List<Task> = [],  // Until this is empty, the purchases could still change.
}

data Fit { shaft: Label, sleeve: Label, gaps: Gaps }
data NearMiss { shaft: Label, sleeve: Label, cut: Cut }

type Purchase = sleeve(SleevePurchase) | shaft(ShaftPurchase) | shaft_and_sleeve(SetPurchase)
Purchase is Json { tag = :member("buy") }

data SleevePurchase { for_shaft: Label, bore: Sizes, turn_first: Cut? }
data ShaftPurchase { replaces: Label, for_sleeve: Label, diameter: Sizes }
data SetPurchase { replaces: Label, min_diameter_um: Length }

type Step = measure | release | turn
data Task { part: Label, step: Step }

// The search runs after the snapshot has ended, so that a large job doesn't hold a connection.
fn show_plan(worker: Worker, request: http.Request, job_id: Int) -> Plan {
  (job, in_job, held) = db.snapshot(tx => {
    found = jobs.find(worker, edit tx, job_id)
    its_parts = parts.all_in(worker, edit tx, found)
    its_pairings = pairings.all_in(worker, edit tx, found, its_parts)
    (found, its_parts, its_pairings)
  })

  request.compute(() => plan_for(job, in_job, held))
}

// ## What a plan has to say

// No pairing holds the part, and it hasn't been cut since it was measured.
spec fn is_free(part: Part) -> Bool { part.pairing_id is none and part.state() == :measured }

spec fn names(label: Label, part: Part) -> Bool { label.id == part.id and label.tag == part.tag }

spec fn names_free(label: Label, part: Part, kind: Kind) -> Bool {
  names(label, part) and part.kind == kind and is_free(part)
}

spec fn is_right_fit(pair: Fit, shaft: Part, sleeve: Part, clearance: Clearance) -> Bool {
  names_free(pair.shaft, shaft, :shaft)
    and names_free(pair.sleeve, sleeve, :sleeve)
    and not shaft.is_worn_out()
    and not sleeve.is_worn_out()
    and fit.clears(shaft.as_shaft().profile, sleeve.as_sleeve().profile, clearance)
    and pair.gaps == fit.gaps_between(shaft.as_shaft().profile, sleeve.as_sleeve().profile)
}

spec fn is_right_near_miss(pair: NearMiss, shaft: Part, sleeve: Part, settings: Settings) -> Bool {
  names_free(pair.shaft, shaft, :shaft)
    and names_free(pair.sleeve, sleeve, :sleeve)
    and not shaft.is_worn_out()
    and not sleeve.is_worn_out()
    and machining.is_right_cut(shaft.as_shaft(), sleeve.as_sleeve(), pair.cut, settings)
}

spec fn is_right_purchase(
  purchase: Purchase,
  shaft: Part,
  in_job: [Part],
  settings: Settings,
) -> Bool {
  match purchase {
    :sleeve(new) => names_free(new.for_shaft, shaft, :shaft)
      and buying.is_right_sleeve(new.bore, new.turn_first, shaft.as_shaft(), settings)
    :shaft(new) => names_free(new.replaces, shaft, :shaft) and any sleeve in in_job {
      names_free(new.for_sleeve, sleeve, :sleeve)
        and buying.is_right_shaft(new.diameter, shaft.as_shaft(), sleeve.as_sleeve(), settings)
    }
    :shaft_and_sleeve(new) => names_free(new.replaces, shaft, :shaft)
      and shaft.is_worn_out()
      and shaft.min_diameter_um == new.min_diameter_um
  }
}

spec fn shaft_of(purchase: Purchase) -> Label {
  match purchase {
    :sleeve(new) => new.for_shaft
    :shaft(new) => new.replaces
    :shaft_and_sleeve(new) => new.replaces
  }
}

spec fn needs_turning(purchase: Purchase) -> Bool {
  purchase is :sleeve(new) and new.turn_first is not none
}

spec fn turning_cost(purchase: Purchase, min_depth: Depth) -> Int {
  if purchase is :sleeve(new) and new.turn_first is some(cut) { cut.cost(min_depth) } else { 0 }
}

// How many times the plan says what becomes of a part. A worn-out shaft's place is the purchase
// that replaces it, and a worn-out sleeve's is the list of scrap.
spec fn places(plan: Plan, part: Part) -> Int {
  plan.waiting.count(label => label.id == part.id) + match part.kind {
    :shaft => plan.fits.count(pair => pair.shaft.id == part.id)
      + plan.near_misses.count(pair => pair.shaft.id == part.id)
      + plan.purchases.count(purchase => shaft_of(purchase).id == part.id)
    :sleeve => plan.fits.count(pair => pair.sleeve.id == part.id)
      + plan.near_misses.count(pair => pair.sleeve.id == part.id)
      + plan.purchases.count(purchase => purchase is :shaft(new) and new.for_sleeve.id == part.id)
      + plan.spare_sleeves.count(label => label.id == part.id)
      + plan.worn_out.count(label => label.id == part.id)
  }
}

spec fn is_due(step: Step, part: Part, held: [PairingView], purchases: [Purchase]) -> Bool {
  match step {
    :measure => part.state() != :measured
    :release => any pairing in held { pairing.shaft.id == part.id and pairing.status == :no_fit }
    :turn => any purchase in purchases {
      purchase is :sleeve(new) and new.for_shaft.id == part.id and new.turn_first is not none
    }
  }
}

// Each task is due, and each part that has one due is listed.
spec fn are_right_tasks(
  tasks: [Task],
  in_job: [Part],
  held: [PairingView],
  purchases: [Purchase],
) -> Bool {
  (every task in tasks {
    any part in in_job {
      names(task.part, part) and is_due(task.step, part, held, purchases)
    }
  })
    and every part in in_job {
      every step: Step {
        if is_due(step, part, held, purchases) {
          any task in tasks { names(task.part, part) }
        }
      }
    }
}

// A shaft that no pairing holds has a sleeve in the plan, or a purchase that can be made now.
spec fn is_provided_for(plan: Plan, shaft: Part) -> Bool {
  plan.fits.any(pair => pair.shaft.id == shaft.id)
    or plan.near_misses.any(pair => pair.shaft.id == shaft.id)
    or plan.purchases.any(
      purchase => shaft_of(purchase).id == shaft.id and not needs_turning(purchase)
    )
}

// ## Working it out

fn plan_for(job: Job, in_job: [Part], held: [PairingView]) -> Plan {
  spec settings = job.settings.value
  claim result.settings == job.settings and result.pairings == held

  // Each line is about parts of this job, under their own labels, and is true of their readings.
  claim every pair in result.fits {
    any shaft in in_job {
      any sleeve in in_job { is_right_fit(pair, shaft, sleeve, settings.clearance) }
    }
  }

  claim every pair in result.near_misses {
    any shaft in in_job {
      any sleeve in in_job { is_right_near_miss(pair, shaft, sleeve, settings) }
    }
  }

  claim every purchase in result.purchases {
    any shaft in in_job { is_right_purchase(purchase, shaft, in_job, settings) }
  }

  claim every label in result.spare_sleeves {
    any part in in_job { names_free(label, part, :sleeve) and not part.is_worn_out() }
  }

  claim every label in result.worn_out {
    any part in in_job { names(label, part) and is_free(part) and part.is_worn_out() }
  }

  claim every label in result.waiting {
    any part in in_job { names(label, part) and part.state() != :measured }
  }

  // Each part that no pairing holds has one place in the plan, and a held part has no other.
  claim if in_job.all_distinct(part => part.id) {
    every part in in_job {
      places(result, part) == if part.pairing_id is none { 1 } else { 0 }
    }
  }

  claim are_right_tasks(result.before_buying, in_job, held, result.purchases)

  // When the shop is told that it can buy, no shaft is left without a sleeve.
  claim if result.before_buying.is_empty() and in_job.all_distinct(part => part.id) {
    every part in in_job {
      part.state() == :measured
        and (if part.kind == :shaft and part.pairing_id is none { is_provided_for(result, part) })
        and every pairing in held {
          if pairing.shaft.id == part.id { pairing.status != :no_fit }
        }
    }
  }

  // No other way to pair the free parts is better, counting every cut that the plan asks for.
  claim every rival: List<Pair> {
    stock = Bench(job, in_job).stock
    cost = result.near_misses.sum(pair => pair.cut.cost(settings.min_depth_um))
      + result.purchases.sum(purchase => turning_cost(purchase, settings.min_depth_um))
    if planner.is_workable(stock, rival) {
      planner.is_no_worse_than(
        stock,
        result.fits.size,
        result.fits.size + result.near_misses.size,
        cost,
        rival,
      )
    }
  }

  bench = Bench(job, in_job)
  choice = planner.choose(bench.stock)
  shortages = buying.shortages(bench.stock, choice)
  (fits, near_misses) = bench.describe(choice.pairs)
  purchases = bench.purchases(shortages)
  before_buying = tasks_before_buying(in_job, held, purchases)
  plan = Plan {
    settings: job.settings,
    pairings: copy held,
    fits,
    near_misses,
    purchases,
    spare_sleeves: bench.spares(choice.pairs, shortages),
    worn_out: worn_out_in(in_job),
    waiting: waiting_in(in_job),
    before_buying,
  }

  spec are_distinct = in_job.all_distinct(part => part.id)
  prove if are_distinct { bench.shafts.all_distinct(part => part.id) }
  prove if are_distinct { bench.sleeves.all_distinct(part => part.id) }
  prove if are_distinct {
    every part in bench.shafts { places(plan, part) == 1 }
  }

  prove if are_distinct {
    every part in bench.sleeves { places(plan, part) == 1 }
  }

  prove every part in in_job {
    if are_distinct and not is_free(part) { places(plan, part) == Int(part.pairing_id is none) }
  } by {
    prove every other in bench.shafts { other.id != part.id }
    prove every other in bench.sleeves { other.id != part.id }
    prove every pair in plan.fits { pair.shaft.id != part.id and pair.sleeve.id != part.id }
    prove every pair in plan.near_misses { pair.shaft.id != part.id and pair.sleeve.id != part.id }
    prove every purchase in plan.purchases { shaft_of(purchase).id != part.id }
    prove every purchase in plan.purchases {
      if purchase is :shaft(new) { new.for_sleeve.id != part.id }
    }

    prove every label in plan.spare_sleeves { label.id != part.id }
  }

  plan
}

// This is kept apart from `is_free`, so that one slip can't change both the plan and its claims.
fn can_be_planned(part: Part) -> Bool { part.pairing_id is none and part.state() == :measured }

fn worn_out_in(in_job: [Part]) -> List<Label> {
  claim every label in result {
    any part in in_job { names(label, part) and is_free(part) and part.is_worn_out() }
  }

  claim if in_job.all_distinct(part => part.id) {
    every part in in_job {
      result.count(label => label.id == part.id) == Int(is_free(part) and part.is_worn_out())
    }
  }

  var labels = List<Label>()
  for part in in_job {
    if can_be_planned(part) and part.is_worn_out() { labels.push(part.label()) }
  }

  labels
}

fn waiting_in(in_job: [Part]) -> List<Label> {
  claim every label in result {
    any part in in_job { names(label, part) and part.state() != :measured }
  }

  claim if in_job.all_distinct(part => part.id) {
    every part in in_job {
      result.count(label => label.id == part.id)
        == Int(part.pairing_id is none and part.state() != :measured)
    }
  }

  in_job
    .filter(part => part.pairing_id is none and part.state() != :measured)
    .map(part => part.label())
}

// These are in the order of `in_job`. No part has two, since a pairing is only `no_fit` while its
// parts are measured, and a purchase is only for a shaft that's measured and isn't held.
fn tasks_before_buying(in_job: [Part], held: [PairingView], purchases: [Purchase]) -> List<Task> {
  claim are_right_tasks(result, in_job, held, purchases)

  var tasks = List<Task>()
  for part in in_job {
    if step_for(part, held, purchases) is some(step) {
      tasks.push(Task { part: part.label(), step })
    }
  }

  tasks
}

fn step_for(part: Part, held: [PairingView], purchases: [Purchase]) -> Step? {
  if part.state() != :measured { return :measure }
  if held.any(pairing => pairing.shaft.id == part.id and pairing.status == :no_fit) {
    return :release
  }

  is_turned_first = purchases.any(purchase => {
    purchase is :sleeve(new) and new.for_shaft.id == part.id and new.turn_first is not none
  })

  if is_turned_first { :turn } else { none }
}

// ## From positions in the stock to labels

// The job's free parts. The stock has their sizes, in the same order.
type Bench { shafts: List<Part>, sleeves: List<Part>, stock: Stock }
  claim @stock.shafts.size == @shafts.size and @stock.sleeves.size == @sleeves.size
  claim every row, part in @shafts {
    is_free(part)
      and part.kind == :shaft
      and part.as_shaft() returns _
      and part.as_shaft() == @stock.shafts[row]
  }

  claim every column, part in @sleeves {
    is_free(part)
      and part.kind == :sleeve
      and part.as_sleeve() returns _
      and part.as_sleeve() == @stock.sleeves[column]
  }

fn Bench.new(job: Job, in_job: [Part]) -> Bench {
  claim result.stock.settings == job.settings.value
  claim identical(result.shafts, in_job.filter(part => is_free(part) and part.kind == :shaft))
  claim identical(result.sleeves, in_job.filter(part => is_free(part) and part.kind == :sleeve))

  shafts = in_job.filter(part => can_be_planned(part) and part.kind == :shaft)
  sleeves = in_job.filter(part => can_be_planned(part) and part.kind == :sleeve)
  stock = Stock {
    settings: job.settings.value,
    points: job.points,
    shafts: shafts.map(part => part.as_shaft()),
    sleeves: sleeves.map(part => part.as_sleeve()),
  }

  Bench { shafts, sleeves, stock }
}

fn Bench.describe(self, pairs: [Pair]) -> (List<Fit>, List<NearMiss>) {
  proved require planner.is_workable(@stock, pairs)
  claim every pair in result.0 {
    any shaft in @shafts {
      any sleeve in @sleeves { is_right_fit(pair, shaft, sleeve, @stock.settings.clearance) }
    }
  }

  claim every pair in result.1 {
    any shaft in @shafts {
      any sleeve in @sleeves { is_right_near_miss(pair, shaft, sleeve, @stock.settings) }
    }
  }

  claim result.0.size == planner.uncut_count(@stock, pairs)
    and result.0.size + result.1.size == pairs.size
  claim result.1.sum(pair => pair.cut.cost(@stock.settings.min_depth_um))
    == planner.paired_cost(@stock, pairs)
  claim if @shafts.all_distinct(part => part.id) {
    every row, part in @shafts {
      result.0.count(pair => pair.shaft.id == part.id)
          + result.1.count(pair => pair.shaft.id == part.id)
        == Int(pairs.any(pair => pair.row == row))
    }
  }

  claim if @sleeves.all_distinct(part => part.id) {
    every column, part in @sleeves {
      result.0.count(pair => pair.sleeve.id == part.id)
          + result.1.count(pair => pair.sleeve.id == part.id)
        == Int(pairs.any(pair => pair.column == column))
    }
  }

  var fits = List<Fit>(), near_misses = List<NearMiss>()
  for pair in pairs {
    (shaft, sleeve) = (@shafts[pair.row].label(), @sleeves[pair.column].label())
    match @stock.remedy(pair) else panic("a chosen pair has a remedy") {
      :as_is => {
        gaps =
          fit.gaps_between(@stock.shafts[pair.row].profile, @stock.sleeves[pair.column].profile)
        fits.push(Fit { shaft, sleeve, gaps })
      }
      :cut(cut) => near_misses.push(NearMiss { shaft, sleeve, cut })
    }
  }

  (fits, near_misses)
}

fn Bench.purchases(self, shortages: [Shortage]) -> List<Purchase> {
  proved require shortages.all_distinct(shortage => shortage.shaft)
  proved require every shortage in shortages {
    every other in shortages {
      if shortage.need is :shaft(_, spare) and other.keeps(spare) { other.shaft == shortage.shaft }
    }
  }

  proved require every shortage in shortages {
    shortage.shaft < @shafts.size
      and buying.will_fit(shortage.need, @stock.shafts[shortage.shaft], @stock)
  }

  claim every purchase in result {
    any shaft in @shafts {
      is_right_purchase(purchase, shaft, @sleeves, @stock.settings)
    }
  }

  claim result.sum(purchase => turning_cost(purchase, @stock.settings.min_depth_um))
    == shortages.sum(shortage => buying.turning_cost(shortage.need, @stock))

  claim if @shafts.all_distinct(part => part.id) {
    every row, part in @shafts {
      result.count(purchase => shaft_of(purchase).id == part.id)
        == Int(shortages.any(shortage => shortage.shaft == row))
    }
  }

  claim if @sleeves.all_distinct(part => part.id) {
    every column, part in @sleeves {
      result.count(purchase => purchase is :shaft(new) and new.for_sleeve.id == part.id)
        == Int(shortages.any(shortage => shortage.keeps(column)))
    }
  }

  shortages.map(shortage => purchase_for(shortage, @shafts[shortage.shaft], @sleeves))
}

fn Bench.spares(self, pairs: [Pair], shortages: [Shortage]) -> List<Label> {
  claim every label in result {
    any part in @sleeves { names(label, part) and not part.is_worn_out() }
  }

  claim if @sleeves.all_distinct(part => part.id) {
    every column, part in @sleeves {
      result.count(label => label.id == part.id) == Int(
        not part.is_worn_out()
          and not pairs.any(pair => pair.column == column)
          and not shortages.any(shortage => shortage.keeps(column))
      )
    }
  }

  var spares = List<Label>()
  for column, sleeve in @sleeves {
    is_used =
      pairs.any(pair => pair.column == column) or shortages.any(shortage => shortage.keeps(column))
    if not is_used and not sleeve.is_worn_out() { spares.push(sleeve.label()) }
  }

  spares
}

fn purchase_for(shortage: Shortage, shaft: Part, sleeves: [Part]) -> Purchase {
  match shortage.need {
    :sleeve(bore, turn_first) =>
      :sleeve(SleevePurchase { for_shaft: shaft.label(), bore, turn_first })
    :shaft(diameter, spare) => :shaft(ShaftPurchase {
      replaces: shaft.label(),
      for_sleeve: sleeves[spare].label(),
      diameter,
    })
    :shaft_and_sleeve => :shaft_and_sleeve(SetPurchase {
      replaces: shaft.label(),
      min_diameter_um: shaft.as_shaft().min_diameter,
    })
  }
}
