// Puts a job's plan together. The claims on `plan_for` are what README.md calls proved of a plan.
part of plans

fn plan_for(job: Job, in_job: [Part], held: [PairingView]) -> Plan {
  spec settings = job.settings.value
  claim result.settings == job.settings and result.pairings == held

  // Each line is about parts of this job, under their own labels, and is true of their readings.
  // So whatever is chosen, nobody is told to assemble a pair that would bind, rattle or break.
  claim every pair in result.fits {
    any shaft in in_job {
      any sleeve in in_job { is_right_fit(pair, shaft, sleeve, settings.clearance) }
    }
  }

  claim every pair in result.near_misses {
    any shaft in in_job {
      any sleeve in in_job { is_right_near_miss(pair, shaft, sleeve, settings) }
    }
  }

  claim every purchase in result.purchases {
    any shaft in in_job { is_right_purchase(purchase, shaft, in_job, settings) }
  }

  claim every label in result.spare_sleeves {
    any part in in_job { names_free(label, part, :sleeve) and not part.is_worn_out() }
  }

  claim every label in result.worn_out {
    any part in in_job { names(label, part) and is_free(part) and part.is_worn_out() }
  }

  claim every label in result.waiting {
    any part in in_job { names(label, part) and part.state() != :measured }
  }

  // Each part that no pairing holds has one place in the plan, and a held part has no other.
  claim if in_job.all_distinct(part => part.id) {
    every part in in_job {
      places(result, part) == if part.pairing_id is none { 1 } else { 0 }
    }
  }

  claim are_right_tasks(result.before_buying, in_job, held, result.purchases)

  // When the shop is told that it can buy, no shaft is left without a sleeve.
  claim if result.before_buying.is_empty() and in_job.all_distinct(part => part.id) {
    every part in in_job {
      part.state() == :measured
        and (if part.kind == :shaft and part.pairing_id is none { is_provided_for(result, part) })
        and every pairing in held {
          if pairing.shaft.id == part.id { pairing.status != :no_fit }
        }
    }
  }

  // No other way to pair the free parts is better, counting every cut that the plan asks for.
  claim every rival: List<Pair> {
    stock = Bench(job, in_job).stock
    cost = result.near_misses.sum(pair => pair.cut.cost(settings.min_depth_um))
      + result.purchases.sum(purchase => turning_cost(purchase, settings.min_depth_um))
    if planner.is_workable(stock, rival) {
      planner.is_no_worse_than(
        stock,
        result.fits.size,
        result.fits.size + result.near_misses.size,
        cost,
        rival,
      )
    }
  }

  bench = Bench(job, in_job)
  choice = planner.choose(bench.stock)
  shortages = buying.shortages(bench.stock, choice)
  (fits, near_misses) = bench.describe(choice.pairs)
  purchases = bench.purchases(shortages)
  before_buying = tasks_before_buying(in_job, held, purchases)
  plan = Plan {
    settings: job.settings,
    pairings: copy held,
    fits,
    near_misses,
    purchases,
    spare_sleeves: bench.spares(choice.pairs, shortages),
    worn_out: worn_out_in(in_job),
    waiting: waiting_in(in_job),
    before_buying,
  }

  spec are_distinct = in_job.all_distinct(part => part.id)
  prove if are_distinct { bench.shafts.all_distinct(part => part.id) }
  prove if are_distinct { bench.sleeves.all_distinct(part => part.id) }
  prove if are_distinct {
    every part in bench.shafts { places(plan, part) == 1 }
  }

  prove if are_distinct {
    every part in bench.sleeves { places(plan, part) == 1 }
  }

  prove every part in in_job {
    if are_distinct and not is_free(part) { places(plan, part) == Int(part.pairing_id is none) }
  } by {
    prove every other in bench.shafts { other.id != part.id }
    prove every other in bench.sleeves { other.id != part.id }
    prove every pair in plan.fits { pair.shaft.id != part.id and pair.sleeve.id != part.id }
    prove every pair in plan.near_misses { pair.shaft.id != part.id and pair.sleeve.id != part.id }
    prove every purchase in plan.purchases { shaft_of(purchase).id != part.id }
    prove every purchase in plan.purchases {
      if purchase is :shaft(new) { new.for_sleeve.id != part.id }
    }

    prove every label in plan.spare_sleeves { label.id != part.id }
  }

  plan
}

// This is kept apart from `is_free`, so that one slip can't change both the plan and its claims.
fn can_be_planned(part: Part) -> Bool { part.pairing_id is none and part.state() == :measured }

fn worn_out_in(in_job: [Part]) -> List<Label> {
  claim every label in result {
    any part in in_job { names(label, part) and is_free(part) and part.is_worn_out() }
  }

  claim if in_job.all_distinct(part => part.id) {
    every part in in_job {
      result.count(label => label.id == part.id) == Int(is_free(part) and part.is_worn_out())
    }
  }

  var labels = List<Label>()
  for part in in_job {
    if can_be_planned(part) and part.is_worn_out() { labels.push(part.label()) }
  }

  labels
}

fn waiting_in(in_job: [Part]) -> List<Label> {
  claim every label in result {
    any part in in_job { names(label, part) and part.state() != :measured }
  }

  claim if in_job.all_distinct(part => part.id) {
    every part in in_job {
      result.count(label => label.id == part.id)
        == Int(part.pairing_id is none and part.state() != :measured)
    }
  }

  in_job
    .filter(part => part.pairing_id is none and part.state() != :measured)
    .map(part => part.label())
}
