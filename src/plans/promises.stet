// What a plan has to say. `plan_for` is proved to keep to these, and no code that runs calls them.
part of plans

// No pairing holds the part, and it hasn't been cut since it was measured.
spec fn is_free(part: Part) -> Bool { part.pairing_id is none and part.state() == :measured }

spec fn names(label: Label, part: Part) -> Bool { label.id == part.id and label.tag == part.tag }

spec fn names_free(label: Label, part: Part, kind: Kind) -> Bool {
  names(label, part) and part.kind == kind and is_free(part)
}

spec fn is_right_fit(pair: Fit, shaft: Part, sleeve: Part, clearance: Clearance) -> Bool {
  names_free(pair.shaft, shaft, :shaft)
    and names_free(pair.sleeve, sleeve, :sleeve)
    and not shaft.is_worn_out()
    and not sleeve.is_worn_out()
    and fit.clears(shaft.as_shaft().profile, sleeve.as_sleeve().profile, clearance)
    and pair.gaps == fit.gaps_between(shaft.as_shaft().profile, sleeve.as_sleeve().profile)
}

spec fn is_right_near_miss(pair: NearMiss, shaft: Part, sleeve: Part, settings: Settings) -> Bool {
  names_free(pair.shaft, shaft, :shaft)
    and names_free(pair.sleeve, sleeve, :sleeve)
    and not shaft.is_worn_out()
    and not sleeve.is_worn_out()
    and machining.is_right_cut(shaft.as_shaft(), sleeve.as_sleeve(), pair.cut, settings)
}

spec fn is_right_purchase(
  purchase: Purchase,
  shaft: Part,
  in_job: [Part],
  settings: Settings,
) -> Bool {
  match purchase {
    :sleeve(new) => names_free(new.for_shaft, shaft, :shaft)
      and buying.is_right_sleeve(new.bore, new.turn_first, shaft.as_shaft(), settings)
    :shaft(new) => names_free(new.replaces, shaft, :shaft) and any sleeve in in_job {
      names_free(new.for_sleeve, sleeve, :sleeve)
        and buying.is_right_shaft(new.diameter, shaft.as_shaft(), sleeve.as_sleeve(), settings)
    }
    :shaft_and_sleeve(new) => names_free(new.replaces, shaft, :shaft)
      and shaft.is_worn_out()
      and shaft.min_diameter_um == new.min_diameter_um
  }
}

spec fn shaft_of(purchase: Purchase) -> Label {
  match purchase {
    :sleeve(new) => new.for_shaft
    :shaft(new) => new.replaces
    :shaft_and_sleeve(new) => new.replaces
  }
}

spec fn needs_turning(purchase: Purchase) -> Bool {
  purchase is :sleeve(new) and new.turn_first is not none
}

spec fn turning_cost(purchase: Purchase, min_depth: Depth) -> Int {
  if purchase is :sleeve(new) and new.turn_first is some(cut) { cut.cost(min_depth) } else { 0 }
}

// How many times the plan says what becomes of a part. A worn-out shaft's place is the purchase
// that replaces it, and a worn-out sleeve's is the list of scrap.
spec fn places(plan: Plan, part: Part) -> Int {
  plan.waiting.count(label => label.id == part.id) + match part.kind {
    :shaft => plan.fits.count(pair => pair.shaft.id == part.id)
      + plan.near_misses.count(pair => pair.shaft.id == part.id)
      + plan.purchases.count(purchase => shaft_of(purchase).id == part.id)
    :sleeve => plan.fits.count(pair => pair.sleeve.id == part.id)
      + plan.near_misses.count(pair => pair.sleeve.id == part.id)
      + plan.purchases.count(purchase => purchase is :shaft(new) and new.for_sleeve.id == part.id)
      + plan.spare_sleeves.count(label => label.id == part.id)
      + plan.worn_out.count(label => label.id == part.id)
  }
}

spec fn is_due(step: Step, part: Part, held: [PairingView], purchases: [Purchase]) -> Bool {
  match step {
    :measure => part.state() != :measured
    :release => any pairing in held { pairing.shaft.id == part.id and pairing.status == :no_fit }
    :turn => any purchase in purchases {
      purchase is :sleeve(new) and new.for_shaft.id == part.id and new.turn_first is not none
    }
  }
}

// Each task is due, and each part that has one due is listed.
spec fn are_right_tasks(
  tasks: [Task],
  in_job: [Part],
  held: [PairingView],
  purchases: [Purchase],
) -> Bool {
  (every task in tasks {
    any part in in_job {
      names(task.part, part) and is_due(task.step, part, held, purchases)
    }
  })
    and every part in in_job {
      every step: Step {
        if is_due(step, part, held, purchases) {
          any task in tasks { names(task.part, part) }
        }
      }
    }
}

// A shaft that no pairing holds has a sleeve in the plan, or a purchase that can be made now.
spec fn is_provided_for(plan: Plan, shaft: Part) -> Bool {
  plan.fits.any(pair => pair.shaft.id == shaft.id)
    or plan.near_misses.any(pair => pair.shaft.id == shaft.id)
    or plan.purchases.any(
      purchase => shaft_of(purchase).id == shaft.id and not needs_turning(purchase)
    )
}
