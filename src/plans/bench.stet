// The planner and buying.stet know a part by its position in the stock, and a plan by its label.
part of plans

// The job's free parts. The stock has their sizes, in the same order.
type Bench { shafts: List<Part>, sleeves: List<Part>, stock: Stock }
  claim @stock.shafts.size == @shafts.size and @stock.sleeves.size == @sleeves.size
  claim every row, part in @shafts {
    is_free(part)
      and part.kind == :shaft
      and part.as_shaft() returns _
      and part.as_shaft() == @stock.shafts[row]
  }

  claim every column, part in @sleeves {
    is_free(part)
      and part.kind == :sleeve
      and part.as_sleeve() returns _
      and part.as_sleeve() == @stock.sleeves[column]
  }

fn Bench.new(job: Job, in_job: [Part]) -> Bench {
  claim result.stock.settings == job.settings.value
  claim identical(result.shafts, in_job.filter(part => is_free(part) and part.kind == :shaft))
  claim identical(result.sleeves, in_job.filter(part => is_free(part) and part.kind == :sleeve))

  shafts = in_job.filter(part => can_be_planned(part) and part.kind == :shaft)
  sleeves = in_job.filter(part => can_be_planned(part) and part.kind == :sleeve)
  stock = Stock {
    settings: job.settings.value,
    points: job.points,
    shafts: shafts.map(part => part.as_shaft()),
    sleeves: sleeves.map(part => part.as_sleeve()),
  }

  Bench { shafts, sleeves, stock }
}

fn Bench.describe(self, pairs: [Pair]) -> (List<Fit>, List<NearMiss>) {
  proved require planner.is_workable(@stock, pairs)
  claim every pair in result.0 {
    any shaft in @shafts {
      any sleeve in @sleeves { is_right_fit(pair, shaft, sleeve, @stock.settings.clearance) }
    }
  }

  claim every pair in result.1 {
    any shaft in @shafts {
      any sleeve in @sleeves { is_right_near_miss(pair, shaft, sleeve, @stock.settings) }
    }
  }

  claim result.0.size == planner.uncut_count(@stock, pairs)
    and result.0.size + result.1.size == pairs.size
  claim result.1.sum(pair => pair.cut.cost(@stock.settings.min_depth_um))
    == planner.paired_cost(@stock, pairs)
  claim if @shafts.all_distinct(part => part.id) {
    every row, part in @shafts {
      result.0.count(pair => pair.shaft.id == part.id)
          + result.1.count(pair => pair.shaft.id == part.id)
        == Int(pairs.any(pair => pair.row == row))
    }
  }

  claim if @sleeves.all_distinct(part => part.id) {
    every column, part in @sleeves {
      result.0.count(pair => pair.sleeve.id == part.id)
          + result.1.count(pair => pair.sleeve.id == part.id)
        == Int(pairs.any(pair => pair.column == column))
    }
  }

  var fits = List<Fit>(), near_misses = List<NearMiss>()
  for pair in pairs {
    (shaft, sleeve) = (@shafts[pair.row].label(), @sleeves[pair.column].label())
    match @stock.remedy(pair) else panic("a chosen pair has a remedy") {
      :as_is => {
        gaps =
          fit.gaps_between(@stock.shafts[pair.row].profile, @stock.sleeves[pair.column].profile)
        fits.push(Fit { shaft, sleeve, gaps })
      }
      :cut(cut) => near_misses.push(NearMiss { shaft, sleeve, cut })
    }
  }

  (fits, near_misses)
}

fn Bench.purchases(self, shortages: [Shortage]) -> List<Purchase> {
  proved require shortages.all_distinct(shortage => shortage.shaft)
  proved require every shortage in shortages {
    every other in shortages {
      if shortage.need is :shaft(_, spare) and other.keeps(spare) { other.shaft == shortage.shaft }
    }
  }

  proved require every shortage in shortages {
    shortage.shaft < @shafts.size
      and buying.will_fit(shortage.need, @stock.shafts[shortage.shaft], @stock)
  }

  claim every purchase in result {
    any shaft in @shafts {
      is_right_purchase(purchase, shaft, @sleeves, @stock.settings)
    }
  }

  claim result.sum(purchase => turning_cost(purchase, @stock.settings.min_depth_um))
    == shortages.sum(shortage => buying.turning_cost(shortage.need, @stock))

  claim if @shafts.all_distinct(part => part.id) {
    every row, part in @shafts {
      result.count(purchase => shaft_of(purchase).id == part.id)
        == Int(shortages.any(shortage => shortage.shaft == row))
    }
  }

  claim if @sleeves.all_distinct(part => part.id) {
    every column, part in @sleeves {
      result.count(purchase => purchase is :shaft(new) and new.for_sleeve.id == part.id)
        == Int(shortages.any(shortage => shortage.keeps(column)))
    }
  }

  shortages.map(shortage => purchase_for(shortage, @shafts[shortage.shaft], @sleeves))
}

fn Bench.spares(self, pairs: [Pair], shortages: [Shortage]) -> List<Label> {
  claim every label in result {
    any part in @sleeves { names(label, part) and not part.is_worn_out() }
  }

  claim if @sleeves.all_distinct(part => part.id) {
    every column, part in @sleeves {
      result.count(label => label.id == part.id) == Int(
        not part.is_worn_out()
          and not pairs.any(pair => pair.column == column)
          and not shortages.any(shortage => shortage.keeps(column))
      )
    }
  }

  var spares = List<Label>()
  for column, sleeve in @sleeves {
    is_used =
      pairs.any(pair => pair.column == column) or shortages.any(shortage => shortage.keeps(column))
    if not is_used and not sleeve.is_worn_out() { spares.push(sleeve.label()) }
  }

  spares
}

fn purchase_for(shortage: Shortage, shaft: Part, sleeves: [Part]) -> Purchase {
  match shortage.need {
    :sleeve(bore, turn_first) =>
      :sleeve(SleevePurchase { for_shaft: shaft.label(), bore, turn_first })
    :shaft(diameter, spare) => :shaft(ShaftPurchase {
      replaces: shaft.label(),
      for_sleeve: sleeves[spare].label(),
      diameter,
    })
    :shaft_and_sleeve => :shaft_and_sleeve(SetPurchase {
      replaces: shaft.label(),
      min_diameter_um: shaft.as_shaft().min_diameter,
    })
  }
}
