// What to buy for the shafts that couldn't be paired. A new part is taken to be round and straight.
import json { Json }
import ./fit { Clearance, Leeway, Settings, Shaft, Sleeve }
import ./machining { Cut, largest, smallest }
import ./matching { Pair }
import ./planner { Choice, Stock }

// The diameters that a new part may have, including both ends.
pub data Sizes { min_um: Int, max_um: Int }
pub Sizes is Json

pub type Need =
  // If the shaft is too oval or tapered for enough round bores, it has to be turned first.
  | sleeve(bore: Sizes, turn_first: Cut?)
  // These two replace a shaft that's worn out. `spare` is the position of a sleeve in the stock.
  | shaft(diameter: Sizes, spare: Size)
  | shaft_and_sleeve

// A shaft that's left without a pair, by its position in the stock. A plan has a purchase for it.
pub data Shortage { shaft: Size, need: Need }

// Whether this is a new shaft for the sleeve at that position in the stock.
pub fn Shortage.keeps(self, sleeve: Size) -> Bool { @need is :shaft(_, spare) and spare == sleeve }

// The clearance holds between all of a new sleeve's sizes and all of the shaft.
spec fn bores_suit(bore: Sizes, shaft: Shaft, clearance: Clearance) -> Bool {
  bore.min_um <= bore.max_um and every span in shaft.profile {
    bore.min_um - span.high >= clearance.min_um and bore.max_um - span.low <= clearance.max_um
  }
}

spec fn bores_suit_if_turned(bore: Sizes, shaft: Shaft, to: Int, clearance: Clearance) -> Bool {
  bore.min_um <= bore.max_um and every span in shaft.profile {
    bore.min_um - min(span.high, to) >= clearance.min_um
      and bore.max_um - min(span.low, to) <= clearance.max_um
  }
}

spec fn diameters_suit(diameter: Sizes, sleeve: Sleeve, clearance: Clearance) -> Bool {
  diameter.min_um <= diameter.max_um and every span in sleeve.profile {
    span.low - diameter.max_um >= clearance.min_um
      and span.high - diameter.min_um <= clearance.max_um
  }
}

// A supplier who aims at the middle of these sizes may miss by the leeway, on either side.
spec fn leaves_room(sizes: Sizes, leeway: Leeway) -> Bool {
  sizes.max_um - sizes.min_um >= 2 * leeway
}

// Wherever the turning lands, it's safe, and all of these bores fit.
spec fn turning_works(bore: Sizes, shaft: Shaft, to: Int, settings: Settings) -> Bool {
  leeway = settings.tolerance.cut_um
  every landing in to - leeway..=to + leeway {
    machining.is_safe_to_turn(shaft, landing)
      and bores_suit_if_turned(bore, shaft, landing, settings.clearance)
  }
}

// A new sleeve of these sizes can be supplied, and fits the shaft. That's only turned first if too
// few round bores would fit it otherwise, and no deeper than it has to be or than the minimum
// depth. It's only turned less than that where any more could take it under its minimum diameter.
pub spec fn is_right_sleeve(
  bore: Sizes,
  turn_first: Cut?,
  shaft: Shaft,
  settings: Settings,
) -> Bool {
  Settings { clearance, tolerance, min_depth_um } = settings
  if not leaves_room(bore, tolerance.purchase_um) { return false }

  cut = turn_first else return not shaft.is_worn_out() and bores_suit(bore, shaft, clearance)
  cut.part == :shaft
    and cut.allows(cut.to_um)
    and cut.depth_um == largest(shaft.profile) - cut.to_um
    and (cut.depth_um >= min_depth_um or cut.to_um - tolerance.cut_um == shaft.min_diameter)
    and (every to: Int { cut.allows(to) == turning_works(bore, shaft, to, settings) })
    and every other: Sizes, landing: Int {
      if leaves_room(other, tolerance.purchase_um)
          and bores_suit_if_turned(other, shaft, landing, clearance) {
        landing < largest(shaft.profile)
          and (landing <= cut.to_um + tolerance.cut_um or cut.depth_um <= min_depth_um)
      }
    }
}

// Even the thinnest of these new shafts is 1% over the minimum diameter.
spec fn leaves_life(diameter: Sizes, worn: Shaft) -> Bool {
  100 * (diameter.min_um - worn.min_diameter) >= worn.min_diameter
}

// A new shaft of these sizes is needed, can be supplied, has life in it, and fits a sleeve that's
// sound.
pub spec fn is_right_shaft(
  diameter: Sizes,
  worn: Shaft,
  sleeve: Sleeve,
  settings: Settings,
) -> Bool {
  worn.is_worn_out()
    and leaves_room(diameter, settings.tolerance.purchase_um)
    and leaves_life(diameter, worn)
    and not sleeve.is_worn_out()
    and diameters_suit(diameter, sleeve, settings.clearance)
}

// Buying this gives the shaft's roller a pair that fits, and neither part of it is worn out.
pub spec fn will_fit(need: Need, shaft: Shaft, stock: Stock) -> Bool {
  match need {
    :sleeve(bore, turn_first) => is_right_sleeve(bore, turn_first, shaft, stock.settings)
    :shaft(diameter, spare) => spare < stock.sleeves.size
      and is_right_shaft(diameter, shaft, stock.sleeves[spare], stock.settings)
    :shaft_and_sleeve => shaft.is_worn_out()
  }
}

pub spec fn turning_cost(need: Need, stock: Stock) -> Int {
  if need is :sleeve(_, some(cut)) { cut.cost(stock.settings.min_depth_um) } else { 0 }
}

fn sleeve_for(shaft: Shaft, stock: Stock) -> Need {
  claim if not shaft.is_worn_out() { will_fit(result, shaft, stock) }
  claim result is :sleeve(_, _)

  Settings { clearance, tolerance, .. } = stock.settings
  turn_first = machining.turning_for_new_sleeve(shaft, stock.settings)
  var thinnest: Int = smallest(shaft.profile), thickest: Int = largest(shaft.profile)
  if turn_first is some(cut) {
    thinnest = min(thinnest, cut.to_um - tolerance.cut_um)
    thickest = cut.to_um + tolerance.cut_um
  }

  bore = Sizes { min_um: thickest + clearance.min_um, max_um: thinnest + clearance.max_um }
  :sleeve(bore, turn_first)
}

// The sizes of a new shaft that would replace a worn one, have some metal to wear, and fit this
// sleeve as it is. Returns none if there are too few for a supplier to hit one.
pub fn replacement(worn: Shaft, sleeve: Sleeve, settings: Settings) -> Sizes? {
  claim if result is some(diameter) {
    not sleeve.is_worn_out()
      and leaves_room(diameter, settings.tolerance.purchase_um)
      and leaves_life(diameter, worn)
      and diameters_suit(diameter, sleeve, settings.clearance)
  }

  (clearance, leeway) = (settings.clearance, settings.tolerance.purchase_um)
  with_life = worn.min_diameter + worn.min_diameter.ceil_div(100)
  min_um = max(with_life, largest(sleeve.profile) - clearance.max_um)
  max_um = smallest(sleeve.profile) - clearance.min_um
  if sleeve.is_worn_out() or max_um - min_um < 2 * leeway { none } else { Sizes { min_um, max_um } }
}

fn need_of(row: Size, stock: Stock, reuses: [Pair]) -> Need {
  require row < stock.shafts.size
  claim will_fit(result, stock.shafts[row], stock)
  claim turning_cost(result, stock) == stock.cost_if_unpaired(row)
  claim if result is :shaft(_, spare) { reuses.has(Pair { row, column: spare }) }

  shaft = stock.shafts[row]
  if not shaft.is_worn_out() { return sleeve_for(shaft, stock) }

  reuse = reuses.first_where(reuse => reuse.row == row) else return :shaft_and_sleeve
  diameter = replacement(shaft, stock.sleeves[reuse.column], stock.settings)
    else panic("a sleeve is only kept for a shaft that it suits")
  :shaft(diameter, reuse.column)
}

pub fn shortages(stock: Stock, choice: Choice) -> List<Shortage> {
  proved require planner.reuses_only_spares(choice)
  spec pairs = choice.pairs

  // Each shaft is either paired or on the list, once.
  claim every row in 0..stock.shafts.size {
    result.any(shortage => shortage.shaft == row) != pairs.any(pair => pair.row == row)
  }

  claim result.all_distinct(shortage => shortage.shaft)
  claim result.sum(shortage => turning_cost(shortage.need, stock))
    == planner.unpaired_cost(stock, pairs)

  claim every shortage in result {
    shortage.shaft < stock.shafts.size
      and will_fit(shortage.need, stock.shafts[shortage.shaft], stock)
  }

  // A sleeve that's kept for a new shaft isn't promised to any other.
  claim every shortage in result {
    if shortage.need is :shaft(_, spare) {
      pairs.all(pair => pair.column != spare) and every other in result {
        if other.need is :shaft(_, same) and same == spare { other.shaft == shortage.shaft }
      }
    }
  }

  var list = List<Shortage>()
  for row in 0..stock.shafts.size {
    invariant every shortage in list {
      shortage.shaft < row
        and will_fit(shortage.need, stock.shafts[shortage.shaft], stock)
        and if shortage.need is :shaft(_, spare) {
          choice.reuses.has(Pair { row: shortage.shaft, column: spare })
        }
    }

    if not choice.pairs.any(pair => pair.row == row) {
      list.push(Shortage { shaft: row, need: need_of(row, stock, choice.reuses) })
    }
  }

  list
}
