// Chooses which shaft goes with which sleeve.
import ./buying
import ./fit { PointCount, Settings, Shaft, Sleeve }
import ./machining { Cost, Remedy, max_cost }
import ./matching { Pair, Weight }

pub const max_parts = 500  // The most shafts in a job, and the most sleeves.

// The parts that are free to be paired, in the order entered, which settles ties. In a Pair, the
// row is a shaft and the column is a sleeve.
pub data Stock {
  settings: Settings,
  points: PointCount,
  shafts: List<Shaft>,
  sleeves: List<Sleeve>,
}
  where settings.clearance.has_room_for(settings.tolerance),
    shafts.size <= max_parts,
    sleeves.size <= max_parts,
    shafts.all(shaft => shaft.profile.size == points),
    sleeves.all(sleeve => sleeve.profile.size == points)

pub fn Stock.remedy(self, pair: Pair) -> Remedy? {
  claim never panics
  claim terminates
  claim if pair.row < @shafts.size and pair.column < @sleeves.size {
    result == machining.remedy(@shafts[pair.row], @sleeves[pair.column], @settings)
  } else {
    result is none
  }

  machining.remedy(try @shafts.get(pair.row), try @sleeves.get(pair.column), @settings)
}

// The cost of the turning that the shaft in this row needs if a new sleeve is bought for it.
pub fn Stock.cost_if_unpaired(self, row: Int) -> Cost {
  claim never panics
  claim terminates

  shaft = @shafts.get(row) else return 0
  machining.turning_for_new_sleeve(shaft, @settings)?.cost(@settings.min_depth_um) else 0
}

// No part is used twice, and each pair fits as it is or after a cut.
pub spec fn is_workable(stock: Stock, pairs: [Pair]) -> Bool {
  matching.shares_nothing(pairs) and every pair in pairs { stock.remedy(pair) is not none }
}

pub spec fn uncut_count(stock: Stock, pairs: [Pair]) -> Int {
  pairs.count(pair => stock.remedy(pair) is some(:as_is))
}

pub spec fn paired_cost(stock: Stock, pairs: [Pair]) -> Int {
  pairs.sum(pair => if stock.remedy(pair) is some(:cut(cut)) {
    cut.cost(stock.settings.min_depth_um)
  } else {
    0
  })
}

spec fn cost_left(stock: Stock, pairs: [Pair], row: Int) -> Int {
  if pairs.any(pair => pair.row == row) { 0 } else { stock.cost_if_unpaired(row) }
}

pub spec fn unpaired_cost(stock: Stock, pairs: [Pair]) -> Int {
  range_list(0, stock.shafts.size).sum(row => cost_left(stock, pairs, row))
}

// All of the cutting that follows from these pairs, including that of the shafts they leave out.
spec fn total_cost(stock: Stock, pairs: [Pair]) -> Int {
  paired_cost(stock, pairs) + unpaired_cost(stock, pairs)
}

// The most uncut pairs come first, then the most pairs in all, and then the least cutting.
pub spec fn is_no_worse_than(
  stock: Stock,
  uncut: Int,
  paired: Int,
  cost: Int,
  rival: [Pair],
) -> Bool {
  if uncut != uncut_count(stock, rival) {
    uncut > uncut_count(stock, rival)
  } else if paired != rival.size {
    paired > rival.size
  } else {
    cost <= total_cost(stock, rival)
  }
}

spec fn is_no_worse(stock: Stock, pairs: [Pair], rival: [Pair]) -> Bool {
  is_no_worse_than(stock, uncut_count(stock, pairs), pairs.size, total_cost(stock, pairs), rival)
}

// A reuse keeps a sleeve for the new shaft that will replace a worn-out one.
pub data Choice { pairs: List<Pair>, reuses: List<Pair> }

pub spec fn reuses_only_spares(choice: Choice) -> Bool {
  matching.shares_nothing(choice.reuses) and every reuse in choice.reuses {
    every pair in choice.pairs { pair.column != reuse.column }
  }
}

fn Stock.can_reuse(self, pair: Pair) -> Bool {
  claim never panics
  claim terminates

  shaft = @shafts.get(pair.row) else return false
  sleeve = @sleeves.get(pair.column) else return false
  shaft.is_worn_out() and buying.replacement(shaft, sleeve, @settings) is not none
}

// One unit of cost outweighs all the reuses that a job could have, one more pair outweighs all
// of its cutting, and one more uncut pair outweighs all of its pairs. So a single matching meets
// the priorities in order. Several in turn wouldn't, since one could use up a sleeve that the next
// needed, when another would have done. Plans that are equally good weigh exactly the same.
const cost_weight = max_parts + 1
const pair_weight = (2 * max_parts + 1) * max_cost * cost_weight
const uncut_weight = (max_parts + 1) * pair_weight

// A pair is charged for its own cut, and credited with the one that it saves its shaft.
fn Stock.weigh(self, pair: Pair, cost_saved: Cost) -> Weight {
  match @remedy(pair) {
    none => Int(@can_reuse(pair))
    some(:as_is) => pair_weight + cost_saved * cost_weight + uncut_weight
    some(:cut(cut)) => pair_weight + (cost_saved - cut.cost(@settings.min_depth_um)) * cost_weight
  }
}

pub fn choose(stock: Stock) -> Choice {
  claim is_workable(stock, result.pairs) and reuses_only_spares(result)

  claim every rival: List<Pair> {
    if is_workable(stock, rival) { is_no_worse(stock, result.pairs, rival) }
  }

  weights = weights_of(stock)
  matched = matching.heaviest(weights, stock.sleeves.size)
  pairs = matched.filter(pair => stock.remedy(pair) is not none)
  reuses = matched.filter(pair => stock.remedy(pair) is none)
  proof reuses_only_break_ties(stock, weights, matched)
  prove is_workable(stock, pairs)
  prove every rival: List<Pair> {
    if is_workable(stock, rival) { is_no_worse(stock, pairs, rival) }
  } by {
    heavier_is_no_worse(stock, weights, pairs, rival)
  }

  Choice { pairs, reuses }
}

fn weights_of(stock: Stock) -> List<List<Weight>> {
  claim result.all(row => row.size == stock.sleeves.size)
  claim are_weights_of(stock, result)

  List.filled_by(stock.shafts.size, row => {
    saved = stock.cost_if_unpaired(row)
    List.filled_by(stock.sleeves.size, column => stock.weigh(Pair { row, column }, saved))
  })
}

spec fn are_weights_of(stock: Stock, weights: [List<Weight>]) -> Bool {
  every pair: Pair {
    matching.weight_of(weights, pair) == stock.weigh(pair, stock.cost_if_unpaired(pair.row))
  }
}

proof fn reuses_only_break_ties(stock: Stock, weights: [List<Weight>], matched: [Pair]) {
  require are_weights_of(stock, weights), matching.is_matching(weights, matched)

  spec pairs = matched.filter(pair => stock.remedy(pair) is not none)
  claim matching.total_weight(weights, matched)
    < matching.total_weight(weights, pairs) + cost_weight

  pigeonhole_in_range(matched, pair => pair.row, 0, max_parts)
}

proof fn heavier_is_no_worse(stock: Stock, weights: [List<Weight>], pairs: [Pair], rival: [Pair]) {
  require are_weights_of(stock, weights), is_workable(stock, pairs)
  claim if is_workable(stock, rival) {
    matching.is_matching(weights, rival)
      and if matching.total_weight(weights, rival)
          < matching.total_weight(weights, pairs) + cost_weight {
            is_no_worse(stock, pairs, rival)
          }
  }

  weight_follows_priorities(stock, weights, pairs)
  weight_follows_priorities(stock, weights, rival)
}

proof fn weight_follows_priorities(stock: Stock, weights: [List<Weight>], pairs: [Pair]) {
  require are_weights_of(stock, weights)
  claim if is_workable(stock, pairs) {
    matching.is_matching(weights, pairs)
      and pairs.size <= max_parts
      and 0 <= paired_cost(stock, pairs) <= pairs.size * max_cost
      and 0 <= saved_cost(stock, pairs) <= pairs.size * max_cost
      and saved_cost(stock, pairs) + unpaired_cost(stock, pairs) == unpaired_cost(stock, [])
      and matching.total_weight(weights, pairs)
        == uncut_count(stock, pairs) * uncut_weight
          + pairs.size * pair_weight
          + (saved_cost(stock, pairs) - paired_cost(stock, pairs)) * cost_weight
  }

  if is_workable(stock, pairs) {
    pigeonhole_in_range(pairs, pair => pair.row, 0, max_parts)
    each_pair_saves_a_turning(stock, pairs)
    if not pairs.is_empty() {
      weight_follows_priorities(stock, weights, pairs[..pairs.size - 1])
    }
  }
}

spec fn saved_cost(stock: Stock, pairs: [Pair]) -> Int {
  pairs.sum(pair => stock.cost_if_unpaired(pair.row))
}

proof fn each_pair_saves_a_turning(stock: Stock, pairs: [Pair]) {
  require pairs.all_distinct(pair => pair.row), every pair in pairs { pair.row < stock.shafts.size }
  claim saved_cost(stock, pairs) + unpaired_cost(stock, pairs) == unpaired_cost(stock, [])

  if pairs.last() is some(last) {
    rest = pairs[..pairs.size - 1]
    each_pair_saves_a_turning(stock, rest)
    sum_differs_at(
      range_list(0, stock.shafts.size),
      last.row,
      row => cost_left(stock, rest, row),
      row => cost_left(stock, pairs, row),
    )
  }
}
