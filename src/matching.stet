// Pairs rows with columns so that the pairs weigh as much as they can, by the Hungarian method.
//
// The search gives each row and column a price, such that no pair weighs more than its two prices.
// No matching can then outweigh the sum of all the prices, so one that reaches it is the best. The
// search isn't proved, but that test is, and it runs on every answer.
//
// The graph library's solvers take 32-bit costs, which are too small for a plan's priorities.

// A weight of 0 means that the row and the column can't be paired.
pub type Weight = Int where 0 <= it <= 1 << 52

pub data Pair { row: Size, column: Size }

pub spec fn weight_of(weights: [List<Weight>], pair: Pair) -> Int {
  if pair.row < weights.size and pair.column < weights[pair.row].size {
    weights[pair.row][pair.column]
  } else {
    0
  }
}

pub spec fn shares_nothing(pairs: [Pair]) -> Bool {
  pairs.all_distinct(pair => pair.row) and pairs.all_distinct(pair => pair.column)
}

pub spec fn is_matching(weights: [List<Weight>], pairs: [Pair]) -> Bool {
  shares_nothing(pairs) and every pair in pairs { weight_of(weights, pair) > 0 }
}

pub spec fn total_weight(weights: [List<Weight>], pairs: [Pair]) -> Int {
  pairs.sum(pair => weight_of(weights, pair))
}

pub spec fn is_heaviest(weights: [List<Weight>], pairs: [Pair]) -> Bool {
  is_matching(weights, pairs) and every rival: List<Pair> {
    if is_matching(weights, rival) { total_weight(weights, rival) <= total_weight(weights, pairs) }
  }
}

// Returns the pairs in order of their rows. If several matchings are heaviest, each row in turn
// gets the first column that still allows one, and goes without only if none does. So taking away a
// pair, or a row that has none, leaves the other pairs as they were. The time is at most cubic.
pub fn heaviest(weights: [List<Weight>], column_count: Size) -> List<Pair> {
  require weights.all(row => row.size == column_count)
  claim is_heaviest(weights, result)

  var search = Search {
    prices: Prices { rows: List.filled(weights.size, 0), columns: List.filled(column_count, 0) },
    column_of: List.filled(weights.size, none),
    row_of: List.filled(column_count, none),
  }

  for row in 0..weights.size { search.add_row(weights, row) }

  pairs = settle_ties(weights, search)
  if not is_justified(weights, pairs, search.prices) { panic("the matching isn't the heaviest") }
  pairs
}

// ## The search

data Prices { rows: List<Weight>, columns: List<Weight> }
type Search { prices: Prices, column_of: List<Size?>, row_of: List<Size?> }

// How far a column's price is above what the best of the rows reached so far would gain by it.
data Offer { slack: Int, from_row: Size }

// Reaches out from the new row, through columns that are taken, to the rows that have them. It
// stops at a free column, or at a row whose price has fallen to 0, which is left without one.
fn Search.add_row(edit self, weights: [List<Weight>], new_row: Size) {
  for column, weight in weights[new_row] {
    @prices.rows[new_row] = max(@prices.rows[new_row], weight - @prices.columns[column])
  }

  var offers = List.filled_by(@row_of.size, column => @offer(weights, new_row, column))
  var is_reached = List.filled(@row_of.size, false)
  var reached_rows: List<Size> = [new_row]
  loop {
    poorest = reached_rows.min_by(row => @prices.rows[row]) else panic("the new row is reached")
    nearest = @nearest_column(offers, is_reached)
    var step: Int = @prices.rows[poorest]
    if nearest is some(column) { step = min(step, offers[column].slack) }

    for row in reached_rows { @prices.rows[row] -= step }
    for column, edit offer in offers {
      if is_reached[column] { @prices.columns[column] += step } else { offer.slack -= step }
    }

    if @prices.rows[poorest] == 0 { return @hand_over(@column_of[poorest].take(), offers) }

    column = nearest else panic("only a column stops a price from falling to 0")
    holder = @row_of[column] else return @hand_over(column, offers)
    is_reached[column] = true
    reached_rows.push(holder)
    for other, edit offer in offers {
      new_offer = @offer(weights, holder, other)
      if not is_reached[other] and new_offer.slack < offer.slack { offer = new_offer }
    }
  }
}

fn Search.offer(self, weights: [List<Weight>], row: Size, column: Size) -> Offer {
  Offer { slack: @prices.rows[row] + @prices.columns[column] - weights[row][column], from_row: row }
}

// A tie goes to a free column, which ends the search at once when many parts are alike.
fn Search.nearest_column(self, offers: [Offer], is_reached: [Bool]) -> Size? {
  var nearest: Size? = none, least = Int.max_value()
  for column, offer in offers {
    if is_reached[column] or offer.slack > least { continue }
    if offer.slack < least or (nearest is some(tied) and @row_of[tied] is not none) {
      nearest = column
      least = offer.slack
    }
  }

  nearest
}

// Gives a free column to the row that reached it, then that row's last column to the row that
// reached that, and so on back to the new row.
fn Search.hand_over(edit self, first: Size?, offers: [Offer]) {
  var freed = first
  while freed is some(column) {
    row = offers[column].from_row
    @row_of[column] = row
    freed = replace(edit @column_of[row], column)
  }
}

// ## Settling ties

// The weights are padded with zeros to a square, so that every row has a column, and one that goes
// without has a column of weight 0. The heaviest matchings are then just those in which every pair
// is tight, which means that it weighs as much as its two prices.
type Square { column_of: List<Size>, is_tight: List<List<Bool>> }  // That's by column, then row.

data Move { row: Size, to: Size }

fn Square.new(weights: [List<Weight>], search: Search) -> Square {
  size = max(search.column_of.size, search.row_of.size)
  var free = List<Size>()
  for column in 0..size {
    if search.row_of.get(column) is not some(some(_)) { free.push(column) }
  }

  Square {
    column_of: List.filled_by(size, row => match search.column_of.get(row) {
      some(some(column)) => column
      else => free.pop() else panic("a square has a column for each row")
    }),
    is_tight: List.filled_by(size, column => List.filled_by(size, row => {
      price = (search.prices.rows.get(row) else 0) + (search.prices.columns.get(column) else 0)
      price == (weights.get(row)?.get(column) else 0)
    })),
  }
}

fn settle_ties(weights: [List<Weight>], search: Search) -> List<Pair> {
  var square = Square(weights, search), pairs = List<Pair>()

  // A row that goes without stays in this, since any column of weight 0 will do for it. It can't
  // come by a better one, or it would have had that in its turn.
  var movable = List<Size>.filled_by(square.column_of.size, row => row)
  for row, line in weights {
    (own, others) = (square.column_of[row], movable.filter(other => other != row))
    moves = square.moves_to_free(own, others)
    for column, weight in line {
      can_be_freed = column == own or moves[column] is not none
      if weight > 0 and square.is_tight[column][row] and can_be_freed {
        square.make_moves(Move { row, to: column }, moves)
        pairs.push(Pair { row, column })
        movable = others
        break
      }
    }
  }

  pairs
}

// For each column that one of these rows could leave, where that row would go. It goes to the
// vacant column, or to one whose own row can be moved in the same way.
fn Square.moves_to_free(self, vacant: Size, rows: [Size]) -> List<Move?> {
  var moves = List<Move?>.filled(@column_of.size, none)
  var freed: List<Size> = [vacant], unmoved = copy rows
  while freed.pop() is some(to) {
    is_tight = @is_tight[to]
    for row in unmoved {
      if is_tight[row] {
        moves[@column_of[row]] = Move { row, to }
        freed.push(@column_of[row])
      }
    }

    unmoved.retain(row => not is_tight[row])
  }

  moves
}

// Each move displaces the row of the next, until one goes to the vacant column.
fn Square.make_moves(edit self, first: Move, moves: [Move?]) {
  var next: Move? = first
  while next is some(move) {
    @column_of[move.row] = move.to
    next = moves[move.to]
  }
}

// ## Checking its answer

fn is_justified(weights: [List<Weight>], pairs: [Pair], prices: Prices) -> Bool {
  claim if result { is_heaviest(weights, pairs) }

  if not (is_valid(weights, pairs) and prices.cover(weights)) { return false }

  prove every rival: List<Pair> {
    if is_matching(weights, rival) {
      total_weight(weights, rival) <= prices.rows.sum() + prices.columns.sum()
    }
  } by {
    if is_matching(weights, rival) { prices_are_a_bound(weights, rival, prices) }
  }

  total = pairs.sum(pair => weights[pair.row][pair.column])
  total == prices.rows.sum() + prices.columns.sum()
}

fn is_valid(weights: [List<Weight>], pairs: [Pair]) -> Bool {
  claim result == is_matching(weights, pairs)

  for at, pair in pairs {
    if pair.row >= weights.size or pair.column >= weights[pair.row].size { return false }
    if weights[pair.row][pair.column] == 0 { return false }
    if pairs[..at].any(other => other.row == pair.row or other.column == pair.column) {
      return false
    }
  }

  true
}

spec fn covers(prices: Prices, weights: [List<Weight>]) -> Bool {
  prices.rows.size == weights.size and every row, line in weights {
    line.size == prices.columns.size
      and every column, weight in line { weight <= prices.rows[row] + prices.columns[column] }
  }
}

fn Prices.cover(self, weights: [List<Weight>]) -> Bool {
  claim result == covers(self, weights)

  if @rows.size != weights.size { return false }
  for row, line in weights {
    if line.size != @columns.size { return false }
    for column, weight in line {
      if weight > @rows[row] + @columns[column] { return false }
    }
  }

  true
}

spec fn price_at(prices: [Int], at: Int) -> Int { prices.get(at) else 0 }

proof fn prices_are_a_bound(weights: [List<Weight>], pairs: [Pair], prices: Prices) {
  require is_matching(weights, pairs), covers(prices, weights)
  claim total_weight(weights, pairs) <= prices.rows.sum() + prices.columns.sum()

  // Each pair weighs at most its two prices, and no price is in two pairs.
  each_price_counts_once(pairs, pair => pair.row, prices.rows)
  each_price_counts_once(pairs, pair => pair.column, prices.columns)
}

proof fn each_price_counts_once(pairs: [Pair], place: fn(Pair) -> Int, prices: [Int]) {
  require pairs.all_distinct(place), every price in prices { price >= 0 }
  require every pair in pairs { 0 <= place(pair) < prices.size }
  claim pairs.sum(pair => price_at(prices, place(pair))) <= prices.sum()

  if pairs.last() is some(last) {
    (rest, others) = (pairs[..pairs.size - 1], prices.with_item_at(place(last), 0))
    each_price_counts_once(rest, place, others)
  }
}
