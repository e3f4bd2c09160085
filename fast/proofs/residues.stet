// Why no moves that have been covered fill a room with a smaller gap than the table has for it.
part of residues

spec fn gap_in(gaps: [Cell], room: Int) -> Int {
  if gaps.size == 0 { 0 } else { gaps[room.floor_mod(gaps.size)] }
}

// Some moves, and the room that's left after making them.
spec data Filling { lots: List<Lot>, room_left: Int }

// Whether the table allows for making these moves and leaving so much room.
spec fn allows_for(gaps: [Cell], price: Price, filling: Filling) -> Bool {
  Filling { lots, room_left } = filling
  gap_in(gaps, weight_of(lots) + room_left) <= loss_in(lots, price) + room_left * price.value
}

// Whether it allows for any of the moves in the stock, with any room left.
spec fn covers(gaps: [Cell], price: Price, stock: [Lot]) -> Bool {
  opaque
  every filling: Filling {
    if filling.room_left >= 0 and is_within(filling.lots, stock) {
      allows_for(gaps, price, filling)
    }
  }
}

// The copies that are covered of a move, once `max_loss` is.
spec fn covered_copies(way: Way, max_loss: Int) -> Int {
  claim if way.loss >= 0 and way.copies >= 0 { 0 <= result <= way.copies }
  claim if way.loss > max_loss { result == 0 }

  if way.loss > max_loss { return 0 }
  if way.loss <= 0 or way.copies <= 1 { return way.copies }
  min(way.copies, (1 << min(max_loss / way.loss, Int.max_value()).bit_width()) - 1)
}

spec fn stock_of(ways: [Way], max_loss: Int) -> [Lot] {
  ways.map(way => Lot { shift: way.shift, count: covered_copies(way, max_loss) })
}

proof fn covers_less(gaps: [Cell], price: Price, stock: [Lot], less: [Lot]) {
  require covers(gaps, price, stock), every shift: Shift { held(less, shift) <= held(stock, shift) }
  claim covers(gaps, price, less)
}

proof fn covers_no_moves(gaps: [Cell], price: Price) {
  require every room in 0..gaps.size { gaps[room] <= room * price.value }
  claim covers(gaps, price, [])

  prove every filling: Filling {
    if filling.room_left >= 0 and is_within(filling.lots, []) { allows_for(gaps, price, filling) }
  } by {
    same_totals(filling.lots, [])
  }
}

// Whether no cell has risen, and each is within `loss` of the one that's `weight` before it.
spec fn is_lowered(gaps: [Cell], before: [Cell], weight: Int, loss: Int) -> Bool {
  gaps.size == before.size and every at in 0..gaps.size {
    gaps[at] <= before[at] and gaps[at] <= gap_in(before, at - weight) + loss
  }
}

proof fn remainders_subtract(a: Int, b: Int, size: Int) {
  require size > 0
  claim (a.floor_mod(size) - b).floor_mod(size) == (a - b).floor_mod(size)
  claim (a - b.floor_mod(size)).floor_mod(size) == (a - b).floor_mod(size)
}

// A bundle that's at most one more than the stock has of its shift leaves no count uncovered.
proof fn covers_bundle(gaps: [Cell], before: [Cell], price: Price, stock: [Lot], bundle: Lot) {
  require covers(before, price, stock), 1 <= bundle.count <= held(stock, bundle.shift) + 1
  require is_lowered(gaps, before, weight_of([bundle]), loss_in([bundle], price)), gaps.size > 0
  claim covers(gaps, price, stock + [bundle])

  prove every filling: Filling {
    if filling.room_left >= 0 and is_within(filling.lots, stock + [bundle]) {
      allows_for(gaps, price, filling)
    }
  } by {
    Filling { lots, room_left } = filling
    if held(lots, bundle.shift) <= held(stock, bundle.shift) {
      prove is_within(lots, stock)
      prove allows_for(before, price, filling)
    } else {
      rest = without(lots, [bundle])
      takes_away(lots, [bundle])
      prove is_within(rest, stock)
      prove allows_for(before, price, Filling { lots: rest, room_left })
      remainders_subtract(weight_of(lots) + room_left, weight_of([bundle]), gaps.size)
    }
  }
}

// Moves that lose more than is covered add nothing to the stock.
proof fn dear_ways_add_nothing(ways: [Way], covered: Int, max_loss: Int) {
  require covered <= max_loss
  claim every shift: Shift {
    held(stock_of(within(ways, max_loss), covered), shift) == held(stock_of(ways, covered), shift)
  }
}

proof fn cheap_ways_cover_alike(
  gaps: [Cell],
  price: Price,
  ways: [Way],
  covered: Int,
  max_loss: Int,
) {
  require covered <= max_loss

  spec (all, cheap) = (stock_of(ways, covered), stock_of(within(ways, max_loss), covered))
  claim covers(gaps, price, all) == covers(gaps, price, cheap)

  dear_ways_add_nothing(ways, covered, max_loss)
}

// The stock once the ways before `at` have been covered up to `max_loss`.
spec fn part_stock(ways: [Way], at: Int, covered: Int, max_loss: Int) -> [Lot] {
  require 0 <= at <= ways.size

  stock_of(ways[..at], max_loss) + stock_of(ways[at..], covered)
}

// The same without the way at `at`.
spec fn other_stock(ways: [Way], at: Int, covered: Int, max_loss: Int) -> [Lot] {
  require 0 <= at < ways.size

  stock_of(ways[..at], max_loss) + stock_of(ways[at + 1..], covered)
}

proof fn sets_one_apart(
  gaps: [Cell],
  price: Price,
  ways: [Way],
  at: Int,
  covered: Int,
  max_loss: Int,
) {
  require 0 <= at < ways.size, every way in ways { is_way(way, price) }
  require covers(gaps, price, part_stock(ways, at, covered, max_loss))

  spec others = other_stock(ways, at, covered, max_loss)
  spec one = Lot { shift: ways[at].shift, count: covered_copies(ways[at], covered) }
  claim covers(gaps, price, others + [one]) and held(others, one.shift) >= 0

  prove every lot in others { lot.count >= 0 }
  covers_less(gaps, price, part_stock(ways, at, covered, max_loss), others + [one])
}

proof fn covers_more_copies(
  gaps: [Cell],
  before: [Cell],
  price: Price,
  others: [Lot],
  way: Way,
  offered: Int,
  count: Int,
) {
  spec stock = others + [Lot { shift: way.shift, count: offered }]
  spec more = others + [Lot { shift: way.shift, count: offered + count }]

  require covers(before, price, stock), held(others, way.shift) >= 0, is_way(way, price)
  require 1 <= count <= offered + 1, gaps.size > 0
  require is_lowered(gaps, before, count * way.shift.weight, count * way.loss)

  claim covers(gaps, price, more)

  bundle = Lot { shift: way.shift, count }
  covers_bundle(gaps, before, price, stock, bundle)
  covers_less(gaps, price, stock + [bundle], more)
}

proof fn puts_one_back(
  gaps: [Cell],
  price: Price,
  ways: [Way],
  at: Int,
  offered: Int,
  covered: Int,
  max_loss: Int,
) {
  require 0 <= at < ways.size, offered >= covered_copies(ways[at], max_loss)

  spec stock =
    other_stock(ways, at, covered, max_loss) + [Lot { shift: ways[at].shift, count: offered }]

  require covers(gaps, price, stock)

  claim covers(gaps, price, part_stock(ways, at + 1, covered, max_loss))

  covers_less(gaps, price, stock, part_stock(ways, at + 1, covered, max_loss))
}
