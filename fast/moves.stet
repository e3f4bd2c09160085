// At the marginal price, each stage has a most profitable choice, and together they're the base.
// Any other selection falls short of the bound by at least the profit that its moves away from the
// base give up. So only the few moves that lose little can be part of the best selection.

import ../core/ceiling { Price }
import ../core/entries { Positive }
import ./catalog { Catalog, Entry, Span }
import ./scan { positions_between }

// Sums of a few numbers up to this size can't overflow. Larger problems are left to the table.
pub const max_amount = 1 << 59

// Returns a price that's close to the marginal one, with numbers small enough that losses fit in an
// Int. Any price leads to the same answer, and a closer one leads there sooner.
pub fn workable(price: Price, bound: Int) -> Price {
  require 0 <= bound < max_amount

  per_weight = min(price.per_weight, max_amount / (bound + 1))
  Price { value: Int(i128(price.value) * per_weight / price.per_weight), per_weight }
}

// How far a value falls short of paying for a weight, multiplied by `price.per_weight` to stay
// whole.
pub inline fn loss_of(weight: Int, value: Int, price: Price) -> Int {
  claim result == exact_loss(weight, value, price)

  weight * price.value - value * price.per_weight
}

pub spec fn exact_loss(weight: Int, value: Int, price: Price) -> Int {
  weight * price.value - value * price.per_weight
}

// A change to one stage, which can be made up to `copies` times. A group can make just one of its
// moves. `base_value` is what the stage is worth in the base, and `loss` is never negative.
pub data Move { stage: Span, base_value: Int, weight: Int, value: Int, copies: Int, loss: Int }

// Values here are rounded down to a multiple of `unit`, just as the table rounds them.
pub type Base {
  catalog: read Catalog,
  pub readonly price: Price,
  pub readonly unit: Positive,
  pub counts: List<Int>,
  pub readonly weight: i128 = 0,
  pub readonly value: i128 = 0,
  // For each stage, the level of the least that any of its moves loses.
  levels: List<u32>,
}

// A loss's level is its length in bits.
inline fn level_of(loss: Int) -> u32 { u32(loss.bit_width()) }

pub fn Base.new(catalog: read Catalog, price: Price, unit: Positive) -> Base {
  var base = Base {
    catalog,
    price,
    unit,
    counts: List.filled(catalog.entries.size, 0),
    levels: List.filled(catalog.loose_count + catalog.groups.size, u32(0)),
  }

  // The literal gives exact mode its own copy of the loops, with no rounding.
  if unit == 1 { base.choose_all(1) } else { base.choose_all(unit) }
  base
}

inline fn rounded(value: Int, unit: Positive) -> Int {
  if unit == 1 { value } else { value - value % unit }
}

inline fn Base.choose_all(edit self, unit: Positive) {
  Catalog { entries, loose_count, groups, .. } = @catalog
  price = @price
  var weight = i128(0), value = i128(0)
  for at, entry in entries[..loose_count] {
    held = hold_copies(entry, price, unit)
    (@counts[at], @levels[at]) = (held.count, level_of(held.least_loss))
    weight += held.weight
    value += held.value
  }

  for rank, group in groups {
    held = hold_member(entries[group.start..group.end], price, unit)
    @counts[group.start + held.member] = held.count
    @levels[loose_count + rank] = level_of(held.least_loss)
    weight += held.weight
    value += held.value

    // Rounding can make members equal that weren't.
    if unit > 1 { @catalog.settle(group, held.value, edit @counts) }
  }

  (@weight, @value) = (weight, value)
}

// A stage's most profitable choice, and the least that any other loses.
data Held { member: Size = 0, count: Int = 0, weight: Int = 0, value: Int = 0, least_loss: Int }

inline fn hold_copies(entry: Entry, price: Price, unit: Positive) -> Held {
  var held = Held { least_loss: Int.max_value() }
  each_piece(entry, unit, (weight, value, copies) => {
    loss = loss_of(weight, value, price)
    held.count = if loss < 0 { copies } else { 0 }
    held.weight += held.count * weight
    held.value += held.count * value
    held.least_loss = min(held.least_loss, loss.abs())
  })

  if unit > 1 and entry.limit > 1 { held.count = held.value.ceil_div(entry.value) }
  held
}

// If values are rounded, each piece is a bundle of half of the copies that are left, which is
// rounded as a whole. Otherwise the entry is one piece.
inline fn each_piece(entry: Entry, unit: Positive, visit: fn(Int, Int, Int)) {
  if unit == 1 {
    visit(entry.weight, entry.value, entry.limit)
    return
  }

  var left: Int = entry.limit
  while left > 0 {
    bundle = left - left / 2
    visit(bundle * entry.weight, rounded(bundle * entry.value, unit), 1)
    left /= 2
  }
}

inline fn hold_member(members: [Entry], price: Price, unit: Positive) -> Held {
  // Taking nothing makes neither a profit nor a loss.
  var best = -1, least = 0, next_least = Int.max_value()
  for at, entry in members {
    loss = loss_of(entry.weight, rounded(entry.value, unit), price)
    next_least = min(next_least, max(least, loss))
    best = if loss < least { at } else { best }
    least = min(least, loss)
  }

  least_loss = next_least - least
  Entry { weight, value, .. } = members.get(best) else return Held { least_loss }
  Held { member: best, count: 1, weight, value: rounded(value, unit), least_loss }
}

// Returns the highest loss, of a whole level, that no more than `count` stages have a move within.
// Stages with a move that loses nothing aren't counted.
pub fn Base.loss_of_cheapest(self, count: Size) -> Int {
  var stages = [0; 64]
  for level in @levels { stages[level] += 1 }
  var level = 0, seen = 0
  while level < 62 and seen + stages[level + 1] <= count {
    level += 1
    seen += stages[level]
  }

  (1 << level) - 1
}

// Returns the moves that lose no more than `max_loss`, in the stages' order.
pub fn Base.moves_within(self, max_loss: Int) -> List<Move> {
  Catalog { loose_count, groups, .. } = @catalog
  cheap = positions_between(@levels, 0, level_of(max_loss))
  var moves = List<Move>()
  moves.reserve(cheap.size)
  for at in cheap {
    if at < loose_count {
      @each_copy_move(at, move => {
        if move.loss <= max_loss { moves.push(move) }
      })
    } else {
      @each_swap(groups[at - loose_count], move => {
        if move.loss <= max_loss { moves.push(move) }
      })
    }
  }

  moves
}

// A piece that's in the base can be given back, and any other can be taken.
inline fn Base.each_copy_move(self, at: Size, visit: fn(Move)) {
  (entry, stage) = (@catalog.entries[at], Span { start: at, end: at + 1 })
  base_value = hold_copies(entry, @price, @unit).value
  each_piece(entry, @unit, (weight, value, copies) => {
    loss = loss_of(weight, value, @price)
    sign = if loss < 0 { -1 } else { 1 }
    visit(Move {
      stage,
      base_value,
      weight: sign * weight,
      value: sign * value,
      copies,
      loss: loss.abs(),
    })
  })
}

// A group can swap what it holds for another member, or for nothing.
inline fn Base.each_swap(self, stage: Span, visit: fn(Move)) {
  members = @catalog.entries[stage.start..stage.end]
  held = hold_member(members, @price, @unit)
  for at, entry in members {
    var weight = -held.weight, value = -held.value
    if held.count == 0 or at != held.member {
      weight += entry.weight
      value += rounded(entry.value, @unit)
    }

    loss = loss_of(weight, value, @price)
    visit(Move { stage, base_value: held.value, weight, value, copies: 1, loss })
  }
}
