// At the marginal price, each stage has a most profitable choice, and together they're the base.
// Any other selection falls short of the bound by at least the profit that its moves away from the
// base give up. So only the few moves that lose little can be part of the best selection.

part proofs/moves

import ../core/ceiling { Price }
import ../core/entries { Amount, Positive }
import ./budget { GaveUp }
import ./catalog { Catalog, Entry, Span, group_start }
import ./lots {
  Shift, Way, are_ways, is_way, made_in, made_of, rise_of, value_of, weight_of, within,
}
import ./rival { Rival, copies_in, fits, keeps_limits, taken, totals_join, value_in, weight_in }
import ./scan { positions_between }

// Sums of a few numbers up to this size can't overflow. Larger problems are left to the table.
pub const max_amount = 1 << 59

// Returns a price that's close to the marginal one, with numbers small enough that losses fit in an
// Int. Any price leads to the same answer, and a closer one leads there sooner. It's rounded up,
// since at a lower price the base could hold many times what fits, and the search would give up.
pub fn workable(price: Price, bound: Int) -> Price {
  require 0 <= bound < max_amount

  per_weight = min(price.per_weight, max_amount / (bound + 1))
  value = (i128(price.value) * per_weight + price.per_weight - 1) / price.per_weight
  Price { value: Int(value), per_weight }
}

// How far a value falls short of paying for a weight, multiplied by `price.per_weight` to stay
// whole.
pub inline fn loss_of(weight: Int, value: Int, price: Price) -> Int {
  claim result == exact_loss(weight, value, price)

  weight * price.value - value * price.per_weight
}

pub spec fn exact_loss(weight: Int, value: Int, price: Price) -> Int {
  weight * price.value - value * price.per_weight
}

// A change to one stage, which can be made up to `copies` times. A group can make just one of its
// moves. `base_value` is what the stage is worth in the base, and `loss` is never negative.
pub data Move {
  stage: Span,
  base_value: Int,
  weight: Int,
  value: Int,
  copies: Int,
  loss: Int,
  // How many times the rival makes it.
  made: ProofOnly<Int>,
}

// Values here are rounded down to a multiple of `unit`, just as the table rounds them.
pub type Base {
  pub readonly catalog: read Catalog,
  pub readonly price: Price,
  pub readonly unit: Positive,
  pub counts: List<Int>,
  pub readonly weight: i128 = 0,
  pub readonly value: i128 = 0,
  // For each stage, the level of the least that any of its moves loses.
  levels: List<u32>,
  rival: Rival,
}

// A loss's level is its length in bits.
inline fn level_of(loss: Int) -> u32 {
  claim result == width_of(loss)

  u32(loss.bit_width())
}

pub fn Base.new(catalog: read Catalog, price: Price, unit: Positive, rival: Rival) -> Base {
  proved require fits(catalog, rival)
  claim result.catalog == catalog and result.price == price and result.unit == unit
  claim result.is_sound() and result.leads_to(rival)

  var base = Base {
    catalog,
    price,
    unit,
    counts: List.filled(catalog.entries.size, 0),
    levels: List.filled(catalog.loose_count + catalog.groups.size, u32(0)),
    rival,
  }

  // The literal gives exact mode its own copy of the loops, with no rounding.
  if unit == 1 { base.choose_all(1) } else { base.choose_all(unit) }
  base
}

inline fn rounded(value: Int, unit: Positive) -> Int {
  claim result == rounded_down(value, unit)

  if unit == 1 { value } else { value - value % unit }
}

inline fn Base.choose_all(edit self, unit: Positive) {
  proved require unit == @unit and fits(@catalog, @rival)
  proved require @levels.size == @catalog.loose_count + @catalog.groups.size
  claim @is_sound() and @leads_to(@rival)

  Catalog { entries, loose_count, groups, .. } = @catalog
  (price, rival) = (@price, @rival)
  spec setting = @setting()
  var weight = i128(0), value = i128(0)
  for at, entry in entries[..loose_count] {
    // The stages so far have their levels, and their moves lead from the base to the rival.
    invariant @levels.size == old @levels.size and setting.has_levels(@levels, at)
    invariant setting.is_explained(at, weight, value)

    held = hold_copies(entry, at, price, unit, proof_only(taken(entry, rival)))
    proof one_more_entry(setting, at, weight, value, held)
    (@counts[at], @levels[at]) = (held.count, level_of(held.least_loss))
    weight += held.weight
    value += held.value
  }

  for rank, group in groups {
    invariant @levels.size == old @levels.size and setting.has_levels(@levels, loose_count + rank)

    // The same holds through the groups.
    invariant setting.is_explained(loose_count + rank, weight, value)

    held = hold_member(entries[group.start..group.end], price, unit)
    proof one_more_group(setting, rank, weight, value, held)
    @counts[group.start + held.member] = held.count
    @levels[loose_count + rank] = level_of(held.least_loss)
    weight += held.weight
    value += held.value

    // Rounding can make members equal that weren't.
    if unit > 1 { @catalog.settle(group, held.value, edit @counts) }
  }

  (@weight, @value) = (weight, value)
}

// A stage's most profitable choice, and the least that any other loses.
data Held { member: Size = 0, count: Int = 0, weight: Int = 0, value: Int = 0, least_loss: Int }

// `wanted` is how many copies the rival takes.
inline fn hold_copies(
  entry: Entry,
  at: Size,
  price: Price,
  unit: Positive,
  wanted: ProofOnly<Int>,
) -> Held {
  proved require 0 <= wanted <= entry.limit
  claim holds_copies(result, entry, at, wanted, price, unit)

  spec ways = copy_ways(entry, at, entry.limit, wanted, price, unit)
  var held = Held { least_loss: Int.max_value() }, left = entry.limit
  spec var done = List<Way>()
  spec var rest = wanted
  loop {
    spec account = held.copies_account(entry, wanted - rest, left)

    invariant 0 <= rest <= left and done + copy_ways(entry, at, left, rest, price, unit) == ways
    invariant explains(done, account, unit) and held.bounds_losses(done, at, price)

    piece = first_piece(entry, left, unit)
    loss = loss_of(piece.weight, piece.value, price)
    count = if loss < 0 { piece.copies } else { 0 }
    spec way = piece_way(entry, at, left, rest, price, unit)
    proof piece_is_explained(entry, at, left, rest, piece, price, unit)
    proof explains_both(
      done,
      account,
      [way],
      piece_account(entry, left, rest, piece, count, unit),
      unit,
    )
    spec done = done + [way]
    spec rest = still_wanted(left, rest, unit)
    held.count = count
    held.weight += count * piece.weight
    held.value += count * piece.value
    held.least_loss = min(held.least_loss, loss.abs())
    if piece.rest == 0 { break }
    left = piece.rest
  }

  if unit > 1 and entry.limit > 1 { held.count = held.value.ceil_div(entry.value) }
  held
}

// Something that can be taken up to `copies` times. `rest` is how many of the entry's copies are
// left for later pieces.
data Piece { weight: Int, value: Int, copies: Int, rest: Amount }

// If values are rounded, each piece is a bundle of half of the copies that are left, which is
// rounded as a whole. Otherwise the entry is one piece.
inline fn first_piece(entry: Entry, left: Positive, unit: Positive) -> Piece {
  claim is_piece(result, entry, left, unit)

  Entry { weight, value, .. } = entry
  if unit == 1 { return Piece { weight, value, copies: left, rest: 0 } }
  bundle = left - left / 2
  Piece { weight: bundle * weight, value: rounded(bundle * value, unit), copies: 1, rest: left / 2 }
}

inline fn hold_member(members: [Entry], price: Price, unit: Positive) -> Held {
  claim holds_member(result, members, price, unit)

  // Taking nothing makes neither a profit nor a loss.
  var best = -1, least = 0, next_least = Int.max_value()
  for at, entry in members {
    invariant best == best_member(members, at, price, unit)
      and least == member_loss(members, best, price, unit)
    invariant least <= next_least and every other in -1..at {
      other == best or next_least <= member_loss(members, other, price, unit)
    }

    loss = loss_of(entry.weight, rounded(entry.value, unit), price)
    next_least = min(next_least, max(least, loss))
    best = if loss < least { at } else { best }
    least = min(least, loss)
  }

  least_loss = next_least - least
  Entry { weight, value, .. } = members.get(best) else return Held { least_loss }
  Held { member: best, count: 1, weight, value: rounded(value, unit), least_loss }
}

// Returns the highest loss, of a whole level, that no more than `count` stages have a move within.
// Stages with a move that loses nothing aren't counted.
pub fn Base.loss_of_cheapest(self, count: Size) -> Int {
  var stages = [0; 64]
  for level in @levels { stages[level] += 1 }
  var level = 0, seen = 0
  while level < 62 and seen + stages[level + 1] <= count {
    level += 1
    seen += stages[level]
  }

  (1 << level) - 1
}

// Returns the moves that lose no more than `max_loss`, in the stages' order.
pub fn Base.moves_within(self, max_loss: Int, max_moves: Int) -> List<Move> fails GaveUp {
  proved require @is_sound()
  claim if succeeds { ways_of(result) == within(@ways(), max_loss) }

  Catalog { loose_count, groups, .. } = @catalog
  spec setting = @setting()
  cheap = positions_between(@levels, 0, level_of(max_loss))
  var moves = List<Move>()
  moves.reserve(cheap.size)
  for done, at in cheap {
    spec next = if done > 0 { cheap[done - 1] + 1 } else { 0 }

    invariant ways_of(moves) == within(setting.ways_before(next), max_loss)

    proof dear_stages_add_nothing(setting, @levels, next, at, max_loss)
    proof unfold setting.ways_at(at)
    if at < loose_count {
      @list_copy_moves(at, max_loss, edit moves)
    } else {
      @list_swaps(groups[at - loose_count], max_loss, edit moves)
    }

    if moves.size > max_moves { fail GaveUp {} }
  }

  spec next = if cheap.size > 0 { cheap[cheap.size - 1] + 1 } else { 0 }
  proof dear_stages_add_nothing(setting, @levels, next, @levels.size, max_loss)
  moves
}

// A piece that's in the base can be given back, and any other can be taken.
inline fn Base.list_copy_moves(self, at: Size, max_loss: Int, edit moves: List<Move>) {
  proved require at < @catalog.entries.size and keeps_limits(@catalog.entries, @rival)

  spec wanted = taken(@catalog.entries[at], @rival)
  spec ways = copy_ways(@catalog.entries[at], at, @catalog.entries[at].limit, wanted, @price, @unit)
  claim ways_of(moves) == ways_of(old moves) + within(ways, max_loss)

  (entry, stage) = (@catalog.entries[at], Span { start: at, end: at + 1 })
  base_value = hold_copies(entry, at, @price, @unit, proof_only(wanted)).value
  var left: Amount = entry.limit
  spec var rest = wanted
  while left > 0 {
    invariant 0 <= rest <= left
    invariant ways_of(moves) + within(copy_ways(entry, at, left, rest, @price, @unit), max_loss)
      == ways_of(old moves) + within(ways, max_loss)

    piece = first_piece(entry, left, @unit)
    loss = loss_of(piece.weight, piece.value, @price)
    sign = if loss < 0 { -1 } else { 1 }
    spec way = piece_way(entry, at, left, rest, @price, @unit)
    proof piece_is_explained(entry, at, left, rest, piece, @price, @unit)
    move = Move {
      stage,
      base_value,
      weight: sign * piece.weight,
      value: sign * piece.value,
      copies: piece.copies,
      loss: loss.abs(),
      made: proof_only(way.made),
    }

    prove move.way() == way
    move.list_within(max_loss, edit moves)
    spec rest = still_wanted(left, rest, @unit)
    left = piece.rest
  }
}

// A group can swap what it holds for another member, or for nothing.
inline fn Base.list_swaps(self, stage: Span, max_loss: Int, edit moves: List<Move>) {
  proved require stage.start <= stage.end <= @catalog.entries.size

  spec ways =
    swap_ways(@catalog.entries[stage.start..stage.end], stage.start, @price, @unit, @rival)
  claim ways_of(moves) == ways_of(old moves) + within(ways, max_loss)

  members = @catalog.entries[stage.start..stage.end]
  held = hold_member(members, @price, @unit)
  for at, entry in members {
    invariant ways_of(moves) == ways_of(old moves) + within(ways[..at], max_loss)

    var weight = -held.weight, value = -held.value
    if held.count == 0 or at != held.member {
      weight += entry.weight
      value += rounded(entry.value, @unit)
    }

    loss = loss_of(weight, value, @price)
    move = Move {
      stage,
      base_value: held.value,
      weight,
      value,
      copies: 1,
      loss,
      made: proof_only(ways[at].made),
    }

    prove move.way() == ways[at]
    move.list_within(max_loss, edit moves)
  }
}

inline fn Move.list_within(self, max_loss: Int, edit moves: List<Move>) {
  claim ways_of(moves) == ways_of(old moves) + within([@way()], max_loss)

  if @loss <= max_loss { moves.push(self) }
}

pub spec fn Move.way(self) -> Way {
  Way {
    stage: @stage.start,
    shift: Shift { weight: @weight, value: @value },
    loss: @loss,
    copies: @copies,
    made: @made,
  }
}

pub spec fn ways_of(moves: [Move]) -> [Way] { moves.map(move => move.way()) }

spec fn Base.setting(self) -> Setting {
  Setting { catalog: @catalog, price: @price, unit: @unit, rival: @rival }
}

// Every move of every stage, whatever it loses.
pub spec fn Base.ways(self) -> [Way] { @setting().ways_before(@levels.size) }

pub spec fn Base.is_sound(self) -> Bool {
  fits(@catalog, @rival)
    and @levels.size == @catalog.loose_count + @catalog.groups.size
    and @setting().has_levels(@levels, @levels.size)
    and are_ways(@ways(), @catalog.loose_count, @price)
}

// Whether the moves that the rival makes turn the base into it. With its values rounded, it's worth
// whole units, and has lost less than one for each rounding.
pub spec fn Base.leads_to(self, rival: [Int]) -> Bool {
  made = made_of(@ways())
  value = @value + value_of(made)
  @weight + weight_of(made) <= @catalog.capacity
    and rise_of(made) <= @catalog.capacity
    and value >= 0
    and value % @unit == 0
    and value >= value_in(@catalog.entries, rival) - (@unit - 1) * roundings_in(@catalog)
}

// A selection has a rounding for each bundle of copies, and one for each group.
pub spec fn roundings_in(catalog: Catalog) -> Int {
  bundles_in(catalog.entries[..min(catalog.loose_count, catalog.entries.size)])
    + catalog.groups.size
}

spec fn bundles_in(entries: [Entry]) -> Int { entries.sum(entry => entry.limit.bit_width()) }
