// At the marginal price, each stage has a most profitable choice, and together they're the base.
// Any other selection falls short of the bound by at least the profit that its moves away from the
// base give up. So only the few moves that lose little can be part of the best selection.

import ../core/ceiling { Price }
import ../core/entries { Positive }
import ./catalog { Catalog, Entry, Span }

// How far a value falls short of paying for a weight, multiplied by `price.per_weight` to stay
// whole.
pub inline fn loss_of(weight: Int, value: Int, price: Price) -> i128 {
  i128(weight) * price.value - i128(value) * price.per_weight
}

// A change to one stage, which can be made up to `copies` times. A group can make just one of its
// moves. `base_value` is what the stage is worth in the base, and `loss` is never negative.
pub data Move { stage: Span, base_value: Int, weight: Int, value: Int, copies: Int, loss: i128 }

// Values here are rounded down to a multiple of `unit`, just as the table rounds them. `moves` has
// those that lose no more than `max_loss`, in the stages' order.
pub data Base {
  price: Price,
  unit: Positive,
  max_loss: i128,
  counts: List<Int>,
  weight: i128 = 0,
  value: i128 = 0,
  moves: List<Move> = [],
}

pub fn Base.new(catalog: Catalog, price: Price, unit: Positive, max_loss: i128) -> Base {
  var base = Base { price, unit, max_loss, counts: List.filled(catalog.entries.size, 0) }
  for at, entry in catalog.entries[..catalog.loose_count] {
    if unit == 1 or entry.limit == 1 {
      base.add_copies(at, entry)
    } else {
      base.add_bundles(at, entry)
    }
  }

  for group in catalog.groups { base.add_group(catalog, group) }
  base
}

inline fn Base.rounded(self, value: Int) -> Int {
  if @unit == 1 { value } else { value - value % @unit }
}

inline fn Base.add_copies(edit self, at: Size, entry: Entry) {
  @counts[at] = @add_piece(at, entry.weight, @rounded(entry.value), entry.limit)
}

// Each bundle has half of the copies that are left, and is rounded as a whole.
fn Base.add_bundles(edit self, at: Size, entry: Entry) {
  first_move = @moves.size
  var left = entry.limit, base_value = 0
  while left > 0 {
    bundle = left - left / 2
    value = @rounded(bundle * entry.value)
    base_value += value * @add_piece(at, bundle * entry.weight, value, 1)
    left /= 2
  }

  for edit move in @moves[first_move..] { move.base_value = base_value }
  @counts[at] = base_value.ceil_div(entry.value)
}

// Takes every copy of a piece of a loose entry if that makes a profit. Returns how many it took.
inline fn Base.add_piece(edit self, at: Size, weight: Int, value: Int, copies: Int) -> Int {
  loss = loss_of(weight, value, @price)
  count = copies * Int(loss < 0)
  @weight += count * weight
  @value += count * value
  if (loss <= @max_loss) & (loss >= -@max_loss) {
    sign = if loss < 0 { -1 } else { 1 }
    @moves.push(Move {
      stage: Span { start: at, end: at + 1 },
      base_value: count * value,
      weight: sign * weight,
      value: sign * value,
      copies,
      loss: loss.abs(),
    })
  }

  count
}

inline fn Base.add_group(edit self, catalog: Catalog, group: Span) {
  members = catalog.entries[group.start..group.end]
  var held = -1, least_loss = i128(0)
  for offset, entry in members {
    loss = loss_of(entry.weight, @rounded(entry.value), @price)
    if loss < least_loss { (held, least_loss) = (offset, loss) }
  }

  var weight = 0, value = 0
  if members.get(held) is some(entry) {
    (weight, value) = (entry.weight, @rounded(entry.value))
    @weight += weight
    @value += value
    @add_swap(group, value, -weight, -value)

    // Rounding can make entries equal that weren't.
    if @unit == 1 {
      @counts[group.start + held] = 1
    } else {
      catalog.settle(group, value, edit @counts)
    }
  }

  for offset, entry in members {
    if offset != held {
      @add_swap(group, value, entry.weight - weight, @rounded(entry.value) - value)
    }
  }
}

inline fn Base.add_swap(edit self, stage: Span, base_value: Int, weight: Int, value: Int) {
  loss = loss_of(weight, value, @price)
  if loss <= @max_loss {
    @moves.push(Move { stage, base_value, weight, value, copies: 1, loss })
  }
}
