// Splits a problem into the lightest way to meet its requirements, and a problem that has none:
// what to do with the spare room. Both solvers use this, and only ever solve the second part.

import ./entries { Amount }
import ./problem { Item, Refusal, Selection, minimum_of }

pub data Split {
  // The lightest selection that meets every rule.
  counts: List<Int>,
  weight: Amount,
  value: Amount,
  // What each item could still add to that.
  extras: List<Item>,
  spare_room: Amount,
}

pub fn Split.new(items: [Item], capacity: Amount) -> Split fails Refusal {
  for at, item in items { check(item, at) }
  counts = items.map(item => minimum_of(item.rule))
  weight = checked_total(items, counts, item => item.weight) else fail :cannot_fit(none)
  if weight > capacity { fail :cannot_fit(weight) }
  value = checked_total(items, counts, item => item.value) else fail :overflow
  Split { counts, weight, value, extras: items.map(extra_of), spare_room: capacity - weight }
}

// Adds a selection of the extras to what's required. The two bounds together have to fit in an Int.
pub fn Split.joined(self, extra: Selection) -> Selection {
  Selection {
    counts: List.filled_by(@counts.size, at => @counts[at] + extra.counts[at]),
    weight: @weight + extra.weight,
    value: @value + extra.value,
    upper_bound: @value + extra.upper_bound,
  }
}

fn check(item: Item, at: Size) fails Refusal {
  if item.weight < 0 { fail :negative_weight(at) }
  if item.value < 0 { fail :negative_value(at) }
  match item.rule {
    :up_to(limit) | :at_least(limit) if limit < 0 => fail :negative_limit(at)
    :between(least, most) if least < 0 or most < 0 => fail :negative_limit(at)
    :between(least, most) if least > most => fail :empty_range(at)
    :unlimited | :at_least(_) if item.weight == 0 and item.value > 0 => fail :unbounded(at)
    else => {}
  }
}

// Returns none if the total doesn't fit in an Int.
fn checked_total(items: [Item], counts: [Int], amount: fn(Item) -> Int) -> Amount? {
  var total = 0
  for at, item in items { total = try Int.of(total + i128(counts[at]) * amount(item)) }
  total
}

fn extra_of(item: Item) -> Item {
  match item.rule {
    :at_least(_) => Item { ..item, rule: :unlimited }
    :between(least, most) => Item { ..item, rule: :up_to(most - least) }
    :up_to(_) | :unlimited | :one_of(_) => item
  }
}
