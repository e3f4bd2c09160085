// Works out a value that no selection can beat, without finding a selection.

part proofs/ceiling

import ./entries {
  Amount, Entry, Positive, fits, is_stage_start, is_untouched, is_upper_bound, next_entry,
  packed_value, packed_weight, respects, starts_stage, taken,
}

// What weight is worth, as the fraction `value / per_weight`.
pub data Price { value: Amount, per_weight: Positive }

// Whatever the price, a selection is worth no more than the whole capacity at that price, plus the
// most profit that each stage can make by buying weight at it. That's the Lagrangian bound. Returns
// none if it doesn't fit in an Int.
pub fn at_price(entries: [Entry], capacity: Amount, price: Price) -> Amount? {
  claim if result is some(bound) { is_upper_bound(entries, capacity, bound) }

  // To stay whole, these are multiplied by `price.per_weight`.
  var total = i128(capacity) * price.value, stage_profit = i128(0)
  for at, entry in entries {
    // No counts make more profit from the entries so far than has been added to the total.
    invariant bounds_profits(entries, at, price, total - capacity * price.value, stage_profit)

    proof profits_step(entries, at, price, total - capacity * price.value, stage_profit)
    if starts_stage(entries, at) { stage_profit = 0 }
    profit = profit_of(entry, price)
    if profit > stage_profit {
      total = try total.checked_add(profit - stage_profit)
      stage_profit = profit
    }
  }

  proof profits_bound_value(entries, capacity, price, total, stage_profit)
  Amount.of(try Int.of(total / price.per_weight))
}

// The profit from taking every copy, which is negative for an entry that isn't worth its weight.
fn profit_of(entry: Entry, price: Price) -> i128 {
  claim result == margin(entry, price) * entry.limit

  (i128(entry.value) * price.per_weight - i128(entry.weight) * price.value) * entry.limit
}
