// Why no selection beats the Lagrangian bound.
part of ceiling

// The profit on one copy.
spec fn margin(entry: Entry, price: Price) -> Int {
  entry.value * price.per_weight - entry.weight * price.value
}

spec fn profit_on(entries: [Entry], counts: [Int], price: Price) -> Int {
  packed_value(entries, counts) * price.per_weight - packed_weight(entries, counts) * price.value
}

// No counts make more than `most` from the first `end` entries, and those that have taken nothing
// yet from the latest stage also lack its share.
spec fn bounds_profits(entries: [Entry], end: Int, price: Price, most: Int, share: Int) -> Bool {
  require 0 <= end <= entries.size

  every counts: List<Int> {
    if respects(entries, counts) {
      profit_on(entries[..end], counts, price)
        <= most - if is_untouched(entries, counts, end) { share } else { 0 }
    }
  }
}

spec fn kept_share(entries: [Entry], at: Int, share: Int) -> Int {
  require 0 <= at < entries.size

  if is_stage_start(entries, at) { 0 } else { share }
}

proof fn profits_step(entries: [Entry], at: Int, price: Price, most: Int, share: Int) {
  require 0 <= at < entries.size, share >= 0, bounds_profits(entries, at, price, most, share)

  spec kept = kept_share(entries, at, share)
  spec raised = max(kept, margin(entries[at], price) * entries[at].limit)
  claim bounds_profits(entries, at + 1, price, most + raised - kept, raised)

  prove every counts: List<Int> {
    if respects(entries, counts) {
      profit_on(entries[..at + 1], counts, price)
        <= most + raised - kept - if is_untouched(entries, counts, at + 1) { raised } else { 0 }
    }
  } by {
    next_entry(entries, counts, at)
    adds_profit(entries, counts, at, price)
  }
}

proof fn adds_profit(entries: [Entry], counts: [Int], at: Int, price: Price) {
  require 0 <= at < entries.size, respects(entries, counts)
  claim profit_on(entries[..at + 1], counts, price)
    == profit_on(entries[..at], counts, price)
      + margin(entries[at], price) * taken(entries[at], counts)
}

proof fn profits_bound_value(
  entries: [Entry],
  capacity: Int,
  price: Price,
  total: Int,
  share: Int,
) {
  require share >= 0, total >= 0
  require bounds_profits(entries, entries.size, price, total - capacity * price.value, share)
  claim is_upper_bound(entries, capacity, total / price.per_weight)
}
