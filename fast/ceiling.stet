// The Lagrangian bound of core/ceiling.stet, for a catalog. At the marginal price it's what
// `Prefix.bound` works out, but it holds at any price, so it doesn't rest on the steps' order.

import ../core/ceiling { Price }
import ./catalog { Catalog, Entry, group_start }
import ./rival { Rival, copies_in, fits, keeps_limits, taken, totals_join, value_in, weight_in }

// Returns the whole capacity at a price, plus the most profit that each stage can make by buying
// weight at it. That has to fit in an Int.
pub fn at_price(catalog: Catalog, price: Price, rival: Rival) -> Int {
  proved require fits(catalog, rival)
  claim value_in(catalog.entries, rival) <= result

  Catalog { entries, loose_count, groups, .. } = catalog

  // To stay whole, this is multiplied by `price.per_weight`.
  var profit = i128(0)
  for at, entry in entries[..loose_count] {
    invariant profit >= 0 and profit >= profit_in(entries[..at], rival, price)

    profit += max(profit_on(entry, price), 0) * entry.limit
  }

  for rank, group in groups {
    invariant profit >= 0
      and profit >= profit_in(entries[..group_start(loose_count, groups, rank)], rival, price)

    proof profits_join(entries, group.start, group.end, rival, price)
    profit += most_profit(entries[group.start..group.end], price, rival)
  }

  Int((profit + i128(catalog.capacity) * price.value) / price.per_weight)
}

inline fn most_profit(members: [Entry], price: Price, rival: Rival) -> i128 {
  proved require keeps_limits(members, rival) and copies_in(members, rival) <= 1
  claim result >= 0 and result >= profit_in(members, rival, price)

  var most = i128(0)
  for at, entry in members {
    invariant most >= 0
      and profit_in(members[..at], rival, price) <= most * copies_in(members[..at], rival)

    proof one_more_entry(members, at, rival, price)
    most = max(most, profit_on(entry, price))
  }

  most
}

// What one copy gains by buying its weight at a price, multiplied by `price.per_weight`.
pub inline fn profit_on(entry: Entry, price: Price) -> i128 {
  i128(entry.value) * price.per_weight - i128(entry.weight) * price.value
}

spec fn profit_in(entries: [Entry], rival: [Int], price: Price) -> Int {
  opaque
  value_in(entries, rival) * price.per_weight - weight_in(entries, rival) * price.value
}

proof fn one_more_entry(entries: [Entry], at: Int, rival: [Int], price: Price) {
  require 0 <= at < entries.size
  claim profit_in(entries[..at + 1], rival, price)
    == profit_in(entries[..at], rival, price) + taken(entries[at], rival) * (
      entries[at].value * price.per_weight - entries[at].weight * price.value
    )
}

proof fn profits_join(entries: [Entry], start: Int, end: Int, rival: [Int], price: Price) {
  require 0 <= start <= end <= entries.size
  claim profit_in(entries[..end], rival, price)
    == profit_in(entries[..start], rival, price) + profit_in(entries[start..end], rival, price)
}
