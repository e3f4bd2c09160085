// An upper bound has to hold for every allowed selection. So that each proof needn't speak of them
// all, the solver is passed one, the rival, and proves that its bound holds for that. The rival
// only exists in proofs, where it's the best selection, found by trying every combination.

import ../core/problem { Item, count_at, is_allowed, nothing_beats, total_value }
import ./catalog { Catalog, Entry, is_laid_out }

// How many it takes of each of the caller's items.
pub type Rival = ProofOnly<List<Int>>

pub spec fn taken(entry: Entry, rival: [Int]) -> Int { count_at(rival, entry.item) }

pub spec fn copies_in(entries: [Entry], rival: [Int]) -> Int {
  entries.sum(entry => taken(entry, rival))
}

pub spec fn weight_in(entries: [Entry], rival: [Int]) -> Int {
  entries.sum(entry => taken(entry, rival) * entry.weight)
}

pub spec fn value_in(entries: [Entry], rival: [Int]) -> Int {
  entries.sum(entry => taken(entry, rival) * entry.value)
}

pub spec fn keeps_limits(entries: [Entry], rival: [Int]) -> Bool {
  every entry in entries { 0 <= taken(entry, rival) <= entry.limit }
}

// Whether the rival keeps to a catalog's limits, groups and capacity.
pub spec fn fits(catalog: Catalog, rival: [Int]) -> Bool {
  entries = catalog.entries
  is_laid_out(entries.size, catalog.loose_count, catalog.groups)
    and keeps_limits(entries, rival)
    and (every group in catalog.groups { copies_in(entries[group.start..group.end], rival) <= 1 })
    and weight_in(entries, rival) <= catalog.capacity
}

pub proof fn totals_join(entries: [Entry], start: Int, end: Int, rival: [Int]) {
  require 0 <= start <= end <= entries.size
  claim weight_in(entries[..end], rival)
    == weight_in(entries[..start], rival) + weight_in(entries[start..end], rival)
  claim value_in(entries[..end], rival)
    == value_in(entries[..start], rival) + value_in(entries[start..end], rival)
}

pub spec fn best_counts(items: [Item], capacity: Int) -> [Int] {
  opaque

  claim are_counts(result) and result.size == items.size

  best_after(items, capacity, [], Int.max_value())
}

// If taking nothing is allowed, there's a best selection.
pub proof fn best_is_best(items: [Item], capacity: Int, nothing: List<Int>) {
  require is_allowed(items, capacity, nothing), total_value(items, nothing) == 0
  require every count in nothing { count == 0 }

  spec best = best_counts(items, capacity)
  claim is_allowed(items, capacity, best)
    and nothing_beats(items, capacity, total_value(items, best))

  none_is_missed(items, capacity, nothing, 0, Int.max_value())
  prove every counts: List<Int> {
    if is_allowed(items, capacity, counts) {
      total_value(items, counts) <= total_value(items, best)
    }
  } by {
    none_is_missed(items, capacity, counts, 0, Int.max_value())
  }
}

spec fn are_counts(counts: [Int]) -> Bool {
  every count in counts { 0 <= count <= Int.max_value() }
}

spec fn worth(items: [Item], capacity: Int, counts: [Int]) -> Int {
  if is_allowed(items, capacity, counts) { total_value(items, counts) } else { -1 }
}

// The best counts that start with `chosen`, and then take no more than `most` of the next item.
spec fn best_after(items: [Item], capacity: Int, chosen: [Int], most: Int) -> [Int] {
  decreases (max(items.size - chosen.size, 0), max(most, 0))
  claim if are_counts(chosen) and 0 <= most <= Int.max_value() { are_counts(result) }
  claim result.size == max(items.size, chosen.size)

  if chosen.size >= items.size { return chosen }
  with_most = best_after(items, capacity, chosen + [most], Int.max_value())
  if most <= 0 { return with_most }
  with_fewer = best_after(items, capacity, chosen, most - 1)
  is_better = worth(items, capacity, with_most) > worth(items, capacity, with_fewer)
  if is_better { with_most } else { with_fewer }
}

proof fn none_is_missed(items: [Item], capacity: Int, counts: [Int], at: Int, most: Int) {
  require counts.size == items.size, are_counts(counts)
  require 0 <= at <= items.size, count_at(counts, at) <= most
  decreases (items.size - at, most)
  claim worth(items, capacity, counts)
    <= worth(items, capacity, best_after(items, capacity, counts[..at], most))

  if at < items.size {
    if counts[at] < most {
      none_is_missed(items, capacity, counts, at, most - 1)
    } else {
      none_is_missed(items, capacity, counts, at + 1, Int.max_value())
    }
  }
}
