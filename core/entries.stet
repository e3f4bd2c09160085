// Checks the caller's items, and turns them into the form that the solver works on.

part proofs/entries

import ./problem {
  Item, Refusal, count_at, is_allowed, keeps_rules, obeys, total_value, total_weight,
}

pub type Amount = Int where it >= 0
pub type Positive = Int where it >= 1

// An item that fits the capacity and is worth something.
pub data Entry {
  // Its position among the caller's items.
  item: Size,
  weight: Amount,
  value: Positive,
  // The most that its rule allows and the capacity has room for.
  limit: Positive,
  group: Text?,
} where group is none or limit == 1

// The most copies that weigh no more than `room`.
pub fn Entry.most_within(self, room: Amount) -> Amount {
  if @weight == 0 { @limit } else { min(@limit, room / @weight) }
}

// A stage is one decision: it's either a whole group, or an entry that has none.
pub fn starts_stage(entries: [Entry], at: Size) -> Bool {
  require at < entries.size
  claim result == is_stage_start(entries, at)

  at == 0 or entries[at].group is none or entries[at].group != entries[at - 1].group
}

// Each group's entries are side by side in the result. Otherwise they keep the items' order. An
// entry is always optional, so requirements have to be split off first.
pub fn entries_of(items: [Item], capacity: Amount) -> List<Entry> fails Refusal {
  // No allowed selection is lost.
  claim if succeeds {
    every counts: List<Int> {
      if is_allowed(items, capacity, counts) {
        fits(result, capacity, counts)
          and packed_value(result, counts) == total_value(items, counts)
      }
    }
  }

  var entries = List<Entry>()
  for at, item in items {
    // Each item so far either has its entry, or can add nothing.
    invariant describes(entries, items[..at], capacity)

    if entry_of(item, at, capacity) is some(entry) { entries.push(entry) }
  }

  spec unsorted = entries
  entries.sort_by(entry => (entry.group is not none, entry.group else ""))
  prove every counts: List<Int> {
    if is_allowed(items, capacity, counts) {
      fits(entries, capacity, counts)
        and packed_value(entries, counts) == total_value(items, counts)
    }
  } by {
    keeps_selection(unsorted, items, capacity, counts, items.size)
    order_is_ignored(unsorted, entries, capacity, counts)
  }

  entries
}

// Returns none for an item that can't add to any selection's value.
fn entry_of(item: Item, at: Size, capacity: Amount) -> Entry? fails Refusal {
  claim if succeeds { item.weight >= 0 and item.value >= 0 }
  claim if succeeds {
    if result is some(entry) {
      entry.item == at and stands_for(entry, item, capacity)
    } else {
      is_useless(item, capacity)
    }
  }

  weight = Amount.of(item.weight) else fail :negative_weight(at)
  value = Amount.of(item.value) else fail :negative_value(at)
  allowed = match item.rule {
    :at_least(least) | :between(least, _) if least < 0 => fail :negative_limit(at)
    :up_to(limit) | :between(_, limit) => Amount.of(limit) else fail :negative_limit(at)
    :unlimited | :at_least(_) if weight == 0 and value > 0 => fail :unbounded(at)
    :unlimited | :at_least(_) => Int.max_value()
    :one_of(_) | :exactly_one_of(_) => 1
  }

  limit = if weight == 0 { allowed } else { min(allowed, capacity / weight) }
  if value == 0 or limit == 0 { return none }
  if value.checked_mul(limit) is none { fail :overflow }
  group: Text? = if item.rule is :one_of(name) { name } else { none }
  Entry { item: at, weight, value, limit, group }
}

// The solver's claims compare its bounds with any counts that fit the entries.

pub spec fn taken(entry: Entry, counts: [Int]) -> Int { count_at(counts, entry.item) }

pub spec fn packed_weight(entries: [Entry], counts: [Int]) -> Int {
  entries.sum(entry => taken(entry, counts) * entry.weight)
}

pub spec fn packed_value(entries: [Entry], counts: [Int]) -> Int {
  entries.sum(entry => taken(entry, counts) * entry.value)
}

pub spec fn taken_from(entries: [Entry], counts: [Int], group: Text) -> Int {
  entries.count(entry => entry.group == some(group) and taken(entry, counts) > 0)
}

// Whether the counts keep to the limits and the groups.
pub spec fn respects(entries: [Entry], counts: [Int]) -> Bool {
  (every entry in entries { 0 <= taken(entry, counts) <= entry.limit })
    and every group: Text { taken_from(entries, counts, group) <= 1 }
}

pub spec fn fits(entries: [Entry], capacity: Int, counts: [Int]) -> Bool {
  respects(entries, counts) and packed_weight(entries, counts) <= capacity
}

pub spec fn is_upper_bound(entries: [Entry], capacity: Int, bound: Int) -> Bool {
  every counts: List<Int> {
    if fits(entries, capacity, counts) { packed_value(entries, counts) <= bound }
  }
}

// Whether nothing has been taken so far in the stage that the first `end` entries finish in.
pub spec fn is_untouched(entries: [Entry], counts: [Int], end: Int) -> Bool {
  if end <= 0 or end > entries.size { return true }
  taken(entries[end - 1], counts) == 0
    and (is_stage_start(entries, end - 1) or is_untouched(entries, counts, end - 1))
}

pub spec fn is_stage_start(entries: [Entry], at: Int) -> Bool {
  require 0 <= at < entries.size

  at == 0 or entries[at].group is none or entries[at].group != entries[at - 1].group
}
