// Checks the caller's items one at a time, and keeps just their numbers.

import ../core/entries { Amount, Positive }
import ../core/problem { Item, Refusal, Rule, Selection }
import ./scan { nonzero_positions }

// An item that fits the capacity and is worth something. `item` is its position among the caller's,
// and `limit` is the most that its rule allows and the capacity has room for.
pub data Entry { weight: Amount, value: Positive, limit: Positive, item: Size }

// The entries from `start` up to `end`.
pub data Span { start: Size, end: Size }

// A stage is one decision: either a whole group, or a loose entry, which has no group. The stages
// are in the plain solver's order, since ties depend on it: first the loose entries, in the items'
// order, and then the groups, by name. A group's entries are in the order of `is_lighter`.
pub data Catalog {
  entries: List<Entry>,
  loose_count: Size,
  groups: List<Span>,
  capacity: Amount,
  item_count: Size,
}

// Entries of one group that came one after another. A name is kept once for each run.
data Run { name: Text, start: Size, end: Size }

// Calls `describe` once for each item, even if the problem is then refused.
pub fn catalog_of<T: Any>(items: [T], capacity: Int, describe: fn(T) -> Item) -> Catalog
    fails Refusal {
  room = Amount.of(capacity) else {
    for item in items { _ = describe(item) }
    fail :negative_capacity
  }

  var entries = List<Entry>(), runs = List<Run>()
  entries.reserve_exact(items.size)
  for at, item in items {
    Item { weight, value, rule } = describe(item)
    limit = limit_of(weight, value, rule, at, room) catch refusal {
      for later in items[at + 1..] { _ = describe(later) }
      fail refusal
    }

    if limit == 0 or value == 0 { continue }
    if take rule is :one_of(name) { note_member(edit runs, name, entries.size) }
    entries.push(Entry { weight, value, limit, item: at })
  }

  var catalog = Catalog {
    loose_count: entries.size,
    entries,
    groups: [],
    capacity: room,
    item_count: items.size,
  }

  if not runs.is_empty() { catalog.gather_groups(runs) }
  catalog
}

// Checks an item, and returns the most copies that can be taken of it.
inline fn limit_of(weight: Int, value: Int, rule: Rule, at: Size, capacity: Amount) -> Amount
    fails Refusal {
  if weight < 0 { fail :negative_weight(at) }
  if value < 0 { fail :negative_value(at) }
  allowed = match rule {
    :up_to(limit) => Amount.of(limit) else fail :negative_limit(at)
    :unlimited if weight == 0 and value > 0 => fail :unbounded(at)
    :unlimited => Int.max_value()
    :one_of(_) => return Int(weight <= capacity)
  }

  limit = if weight == 0 { allowed } else { min(allowed, capacity / weight) }
  if value.checked_mul(limit) is none { fail :overflow }
  limit
}

inline fn note_member(edit runs: List<Run>, take name: Text, at: Size) {
  if edit runs.last() is some(run) and run.end == at and run.name == name {
    run.end = at + 1
  } else {
    runs.push(Run { name, start: at, end: at + 1 })
  }
}

// Puts the entries in their stages' order. Those between the runs are loose.
fn Catalog.gather_groups(edit self, runs: [Run]) {
  var entries = List<Entry>(), next: Size = 0
  entries.reserve_exact(@entries.size)
  for run in runs {
    if run.start > next { entries.extend(@entries[next..run.start]) }
    next = run.end
  }

  entries.extend(@entries[next..])
  @loose_count = entries.size

  order = runs.sorted_indexes((a, b) => a.name < b.name)
  var start = entries.size
  for rank, at in order {
    entries.extend(@entries[runs[at].start..runs[at].end])
    if order.get(rank + 1) is some(later) and runs[later].name == runs[at].name { continue }
    entries[start..].sort_with(is_lighter)
    @groups.push(Span { start, end: entries.size })
    start = entries.size
  }

  @entries = entries
}

fn is_lighter(a: Entry, b: Entry) -> Bool {
  a.weight < b.weight or (a.weight == b.weight and a.value > b.value)
}

pub fn Catalog.whole(self) -> Span { Span { start: 0, end: @entries.size } }

pub fn Catalog.stage_at(self, at: Size) -> Span {
  if at < @loose_count { return Span { start: at, end: at + 1 } }
  @groups[@groups.partition_point(group => group.end <= at)]
}

// Cuts a span as evenly as it can without splitting a group. Returns none if it's just one stage.
pub fn Catalog.halves(self, span: Span) -> (Span, Span)? {
  Span { start, end } = span
  central = @stage_at((start + end) / 2)
  if central == span { return none }
  middle = if central.start + central.end <= start + end { central.end } else { central.start }
  (Span { start, end: middle }, Span { start: middle, end })
}

// Sets a stage's counts to its lightest choice that's worth `wanted`. A tie goes to the earlier
// item.
pub fn Catalog.settle(self, stage: Span, wanted: Int, edit counts: [Int]) {
  members = @entries[stage.start..stage.end]
  best = members.find_min_by(
    entry => (entry.limit * entry.value < wanted, entry.weight, entry.item)
  ) else panic("a stage isn't empty")
  counts[stage.start..stage.end].fill(0)
  counts[stage.start + best] = wanted.ceil_div(members[best].value)
}

// Adds up so many of each entry. Returns none if that breaks the capacity, a limit or a group.
pub fn Catalog.audit(self, taken: [Int], upper_bound: Int) -> Selection? {
  var counts = List.filled(@item_count, 0), weight = 0, value = 0

  // The groups before this one have been used or passed.
  var group: Size = 0
  for at in nonzero_positions(taken[..@entries.size]) {
    (entry, count) = (@entries[at], taken[at])
    if count < 0 or count > entry.limit { return none }
    if at >= @loose_count {
      while group < @groups.size and @groups[group].end <= at { group += 1 }
      if group == @groups.size or at < @groups[group].start { return none }
      group += 1
    }

    counts[entry.item] = count
    weight += count * entry.weight
    value += count * entry.value
  }

  if weight > @capacity { return none }
  Selection { counts, weight, value, upper_bound }
}

// Returns items that the plain solver treats just as it would the caller's.
pub fn Catalog.items(self) -> List<Item> {
  var items = List.filled(@item_count, Item { weight: 0, value: 0, rule: :up_to(0) })
  for Entry { weight, value, limit, item } in @entries {
    items[item] = Item { weight, value, rule: :up_to(limit) }
  }

  for rank, group in @groups {
    for at in group.start..group.end { items[@entries[at].item].rule = :one_of(rank.sort_key()) }
  }

  items
}
