// Why a catalog can stand in for the caller's items.
part of catalog

// Whether the counts up to `limit` are just those that the rule allows and there's room for.
spec fn is_limit(limit: Int, weight: Int, rule: Rule, capacity: Int) -> Bool {
  obeys(rule, limit) and every count: Int {
    if obeys(rule, count) and count * weight <= capacity { count <= limit }
  }
}

spec fn stands_for(entry: Entry, items: [Item], capacity: Int) -> Bool {
  item = items.get(entry.item) else return false
  entry.weight == item.weight
    and entry.value == item.value
    and is_limit(entry.limit, item.weight, item.rule, capacity)
}

spec fn is_useless(item: Item, capacity: Int) -> Bool {
  item.value == 0 or is_limit(0, item.weight, item.rule, capacity)
}

pub spec fn is_listed(entries: [Entry], at: Int) -> Bool {
  any entry in entries { entry.item == at }
}

// Whether each item has just one entry, or else can add nothing.
spec fn stand_for(entries: [Entry], items: [Item], capacity: Int) -> Bool {
  (every entry in entries { stands_for(entry, items, capacity) })
    and entries.all_distinct(entry => entry.item)
    and every at, item in items {
      not is_faulty(item)
        and not is_requirement(item.rule)
        and (is_useless(item, capacity) or is_listed(entries, at))
    }
}

spec fn group_of(entry: Entry, items: [Item]) -> Text? {
  if items.get(entry.item)?.rule is some(:one_of(name)) { name } else { none }
}

spec fn are_loose(entries: [Entry], items: [Item]) -> Bool {
  every entry in entries { group_of(entry, items) is none }
}

// Whether a span has all of one group's entries, and no others.
spec fn is_group(entries: [Entry], span: Span, items: [Item]) -> Bool {
  first = entries.get(span.start) else return false
  group_of(first, items) is not none and every at, entry in entries {
    (group_of(entry, items) == group_of(first, items)) == (span.start <= at < span.end)
  }
}

spec fn are_stages(entries: [Entry], loose_count: Int, groups: [Span], items: [Item]) -> Bool {
  is_laid_out(entries.size, loose_count, groups)
    and (every at in 0..loose_count { group_of(entries[at], items) is none })
    and every group in groups { is_group(entries, group, items) }
}

spec fn is_run(run: Run, members: [Entry], items: [Item]) -> Bool {
  run.start < run.end <= members.size
    and every at in run.start..run.end { group_of(members[at], items) == run.name }
}

spec fn run_start(runs: [Run], rank: Int) -> Int {
  if 0 < rank <= runs.size { runs[rank - 1].end } else { 0 }
}

// Whether each member is in just one run, which has its group's name.
spec fn are_runs(runs: [Run], members: [Entry], items: [Item]) -> Bool {
  run_start(runs, runs.size) == members.size and every rank, run in runs {
    is_run(run, members, items) and run.start == run_start(runs, rank)
  }
}

spec fn Reader.is_faithful(self, loose: [Entry]) -> Bool {
  stand_for(loose + @members, @given, @capacity)
    and are_loose(loose, @given)
    and are_runs(@runs, @members, @given)
}

// Whether each group's name is still known, from an item that's no later than any of its members.
spec fn Reader.keeps_names(self) -> Bool {
  (every idler in @idlers {
    @given.get(idler.item) is some(item)
      and item.weight == idler.weight
      and item.value == idler.value
      and item.rule is :one_of(name)
      and name == idler.name
  })
    and every at, item in @given {
      if item.rule is :one_of(name) {
        (any entry in @members { entry.item <= at and group_of(entry, @given) == name })
          or any idler in @idlers { idler.item <= at and idler.name == name }
      }
    }
}

// Whether each item is either blank so far, or stands in for the one that was given.
spec fn are_restored(items: [Item], given: [Item], capacity: Int) -> Bool {
  items.size == given.size
    and every at, item in items { item == blank_item or stands_in(item, given[at], capacity) }
}

proof fn restored_stand_in(reader: Reader, loose: [Entry], items: [Item]) {
  require reader.is_faithful(loose), reader.keeps_names()
  require are_restored(items, reader.given, reader.capacity)
  require every entry in loose + reader.members { items[entry.item] != blank_item }
  require every idler in reader.idlers { items[idler.item] != blank_item }
  claim every at, item in reader.given { stands_in(items[at], item, reader.capacity) }
  claim every at, item in reader.given {
    if item.rule is :one_of(_) {
      any kept in 0..at + 1 { items[kept].rule == item.rule }
    }
  }
}

spec fn count_in_runs(runs: [Run], members: [Entry], entry: Entry) -> Int {
  runs.sum(run => if run.start <= run.end <= members.size {
    members[run.start..run.end].count_of(entry)
  } else {
    0
  })
}

proof fn first_runs_tile(runs: [Run], members: [Entry], items: [Item], entry: Entry, end: Int) {
  require are_runs(runs, members, items), 0 <= end <= runs.size
  decreases end
  claim count_in_runs(runs[..end], members, entry)
    == members[..run_start(runs, end)].count_of(entry)

  if end > 0 { first_runs_tile(runs, members, items, entry, end - 1) }
}

spec fn in_order(runs: [Run], order: [Int]) -> [Run] {
  order.map(place => runs.get(place) else Run { name: "", start: 0, end: 0 })
}

proof fn order_is_permutation(runs: [Run], order: [Int]) {
  require order.all_distinct(place => place), every place in order { 0 <= place < runs.size }
  require every place in 0..runs.size { order.has(place) }
  claim is_permutation(in_order(runs, order), runs)

  places = range_list(0, runs.size)
  prove every place in order + places { order.count_of(place) == 1 and places.count_of(place) == 1 }
  permutation_map(order, places, place => runs.get(place) else Run { name: "", start: 0, end: 0 })
}

// In any order, the runs have each member once.
proof fn runs_tile(runs: [Run], sorted: [Run], members: [Entry], items: [Item]) {
  require are_runs(runs, members, items), is_permutation(sorted, runs)
  claim every run in sorted { is_run(run, members, items) }
  claim every entry: Entry {
    count_in_runs(sorted, members, entry) == members.count_of(entry)
  } by {
    first_runs_tile(runs, members, items, entry, runs.size)
  }
}

// Whether the entries' items have their weights and values, and the other items have none.
pub spec fn has_numbers_of(items: [Item], entries: [Entry]) -> Bool {
  (every entry in entries { has_numbers(items, entry) }) and every at, item in items {
    is_listed(entries, at) or (item.weight == 0 and item.value == 0)
  }
}

spec fn has_numbers(items: [Item], entry: Entry) -> Bool {
  items.get(entry.item) is some(item) and item.weight == entry.weight and item.value == entry.value
}

// What the entries of the first `end` items add up to.
spec fn total_before(entries: [Entry], end: Int, amount: fn(Entry) -> Int) -> Int {
  entries.sum(entry => if entry.item < end { amount(entry) } else { 0 })
}

// Adding up the items is the same as adding up their entries, unless those without one add
// something.
pub proof fn totals_by_entry(entries: [Entry], items: [Item], rival: [Int], end: Int) {
  require 0 <= end <= items.size, entries.all_distinct(entry => entry.item)
  require every entry in entries { has_numbers(items, entry) }
  require every at, item in items {
    is_listed(entries, at)
      or (count_at(rival, at) * item.weight >= 0 and count_at(rival, at) * item.value == 0)
  }

  decreases end

  spec weight = total_before(entries, end, entry => taken(entry, rival) * entry.weight)
  claim total_value(items[..end], rival)
    == total_before(entries, end, entry => taken(entry, rival) * entry.value)
  claim total_weight(items[..end], rival) >= weight
  claim if has_numbers_of(items, entries) { total_weight(items[..end], rival) == weight }

  if end > 0 {
    totals_by_entry(entries, items, rival, end - 1)
    one_more_item(entries, end - 1, entry => taken(entry, rival) * entry.weight)
    one_more_item(entries, end - 1, entry => taken(entry, rival) * entry.value)
  }
}

proof fn one_more_item(entries: [Entry], at: Int, amount: fn(Entry) -> Int) {
  require entries.all_distinct(entry => entry.item)
  decreases entries.size

  spec added = total_before(entries, at + 1, amount) - total_before(entries, at, amount)
  claim is_listed(entries, at) or added == 0
  claim every entry in entries {
    if entry.item == at { added == amount(entry) }
  }

  if entries.size > 0 { one_more_item(entries[..entries.size - 1], at, amount) }
}

proof fn one_from_group(members: [Entry], rival: [Int]) {
  require every entry in members { 0 <= taken(entry, rival) <= 1 }
  require every b in 0..members.size {
    every a in 0..b {
      taken(members[a], rival) == 0 or taken(members[b], rival) == 0
    }
  }

  decreases members.size
  claim copies_in(members, rival) <= 1

  if members.size > 0 { one_from_group(members[..members.size - 1], rival) }
}

proof fn allowed_fits(catalog: Catalog, rival: [Int]) {
  require catalog.is_faithful(), is_allowed(catalog.given, catalog.capacity, rival)
  claim fits(catalog, rival)
    and value_in(catalog.entries, rival) == total_value(catalog.given, rival)

  total_has_each(catalog.given, rival)
  prove every at, item in catalog.given {
    if is_useless(item, catalog.capacity) { item.value == 0 or rival[at] == 0 }
  }

  totals_by_entry(catalog.entries, catalog.given, rival, catalog.given.size)
  prove every group in catalog.groups {
    copies_in(catalog.entries[group.start..group.end], rival) <= 1
  } by {
    one_from_group(catalog.entries[group.start..group.end], rival)
  }
}

spec fn overflows_alone(item: Item, count: Int, capacity: Int) -> Bool {
  obeys(item.rule, count)
    and count * item.weight <= capacity
    and count * item.value > Int.max_value()
}

spec fn most_copies(item: Item, capacity: Int) -> Int {
  allowed = if item.rule is :up_to(limit) | :between(_, limit) { limit } else { Int.max_value() }
  if item.weight <= 0 { allowed } else { min(allowed, capacity / item.weight) }
}

spec fn is_fault_of(refusal: Refusal, item: Item, at: Int, capacity: Int) -> Bool {
  match refusal {
    :negative_weight(place) => place == at and item.weight < 0
    :negative_value(place) => place == at and item.value < 0
    :negative_limit(place) => place == at and has_negative_limit(item)
    :unbounded(place) => place == at and is_endless(item)
    :overflow =>
      not is_faulty(item) and overflows_alone(item, most_copies(item, capacity), capacity)
    :negative_capacity | :empty_range(_) | :mixed_group(_) | :cannot_fit(_) | :too_much_memory(_) =>
      false
  }
}

proof fn first_fault_is_fair(refusal: Refusal, items: [Item], at: Int, capacity: Amount) {
  require 0 <= at < items.size <= 1 << 48, is_fault_of(refusal, items[at], at, capacity)
  require are_optional(items), every earlier in 0..at { not is_faulty(items[earlier]) }
  claim is_fair(refusal, items, capacity, 0)

  if refusal is :overflow {
    sound = items[..(items.find_where(item => is_faulty(item)) else items.size)]
    (nothing, count) = (sound.map(_ => 0), most_copies(items[at], capacity))
    nothing_adds_nothing(sound, nothing)
    totals_with(sound, nothing, at, count)
  }
}
