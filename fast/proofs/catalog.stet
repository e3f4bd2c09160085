// Why a catalog can stand in for the caller's items.
part of catalog

// Whether the counts up to `limit` are just those that the rule allows and there's room for.
pub spec fn is_limit(limit: Int, weight: Int, rule: Rule, capacity: Int) -> Bool {
  obeys(rule, limit) and every count: Int {
    if obeys(rule, count) and count * weight <= capacity { count <= limit }
  }
}

spec fn stands_for(entry: Entry, items: [Item], capacity: Int) -> Bool {
  item = items.get(entry.item) else return false
  entry.weight == item.weight
    and entry.value == item.value
    and is_limit(entry.limit, item.weight, item.rule, capacity)
}

spec fn is_useless(item: Item, capacity: Int) -> Bool {
  item.value == 0 or is_limit(0, item.weight, item.rule, capacity)
}

pub spec fn is_listed(entries: [Entry], at: Int) -> Bool {
  any entry in entries { entry.item == at }
}

// Whether each item has just one entry, or else can add nothing.
pub spec fn stand_for(entries: [Entry], items: [Item], capacity: Int) -> Bool {
  (every entry in entries { stands_for(entry, items, capacity) })
    and entries.all_distinct(entry => entry.item)
    and every at, item in items {
      not is_faulty(item)
        and not is_requirement(item.rule)
        and (is_useless(item, capacity) or is_listed(entries, at))
    }
}

pub spec fn group_of(entry: Entry, items: [Item]) -> Text? {
  if items.get(entry.item)?.rule is some(:one_of(name)) { name } else { none }
}

// Whether a span has all of one group's entries, and no others.
spec fn is_group(entries: [Entry], span: Span, items: [Item]) -> Bool {
  first = entries.get(span.start) else return false
  group_of(first, items) is not none and every at, entry in entries {
    (group_of(entry, items) == group_of(first, items)) == (span.start <= at < span.end)
  }
}

pub spec fn are_stages(entries: [Entry], loose_count: Int, groups: [Span], items: [Item]) -> Bool {
  is_laid_out(entries.size, loose_count, groups)
    and (every at in 0..loose_count { group_of(entries[at], items) is none })
    and every group in groups { is_group(entries, group, items) }
}

// Whether the entries' items have their weights and values, and the other items have none.
pub spec fn has_numbers_of(items: [Item], entries: [Entry]) -> Bool {
  (every entry in entries { has_numbers(items, entry) }) and every at, item in items {
    is_listed(entries, at) or (item.weight == 0 and item.value == 0)
  }
}

spec fn has_numbers(items: [Item], entry: Entry) -> Bool {
  items.get(entry.item) is some(item) and item.weight == entry.weight and item.value == entry.value
}

// What the entries of the first `end` items add up to.
spec fn total_before(entries: [Entry], end: Int, amount: fn(Entry) -> Int) -> Int {
  entries.sum(entry => if entry.item < end { amount(entry) } else { 0 })
}

// Adding up the items is the same as adding up their entries, unless those without one add
// something.
pub proof fn totals_by_entry(entries: [Entry], items: [Item], rival: [Int], end: Int) {
  require 0 <= end <= items.size, entries.all_distinct(entry => entry.item)
  require every entry in entries { has_numbers(items, entry) }
  require every at, item in items {
    is_listed(entries, at)
      or (count_at(rival, at) * item.weight >= 0 and count_at(rival, at) * item.value == 0)
  }

  decreases end

  spec weight = total_before(entries, end, entry => taken(entry, rival) * entry.weight)
  claim total_value(items[..end], rival)
    == total_before(entries, end, entry => taken(entry, rival) * entry.value)
  claim total_weight(items[..end], rival) >= weight
  claim if has_numbers_of(items, entries) { total_weight(items[..end], rival) == weight }

  if end > 0 {
    totals_by_entry(entries, items, rival, end - 1)
    one_more_item(entries, end - 1, entry => taken(entry, rival) * entry.weight)
    one_more_item(entries, end - 1, entry => taken(entry, rival) * entry.value)
  }
}

proof fn one_more_item(entries: [Entry], at: Int, amount: fn(Entry) -> Int) {
  require entries.all_distinct(entry => entry.item)
  decreases entries.size

  spec added = total_before(entries, at + 1, amount) - total_before(entries, at, amount)
  claim is_listed(entries, at) or added == 0
  claim every entry in entries {
    if entry.item == at { added == amount(entry) }
  }

  if entries.size > 0 { one_more_item(entries[..entries.size - 1], at, amount) }
}

proof fn one_from_group(members: [Entry], rival: [Int]) {
  require every entry in members { 0 <= taken(entry, rival) <= 1 }
  require every b in 0..members.size {
    every a in 0..b {
      taken(members[a], rival) == 0 or taken(members[b], rival) == 0
    }
  }

  decreases members.size
  claim copies_in(members, rival) <= 1

  if members.size > 0 { one_from_group(members[..members.size - 1], rival) }
}

proof fn allowed_fits(catalog: Catalog, rival: [Int]) {
  require catalog.is_faithful(), is_allowed(catalog.given, catalog.capacity, rival)
  claim fits(catalog, rival)
    and value_in(catalog.entries, rival) == total_value(catalog.given, rival)

  total_has_each(catalog.given, rival)
  prove every at, item in catalog.given {
    if is_useless(item, catalog.capacity) { item.value == 0 or rival[at] == 0 }
  }

  totals_by_entry(catalog.entries, catalog.given, rival, catalog.given.size)
  prove every group in catalog.groups {
    copies_in(catalog.entries[group.start..group.end], rival) <= 1
  } by {
    one_from_group(catalog.entries[group.start..group.end], rival)
  }
}
