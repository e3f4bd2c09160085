// Why splitting off the requirements neither loses a selection nor adds one.
part of required

spec fn group_of(item: Item) -> Text? {
  if item.rule is :one_of(name) | :exactly_one_of(name) { name } else { none }
}

spec fn leads(leader: Item, member: Item) -> Bool {
  leader.rule == member.rule and leader.weight <= member.weight
}

// Whether an exactly-one group's members share a leader, which is one of their lightest.
spec fn are_leaders(leaders: [Size], items: [Item]) -> Bool {
  leaders.size == items.size
    and (every at, item in items {
      leaders[at] < items.size
        and if item.rule is :exactly_one_of(_) {
          leads(items[leaders[at]], item)
        } else {
          leaders[at] == at
        }
    })
    and every a in 0..items.size {
      every b in 0..items.size {
        if items[a].rule is :exactly_one_of(_) and items[a].rule == items[b].rule {
          leaders[a] == leaders[b]
        }
      }
    }
}

// Whether the counts take just the minimums and the leaders, of items that have no faults.
spec fn is_least(least: [Int], leaders: [Size], items: [Item]) -> Bool {
  are_faultless(items, items.size)
    and are_leaders(leaders, items)
    and least.size == items.size
    and every at, item in items { least[at] == least_count(item, leaders[at] == at) }
}

// Whether `extra` offers what the item can add to the least counts, and nothing else.
spec fn is_extra(extra: Item, item: Item, leader: Item, capacity: Int) -> Bool {
  if item.rule is :exactly_one_of(name) {
    if item.value <= leader.value { return extra == blank_item }
    return extra.weight == item.weight - leader.weight
      and extra.value == item.value - leader.value
      and extra.rule is :one_of(group)
      and group == name
  }

  least = minimum_of(item.rule)
  if extra == blank_item { return item.value == 0 or is_enough(least, item, capacity) }
  if extra.weight != item.weight or extra.value != item.value { return false }
  if item.rule is :one_of(_) or extra.rule is :unlimited { return extra.rule == item.rule }
  extra.rule is :up_to(limit)
    and limit >= 0
    and least + limit <= Int.max_value()
    and obeys(item.rule, least + limit)
    and is_enough(least + limit, item, capacity)
}

spec fn is_item_fault(refusal: Refusal) -> Bool {
  refusal is not :negative_capacity | :cannot_fit(_) | :overflow | :too_much_memory(_)
}

proof fn has_same_faults(problem: Problem) {
  require problem.is_faithful()

  spec items = problem.items
  spec given = problem.given
  claim every at, item in items {
    if is_faulty(item) { item == given[at] }
  }

  claim every at in 0..items.size {
    if is_mixed(items, at) { is_mixed(given, at) }
  }

  claim every end in 0..items.size + 1 {
    if are_faultless(items, end) { are_faultless(given, end) }
  }
}

spec fn total_of(items: [Item], counts: [Int], amount: fn(Item) -> Int) -> Int {
  last = items.last() else return 0
  total_of(items[..items.size - 1], counts, amount)
    + count_at(counts, items.size - 1) * amount(last)
}

proof fn has_same_totals(items: [Item], given: [Item], counts: [Int]) {
  require items.size == given.size
  require every at, item in items { item == given[at] or count_at(counts, at) == 0 }
  decreases items.size
  claim total_of(items, counts, item => item.weight) == total_weight(given, counts)
  claim total_of(items, counts, item => item.value) == total_value(given, counts)

  if items.size > 0 {
    has_same_totals(items[..items.size - 1], given[..items.size - 1], counts)
  }
}

// An exactly-one group's member has its leader as a floor, and other items have none. Each such
// group is taken once, so the floors add up to the same for every selection that keeps the rules.
spec fn floor_of(items: [Item], leader: Int) -> Item {
  if items.get(leader) is some(item) and item.rule is :exactly_one_of(_) {
    item
  } else {
    blank_item
  }
}

spec fn are_floors(floors: [Item], leaders: [Size], items: [Item]) -> Bool {
  floors.size == items.size and leaders.size == items.size and every at, item in items {
    floors[at]
      == if item.rule is :exactly_one_of(_) { floor_of(items, leaders[at]) } else { blank_item }
  }
}

// Whether any of the first `end` items that this one leads is taken.
spec fn is_served(leader: Int, leaders: [Size], counts: [Int], end: Int) -> Bool {
  any at in 0..min(end, leaders.size) { leaders[at] == leader and count_at(counts, at) == 1 }
}

// `served` has 1 for the leader of each group that the first `end` items take from, or else 0.
proof fn floors_agree(
  floors: [Item],
  leaders: [Size],
  items: [Item],
  counts: [Int],
  served: [Int],
  end: Int,
) {
  require are_leaders(leaders, items),
    are_floors(floors, leaders, items),
    keeps_rules(items, counts)
  require 0 <= end <= items.size, served.size == items.size
  require every at, item in items {
    if item.rule is :exactly_one_of(_) { served[at] == Int(is_served(at, leaders, counts, end)) }
  }

  decreases end
  claim total_weight(floors[..end], counts) == total_weight(floors, served)
  claim total_value(floors[..end], counts) == total_value(floors, served)

  if end == 0 {
    nothing_adds_nothing(floors, served)
  } else if items[end - 1].rule is :exactly_one_of(_) and counts[end - 1] == 1 {
    leader = leaders[end - 1]
    before = served.with_item_at(leader, 0)
    floors_agree(floors, leaders, items, counts, before, end - 1)
    totals_with(floors, before, leader, 1)
    prove before.with_item_at(leader, 1) == served
  } else {
    floors_agree(floors, leaders, items, counts, served, end - 1)
  }
}

proof fn floors_cancel(
  floors: [Item],
  least: [Int],
  leaders: [Size],
  items: [Item],
  counts: [Int],
) {
  require is_least(least, leaders, items),
    are_floors(floors, leaders, items),
    keeps_rules(items, counts)
  claim total_weight(floors, counts) == total_weight(floors, least)
  claim total_value(floors, counts) == total_value(floors, least)

  floors_agree(floors, leaders, items, counts, least, items.size)
}

// What the first `end` items weigh above their floors, and what they're worth.
spec fn weight_above(floors: [Item], items: [Item], counts: [Int], end: Int) -> Int {
  require 0 <= end <= items.size, floors.size == items.size

  total_weight(items[..end], counts) - total_weight(floors[..end], counts)
}

spec fn value_above(floors: [Item], items: [Item], counts: [Int], end: Int) -> Int {
  require 0 <= end <= items.size, floors.size == items.size

  total_value(items[..end], counts) - total_value(floors[..end], counts)
}

proof fn nothing_is_lighter(
  floors: [Item],
  least: [Int],
  leaders: [Size],
  items: [Item],
  counts: [Int],
  end: Int,
) {
  require is_least(least, leaders, items),
    are_floors(floors, leaders, items),
    keeps_rules(items, counts)
  require 0 <= end <= items.size
  decreases end
  claim weight_above(floors, items, least, end) <= weight_above(floors, items, counts, end)

  if end > 0 {
    nothing_is_lighter(floors, least, leaders, items, counts, end - 1)
    prove (counts[end - 1] - least[end - 1]) * (items[end - 1].weight - floors[end - 1].weight) >= 0
  }
}

proof fn least_is_lightest(least: [Int], leaders: [Size], items: [Item]) {
  require is_least(least, leaders, items)
  claim keeps_rules(items, least)
  claim every counts: List<Int> {
    if keeps_rules(items, counts) { total_weight(items, least) <= total_weight(items, counts) }
  } by {
    floors = leaders.map(leader => floor_of(items, leader))
    floors_cancel(floors, least, leaders, items, counts)
    nothing_is_lighter(floors, least, leaders, items, counts, items.size)
  }
}

// How many of an item's extra a count takes.
spec fn extra_count(extra: Item, item: Item, count: Int) -> Int {
  if extra == blank_item { 0 } else { count - minimum_of(item.rule) }
}

spec fn has_room(count: Int, item: Item, capacity: Int) -> Bool {
  count <= Int.max_value() and count * item.weight <= capacity
}

// Whether a count takes nothing that the item's extra leaves out.
spec fn is_lean(extra: Item, item: Item, count: Int, least: Int) -> Bool {
  extra != blank_item or count == least or (item.rule is :exactly_one_of(_) and count == 0)
}

// Above the floors, the counts weigh at least as much as the least counts and their extras, and
// are worth no more. If they're lean, the totals are the same.
proof fn extras_add_up(split: Split, floors: [Item], counts: [Int], extra: [Int], end: Int) {
  require split.is_faithful(), are_floors(floors, split.leaders, split.given)
  require keeps_rules(split.given, counts), extra.size == counts.size, 0 <= end <= counts.size
  require every at, item in split.given {
    extra[at] == extra_count(split.extras[at], item, counts[at])
  }

  decreases end

  spec items = split.given
  spec extras = split.extras
  spec wasted = weight_above(floors, items, counts, end)
    - weight_above(floors, items, split.counts, end)
    - total_weight(extras[..end], extra)
  spec gained = value_above(floors, items, counts, end)
    - value_above(floors, items, split.counts, end)
    - total_value(extras[..end], extra)
  claim wasted >= 0
  claim if (every at, item in items { has_room(counts[at], item, split.capacity()) }) {
    gained <= 0
  }

  claim if (every at, item in items { is_lean(extras[at], item, counts[at], split.counts[at]) }) {
    wasted == 0 and gained == 0
  }

  if end > 0 {
    extras_add_up(split, floors, counts, extra, end - 1)
    at = end - 1
    one_extra_adds_up(
      extras[at],
      items[at],
      items[split.leaders[at]],
      floors[at],
      counts[at],
      split.counts[at],
      split.capacity(),
    )
  }
}

proof fn one_extra_adds_up(
  extra: Item,
  item: Item,
  leader: Item,
  floor: Item,
  count: Int,
  least: Int,
  capacity: Int,
) {
  require is_extra(extra, item, leader, capacity), not is_faulty(item), obeys(item.rule, count)
  require if item.rule is :exactly_one_of(_) {
    floor == leader and leads(leader, item) and (least == 0 or (least == 1 and item == leader))
  } else {
    floor == blank_item and least == minimum_of(item.rule)
  }

  spec taken = extra_count(extra, item, count)
  spec wasted = (count - least) * (item.weight - floor.weight) - taken * extra.weight
  spec gained = (count - least) * (item.value - floor.value) - taken * extra.value
  claim wasted >= 0
  claim if has_room(count, item, capacity) { gained <= 0 }
  claim if is_lean(extra, item, count, least) { wasted == 0 and gained == 0 }
}

// An item's count, once the first `end` of the extra counts have been added to the least ones.
spec fn joined_count(least: [Int], leaders: [Size], extra: [Int], end: Int, at: Int) -> Int {
  is_replaced = any other in 0..min(end, leaders.size) {
    other != at and leaders[other] == at and count_at(extra, other) != 0
  }

  if is_replaced {
    0
  } else {
    count_at(least, at) + if at < end { count_at(extra, at) } else { 0 }
  }
}

spec fn is_joined(counts: [Int], least: [Int], leaders: [Size], extra: [Int], end: Int) -> Bool {
  counts.size == least.size
    and every at, count in counts { count == joined_count(least, leaders, extra, end, at) }
}

// A leader that another could replace has no extra of its own.
proof fn extras_are_followers(split: Split, extra: [Int]) {
  require split.is_faithful(), keeps_rules(split.extras, extra)
  claim split.leaders.size == extra.size and split.counts.size == extra.size
  claim every at, leader in split.leaders {
    leader < extra.size and (leader == at or extra[leader] == 0)
  }
}

proof fn join_keeps_rules(split: Split, extra: [Int], counts: [Int]) {
  require split.is_faithful(), keeps_rules(split.extras, extra)
  require is_joined(counts, split.counts, split.leaders, extra, extra.size)

  spec items = split.given
  claim keeps_rules(items, counts)
  claim every at, item in items {
    extra[at] == extra_count(split.extras[at], item, counts[at])
      and is_lean(split.extras[at], item, counts[at], split.counts[at])
  }

  extras_are_followers(split, extra)

  prove every at, item in items {
    if item.rule is :exactly_one_of(_) and split.leaders[at] != at { counts[at] == extra[at] }
  }

  prove every at, item in items {
    if item.rule is :exactly_one_of(_) {
      any other, member in items { member.rule == item.rule and counts[other] == 1 }
    }
  } by {
    prove items[split.leaders[at]].rule == item.rule
  }
}

proof fn join_is_allowed(split: Split, extra: [Int], counts: [Int]) {
  require split.is_faithful(), is_allowed(split.extras, split.spare_room, extra)
  require is_joined(counts, split.counts, split.leaders, extra, extra.size)
  claim is_allowed(split.given, split.capacity(), counts)
  claim total_weight(split.given, counts) == split.weight + total_weight(split.extras, extra)
  claim total_value(split.given, counts) == split.value + total_value(split.extras, extra)

  floors = split.leaders.map(leader => floor_of(split.given, leader))
  join_keeps_rules(split, extra, counts)
  floors_cancel(floors, split.counts, split.leaders, split.given, counts)
  extras_add_up(split, floors, counts, extra, counts.size)
}

proof fn beats(items: [Item], capacity: Int, counts: List<Int>, bound: Int) {
  require is_allowed(items, capacity, counts),
    every count in counts { 0 <= count <= Int.max_value() }
  claim total_value(items, counts) <= bound or not nothing_beats(items, capacity, bound)
}

proof fn extras_keep_rules(split: Split, counts: [Int], extra: [Int]) {
  require split.is_faithful(), keeps_rules(split.given, counts), extra.size == counts.size
  require every at, item in split.given {
    extra[at] == extra_count(split.extras[at], item, counts[at])
      and has_room(counts[at], item, split.capacity())
  }

  claim keeps_rules(split.extras, extra)
}

// Every allowed selection has one of the extras that's worth as much above what's required.
proof fn bound_carries_over(split: Split, bound: Int) {
  require split.is_faithful(), nothing_beats(split.extras, split.spare_room, bound)
  claim nothing_beats(split.given, split.capacity(), bound + split.value)

  items = split.given
  floors = split.leaders.map(leader => floor_of(items, leader))
  prove every counts: List<Int> {
    if is_allowed(items, split.capacity(), counts) {
      total_value(items, counts) <= bound + split.value
    }
  } by {
    extra =
      range_list(0, items.size).map(at => extra_count(split.extras[at], items[at], counts[at]))
    total_has_each(items, counts)
    extras_keep_rules(split, counts, extra)
    floors_cancel(floors, split.counts, split.leaders, items, counts)
    extras_add_up(split, floors, counts, extra, items.size)
  }
}
