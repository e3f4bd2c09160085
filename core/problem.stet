// What a problem and its answer are, apart from any way of solving it.

part proofs/problem

// How many of an item may be taken. `:between` allows both of its ends. Of all the items that are
// `:one_of` the same name, just one may be taken, once. With `:exactly_one_of`, one has to be.
pub type Rule =
  | up_to(Int)
  | unlimited
  | one_of(Text)
  | at_least(Int)
  | between(Int, Int)
  | exactly_one_of(Text)

// The fewest copies that a rule allows.
pub fn minimum_of(rule: Rule) -> Int {
  match rule {
    :at_least(least) | :between(least, _) => least
    :up_to(_) | :unlimited | :one_of(_) | :exactly_one_of(_) => 0
  }
}

// Whether taking nothing would break a rule.
pub fn is_requirement(rule: Rule) -> Bool { minimum_of(rule) > 0 or rule is :exactly_one_of(_) }

// What the caller's functions said about one of its items. Nothing has checked it yet.
pub data Item { weight: Int, value: Int, rule: Rule }

// Holds the place of an item that's never worth taking.
pub const blank_item = Item { weight: 0, value: 0, rule: :up_to(0) }

// The share of the best value that may be given up. 0 is exact, and 0.01 keeps at least 99%.
pub type Tolerance = Decimal(9) where 0 <= it <= 1

pub data Selection {
  // How many to take of each item, in the order that the items were given.
  counts: List<Int>,
  weight: Int,
  value: Int,
  // No allowed selection is worth more than this. If it equals `value`, this one is the best.
  upper_bound: Int,
}

// Why a problem wasn't solved. A case that holds an Int has the position of the item at fault.
pub type Refusal =
  | negative_capacity
  | negative_weight(Int)
  | negative_value(Int)
  | negative_limit(Int)
  | empty_range(Int)
  | unbounded(Int)
  | mixed_group(Int)
  // This has the least capacity that would hold what's required, or none if no Int is enough.
  | cannot_fit(Int?)
  | overflow
  | too_much_memory(Shortage)

// No problem is refused for overflow unless some selection is worth this much.
pub const half_range = 1 << 62

// Both are in bytes. `needed` is enough, though less may do.
pub data Shortage { needed: i128, max_memory: Size }

Refusal is Shown {
  fn text(self) -> Text {
    match self {
      :negative_capacity => "the capacity is negative"
      :negative_weight(at) => "item {at} has a negative weight"
      :negative_value(at) => "item {at} has a negative value"
      :negative_limit(at) => "item {at} has a negative limit"
      :empty_range(at) => "item {at} has a minimum above its maximum"
      :unbounded(at) => "item {at} has a value but no weight or limit, so no selection is the best"
      :mixed_group(at) => "item {at} and an earlier one use the same name for two kinds of group"
      :cannot_fit(some(least)) => "the requirements can't fit: they need a capacity of {least}"
      :cannot_fit(none) => "the requirements can't fit in any capacity, even the largest Int"
      :overflow => "the best total value may not fit in an Int"
      :too_much_memory(Shortage { needed, max_memory }) =>
        "this needs {needed} bytes, and max_memory is {max_memory}: raise that or the tolerance"
    }
  }
}

// The most that may be given up of a value.
pub fn allowed_loss(value: Int, tolerance: Tolerance) -> Int {
  Int(i128(value) * tolerance.units / 1_000_000_000)
}

// Whether the upper bound shows that this selection is within the tolerance of the best, once
// `required_value` is added to both.
pub fn Selection.is_within(self, tolerance: Tolerance, required_value: Int = 0) -> Bool {
  claim if result and @upper_bound + required_value >= 0 {
    is_close(@value + required_value, @upper_bound + required_value, tolerance)
  }

  @upper_bound - @value <= allowed_loss(@upper_bound + required_value, tolerance)
}

// The claims are written in terms of these definitions, which are never compiled.

// Whether so many of each item keep to the capacity, the limits and the groups.
pub spec fn is_allowed(items: [Item], capacity: Int, counts: [Int]) -> Bool {
  keeps_rules(items, counts) and total_weight(items, counts) <= capacity
}

pub spec fn keeps_rules(items: [Item], counts: [Int]) -> Bool {
  counts.size == items.size
    and (every at, item in items { obeys(item.rule, counts[at]) })
    and (every b in 0..items.size {
      every a in 0..b {
        if items[a].rule is :one_of(_) | :exactly_one_of(_) and items[a].rule == items[b].rule {
          counts[a] == 0 or counts[b] == 0
        }
      }
    })
    and every item in items {
      if item.rule is :exactly_one_of(_) {
        any at, member in items { member.rule == item.rule and counts[at] == 1 }
      }
    }
}

pub spec fn obeys(rule: Rule, count: Int) -> Bool {
  match rule {
    :up_to(limit) => 0 <= count <= limit
    :unlimited => 0 <= count
    :one_of(_) | :exactly_one_of(_) => 0 <= count <= 1
    :at_least(least) => 0 <= count and least <= count
    :between(least, most) => 0 <= count and least <= count <= most
  }
}

pub spec fn total_weight(items: [Item], counts: [Int]) -> Int {
  last = items.last() else return 0
  total_weight(items[..items.size - 1], counts) + count_at(counts, items.size - 1) * last.weight
}

pub spec fn total_value(items: [Item], counts: [Int]) -> Int {
  last = items.last() else return 0
  total_value(items[..items.size - 1], counts) + count_at(counts, items.size - 1) * last.value
}

pub spec fn count_at(counts: [Int], at: Int) -> Int { counts.get(at) else 0 }

// Whether a selection is allowed, and reports its real totals.
pub spec fn is_sound(items: [Item], capacity: Int, chosen: Selection) -> Bool {
  is_allowed(items, capacity, chosen.counts)
    and chosen.weight == total_weight(items, chosen.counts)
    and chosen.value == total_value(items, chosen.counts)
}

// Whether trying every combination would find none that's worth more than `bound`.
pub spec fn nothing_beats(items: [Item], capacity: Int, bound: Int) -> Bool {
  every counts: List<Int> {
    if is_allowed(items, capacity, counts) { total_value(items, counts) <= bound }
  }
}

// Whether `value` is at least `1 - tolerance` of `best`. A Tolerance counts in billionths.
pub spec fn is_close(value: Int, best: Int, tolerance: Tolerance) -> Bool {
  value * 1_000_000_000 >= best * (1_000_000_000 - tolerance.units)
}

// Whether an item has a negative number, allows no count, or makes every selection worse than
// another.
pub spec fn is_faulty(item: Item) -> Bool {
  item.weight < 0
    or item.value < 0
    or has_negative_limit(item)
    or has_empty_range(item)
    or is_endless(item)
}

pub spec fn has_negative_limit(item: Item) -> Bool {
  match item.rule {
    :up_to(limit) | :at_least(limit) => limit < 0
    :between(least, most) => least < 0 or most < 0
    :unlimited | :one_of(_) | :exactly_one_of(_) => false
  }
}

pub spec fn has_empty_range(item: Item) -> Bool {
  item.rule is :between(least, most) and 0 <= most < least
}

pub spec fn is_endless(item: Item) -> Bool {
  item.rule is :unlimited | :at_least(_) and item.weight == 0 and item.value > 0
}

// Whether an earlier item has this one's name, for the other kind of group.
pub spec fn is_mixed(items: [Item], at: Int) -> Bool {
  item = items.get(at) else return false
  any earlier in 0..at {
    match (items[earlier].rule, item.rule) {
      (:one_of(a), :exactly_one_of(b)) | (:exactly_one_of(a), :one_of(b)) => a == b
      else => false
    }
  }
}

// Whether none of the first `end` items has a fault.
pub spec fn are_faultless(items: [Item], end: Int) -> Bool {
  0 <= end <= items.size
    and every at in 0..end { not is_faulty(items[at]) and not is_mixed(items, at) }
}

pub spec fn are_optional(items: [Item]) -> Bool {
  every item in items { not is_requirement(item.rule) }
}

// Whether any selection meets every rule within the capacity.
pub spec fn can_fit(items: [Item], capacity: Int) -> Bool {
  any counts: List<Int> { is_allowed(items, capacity, counts) }
}

// Whether the problem really has the fault that it's refused for. If nothing is required, an item
// that overflows by itself is refused before the later ones are checked.
pub spec fn is_fair(refusal: Refusal, items: [Item], capacity: Int, max_memory: Int) -> Bool {
  if capacity < 0 { return refusal is :negative_capacity }
  is_faultless = are_faultless(items, items.size)
  match refusal {
    :negative_capacity => false
    :negative_weight(at) => is_reached(items, at) and items[at].weight < 0
    :negative_value(at) => is_reached(items, at) and items[at].value < 0
    :negative_limit(at) => is_reached(items, at) and has_negative_limit(items[at])
    :empty_range(at) => is_reached(items, at) and has_empty_range(items[at])
    :unbounded(at) => is_reached(items, at) and is_endless(items[at])
    :mixed_group(at) => is_reached(items, at) and is_mixed(items, at)
    :cannot_fit(some(least)) =>
      is_faultless and least > capacity and can_fit(items, least) and not can_fit(items, least - 1)
    :cannot_fit(none) => is_faultless and not can_fit(items, Int.max_value())
    :overflow => {
      end = items.find_where(item => is_faulty(item)) else items.size
      (is_faultless or are_optional(items))
        and not nothing_beats(items[..end], capacity, half_range - 1)
    }
    :too_much_memory(shortage) => is_faultless and any counts: List<Int> {
      is_allowed(items, capacity, counts)
        and is_short(shortage, capacity - total_weight(items, counts), max_memory)
    }
  }
}

// Whether a shortage asks for more than `max_memory`, but no more than a table of the spare room.
pub spec fn is_short(shortage: Shortage, spare_room: Int, max_memory: Int) -> Bool {
  shortage.max_memory == max_memory and max_memory < shortage.needed <= 24 * (spare_room + 1)
}

// Whether there's an item at this position, and no fault before it.
pub spec fn is_reached(items: [Item], at: Int) -> Bool {
  at < items.size and are_faultless(items, at)
}
