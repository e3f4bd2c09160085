// Splits a problem into the lightest way to meet its requirements, and a problem that has none:
// what to do with the spare room. Both solvers use this, and only ever solve the second part.

part proofs/required

import ./entries { Amount }
import ./problem {
  Item, Refusal, Selection, are_faultless, are_optional, blank_item, can_fit, count_at, half_range,
  has_empty_range, has_negative_limit, is_allowed, is_endless, is_fair, is_faulty, is_mixed,
  is_requirement, is_sound, keeps_rules, minimum_of, nothing_adds_nothing, nothing_beats, obeys,
  total_has_each, total_value, total_weight, totals_with,
}

// The items have the same answers and faults as those that were `given`.
pub data Problem { items: List<Item>, capacity: Amount, given: ProofOnly<List<Item>> }

pub fn Problem.new(items: [Item], capacity: Amount) -> Problem {
  claim result.is_faithful() and result.given == items and result.capacity == capacity

  Problem { items, capacity, given: proof_only(items) }
}

pub data Split {
  // The lightest selection that meets every rule.
  counts: List<Int>,
  weight: Amount,
  value: Amount,
  // For a member of an exactly-one group, the member that's in `counts`. Any other leads itself.
  leaders: List<Size>,
  // What each item could still add. A member does that by taking its leader's place.
  extras: List<Item>,
  spare_room: Amount,
  given: ProofOnly<List<Item>>,
}

pub fn Split.new(take problem: Problem) -> Split fails Refusal {
  proved require problem.is_faithful()
  claim if succeeds {
    result.is_faithful() and result.given == problem.given and result.capacity() == problem.capacity
  }

  claim if fails refusal {
    refusal is not :too_much_memory(_) and is_fair(refusal, problem.given, problem.capacity, 0)
  }

  Problem { items, capacity, given } = problem
  proof has_same_faults(problem)
  leaders = leaders_of(items)
  counts = List.filled_by(items.size, at => least_count(items[at], leaders[at] == at))
  proof least_is_lightest(counts, leaders, given)
  proof has_same_totals(items, given, counts)
  weight = checked_total(items, counts, item => item.weight) else fail :cannot_fit(none)
  if weight > capacity { fail :cannot_fit(weight) }
  value = checked_total(items, counts, item => item.value) else fail :overflow
  extras = List.filled_by(items.size, at => extra_of(items[at], items[leaders[at]]))

  Split { counts, weight, value, leaders, extras, spare_room: capacity - weight, given }
}

// Adds a selection of the extras to what's required. The two bounds together have to fit in an Int.
pub fn Split.joined(self, extra: Selection) -> Selection {
  proved require @is_faithful() and is_sound(@extras, @spare_room, extra)
  proved require nothing_beats(@extras, @spare_room, extra.upper_bound)
  claim is_sound(@given, @capacity(), result)
  claim nothing_beats(@given, @capacity(), result.upper_bound)
  claim result.value == extra.value + @value and result.upper_bound == extra.upper_bound + @value

  var counts = @counts
  proof extras_are_followers(self, extra.counts)
  for at, count in extra.counts {
    // The extras so far have been added, and any leaders that they replace are gone.
    invariant is_joined(counts, @counts, @leaders, extra.counts, at)

    if count == 0 { continue }
    if @leaders[at] != at { counts[@leaders[at]] = 0 }
    counts[at] += count
  }

  proof join_is_allowed(self, extra.counts, counts)
  proof bound_carries_over(self, extra.upper_bound)
  Selection {
    counts,
    weight: @weight + extra.weight,
    value: @value + extra.value,
    upper_bound: @value + extra.upper_bound,
  }
}

// Checks the items. A group's leader is its lightest member, and a tie goes to the more valuable,
// and then to the earlier.
fn leaders_of(items: [Item]) -> List<Size> fails Refusal {
  claim if succeeds {
    are_faultless(items, items.size) and are_leaders(result, items)
  }

  claim if fails refusal { is_item_fault(refusal) and is_fair(refusal, items, 0, 0) }

  var by_name = Map<Text, Size>()
  for at, item in items {
    invariant are_faultless(items, at)
    invariant every name, leader in by_name { leader < at and group_of(items[leader]) == name }
    invariant every done in 0..at {
      if group_of(items[done]) is some(name) {
        by_name.get(name) is some(leader) and leads(items[leader], items[done])
      }
    }

    check(item, at)
    if item.rule is :one_of(name) | :exactly_one_of(name) {
      edit leader = by_name.get_or_insert(name, at)
      other = items[leader]
      if other.rule != item.rule { fail :mixed_group(at) }
      if (item.weight, -item.value) < (other.weight, -other.value) { leader = at }
    }
  }

  List.filled_by(items.size, at => if items[at].rule is :exactly_one_of(name) {
    by_name[name]
  } else {
    at
  })
}

fn check(item: Item, at: Size) fails Refusal {
  if item.weight < 0 { fail :negative_weight(at) }
  if item.value < 0 { fail :negative_value(at) }
  match item.rule {
    :up_to(limit) | :at_least(limit) if limit < 0 => fail :negative_limit(at)
    :between(least, most) if least < 0 or most < 0 => fail :negative_limit(at)
    :between(least, most) if least > most => fail :empty_range(at)
    :unlimited | :at_least(_) if item.weight == 0 and item.value > 0 => fail :unbounded(at)
    else => {}
  }
}

fn least_count(item: Item, is_leader: Bool) -> Int {
  if item.rule is :exactly_one_of(_) { Int(is_leader) } else { minimum_of(item.rule) }
}

// Returns none if the total doesn't fit in an Int.
fn checked_total(items: [Item], counts: [Int], amount: fn(Item) -> Int) -> Amount? {
  proved require counts.size == items.size
  proved require every at, item in items { counts[at] >= 0 and amount(item) >= 0 }

  spec whole = total_of(items, counts, amount)
  claim if result is some(total) { total == whole } else { whole > Int.max_value() }

  var total = 0
  for at, item in items {
    invariant total == total_of(items[..at], counts, amount)

    total = try Int.of(total + i128(counts[at]) * amount(item))
  }

  total
}

fn extra_of(item: Item, leader: Item) -> Item {
  match item.rule {
    // No count is above the largest Int.
    :at_least(least) => Item { ..item, rule: :up_to(Int.max_value() - least) }
    :between(least, most) => Item { ..item, rule: :up_to(most - least) }
    :exactly_one_of(_) if item.value <= leader.value => blank_item
    :exactly_one_of(name) => Item {
      weight: item.weight - leader.weight,
      value: item.value - leader.value,
      rule: :one_of(name),
    }
    :up_to(_) | :unlimited | :one_of(_) => item
  }
}

// Whether each item stands in for the one that was given, and no group's name has been lost.
pub spec fn Problem.is_faithful(self) -> Bool {
  @items.size == @given.size and every at, item in @given {
    stands_in(@items[at], item, @capacity)
      and if item.rule is :one_of(_) {
        any kept in 0..at + 1 { @items[kept].rule == item.rule }
      }
  }
}

// An optional item may have lost the counts that there's no room for, or that add nothing.
pub spec fn stands_in(kept: Item, item: Item, capacity: Int) -> Bool {
  if kept == item { return true }
  if is_requirement(item.rule) or is_faulty(item) { return false }
  if kept == blank_item { return item.value == 0 or is_enough(0, item, capacity) }
  item.rule is not :one_of(_)
    and kept.weight == item.weight
    and kept.value == item.value
    and kept.rule is :up_to(limit)
    and obeys(item.rule, limit)
    and is_enough(limit, item, capacity)
}

// Whether no higher count is both allowed and has room.
pub spec fn is_enough(limit: Int, item: Item, capacity: Int) -> Bool {
  every count: Int {
    if obeys(item.rule, count) and count * item.weight <= capacity { count <= limit }
  }
}

pub spec fn Split.capacity(self) -> Int { @weight + @spare_room }

// Whether the two parts together say all that the given items do, and nothing else.
pub spec fn Split.is_faithful(self) -> Bool {
  is_least(@counts, @leaders, @given)
    and @weight == total_weight(@given, @counts)
    and @value == total_value(@given, @counts)
    and @extras.size == @given.size
    and every at, extra in @extras {
      is_extra(extra, @given[at], @given[@leaders[at]], @capacity())
    }
}

// The extras are a problem that can only be refused for its size.
pub proof fn extras_are_plain(split: Split) {
  require split.is_faithful()
  claim are_optional(split.extras) and are_faultless(split.extras, split.extras.size)
  claim are_faultless(split.given, split.given.size) and split.extras.size == split.given.size
  claim is_allowed(split.given, split.capacity(), split.counts)
  claim split.weight == total_weight(split.given, split.counts)
  claim if (every item in split.given { item.value == item.weight }) {
    every extra in split.extras { extra.value == extra.weight }
  }
}

// Whatever the extras can be worth, the whole can be worth on top of what's required.
pub proof fn value_carries_over(split: Split, bound: Int) {
  require split.is_faithful()
  claim nothing_beats(split.extras, split.spare_room, bound)
    or not nothing_beats(split.given, split.capacity(), bound + split.value)

  prove every extra: List<Int> {
    if is_allowed(split.extras, split.spare_room, extra)
        and total_value(split.extras, extra) > bound {
      not nothing_beats(split.given, split.capacity(), bound + split.value)
    }
  } by {
    counts = range_list(0, extra.size)
      .map(at => joined_count(split.counts, split.leaders, extra, extra.size, at))
    join_is_allowed(split, extra, counts)
    prove every count in counts { 0 <= count <= Int.max_value() }
    beats(split.given, split.capacity(), counts, bound + split.value)
  }
}
