// Decides whether the caller's current plan is kept. The plan is added up while the items are read,
// since a list of them to check it against would take about twice as long as the reading does.

part proofs/current

import ./entries { Amount }
import ./problem {
  Item, Rule, Selection, Tolerance, are_faultless, is_allowed, is_close, is_sound, nothing_beats,
  obeys, total_value, total_weight,
}

// What a plan takes of the items so far.
pub data Tally {
  given: ProofOnly<List<Item>> = proof_only([]),
  // False once the plan is known not to be allowed, and then the fields below are out of date.
  is_viable: Bool = true,
  weight: Amount = 0,
  value: Amount = 0,
  // Whether each group is taken from. An optional group is only here if it is.
  groups: Map<Text, Bool> = Map(),
}

// Adds the item at this position, which nothing need have checked yet.
pub inline fn Tally.add(edit self, plan: [Int], item: Item, at: Size) {
  proved require @is_faithful(plan) and at == @given.size
  claim @is_faithful(plan) and @given == old @given + [item]

  @given = proof_only(@given + [item])
  if at < plan.size and @is_viable { @is_viable = @admit(item, plan[at]) }
}

pub fn Tally.add_all(edit self, plan: [Int], items: [Item], start: Size) {
  proved require @is_faithful(plan) and start == @given.size
  claim @is_faithful(plan) and @given == old @given + items

  // This spares a call without a plan the loop.
  if plan.size < start + items.size {
    @given = proof_only(@given + items)
    return
  }

  for offset, item in items { @add(plan, item, start + offset) }
}

// Returns false if the count breaks the item's rule, or makes a total too large for an Int.
inline fn Tally.admit(edit self, item: Item, count: Int) -> Bool {
  if not is_in_range(item.rule, count) { return false }
  if item.rule is :one_of(name) | :exactly_one_of(name)
      and (count > 0 or item.rule is :exactly_one_of(_)) {
    // A group's items usually come together, and then its name is only hashed once.
    last = @groups.size - 1
    is_latest = last >= 0 and @groups.key_at(last) == name
    edit is_taken = if is_latest {
      @groups.value_at(last)
    } else {
      @groups.get_or_insert(name, false)
    }

    if count > 0 and replace(edit is_taken, true) { return false }
  }

  if count == 0 { return true }
  @weight = Amount.of(@weight + i128(count) * item.weight) else return false
  @value = Amount.of(@value + i128(count) * item.value) else return false
  true
}

inline fn is_in_range(rule: Rule, count: Int) -> Bool {
  count >= 0 and match rule {
    :up_to(most) => count <= most
    :unlimited => true
    :one_of(_) | :exactly_one_of(_) => count <= 1
    :at_least(least) => least <= count
    :between(least, most) => least <= count <= most
  }
}

// Returns the plan if it's good enough beside the fresh answer's bound, or else that answer.
pub fn Tally.kept_or(
  self,
  plan: [Int],
  take fresh: Selection,
  capacity: Int,
  tolerance: Tolerance,
) -> Selection {
  proved require @is_faithful(plan) and are_faultless(@given, @given.size)
  proved require fresh.counts.size == @given.size
    and nothing_beats(@given, capacity, fresh.upper_bound)
  claim result.upper_bound == fresh.upper_bound
  claim if is_good_enough(plan, @given, capacity, tolerance, fresh.upper_bound) {
    result.counts == plan and is_sound(@given, capacity, result)
  } else {
    result == fresh
  }

  if plan.size != fresh.counts.size or not @is_viable or @weight > capacity { return fresh }
  if @groups.any((_, is_taken) => not is_taken) { return fresh }
  kept = Selection { counts: plan, weight: @weight, value: @value, upper_bound: fresh.upper_bound }
  if kept.is_within(tolerance) { kept } else { fresh }
}

// Whether a plan is allowed, and within the tolerance of a bound.
pub spec fn is_good_enough(
  plan: [Int],
  items: [Item],
  capacity: Int,
  tolerance: Tolerance,
  bound: Int,
) -> Bool {
  is_allowed(items, capacity, plan) and is_close(total_value(items, plan), bound, tolerance)
}

// Whether the tally is right about the plan. That doesn't matter if the problem will be refused,
// or the plan is too short.
pub spec fn Tally.is_faithful(self, plan: [Int]) -> Bool {
  opaque

  if not are_faultless(@given, @given.size) or plan.size < @given.size { return true }
  (weight, value) = (total_weight(@given, plan), total_value(@given, plan))
  if not @is_viable {
    return not keeps_limits(@given, plan) or max(weight, value) > Int.max_value()
  }

  @weight == weight
    and @value == value
    and keeps_limits(@given, plan)
    and are_groups(@groups, @given, plan)
}
