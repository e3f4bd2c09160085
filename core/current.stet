// Decides whether the caller's current plan is kept. The plan is added up while the items are read,
// since a list of them to check it against would take about twice as long as the reading does.

import ./entries { Amount }
import ./problem { Item, Rule, Selection, Tolerance }

// What a plan takes of the items so far.
pub data Tally {
  counts: [Int],
  // False once the plan is known not to be allowed, and then the fields below are out of date.
  is_viable: Bool,
  weight: Amount = 0,
  value: Amount = 0,
  // Whether each group is taken from. An optional group is only here if it is.
  groups: Map<Text, Bool> = Map(),
}

pub fn Tally.new(counts: [Int], item_count: Size) -> Tally {
  Tally { counts, is_viable: counts.size == item_count }
}

// Adds the item at this position, which nothing need have checked yet.
pub inline fn Tally.add(edit self, item: Item, at: Size) {
  if @is_viable { @is_viable = @admit(item, @counts[at]) }
}

pub fn Tally.add_all(edit self, items: [Item], start: Size) {
  if not @is_viable { return }
  for offset, item in items { @add(item, start + offset) }
}

// Returns false if the count breaks the item's rule, or makes a total too large for an Int.
inline fn Tally.admit(edit self, item: Item, count: Int) -> Bool {
  if not is_in_range(item.rule, count) { return false }
  if item.rule is :one_of(name) | :exactly_one_of(name)
      and (count > 0 or item.rule is :exactly_one_of(_)) {
    // A group's items usually come together, and then its name is only hashed once.
    last = @groups.size - 1
    is_latest = last >= 0 and @groups.key_at(last) == name
    edit is_taken = if is_latest {
      @groups.value_at(last)
    } else {
      @groups.get_or_insert(name, false)
    }

    if count > 0 and replace(edit is_taken, true) { return false }
  }

  if count == 0 { return true }
  @weight = Amount.of(@weight + i128(count) * item.weight) else return false
  @value = Amount.of(@value + i128(count) * item.value) else return false
  true
}

inline fn is_in_range(rule: Rule, count: Int) -> Bool {
  count >= 0 and match rule {
    :up_to(most) => count <= most
    :unlimited => true
    :one_of(_) | :exactly_one_of(_) => count <= 1
    :at_least(least) => least <= count
    :between(least, most) => least <= count <= most
  }
}

// Returns the plan if it's allowed and good enough beside the fresh answer's bound, or else that
// answer.
pub fn Tally.kept_or(
  self,
  take fresh: Selection,
  capacity: Int,
  tolerance: Tolerance,
) -> Selection {
  is_allowed = @is_viable and @weight <= capacity and @groups.all((_, is_taken) => is_taken)
  if not is_allowed { return fresh }
  kept = Selection {
    counts: @counts,
    weight: @weight,
    value: @value,
    upper_bound: fresh.upper_bound,
  }

  if kept.is_within(tolerance) { kept } else { fresh }
}
