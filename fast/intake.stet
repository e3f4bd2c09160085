// Reads and checks the caller's items, one at a time.

part proofs/intake

import ../core/current { Tally }
import ../core/entries { Amount }
import ../core/problem {
  Item, Refusal, Rule, are_optional, nothing_adds_nothing, totals_with, has_negative_limit,
  is_endless, is_fair, is_faulty, is_requirement, obeys,
}
import ../core/required { Problem }
import ./catalog { Catalog, Entry, is_limit }
import ./reader { Reader }

// A catalog only has optional items, so a problem with requirements is left as a list.
pub type Intake = optional(Catalog) | required(Problem)

// Why an item can't go in a catalog.
type Stop = requirement | fault(Refusal)

// Calls `describe` once for each item, even if the problem is then refused. It only makes a list of
// the items once it meets a requirement, since that would slow an everyday job by up to 40%. So the
// caller's current plan is added up here too. It has no effect on the Intake or on a refusal,
// and being inline lets the compiler drop that work from a call without a plan.
pub inline fn intake_of<T: Any>(
  items: [T],
  capacity: Int,
  plan: [Int],
  describe: fn(T) -> Item,
) -> (Intake, Tally) fails Refusal {
  claim if succeeds {
    result.0.is_faithful()
      and result.0.given() == items.map(describe)
      and result.0.capacity() == capacity
  }

  claim if succeeds {
    result.1.is_faithful(plan) and result.1.given == items.map(describe)
  }

  claim if fails refusal {
    refusal is not :too_much_memory(_) and is_fair(refusal, items.map(describe), capacity, 0)
  }

  room = Amount.of(capacity) else {
    for item in items { _ = describe(item) }
    fail :negative_capacity
  }

  var reader = Reader { capacity: room, item_count: items.size }, loose = List<Entry>()
  var tally = Tally {}
  loose.reserve_exact(items.size)
  for at, each in items {
    invariant reader.given == items[..at].map(describe) and reader.is_faithful(loose)
    invariant tally.given == reader.given and tally.is_faithful(plan)

    // A later requirement may use a name for the other kind of group, so none is forgotten.
    invariant reader.keeps_names()

    // If `item` were moved below, every item's name would be copied, and not just one for each run.
    item = describe(each)
    limit = optional_limit(item, at, room) catch stop {
      rest = [copy item] + items[at + 1..].map(describe)

      // If anything is required, that may leave too little room for this item to overflow.
      if stop is :fault(refusal) and not rest.any(later => is_requirement(later.rule)) {
        proof first_fault_is_fair(refusal, items.map(describe), at, room)
        fail refusal
      }

      tally.add_all(plan, rest, at)
      return (:required(reader.followed_by(loose, rest)), tally)
    }

    tally.add(plan, item, at)
    reader.add(edit loose, item, at, limit)
  }

  (:optional(reader.gathered(loose)), tally)
}

// Reads a list that's known to have no requirements.
pub fn catalog_of(items: [Item], capacity: Amount) -> Catalog fails Refusal {
  proved require are_optional(items)
  claim if succeeds {
    result.is_faithful() and result.given == items and result.capacity == capacity
  }

  claim if fails refusal {
    refusal is not :too_much_memory(_) and is_fair(refusal, items, capacity, 0)
  }

  var reader = Reader { capacity, item_count: items.size }, loose = List<Entry>()
  loose.reserve_exact(items.size)
  for at, item in items {
    limit = limit_of(item.weight, item.value, item.rule, at, capacity) catch refusal {
      proof first_fault_is_fair(refusal, items, at, capacity)
      fail refusal
    }

    reader.add(edit loose, item, at, limit)
  }

  reader.gathered(loose)
}

inline fn optional_limit(item: Item, at: Size, capacity: Amount) -> Amount fails Stop {
  if is_requirement(item.rule) { fail :requirement }
  limit_of(item.weight, item.value, item.rule, at, capacity) catch refusal { fail :fault(refusal) }
}

// Checks an optional item, and returns the most copies that can be taken of it.
inline fn limit_of(weight: Int, value: Int, rule: Rule, at: Size, capacity: Amount) -> Amount
    fails Refusal {
  proved require not is_requirement(rule)

  spec item = Item { weight, value, rule }
  claim if succeeds {
    not is_faulty(item) and is_limit(result, weight, rule, capacity)
  }

  claim if fails refusal { is_fault_of(refusal, item, at, capacity) }

  if weight < 0 { fail :negative_weight(at) }
  if value < 0 { fail :negative_value(at) }
  allowed = match rule {
    :at_least(least) | :between(least, _) if least < 0 => fail :negative_limit(at)
    :up_to(limit) | :between(_, limit) => Amount.of(limit) else fail :negative_limit(at)
    :unlimited | :at_least(_) if weight == 0 and value > 0 => fail :unbounded(at)
    :unlimited | :at_least(_) => Int.max_value()
    :one_of(_) | :exactly_one_of(_) => return Int(weight <= capacity)
  }

  limit = if weight == 0 { allowed } else { min(allowed, capacity / weight) }
  if value.checked_mul(limit) is none { fail :overflow }
  limit
}

pub spec fn Intake.given(self) -> [Item] {
  match self {
    :optional(catalog) => catalog.given
    :required(problem) => problem.given
  }
}

pub spec fn Intake.capacity(self) -> Int {
  match self {
    :optional(catalog) => catalog.capacity
    :required(problem) => problem.capacity
  }
}

pub spec fn Intake.is_faithful(self) -> Bool {
  match self {
    :optional(catalog) => catalog.is_faithful() and catalog.required_value == 0
    :required(problem) => problem.is_faithful()
  }
}
