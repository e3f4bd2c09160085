// Checks the caller's items, and turns them into the form that the solver works on.

import ./problem { Item, Refusal }

pub type Amount = Int where it >= 0
pub type Positive = Int where it >= 1

// An item that fits the capacity and is worth something.
pub data Entry {
  // Its position among the caller's items.
  item: Size,
  weight: Amount,
  value: Positive,
  // The most that its rule allows and the capacity has room for.
  limit: Positive,
  group: Text?,
} where group is none or limit == 1

// The most copies that weigh no more than `room`.
pub fn Entry.most_within(self, room: Amount) -> Amount {
  if @weight == 0 { @limit } else { min(@limit, room / @weight) }
}

// A stage is one decision: it's either a whole group, or an entry that has none.
pub fn starts_stage(entries: [Entry], at: Size) -> Bool {
  require at < entries.size

  at == 0 or entries[at].group is none or entries[at].group != entries[at - 1].group
}

// Each group's entries are side by side in the result. Otherwise they keep the items' order.
pub fn entries_of(items: [Item], capacity: Amount) -> List<Entry> fails Refusal {
  var entries = List<Entry>()
  for at, item in items {
    if entry_of(item, at, capacity) is some(entry) { entries.push(entry) }
  }

  entries.sort_by(entry => (entry.group is not none, entry.group else ""))
  entries
}

// Returns none for an item that can't add to any selection's value.
fn entry_of(item: Item, at: Size, capacity: Amount) -> Entry? fails Refusal {
  weight = Amount.of(item.weight) else fail :negative_weight(at)
  value = Amount.of(item.value) else fail :negative_value(at)
  allowed = match item.rule {
    :up_to(limit) => Amount.of(limit) else fail :negative_limit(at)
    :unlimited if weight == 0 and value > 0 => fail :unbounded(at)
    :unlimited => Int.max_value()
    :one_of(_) => 1
  }

  limit = if weight == 0 { allowed } else { min(allowed, capacity / weight) }
  if value == 0 or limit == 0 { return none }
  if value.checked_mul(limit) is none { fail :overflow }
  group: Text? = if item.rule is :one_of(name) { name } else { none }
  Entry { item: at, weight, value, limit, group }
}
