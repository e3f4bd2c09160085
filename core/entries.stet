// Checks the caller's items, and turns them into the form that the solver works on.

import ./problem { Item, Refusal }

pub type Amount = Int where it >= 0
pub type Positive = Int where it >= 1

// An item that fits the capacity and is worth something. `item` is its position among the caller's.
pub data Entry { item: Size, weight: Amount, value: Positive }

pub fn entries_of(items: [Item], capacity: Amount) -> List<Entry> fails Refusal {
  var entries = List<Entry>()
  for at, item in items {
    weight = Amount.of(item.weight) else fail :negative_weight(at)
    value = Amount.of(item.value) else fail :negative_value(at)
    if value > 0 and weight <= capacity { entries.push(Entry { item: at, weight, value }) }
  }

  entries
}
