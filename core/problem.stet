// What a problem and its answer are, apart from any way of solving it.

// How many of an item may be taken. Of all the items that are `:one_of` the same name, just one may
// be taken, once.
pub type Rule = up_to(Int) | unlimited | one_of(Text)

// What the caller's functions said about one of its items. Nothing has checked it yet.
pub data Item { weight: Int, value: Int, rule: Rule }

// The share of the best value that may be given up. 0 is exact, and 0.01 keeps at least 99%.
pub type Tolerance = Decimal(9) where 0 <= it <= 1

pub data Selection {
  // How many to take of each item, in the order that the items were given.
  counts: List<Int>,
  weight: Int,
  value: Int,
  // No allowed selection is worth more than this. If it equals `value`, this one is the best.
  upper_bound: Int,
}

// Why a problem wasn't solved. A case that holds one number has the position of the item at fault.
pub type Refusal =
  | negative_capacity
  | negative_weight(Int)
  | negative_value(Int)
  | negative_limit(Int)
  | unbounded(Int)
  | overflow
  | too_much_memory(Shortage)

// Both are in bytes.
pub data Shortage { needed: i128, max_memory: Size }

Refusal is Shown {
  fn text(self) -> Text {
    match self {
      :negative_capacity => "the capacity is negative"
      :negative_weight(at) => "item {at} has a negative weight"
      :negative_value(at) => "item {at} has a negative value"
      :negative_limit(at) => "item {at} has a negative limit"
      :unbounded(at) => "item {at} has a value but no weight or limit, so no selection is the best"
      :overflow => "the best total value may not fit in an Int"
      :too_much_memory(Shortage { needed, max_memory }) =>
        "this needs {needed} bytes, and max_memory is {max_memory}: raise that or the tolerance"
    }
  }
}

// Adds up the weight and value of so many of each item.
pub fn selection_of(items: [Item], take counts: List<Int>, upper_bound: Int) -> Selection {
  require counts.size == items.size

  var weight = 0, value = 0
  for at, item in items {
    weight += counts[at] * item.weight
    value += counts[at] * item.value
  }

  Selection { counts, weight, value, upper_bound }
}

// The most that may be given up of a value.
pub fn allowed_loss(value: Int, tolerance: Tolerance) -> Int {
  Int(i128(value) * tolerance.units / 1_000_000_000)
}

pub fn Selection.is_within(self, tolerance: Tolerance) -> Bool {
  @upper_bound - @value <= allowed_loss(@upper_bound, tolerance)
}
