// Splits a problem into the lightest way to meet its requirements, and a problem that has none:
// what to do with the spare room. Both solvers use this, and only ever solve the second part.

import ./entries { Amount }
import ./problem { Item, Refusal, Selection, blank_item, minimum_of }

pub data Split {
  // The lightest selection that meets every rule.
  counts: List<Int>,
  weight: Amount,
  value: Amount,
  // For a member of an exactly-one group, the member that's in `counts`. For any other item,
  // itself.
  leaders: List<Size>,
  // What each item could still add. A member does that by taking its leader's place.
  extras: List<Item>,
  spare_room: Amount,
}

pub fn Split.new(items: [Item], capacity: Amount) -> Split fails Refusal {
  leaders = leaders_of(items)
  counts = List.filled_by(items.size, at => {
    if items[at].rule is :exactly_one_of(_) {
      Int(leaders[at] == at)
    } else {
      minimum_of(items[at].rule)
    }
  })

  weight = checked_total(items, counts, item => item.weight) else fail :cannot_fit(none)
  if weight > capacity { fail :cannot_fit(weight) }
  value = checked_total(items, counts, item => item.value) else fail :overflow
  extras = List.filled_by(items.size, at => extra_of(items[at], items[leaders[at]]))
  Split { counts, weight, value, leaders, extras, spare_room: capacity - weight }
}

// Adds a selection of the extras to what's required. The two bounds together have to fit in an Int.
pub fn Split.joined(self, extra: Selection) -> Selection {
  var counts = @counts
  for at, count in extra.counts {
    if count == 0 { continue }
    if @leaders[at] != at { counts[@leaders[at]] = 0 }
    counts[at] += count
  }

  Selection {
    counts,
    weight: @weight + extra.weight,
    value: @value + extra.value,
    upper_bound: @value + extra.upper_bound,
  }
}

// Checks the items. A group's leader is its lightest member, and a tie goes to the more valuable,
// and then to the earlier.
fn leaders_of(items: [Item]) -> List<Size> fails Refusal {
  var by_name = Map<Text, Size>()
  for at, item in items {
    check(item, at)
    if item.rule is :one_of(name) | :exactly_one_of(name) {
      edit leader = by_name.get_or_insert(name, at)
      other = items[leader]
      if other.rule != item.rule { fail :mixed_group(at) }
      if (item.weight, other.value) < (other.weight, item.value) { leader = at }
    }
  }

  List.filled_by(items.size, at => if items[at].rule is :exactly_one_of(name) {
    by_name[name]
  } else {
    at
  })
}

fn check(item: Item, at: Size) fails Refusal {
  if item.weight < 0 { fail :negative_weight(at) }
  if item.value < 0 { fail :negative_value(at) }
  match item.rule {
    :up_to(limit) | :at_least(limit) if limit < 0 => fail :negative_limit(at)
    :between(least, most) if least < 0 or most < 0 => fail :negative_limit(at)
    :between(least, most) if least > most => fail :empty_range(at)
    :unlimited | :at_least(_) if item.weight == 0 and item.value > 0 => fail :unbounded(at)
    else => {}
  }
}

// Returns none if the total doesn't fit in an Int.
fn checked_total(items: [Item], counts: [Int], amount: fn(Item) -> Int) -> Amount? {
  var total = 0
  for at, item in items { total = try Int.of(total + i128(counts[at]) * amount(item)) }
  total
}

fn extra_of(item: Item, leader: Item) -> Item {
  match item.rule {
    :at_least(_) => Item { ..item, rule: :unlimited }
    :between(least, most) => Item { ..item, rule: :up_to(most - least) }
    :exactly_one_of(_) if item.value <= leader.value => blank_item
    :exactly_one_of(name) => Item {
      weight: item.weight - leader.weight,
      value: item.value - leader.value,
      rule: :one_of(name),
    }
    :up_to(_) | :unlimited | :one_of(_) => item
  }
}
