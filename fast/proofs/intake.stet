// Why a refusal for the first faulty item is fair.
part of intake

spec fn overflows_alone(item: Item, count: Int, capacity: Int) -> Bool {
  obeys(item.rule, count)
    and count * item.weight <= capacity
    and count * item.value > Int.max_value()
}

spec fn most_copies(item: Item, capacity: Int) -> Int {
  allowed = if item.rule is :up_to(limit) | :between(_, limit) { limit } else { Int.max_value() }
  if item.weight <= 0 { allowed } else { min(allowed, capacity / item.weight) }
}

spec fn is_fault_of(refusal: Refusal, item: Item, at: Int, capacity: Int) -> Bool {
  match refusal {
    :negative_weight(place) => place == at and item.weight < 0
    :negative_value(place) => place == at and item.value < 0
    :negative_limit(place) => place == at and has_negative_limit(item)
    :unbounded(place) => place == at and is_endless(item)
    :overflow =>
      not is_faulty(item) and overflows_alone(item, most_copies(item, capacity), capacity)
    :negative_capacity | :empty_range(_) | :mixed_group(_) | :cannot_fit(_) | :too_much_memory(_) =>
      false
  }
}

proof fn first_fault_is_fair(refusal: Refusal, items: [Item], at: Int, capacity: Amount) {
  require 0 <= at < items.size <= 1 << 48, is_fault_of(refusal, items[at], at, capacity)
  require are_optional(items), every earlier in 0..at { not is_faulty(items[earlier]) }
  claim is_fair(refusal, items, capacity, 0)

  if refusal is :overflow {
    sound = items[..(items.find_where(item => is_faulty(item)) else items.size)]
    (nothing, count) = (sound.map(_ => 0), most_copies(items[at], capacity))
    nothing_adds_nothing(sound, nothing)
    totals_with(sound, nothing, at, count)
  }
}
