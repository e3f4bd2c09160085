import random
import ../core/ceiling
import ../core/entries { entries_of }
import ../core/greedy
import ../support/things { items_of }
import ./model
import ./problems

test "the greedy selection is allowed, and the bound is within one item of it" (seed: u32) {
  var rng = random.new(seed)
  for _ in 0..10 {
    things = problems.crowded(edit rng, 8, 15, 30)
    capacity = rng.below(45)
    entries = entries_of(items_of(things), capacity)
    steps = greedy.steps_of(entries)
    var counts = List.filled(things.size, 0)
    greedy.fill(entries, steps, capacity, edit counts)
    expect model.is_allowed(things, capacity, counts)

    price = greedy.marginal_price(entries, steps, capacity)
    bound = ceiling.at_price(entries, capacity, price) else panic("these values are small")
    dearest = entries.map(entry => entry.value).max() else 0
    expect model.best(things, capacity).value <= bound
    expect bound <= model.totals(things, counts).value + dearest
  }
}
