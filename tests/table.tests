// The solver uses one axis or neither, so these try both on every problem.
import random
import ../core/entries { entries_of }
import ../core/table { Axis, Scale }
import ../support/things { Thing, grouped, items_of, single }
import ./model
import ./problems { Capacity, Few }

// Returns the counts that each axis gives.
fn on_both_axes(things: [Thing], capacity: Int) -> List<List<Int>> {
  entries = entries_of(items_of(things), capacity)
  all_value = entries.sum(entry => entry.limit * entry.value)
  [(Axis.by_weight, capacity), (Axis.by_value(Scale { unit: 1, capacity }), all_value)].map(
    ((axis, last)) => {
      var memory = table.memory_for(last)
      cell = table.peak(entries, axis, last, edit memory).cell
      var counts = List.filled(things.size, 0)
      table.trace_back(entries, axis, cell, edit memory, edit counts)
      counts
    }
  )
}

fn expect_best(things: [Thing], capacity: Int) {
  best = model.best(things, capacity)
  for counts in on_both_axes(things, capacity) {
    expect model.is_allowed(things, capacity, counts)
    expect model.totals(things, counts) == best
  }
}

test "each axis matches trying every combination" (drawn: Few, capacity: Capacity) {
  expect_best(problems.things_of(drawn), capacity)
}

test "each axis matches it on crowded problems too" (seed: u32) {
  var rng = random.new(seed)
  for _ in 0..10 {
    expect_best(problems.crowded(edit rng, 8, 15, 30), rng.below(45))
  }
}

test "the axes agree on problems that are too large to try in full" (seed: u32) {
  var rng = random.new(seed)
  things = problems.crowded(edit rng, 40, 60, 20)
  capacity = rng.below(400)
  both = on_both_axes(things, capacity)
  expect both.all(counts => model.is_allowed(things, capacity, counts))
  expect model.totals(things, both[0]) == model.totals(things, both[1])
}

test "each axis takes the earlier of identical items" {
  expect on_both_axes(List.filled(5, single(3, 7)), 8).all(counts => counts == [1, 1, 0, 0, 0])
  expect on_both_axes(List.filled(3, grouped(3, 7, "a")), 8).all(counts => counts == [1, 0, 0])
}
