// Problems in which something has to be taken.
import knapsack { Refusal, Tolerance }
import ../core/compare { outcome_of }
import ./model { Thing }
import ./problems {
  at_least, between, choose, expect_as_plain, grouped, limited, single, unlimited,
}

test "promised freight is carried, even if it pays nothing" {
  cargo = [
    between(1900, 1150, 2, 2),
    limited(1100, 640, 6),
    between(300, 0, 1, 4),
    at_least(250, 100, 2),
  ]
  load = choose(cargo, 7500)
  expect load.counts == [2, 2, 1, 4] and load.weight == 7300
  expect load.value == 3980 and load.upper_bound == 3980
  expect choose(cargo, 4000, max_memory: 0) fails :cannot_fit(4600)
}

test "the items before the first requirement are still chosen from" {
  things = [grouped(1, 2, "a"), unlimited(2, 1), grouped(2, 5, "a"), between(3, 0, 1, 1)]
  expect choose(things, 9).counts == [0, 2, 1, 1]
}

test "a refusal for weight says what capacity would do" {
  expect "{Refusal.cannot_fit(4600)}" == "the requirements can't fit: they need a capacity of 4600"
  expect "{Refusal.cannot_fit(none)}"
    == "the requirements can't fit in any capacity, even the largest Int"
}

test "a faulty range is reported ahead of requirements that can't fit" {
  heavy = at_least(9, 1, 1)
  expect choose([heavy, between(1, 1, 3, 2)], 5) fails :empty_range(1)
  expect choose([heavy, between(1, 1, 0, -1)], 5) fails :negative_limit(1)
  expect choose([heavy, at_least(1, 1, -1)], 5) fails :negative_limit(1)
  expect choose([heavy, at_least(0, 1, 2)], 5) fails :unbounded(1)
  expect choose([single(-1, 1), heavy, between(1, 1, 3, 2)], 5) fails :negative_weight(0)
  expect choose([heavy], -1) fails :negative_capacity
}

test "a negative minimum is a fault even if nothing is required" {
  expect choose([each(at_least(0, 1, -1), between(1, 1, -1, 2))], 5) fails :negative_limit(0)
}

test "requirements that can't fit are reported ahead of overflow" {
  most = Int.max_value()
  expect choose([at_least(1 << 62, 1, 4)], most) fails :cannot_fit(none)
  expect choose(List.filled(9, at_least(most, most, most)), most) fails :cannot_fit(none)
  expect choose([at_least(1, 2, most)], most - 1) fails :cannot_fit(most)
  expect choose([between(1, 1 << 62, 2, 2)], 2) fails :overflow
  expect choose([between(1, 1 << 62, 2, 2)], 1) fails :cannot_fit(2)
  expect choose([unlimited(1, 1 << 62), at_least(6, 1, 1)], 5) fails :cannot_fit(6)
}

test "an item doesn't overflow if what's required leaves it no room" {
  (dear, promised) = (limited(5, 1 << 62, 2), at_least(6, 1, 1))
  chosen = choose([dear, promised], 10)
  expect chosen.counts == [0, 1] and chosen.value == 1
  expect choose([dear, single(-1, 1), promised], 10) fails :negative_weight(1)
  expect choose([dear, single(-1, 1)], 10) fails :overflow
}

test "what's required counts toward overflow, ahead of memory" {
  most = Int.max_value()
  expect choose([between(1, most - 1, 1, 1), single(1, 1)], 2).value == most
  things = [between(0, most - 90, 1, 1), single(60, 70), single(50, 50), single(45, 45)]
  expect choose(things, 100, each(0, 1), max_memory: 0) fails :overflow
  expect_as_plain(things, 100, max_memory: 0)
}

test "a billion required copies need only the memory for the spare room" {
  billion = 1_000_000_000
  things = [between(1000, 3, billion, billion), single(60, 70), single(50, 50), single(45, 45)]
  chosen = choose(things, 1000 * billion + 100, max_memory: 2424)
  expect chosen.counts == [billion, 0, 1, 1] and chosen.value == 3_000_000_095
}

test "the tolerance is a share of the whole value, so what's required can spare a table" {
  things = [between(0, 1_000_000, 1, 1), single(60, 70), single(50, 50), single(45, 45)]
  expect choose(things, 100, 0.001, max_memory: 0).value == 1_000_070
}

test "a minimum of 0 changes no answer or refusal" (
  things: List<Thing>,
  capacity: Int,
  tolerance: Tolerance,
) {
  ranged = things.map(thing => match thing.rule {
    :up_to(limit) => Thing { ..thing, rule: :between(0, limit) }
    :unlimited => Thing { ..thing, rule: :at_least(0) }
    else => thing
  })

  expect outcome_of(() => choose(ranged, capacity, tolerance, 20_000))
    == outcome_of(() => choose(things, capacity, tolerance, 20_000))
}
