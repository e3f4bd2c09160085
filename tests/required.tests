// Problems in which something has to be taken.
import knapsack { Refusal, Rule, Tolerance }
import ../core/compare { outcome_of }
import ../support/things {
  Thing, at_least, between, choose, exactly_one, grouped, limited, single, unlimited,
}
import ./problems { expect_as_plain, five_hundred_streams }

test "promised freight is carried, even if it pays nothing" {
  cargo = [
    between(1900, 1150, 2, 2),
    limited(1100, 640, 6),
    between(300, 0, 1, 4),
    at_least(250, 100, 2),
  ]
  load = choose(cargo, 7500)
  expect load.counts == [2, 2, 1, 4] and load.weight == 7300
  expect load.value == 3980 and load.upper_bound == 3980
  expect choose(cargo, 4000, max_memory: 0) fails :cannot_fit(4600)
}

test "the items before the first requirement are still chosen from" {
  things = [grouped(1, 2, "a"), unlimited(2, 1), grouped(2, 5, "a"), between(3, 0, 1, 1)]
  expect choose(things, 9).counts == [0, 2, 1, 1]
}

test "a refusal for weight says what capacity would do" {
  expect "{Refusal.cannot_fit(4600)}" == "the requirements can't fit: they need a capacity of 4600"
  expect "{Refusal.cannot_fit(none)}"
    == "the requirements can't fit in any capacity, even the largest Int"
}

test "a faulty range is reported ahead of requirements that can't fit" {
  heavy = at_least(9, 1, 1)
  expect choose([heavy, between(1, 1, 3, 2)], 5) fails :empty_range(1)
  expect choose([heavy, between(1, 1, 0, -1)], 5) fails :negative_limit(1)
  expect choose([heavy, at_least(1, 1, -1)], 5) fails :negative_limit(1)
  expect choose([heavy, at_least(0, 1, 2)], 5) fails :unbounded(1)
  expect choose([single(-1, 1), heavy, between(1, 1, 3, 2)], 5) fails :negative_weight(0)
  expect choose([heavy], -1) fails :negative_capacity
}

test "a negative minimum is a fault even if nothing is required" {
  expect choose([each(at_least(0, 1, -1), between(1, 1, -1, 2))], 5) fails :negative_limit(0)
}

test "requirements that can't fit are reported ahead of overflow" {
  most = Int.max_value()
  expect choose([at_least(1 << 62, 1, 4)], most) fails :cannot_fit(none)
  expect choose(List.filled(9, at_least(most, most, most)), most) fails :cannot_fit(none)
  expect choose([at_least(1, 2, most)], most - 1) fails :cannot_fit(most)
  expect choose([between(1, 1 << 62, 2, 2)], 2) fails :overflow
  expect choose([between(1, 1 << 62, 2, 2)], 1) fails :cannot_fit(2)
  expect choose([unlimited(1, 1 << 62), at_least(6, 1, 1)], 5) fails :cannot_fit(6)
}

test "an item doesn't overflow if what's required leaves it no room" {
  (dear, promised) = (limited(5, 1 << 62, 2), at_least(6, 1, 1))
  chosen = choose([dear, promised], 10)
  expect chosen.counts == [0, 1] and chosen.value == 1
  expect choose([dear, single(-1, 1), promised], 10) fails :negative_weight(1)
  expect choose([dear, single(-1, 1)], 10) fails :overflow
}

test "what's required counts toward overflow, ahead of memory" {
  most = Int.max_value()
  expect choose([between(1, most - 1, 1, 1), single(1, 1)], 2).value == most
  things = [between(0, most - 90, 1, 1), single(60, 70), single(50, 50), single(45, 45)]
  expect choose(things, 100, each(0, 1), max_memory: 0) fails :overflow
  expect_as_plain(things, 100, max_memory: 0)
}

test "a billion required copies need only the memory for the spare room" {
  billion = 1_000_000_000
  things = [between(1000, 3, billion, billion), single(60, 70), single(50, 50), single(45, 45)]
  chosen = choose(things, 1000 * billion + 100, max_memory: 2424)
  expect chosen.counts == [billion, 0, 1, 1] and chosen.value == 3_000_000_095
}

test "the tolerance is a share of the whole value, so what's required can spare a table" {
  things = [between(0, 1_000_000, 1, 1), single(60, 70), single(50, 50), single(45, 45)]
  expect choose(things, 100, 0.001, max_memory: 0).value == 1_000_070
}

test "a minimum of 0 changes no answer or refusal" (
  things: List<Thing>,
  capacity: Int,
  tolerance: Tolerance,
) {
  ranged = things.map(thing => match thing.rule {
    :up_to(limit) => Thing { ..thing, rule: :between(0, limit) }
    :unlimited => Thing { ..thing, rule: :at_least(0) }
    else => thing
  })

  expect outcome_of(() => choose(ranged, capacity, tolerance, 20_000))
    == outcome_of(() => choose(things, capacity, tolerance, 20_000))
}

fn two_streams() -> List<Thing> {
  [
    exactly_one(400, 40, "match"),
    exactly_one(1500, 72, "match"),
    exactly_one(3000, 84, "match"),
    exactly_one(400, 4, "news"),
    exactly_one(1500, 7, "news"),
  ]
}

test "every stream is sent something, though one alone would be worth more" {
  plan = choose(two_streams(), 3000)
  expect plan.counts == [0, 1, 0, 0, 1] and plan.value == 79 and plan.upper_bound == 79
  expect choose(two_streams(), 800, each(0, 1)).counts == [1, 0, 0, 1, 0]
  expect choose(two_streams(), 799) fails :cannot_fit(800)

  optional = two_streams().map(thing => match thing.rule {
    :exactly_one_of(name) => Thing { ..thing, rule: :one_of(name) }
    else => thing
  })

  expect choose(optional, 3000).counts == [0, 0, 1, 0, 0]
}

test "a group's one item may be worthless, and is then the first of its lightest" {
  members =
    [(5, 0), (2, 0), (2, 0), (9, 3)].map(((weight, value)) => exactly_one(weight, value, "a"))
  things = members + [single(8, 10)]
  expect choose(things, 7).counts == [0, 1, 0, 0, 0]
  expect choose(things, 10).counts == [0, 1, 0, 0, 1]
  expect choose(things, 17).counts == [0, 0, 0, 1, 1]
}

test "a subset sum can mix the rules" {
  amounts: List<(Int, Rule)> = [
    (60, :exactly_one_of("a")),
    (45, :exactly_one_of("a")),
    (50, :one_of("b")),
    (40, :one_of("b")),
    (7, :between(1, 3)),
  ]

  found = knapsack.subset_sum(amounts, 100, amount => amount.0, amount => amount.1)
  expect found.counts == [0, 1, 0, 1, 2] and found.weight == 99 and found.upper_bound == 99
}

test "a name can't be used for both kinds of group" {
  expect choose([exactly_one(9, 1, "a"), grouped(1, 1, "a")], 5) fails :mixed_group(1)
  expect "{Refusal.mixed_group(1)}"
    == "item 1 and an earlier one use the same name for two kinds of group"
}

test "a mixed group is found even if its earlier member is too heavy or worthless" {
  earlier = each(grouped(1, 1, "a"), grouped(9, 1, "a"), grouped(1, 0, "a"))
  later = exactly_one(1, 1, "a")
  expect choose([earlier, exactly_one(1, 1, "b"), later, later], 5) fails :mixed_group(2)
  other = each(grouped(1, 1, "b"), grouped(9, 1, "b"))
  expect choose([other, earlier, earlier, other, later], 5) fails :mixed_group(4)
}

test "a mixed group takes its place among the other faults" {
  (first, second) = (grouped(1, 1, "a"), exactly_one(1, 1, "a"))
  expect choose([first, second, single(-1, 1)], 5) fails :mixed_group(1)
  expect choose([first, single(-1, 1), second], 5) fails :negative_weight(1)
  expect choose([first, exactly_one(1, -1, "a")], 5) fails :negative_value(1)
  expect choose([first, unlimited(1, 1 << 62), second], 5) fails :mixed_group(2)
}

test "only a group's lightest member counts toward the least capacity" {
  most = Int.max_value()
  things = [exactly_one(most, 1, "a"), exactly_one(most - 1, 1, "b"), exactly_one(1, 0, "a")]
  expect choose(things, 0) fails :cannot_fit(most)
  expect choose(things, most).counts == [0, 1, 1]
  expect choose(things[..2], most) fails :cannot_fit(none)
}

test "none of 500 streams is left dark" {
  things = five_hundred_streams()
  (best, close) = (choose(things, 600_000), choose(things, 600_000, 0.001))
  expect best.value == 9_372_900 and best.weight == 599_995
  expect close.value >= 9_363_528 and close.weight <= 600_000
  for plan in [best, close] {
    expect plan.counts.chunks(6).all(stream => stream.sum() == 1)
  }

  expect choose(things, 200_000) fails :cannot_fit(209_844)
}
