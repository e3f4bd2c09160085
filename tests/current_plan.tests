// Calls that pass the caller's current plan.
import knapsack { Selection, Tolerance }
import ../support/things {
  Thing, at_least, between, choose, exactly_one, grouped, limited, single, unlimited,
}
import ./problems { five_hundred_streams }

test "a plan is kept down to the very edge of the tolerance" {
  streams = [
    exactly_one(400, 40, "match"),
    exactly_one(1500, 80, "match"),
    exactly_one(400, 12, "news"),
    exactly_one(1500, 20, "news"),
  ]

  plan = [0, 1, 1, 0]
  expect choose(streams, 3000, 0.08, current_plan: plan)
    == Selection { counts: [0, 1, 1, 0], weight: 1900, value: 92, upper_bound: 100 }

  changed = choose(streams, 3000, each(0.079999999, 0), current_plan: plan)
  expect changed.counts == [0, 1, 0, 1] and changed.value == 100
}

fn tied() -> List<Thing> { [single(5, 10), single(6, 10), single(1, 0)] }

test "a plan comes ahead of the rules for ties" {
  expect choose(tied(), 7).counts == [1, 0, 0]
  expect choose(tied(), 7, current_plan: [0, 1, 1])
    == Selection { counts: [0, 1, 1], weight: 7, value: 10, upper_bound: 10 }
}

test "a plan that's worth too little, or is for another list, is ignored" {
  plans: List<List<Int>> = [[0, 0, 1], [0, 1], [0, 1, 0, 0], []]
  for plan in plans {
    expect choose(tied(), 7, current_plan: plan).counts == [1, 0, 0]
  }

  expect choose([], 7, current_plan: [1]) == choose([], 7)
}

test "with a tolerance of 1, even an empty truck is kept" {
  kept = choose(tied(), 7, 1, current_plan: [0, 0, 0])
  expect kept.counts == [0, 0, 0] and kept.value == 0
}

test "a plan is measured against the upper bound, and not against the other answer" {
  cargo = [
    between(1900, 1150, 2, 2),
    limited(1100, 640, 6),
    between(300, 0, 1, 4),
    at_least(250, 100, 2),
  ]

  expect choose(cargo, 7500, 0.05, current_plan: [2, 2, 1, 3])
    == Selection { counts: [2, 2, 1, 3], weight: 7050, value: 3880, upper_bound: 4060 }
  expect choose(cargo, 7500, 0.04, current_plan: [2, 2, 1, 3])
    == Selection { counts: [2, 2, 1, 4], weight: 7300, value: 3980, upper_bound: 4060 }
}

fn sum_to_100(plan: [Int], tolerance: Tolerance = 0) -> Selection {
  knapsack.subset_sum([60, 40, 70, 30], 100, n => n, tolerance: tolerance, current_plan: plan)
}

test "a subset sum keeps a plan too" {
  expect sum_to_100([0, 0, 1, 1]).counts == [0, 0, 1, 1]
  expect sum_to_100([1, 0, 0, 1]).counts == [1, 1, 0, 0]
  expect sum_to_100([1, 0, 0, 1], 0.1)
    == Selection { counts: [1, 0, 0, 1], weight: 90, value: 90, upper_bound: 100 }
}

test "a plan doesn't save a problem from being refused" {
  expect choose([single(5, 10), single(6, -1)], 7, current_plan: [1, 0]) fails :negative_value(1)
  expect choose([single(0, 1)], -1, current_plan: [1]) fails :negative_capacity
  expect choose([at_least(5, 1, 2)], 7, current_plan: [1]) fails :cannot_fit(10)
  expect choose([unlimited(1, 1 << 62)], 7, 1, current_plan: [1]) fails :overflow

  things = [single(60, 70), single(50, 50), single(45, 45)]
  expect choose(things, 100, max_memory: 0, current_plan: [0, 1, 1]) fails :too_much_memory(_)
}

test "500 streams keep their encodings until there's enough to gain" {
  streams = five_hundred_streams()
  plan = choose(streams, 600_000).counts
  kept = choose(streams, 601_000, 0.001, current_plan: plan)
  expect kept.counts == plan and kept.weight == 599_995 and kept.value == 9_372_900
  expect choose(streams, 601_000, current_plan: plan).value == 9_377_570
  expect choose(streams, 610_000, 0.001, current_plan: plan) == choose(streams, 610_000, 0.001)
}

// At a tolerance of 1, any plan is worth enough.
fn is_kept(things: [Thing], capacity: Int, plan: [Int]) -> Bool {
  chosen = choose(things, capacity, 1, current_plan: plan)
  expect chosen.counts == plan or chosen == choose(things, capacity, 1)
  chosen.counts == plan
}

test "a plan that no longer fits is ignored, whatever it's worth" {
  expect is_kept(tied(), 11, [1, 1, 0]) and not is_kept(tied(), 10, [1, 1, 0])
  expect not is_kept(tied(), 6, [0, 1, 1])
  expect not is_kept([single(1, 1), single(9, 9)], 8, [0, 1])
}

test "a plan has to keep to each range, even of a worthless item" {
  value = each(0, 3)
  things = [
    limited(1, value, 2),
    unlimited(1, value),
    between(1, value, 2, 3),
    at_least(1, value, 1),
  ]
  expect is_kept(things, 99, [2, 9, 3, 9]) and is_kept(things, 99, [0, 0, 2, 1])
  broken = each([3, 0, 2, 1], [0, -1, 2, 1], [0, 0, 1, 1], [0, 0, 4, 1], [0, 0, 2, 0])
  expect not is_kept(things, 99, broken)
}

test "a plan has to keep to each group, wherever its items are" {
  value = each(0, 3)
  things = [
    grouped(1, value, "a"),
    exactly_one(1, value, "b"),
    exactly_one(1, 5, "c"),
    grouped(1, 4, "a"),
    exactly_one(1, 4, "b"),
  ]

  expect is_kept(things, 99, each([1, 1, 1, 0, 0], [0, 0, 1, 0, 1]))
  broken = each([1, 1, 1, 1, 0], [2, 1, 1, 0, 0], [0, 1, 1, 0, 1], [0, 0, 1, 0, 0], [0, 1, 0, 0, 0])
  expect not is_kept(things, 99, broken)
}

test "a plan's counts may be of any size" {
  most = Int.max_value()
  expect is_kept([unlimited(0, 0), unlimited(1, 0)], most, [most, most])
  expect not is_kept([unlimited(1, 0), unlimited(1, 0)], most, [most, 1])
  expect not is_kept(List.filled(3, unlimited(most, 0)), 0, [most, most, most])
  expect not is_kept([unlimited(4, 1)], 9, [each(1 << 62, most, Int.min_value())])
  expect not is_kept([unlimited(1, 1 << 40)], 9, [1 << 40])
}

test "a plan may take an item that would overflow but for what's required" {
  expect is_kept([limited(5, 1 << 62, 2), at_least(1, 1, 1), single(1, 0)], 10, [1, 1, 1])
}

test "a truck keeps its load until more capacity makes another worth restacking for" {
  (cargo, plan) = ([limited(1900, 1150, 2), limited(1100, 640, 6)], [1, 5])
  expect choose(cargo, 7600, 0.05, current_plan: plan).counts == plan
  changed = choose(cargo, 8200, 0.05, current_plan: plan)
  expect changed.counts == [2, 4] and changed.weight == 8200 and changed.value == 4860
}
