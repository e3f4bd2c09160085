// Problems whose table doesn't fit in `max_memory`.
import knapsack { Shortage, Tolerance, subset_sum }
import random
import ../support/things { Thing, choose, grouped, limited, numbered, scattered, single, unlimited }
import ./model
import ./problems { crowded, expect_as_plain }

const quadrillion = 1_000_000_000_000_000

test "three projects with a budget of a billion" {
  projects = [
    single(600_000_001, 700_000_000),
    single(500_000_000, 550_000_000),
    single(450_000_000, 500_000_000),
  ]

  chosen = choose(projects, 1_000_000_000)
  expect chosen.counts == [0, 1, 1] and chosen.weight == 950_000_000
  expect chosen.value == 1_050_000_000 and chosen.upper_bound == 1_050_000_000
}

test "30 projects with a budget of 500 million" {
  projects = numbered(30, i => {
    cost = 1_000_000 + i * i * 7_654_321 % 99_000_000
    single(cost, cost + i * 12_345_679 % 40_000_000)
  })

  chosen = choose(projects, 500_000_000)
  expect chosen.value == 896_086_464 and chosen.weight == 497_567_948
}

test "billions under every kind of rule" {
  things = [
    grouped(3_000_000_001, 4_000_000_000, "a"),
    grouped(6_000_000_000, 7_000_000_000, "a"),
    limited(2_000_000_000, 2_000_000_001, 2),
    unlimited(9_000_000_000, 9_500_000_000),
  ]

  tolerance: Tolerance = each(0, 0.000000001)
  chosen = choose(things, 10_000_000_000, tolerance)
  expect chosen.counts == [0, 1, 2, 0] and chosen.value == 11_000_000_002
}

test "20 invoices that can't meet a payment" {
  invoices = numbered(20, i => 1000 + i.pow(3) * 7_654_321 % 20_000_000)
  found = subset_sum(invoices, 70_000_000, n => n)
  expect found.weight == 69_889_859 and found.upper_bound == 69_889_859
}

test "200 invoices that meet a payment of 50 million" {
  invoices = numbered(200, i => 1000 + scattered(i, 1_500_000))
  expect subset_sum(invoices, 50_000_001, n => n).weight == 50_000_001
  expect subset_sum(invoices, 50_000_001, n => n, tolerance: 0.00002).weight >= 49_999_001
}

test "a common factor lets bit sets fit where nothing else does" {
  amounts = numbered(60, i => 10 * (1000 + scattered(i, 3000))) + [1]
  found = subset_sum(amounts, 600_005 << 30, n => n << 30, max_memory: 400_000)
  expect model.is_sound(amounts.map(n => single(n << 30, n << 30)), 600_005 << 30, found)
  expect found.weight == 600_001 << 30 and found.upper_bound == found.weight
}

test "60 huge amounts are refused in a megabyte" {
  amounts = numbered(60, i => {
    var power = 1
    for _ in 0..40 + i { power = 3 * power % quadrillion }
    quadrillion + power
  })

  target = 45 * quadrillion
  shortage = Shortage { needed: 24 * (target + 1), max_memory: 1_000_000 }
  expect subset_sum(amounts, target, n => n, max_memory: 1_000_000) fails :too_much_memory(shortage)
}

test "however little memory there is, an answer is as good as the table's" (seed: u32) {
  var rng = random.new(seed)
  tolerances: List<Tolerance> = [0, 0, 0.01, 0.1]
  for tolerance in tolerances {
    var things = crowded(edit rng, rng.below(16), 1 << rng.between(3, 9), 1 << rng.between(3, 12))
    if rng.chance(0.5) {
      things = things.map(thing => Thing { ..thing, value: thing.weight })
    }

    capacity = rng.below(1500)
    expect_as_plain(things, capacity, tolerance, (24 * capacity) >> rng.below(12))
  }
}

test "huge numbers under every rule match trying every combination" (seed: u32) {
  var rng = random.new(seed)
  unit = 1 << rng.between(26, 50)
  things = crowded(edit rng, 8, 12 * unit, 30 * unit).map(thing => {
    weight = thing.weight + 2 * unit
    Thing { ..thing, weight, value: [thing.value, weight, weight + unit][seed % 3] }
  })

  capacity = rng.below(40 * unit)
  (chosen, best) = (choose(things, capacity), model.best(things, capacity))
  expect model.is_sound(things, capacity, chosen)
  expect model.totals(things, chosen.counts) == best and chosen.upper_bound == best.value
}

// Densities are close, so that a coarse price can't tell them apart.
fn twenty_items(edit rng: random.Rng) -> List<Thing> {
  heaviest = quadrillion >> (rng.below(2) * rng.below(20))
  dearest = quadrillion >> (rng.below(2) * rng.below(20))
  noise = (dearest >> rng.below(50)) + 1
  List.filled_by(20, _ => {
    weight = rng.between(heaviest / 2, heaviest)
    single(weight, max(Int(i128(weight) * dearest / heaviest) - rng.below(noise), 0))
  })
}

test "20 items with numbers up to 10^15 are never refused" (seed: u32) {
  var rng = random.new(seed)
  things = twenty_items(edit rng)
  capacity = rng.below(things.sum(thing => thing.weight) >> rng.below(3))
  best = choose(things, capacity)
  expect model.is_sound(things, capacity, best) and best.upper_bound == best.value
  close = choose(things, capacity, 0.000000001)
  expect best.value - best.value / 1_000_000_000 <= close.value <= best.value <= close.upper_bound
}

test "nor are they if some of them are required" (seed: u32) {
  var rng = random.new(seed)
  (groups, loose) = (rng.between(1, 10), rng.below(20))
  var things = twenty_items(edit rng)
  for at, edit thing in things {
    if at >= loose {
      thing.rule = :exactly_one_of("{at % groups}")
    } else if rng.chance(0.1) {
      thing.rule = :between(1, 1)
    }
  }

  least = problems.least_capacity(things)
  capacity =
    rng.between(least, least + ((things.sum(thing => thing.weight) - least) >> rng.below(5)))
  best = choose(things, capacity)
  expect model.is_sound(things, capacity, best) and best.upper_bound == best.value
  close = choose(things, capacity, 0.000000001)
  expect best.value - best.value / 1_000_000_000 <= close.value <= best.value <= close.upper_bound
}

test "a subset sum is never refused if four bits for each sum fit" (seed: u32) {
  var rng = random.new(seed)
  tolerances: List<Tolerance> = [0, 0.000000001, 0.001, 0.02]
  for tolerance in tolerances {
    things = crowded(edit rng, rng.below(30), 1 << rng.between(5, 12), 1)
      .map(thing => Thing { ..thing, value: thing.weight })
    target = rng.below(5000)
    max_memory = 32 * (target / 64 + 1)
    expect choose(things, target, tolerance, max_memory) succeeds
    expect_as_plain(things, target, tolerance, max_memory)
  }
}

// The weights make few sums, but rounding gives each sum many values.
test "a tolerance gets the exact answer where only rounding makes a problem hard" {
  things = numbered(100, i => {
    weight = 1_000_003 * (10 + i * i % 89)
    single(weight, weight + Int(i == 1))
  })

  // The rounded table only fits in the second, and would take seconds.
  max_memory: Size = each(4_000_000, knapsack.default_max_memory)
  expect choose(things, 2_000_500_000, 0.00001, max_memory) == choose(things, 2_000_500_000)
}

test "a short row of bits can be offered a huge weight" {
  target = 262_434_999_545_285_003
  found =
    subset_sum([1, 11, 2, 2], target, n => n, n => if n == 1 { :up_to(1) } else { :unlimited })
  expect found.weight == target

  // The first two leave a small sum for the groups to make.
  amounts = [target - 30, 20, 7, 3, 9, target - 1]
  expect subset_sum(amounts, target, n => n, n => :one_of("{n}")).weight == target
}
