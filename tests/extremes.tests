// The solver panics if its own checks fail, so these look for any input that isn't either answered
// or refused for a true reason.
import knapsack { Rule, Tolerance }
import random
import ../core/compare { outcome_of, table_bytes }
import ../core/solver as plain
import ../support/things { Thing, choose, items_of }
import ./model { Totals }
import ./problems { crowded, expect_as_plain }

const little_memory = 20_000

fn expect_answer_or_reason(things: [Thing], capacity: Int, tolerance: Tolerance) {
  expect_as_plain(things, capacity, tolerance, little_memory)
  chosen = choose(things, capacity, tolerance, little_memory) catch refusal {
    required = lightest_totals(things)
    expect match refusal {
      :negative_capacity => capacity < 0
      :negative_weight(at) => things[at].weight < 0
      :negative_value(at) => things[at].value < 0
      :negative_limit(at) => model.minimum(things[at]) < 0 or maximum(things[at]) < 0
      :empty_range(at) => 0 <= maximum(things[at]) < model.minimum(things[at])
      :unbounded(at) => things[at].weight == 0 and things[at].rule is :unlimited | :at_least(_)
      :mixed_group(at) => things[..at].any(earlier => disagree(earlier.rule, things[at].rule))
      :cannot_fit(least) => least == Int.of(required.weight) and required.weight > capacity
      :overflow => required.weight <= capacity and reaches_half_range(things, capacity)
      :too_much_memory(shortage) =>
        shortage.needed > little_memory and capacity - required.weight > 800
    }

    return
  }

  expect model.is_sound(things, capacity, chosen)
  for at, thing in things {
    if thing.value > 0 or thing.rule is :exactly_one_of(_) { continue }
    expect chosen.counts[at] == model.minimum(thing)
  }
}

fn disagree(a: Rule, b: Rule) -> Bool {
  (a, b) is (:one_of(x), :exactly_one_of(y)) | (:exactly_one_of(x), :one_of(y)) and x == y
}

// Returns the position of the lightest item that has a rule, and of those the most valuable.
fn lightest_under(rule: Rule, things: [Thing]) -> Size {
  things.find_min_by(thing => (thing.rule != rule, thing.weight, -i128(thing.value)))
    else panic("an item has the rule")
}

// Adds up the lightest way to meet the requirements. A total stops at 2^63, which no Int reaches.
fn lightest_totals(things: [Thing]) -> Totals {
  var sum = Totals { weight: 0, value: 0 }
  for at, thing in things {
    var count = i128(model.minimum(thing))
    if thing.rule is :exactly_one_of(_) and lightest_under(thing.rule, things) == at { count = 1 }
    if count < 0 or thing.weight < 0 or thing.value < 0 { continue }
    sum.weight = min(sum.weight + count * thing.weight, i128(1) << 63)
    sum.value = min(sum.value + count * thing.value, i128(1) << 63)
  }

  sum
}

fn maximum(thing: Thing) -> Int {
  match thing.rule {
    :up_to(most) | :between(_, most) => most
    :unlimited | :at_least(_) => Int.max_value()
    :one_of(_) | :exactly_one_of(_) => 1
  }
}

// Whether some allowed selection is worth 2^62. It only tries taking each item as often as it fits
// or as seldom as it may, which is enough whenever the best value may overflow.
fn reaches_half_range(things: [Thing], capacity: Int) -> Bool {
  required = lightest_totals(things)
  (room, wanted) = (Int(capacity - required.weight), (1 << 62) - required.value)
  lots = things.filter_map(thing => lot_of(thing, things, room)).sorted_by(lot => -lot.value)
  reaches(lots, room, wanted)
}

data Lot { weight: Int, value: i128, rule: Rule }

fn lot_of(thing: Thing, things: [Thing], capacity: Int) -> Lot? {
  if thing.rule is :exactly_one_of(name) {
    lightest = things[lightest_under(thing.rule, things)]
    value = i128(thing.value) - lightest.value
    return Lot { weight: thing.weight - lightest.weight, value, rule: :one_of(name) }
  }

  (least, most) = (model.minimum(thing), maximum(thing))
  if thing.weight < 0 or thing.value < 0 or not 0 <= least <= most { return none }
  allowed = most - least
  copies = if thing.weight == 0 { allowed } else { min(allowed, capacity / thing.weight) }
  Lot { weight: copies * thing.weight, value: i128(copies) * thing.value, rule: thing.rule }
}

fn reaches(lots: [Lot], room: Int, wanted: i128) -> Bool {
  for at, lot in lots {
    if lot.weight > room { continue }
    if lot.value >= wanted { return true }
    if lot.value * (lots.size - at) < wanted { return false }
    rest = lots[at + 1..].filter(other => lot.rule is not :one_of(_) or other.rule != lot.rule)
    if reaches(rest, room - lot.weight, wanted - lot.value) { return true }
  }

  false
}

test "any input is answered or refused" (things: List<Thing>, capacity: Int, tolerance: Tolerance) {
  expect_answer_or_reason(things, capacity, tolerance)
}

// Returns a number of any length in bits, and often one of the largest of its length.
fn any_size(edit rng: random.Rng) -> Int {
  top = Int.max_value() >> if rng.below(3) == 0 { rng.below(3) } else { rng.below(64) }
  if top == 0 or rng.below(3) == 0 { top } else { top - rng.below(top) }
}

test "numbers of every size are answered or refused" (seed: u32) {
  var rng = random.new(seed)
  tolerances: List<Tolerance> = [0, 0.000000001, 0.02, 0.1, 0.3]
  for round in 0..100 {
    things = List.filled_by(rng.below(6), _ => {
      rule: Rule = match rng.below(5) {
        0 => :unlimited
        1 => :up_to(any_size(edit rng))
        2 => :up_to(1)
        else => :one_of("{rng.below(2)}")
      }

      Thing { weight: any_size(edit rng), value: any_size(edit rng), rule }
    })

    (capacity, tolerance) = (any_size(edit rng), tolerances[round % tolerances.size])
    expect_answer_or_reason(things, capacity, tolerance)
    amounts = things.map(thing => Thing { ..thing, value: thing.weight })
    expect_answer_or_reason(amounts, capacity, tolerance)
  }
}

test "requirements of every size are answered or refused" (seed: u32) {
  var rng = random.new(seed)
  tolerances: List<Tolerance> = [0, 0.000000001, 0.02, 0.1, 0.3]
  for round in 0..100 {
    things = List.filled_by(rng.below(6), _ => {
      least = if rng.chance(0.2) { any_size(edit rng) } else { rng.below(3) }
      rule: Rule = match rng.below(8) {
        0 => :up_to(any_size(edit rng))
        1 => :at_least(least)
        2 => :between(least, max(least, any_size(edit rng)))
        3 => :one_of("{rng.below(2)}")
        else => :exactly_one_of("{2 + rng.below(2)}")
      }

      Thing { weight: any_size(edit rng), value: any_size(edit rng), rule }
    })

    // Most capacities hold what's required, with any amount to spare.
    wanted = lightest_totals(things).weight + any_size(edit rng)
    (capacity, tolerance) =
      (Int.of(wanted) else Int.max_value(), tolerances[round % tolerances.size])
    expect_answer_or_reason(things, capacity, tolerance)
    amounts = things.map(thing => Thing { ..thing, value: thing.weight })
    expect_answer_or_reason(amounts, capacity, tolerance)
    expect outcome_of(() => choose(amounts, capacity, tolerance, little_memory))
      != :refused(:overflow)
  }
}

test "a subset sum never overflows, under any rules" (things: List<Thing>, target: Int) {
  _ = knapsack.subset_sum(
    things,
    target,
    thing => thing.weight,
    thing => thing.rule,
    max_memory: little_memory,
  ) catch refusal {
    expect refusal is not :overflow
    return
  }
}

// No machine has this much memory, so the amounts make few sums, and one of those is the target.
test "thousands of amounts of any size are solved, if memory is no limit" (seed: u32) {
  var rng = random.new(seed)
  boulder = (1 << if rng.chance(0.8) { 51 } else { rng.between(30, 50) }) + rng.below(1000)
  half = rng.between(1000, 5000)
  crumbs = if half < 2000 { half } else { rng.below(3) }

  // The first boulder is a little lighter than the rest, which misleads the greedy selection.
  amounts = List.filled(crumbs, 2) + [boulder - 1] + List.filled(2 * half - crumbs - 1, boulder)
  target = boulder + 2 * max(crumbs - rng.below(2), 0)
  found = knapsack.subset_sum(amounts, target, n => n, max_memory: 1 << 56)
  expect found.weight == target and found.upper_bound == target
}

test "a problem whose best value is just under 2^62 is solved" (seed: u32) {
  var rng = random.new(seed)
  for _ in 0..10 {
    (things, capacity) = (crowded(edit rng, 7, 15, 30), rng.between(15, 30))
    best = Int(model.best(things, capacity).value)
    scale = ((1 << 62) - 1) / max(best, 30)
    dear = things.map(thing => Thing { ..thing, value: thing.value * scale })
    expect choose(dear, capacity).value == best * scale
    expect choose(dear, capacity, 0.1).upper_bound >= best * scale
  }
}

test "a refusal for memory asks for what's enough, and no more than README.md says" (seed: u32) {
  var rng = random.new(seed)
  things = crowded(edit rng, 12, 1 << rng.between(3, 10), 1 << rng.between(3, 30))
  spare_room = rng.below(1 << rng.between(3, 11))
  expect_fair_shortage(things, spare_room)
  expect_fair_shortage(problems.with_requirements(edit rng, things, highest: 3), spare_room)
}

fn expect_fair_shortage(things: [Thing], spare_room: Int) {
  capacity = problems.least_capacity(things) + spare_room
  tolerances: List<Tolerance> = [0, 0.02, 0.3]
  for tolerance in tolerances {
    needed = Int(table_bytes(items_of(things), capacity, tolerance) else continue)
    expect needed <= 24 * (spare_room + 1)
    expect (needed / 24 - 1) * tolerance.units <= 2_000_000_000 * rounded_count(things, spare_room)
    expect choose(things, capacity, tolerance, max_memory: needed) succeeds

    // The table needs every byte, and if the package refuses, it asks for just as many.
    expect plain.solve(items_of(things), capacity, tolerance, needed - 1) fails :too_much_memory(_)
    for max_memory in [0, needed - 1] { expect_as_plain(things, capacity, tolerance, max_memory) }
  }
}

// A group counts as one item, and an item with k copies as about log₂ k.
fn rounded_count(things: [Thing], capacity: Int) -> Int {
  groups = Set.of(things.filter(model.is_grouped).map(thing => thing.rule))
  groups.size + things.sum(thing => match thing.rule {
    :up_to(limit) => limit.bit_width()
    :between(least, most) => (most - least).bit_width()
    :unlimited | :at_least(_) => (capacity / thing.weight).bit_width()
    :one_of(_) | :exactly_one_of(_) => 0
  })
}
