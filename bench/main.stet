// Times the package on large problems and tiny ones. Values follow weights closely, which is the
// hard case.
import knapsack { Rule, Tolerance }
import random
import ../support/things { Thing, choose }

fn things(count: Size, max_weight: Int, rule: fn(Int) -> Rule) -> List<Thing> {
  var rng = random.new(1)
  List.filled_by(count, at => {
    weight = 1 + rng.below(max_weight)
    Thing { weight, value: weight + max_weight / 10, rule: rule(at) }
  })
}

fn time(title: Str, items: [Thing], capacity: Int, tolerance: Tolerance = 0) {
  start = Clock.monotonic()
  chosen = choose(items, capacity, tolerance)
  took = Clock.monotonic() - start
  Console.print("{title}: {took.ms()} ms, worth {chosen.value} of at most {chosen.upper_bound}")
}

fn main() {
  million = 1_000_000
  time("1,000 items, capacity 1,000,000", things(1000, 10_000, _ => :up_to(1)), million)
  time("the same in groups of 10", things(1000, 40_000, at => :one_of("{at % 100}")), million)
  time("the same with limits of 50", things(1000, 10_000, _ => :up_to(50)), million)
  time("the same with no limits", things(1000, 10_000, _ => :unlimited), million)
  time("10,000 items, capacity 1,000,000", things(10_000, 10_000, _ => :up_to(1)), million)
  time("100 items, at the memory limit", things(100, 2 * million, _ => :up_to(1)), 44 * million)

  huge = 1_000_000_000_000
  time("1,000 huge items, within 0.1%", things(1000, huge, _ => :up_to(1)), 20 * huge, 0.001)
  time(
    "1,000,000 huge items, within 0.1%",
    things(million, huge, _ => :up_to(1)),
    999 * huge,
    0.001,
  )

  // Two large items defeat the greedy selection, so all the small ones go through the table too.
  boulder = Thing { weight: 6000 * huge, value: 9000 * huge, rule: :up_to(1) }
  mixed = things(10_000, huge / 10, _ => :up_to(1))
    + [boulder, Thing { ..boulder, value: boulder.value + 1 }]
  time("10,000 small items and two large, within 1%", mixed, 10_000 * huge, 0.01)

  // Nearly every item is as dense as the rest, and no selection fills the capacity.
  even = things(300, 2000, _ => :up_to(1)).map(thing => {
    Thing { ..thing, weight: 10 * thing.weight, value: 1000 * thing.weight + thing.weight % 7 }
  })

  time("300 items that bounds can't tell apart", even, million + 9)

  // One odd amount hides the common factor of the rest.
  amounts = things(200, 5000, _ => :up_to(1)).map(thing => 100 * thing.weight) + [1001]
  invoices = amounts.map(cents => Thing { weight: cents, value: cents, rule: :up_to(1) })
  time("a subset sum of 201 that can't be met", invoices, 16 * million + 50)

  time_tiny(3, 10)
  time_tiny(8, 30)
  time_tiny(8, 1000)
}

fn time_tiny(count: Size, max_weight: Int) {
  calls = 100_000
  items = things(calls + count, max_weight, _ => :up_to(1))
  start = Clock.monotonic()
  var total = 0
  for at in 0..calls {
    few = items[at..at + count]
    total += knapsack.choose(
      few,
      count * max_weight / 4,
      thing => thing.weight,
      thing => thing.value,
    ).value
  }

  nanoseconds = 1000 * (Clock.monotonic() - start).micros() / calls
  Console.print(
    "{count} items of up to {max_weight}: {nanoseconds} ns a call, worth {total} in all"
  )
}
