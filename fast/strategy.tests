// A small problem is settled before it's simplified, so these call that step themselves.
import random { Rng }
import ../core/compare { keeps_tie_rules }
import ../core/problem { Rule, Tolerance }
import ../core/solver as plain
import ../support/things { Thing, grouped, items_of, scattered, unlimited }
import ../tests/problems { crowded }
import ./audit { audit }
import ./intake { catalog_of }

const tolerances: List<Tolerance> = [0, 0, 0.01, 0.1]
const plenty: Size = 1 << 30

fn simplified(solver: Solver) -> Found? {
  merged = Merged(solver.catalog, proof_only([]))
  merged.shared_out(try by_merging(solver, merged))
}

fn expect_as_good(found: Found, things: [Thing], catalog: Catalog, tolerance: Tolerance) {
  chosen = audit(catalog, found.counts, found.upper_bound) else panic("the selection is allowed")
  best = plain.solve(items_of(things), catalog.capacity, 0, plenty)
  expect chosen.is_within(tolerance) and chosen.upper_bound >= best.value
  if tolerance == 0 {
    expect (chosen.weight, chosen.value) == (best.weight, best.value)
    expect keeps_tie_rules(items_of(things), chosen.counts)
  }
}

// Draws from a few kinds of item and of group. Some weigh nothing.
fn repeats(edit rng: Rng) -> List<Thing> {
  kinds = crowded(edit rng, rng.between(1, 6), 20, 50).map(thing => {
    Thing { ..thing, weight: thing.weight - Int(thing.rule is not :unlimited) }
  })

  ladders = List.filled_by(3, _ => crowded(edit rng, rng.between(1, 4), 30, 60))
  var things = List.filled_by(rng.below(30), _ => kinds[rng.below(kinds.size)])
  for stream in 0..rng.between(4, 40) {
    for thing in ladders[rng.below(ladders.size)] {
      things.push(grouped(thing.weight, thing.value, "stream {stream}"))
    }
  }

  rng.shuffle(edit things)
  things
}

test "merging identical items and groups loses nothing" (seed: u32) {
  var rng = random.new(seed)
  for tolerance in tolerances {
    things = repeats(edit rng)
    catalog = catalog_of(items_of(things), rng.between(30, 1 << rng.between(5, 9)))
    solver = Solver.of(catalog, tolerance, plenty) else panic("the values are small")
    found = simplified(solver) else panic("four groups of three kinds have a repeat")
    expect_as_good(found, things, catalog, tolerance)
  }
}

test "merged limits and bundles don't overflow" {
  most = Int.max_value()
  things =
    List.filled(3, unlimited(1, 1)) + List.filled_by(9, at => grouped(most / 2, most / 2, "{at}"))
  catalog = catalog_of(items_of(things), most)
  solver = Solver.of(catalog, 0, plenty) else panic("the bound is the capacity")
  expect simplified(solver)?.counts == [most] + List.filled(11, 0)
}

test "the filler's selection is allowed, and is only accepted if it's good enough" (seed: u32) {
  var rng = random.new(seed)
  for tolerance in tolerances {
    (rates, divisor) = (rng.between(1, 3), rng.between(1, 3))
    things = crowded(edit rng, rng.between(1, 40), 60, 1).map(thing => {
      Thing { ..thing, value: thing.weight * rng.between(1, rates) / divisor }
    })

    catalog = catalog_of(items_of(things), rng.between(60, 600))
    solver = Solver.of(catalog, tolerance, plenty) else panic("the values are small")
    if solver.price.value == 0 { continue }
    packing = solver.fullest(brief_budget(catalog, 1 << rng.below(16)))
    expect audit(catalog, packing.counts, 0)?.value == Int(packing.value)
    if simplified(solver) is some(found) { expect_as_good(found, things, catalog, tolerance) }
  }
}

fn filled_weight(amounts: [Int], rule: Rule, target: Int) -> Int {
  things = amounts.map(weight => Thing { weight, value: weight, rule })
  catalog = catalog_of(items_of(things), target)
  solver = Solver.of(catalog, 0, plenty) else panic("the values are small")
  target - solver.fullest(brief_budget(catalog, plenty)).room
}

test "the filler finds the one amount that isn't round" {
  amounts = List.filled_by(500, at => 10 * (3000 + scattered(at, 9000)) + Int(at == 250))
  expect filled_weight(amounts, :unlimited, 80_000_007) == 80_000_007
}

test "the filler finds a few amounts to take, or to leave out" {
  amounts = List.filled_by(500, at => 10_000 + scattered(at, 40_001))
  target = each(150_001, amounts.sum() - 150_001)
  expect filled_weight(amounts, :up_to(1), target) == target
}

test "the filler meets a huge target with three amounts" {
  expect filled_weight([6, 10, 15], :unlimited, 1_000_000_000_001) == 1_000_000_000_001
}
