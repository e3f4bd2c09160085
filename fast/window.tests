import random

test "a window comes as close as trying every sum" (seed: u32) {
  var rng = random.new(seed)
  (goal, is_at_least) = (rng.between(300, 1500), rng.chance(0.5))
  var window = Window(goal, max_sums: 1000, is_at_least), halves = [Set.of([0]), Set.of([0])]
  for owner in 0..rng.below(10) {
    weight = rng.between(1, 300)
    expect window.add(Bundle { owner, copies: 1, weight })
    edit half = halves[owner % 2]
    half.extend(half.map(sum => sum + weight).filter(sum => sum <= goal))
  }

  sums = halves[0].keys().flat_map(a => halves[1].map(b => a + b))
  target = rng.between(0, goal)
  closest = if is_at_least {
    sums.filter(sum => sum >= target).min()
  } else {
    sums.filter(sum => sum <= target).max()
  }

  bundles = window.closest(target)
  expect bundles.sum(bundle => bundle.weight) == (closest else 0)
  expect Set.of(bundles.map(bundle => bundle.owner)).size == bundles.size
}

test "a window is full before a list outgrows it" {
  var window = Window(1000, max_sums: 4)
  added = [1, 2, 4, 8].map(weight => window.add(Bundle { owner: 0, copies: 1, weight }))
  expect added == [true, true, false, false]
}
