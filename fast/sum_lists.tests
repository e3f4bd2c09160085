import random

fn any_entries(edit rng: random.Rng, scale: Int) -> List<Entry> {
  List.filled_by(rng.between(1, 6), item => {
    weight = scale * rng.between(1, 300)
    Entry { weight, value: weight, limit: 1 + rng.below(5) / 2, item }
  })
}

fn every_sum(entries: [Entry]) -> Set<Int> {
  var sums = Set.of([0])
  for entry in entries {
    for _ in 0..entry.limit { sums.extend(sums.map(sum => sum + entry.weight)) }
  }

  sums
}

// The scale allows it so much memory that it never gives up.
test "the least part matches listing every sum" (seed: u32) {
  var rng = random.new(seed)
  scale = 1_000_000
  (few, others) = (any_entries(edit rng, scale), any_entries(edit rng, scale))
  (parts, rests) = (every_sum(few).keys(), every_sum(others))
  for _ in 0..10 {
    target = scale * rng.between(1, 2000)
    var lister = Lister(cells: target, work: i128.max_value())
    expect lister.least_part(few, others, target)
      == parts.filter(part => rests.has(target - part)).min()
  }
}
