// The jobs are cut down here to sizes that the plain solver can manage in a test.
import ../core/problem { Item }
import ../core/solver as plain

fn plainly(items: [Item], capacity: Int, tolerance: Tolerance = 0) -> Selection {
  plain.solve(items, capacity, tolerance, knapsack.default_max_memory)
}

test "a van is loaded as the plain solver would" {
  var rng = random.new(each(0..4))
  cargo = draw_cargo(edit rng, 200)
  items = cargo.map(item => Item {
    weight: item.kilograms,
    value: item.profit,
    rule: :up_to(item.in_stock),
  })

  expect load_cargo(cargo, 3000) == plainly(items, 3000)
}

test "bandwidth is shared as the plain solver would" {
  var rng = random.new(each(0..4))
  tolerance: Tolerance = each(0, 0.003)
  encodings = draw_encodings(edit rng, 12, bits_per_unit: 1000)
  items = encodings.map(Encoding { stream, rate, worth } => Item {
    weight: rate,
    value: worth,
    rule: :one_of(stream),
  })

  expect share_bandwidth(encodings, 24_000, tolerance) == plainly(items, 24_000, tolerance)
}

test "projects are funded as the plain solver would" {
  var rng = random.new(each(0..4))
  projects = draw_projects(edit rng, 30)
  items = projects.map(Project { cost, returns } => Item {
    weight: cost,
    value: returns,
    rule: :up_to(1),
  })

  expect fund_projects(projects, 0.002) == plainly(items, items.sum(item => item.weight) / 3, 0.002)
}
