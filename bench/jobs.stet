// Everyday jobs for the package, drawn at random.
import knapsack { Selection, Tolerance }
import random { Rng }

pub data Cargo { kilograms: Int, profit: Int, in_stock: Int }

pub fn draw_cargo(edit rng: Rng, kinds: Size) -> List<Cargo> {
  List.filled_by(kinds, _ => {
    kilograms = rng.between(20, 1500)
    profit = 500 + kilograms * rng.between(90, 110)
    Cargo { kilograms, profit, in_stock: rng.between(1, 40) }
  })
}

pub fn load_cargo(cargo: [Cargo], capacity: Int) -> Selection {
  knapsack.choose(
    cargo,
    capacity,
    item => item.kilograms,
    item => item.profit,
    item => :up_to(item.in_stock),
  )
}

// One is promised of every kind that has all 40 in stock.
pub fn load_promised_cargo(cargo: [Cargo], capacity: Int) -> Selection {
  knapsack.choose(
    cargo,
    capacity,
    item => item.kilograms,
    item => item.profit,
    item => :between(Int(item.in_stock == 40), item.in_stock),
  )
}

pub data Encoding { stream: Text, rate: Int, worth: Int }

// The kilobits a second and the quality of a typical stream's encodings.
const ladder = [(400, 400), (800, 560), (1500, 700), (3000, 820), (5000, 900), (8000, 950)]

pub fn draw_encodings(edit rng: Rng, streams: Size, bits_per_unit: Int) -> List<Encoding> {
  var encodings = List<Encoding>()
  for number in 0..streams {
    stream = "stream {number}"
    bits_per_kilobit = 800.0 + 400.0 * rng.float()
    viewers = rng.between(1, 50)
    for (kilobits, quality) in ladder {
      bits = (F64(kilobits) * bits_per_kilobit).to_int() else panic("a rate is small")
      encodings.push(Encoding { stream, rate: bits / bits_per_unit, worth: quality * viewers })
    }
  }

  encodings
}

pub fn share_bandwidth(encodings: [Encoding], bandwidth: Int, tolerance: Tolerance) -> Selection {
  knapsack.choose(
    encodings,
    bandwidth,
    encoding => encoding.rate,
    encoding => encoding.worth,
    encoding => :one_of(encoding.stream),
    tolerance,
  )
}

pub fn serve_every_stream(
  encodings: [Encoding],
  bandwidth: Int,
  tolerance: Tolerance,
) -> Selection {
  knapsack.choose(
    encodings,
    bandwidth,
    encoding => encoding.rate,
    encoding => encoding.worth,
    encoding => :exactly_one_of(encoding.stream),
    tolerance,
  )
}

// Each invoice is a multiple of `step` cents.
pub fn draw_invoices(edit rng: Rng, count: Size, step: Int) -> List<Int> {
  List.filled_by(count, _ => step * rng.between(1000 / step, 500_000 / step))
}

// The payment is odd, so even invoices can't meet it.
pub fn match_payment(invoices: [Int]) -> Selection {
  knapsack.subset_sum(invoices, (invoices.sum() / 3) | 1, cents => cents)
}

pub data Project { cost: Int, returns: Int }

pub fn draw_projects(edit rng: Rng, count: Size) -> List<Project> {
  List.filled_by(count, _ => {
    cost = rng.between(1_000_000, 100_000_000)
    Project { cost, returns: rng.between(cost * 105 / 100, cost * 160 / 100) }
  })
}

pub fn fund_projects(projects: [Project], tolerance: Tolerance) -> Selection {
  knapsack.choose(
    projects,
    projects.sum(project => project.cost) / 3,
    project => project.cost,
    project => project.returns,
    tolerance: tolerance,
  )
}
