// A program that uses the package: it loads a truck, shares out bandwidth and matches a payment.
import knapsack

data Cargo { name: Text, kilograms: Int, profit: Int, in_stock: Int }

fn load_truck() {
  cargo = [
    Cargo { name: "generator", kilograms: 1900, profit: 1150, in_stock: 2 },
    Cargo { name: "pallet of tiles", kilograms: 1100, profit: 640, in_stock: 6 },
    Cargo { name: "drum of oil", kilograms: 210, profit: 95, in_stock: 40 },
  ]

  load = knapsack.choose(
    cargo,
    capacity: 7500,
    weight: item => item.kilograms,
    value: item => item.profit,
    rule: item => :up_to(item.in_stock),
  )

  Console.print("The truck carries {load.weight} kg, and earns {load.value}:")
  for at, item in cargo {
    if load.counts[at] > 0 { Console.print("  {load.counts[at]} x {item.name}") }
  }
}

data Encoding { stream: Text, label: Text, bits_per_second: Int, quality: Int }

fn share_bandwidth() {
  encodings = [
    Encoding { stream: "match", label: "480p", bits_per_second: 1_400_000, quality: 520 },
    Encoding { stream: "match", label: "1080p", bits_per_second: 5_800_000, quality: 930 },
    Encoding { stream: "news", label: "480p", bits_per_second: 900_000, quality: 610 },
    Encoding { stream: "news", label: "1080p", bits_per_second: 3_900_000, quality: 800 },
    Encoding { stream: "weather", label: "480p", bits_per_second: 1_500_000, quality: 150 },
    Encoding { stream: "weather", label: "1080p", bits_per_second: 4_200_000, quality: 240 },
  ]

  // Each stream gets exactly one encoding, and within 1% of the best is good enough.
  plan = knapsack.choose(
    encodings,
    capacity: 8_000_000,
    weight: encoding => encoding.bits_per_second,
    value: encoding => encoding.quality,
    rule: encoding => :exactly_one_of(encoding.stream),
    tolerance: 0.01,
  )

  Console.print("The streams use {plan.weight.with_commas()} bits a second:")
  for at, encoding in encodings {
    if plan.counts[at] > 0 { Console.print("  {encoding.stream} in {encoding.label}") }
  }
}

fn match_payment() {
  invoices = [12_050, 4_999, 31_000, 7_425, 18_300]
  payment = 30_724
  found = knapsack.subset_sum(invoices, payment, cents => cents)
  if found.weight < payment {
    Console.print("No invoices add up to {payment} cents.")
    return
  }

  Console.print("The payment of {payment} cents covers these invoices:")
  for at, cents in invoices {
    if found.counts[at] > 0 { Console.print("  {cents} cents") }
  }
}

fn main() {
  load_truck()
  share_bandwidth()
  match_payment()
}
