// Times what a plan adds to the everyday jobs, beside the time to read their items:
// `current_plan SCALE`, where a scale of 1 is 2,000 kinds of cargo or 500 streams.
import knapsack { Refusal, Rule }
import random
import ../core/problem { Item }
import ../fast/intake { intake_of }
import ./jobs

fn seconds_for(work: fn() fails Refusal) -> F64 {
  start = Clock.monotonic()
  work()
  (Clock.monotonic() - start).float_seconds()
}

// Plans for one capacity, and again for a little more.
fn time<T: Any>(
  title: Str,
  items: [T],
  capacity: Int,
  weight: fn(T) -> Int,
  value: fn(T) -> Int,
  rule: fn(T) -> Rule,
) {
  plan = knapsack.choose(items, capacity, weight, value, rule, 0.001).counts
  larger = capacity + capacity / 500
  fresh = knapsack.choose(items, larger, weight, value, rule, 0.01)
  kept = knapsack.choose(items, larger, weight, value, rule, 0.01, current_plan: plan)
  is_kept = kept.counts == plan and fresh.counts != plan and kept.upper_bound == fresh.upper_bound
  Console.print("{title}: {if is_kept { "kept" } else { "not kept" }}")

  var reading = F64.infinity(), without = F64.infinity(), planned = F64.infinity()
  for _ in 0..3 + 1_000_000 / items.size {
    reading = min(reading, seconds_for(() => {
      _ = intake_of(items, larger, [], item => Item {
        weight: weight(item),
        value: value(item),
        rule: rule(item),
      })
    }))

    without = min(without, seconds_for(() => {
      _ = knapsack.choose(items, larger, weight, value, rule, 0.01)
    }))

    planned = min(planned, seconds_for(() => {
      _ = knapsack.choose(items, larger, weight, value, rule, 0.01, current_plan: plan)
    }))
  }

  added = micros(planned - without)
  Log.line("{micros(reading)} us to read, {micros(without)} us in all, and a plan adds {added} us")
}

fn micros(seconds: F64) -> F64 { (seconds * 1e6).round() }

fn main() -> u8 {
  scale = Env.args().first()?.to_int() else 0
  if scale < 1 {
    Log.line("usage: current_plan SCALE")
    return 2
  }

  var rng = random.new(1)
  (cargo, encodings) = (
    jobs.draw_cargo(edit rng, 2000 * scale),
    jobs.draw_encodings(edit rng, 500 * scale, bits_per_unit: 1000),
  )

  for is_required in [false, true] {
    suffix = if is_required { " with requirements" } else { "" }
    time(
      "freight{suffix}",
      cargo,
      1_000_000 * scale,
      item => item.kilograms,
      item => item.profit,
      item => :between(Int(is_required and item.in_stock == 40), item.in_stock),
    )
  }

  time(
    "video",
    encodings,
    1_000_000 * scale,
    item => item.rate,
    item => item.worth,
    item => :one_of(item.stream),
  )

  time(
    "video with requirements",
    encodings,
    1_000_000 * scale,
    item => item.rate,
    item => item.worth,
    item => :exactly_one_of(item.stream),
  )

  0
}
