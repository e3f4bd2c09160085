// Times a mix of everyday jobs, each drawn afresh: `mix ROUNDS [JOB...]`. A digest of the answers
// goes to standard output, so that two builds can be compared, and the times go to the log.
import knapsack { Selection }
import random { Rng }
import ./jobs

type Job =
  | truck
  | barge
  | video_exact
  | video_loose
  | video_tight
  | payment_met
  | payment_unmet
  | projects
  | promised_truck
  | promised_barge
  | every_stream_exact
  | every_stream_loose

data Tally { digest: u64 = 0, took: Duration = 0s }

fn Tally.time(edit self, solve: fn() -> Selection fails knapsack.Refusal) {
  start = Clock.monotonic()
  chosen = solve()
  @took += Clock.monotonic() - start
  for count in chosen.counts { @absorb(count) }
  for total in [chosen.weight, chosen.value, chosen.upper_bound] { @absorb(total) }
}

fn Tally.absorb(edit self, number: Int) { @digest = @digest *% 1_000_003 +% u64(number) }

fn Tally.run(edit self, job: Job, edit rng: Rng) {
  match job {
    :truck | :barge => {
      cargo = jobs.draw_cargo(edit rng, 2000)
      @time(() => jobs.load_cargo(cargo, if job is :truck { 24_000 } else { 1_000_000 }))
    }
    :video_exact => {
      encodings = jobs.draw_encodings(edit rng, 500, bits_per_unit: 1000)
      @time(() => jobs.share_bandwidth(encodings, 1_000_000, 0))
    }
    :video_loose | :video_tight => {
      encodings = jobs.draw_encodings(edit rng, 500, bits_per_unit: 1)
      tolerance: knapsack.Tolerance = if job is :video_loose { 0.001 } else { 0.00001 }
      @time(() => jobs.share_bandwidth(encodings, 1_000_000_000, tolerance))
    }
    :payment_met | :payment_unmet => {
      invoices = jobs.draw_invoices(edit rng, 200, step: if job is :payment_met { 1 } else { 2 })
      @time(() => jobs.match_payment(invoices))
    }
    :projects => {
      count = rng.between(100, 300)
      projects = jobs.draw_projects(edit rng, count)
      @time(() => jobs.fund_projects(projects, 0.0001))
    }
    :promised_truck | :promised_barge => {
      cargo = jobs.draw_cargo(edit rng, 2000)
      @time(
        () => jobs.load_promised_cargo(
          cargo,
          if job is :promised_truck { 70_000 } else { 1_000_000 },
        )
      )
    }
    :every_stream_exact => {
      encodings = jobs.draw_encodings(edit rng, 500, bits_per_unit: 1000)
      @time(() => jobs.serve_every_stream(encodings, 1_000_000, 0))
    }
    :every_stream_loose => {
      encodings = jobs.draw_encodings(edit rng, 500, bits_per_unit: 1)
      @time(() => jobs.serve_every_stream(encodings, 1_000_000_000, 0.001))
    }
  }
}

fn main() -> u8 {
  args = Env.args()
  rounds = args.first()?.to_int() else 0
  named = Job.all.filter(job => args.any(arg => arg == job.name))
  if rounds < 1 or named.size != args.size - 1 {
    Log.line("usage: mix ROUNDS [JOB...]")
    return 2
  }

  for job in Job.all {
    if not named.is_empty() and not named.has(job) { continue }
    var tally = Tally {}, rng = random.new(Int(job))
    for _ in 0..rounds { tally.run(job, edit rng) }
    Console.print("{job.name}: {tally.digest}")
    Log.line("{job}: {(F64(tally.took.micros()) / F64(rounds)).to_fixed(1)} us a call")
  }

  0
}
