// Long lists of identical items and groups, which are only quick because they're merged. A test's
// limit on its steps is what times them.
import ../support/things { Thing, between, choose, grouped, limited, single }

fn alternating(count: Size, first: Thing, second: Thing) -> List<Thing> {
  List.filled_by(count, at => if at % 2 == 0 { first } else { second })
}

test "what's beyond the minimums goes to the earliest of identical items" {
  things = alternating(40_000, between(700, 900, 1, 3), limited(450, 500, 2))
  chosen = choose(things, 34_000_005)
  expect chosen.weight == 33_999_900 and chosen.value == 43_714_000
  for rank, pair in chosen.counts.chunks(2) {
    expect pair == [if rank < 14_285 { 3 } else { 1 }, if rank == 0 { 2 } else { 0 }]
  }
}

// Takes the last 28,570 of the 50,000 large boxes, and so many of the last small ones.
fn last_boxes(small: Int) -> List<Int> {
  List.filled_by(100_000, at => Int(at / 2 >= 50_000 - if at % 2 == 0 { 28_570 } else { small }))
}

test "a plan that takes the last of identical boxes is kept if it's good enough" {
  (boxes, capacity) = (alternating(100_000, single(700, 900), single(450, 500)), 20_000_005)
  (best, close) = (last_boxes(small: 2), last_boxes(small: 1))
  expect choose(boxes, capacity, current_plan: best).counts == best
  expect choose(boxes, capacity, current_plan: close) == choose(boxes, capacity)
  expect choose(boxes, capacity, 0.0001, current_plan: close).counts == close
}

test "identical groups may have their members far apart" {
  streams = 20_000
  things = [(400, 400), (800, 570), (1500, 720)].flat_map(((rate, quality)) => {
    List.filled_by(streams, stream => grouped(rate, quality, "{stream}"))
  })

  chosen = choose(things, 20_000_300)
  expect chosen.weight == 19_999_800 and chosen.value == 12_257_100
  expect chosen.counts.chunks(streams).map(counts => counts.sum()) == [0, 14_286, 5714]
}
