// Fills the capacity with the choices that are just as dense as the marginal one, which in a subset
// sum is all of them. A search can't rule any of those out, but if there are many, there are
// countless ways to fill it. So most are settled greedily, and only a window of a few is tried in
// every way. The choices are sorted or shuffled here, so the items' order doesn't matter.

import random
import ../core/ceiling as plain_ceiling { Price }
import ../core/entries { Positive }
import ./budget { Budget, work_per_top_up }
import ./catalog { Catalog, Span }
import ./ceiling { profit_on }
import ./window { Bundle, Window, bytes_per_sum }

// The windows double from the one size to the other, which is enough for weights up to about 10^11.
const min_sums = 1 << 6
const max_sums = 1 << 20

// If memory keeps the windows small, the work would allow for millions of rounds.
const max_rounds = 64

// A way to add weight at the marginal price, by taking the entry at `at` in place of whatever its
// stage holds. Of its copies, some are `chosen`, some are `free`, and the rest are in the window.
data TopUp { stage: Span, at: Size, weight: Positive, copies: Positive, free: Int, chosen: Int = 0 }

// `room` is what the chosen copies leave. It `is_best` if every way was tried.
data Fill { top_ups: List<TopUp>, room: Int, work: Int, is_best: Bool }

// Returns the fullest counts that it finds within its budget, or the first that leave no more room
// than `slack`. `price` has to be the marginal one.
pub fn fullest(catalog: Catalog, price: Price, slack: Int, budget: Budget) -> List<Int> {
  var counts = List.filled(catalog.entries.size, 0), top_ups = List<TopUp>(), at: Size = 0
  while at < catalog.entries.size {
    stage = catalog.stage_at(at)
    if hold_denser(catalog, stage, price, edit counts) is some(top_up) { top_ups.push(top_up) }
    at = stage.end
  }

  var room: Int = catalog.capacity, factor = 0
  for place, entry in catalog.entries { room -= counts[place] * entry.weight }
  for top_up in top_ups { factor = factor.gcd(top_up.weight) }
  top_ups.sort_by_int(top_up => -top_up.weight)
  for top_up in best_fill(top_ups, room, max(slack, factor - 1), budget).top_ups {
    if top_up.chosen == 0 { continue }
    counts[top_up.stage.start..top_up.stage.end].fill(0)
    counts[top_up.at] = top_up.chosen
  }

  counts
}

// Takes the lightest of a stage's most profitable choices, and returns the way to the heaviest.
fn hold_denser(catalog: Catalog, stage: Span, price: Price, edit counts: [Int]) -> TopUp? {
  var most = i128(0), lightest: Size? = none, top_up: TopUp? = none
  for at in stage.start..stage.end {
    entry = catalog.entries[at]
    profit = profit_on(entry, price)
    if profit > most { (most, lightest, top_up) = (profit, at, none) }
    weight = entry.weight - (lightest.map(held => catalog.entries[held].weight) else 0)
    if profit == most and weight > (top_up?.weight else 0) {
      top_up = TopUp { stage, at, weight, copies: entry.limit, free: entry.limit }
    }
  }

  if lightest is some(held) { counts[held] = catalog.entries[held].limit }
  top_up
}

// The top-ups come heaviest first. A window of the lightest suits weights of very different sizes,
// and a shuffled one suits the rest.
fn best_fill(top_ups: [TopUp], room: Int, slack: Int, budget: Budget) -> Fill {
  largest = min(max_sums, budget.bytes / bytes_per_sum)
  var best = fill(top_ups.reversed(), room, Window(room, 0)), work_left = budget.work
  var rng = random.new(0), shuffled = copy top_ups, sums = 0
  for _ in 0..max_rounds {
    if best.room <= slack or work_left <= 0 { break }

    // A sorted try would only repeat itself once the windows stop growing.
    if sums <= largest {
      sorted = fill(top_ups, room, Window(room, sums))
      if sorted.is_best { return sorted }
      work_left -= sorted.work
      if sorted.room < best.room { best = sorted }
      sums = max(2 * sums, min_sums)
    }

    rng.shuffle(edit shuffled)
    put_odd_ones_last(edit shuffled)
    mixed = fill_either_way(copy shuffled, room, min(sums, largest))
    work_left -= mixed.work
    if mixed.room < best.room { best = mixed }
  }

  best
}

// A few weights may lack a factor that all the others share, and a window is stuck without them.
fn put_odd_ones_last(edit top_ups: [TopUp]) {
  var factor = 0, end = top_ups.size
  for at in reverse 0..top_ups.size {
    if factor != 0 and top_ups[at].weight % factor == 0 { continue }
    factor = factor.gcd(top_ups[at].weight)
    end -= 1
    top_ups.swap(at, end)
  }
}

// If most of the top-ups are needed, there are fewer sums of those that are left out.
fn fill_either_way(take top_ups: List<TopUp>, room: Int, sums: Int) -> Fill {
  surplus = top_ups.sum(top_up => i128(top_up.weight) * top_up.copies) - room
  if surplus >= room { return fill(top_ups, room, Window(room, sums)) }
  var left_out = fill(top_ups, Int(surplus), Window(Int(surplus), sums, is_at_least: true))
  for edit top_up in left_out.top_ups { top_up.chosen = top_up.copies - top_up.chosen }

  // If too little was left out, it's no use.
  Fill { ..left_out, room: if left_out.room <= 0 { -left_out.room } else { Int.max_value() } }
}

// Chooses copies that come close to `goal`. The last top-ups go in the window, and the others aim
// to leave it half of what it holds, since that's where its sums are densest.
fn fill(take top_ups: List<TopUp>, goal: Int, take window: Window) -> Fill {
  is_best = open(edit window, edit top_ups)
  aim = Int(min(window.total / 2, i128(goal)))
  var room = aim + choose_greedily(edit top_ups, goal - aim)
  for Bundle { owner, copies, weight } in window.closest(room) {
    top_ups[owner].chosen += copies
    room -= weight
  }

  Fill { work: window.work + work_per_top_up * (top_ups.size + 1), top_ups, room, is_best }
}

// Goes over twice as many top-ups each time, and doubles the copies that each has in the window,
// until it's full. Returns true if it never is.
fn open(edit window: Window, edit top_ups: [TopUp]) -> Bool {
  var start = top_ups.size
  loop {
    start = max(2 * start - top_ups.size - 4, 0)
    var has_grown = false
    for owner in reverse start..top_ups.size {
      edit top_up = top_ups[owner]
      copies = min(top_up.copies - top_up.free, top_up.free - 1) + 1
      if copies == 0 or copies * top_up.weight > window.goal { continue }
      if not window.add(Bundle { owner, copies, weight: copies * top_up.weight }) { return false }
      top_up.free -= copies
      has_grown = true
    }

    if not has_grown and start == 0 { return true }
  }
}

// Chooses each free copy that fits, and then swaps some for heavier ones. Returns the room left.
fn choose_greedily(edit top_ups: [TopUp], goal: Int) -> Int {
  var room = goal
  for edit top_up in top_ups {
    room -= top_up.choose(min(top_up.free, room / top_up.weight))
  }

  for early in 0..top_ups.size {
    late = top_ups.size - 1 - early
    gain = top_ups[late].weight - top_ups[early].weight
    if gain <= 0 { continue }
    copies = min(min(top_ups[early].chosen, top_ups[late].free), room / gain)
    room -= top_ups[early].choose(-copies) + top_ups[late].choose(copies)
  }

  room
}

// Returns the weight that's added.
fn TopUp.choose(edit self, copies: Int) -> Int {
  (@chosen, @free) = (@chosen + copies, @free - copies)
  copies * @weight
}
