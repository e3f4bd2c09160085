// Fills the capacity with the choices that are just as dense as the marginal one, which in a subset
// sum is all of them. A search can't rule any of those out, but if there are many, there are
// countless ways to fill it. So most are settled greedily, and only a window of a few is tried in
// every way. The choices are sorted or shuffled here, so the items' order doesn't matter.

import random
import ../core/ceiling as plain_ceiling { Price }
import ../core/entries { Positive }
import ./budget { Budget, work_per_tie }
import ./catalog { Catalog, Span }
import ./ceiling { profit_on }
import ./window { Bundle, Window, bytes_per_sum }

// The windows double from the one size to the other, which is enough for weights up to about 10^11.
const min_sums = 1 << 6
const max_sums = 1 << 20

// If memory keeps the windows small, the work would allow for millions of rounds.
const max_rounds = 64

// A way to add weight at the marginal price, by taking the entry at `at` in place of whatever its
// stage holds. Of its copies, some are `chosen`, some are `free`, and the rest are in the window.
data Tie { stage: Span, at: Size, weight: Positive, copies: Positive, free: Int, chosen: Int = 0 }

// `room` is what the chosen copies leave. It `is_best` if every way was tried.
data Fill { ties: List<Tie>, room: Int, work: Int, is_best: Bool }

// Returns the fullest counts that it finds within its budget, or the first that leave no more room
// than `slack`. `price` has to be the marginal one.
pub fn fullest(catalog: Catalog, price: Price, slack: Int, budget: Budget) -> List<Int> {
  var counts = List.filled(catalog.entries.size, 0), ties = List<Tie>(), at: Size = 0
  while at < catalog.entries.size {
    stage = catalog.stage_at(at)
    if hold_denser(catalog, stage, price, edit counts) is some(tie) { ties.push(tie) }
    at = stage.end
  }

  var room: Int = catalog.capacity, factor = 0
  for place, entry in catalog.entries { room -= counts[place] * entry.weight }
  for tie in ties { factor = factor.gcd(tie.weight) }
  ties.sort_by_int(tie => -tie.weight)
  for tie in best_fill(ties, room, max(slack, factor - 1), budget).ties {
    if tie.chosen == 0 { continue }
    counts[tie.stage.start..tie.stage.end].fill(0)
    counts[tie.at] = tie.chosen
  }

  counts
}

// Takes the lightest of a stage's most profitable choices, and returns the way to the heaviest.
fn hold_denser(catalog: Catalog, stage: Span, price: Price, edit counts: [Int]) -> Tie? {
  var most = i128(0), lightest: Size? = none, tie: Tie? = none
  for at in stage.start..stage.end {
    entry = catalog.entries[at]
    profit = profit_on(entry, price)
    if profit > most { (most, lightest, tie) = (profit, at, none) }
    weight = entry.weight - (lightest.map(held => catalog.entries[held].weight) else 0)
    if profit == most and weight > (tie?.weight else 0) {
      tie = Tie { stage, at, weight, copies: entry.limit, free: entry.limit }
    }
  }

  if lightest is some(held) { counts[held] = catalog.entries[held].limit }
  tie
}

// The ties come heaviest first. A window of the lightest suits weights of very different sizes, and
// a shuffled one suits the rest.
fn best_fill(ties: [Tie], room: Int, slack: Int, budget: Budget) -> Fill {
  largest = min(max_sums, budget.bytes / bytes_per_sum)
  var best = fill(ties.reversed(), room, Window(room, 0)), work_left = budget.work
  var rng = random.new(0), shuffled = copy ties, sums = 0
  for _ in 0..max_rounds {
    if best.room <= slack or work_left <= 0 { break }

    // A sorted try would only repeat itself once the windows stop growing.
    if sums <= largest {
      sorted = fill(ties, room, Window(room, sums))
      if sorted.is_best { return sorted }
      work_left -= sorted.work
      if sorted.room < best.room { best = sorted }
      sums = max(2 * sums, min_sums)
    }

    rng.shuffle(edit shuffled)
    put_odd_ones_last(edit shuffled)
    mixed = fill_either_way(copy shuffled, room, min(sums, largest))
    work_left -= mixed.work
    if mixed.room < best.room { best = mixed }
  }

  best
}

// A few weights may lack a factor that all the others share, and a window is stuck without them.
fn put_odd_ones_last(edit ties: [Tie]) {
  var factor = 0, end = ties.size
  for at in reverse 0..ties.size {
    if factor != 0 and ties[at].weight % factor == 0 { continue }
    factor = factor.gcd(ties[at].weight)
    end -= 1
    ties.swap(at, end)
  }
}

// If most of the ties are needed, there are fewer sums of those that are left out.
fn fill_either_way(take ties: List<Tie>, room: Int, sums: Int) -> Fill {
  surplus = ties.sum(tie => i128(tie.weight) * tie.copies) - room
  if surplus >= room { return fill(ties, room, Window(room, sums)) }
  var left_out = fill(ties, Int(surplus), Window(Int(surplus), sums, is_at_least: true))
  for edit tie in left_out.ties { tie.chosen = tie.copies - tie.chosen }

  // If too little was left out, it's no use.
  Fill { ..left_out, room: if left_out.room <= 0 { -left_out.room } else { Int.max_value() } }
}

// Chooses copies that come close to `goal`. The last ties go in the window, and the others aim to
// leave it half of what it holds, since that's where its sums are densest.
fn fill(take ties: List<Tie>, goal: Int, take window: Window) -> Fill {
  is_best = open(edit window, edit ties)
  aim = Int(min(window.total / 2, i128(goal)))
  var room = aim + choose_greedily(edit ties, goal - aim)
  for Bundle { owner, copies, weight } in window.closest(room) {
    ties[owner].chosen += copies
    room -= weight
  }

  Fill { work: window.work + work_per_tie * (ties.size + 1), ties, room, is_best }
}

// Goes over twice as many ties each time, and doubles the copies that each has in the window, until
// it's full. Returns true if it never is.
fn open(edit window: Window, edit ties: [Tie]) -> Bool {
  var start = ties.size
  loop {
    start = max(2 * start - ties.size - 4, 0)
    var has_grown = false
    for owner in reverse start..ties.size {
      edit tie = ties[owner]
      copies = min(tie.copies - tie.free, tie.free - 1) + 1
      if copies == 0 or copies * tie.weight > window.goal { continue }
      if not window.add(Bundle { owner, copies, weight: copies * tie.weight }) { return false }
      tie.free -= copies
      has_grown = true
    }

    if not has_grown and start == 0 { return true }
  }
}

// Chooses each free copy that fits, and then swaps some for heavier ones. Returns the room left.
fn choose_greedily(edit ties: [Tie], goal: Int) -> Int {
  var room = goal
  for edit tie in ties { room -= tie.choose(min(tie.free, room / tie.weight)) }
  for early in 0..ties.size {
    late = ties.size - 1 - early
    gain = ties[late].weight - ties[early].weight
    if gain <= 0 { continue }
    copies = min(min(ties[early].chosen, ties[late].free), room / gain)
    room -= ties[early].choose(-copies) + ties[late].choose(copies)
  }

  room
}

// Returns the weight that's added.
fn Tie.choose(edit self, copies: Int) -> Int {
  (@chosen, @free) = (@chosen + copies, @free - copies)
  copies * @weight
}
