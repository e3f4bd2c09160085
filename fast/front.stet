// A sparse row of the dynamic program. A front lists the changes to a selection that no other
// beats in both weight and value, from the lightest to the most valuable.

import ../core/ceiling { Price }
import ./moves { loss_of }
import ./residues { Residues }

// Either number may be negative. `marks` has a bit for each move in any way of making the change.
pub data Change { weight: Int, value: Int, marks: u64 = 0 }

// What a search may use before it leaves the problem to the table. `work` counts changes.
pub data Budget { work: i128, bytes: Size, residues: Size }
pub data GaveUp {}

// Five lists of 24-byte changes are alive at once, each may have room for twice what it holds, and
// half of the budget is kept for the residues.
const bytes_per_change = 5 * 24 * 2 * 2

// Decides which changes could be part of one that fits in `room`, loses no more than `max_loss` and
// falls short of the bound by no more than `max_gap`.
pub data Sieve {
  price: Price,
  capacity: Int,
  room: Int,
  max_loss: Int = 0,
  max_gap: Int = 0,
  residues: Residues? = none,
}

pub inline fn Sieve.admits(self, weight: Int, value: Int) -> Bool {
  loss = loss_of(weight, value, @price)
  gap = loss + (@residues?.least_gap(@room - weight) else 0)
  (weight <= @capacity) & (loss <= @max_loss) & (gap <= @max_gap)
}

pub type Builder {
  pub sieve: Sieve,
  pub readonly budget: Budget,
  pub readonly work_done: Int = 0,
  offered: List<Change> = [],
  spare: List<Change> = [],
}

pub fn Builder.new(take sieve: Sieve, budget: Budget) -> Builder { Builder { sieve, budget } }

pub fn unchanged() -> List<Change> { [Change { weight: 0, value: 0 }] }

// Offers alternatives, any one of which can be added to any change in the front.
pub fn Builder.offer(edit self, edit front: List<Change>, alternatives: [Change]) fails GaveUp {
  before = if alternatives.size > 1 { copy front } else { List<Change>() }
  for at, change in alternatives {
    @build_on(if at == 0 { front[..] } else { before[..] }, change)
    @merge_into(edit front)
  }
}

fn Builder.build_on(edit self, front: [Change], change: Change) {
  @offered.grow_to(front.size, change)
  var kept: Size = 0
  for earlier in front {
    (weight, value) = (earlier.weight + change.weight, earlier.value + change.value)
    @offered[kept] = Change { weight, value, marks: earlier.marks | change.marks }
    kept += Int(@sieve.admits(weight, value))
  }

  @offered.truncate(kept)
}

fn Builder.merge_into(edit self, edit front: List<Change>) fails GaveUp {
  size = front.size + @offered.size
  @work_done += size
  if @work_done > @budget.work or size * bytes_per_change > @budget.bytes { fail GaveUp {} }

  @spare.grow_to(size, front[0])
  kept = merge(front, @offered, edit @spare)
  @spare.truncate(kept)
  swap(edit front, edit @spare)
}

// Writes the front of two fronts' changes, and returns its size.
fn merge(first: [Change], second: [Change], edit merged: [Change]) -> Size {
  var in_first: Size = 0, in_second: Size = 0, kept: Size = 0, best = Int.min_value()
  while in_first < first.size and in_second < second.size {
    (a, b) = (first[in_first], second[in_second])
    var next = a
    if a.weight < b.weight {
      in_first += 1
    } else if a.weight > b.weight {
      next = b
      in_second += 1
    } else {
      if b.value > a.value { next = b }
      if b.value == a.value { next.marks |= b.marks }
      in_first += 1
      in_second += 1
    }

    merged[kept] = next
    kept += Int(next.value > best)
    best = max(best, next.value)
  }

  rest = if in_first < first.size { first[in_first..] } else { second[in_second..] }
  for change in rest {
    merged[kept] = change
    kept += Int(change.value > best)
  }

  kept
}

// A change from each of two fronts. `total.marks` covers every pair that's as good.
pub data Pair { earlier: Change, later: Change, total: Change }

// Returns the most valuable pair that adds no more weight than `room`. A tie goes to the lightest,
// and then to the one that gives the earlier front the most.
pub fn best_pair(earlier: [Change], later: [Change], room: Int) -> Pair? {
  var best: Pair? = none, fitting = later.size
  for a in earlier {
    while fitting > 0 and a.weight + later[fitting - 1].weight > room { fitting -= 1 }
    if fitting == 0 { break }
    b = later[fitting - 1]
    var total = Change {
      weight: a.weight + b.weight,
      value: a.value + b.value,
      marks: a.marks | b.marks,
    }

    if best is some(Pair { total: rival, .. }) {
      if total.value < rival.value { continue }
      if total.value == rival.value and total.weight > rival.weight { continue }
      if total.value == rival.value and total.weight == rival.weight { total.marks |= rival.marks }
    }

    best = Pair { earlier: a, later: b, total }
  }

  best
}
