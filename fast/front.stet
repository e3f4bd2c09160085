// A sparse row of the dynamic program. A front lists the changes to a selection that no other
// beats in both weight and value, from the lightest to the most valuable.

import ../core/ceiling { Price }
import ./budget { Budget, GaveUp }
import ./moves { exact_loss, loss_of }
import ./residues { Residues }

// Either number may be negative. `marks` has a bit for each move in any way of making the change.
pub data Change { weight: Int, value: Int, marks: u64 = 0 }

// Five lists of 24-byte changes are alive at once, each may have room for twice what it holds, and
// half of the budget is kept for the residues and the bundles.
const bytes_per_change = 5 * 24 * 2 * 2

// Decides which changes could be part of one that fits in `room`, loses no more than `max_loss` and
// falls short of the bound by no more than `max_gap`.
pub data Sieve {
  price: Price,
  capacity: Int,
  room: Int,
  max_loss: Int = 0,
  max_gap: Int = 0,
  residues: Residues? = none,
}

pub inline fn Sieve.admits(self, weight: Int, value: Int) -> Bool {
  claim result == @lets_through(weight, value)

  loss = loss_of(weight, value, @price)
  gap = loss + (@residues?.least_gap(@room - weight) else 0)
  (weight <= @capacity) & (loss <= @max_loss) & (gap <= @max_gap)
}

pub type Builder {
  pub sieve: Sieve,
  pub readonly budget: Budget,
  pub readonly work_done: Int = 0,
  offered: List<Change> = [],
  spare: List<Change> = [],
}

pub fn Builder.new(take sieve: Sieve, budget: Budget) -> Builder { Builder { sieve, budget } }

pub fn Builder.work_left(self) -> i128 { @budget.work - @work_done }

// Lets it do this much more work, whatever it had left.
pub fn Builder.allow_work(edit self, work: i128) { @budget.work = @work_done + work }

pub fn unchanged() -> List<Change> { [Change { weight: 0, value: 0 }] }

// Offers alternatives, any one of which can be added to any change in the front.
pub fn Builder.offer(edit self, edit front: List<Change>, alternatives: [Change]) fails GaveUp {
  proved require is_front(front)
  claim if succeeds { is_front(front) and covers(front, old front) }
  claim if succeeds {
    every change in alternatives { covers_with(front, old front, change, @sieve) }
  }

  before = if alternatives.size > 1 { copy front } else { List<Change>() }
  for at, change in alternatives {
    invariant is_front(front) and covers(front, old front) and (at > 0 or front == old front)
    invariant every done in 0..at { covers_with(front, old front, alternatives[done], @sieve) }

    @build_on(if at == 0 { front[..] } else { before[..] }, change)
    @merge_into(edit front)
  }
}

fn Builder.build_on(edit self, front: [Change], change: Change) {
  proved require is_front(front)
  claim is_front(@offered) and covers_with(@offered, front, change, @sieve)

  @offered.grow_to(front.size, change)
  var kept: Size = 0
  for at, earlier in front {
    // Each change so far has been built on, unless the sieve stopped it.
    invariant covers_with(@offered[..kept], front[..at], change, @sieve)
    invariant every i in 0..kept {
      at > 0
        and @offered[i].weight <= front[at - 1].weight + change.weight
        and @offered[i].value <= front[at - 1].value + change.value
    }

    (weight, value) = (earlier.weight + change.weight, earlier.value + change.value)
    @offered[kept] = Change { weight, value, marks: earlier.marks | change.marks }
    kept += Int(@sieve.admits(weight, value))
  }

  @offered.truncate(kept)
}

fn Builder.merge_into(edit self, edit front: List<Change>) fails GaveUp {
  proved require is_front(front) and is_front(@offered)
  claim if succeeds {
    is_front(front) and covers(front, old front) and covers(front, @offered)
  }

  size = front.size + @offered.size
  @work_done += size
  if @work_done > @budget.work or size * bytes_per_change > @budget.bytes { fail GaveUp {} }

  @spare.grow_to(size, front[0])
  kept = merge(front, @offered, edit @spare)
  @spare.truncate(kept)
  swap(edit front, edit @spare)
}

// Writes the front of two fronts' changes, and returns its size.
fn merge(first: [Change], second: [Change], edit merged: [Change]) -> Size {
  proved require is_front(first) and is_front(second)
  claim result <= merged.size and is_front(merged[..result])
  claim covers(merged[..result], first) and covers(merged[..result], second)

  var in_first: Size = 0, in_second: Size = 0, kept: Size = 0
  var best = min(first.first()?.value else 0, second.first()?.value else 0) - 1
  while in_first < first.size and in_second < second.size {
    invariant is_front(merged[..kept]) and (kept == 0 or merged[kept - 1].value == best)
    invariant can_follow(merged[..kept], best, first[in_first..])
    invariant can_follow(merged[..kept], best, second[in_second..])
    invariant covers(merged[..kept], first[..in_first])
      and covers(merged[..kept], second[..in_second])

    (a, b) = (first[in_first], second[in_second])
    var next = a
    if a.weight < b.weight {
      in_first += 1
    } else if a.weight > b.weight {
      next = b
      in_second += 1
    } else {
      if b.value > a.value { next = b }
      if b.value == a.value { next.marks |= b.marks }
      in_first += 1
      in_second += 1
    }

    merged[kept] = next
    kept += Int(next.value > best)
    best = max(best, next.value)
  }

  rest = if in_first < first.size { first[in_first..] } else { second[in_second..] }
  spec settled = merged[..kept]
  for at, change in rest {
    invariant settled.size <= kept <= merged.size and merged[..settled.size] == settled
    invariant every i in settled.size..kept {
      at > 0 and merged[i].weight <= rest[at - 1].weight and merged[i].value <= rest[at - 1].value
    }

    merged[kept] = change
    kept += Int(change.value > best)
  }

  kept
}

// A change from each of two fronts. `total.marks` covers every pair that's as good.
pub data Pair { earlier: Change, later: Change, total: Change }

// Returns the most valuable pair that adds no more weight than `room`. A tie goes to the lightest,
// and then to the one that gives the earlier front the most.
pub fn best_pair(earlier: [Change], later: [Change], room: Int) -> Pair? {
  proved require is_front(earlier) and is_front(later)
  claim every a in earlier {
    every b in later {
      if a.weight + b.weight <= room { is_worth(result, a.value + b.value) }
    }
  }

  var best: Pair? = none, fitting = later.size
  for at, a in earlier {
    invariant every i in at..earlier.size {
      every j in fitting..later.size { earlier[i].weight + later[j].weight > room }
    }

    // No pair with a change that's been passed is better than `best`.
    invariant every i in 0..at {
      every b in later {
        if earlier[i].weight + b.weight <= room { is_worth(best, earlier[i].value + b.value) }
      }
    }

    while fitting > 0 and a.weight + later[fitting - 1].weight > room { fitting -= 1 }

    if fitting == 0 { break }
    b = later[fitting - 1]
    var total = Change {
      weight: a.weight + b.weight,
      value: a.value + b.value,
      marks: a.marks | b.marks,
    }

    if best?.total is some(so_far) {
      if total.value < so_far.value { continue }
      if total.value == so_far.value and total.weight > so_far.weight { continue }
      if total.value == so_far.value and total.weight == so_far.weight {
        total.marks |= so_far.marks
      }
    }

    best = Pair { earlier: a, later: b, total }
  }

  best
}

pub spec fn Sieve.lets_through(self, weight: Int, value: Int) -> Bool {
  opaque
  loss = exact_loss(weight, value, @price)
  gap = loss + if @residues is some(residues) { residues.gap_for(@room - weight) } else { 0 }
  weight <= @capacity and loss <= @max_loss and gap <= @max_gap
}

pub spec fn is_front(changes: [Change]) -> Bool {
  every b in 0..changes.size {
    every a in 0..b {
      changes[a].weight <= changes[b].weight and changes[a].value <= changes[b].value
    }
  }
}

// Whether some change in the front is as light and as valuable as this.
pub spec fn matches(front: [Change], weight: Int, value: Int) -> Bool {
  any change in front { change.weight <= weight and change.value >= value }
}

pub spec fn covers(front: [Change], others: [Change]) -> Bool {
  every other in others { matches(front, other.weight, other.value) }
}

// Whether the front matches each of the others with a change added, if the sieve lets that through.
pub spec fn covers_with(front: [Change], others: [Change], change: Change, sieve: Sieve) -> Bool {
  every other in others {
    (weight, value) = (other.weight + change.weight, other.value + change.value)
    if sieve.lets_through(weight, value) { matches(front, weight, value) }
  }
}

pub spec fn is_worth(pair: Pair?, value: Int) -> Bool {
  pair is some(found) and found.total.value >= value
}

// The changes that are left are no lighter than those that have been merged. Until there's one of
// those, they're all worth more than `best`.
spec fn can_follow(merged: [Change], best: Int, left: [Change]) -> Bool {
  every change in left {
    if merged.last() is some(last) { last.weight <= change.weight } else { best < change.value }
  }
}
