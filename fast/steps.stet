// Finds the greedy selection and its bound, as core/greedy.stet and core/ceiling.stet do, but sorts
// only the few steps whose order matters.
//
// Each entry has at most one step, which is named by the entry's position. A loose entry's step is
// one more copy, and in a group it's the move to that entry along the group's upper convex hull.

import ../core/ceiling { Price }
import ../core/entries { Amount }
import ./catalog { Catalog, Entry, Span }
import ./scan { positions_between }

// A grade is a step's density, as the bits of an F32, which sort as the number does. Rounding moves
// a grade by a few at most, so two that are further apart than this are in their true order.
const blur = 32

// The grade of an entry that's under its group's hull, and so has no step.
const no_step = 0

// Up to this many steps are quicker to sort than to put in buckets.
const few_steps = 8

// Up to this many buckets stay in the processor's fastest cache.
const max_buckets = 1024

pub type Steps {
  catalog: read Catalog,
  grades: List<u32>,
  // What each step adds for one copy.
  weights: List<Amount>,
  // For each entry after the loose ones, the slot in `Packing.counts` that its step empties.
  replaces: List<Size>,
}

// `counts` has a slot for each entry, and then one for each group, which is 1 if it gets nothing.
pub data Packing { counts: List<Int>, room: Int, value: i128 }

// What the densest steps add up to, up to the first that doesn't wholly fit. `price` is that one's
// density, or zero if they all fit.
pub data Prefix { packing: Packing, price: Price }

// What the entries would be worth if they could be cut.
pub fn Prefix.bound(self) -> i128 {
  @packing.value + i128(@packing.room) * @price.value / @price.per_weight
}

data Gain { weight: Int, value: Int }

fn Gain.is_denser(self, other: Gain) -> Bool {
  i128(@value) * other.weight > i128(other.value) * @weight
}

fn Gain.grade(self) -> u32 { (F32(@value) / F32(@weight)).bits() }

// What's gained by taking an entry in place of what's in another slot.
inline fn gain_over(entries: [Entry], at: Size, slot: Size) -> Gain {
  Entry { weight, value, .. } = entries[at]
  lighter = entries.get(slot) else return Gain { weight, value }
  Gain { weight: weight - lighter.weight, value: value - lighter.value }
}

pub fn Steps.new(catalog: read Catalog) -> Steps {
  Catalog { entries, loose_count, .. } = catalog
  var steps = Steps {
    catalog,
    grades: List.filled(entries.size, u32(no_step)),
    weights: List.filled(entries.size, Amount(0)),
    replaces: List.filled_by(
      entries.size - loose_count,
      offset => Size(max(loose_count + offset - 1, 0)),
    ),
  }

  for at, Entry { weight, value, .. } in entries[..loose_count] {
    steps.grades[at] = Gain { weight, value }.grade()
    steps.weights[at] = weight
  }

  for rank, Span { start, end } in catalog.groups {
    steps.replaces[start - loose_count] = entries.size + rank
    if not climb_ladder(
      entries[start..end],
      edit steps.grades[start..end],
      edit steps.weights[start..end],
    ) {
      steps.climb_hull(Span { start, end }, entries.size + rank)
    }
  }

  steps
}

// Steps from each member of a group to the next. Returns true only if they're all on its hull.
inline fn climb_ladder(members: [Entry], edit grades: [u32], edit weights: [Amount]) -> Bool {
  require grades.size == members.size, weights.size == members.size

  var held_weight: Amount = 0, held_value: Amount = 0, ceiling = Int.max_value()
  for at, Entry { weight, value, .. } in members {
    grade = Gain { weight: weight - held_weight, value: value - held_value }.grade()
    if value <= held_value or grade >= ceiling { return false }
    (grades[at], weights[at]) = (grade, weight - held_weight)
    (held_weight, held_value, ceiling) = (weight, value, Int(grade) - blur)
  }

  true
}

fn Steps.climb_hull(edit self, group: Span, empty_slot: Size) {
  Catalog { entries, loose_count, .. } = @catalog
  @grades[group.start..group.end].fill(no_step)
  var top = empty_slot
  for at in group.start..group.end {
    var gain = gain_over(entries, at, top)
    if gain.value <= 0 { continue }
    while top != empty_slot and gain.is_denser(@gain(top)) {
      @grades[top] = no_step
      top = @replaces[top - loose_count]
      gain = gain_over(entries, at, top)
    }

    (@grades[at], @weights[at]) = (gain.grade(), gain.weight)
    @replaces[at - loose_count] = top
    top = at
  }
}

inline fn Steps.gain(self, at: Size) -> Gain {
  Catalog { entries, loose_count, .. } = @catalog
  gain_over(entries, at, if at < loose_count { entries.size } else { @replaces[at - loose_count] })
}

// The denser step comes first, and a tie goes to the earlier.
inline fn Steps.is_before(self, a: Size, b: Size) -> Bool {
  lead = Int(@grades[a]) - Int(@grades[b])
  if lead.abs() > blur { return lead > 0 }
  if a < b { not @gain(b).is_denser(@gain(a)) } else { @gain(a).is_denser(@gain(b)) }
}

pub fn Steps.prefix_within(self, capacity: Amount) -> Prefix {
  entries = @catalog.entries
  (low, high) = @marginal_grades(capacity)
  var packing = @packing_above(high, capacity), close = positions_between(@grades, low, high)
  close.sort_with((a, b) => @is_before(a, b))
  for at in close {
    // Grades are blurred, so a group may already be past this step.
    if @copies_left(packing, at) == 0 { continue }
    Gain { weight, value } = @gain(at)
    if weight * entries[at].limit > packing.room {
      return Prefix { packing, price: Price { value, per_weight: weight } }
    }

    @take_step(edit packing, at, entries[at].limit)
  }

  Prefix { packing, price: Price { value: 0, per_weight: 1 } }
}

// Takes every step whose grade is above `high`, and those that lead up to it.
fn Steps.packing_above(self, high: u32, capacity: Amount) -> Packing {
  Catalog { entries, loose_count, groups, .. } = @catalog
  var counts = List.filled(entries.size + groups.size, 0), room: Int = capacity, value = i128(0)
  for at in positions_between(@grades[..loose_count], high + 1, u32.max_value()) {
    entry = entries[at]
    counts[at] = entry.limit
    room -= entry.limit * entry.weight
    value += entry.limit * entry.value
  }

  for rank, Span { start, end } in groups {
    var slot = entries.size + rank
    for offset, grade in @grades[start..end] {
      slot = if grade > high { start + offset } else { slot }
    }

    counts[slot] = 1
    if entries.get(slot) is some(entry) {
      room -= entry.weight
      value += entry.value
    }
  }

  Packing { counts, room, value }
}

// Returns a range of grades. The steps above it are denser than the first that doesn't wholly fit,
// and those below it are less dense. It's found by adding up the weight in each bucket of grades.
fn Steps.marginal_grades(self, capacity: Amount) -> (u32, u32) {
  (lowest, highest) = range_of(@grades) else return (1, 0)
  if @grades.size <= few_steps { return (lowest, highest) }
  shift = (Int(highest - lowest) / min(@grades.size / 2 + 1, max_buckets)).bit_width()
  var weights = List.filled((Int(highest - lowest) >> shift) + 1, i128(0))
  Catalog { entries, loose_count, .. } = @catalog
  for at, entry in entries[..loose_count] {
    weights[Int(@grades[at] - lowest) >> shift] += i128(entry.weight) * entry.limit
  }

  for at in loose_count..entries.size {
    if @grades[at] != no_step { weights[Int(@grades[at] - lowest) >> shift] += @weights[at] }
  }

  var total = i128(0)
  for bucket, weight in reverse weights {
    total += weight
    if total > capacity {
      return (
        u32(lowest + (bucket << shift) - blur),
        u32(min(lowest + ((bucket + 1) << shift) + blur, Int(highest))),
      )
    }
  }

  (1, 0)
}

// Returns the lowest and highest grades of any step.
simd fn range_of(grades: [u32]) -> (u32, u32)? {
  var lowest = u32.max_value(), highest = u32(no_step)
  for grade in grades {
    lowest = min(lowest, if grade == no_step { u32.max_value() } else { grade })
    highest = max(highest, grade)
  }

  if highest == no_step { none } else { (lowest, highest) }
}

inline fn Steps.take_step(self, edit packing: Packing, at: Size, copies: Int) {
  gain = @gain(at)
  packing.counts[at] += copies
  packing.room -= copies * gain.weight
  packing.value += copies * gain.value
  if at >= @catalog.loose_count {
    packing.counts[@replaces[at - @catalog.loose_count]] -= copies
  }
}

// Adds up an allowed count of each entry.
pub fn Steps.packing_of(self, take counts: List<Int>) -> Packing {
  var room = @catalog.capacity, value = 0
  for at, entry in @catalog.entries {
    room -= counts[at] * entry.weight
    value += counts[at] * entry.value
  }

  for group in @catalog.groups { counts.push(1 - counts[group.start..group.end].sum()) }
  Packing { counts, room, value }
}

// Returns the greedy selection.
pub fn Steps.greedy(self, take prefix: Prefix) -> Packing {
  @fill_between(edit prefix.packing, no_step + 1, grade_of(prefix.price) + blur)
  take prefix.packing
}

// Returns the greedy selection if that meets the bound, and otherwise some allowed selection. It
// leaves out the steps that are a whole unit less dense than the price, as one of those loses too
// much.
pub fn Steps.hasty(self, take prefix: Prefix) -> Packing {
  Price { value, per_weight } = prefix.price
  lowest = if value > per_weight {
    grade_of(Price { value: value - per_weight, per_weight }) - blur
  } else {
    no_step + 1
  }

  @fill_between(edit prefix.packing, lowest, grade_of(prefix.price) + blur)
  take prefix.packing
}

fn grade_of(price: Price) -> u32 {
  Gain { weight: price.per_weight, value: price.value }.grade()
}

// Adds each step that there's still room for, the densest first.
pub fn Steps.fill(self, edit packing: Packing) {
  @fill_between(edit packing, no_step + 1, u32.max_value())
}

fn Steps.fill_between(self, edit packing: Packing, low: u32, high: u32) {
  var open = @open_steps(packing, low, high)

  // Each step that's taken usually leaves too little room for most of the others. If that hasn't
  // happened in about the time of a sort, the rest are sorted.
  for _ in 0..open.size.bit_width() {
    if open.is_empty() { return }
    var first: Size = 0
    for place in 1..open.size {
      if @is_before(open[place], open[first]) { first = place }
    }

    @take_what_fits(edit packing, open.swap_remove(first))
    @keep_fitting(edit open, packing.room)
  }

  open.sort_with((a, b) => @is_before(a, b))
  for at in open { @take_what_fits(edit packing, at) }
}

// Returns the steps that fit and haven't been taken, if their group can still reach them.
fn Steps.open_steps(self, packing: Packing, low: u32, high: u32) -> List<Size> {
  Catalog { entries, loose_count, .. } = @catalog
  var open = positions_between(@grades, low, high), latest = -1
  @keep_fitting(edit open, packing.room)
  open.retain(at => {
    if at < loose_count { return packing.counts[at] < entries[at].limit }
    slot = @replaces[at - loose_count]
    if packing.counts[slot] == 1 or slot == latest { latest = at }
    latest == at
  })

  open
}

fn Steps.keep_fitting(self, edit steps: List<Size>, room: Int) {
  var kept: Size = 0
  for place in 0..steps.size {
    at = steps[place]
    steps[kept] = at
    kept += Int(@weights[at] <= room)
  }

  steps.truncate(kept)
}

// A group's step can only be taken while the group holds what it replaces.
fn Steps.copies_left(self, packing: Packing, at: Size) -> Int {
  Catalog { entries, loose_count, .. } = @catalog
  if at < loose_count { return entries[at].limit - packing.counts[at] }
  packing.counts[@replaces[at - loose_count]]
}

fn Steps.take_what_fits(self, edit packing: Packing, at: Size) {
  (left, weight) = (@copies_left(packing, at), @weights[at])
  @take_step(edit packing, at, if weight == 0 { left } else { min(left, packing.room / weight) })
}
