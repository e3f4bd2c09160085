// Finds the greedy selection and its bound, as core/greedy.stet and core/ceiling.stet do, but sorts
// only the few steps whose order matters.
//
// Each entry has at most one step, which is named by the entry's position. A loose entry's step is
// one more copy, and in a group it's the move to that entry along the group's upper convex hull.

import ../core/ceiling { Price }
import ../core/entries { Amount }
import ./catalog { Catalog, Entry, Span }

// A grade is a step's density, as the bits of an F32, which sort as the number does. Rounding moves
// a grade by a few at most, so two that are further apart than this are in their true order.
const blur = 32

// The grade of an entry that's under its group's hull, and so has no step.
const no_step = 0

// Up to this many buckets stay in the processor's fastest cache.
const max_buckets = 1024

pub type Steps {
  catalog: read Catalog,
  grades: List<u32>,
  // For each entry after the loose ones, the slot in `Packing.counts` that its step empties.
  replaces: List<Size>,
}

// `counts` has a slot for each entry, and then one for each group, which is 1 if it gets nothing.
pub data Packing { counts: List<Int>, room: Int, value: i128 }

// What the densest steps add up to, up to the first that doesn't wholly fit. `price` is that one's
// density, or zero if they all fit.
pub data Prefix { packing: Packing, price: Price }

// What the entries would be worth if they could be cut.
pub fn Prefix.bound(self) -> i128 {
  @packing.value + i128(@packing.room) * @price.value / @price.per_weight
}

data Gain { weight: Int, value: Int }

fn Gain.is_denser(self, other: Gain) -> Bool {
  i128(@value) * other.weight > i128(other.value) * @weight
}

fn Gain.grade(self) -> u32 { (F32(@value) / F32(@weight)).bits() }

// What's gained by taking an entry in place of what's in another slot.
inline fn gain_over(entries: [Entry], at: Size, slot: Size) -> Gain {
  Entry { weight, value, .. } = entries[at]
  lighter = entries.get(slot) else return Gain { weight, value }
  Gain { weight: weight - lighter.weight, value: value - lighter.value }
}

pub fn Steps.new(catalog: read Catalog) -> Steps {
  Catalog { entries, loose_count, .. } = catalog
  var steps = Steps {
    catalog,
    grades: List.filled(entries.size, u32(no_step)),
    replaces: List.filled(entries.size - loose_count, Size(entries.size)),
  }

  for at, Entry { weight, value, .. } in entries[..loose_count] {
    steps.grades[at] = Gain { weight, value }.grade()
  }

  for rank, group in catalog.groups { steps.climb_hull(group, entries.size + rank) }
  steps
}

inline fn Steps.climb_hull(edit self, group: Span, empty_slot: Size) {
  Catalog { entries, loose_count, .. } = @catalog
  var top = empty_slot
  for at in group.start..group.end {
    var gain = gain_over(entries, at, top)
    if gain.value <= 0 { continue }
    while top != empty_slot and gain.is_denser(@gain(top)) {
      @grades[top] = no_step
      top = @replaces[top - loose_count]
      gain = gain_over(entries, at, top)
    }

    @grades[at] = gain.grade()
    @replaces[at - loose_count] = top
    top = at
  }
}

inline fn Steps.gain(self, at: Size) -> Gain {
  Catalog { entries, loose_count, .. } = @catalog
  gain_over(entries, at, if at < loose_count { entries.size } else { @replaces[at - loose_count] })
}

// The denser step comes first, and a tie goes to the earlier.
inline fn Steps.is_before(self, a: Size, b: Size) -> Bool {
  lead = Int(@grades[a]) - Int(@grades[b])
  if lead.abs() > blur { return lead > 0 }
  if a < b { not @gain(b).is_denser(@gain(a)) } else { @gain(a).is_denser(@gain(b)) }
}

pub fn Steps.prefix_within(self, capacity: Amount) -> Prefix {
  Catalog { entries, groups, .. } = @catalog
  (low, high) = @marginal_grades(capacity)
  var packing = Packing {
    counts: List.filled(entries.size + groups.size, 0),
    room: capacity,
    value: 0,
  }

  packing.counts[entries.size..].fill(1)

  var close = List<Size>()
  for at, grade in @grades {
    if grade < low { continue }
    if grade > high { @take_step(edit packing, at, entries[at].limit) } else { close.push(at) }
  }

  close.sort_with((a, b) => @is_before(a, b))
  for at in close {
    Gain { weight, value } = @gain(at)
    if weight * entries[at].limit > packing.room {
      return Prefix { packing, price: Price { value, per_weight: weight } }
    }

    @take_step(edit packing, at, entries[at].limit)
  }

  Prefix { packing, price: Price { value: 0, per_weight: 1 } }
}

// Returns a range of grades. The steps above it are denser than the first that doesn't wholly fit,
// and those below it are less dense. It's found by adding up the weight in each bucket of grades.
fn Steps.marginal_grades(self, capacity: Amount) -> (Int, Int) {
  (lowest, highest) = range_of(@grades) else return (1, 0)
  shift = (Int(highest - lowest) / min(@grades.size / 2 + 1, max_buckets)).bit_width()
  var weights = List.filled((Int(highest - lowest) >> shift) + 1, i128(0))
  for at, grade in @grades {
    if grade != no_step {
      weights[Int(grade - lowest) >> shift] += @gain(at).weight * @catalog.entries[at].limit
    }
  }

  var total = i128(0)
  for bucket, weight in reverse weights {
    total += weight
    if total > capacity {
      return (lowest + (bucket << shift) - blur, lowest + ((bucket + 1) << shift) + blur)
    }
  }

  (1, 0)
}

// Returns the lowest and highest grades of any step.
simd fn range_of(grades: [u32]) -> (u32, u32)? {
  var lowest = u32.max_value(), highest = u32(no_step)
  for grade in grades {
    lowest = min(lowest, if grade == no_step { u32.max_value() } else { grade })
    highest = max(highest, grade)
  }

  if highest == no_step { none } else { (lowest, highest) }
}

// A group's slots come out right whatever order its steps are taken in.
inline fn Steps.take_step(self, edit packing: Packing, at: Size, copies: Int) {
  gain = @gain(at)
  packing.counts[at] += copies
  packing.room -= copies * gain.weight
  packing.value += copies * gain.value
  if at >= @catalog.loose_count {
    packing.counts[@replaces[at - @catalog.loose_count]] -= copies
  }
}

// Adds up an allowed count of each entry.
pub fn Steps.packing_of(self, take counts: List<Int>) -> Packing {
  var room = @catalog.capacity, value = 0
  for at, entry in @catalog.entries {
    room -= counts[at] * entry.weight
    value += counts[at] * entry.value
  }

  for group in @catalog.groups { counts.push(1 - counts[group.start..group.end].sum()) }
  Packing { counts, room, value }
}

// Adds each step that there's still room for, the densest first.
pub fn Steps.fill(self, edit packing: Packing) {
  var open = @open_steps(packing)

  // Each step that's taken usually leaves too little room for most of the others. If that hasn't
  // happened in about the time of a sort, the rest are sorted.
  for _ in 0..open.size.bit_width() {
    if open.is_empty() { return }
    var first: Size = 0
    for place in 1..open.size {
      if @is_before(open[place], open[first]) { first = place }
    }

    @take_what_fits(edit packing, open.remove(first))
    open.retain(at => @gain(at).weight <= packing.room)
  }

  open.sort_with((a, b) => @is_before(a, b))
  for at in open { @take_what_fits(edit packing, at) }
}

// Returns the steps that fit and haven't been taken, if their group can still reach them.
fn Steps.open_steps(self, packing: Packing) -> List<Size> {
  Catalog { entries, loose_count, .. } = @catalog
  var open = List<Size>()
  for at, entry in entries[..loose_count] {
    if (entry.weight <= packing.room) & (packing.counts[at] < entry.limit) { open.push(at) }
  }

  for offset, slot in @replaces {
    at = loose_count + offset
    is_next = packing.counts[slot] == 1 or open.last() == some(slot)
    if is_next and @grades[at] != no_step and @gain(at).weight <= packing.room { open.push(at) }
  }

  open
}

fn Steps.take_what_fits(self, edit packing: Packing, at: Size) {
  Catalog { entries, loose_count, .. } = @catalog
  left = if at < loose_count {
    entries[at].limit - packing.counts[at]
  } else {
    packing.counts[@replaces[at - loose_count]]
  }

  weight = @gain(at).weight
  @take_step(edit packing, at, if weight == 0 { left } else { min(left, packing.room / weight) })
}
