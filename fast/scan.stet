// Finds a few items among many, testing them a block at a time so that it seldom branches.

const block = 32

// Returns the positions of the items from `low` to `high`.
pub simd fn positions_between(items: [u32], low: u32, high: u32) -> List<Size> {
  claim are_positions(result, items.size)
  claim every at, item in items {
    if low <= item <= high { result.has(at) }
  }

  positions_where(items, item => (low <= item) & (item <= high))
}

pub simd fn nonzero_positions(items: [Int]) -> List<Size> {
  claim are_positions(result, items.size)

  positions_where(items, item => item != 0)
}

inline fn positions_where<T: Plain>(items: [T], passes: fn(T) -> Bool) -> List<Size> {
  claim are_positions(result, items.size)
  claim every at, item in items {
    if passes(item) { result.has(at) }
  }

  var found = List<Size>(), start: Size = 0
  found.reserve(2 * block)
  while start + block <= items.size {
    var passed: u32 = 0
    for k in 0..block {
      passed |= if passes(items[start + k]) { u32(1) << k } else { 0 }
    }

    while passed != 0 {
      invariant are_positions(found, start + passed.trailing_zeros())
      invariant every at in 0..start + block {
        if passes(items[at]) { found.has(at) or has_bit32(passed, at - start) }
      }

      found.push(start + passed.trailing_zeros())
      passed &= passed - 1
    }

    start += block
  }

  for at in start..items.size {
    if passes(items[at]) { found.push(at) }
  }

  found
}

// Whether they're in order, with no repeats, and are all before `end`.
pub spec fn are_positions(found: [Size], end: Int) -> Bool {
  every b in 0..found.size {
    found[b] < end and every a in 0..b { found[a] < found[b] }
  }
}
