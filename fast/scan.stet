// Finds a few items among many, testing them a block at a time so that it seldom branches.

const block = 32

// Returns the positions of the items from `low` to `high`.
pub simd fn positions_between(items: [u32], low: u32, high: u32) -> List<Size> {
  positions_where(items, item => (low <= item) & (item <= high))
}

pub simd fn nonzero_positions(items: [Int]) -> List<Size> {
  positions_where(items, item => item != 0)
}

inline fn positions_where<T: Plain>(items: [T], passes: fn(T) -> Bool) -> List<Size> {
  var found = List<Size>(), start: Size = 0
  found.reserve(2 * block)
  while start + block <= items.size {
    var passed: u32 = 0
    for k in 0..block {
      passed |= if passes(items[start + k]) { u32(1) << k } else { 0 }
    }

    while passed != 0 {
      found.push(start + passed.trailing_zeros())
      passed &= passed - 1
    }

    start += block
  }

  for at in start..items.size {
    if passes(items[at]) { found.push(at) }
  }

  found
}
