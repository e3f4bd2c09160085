// Finds a few items among many, testing them a block at a time so that it seldom branches.

const block = 32

// Returns the positions of the items from `low` to `high`.
pub simd fn positions_between(items: [u32], low: u32, high: u32) -> List<Size> {
  claim are_positions(result, items.size)
  claim every at, item in items {
    if low <= item <= high { result.has(at) }
  }

  positions_where(items, item => (low <= item) & (item <= high))
}

pub simd fn nonzero_positions(items: [Int]) -> List<Size> {
  claim are_positions(result, items.size)

  positions_where(items, item => item != 0)
}

inline fn positions_where<T: Plain>(items: [T], passes: fn(T) -> Bool) -> List<Size> {
  claim are_positions(result, items.size)
  claim every at, item in items {
    if passes(item) { result.has(at) }
  }

  var found = List<Size>(), start: Size = 0
  found.reserve(2 * block)
  while start + block <= items.size {
    invariant start <= items.size and are_positions(found, start)
    invariant every at in 0..start {
      if passes(items[at]) { found.has(at) }
    }

    var passed: u32 = 0
    for k in 0..block {
      invariant every j in 0..k {
        if passes(items[start + j]) { has_bit32(passed, j) }
      }

      proof set_bit_if32(passed, k, passes(items[start + k]))
      passed |= if passes(items[start + k]) { u32(1) << k } else { 0 }
    }

    proof zero_has_no_bits()
    while passed != 0 {
      invariant are_positions(found, start + passed.trailing_zeros())
      invariant every at in 0..start + block {
        if passes(items[at]) { found.has(at) or has_bit32(passed, at - start) }
      }

      proof clears_lowest_bit(passed)
      found.push(start + passed.trailing_zeros())
      passed &= passed - 1
    }

    start += block
  }

  for at in start..items.size {
    invariant are_positions(found, at)
    invariant every earlier in 0..at {
      if passes(items[earlier]) { found.has(earlier) }
    }

    if passes(items[at]) { found.push(at) }
  }

  found
}

// Whether they're in order, with no repeats, and are all before `end`.
pub spec fn are_positions(found: [Size], end: Int) -> Bool {
  every b in 0..found.size {
    found[b] < end and every a in 0..b { found[a] < found[b] }
  }
}

proof fn clears_lowest_bit(word: u32) {
  require word != 0

  spec rest = word & (word -% 1)
  claim word.trailing_zeros() < rest.trailing_zeros() <= 32 by bits
  claim every k in 0..32 {
    if has_bit32(word, k) { k == word.trailing_zeros() or has_bit32(rest, k) }
  } by bits
}
