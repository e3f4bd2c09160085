// The inner loops. A row holds the best score that's known for each cost. Offering something raises
// each cell that it can improve, from the cell that's its cost further down.

import ./entries { Amount, Positive }

// Offers something that can be taken once.
pub simd fn offer(edit row: [Int], cost: Amount, gain: Int) {
  // Going downward, no cell is read after it has been raised.
  for at in reverse cost..row.size { row[at] = max(row[at], row[at - cost] + gain) }
}

// Offers one of several alternatives. `before` is the row as it was before the first of them, so
// that none builds on another.
pub fn offer_instead(edit row: [Int], before: [Int], cost: Amount, gain: Int) {
  require before.size == row.size

  if cost < row.size { raise(edit row[cost..], before[..before.size - cost], gain) }
}

// Offers something that can be taken up to `limit` times, in a time that doesn't depend on the
// limit. No cell of the row may be negative. `spare` is scratch space.
//
// This is van Herk's sliding maximum. The row is cut into blocks as long as the cost of all the
// copies, so the best way to reach a cell starts either in its own block or in the one before.
pub fn offer_many(
  edit row: [Int],
  edit spare: [Int],
  cost: Positive,
  gain: Amount,
  limit: Positive,
) {
  require spare.size == row.size

  spare.copy_from(row)
  span = cost * limit
  var start: Size = 0
  while start < row.size {
    size = min(span, row.size - start)
    add_copies(edit row[start..start + size], cost, gain)
    if start > 0 {
      // This cell is reached from the block before by taking every copy, and giving some back.
      give_copies_back(edit spare[start - span..start], cost, gain)
      raise(edit row[start..start + size], spare[start - span..start - span + size], gain * limit)
    }

    start += size
  }
}

// Raises each cell from those that are any multiple of `cost` below it.
fn add_copies(edit block: [Int], cost: Positive, gain: Amount) {
  for at in cost..block.size { block[at] = max(block[at], block[at - cost] + gain) }
}

// Raises each cell from those that are any multiple of `cost` above it, less that many gains.
fn give_copies_back(edit block: [Int], cost: Positive, gain: Amount) {
  for at in reverse cost..block.size { block[at - cost] = max(block[at - cost], block[at] - gain) }
}

simd fn raise(edit cells: [Int], sources: [Int], gain: Int) {
  require sources.size == cells.size

  for at in 0..cells.size { cells[at] = max(cells[at], sources[at] + gain) }
}
