// The inner loops. A row holds the best score that's known for each cost. Offering something raises
// each cell that it can improve, from the cell that's its cost further down.

import ./entries { Amount }

// Offers something that can be taken once.
pub simd fn offer(edit row: [Int], cost: Amount, gain: Int) {
  // Going downward, no cell is read after it has been raised.
  for at in reverse cost..row.size { row[at] = max(row[at], row[at - cost] + gain) }
}
