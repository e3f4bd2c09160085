// Why the sliding maximum misses no count of copies.
part of rows

// Whether a cell at `at` is as high as any count of copies could raise it from `before`.
spec fn has_copies(cell: Int, before: [Int], at: Int, cost: Int, gain: Int, limit: Int) -> Bool {
  opaque
  every count in 0..=limit {
    if 0 <= at - count * cost < before.size { cell >= before[at - count * cost] + count * gain }
  }
}

spec fn climbs(block: [Int], before: [Int], cost: Int, gain: Int) -> Bool {
  builds_on(block, before, 0, 0) and builds_on(block, block, cost, gain)
}

spec fn descends(block: [Int], before: [Int], cost: Int, gain: Int) -> Bool {
  builds_on(block, before, 0, 0)
    and cost >= 0
    and every at in cost..block.size { block[at - cost] >= block[at] - gain }
}

proof fn climbs_many(block: [Int], before: [Int], cost: Int, gain: Int, at: Int, count: Int) {
  require climbs(block, before, cost, gain), count >= 0, 0 <= at - count * cost <= at < block.size
  decreases count
  claim block[at] >= before[at - count * cost] + count * gain

  if count > 0 { climbs_many(block, before, cost, gain, at - cost, count - 1) }
}

proof fn descends_many(block: [Int], before: [Int], cost: Int, gain: Int, at: Int, count: Int) {
  require descends(block, before, cost, gain), count >= 0, 0 <= at <= at + count * cost < block.size
  decreases count
  claim block[at] >= before[at + count * cost] - count * gain

  if count > 0 {
    descends_many(block, before, cost, gain, at + cost, count - 1)
  }
}

// `added` is the cell's own block after `add_copies`, and `given` is the one before it after
// `give_copies_back`.
proof fn block_has_copies(
  cell: Int,
  before: [Int],
  added: [Int],
  given: [Int],
  start: Int,
  at: Int,
  cost: Int,
  gain: Int,
  limit: Int,
) {
  spec span = cost * limit

  require cost >= 1, limit >= 1, start == 0 or start >= span, 0 <= start <= at < start + added.size
  require start + added.size <= before.size, added.size <= span
  require climbs(added, before[start..start + added.size], cost, gain), cell >= added[at - start]
  require if start > 0 {
    descends(given, before[start - span..start], cost, gain)
      and cell >= given[at - start] + gain * limit
  }

  claim has_copies(cell, before, at, cost, gain, limit)

  prove every count in 0..=limit {
    if 0 <= at - count * cost < before.size { cell >= before[at - count * cost] + count * gain }
  } by {
    if at - count * cost >= start {
      climbs_many(added, before[start..start + added.size], cost, gain, at - start, count)
    } else {
      descends_many(given, before[start - span..start], cost, gain, at - start, limit - count)
    }
  }
}
