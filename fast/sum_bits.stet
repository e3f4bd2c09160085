// A row of the table for subset sum needs only a bit for each cell: whether that sum can be made.

import bitset { BitSet }
import ./catalog { Catalog, Span }

// Returns the sums up to `last` of the weights in a span.
pub fn sums_of(catalog: Catalog, span: Span, last: Size) -> BitSet {
  var words = List.filled(last / 64 + 1, u64(0)), before = List<u64>()
  words[0] = 1

  // No sum so far is above `reach`, so the words after that are left alone.
  var at = span.start, reach = 0
  while at < span.end {
    stage = catalog.stage_at(at)
    members = catalog.entries[stage.start..stage.end]
    if members is [entry] {
      var left = entry.limit
      while left > 0 {
        weight = (left - left / 2) * entry.weight
        reach = min(reach + weight, last)
        offer(edit words[..reach / 64 + 1], weight)
        left /= 2
      }
    } else {
      reach = min(reach + members[members.size - 1].weight, last)
      before.clear()
      before.extend(words[..reach / 64 + 1])
      for entry in members {
        offer_instead(edit words[..before.size], before, entry.weight)
      }
    }

    at = stage.end
  }

  words[last / 64] &= u64.max_value() >> (63 - last % 64)
  BitSet.of_words(words)
}

// Returns `high` moved up by some bits, with the top of `low` moved into it.
inline fn shifted(high: u64, low: u64, weight: Size) -> u64 {
  (high <<% (weight % 64)) | ((low >> 1) >> (63 - weight % 64))
}

// Going downward, no word is read after it has changed.
simd fn offer(edit words: [u64], weight: Size) {
  skip = weight / 64
  if skip >= words.size { return }
  for at in reverse skip + 1..words.size {
    words[at] |= shifted(words[at - skip], words[at - skip - 1], weight)
  }

  words[skip] |= shifted(words[0], 0, weight)
}

// Offers one of several alternatives. `before` is the row as it was before the first of them.
simd fn offer_instead(edit words: [u64], before: [u64], weight: Size) {
  require before.size == words.size

  skip = weight / 64
  if skip >= words.size { return }
  words[skip] |= shifted(before[0], 0, weight)
  for at in skip + 1..words.size {
    words[at] |= shifted(before[at - skip], before[at - skip - 1], weight)
  }
}
