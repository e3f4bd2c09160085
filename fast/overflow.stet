// Checks a refusal for overflow, as `audit` checks an answer.

import ../core/problem { half_range, nothing_beats }
import ./audit { audit }
import ./catalog { Catalog }
import ./steps { Steps }

// Returns true if it finds an allowed selection that's worth half of an Int's range, along with
// what's required. A bound is less than the densest steps plus all of one more entry, so
// if it overflows, one of those is.
pub fn finds_half_range(catalog: Catalog) -> Bool {
  proved require catalog.is_faithful()
  claim if result {
    not nothing_beats(catalog.given, catalog.capacity, half_range - 1 - catalog.required_value)
  }

  entries = catalog.entries
  var kept = List.filled(entries.size, 0), value = 0
  if entries.find_where(entry => entry.limit * entry.value >= half_range) is some(at) {
    kept[at] = entries[at].limit
  } else {
    counts = Steps(catalog).prefix_within(catalog.capacity).packing.counts

    // It stops once it has enough, so that the total fits.
    for at, entry in entries {
      if value >= half_range { break }
      kept[at] = counts[at]
      value += counts[at] * entry.value
    }
  }

  audit(catalog, kept, Int.max_value()) is some(chosen)
    and chosen.value >= half_range - catalog.required_value
}
