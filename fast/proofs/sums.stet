// Why the heaviest sum that can be made bounds the value of evenly dense entries.
part of sums

spec fn divides(factor: Int, weight: Int) -> Bool {
  if factor <= 0 { weight == 0 } else { weight % factor == 0 }
}

proof fn division_keeps_counts(
  entries: [Entry],
  divided: [Entry],
  factor: Int,
  rival: [Int],
  start: Int,
  end: Int,
) {
  require divided.size == entries.size, 0 <= start <= end <= entries.size
  require every at, entry in entries {
    entry.item == divided[at].item and entry.weight == factor * divided[at].weight
  }

  decreases end - start
  claim copies_in(entries[start..end], rival) == copies_in(divided[start..end], rival)
  claim weight_in(entries[start..end], rival) == factor * weight_in(divided[start..end], rival)

  if end > start {
    division_keeps_counts(entries, divided, factor, rival, start, end - 1)
  }
}

proof fn value_follows_weight(entries: [Entry], first: Entry, rival: [Int], most: Int) {
  require are_as_dense(entries, first), weight_in(entries, rival) <= most, most >= 0
  claim value_in(entries, rival) <= most * first.value / first.weight

  totals_are_as_dense(entries, first, rival)
}

proof fn totals_are_as_dense(entries: [Entry], first: Entry, rival: [Int]) {
  require are_as_dense(entries, first)
  decreases entries.size
  claim value_in(entries, rival) * first.weight == weight_in(entries, rival) * first.value

  if entries.size > 0 {
    totals_are_as_dense(entries[..entries.size - 1], first, rival)
  }
}

proof fn weight_has_factor(entries: [Entry], factor: Positive, rival: [Int]) {
  require every entry in entries { entry.weight % factor == 0 }
  decreases entries.size
  claim weight_in(entries, rival)
    == factor * entries.sum(entry => taken(entry, rival) * (entry.weight / factor))

  if entries.size > 0 {
    weight_has_factor(entries[..entries.size - 1], factor, rival)
  }
}
