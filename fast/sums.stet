// Subset sum, and any problem whose entries are all equally dense. No move loses anything there, so
// a search would rule nothing out. But with many entries nearly every sum can be made, so it pays
// to guess that a sum can be, and to try the guess on ever fewer entries.

part proofs/sums

import ../core/entries { Positive }
import ./catalog { Catalog, Entry, Span }
import ./front { GaveUp }
import ./rival { Rival, copies_in, fits, taken, value_in, weight_in }
import ./search { Found }
import ./sum_bits { closest_sum, sums_of }
import ./sum_lists { least_part }

pub fn is_evenly_dense(entries: [Entry]) -> Bool {
  claim if result { entries.size > 0 and are_as_dense(entries, entries[0]) }

  first = entries.first() else return false
  first.weight > 0
    and entries.all(entry => i128(entry.value) * first.weight == i128(first.value) * entry.weight)
}

// The catalog's weights have no common factor, and are also its values. At the start of each stage,
// and at the end, `totals` has the most that the stages before it can weigh.
type Sums { catalog: Catalog, totals: List<Int>, counts: List<Int> }

// Returns how many of each entry the table would take, and the most that a selection can be worth.
// That comes from the sums that can be made, and not from the counts. Returns none if the weights
// are too large to add up.
pub fn heaviest(catalog: Catalog, rival: Rival) -> Found? {
  proved require fits(catalog, rival)
  proved require catalog.entries.size > 0 and are_as_dense(catalog.entries, catalog.entries[0])
  claim if result is some(found) { value_in(catalog.entries, rival) <= found.value }

  factor = common_factor(catalog.entries)
  var sums = try Sums.of(divided(catalog, factor, rival))
  whole = catalog.whole()
  var most = sums.catalog.capacity
  if not sums.make(whole, most) {
    most = closest_sum(sums.catalog, rival)
    if not sums.make(whole, most) { panic("the closest sum can be made") }
  }

  first = catalog.entries[0]
  proof value_follows_weight(catalog.entries, first, rival, most * factor)
  Found { counts: take sums.counts, value: Int(i128(most * factor) * first.value / first.weight) }
}

fn common_factor(entries: [Entry]) -> Positive {
  claim every entry in entries { entry.weight % result == 0 }

  var factor = 0
  for at, entry in entries {
    invariant factor >= 0 and every done in 0..at { divides(factor, entries[done].weight) }

    if factor == 0 or entry.weight % factor != 0 { factor = factor.gcd(entry.weight) }
    if factor == 1 { break }
  }

  factor
}

// Divides the weights by a factor that they share, and makes them the values too.
fn divided(catalog: Catalog, factor: Positive, rival: Rival) -> Catalog {
  proved require fits(catalog, rival)
    and every entry in catalog.entries { entry.weight % factor == 0 }
  claim fits(result, rival)
    and weight_in(catalog.entries, rival) == factor * weight_in(result.entries, rival)

  entries = catalog.entries.map(entry => {
    weight = if factor > 1 { entry.weight / factor } else { entry.weight }
    Entry { ..entry, weight, value: weight }
  })

  proof division_keeps_counts(catalog.entries, entries, factor, rival, 0, entries.size)
  prove every group in catalog.groups {
    copies_in(entries[group.start..group.end], rival) <= 1
  } by {
    division_keeps_counts(catalog.entries, entries, factor, rival, group.start, group.end)
  }

  Catalog { ..catalog, entries, capacity: catalog.capacity / factor }
}

// Once the last total fits in an Int, so does every sum of the weights.
fn Sums.of(take catalog: Catalog) -> Sums? {
  claim if result is some(sums) { sums.catalog == catalog }

  var totals = List.filled(catalog.entries.size + 1, 0)
  for at, entry in catalog.entries[..catalog.loose_count] {
    totals[at + 1] = try totals[at].checked_add(entry.limit * entry.weight)
  }

  for Span { start, end } in catalog.groups {
    totals[end] = try totals[start].checked_add(catalog.entries[end - 1].weight)
  }

  Sums { counts: List.filled(catalog.entries.size, 0), catalog, totals }
}

fn Sums.total(self, span: Span) -> Int { @totals[span.end] - @totals[span.start] }

// Sets a span's counts so that they weigh exactly `target`, or returns false if none do. Like
// `table.trace_back`, it gives the earlier half as much as it can.
// allow(may-not-terminate): two cuts either halve the span or leave just one stage.
fn Sums.make(edit self, span: Span, target: Int) -> Bool {
  if target > @total(span) { return false }
  if target == 0 {
    @counts[span.start..span.end].fill(0)
    return true
  }

  if target == @total(span) and span.end <= @catalog.loose_count {
    for at in span.start..span.end { @counts[at] = @catalog.entries[at].limit }
    return true
  }

  (earlier, later) = @catalog.halves(span) else return @make_in_stage(span, target)

  // If the earlier half gets all that it could hold, one half is either empty or full.
  most = min(target, @total(earlier))
  if @make(earlier, most) and @make(later, target - most) { return true }

  share = @largest_share(earlier, later, target) else return false
  @make(earlier, share) and @make(later, target - share)
}

fn Sums.make_in_stage(edit self, stage: Span, target: Int) -> Bool {
  can_make = @catalog.entries[stage.start..stage.end].any(
    entry => target % entry.weight == 0 and target / entry.weight <= entry.limit
  )
  if can_make { @catalog.settle(stage, target, edit @counts) }
  can_make
}

// Returns the most that the earlier span can weigh while the two weigh exactly `target`.
fn Sums.largest_share(self, earlier: Span, later: Span, target: Int) -> Int? {
  if later.end > @catalog.loose_count { return @share_by_bits(earlier, later, target) }
  @share_by_lists(earlier, later, target) catch GaveUp(_) { @share_by_bits(earlier, later, target) }
}

// The later span takes as little as it can, or equally, the earlier leaves out as little as it can.
fn Sums.share_by_lists(self, earlier: Span, later: Span, target: Int) -> Int? fails GaveUp {
  first = @catalog.entries[earlier.start..earlier.end]
  second = @catalog.entries[later.start..later.end]

  // Whichever sum is looked for, the bit sets would reach up to the target.
  cells = target
  if target <= @total(earlier) { return target - try least_part(second, first, target, cells) }
  @total(earlier) - try least_part(first, second, @total(earlier) + @total(later) - target, cells)
}

fn Sums.share_by_bits(self, earlier: Span, later: Span, target: Int) -> Int? {
  shares = sums_of(@catalog, earlier, min(target, @total(earlier)))
  rests = sums_of(@catalog, later, min(target, @total(later)))
  for rest in rests.iter_from(target - @total(earlier)) {
    if shares.has(target - rest) { return target - rest }
  }

  none
}

// Whether every entry has as much value for its weight as the first.
pub spec fn are_as_dense(entries: [Entry], first: Entry) -> Bool {
  first.weight > 0
    and every entry in entries { entry.value * first.weight == first.value * entry.weight }
}
