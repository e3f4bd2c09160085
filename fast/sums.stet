// Subset sum, and any problem whose entries are all equally dense. No move loses anything there, so
// a search would rule nothing out. But with many entries nearly every sum can be made, so it pays
// to guess that a sum can be, and to try the guess on ever fewer entries.

part proofs/sums

import ../core/entries { Amount, Positive }
import ../core/problem { Item }
import ../core/table { bits_per_word, bytes_per_cell }
import ./budget { GaveUp, words_per_work, work_per_bundle }
import ./catalog { Catalog, Entry, Span, bundle_count, has_no_more_entries_than_items }
import ./found { Found }
import ./rival { Rival, copies_in, fits, taken, value_in, weight_in }
import ./sum_bits { closest_sum, rows_bytes, sums_of, words_written }
import ./sum_lists { Lister }

pub fn is_evenly_dense(entries: [Entry]) -> Bool {
  claim if result { entries.size > 0 and are_as_dense(entries, entries[0]) }

  first = entries.first() else return false
  first.weight > 0
    and entries.all(entry => i128(entry.value) * first.weight == i128(first.value) * entry.weight)
}

// If `heaviest` can't fail for lack of `bytes`, returns about how many words its bit sets write.
pub fn bit_set_words(catalog: Catalog, bytes: Size) -> i128? {
  claim if catalog.is_faithful() and bit_sets_suffice(catalog.given, catalog.capacity, bytes) {
    catalog.entries.size == 0 or result is not none
  }

  proof if catalog.is_faithful() { has_no_more_entries_than_items(catalog) }
  Catalog { entries, capacity, .. } = catalog
  if not is_evenly_dense(entries) or capacity.checked_mul(entries.size) is none { return none }
  last = capacity / common_factor(entries)
  if rows_bytes(last) > bytes { return none }
  words_written(entries, last)
}

// The catalog's weights have no common factor, and are also its values. At the start of each stage,
// and at the end, `totals` has the most that the stages before it can weigh.
type Sums { catalog: Catalog, totals: List<Int>, counts: List<Int>, bytes: Size, work_left: i128 }

// Returns how many of each entry the table would take, and the most that a selection can be worth.
// That comes from the sums that can be made, and not from the counts. It gives up if the weights
// are too large to add up, or before it takes more than `bytes` or `work`.
pub fn heaviest(catalog: Catalog, bytes: Size, work: i128, rival: Rival) -> Found fails GaveUp {
  proved require fits(catalog, rival)
  proved require catalog.entries.size > 0 and are_as_dense(catalog.entries, catalog.entries[0])
  claim if succeeds { value_in(catalog.entries, rival) <= result.upper_bound }

  factor = common_factor(catalog.entries)
  var sums = Sums.of(divided(catalog, factor, rival), bytes, work) else fail GaveUp {}
  whole = catalog.whole()
  var most = sums.catalog.capacity
  if not sums.make(whole, most) {
    sums.pay_for_row(whole, most)
    most = closest_sum(sums.catalog, rival)
    if not sums.make(whole, most) { panic("the closest sum can be made") }
  }

  first = catalog.entries[0]
  proof value_follows_weight(catalog.entries, first, rival, most * factor)
  upper_bound = Int(i128(most * factor) * first.value / first.weight)
  Found { counts: take sums.counts, upper_bound }
}

// Returns the capacity, less what no selection could use since the weights share a factor.
pub fn usable_capacity(catalog: Catalog, rival: Rival) -> Amount {
  proved require fits(catalog, rival)
  claim weight_in(catalog.entries, rival) <= result

  factor = common_factor(catalog.entries)
  proof weight_has_factor(catalog.entries, factor, rival)
  catalog.capacity / factor * factor
}

fn common_factor(entries: [Entry]) -> Positive {
  claim every entry in entries { entry.weight % result == 0 }

  var factor = 0
  for at, entry in entries {
    invariant factor >= 0 and every done in 0..at { divides(factor, entries[done].weight) }

    if factor == 0 or entry.weight % factor != 0 { factor = factor.gcd(entry.weight) }
    if factor == 1 { break }
  }

  factor
}

// Divides the weights by a factor that they share, and makes them the values too.
fn divided(catalog: Catalog, factor: Positive, rival: Rival) -> Catalog {
  proved require fits(catalog, rival)
    and every entry in catalog.entries { entry.weight % factor == 0 }
  claim fits(result, rival)
    and weight_in(catalog.entries, rival) == factor * weight_in(result.entries, rival)

  entries = catalog.entries.map(entry => {
    weight = if factor > 1 { entry.weight / factor } else { entry.weight }
    Entry { ..entry, weight, value: weight }
  })

  proof division_keeps_counts(catalog.entries, entries, factor, rival, 0, entries.size)
  prove every group in catalog.groups {
    copies_in(entries[group.start..group.end], rival) <= 1
  } by {
    division_keeps_counts(catalog.entries, entries, factor, rival, group.start, group.end)
  }

  Catalog { ..catalog, entries, capacity: catalog.capacity / factor }
}

// Once the last total fits in an Int, so does every sum of the weights.
fn Sums.of(take catalog: Catalog, bytes: Size, work: i128) -> Sums? {
  claim if result is some(sums) { sums.catalog == catalog }

  var totals = List.filled(catalog.entries.size + 1, 0)
  for at, entry in catalog.entries[..catalog.loose_count] {
    totals[at + 1] = try totals[at].checked_add(entry.limit * entry.weight)
  }

  for Span { start, end } in catalog.groups {
    totals[end] = try totals[start].checked_add(catalog.entries[end - 1].weight)
  }

  Sums { counts: List.filled(catalog.entries.size, 0), catalog, totals, bytes, work_left: work }
}

fn Sums.total(self, span: Span) -> Int { @totals[span.end] - @totals[span.start] }

// Sets a span's counts so that they weigh exactly `target`, or returns false if none do. Like
// `table.trace_back`, it gives the earlier half as much as it can.
// allow(may-not-terminate): two cuts either halve the span or leave just one stage.
fn Sums.make(edit self, span: Span, target: Int) -> Bool fails GaveUp {
  if target > @total(span) { return false }
  if target == 0 {
    @counts[span.start..span.end].fill(0)
    return true
  }

  if target == @total(span) and span.end <= @catalog.loose_count {
    for at in span.start..span.end { @counts[at] = @catalog.entries[at].limit }
    return true
  }

  (earlier, later) = @catalog.halves(span) else return @make_in_stage(span, target)

  // If the earlier half gets all that it could hold, one half is either empty or full.
  most = min(target, @total(earlier))
  if @make(earlier, most) and @make(later, target - most) { return true }

  share = @largest_share(earlier, later, target) else return false
  @make(earlier, share) and @make(later, target - share)
}

fn Sums.make_in_stage(edit self, stage: Span, target: Int) -> Bool {
  can_make = @catalog.entries[stage.start..stage.end].any(
    entry => target % entry.weight == 0 and target / entry.weight <= entry.limit
  )
  if can_make { @catalog.settle(stage, target, edit @counts) }
  can_make
}

// Returns the most that the earlier span can weigh while the two weigh exactly `target`.
fn Sums.largest_share(edit self, earlier: Span, later: Span, target: Int) -> Int? fails GaveUp {
  if later.end > @catalog.loose_count { return @share_by_bits(earlier, later, target) }
  @spend(bundle_count(@catalog.entries[earlier.start..later.end]) * work_per_bundle)

  // The lists give up once bit sets up to the target would have been as quick.
  work_per_entry = target / bits_per_word / words_per_work
  work = min(i128(work_per_entry) * (later.end - earlier.start), @work_left)
  var lister = Lister(cells: min(target, @bytes / bytes_per_cell), work)
  share = @share_by_lists(edit lister, earlier, later, target) catch GaveUp(_) {
    @share_by_bits(earlier, later, target)
  }

  @spend(work - lister.work_left)
  share
}

// The later span takes as little as it can, or equally, the earlier leaves out as little as it can.
fn Sums.share_by_lists(self, edit lister: Lister, earlier: Span, later: Span, target: Int) -> Int?
    fails GaveUp {
  first = @catalog.entries[earlier.start..earlier.end]
  second = @catalog.entries[later.start..later.end]
  if target <= @total(earlier) { return target - try lister.least_part(second, first, target) }
  @total(earlier) - try lister.least_part(first, second, @total(earlier) + @total(later) - target)
}

fn Sums.share_by_bits(edit self, earlier: Span, later: Span, target: Int) -> Int? fails GaveUp {
  for span in [earlier, later] { @pay_for_row(span, min(target, @total(span))) }
  shares = sums_of(@catalog, earlier, min(target, @total(earlier)))
  rests = sums_of(@catalog, later, min(target, @total(later)))
  for rest in rests.iter_from(target - @total(earlier)) {
    if shares.has(target - rest) { return target - rest }
    @spend(1)
  }

  none
}

fn Sums.pay_for_row(edit self, span: Span, last: Int) fails GaveUp {
  if rows_bytes(last) > @bytes { fail GaveUp {} }
  @spend(words_written(@catalog.entries[span.start..span.end], last) / words_per_work)
}

fn Sums.spend(edit self, work: i128) fails GaveUp {
  @work_left -= work
  if @work_left < 0 { fail GaveUp {} }
}

// Whether every entry has as much value for its weight as the first.
pub spec fn are_as_dense(entries: [Entry], first: Entry) -> Bool {
  first.weight > 0
    and every entry in entries { entry.value * first.weight == first.value * entry.weight }
}

// Whether it's a subset sum whose totals fit in an Int, and whose bit sets fit in `bytes`.
pub spec fn bit_sets_suffice(items: [Item], capacity: Int, bytes: Int) -> Bool {
  (every item in items { item.value == item.weight })
    and capacity * items.size <= Int.max_value()
    and 32 * (capacity / 64 + 1) <= bytes
}
