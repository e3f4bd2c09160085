// A row of the table for subset sum needs only a bit for each cell: whether that sum can be made.

part proofs/sum_bits

import bitset { BitSet }
import ../core/entries { Amount }
import ./catalog { Catalog, Entry, Span, bundle_count, group_start }
import ./rival { Rival, copies_in, fits, keeps_limits, taken, totals_join, weight_in }

// Making a row and reading it take about as long as this many passes over it.
const passes_per_row = 8

// The sums up to `last`. None so far is above `reach`, so the words after that are left alone.
type Row { last: Size, reach: Size = 0, words: List<u64>, before: List<u64> = [] }
  claim @words.size == @last / 64 + 1

fn row_words(last: Int) -> Int { last / 64 + 1 }

// Two rows are alive at once, and a group needs a copy of one. A fourth allows for what earlier
// tries have freed, which the system doesn't get back at once.
pub fn rows_bytes(last: Int) -> Int { 4 * 8 * row_words(last) }

// About how many words are written in finding the entries' sums up to `last`.
pub fn words_written(entries: [Entry], last: Int) -> i128 {
  i128(row_words(last)) * (passes_per_row + bundle_count(entries))
}

// Returns the sums up to `last` of the weights in a span.
pub fn sums_of(catalog: Catalog, span: Span, last: Size) -> BitSet {
  var row = Row(last), at = span.start
  while at < span.end {
    stage = catalog.stage_at(at)
    members = catalog.entries[stage.start..stage.end]
    if members is [entry] { row.offer_copies(entry) } else { row.offer_group(members) }
    at = stage.end
  }

  BitSet.of_words(row.into_words())
}

// Returns the most that a selection can weigh.
pub fn closest_sum(catalog: Catalog, rival: Rival) -> Size {
  proved require fits(catalog, rival)
  claim weight_in(catalog.entries, rival) <= result

  Catalog { entries, loose_count, groups, .. } = catalog
  var row = Row(catalog.capacity)
  for at, entry in entries[..loose_count] {
    invariant row.last == catalog.capacity and row.has(weight_in(entries[..at], rival))

    spec earlier = row
    row.offer_copies(entry)
    prove row.builds_on(earlier, taken(entry, rival) * entry.weight)
  }

  for rank, group in groups {
    invariant row.last == catalog.capacity
      and row.has(weight_in(entries[..group_start(loose_count, groups, rank)], rival))

    proof part_is_lighter(entries, group.end, rival)
    proof weighs_as_one(entries[group.start..group.end], rival)
    row.offer_group(entries[group.start..group.end])
  }

  words = row.into_words()
  top = words.find_last_where(word => word != 0) else panic("0 can always be made")
  proof bit_is_within_width(words[weight_in(entries, rival) / 64], weight_in(entries, rival) % 64)
  64 * top + words[top].bit_width() - 1
}

fn Row.new(last: Size) -> Row {
  claim result.last == last and result.has(0)

  var words = List.filled(last / 64 + 1, u64(0))
  words[0] = 1
  Row { last, words }
}

fn Row.offer_copies(edit self, entry: Entry) {
  claim @last == old @last
  claim every count in 0..=entry.limit { @builds_on(old self, count * entry.weight) }

  var left: Int = entry.limit
  while left > 0 {
    invariant every count in 0..=entry.limit - left { @builds_on(old self, count * entry.weight) }

    // No bundle is larger than all those before it and one more, so no count is skipped.
    bundle = min(entry.limit - left + 1, left)
    spec earlier = self
    @offer_once(bundle * entry.weight)
    prove every count in 0..=entry.limit - left + bundle {
      @builds_on(old self, count * entry.weight)
    } by {
      if count > entry.limit - left {
        offers_add(old self, earlier, self, (count - bundle) * entry.weight, bundle * entry.weight)
      }
    }

    left -= bundle
  }
}

inline fn Row.offer_once(edit self, weight: Amount) {
  claim @last == old @last and @builds_on(old self, 0) and @builds_on(old self, weight)

  @reach = min(@reach + weight, @last)
  offer(edit @words[..@reach / 64 + 1], weight)
  proof raised_has_sums(
    @words[..@reach / 64 + 1],
    (old @words)[..@reach / 64 + 1],
    (old @words)[..@reach / 64 + 1],
    weight,
  )
}

fn Row.offer_group(edit self, members: [Entry]) {
  claim @last == old @last and @builds_on(old self, 0)
  claim every entry in members { @builds_on(old self, entry.weight) }

  var heaviest = 0
  for at, entry in members {
    invariant every done in 0..at { members[done].weight <= heaviest }

    heaviest = max(heaviest, entry.weight)
  }

  @reach = min(@reach + heaviest, @last)
  @before.clear()
  @before.reserve_exact(@words.size)
  @before.extend(@words[..@reach / 64 + 1])
  for at, entry in members {
    // The row has each earlier sum plus each member so far.
    invariant every done in 0..at {
      has_sums(@words[..@before.size], @before, members[done].weight)
    }

    spec earlier = @words[..@before.size]
    offer_instead(edit @words[..@before.size], @before, entry.weight)
    proof raised_has_sums(@words[..@before.size], earlier, @before, entry.weight)
  }
}

// Returns the words, with no bit for a sum above `last`.
fn Row.into_words(take self) -> List<u64> {
  claim every sum in 0..=@last {
    if @has(sum) { has_sum(result, sum) }
  }

  @words[@last / 64] &= u64.max_value() >> (63 - @last % 64)
  take @words
}

// Returns `high` moved up by some bits, with the top of `low` moved into it.
inline fn shifted(high: u64, low: u64, weight: Amount) -> u64 {
  (high <<% (weight % 64)) | ((low >> 1) >> (63 - weight % 64))
}

// Going downward, no word is read after it has changed.
simd fn offer(edit words: [u64], weight: Amount) {
  claim is_raised(words, old words, old words, weight)

  skip = weight / 64
  if skip >= words.size { return }
  for at in reverse skip + 1..words.size {
    words[at] |= shifted(words[at - skip], words[at - skip - 1], weight)
  }

  words[skip] |= shifted(words[0], 0, weight)
}

// Offers one of several alternatives. `before` is the row as it was before the first of them.
simd fn offer_instead(edit words: [u64], before: [u64], weight: Amount) {
  require before.size == words.size
  claim is_raised(words, old words, before, weight)

  skip = weight / 64
  if skip >= words.size { return }
  words[skip] |= shifted(before[0], 0, weight)
  for at in skip + 1..words.size {
    words[at] |= shifted(before[at - skip], before[at - skip - 1], weight)
  }
}
