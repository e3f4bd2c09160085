// The form of a problem that the fast solver works on: just the numbers of its optional items.

part proofs/catalog

import ../core/entries { Amount, Positive }
import ../core/problem {
  Item, Rule, are_faultless, nothing_adds_nothing, total_has_each, count_at, is_allowed, is_faulty,
  is_requirement, nothing_beats, obeys, total_value, total_weight,
}
import ./rival { best_counts, best_is_best, copies_in, fits, taken, value_in }

// An item that fits the capacity and is worth something. `limit` is the most that its rule allows
// and the capacity has room for. `item` is its position among the catalog's items.
pub data Entry { weight: Amount, value: Positive, limit: Positive, item: Size }

// The entries from `start` up to `end`.
pub data Span { start: Size, end: Size }

// A stage is one decision: either a whole group, or a loose entry, which has no group. The loose
// entries come first, and a group's entries are lightest first, and then most valuable first.
//
// A catalog that was read from a list has that list's items. Its stages are in the plain solver's
// order, since ties depend on it: the loose entries in the items' order, and the groups by name.
//
// A merged catalog has no list behind it, and so isn't `is_faithful`. Each entry is an item of its
// own, and the stages are in the order that their kinds first came.
pub data Catalog {
  entries: List<Entry>,
  loose_count: Size,
  groups: List<Span>,
  capacity: Amount,
  item_count: Size,
  // The list that was read, which is empty for a merged catalog.
  given: ProofOnly<List<Item>>,
  // The value of any requirements that were split off. It counts toward the tolerance and overflow.
  required_value: Amount = 0,
}

// How many bundles of 1, 2, 4 and so on it takes to make any count of each entry.
pub fn bundle_count(entries: [Entry]) -> Int { entries.sum(entry => entry.limit.bit_width()) }

pub fn Catalog.whole(self) -> Span { Span { start: 0, end: @entries.size } }

pub fn Catalog.stage_at(self, at: Size) -> Span {
  if at < @loose_count { return Span { start: at, end: at + 1 } }
  @groups[@groups.partition_point(group => group.end <= at)]
}

// Cuts a span as evenly as it can without splitting a group. Returns none if it's just one stage.
pub fn Catalog.halves(self, span: Span) -> (Span, Span)? {
  Span { start, end } = span
  central = @stage_at((start + end) / 2)
  if central == span { return none }
  middle = if central.start + central.end <= start + end { central.end } else { central.start }
  (Span { start, end: middle }, Span { start: middle, end })
}

// Sets a stage's counts to its lightest choice that's worth `wanted`. A tie goes to the earlier
// item.
pub fn Catalog.settle(self, stage: Span, wanted: Int, edit counts: [Int]) {
  members = @entries[stage.start..stage.end]
  best = members.find_min_by(
    entry => (entry.limit * entry.value < wanted, entry.weight, entry.item)
  ) else panic("a stage isn't empty")
  counts[stage.start..stage.end].fill(0)
  counts[stage.start + best] = wanted.ceil_div(members[best].value)
}

// Whether the catalog says all that its items do, and nothing else. No list is longer than 2^48.
pub spec fn Catalog.is_faithful(self) -> Bool {
  @item_count == @given.size <= 1 << 48
    and stand_for(@entries, @given, @capacity)
    and are_stages(@entries, @loose_count, @groups, @given)
}

// Whether each entry has an item of its own, and the rival has a count for each item.
pub spec fn Catalog.has_slots(self, rival: [Int]) -> Bool {
  rival.size == @item_count <= 1 << 48
    and (every count in rival { count >= 0 })
    and (every entry in @entries { entry.item < @item_count })
    and @entries.all_distinct(entry => entry.item)
}

// Whether the groups follow the loose entries, with no gaps, up to the last entry.
pub spec fn is_laid_out(size: Int, loose_count: Int, groups: [Span]) -> Bool {
  0 <= loose_count <= size
    and group_start(loose_count, groups, groups.size) == size
    and every rank, group in groups {
      loose_count <= group.start < group.end <= size
        and group.start == group_start(loose_count, groups, rank)
        and every earlier in 0..rank { groups[earlier].end <= group.start }
    }
}

// Where the group of this rank starts, or would if there were one more.
pub spec fn group_start(loose_count: Int, groups: [Span], rank: Int) -> Int {
  if 0 < rank <= groups.size { groups[rank - 1].end } else { loose_count }
}

// The best selection of the caller's items can be the solver's rival.
pub proof fn best_fits(catalog: Catalog) {
  require catalog.is_faithful()

  spec best = best_counts(catalog.given, catalog.capacity)
  claim is_allowed(catalog.given, catalog.capacity, best) and fits(catalog, best)
  claim nothing_beats(catalog.given, catalog.capacity, value_in(catalog.entries, best))
  claim catalog.has_slots(best)

  nothing = catalog.given.map(_ => 0)
  best_is_best(catalog.given, catalog.capacity, nothing)
  allowed_fits(catalog, best)
}

// Nothing is required, so all of a catalog's capacity is spare room.
pub proof fn nothing_is_allowed(catalog: Catalog) {
  require catalog.is_faithful()

  spec items = catalog.given
  claim are_faultless(items, items.size)
  claim any counts: List<Int> {
    is_allowed(items, catalog.capacity, counts) and total_weight(items, counts) == 0
  }

  nothing = items.map(_ => 0)
  nothing_adds_nothing(items, nothing)
  prove is_allowed(items, catalog.capacity, nothing)
}

pub proof fn has_no_more_entries_than_items(catalog: Catalog) {
  require catalog.is_faithful()
  claim catalog.entries.size <= catalog.given.size

  pigeonhole_in_range(catalog.entries, entry => entry.item, 0, catalog.given.size)
}
