// Merges identical stages, so that a list with a line for each box is as easy as one with a limit
// for each kind, and shares the counts out again.

part proofs/merged

import ../core/entries { Amount, Positive }
import ./catalog { Catalog, Entry, Span, group_start, is_laid_out }
import ./found { Found }
import ./lots { Lot, Shift, value_of, weight_of }
import ./rival { Rival, copies_in, fits, keeps_limits, taken, totals_join, value_in, weight_in }
import ./sums { usable_capacity }

// A catalog with the same best value and weight as the original. Its kinds keep the order in which
// they first came, each entry's `item` is its own position, and its capacity is only what's usable.
pub type Merged {
  pub readonly catalog: Catalog,
  pub readonly rival: Rival,
  // Whether any two stages were identical.
  pub readonly has_repeats: Bool,
  original: read Catalog,
  // For each original entry, the position of the same one in the first stage of its kind.
  firsts: List<Size>,
  // For each merged entry, what one copy of it stands for.
  sources: List<Source>,
}

// So many of the entry at a position in `firsts`.
data Source { first: Size, copies: Positive }

// Identical stages, of which the first is at `start`. Between them they can take `copies` members.
data Kind {
  start: Size,
  members: [Entry],
  copies: i128,
  // How many the rival takes of each member, in all of them.
  lots: ProofOnly<List<Lot>>,
}

// `places` finds a kind by its members' weights and values.
data Kinds { list: List<Kind> = [], places: Map<List<(Int, Int)>, Size> = Map() }

// The merged catalog so far.
data Draft {
  capacity: Amount,
  entries: List<Entry> = [],
  loose_count: Size = 0,
  groups: List<Span> = [],
  sources: List<Source> = [],
  // How many the merged rival takes of each entry.
  lots: ProofOnly<List<Lot>> = proof_only([]),
}

// The original's best value has to fit in an Int.
pub fn Merged.new(original: read Catalog, rival: Rival) -> Merged {
  proved require fits(original, rival)
  claim fits(result.catalog, result.rival) and result.catalog.has_slots(result.rival)
  claim value_in(result.catalog.entries, result.rival) == value_in(original.entries, rival)

  Catalog { entries, loose_count, groups, required_value, .. } = original
  capacity = usable_capacity(original, rival)
  var loose = Kinds {}, grouped = Kinds {}, firsts = List<Size>()
  for at, entry in entries[..loose_count] {
    invariant loose.are_sound() and loose.hold(entries[..at], rival)

    proof totals_join(entries, at, at + 1, rival)
    firsts.push(loose.add(at, entries[at..at + 1], entry.limit, rival))
  }

  for rank, Span { start, end } in groups {
    invariant grouped.are_sound()
      and grouped.hold(entries[loose_count..group_start(loose_count, groups, rank)], rival)

    first = grouped.add(start, entries[start..end], 1, rival)
    for offset in 0..end - start { firsts.push(first + offset) }
  }

  proof totals_join(entries, loose_count, entries.size, rival)
  proof each_is_lighter(loose.list)
  proof each_is_lighter(grouped.list)
  var draft = Draft { capacity }
  for done, kind in loose.list {
    invariant draft.is_sound() and draft.capacity == capacity and draft.groups.is_empty()
    invariant weight_of(draft.lots) == weight_of_all(loose.list[..done])
    invariant value_of(draft.lots) == value_of_all(loose.list[..done])

    draft.add_loose(kind)
  }

  for done, kind in grouped.list {
    invariant draft.is_sound() and draft.capacity == capacity
    invariant weight_of(draft.lots)
      == weight_of_all(loose.list) + weight_of_all(grouped.list[..done])
    invariant value_of(draft.lots) == value_of_all(loose.list) + value_of_all(grouped.list[..done])

    draft.add_groups(kind)
  }

  merged_rival: Rival = proof_only(counts_of(draft.lots))
  proof lots_make_a_rival(draft)
  Merged {
    catalog: Catalog {
      item_count: draft.entries.size,
      entries: take draft.entries,
      loose_count: draft.loose_count,
      groups: take draft.groups,
      capacity,
      given: proof_only([]),
      required_value,
    },
    rival: merged_rival,
    has_repeats: loose.list.size + grouped.list.size < loose_count + groups.size,
    original,
    firsts,
    sources: take draft.sources,
  }
}

// Adds a stage that can take `copies` members, and returns where the first of its kind starts.
fn Kinds.add(edit self, start: Size, members: [Entry], copies: Positive, rival: Rival) -> Size {
  from members

  proved require @are_sound()
    and keeps_limits(members, rival)
    and copies_in(members, rival) <= copies
  claim @are_sound()
  claim weight_of_all(@list) == weight_of_all(old @list) + weight_in(members, rival)
  claim value_of_all(@list) == value_of_all(old @list) + value_in(members, rival)

  place: Size = @places.get_or_insert(numbers_of(members), @list.size)
  if place == @list.size {
    @list.push(Kind { start, members, copies: 0, lots: proof_only(untaken(members)) })
  }

  edit kind = @list[place]
  proof adds_up(kind.lots, members, rival)
  kind.copies += copies
  kind.lots = proof_only(with_taken(kind.lots, members, rival))
  kind.start
}

fn numbers_of(members: [Entry]) -> List<(Int, Int)> {
  members.map(entry => (Int(entry.weight), Int(entry.value)))
}

fn Draft.add_loose(edit self, kind: Kind) {
  require kind.members.size == 1
  proved require @is_sound() and @groups.is_empty()
  proved require kind.is_sound() and weight_of(kind.lots) <= @capacity
  claim @is_sound() and @has_added(old self, kind.lots)

  Entry { weight, value, .. } = kind.members[0]
  limit = if weight == 0 { kind.copies } else { min(kind.copies, i128(@capacity / weight)) }
  @entries.push(Entry { weight, value, limit: Int(limit), item: @entries.size })
  @sources.push(Source { first: kind.start, copies: 1 })
  @loose_count += 1
  @lots = proof_only(@lots + kind.lots)
}

// Adds bundles of a kind's groups, in each of which they all make the same choice. However the
// groups that are left choose, some choice is made by at least an even share of them. So a bundle
// of that many loses no selection, and 100,000 groups of five become about 60.
fn Draft.add_groups(edit self, kind: Kind) {
  proved require @is_sound() and kind.is_sound() and weight_of(kind.lots) <= @capacity
  claim @is_sound() and @has_added(old self, kind.lots)

  // Taking nothing is a choice too.
  choices = kind.members.size + 1
  var left = Int(kind.copies)
  spec var rest = kind.lots
  while left > 0 {
    invariant are_lots_of(rest, kind.members, left) and weight_of(rest) <= @capacity
    invariant weight_of(@lots) + weight_of(rest) == weight_of(old @lots) + weight_of(kind.lots)
    invariant value_of(@lots) + value_of(rest) == value_of(old @lots) + value_of(kind.lots)

    copies = left.ceil_div(choices)
    proof gives_a_bundle(rest, kind.members, left, copies)
    @add_bundle(kind, copies, proof_only(pick_of(rest, copies)))
    spec rest = without_bundle(rest, copies)
    left -= copies
  }

  proof none_is_left(rest)
}

// The rival picks the member at `pick`, or nothing if that's past the last.
fn Draft.add_bundle(edit self, kind: Kind, copies: Positive, pick: ProofOnly<Int>) {
  spec picked = shift_at(kind.members, pick)

  proved require @is_sound() and pick >= 0 and copies * picked.weight <= @capacity
  claim @is_sound() and @capacity == old @capacity
  claim weight_of(@lots) == weight_of(old @lots) + copies * picked.weight
  claim value_of(@lots) == value_of(old @lots) + copies * picked.value

  start = @entries.size
  for offset, Entry { weight, value, .. } in kind.members {
    invariant are_numbered(@entries, @lots) and start <= @lots.size and @lots[..start] == old @lots
    invariant count_of(@lots[start..]) == Int(pick < offset)
    invariant weight_of(@lots)
      == weight_of(old @lots) + if pick < offset { copies * picked.weight } else { 0 }
    invariant value_of(@lots)
      == value_of(old @lots) + if pick < offset { copies * picked.value } else { 0 }

    if i128(copies) * weight > @capacity { continue }
    entry = Entry { weight: copies * weight, value: copies * value, limit: 1, item: @entries.size }
    @entries.push(entry)
    @sources.push(Source { first: kind.start + offset, copies })
    @lots = proof_only(@lots + [Lot { shift: shift_of(entry), count: Int(offset == pick) }])
  }

  if @entries.size > start { @groups.push(Span { start, end: @entries.size }) }
}

// Turns counts of the merged entries into counts of the original ones. Of identical stages, the
// earlier gets as much as it can.
pub fn Merged.shared_out(self, found: Found) -> Found {
  claim result.upper_bound == found.upper_bound

  Catalog { entries, loose_count, groups, .. } = @original
  var left = List.filled(entries.size, 0), counts = List.filled(entries.size, 0)
  for at, Source { first, copies } in @sources { left[first] += found.counts[at] * copies }
  for at, entry in entries[..loose_count] {
    counts[at] = min(entry.limit, left[@firsts[at]])
    left[@firsts[at]] -= counts[at]
  }

  for Span { start, end } in groups {
    offset = @firsts[start..end].find_last_where(first => left[first] > 0) else continue
    counts[start + offset] = 1
    left[@firsts[start + offset]] -= 1
  }

  Found { counts, upper_bound: found.upper_bound }
}
