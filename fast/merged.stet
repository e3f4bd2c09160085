// Merges identical stages, so that a list with a line for each box is as easy as one with a limit
// for each kind, and shares the counts out again.

import ../core/entries { Amount, Positive }
import ./catalog { Catalog, Entry, Span }
import ./rival { Rival, fits, value_in }
import ./sums { usable_capacity }

// A catalog with the same best value and weight as the original. Its kinds keep the order in which
// they first came, each entry's `item` is its own position, and its capacity is only what's usable.
pub type Merged {
  pub readonly catalog: Catalog,
  pub readonly rival: Rival,
  // Whether any two stages were identical.
  pub readonly has_repeats: Bool,
  original: read Catalog,
  // For each original entry, the position of the same one in the first stage of its kind.
  firsts: List<Size>,
  // For each merged entry, what one copy of it stands for.
  sources: List<Source>,
}

// So many of the entry at a position in `firsts`.
data Source { first: Size, copies: Positive }

// Identical stages, of which the first is at `start`. Between them they can take `copies` members.
data Kind { start: Size, members: [Entry], copies: i128 }

// `places` finds a kind by its members' weights and values.
data Kinds { list: List<Kind> = [], places: Map<List<(Int, Int)>, Size> = Map() }

// The merged catalog so far.
data Listing {
  capacity: Amount,
  entries: List<Entry> = [],
  groups: List<Span> = [],
  sources: List<Source> = [],
}

// The original's best value has to fit in an Int.
pub fn Merged.new(original: read Catalog, rival: Rival) -> Merged {
  proved require fits(original, rival)
  claim fits(result.catalog, result.rival) and result.catalog.has_slots(result.rival)
  claim value_in(result.catalog.entries, result.rival) == value_in(original.entries, rival)

  Catalog { entries, loose_count, groups, required_value, .. } = original
  capacity = usable_capacity(original, rival)
  var loose = Kinds {}, grouped = Kinds {}, firsts = List<Size>()
  for at, entry in entries[..loose_count] {
    firsts.push(loose.add(at, entries[at..at + 1], entry.limit))
  }

  for Span { start, end } in groups {
    first = grouped.add(start, entries[start..end], 1)
    for offset in 0..end - start { firsts.push(first + offset) }
  }

  var listing = Listing { capacity }
  for kind in loose.list { listing.add_loose(kind) }
  for kind in grouped.list { listing.add_groups(kind) }
  Merged {
    catalog: Catalog {
      item_count: listing.entries.size,
      entries: take listing.entries,
      loose_count: loose.list.size,
      groups: take listing.groups,
      capacity,
      given: proof_only([]),
      required_value,
    },
    rival,
    has_repeats: loose.list.size + grouped.list.size < loose_count + groups.size,
    original,
    firsts,
    sources: take listing.sources,
  }
}

// Adds a stage that can take `copies` members, and returns where the first of its kind starts.
fn Kinds.add(edit self, start: Size, members: [Entry], copies: Positive) -> Size {
  from members

  numbers = members.map(entry => (Int(entry.weight), Int(entry.value)))
  place: Size = @places.get_or_insert(numbers, @list.size)
  if place == @list.size { @list.push(Kind { start, members, copies: 0 }) }
  @list[place].copies += copies
  @list[place].start
}

fn Listing.add_loose(edit self, kind: Kind) {
  Entry { weight, value, .. } = kind.members[0]
  limit = if weight == 0 { kind.copies } else { min(kind.copies, i128(@capacity / weight)) }
  @entries.push(Entry { weight, value, limit: Int(limit), item: @entries.size })
  @sources.push(Source { first: kind.start, copies: 1 })
}

// Adds bundles of a kind's groups, in each of which they all make the same choice. However the
// groups that are left choose, some choice is made by at least an even share of them. So a bundle
// of that many loses no selection, and 100,000 groups of six become about 70.
fn Listing.add_groups(edit self, kind: Kind) {
  // Taking nothing is a choice too.
  choices = kind.members.size + 1
  var left = Int(kind.copies)
  while left > 0 {
    copies = left.ceil_div(choices)
    @add_bundle(kind, copies)
    left -= copies
  }
}

fn Listing.add_bundle(edit self, kind: Kind, copies: Positive) {
  start = @entries.size
  for offset, Entry { weight, value, .. } in kind.members {
    if i128(copies) * weight > @capacity { continue }
    @entries.push(Entry {
      weight: copies * weight,
      value: copies * value,
      limit: 1,
      item: @entries.size,
    })

    @sources.push(Source { first: kind.start + offset, copies })
  }

  if @entries.size > start { @groups.push(Span { start, end: @entries.size }) }
}

// Turns counts of the merged entries into counts of the original ones. Of identical stages, the
// earlier gets as much as it can.
pub fn Merged.shared_out(self, merged_counts: [Int]) -> List<Int> {
  Catalog { entries, loose_count, groups, .. } = @original
  var left = List.filled(entries.size, 0), counts = List.filled(entries.size, 0)
  for at, Source { first, copies } in @sources { left[first] += merged_counts[at] * copies }
  for at, entry in entries[..loose_count] {
    counts[at] = min(entry.limit, left[@firsts[at]])
    left[@firsts[at]] -= counts[at]
  }

  for Span { start, end } in groups {
    offset = @firsts[start..end].find_last_where(first => left[first] > 0) else continue
    counts[start + offset] = 1
    left[@firsts[start + offset]] -= 1
  }

  counts
}
