// Keeps just the numbers of the optional items that have been read. They become a catalog, or if a
// requirement turns up, a list of items again.

part proofs/reader

import ../core/entries { Amount }
import ../core/problem { Item, blank_item, is_faulty, is_requirement }
import ../core/required { Problem, stands_in }
import ./catalog { Catalog, Entry, Span, are_stages, group_of, is_limit, stand_for }

// The groups' members so far, in the items' order. The loose entries are in a list of their own,
// which stays in registers, and is slower as a field here.
pub data Reader {
  capacity: Amount,
  item_count: Size,
  given: ProofOnly<List<Item>> = proof_only([]),
  members: List<Entry> = [],
  runs: List<Run> = [],
  idlers: List<Idler> = [],
}

// A group's member that can add nothing. It's only kept if its name may be new, since that could
// turn out to be a mixed group's.
data Idler { item: Size, weight: Int, value: Int, name: Text }

// Members of one group that came one after another. A name is kept once for each run.
data Run { name: Text, start: Size, end: Size }

pub inline fn Reader.add(
  edit self,
  edit loose: List<Entry>,
  take item: Item,
  at: Size,
  limit: Amount,
) {
  proved require @is_faithful(loose) and @keeps_names() and at == @given.size
  proved require not is_faulty(item) and not is_requirement(item.rule)
  proved require is_limit(limit, item.weight, item.rule, @capacity)
  claim @is_faithful(loose) and @keeps_names() and @given == old @given + [item]

  @given = proof_only(@given + [item])
  Item { weight, value, rule } = take item
  if limit == 0 or value == 0 {
    if take rule is :one_of(name) and not @is_latest(name) {
      @idlers.push(Idler { item: at, weight, value, name })
    }

    return
  }

  entry = Entry { weight, value, limit, item: at }
  if take rule is :one_of(name) {
    if @members.is_empty() { @members.reserve_exact(@item_count - at) }
    @members.push(entry)
    note_member(edit @runs, name, @members.size - 1)
  } else {
    loose.push(entry)
  }
}

inline fn Reader.is_latest(self, name: Str) -> Bool {
  (@runs.last() is some(run) and run.name == name)
    or (@idlers.last() is some(idler) and idler.name == name)
}

inline fn note_member(edit runs: List<Run>, take name: Text, at: Size) {
  if edit runs.last() is some(run) and run.name == name {
    run.end = at + 1
  } else {
    runs.push(Run { name, start: at, end: at + 1 })
  }
}

// Turns the entries so far back into items, and adds the rest of the caller's.
pub fn Reader.followed_by(take self, take loose: List<Entry>, take rest: List<Item>) -> Problem {
  proved require @is_faithful(loose) and @keeps_names() and @item_count == @given.size + rest.size
  claim result.is_faithful() and result.given == @given + rest and result.capacity == @capacity

  var items = List.filled(@item_count - rest.size, blank_item)
  for done, Entry { weight, value, limit, item } in loose {
    invariant are_restored(items, @given, @capacity)
    invariant every entry in loose[..done] { items[entry.item] != blank_item }

    items[item] = Item { weight, value, rule: :up_to(limit) }
  }

  for rank, run in @runs {
    invariant are_restored(items, @given, @capacity)
    invariant every entry in loose + @members[..run_start(@runs, rank)] {
      items[entry.item] != blank_item
    }

    for at in run.start..run.end {
      invariant are_restored(items, @given, @capacity)
      invariant every entry in loose + @members[..at] { items[entry.item] != blank_item }

      Entry { weight, value, item, .. } = @members[at]
      items[item] = Item { weight, value, rule: :one_of(run.name) }
    }
  }

  for Idler { item, weight, value, name } in @idlers {
    invariant are_restored(items, @given, @capacity)

    items[item] = Item { weight, value, rule: :one_of(name) }
  }

  proof restored_stand_in(self, loose, items)
  Problem { given: proof_only(@given + rest), items: items + rest, capacity: @capacity }
}

// Puts the entries in their stages' order.
pub fn Reader.gathered(take self, take loose: List<Entry>) -> Catalog {
  proved require @is_faithful(loose) and @item_count == @given.size <= 1 << 48
  claim result.is_faithful() and result.given == @given and result.capacity == @capacity
  claim result.required_value == 0

  Reader { capacity, item_count, given, members, runs, .. } = take self
  loose_count = loose.size
  var entries = loose, groups = List<Span>()
  if not runs.is_empty() { groups = append_groups(edit entries, members, runs, given) }
  Catalog { entries, loose_count, groups, capacity, item_count, given }
}

// Adds the groups' members to the loose entries, and returns where each group is.
fn append_groups(
  edit entries: List<Entry>,
  members: [Entry],
  runs: [Run],
  given: ProofOnly<List<Item>>,
) -> List<Span> {
  proved require are_loose(entries, given) and are_runs(runs, members, given)
  claim is_permutation(entries, old entries + members)
  claim are_stages(entries, (old entries).size, result, given)

  spec loose = entries
  order = runs.sorted_indexes((a, b) => a.name < b.name)
  spec sorted = in_order(runs, order)
  proof order_is_permutation(runs, order)
  proof runs_tile(runs, sorted, members, given)
  var groups = List<Span>(), start = entries.size
  groups.reserve_exact(runs.size)
  for rank, place in order {
    invariant every entry: Entry {
      entries.count_of(entry)
        == loose.count_of(entry) + count_in_runs(sorted[..rank], members, entry)
    }

    invariant start <= entries.size and are_stages(entries[..start], loose.size, groups, given)
    invariant every at in start..entries.size {
      rank < runs.size and group_of(entries[at], given) == sorted[rank].name
    }

    invariant every at in 0..start {
      every later in rank..runs.size { group_of(entries[at], given) != sorted[later].name }
    }

    run = runs[place]
    entries.extend(members[run.start..run.end])
    if order.get(rank + 1) is some(later) and runs[later].name == run.name { continue }
    entries[start..].sort_with(is_lighter)
    prove every at in start..entries.size { group_of(entries[at], given) == run.name }
    groups.push(Span { start, end: entries.size })
    start = entries.size
  }

  groups
}

fn is_lighter(a: Entry, b: Entry) -> Bool {
  a.weight < b.weight or (a.weight == b.weight and a.value > b.value)
}
