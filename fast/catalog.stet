// Checks the caller's items one at a time, and keeps just their numbers.

part proofs/catalog

import ../core/current { Tally }
import ../core/entries { Amount, Positive }
import ../core/problem {
  Item, Refusal, Rule, Selection, are_faultless, are_optional, nothing_adds_nothing, total_has_each,
  totals_with, blank_item, count_at, half_range, has_negative_limit, is_allowed, is_endless,
  is_fair, is_faulty, is_requirement, is_sound, keeps_rules, nothing_beats, obeys, total_value,
  total_weight,
}
import ../core/required { Problem, stands_in }
import ./rival { Rival, best_counts, best_is_best, copies_in, fits, taken, value_in, weight_in }

// An item that fits the capacity and is worth something. `item` is its position among the caller's,
// and `limit` is the most that its rule allows and the capacity has room for.
pub data Entry { weight: Amount, value: Positive, limit: Positive, item: Size }

// The entries from `start` up to `end`.
pub data Span { start: Size, end: Size }

// A stage is one decision: either a whole group, or a loose entry, which has no group. The stages
// are in the plain solver's order, since ties depend on it: first the loose entries, in the items'
// order, and then the groups, by name. A group's entries are in the order of `is_lighter`.
pub data Catalog {
  entries: List<Entry>,
  loose_count: Size,
  groups: List<Span>,
  capacity: Amount,
  item_count: Size,
  // What the caller's functions said about its items.
  given: ProofOnly<List<Item>>,
  // The value of any requirements that were split off. It counts toward the tolerance and overflow.
  required_value: Amount = 0,
}

// A catalog only has optional items, so a problem with requirements is left as a list.
pub type Intake = optional(Catalog) | required(Problem)

// The groups' members so far, in the items' order. The loose entries are in a list of their own,
// which stays in registers, and is slower as a field here.
data Reader {
  capacity: Amount,
  item_count: Size,
  given: ProofOnly<List<Item>> = proof_only([]),
  members: List<Entry> = [],
  runs: List<Run> = [],
  idlers: List<Idler> = [],
}

// A group's member that can add nothing. It's only kept if its name may be new, since that could
// turn out to be a mixed group's.
data Idler { item: Size, weight: Int, value: Int, name: Text }

// Members of one group that came one after another. A name is kept once for each run.
data Run { name: Text, start: Size, end: Size }

// Calls `describe` once for each item, even if the problem is then refused. It only makes a list of
// the items once it meets a requirement, since that would slow an everyday job by up to 40%. So the
// caller's current plan is added up here too. It has no effect on the Intake or on a refusal,
// and being inline lets the compiler drop that work from a call without a plan.
pub inline fn intake_of<T: Any>(
  items: [T],
  capacity: Int,
  plan: [Int],
  describe: fn(T) -> Item,
) -> (Intake, Tally) fails Refusal {
  claim if succeeds {
    result.0.is_faithful()
      and result.0.given() == items.map(describe)
      and result.0.capacity() == capacity
  }

  claim if succeeds {
    result.1.is_faithful(plan) and result.1.given == items.map(describe)
  }

  claim if fails refusal {
    refusal is not :too_much_memory(_) and is_fair(refusal, items.map(describe), capacity, 0)
  }

  room = Amount.of(capacity) else {
    for item in items { _ = describe(item) }
    fail :negative_capacity
  }

  var reader = Reader { capacity: room, item_count: items.size }, loose = List<Entry>()
  var tally = Tally {}
  loose.reserve_exact(items.size)
  for at, each in items {
    invariant reader.given == items[..at].map(describe) and reader.is_faithful(loose)
    invariant tally.given == reader.given and tally.is_faithful(plan)

    // A later requirement may use a name for the other kind of group, so none is forgotten.
    invariant reader.keeps_names()

    // If `item` were moved below, every item's name would be copied, and not just one for each run.
    item = describe(each)
    if is_requirement(item.rule) {
      rest = [copy item] + items[at + 1..].map(describe)
      tally.add_all(plan, rest, at)
      return (:required(reader.followed_by(loose, rest)), tally)
    }

    limit = limit_of(item.weight, item.value, item.rule, at, room) catch refusal {
      rest = [copy item] + items[at + 1..].map(describe)
      if not rest.any(later => is_requirement(later.rule)) {
        proof first_fault_is_fair(refusal, items.map(describe), at, room)
        fail refusal
      }

      // What's required may leave too little room for this item to overflow.
      tally.add_all(plan, rest, at)
      return (:required(reader.followed_by(loose, rest)), tally)
    }

    tally.add(plan, item, at)
    reader.add(edit loose, item, at, limit)
  }

  (:optional(reader.gathered(loose)), tally)
}

inline fn Reader.add(edit self, edit loose: List<Entry>, take item: Item, at: Size, limit: Amount) {
  proved require @is_faithful(loose) and @keeps_names() and at == @given.size
  proved require not is_faulty(item) and not is_requirement(item.rule)
  proved require is_limit(limit, item.weight, item.rule, @capacity)
  claim @is_faithful(loose) and @keeps_names() and @given == old @given + [item]

  @given = proof_only(@given + [item])
  Item { weight, value, rule } = take item
  if limit == 0 or value == 0 {
    if take rule is :one_of(name) and not @is_latest(name) {
      @idlers.push(Idler { item: at, weight, value, name })
    }

    return
  }

  entry = Entry { weight, value, limit, item: at }
  if take rule is :one_of(name) {
    if @members.is_empty() { @members.reserve_exact(@item_count - at) }
    @members.push(entry)
    note_member(edit @runs, name, @members.size - 1)
  } else {
    loose.push(entry)
  }
}

inline fn Reader.is_latest(self, name: Str) -> Bool {
  (@runs.last() is some(run) and run.name == name)
    or (@idlers.last() is some(idler) and idler.name == name)
}

// Checks an optional item, and returns the most copies that can be taken of it.
inline fn limit_of(weight: Int, value: Int, rule: Rule, at: Size, capacity: Amount) -> Amount
    fails Refusal {
  proved require not is_requirement(rule)

  spec item = Item { weight, value, rule }
  claim if succeeds {
    not is_faulty(item) and is_limit(result, weight, rule, capacity)
  }

  claim if fails refusal { is_fault_of(refusal, item, at, capacity) }

  if weight < 0 { fail :negative_weight(at) }
  if value < 0 { fail :negative_value(at) }
  allowed = match rule {
    :at_least(least) | :between(least, _) if least < 0 => fail :negative_limit(at)
    :up_to(limit) | :between(_, limit) => Amount.of(limit) else fail :negative_limit(at)
    :unlimited | :at_least(_) if weight == 0 and value > 0 => fail :unbounded(at)
    :unlimited | :at_least(_) => Int.max_value()
    :one_of(_) | :exactly_one_of(_) => return Int(weight <= capacity)
  }

  limit = if weight == 0 { allowed } else { min(allowed, capacity / weight) }
  if value.checked_mul(limit) is none { fail :overflow }
  limit
}

inline fn note_member(edit runs: List<Run>, take name: Text, at: Size) {
  if edit runs.last() is some(run) and run.name == name {
    run.end = at + 1
  } else {
    runs.push(Run { name, start: at, end: at + 1 })
  }
}

// Turns the entries so far back into items, and adds the rest of the caller's.
fn Reader.followed_by(take self, take loose: List<Entry>, take rest: List<Item>) -> Problem {
  proved require @is_faithful(loose) and @keeps_names() and @item_count == @given.size + rest.size
  claim result.is_faithful() and result.given == @given + rest and result.capacity == @capacity

  var items = List.filled(@item_count - rest.size, blank_item)
  for done, Entry { weight, value, limit, item } in loose {
    invariant are_restored(items, @given, @capacity)
    invariant every entry in loose[..done] { items[entry.item] != blank_item }

    items[item] = Item { weight, value, rule: :up_to(limit) }
  }

  for rank, run in @runs {
    invariant are_restored(items, @given, @capacity)
    invariant every entry in loose + @members[..run_start(@runs, rank)] {
      items[entry.item] != blank_item
    }

    for at in run.start..run.end {
      invariant are_restored(items, @given, @capacity)
      invariant every entry in loose + @members[..at] { items[entry.item] != blank_item }

      Entry { weight, value, item, .. } = @members[at]
      items[item] = Item { weight, value, rule: :one_of(run.name) }
    }
  }

  for Idler { item, weight, value, name } in @idlers {
    invariant are_restored(items, @given, @capacity)

    items[item] = Item { weight, value, rule: :one_of(name) }
  }

  proof restored_stand_in(self, loose, items)
  Problem { given: proof_only(@given + rest), items: items + rest, capacity: @capacity }
}

// Puts the entries in their stages' order.
fn Reader.gathered(take self, take loose: List<Entry>) -> Catalog {
  proved require @is_faithful(loose) and @item_count == @given.size <= 1 << 48
  claim result.is_faithful() and result.given == @given and result.capacity == @capacity
  claim result.required_value == 0

  Reader { capacity, item_count, given, members, runs, .. } = take self
  loose_count = loose.size
  var entries = loose, groups = List<Span>()
  if not runs.is_empty() { groups = append_groups(edit entries, members, runs, given) }
  Catalog { entries, loose_count, groups, capacity, item_count, given }
}

// Adds the groups' members to the loose entries, and returns where each group is.
fn append_groups(
  edit entries: List<Entry>,
  members: [Entry],
  runs: [Run],
  given: ProofOnly<List<Item>>,
) -> List<Span> {
  proved require are_loose(entries, given) and are_runs(runs, members, given)
  claim is_permutation(entries, old entries + members)
  claim are_stages(entries, (old entries).size, result, given)

  spec loose = entries
  order = runs.sorted_indexes((a, b) => a.name < b.name)
  spec sorted = in_order(runs, order)
  proof order_is_permutation(runs, order)
  proof runs_tile(runs, sorted, members, given)
  var groups = List<Span>(), start = entries.size
  groups.reserve_exact(runs.size)
  for rank, place in order {
    invariant every entry: Entry {
      entries.count_of(entry)
        == loose.count_of(entry) + count_in_runs(sorted[..rank], members, entry)
    }

    invariant start <= entries.size and are_stages(entries[..start], loose.size, groups, given)
    invariant every at in start..entries.size {
      rank < runs.size and group_of(entries[at], given) == sorted[rank].name
    }

    invariant every at in 0..start {
      every later in rank..runs.size { group_of(entries[at], given) != sorted[later].name }
    }

    run = runs[place]
    entries.extend(members[run.start..run.end])
    if order.get(rank + 1) is some(later) and runs[later].name == run.name { continue }
    entries[start..].sort_with(is_lighter)
    prove every at in start..entries.size { group_of(entries[at], given) == run.name }
    groups.push(Span { start, end: entries.size })
    start = entries.size
  }

  groups
}

fn is_lighter(a: Entry, b: Entry) -> Bool {
  a.weight < b.weight or (a.weight == b.weight and a.value > b.value)
}

// How many bundles of 1, 2, 4 and so on it takes to make any count of each entry.
pub fn bundle_count(entries: [Entry]) -> Int { entries.sum(entry => entry.limit.bit_width()) }

pub fn Catalog.whole(self) -> Span { Span { start: 0, end: @entries.size } }

pub fn Catalog.stage_at(self, at: Size) -> Span {
  if at < @loose_count { return Span { start: at, end: at + 1 } }
  @groups[@groups.partition_point(group => group.end <= at)]
}

// Cuts a span as evenly as it can without splitting a group. Returns none if it's just one stage.
pub fn Catalog.halves(self, span: Span) -> (Span, Span)? {
  Span { start, end } = span
  central = @stage_at((start + end) / 2)
  if central == span { return none }
  middle = if central.start + central.end <= start + end { central.end } else { central.start }
  (Span { start, end: middle }, Span { start: middle, end })
}

// Sets a stage's counts to its lightest choice that's worth `wanted`. A tie goes to the earlier
// item.
pub fn Catalog.settle(self, stage: Span, wanted: Int, edit counts: [Int]) {
  members = @entries[stage.start..stage.end]
  best = members.find_min_by(
    entry => (entry.limit * entry.value < wanted, entry.weight, entry.item)
  ) else panic("a stage isn't empty")
  counts[stage.start..stage.end].fill(0)
  counts[stage.start + best] = wanted.ceil_div(members[best].value)
}

// Whether the catalog says all that its items do, and nothing else. No list is longer than 2^48.
pub spec fn Catalog.is_faithful(self) -> Bool {
  @item_count == @given.size <= 1 << 48
    and stand_for(@entries, @given, @capacity)
    and are_stages(@entries, @loose_count, @groups, @given)
}

// Whether each entry has an item of its own, and the rival has a count for each item.
pub spec fn Catalog.has_slots(self, rival: [Int]) -> Bool {
  rival.size == @item_count <= 1 << 48
    and (every count in rival { count >= 0 })
    and (every entry in @entries { entry.item < @item_count })
    and @entries.all_distinct(entry => entry.item)
}

pub spec fn Intake.given(self) -> [Item] {
  match self {
    :optional(catalog) => catalog.given
    :required(problem) => problem.given
  }
}

pub spec fn Intake.capacity(self) -> Int {
  match self {
    :optional(catalog) => catalog.capacity
    :required(problem) => problem.capacity
  }
}

pub spec fn Intake.is_faithful(self) -> Bool {
  match self {
    :optional(catalog) => catalog.is_faithful() and catalog.required_value == 0
    :required(problem) => problem.is_faithful()
  }
}

// Whether the groups follow the loose entries, with no gaps, up to the last entry.
pub spec fn is_laid_out(size: Int, loose_count: Int, groups: [Span]) -> Bool {
  0 <= loose_count <= size
    and group_start(loose_count, groups, groups.size) == size
    and every rank, group in groups {
      loose_count <= group.start < group.end <= size
        and group.start == group_start(loose_count, groups, rank)
        and every earlier in 0..rank { groups[earlier].end <= group.start }
    }
}

// Where the group of this rank starts, or would if there were one more.
pub spec fn group_start(loose_count: Int, groups: [Span], rank: Int) -> Int {
  if 0 < rank <= groups.size { groups[rank - 1].end } else { loose_count }
}

// The best selection of the caller's items can be the solver's rival.
pub proof fn best_fits(catalog: Catalog) {
  require catalog.is_faithful()

  spec best = best_counts(catalog.given, catalog.capacity)
  claim is_allowed(catalog.given, catalog.capacity, best) and fits(catalog, best)
  claim nothing_beats(catalog.given, catalog.capacity, value_in(catalog.entries, best))
  claim catalog.has_slots(best)

  nothing = catalog.given.map(_ => 0)
  best_is_best(catalog.given, catalog.capacity, nothing)
  allowed_fits(catalog, best)
}

// Nothing is required, so all of a catalog's capacity is spare room.
pub proof fn nothing_is_allowed(catalog: Catalog) {
  require catalog.is_faithful()

  spec items = catalog.given
  claim are_faultless(items, items.size)
  claim any counts: List<Int> {
    is_allowed(items, catalog.capacity, counts) and total_weight(items, counts) == 0
  }

  nothing = items.map(_ => 0)
  nothing_adds_nothing(items, nothing)
  prove is_allowed(items, catalog.capacity, nothing)
}

pub proof fn has_no_more_entries_than_items(catalog: Catalog) {
  require catalog.is_faithful()
  claim catalog.entries.size <= catalog.given.size

  pigeonhole_in_range(catalog.entries, entry => entry.item, 0, catalog.given.size)
}
