// Why a catalog can stand in for the caller's items.
part of catalog

// Whether the counts up to `limit` are just those that the rule allows and there's room for.
spec fn is_limit(limit: Int, weight: Int, rule: Rule, capacity: Int) -> Bool {
  obeys(rule, limit) and every count: Int {
    if obeys(rule, count) and count * weight <= capacity { count <= limit }
  }
}

spec fn stands_for(entry: Entry, items: [Item], capacity: Int) -> Bool {
  item = items.get(entry.item) else return false
  entry.weight == item.weight
    and entry.value == item.value
    and is_limit(entry.limit, item.weight, item.rule, capacity)
}

spec fn is_useless(item: Item, capacity: Int) -> Bool {
  item.value == 0 or is_limit(0, item.weight, item.rule, capacity)
}

spec fn is_listed(entries: [Entry], at: Int) -> Bool {
  any entry in entries { entry.item == at }
}

// Whether each item has just one entry, or else can add nothing.
spec fn stand_for(entries: [Entry], items: [Item], capacity: Int) -> Bool {
  (every entry in entries { stands_for(entry, items, capacity) })
    and entries.all_distinct(entry => entry.item)
    and every at, item in items {
      item.weight >= 0
        and obeys(item.rule, 0)
        and (is_useless(item, capacity) or is_listed(entries, at))
    }
}

spec fn group_of(entry: Entry, items: [Item]) -> Text? {
  if items.get(entry.item)?.rule is some(:one_of(name)) { name } else { none }
}

spec fn are_loose(entries: [Entry], items: [Item]) -> Bool {
  every entry in entries { group_of(entry, items) is none }
}

// Whether a span has all of one group's entries, and no others.
spec fn is_group(entries: [Entry], span: Span, items: [Item]) -> Bool {
  first = entries.get(span.start) else return false
  group_of(first, items) is not none and every at, entry in entries {
    (group_of(entry, items) == group_of(first, items)) == (span.start <= at < span.end)
  }
}

spec fn are_stages(entries: [Entry], loose_count: Int, groups: [Span], items: [Item]) -> Bool {
  is_laid_out(entries.size, loose_count, groups)
    and (every at in 0..loose_count { group_of(entries[at], items) is none })
    and every group in groups { is_group(entries, group, items) }
}

spec fn is_run(run: Run, members: [Entry], items: [Item]) -> Bool {
  run.start < run.end <= members.size
    and every at in run.start..run.end { group_of(members[at], items) == run.name }
}

spec fn run_start(runs: [Run], rank: Int) -> Int {
  if 0 < rank <= runs.size { runs[rank - 1].end } else { 0 }
}

// Whether each member is in just one run, which has its group's name.
spec fn are_runs(runs: [Run], members: [Entry], items: [Item]) -> Bool {
  run_start(runs, runs.size) == members.size and every rank, run in runs {
    is_run(run, members, items) and run.start == run_start(runs, rank)
  }
}

spec fn Listing.is_faithful(self) -> Bool {
  stand_for(@loose + @members, @given, @capacity)
    and are_loose(@loose, @given)
    and are_runs(@runs, @members, @given)
}

spec fn count_in_runs(runs: [Run], members: [Entry], entry: Entry) -> Int {
  runs.sum(run => if run.start <= run.end <= members.size {
    members[run.start..run.end].count_of(entry)
  } else {
    0
  })
}

proof fn first_runs_tile(runs: [Run], members: [Entry], items: [Item], entry: Entry, end: Int) {
  require are_runs(runs, members, items), 0 <= end <= runs.size
  decreases end
  claim count_in_runs(runs[..end], members, entry)
    == members[..run_start(runs, end)].count_of(entry)

  if end > 0 { first_runs_tile(runs, members, items, entry, end - 1) }
}

// In any order, the runs have each member once.
proof fn runs_tile(runs: [Run], sorted: [Run], members: [Entry], items: [Item]) {
  require are_runs(runs, members, items), is_permutation(sorted, runs)
  claim every run in sorted { is_run(run, members, items) }
  claim every entry: Entry {
    count_in_runs(sorted, members, entry) == members.count_of(entry)
  } by {
    first_runs_tile(runs, members, items, entry, runs.size)
  }
}

proof fn one_more_group(
  entries: [Entry],
  loose_count: Int,
  groups: [Span],
  start: Size,
  name: Text,
  items: [Item],
) {
  require start < entries.size <= 1 << 48, are_stages(entries[..start], loose_count, groups, items)
  require every at, entry in entries { (group_of(entry, items) == name) == (at >= start) }
  claim are_stages(entries, loose_count, groups + [Span { start, end: entries.size }], items)
}

proof fn nothing_adds_nothing(items: [Item], counts: [Int]) {
  require every count in counts { count == 0 }
  claim total_weight(items, counts) == 0 and total_value(items, counts) == 0
}

// What the totals become when an item that wasn't taken is.
proof fn totals_with(items: [Item], counts: [Int], at: Int, count: Int) {
  require 0 <= at < counts.size, counts[at] == 0
  decreases items.size

  spec raised = counts.with_item_at(at, count)
  claim total_weight(items, raised)
    == total_weight(items, counts) + if at < items.size { count * items[at].weight } else { 0 }
  claim total_value(items, raised)
    == total_value(items, counts) + if at < items.size { count * items[at].value } else { 0 }

  if items.size > 0 { totals_with(items[..items.size - 1], counts, at, count) }
}
