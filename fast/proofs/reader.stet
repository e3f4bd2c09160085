// Why a reader loses nothing that the items said, whether it ends with a catalog or a list.
part of reader

spec fn are_loose(entries: [Entry], items: [Item]) -> Bool {
  every entry in entries { group_of(entry, items) is none }
}

spec fn is_run(run: Run, members: [Entry], items: [Item]) -> Bool {
  run.start < run.end <= members.size
    and every at in run.start..run.end { group_of(members[at], items) == run.name }
}

spec fn run_start(runs: [Run], rank: Int) -> Int {
  if 0 < rank <= runs.size { runs[rank - 1].end } else { 0 }
}

// Whether each member is in just one run, which has its group's name.
spec fn are_runs(runs: [Run], members: [Entry], items: [Item]) -> Bool {
  run_start(runs, runs.size) == members.size and every rank, run in runs {
    is_run(run, members, items) and run.start == run_start(runs, rank)
  }
}

pub spec fn Reader.is_faithful(self, loose: [Entry]) -> Bool {
  stand_for(loose + @members, @given, @capacity)
    and are_loose(loose, @given)
    and are_runs(@runs, @members, @given)
}

// Whether each group's name is still known, from an item that's no later than any of its members.
pub spec fn Reader.keeps_names(self) -> Bool {
  (every idler in @idlers {
    @given.get(idler.item) is some(item)
      and item.weight == idler.weight
      and item.value == idler.value
      and item.rule is :one_of(name)
      and name == idler.name
  })
    and every at, item in @given {
      if item.rule is :one_of(name) {
        (any entry in @members { entry.item <= at and group_of(entry, @given) == name })
          or any idler in @idlers { idler.item <= at and idler.name == name }
      }
    }
}

// Whether each item is either blank so far, or stands in for the one that was given.
spec fn are_restored(items: [Item], given: [Item], capacity: Int) -> Bool {
  items.size == given.size
    and every at, item in items { item == blank_item or stands_in(item, given[at], capacity) }
}

proof fn restored_stand_in(reader: Reader, loose: [Entry], items: [Item]) {
  require reader.is_faithful(loose), reader.keeps_names()
  require are_restored(items, reader.given, reader.capacity)
  require every entry in loose + reader.members { items[entry.item] != blank_item }
  require every idler in reader.idlers { items[idler.item] != blank_item }
  claim every at, item in reader.given { stands_in(items[at], item, reader.capacity) }
  claim every at, item in reader.given {
    if item.rule is :one_of(_) {
      any kept in 0..at + 1 { items[kept].rule == item.rule }
    }
  }
}

spec fn count_in_runs(runs: [Run], members: [Entry], entry: Entry) -> Int {
  runs.sum(run => if run.start <= run.end <= members.size {
    members[run.start..run.end].count_of(entry)
  } else {
    0
  })
}

proof fn first_runs_tile(runs: [Run], members: [Entry], items: [Item], entry: Entry, end: Int) {
  require are_runs(runs, members, items), 0 <= end <= runs.size
  decreases end
  claim count_in_runs(runs[..end], members, entry)
    == members[..run_start(runs, end)].count_of(entry)

  if end > 0 { first_runs_tile(runs, members, items, entry, end - 1) }
}

spec fn in_order(runs: [Run], order: [Int]) -> [Run] {
  order.map(place => runs.get(place) else Run { name: "", start: 0, end: 0 })
}

proof fn order_is_permutation(runs: [Run], order: [Int]) {
  require order.all_distinct(place => place), every place in order { 0 <= place < runs.size }
  require every place in 0..runs.size { order.has(place) }
  claim is_permutation(in_order(runs, order), runs)

  places = range_list(0, runs.size)
  prove every place in order + places { order.count_of(place) == 1 and places.count_of(place) == 1 }
  permutation_map(order, places, place => runs.get(place) else Run { name: "", start: 0, end: 0 })
}

// In any order, the runs have each member once.
proof fn runs_tile(runs: [Run], sorted: [Run], members: [Entry], items: [Item]) {
  require are_runs(runs, members, items), is_permutation(sorted, runs)
  claim every run in sorted { is_run(run, members, items) }
  claim every entry: Entry {
    count_in_runs(sorted, members, entry) == members.count_of(entry)
  } by {
    first_runs_tile(runs, members, items, entry, runs.size)
  }
}
