// What a tally knows about a plan, whose counts may go on past the items so far.
part of current

spec fn group_of(item: Item) -> Text? {
  if item.rule is :one_of(name) | :exactly_one_of(name) { name } else { none }
}

// Whether the counts are in their ranges, and take no two items from one group.
spec fn keeps_limits(items: [Item], counts: [Int]) -> Bool {
  items.size <= counts.size
    and (every at, item in items { obeys(item.rule, counts[at]) })
    and every b in 0..items.size {
      every a in 0..b {
        if items[a].rule is :one_of(_) | :exactly_one_of(_) and items[a].rule == items[b].rule {
          counts[a] == 0 or counts[b] == 0
        }
      }
    }
}

// Whether these are the groups that are required or taken from, and no others.
spec fn are_groups(groups: Map<Text, Bool>, items: [Item], counts: [Int]) -> Bool {
  items.size <= counts.size
    and (every at, item in items {
      if group_of(item) is some(name) {
        (counts[at] == 0 or groups.get(name) is some(true))
          and (item.rule is :one_of(_) or groups.has(name))
      }
    })
    and every name, is_taken in groups {
      any at, item in items {
        group_of(item) == name
          and if is_taken { counts[at] == 1 } else { item.rule is :exactly_one_of(_) }
      }
    }
}
