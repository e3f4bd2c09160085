// Takes what gives the most value for its weight first. That's quick, and with many small items
// it's nearly the best. It also finds the price at which `ceiling.at_price` is tightest.

import ./ceiling { Price }
import ./entries { Amount, Entry, Positive, starts_stage }

// A way to gain value by adding weight: one more copy of an entry, or in a group, a move to an
// entry from the lighter one that it `replaces`. Entries are named by their positions.
pub type Step { entry: Size, replaces: Size?, weight: Amount, value: Positive }

// Returns the steps with the densest first. A step comes after the one to the entry it replaces.
pub fn steps_of(entries: [Entry]) -> List<Step> {
  var steps = List<Step>(), start: Size = 0
  for end in 1..=entries.size {
    if end == entries.size or starts_stage(entries, end) {
      steps.append(steps_through(entries, start, end))
      start = end
    }
  }

  steps.sort_with(is_denser)
  steps
}

// Returns the steps along the upper convex hull of one stage, so none is denser than the one
// before.
fn steps_through(entries: [Entry], start: Size, end: Size) -> List<Step> {
  var order = List.filled_by(end - start, offset => Size(start + offset))
  order.sort_by(at => (entries[at].weight, -entries[at].value))

  var hull = List<Step>()
  for at in order {
    if hull.last() is some(last) and entries[last.entry].value >= entries[at].value { continue }
    var step = step_to(entries, at, hull.last()?.entry)
    while hull.last() is some(last) and is_denser(step, last) {
      step = step_to(entries, at, last.replaces)
      hull.pop()
    }

    hull.push(step)
  }

  hull
}

fn step_to(entries: [Entry], at: Size, replaces: Size?) -> Step {
  Entry { weight, value, .. } = entries[at]
  lighter = replaces else return Step { entry: at, replaces, weight, value }
  Step {
    entry: at,
    replaces,
    weight: weight - entries[lighter].weight,
    value: value - entries[lighter].value,
  }
}

fn is_denser(a: Step, b: Step) -> Bool { i128(a.value) * b.weight > i128(b.value) * a.weight }

// Returns the density of the first step that doesn't wholly fit, or zero if they all do.
pub fn marginal_price(entries: [Entry], steps: [Step], capacity: Amount) -> Price {
  var room = capacity
  for step in steps {
    weight = step.weight * entries[step.entry].limit
    if weight > room { return Price { value: step.value, per_weight: step.weight } }
    room -= weight
  }

  Price { value: 0, per_weight: 1 }
}

// Adds to an allowed selection each step that there's still room for.
pub fn fill(entries: [Entry], steps: [Step], capacity: Amount, edit counts: [Int]) {
  var room = capacity, held = Map<Text, Size>()
  for at, entry in entries {
    room -= counts[entry.item] * entry.weight
    if entry.group is some(group) and counts[entry.item] > 0 { held[group] = at }
  }

  for step in steps {
    entry = entries[step.entry]
    if entry.group is some(group) {
      if step.weight > room or held.get(group) != step.replaces { continue }
      if step.replaces is some(lighter) { counts[entries[lighter].item] = 0 }
      counts[entry.item] = 1
      held[group] = step.entry
      room -= step.weight
    } else {
      copies = min(entry.most_within(room), entry.limit - counts[entry.item])
      counts[entry.item] += copies
      room -= copies * entry.weight
    }
  }
}
