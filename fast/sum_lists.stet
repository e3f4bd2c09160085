// Finds the least sum of some entries that other entries can complete, by meeting in the middle.
// Where few sums can be made, listing them is much quicker than a bit for every number.
//
// window.stet won't do for this, since it only looks at the bundles that it has room for, and can't
// say which share of a total is the least. Ties depend on that, so this tries every sum or gives
// up. It only asks whether a sum can be made, so its lists needn't be in order, which is quicker.

import ./budget { GaveUp }
import ./catalog { Entry }

// A list's positions have to fit in a u16.
const max_sums = 1 << 15

// A listed sum takes at most this many of the table's cells in memory, with its share of the index.
const cells_per_sum = 8

// Each sum that it lists is a unit of work.
pub type Lister { max_size: Size, pub readonly work_left: i128 }

// It gives up before it takes more memory than a table of so many `cells`.
pub fn Lister.new(cells: Int, work: i128) -> Lister {
  Lister { max_size: min(cells / cells_per_sum, max_sums), work_left: work }
}

// Returns the least sum of `few` that `others` can bring to exactly `target`. All must be loose.
pub fn Lister.least_part(edit self, few: [Entry], others: [Entry], target: Int) -> Int?
    fails GaveUp {
  // Each round tries the sums up to that of one more of the lightest bundles, which are about three
  // times as many.
  (parts, rests) = (bundles_of(few), bundles_of(others))
  var tried = -1, reach = 0
  for weight in reverse parts {
    reach = min(reach + weight, target)
    var candidates = unsummed()
    for part in parts { @offer(edit candidates, part, reach) }
    candidates.retain(sum => sum > tried)

    // Listing the others' sums costs too much to do for only a few more candidates.
    is_last = reach == min(target, parts.sum())
    if not is_last and candidates.size < fewest_worth_trying(rests) { continue }
    if @least_completed(candidates, reach, rests, target) is some(least) { return least }
    if is_last { break }
    tried = reach
  }

  none
}

// A candidate is unlikely to be completed until there are about as many as the gaps between the
// weights' sums are wide.
fn fewest_worth_trying(weights: [Int]) -> Int { (weights.sum() >> min(weights.size + 1, 62)) + 4 }

// Returns weights from which any count of each entry can be made. The heaviest come first, since
// few of them go together, and so a list of sums stays short for longer.
fn bundles_of(entries: [Entry]) -> List<Int> {
  var weights = List<Int>()
  weights.reserve(entries.size)
  for entry in entries {
    var left = entry.limit
    while left > 0 {
      weights.push((left - left / 2) * entry.weight)
      left /= 2
    }
  }

  weights.sort_with((a, b) => a > b)
  weights
}

fn unsummed() -> List<Int> { [0] }

// Returns the least candidate that some of the weights bring to `target`. None is above `reach`.
fn Lister.least_completed(
  edit self,
  candidates: [Int],
  reach: Int,
  weights: [Int],
  target: Int,
) -> Int? fails GaveUp {
  // If most of the weights are needed, there are fewer sums of those that are left out.
  surplus = weights.sum() - target
  is_left_out = surplus + reach < target
  last = min(surplus + reach, target)

  var indexed = unsummed(), added = unsummed()
  for weight in weights {
    edit shorter = if indexed.size <= added.size * candidates.size { indexed } else { added }
    @offer(edit shorter, weight, last)
  }

  @spend(indexed.size + added.size * candidates.size)
  index = Index(indexed)
  var least: Int? = none
  for candidate in candidates {
    if least is some(found) and found <= candidate { continue }
    wanted = if is_left_out { surplus + candidate } else { target - candidate }
    if added.any(sum => index.has(wanted - sum)) { least = candidate }
  }

  least
}

// Lists each sum again with `weight` added, unless that's above `last`.
fn Lister.offer(edit self, edit sums: List<Int>, weight: Int, last: Int) fails GaveUp {
  if weight > last { return }
  size = sums.size
  if size > @max_size / 2 { fail GaveUp {} }
  @spend(size)
  sums.grow_by(size, 0)
  kept = add_to_each(sums[..size], weight, last, edit sums[size..])
  sums.truncate(size + kept)
}

fn add_to_each(sums: [Int], weight: Int, last: Int, edit raised: [Int]) -> Size {
  require raised.size == sums.size

  var kept: Size = 0
  for sum in sums {
    raised[kept] = sum + weight
    kept += Int(sum + weight <= last)
  }

  kept
}

fn Lister.spend(edit self, work: Int) fails GaveUp {
  @work_left -= work
  if @work_left < 0 { fail GaveUp {} }
}

// A hash table of chains, which unlike a Set is built without a branch. A link is one more than a
// position in `sums`, and 0 ends a chain.
type Index { sums: [Int], shift: Int where 0 <= it < 64, heads: List<u16>, links: List<u16> }

fn Index.new(sums: [Int]) -> Index {
  // Most chains are empty, so that the processor can predict a miss.
  bits = sums.size.bit_width() + 3
  var heads = List.filled(1 << bits, u16(0)), links = List.filled(sums.size, u16(0))
  for at, sum in sums {
    links[at] = replace(edit heads[hash(sum, 64 - bits)], u16(at + 1))
  }

  Index { sums, shift: 64 - bits, heads, links }
}

inline fn hash(sum: Int, shift: Int) -> Int {
  Int((u64.wrap(sum) *% 0x9e37_79b9_7f4a_7c15) >> shift)
}

inline fn Index.has(self, sum: Int) -> Bool {
  var link = @heads[hash(sum, @shift)]
  while link != 0 {
    if @sums[link - 1] == sum { return true }
    link = @links[link - 1]
  }

  false
}
