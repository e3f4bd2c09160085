// Finds the bundles whose weights come closest to a target, by meeting in the middle.
//
// sum_lists.stet won't do for the filler, since it only finds a sum that meets its target exactly,
// and doesn't know which bundles made it. A window keeps its sums in order, with a way back from
// each, and when it's full it still has an answer.

// Three lists of 16-byte sums are alive at once, and a list of 24-byte bundles that may have room
// for twice what it holds.
pub const bytes_per_sum = 128

// If its lists grow slowly, a window is full after this much work for each sum that it may list.
const work_per_sum = 16

// So many copies of something, and what they weigh together.
pub data Bundle { owner: Size, copies: Int, weight: Int }

// `bundle` is the position of the one that first made this sum, from the sum of earlier ones.
data Sum { weight: Int, bundle: Size }

// Each half lists the sums of its bundles up to `goal`, in order. Each is a unit of work.
pub type Window {
  pub readonly goal: Int,
  pub readonly total: i128 = 0,
  pub readonly work: Int = 0,
  max_sums: Int,
  is_at_least: Bool,
  bundles: List<Bundle> = [],
  halves: [List<Sum>; 2],
}

// It comes close to a target from below, unless it `is_at_least`.
pub fn Window.new(goal: Int, max_sums: Int, is_at_least: Bool = false) -> Window {
  Window { goal, max_sums, is_at_least, halves: [unsummed(), unsummed()] }
}

fn unsummed() -> List<Sum> { [Sum { weight: 0, bundle: 0 }] }

// Returns false if it's full. An owner's bundles share a half, or the two would repeat each other.
pub fn Window.add(edit self, bundle: Bundle) -> Bool {
  edit half = @halves[bundle.owner % 2]
  if max(2 * half.size, @bundles.size) > @max_sums or @work > work_per_sum * @max_sums {
    return false
  }

  half = with_weight(half, Sum { weight: bundle.weight, bundle: @bundles.size }, @goal)
  @work += half.size
  @total += bundle.weight
  @bundles.push(bundle)
  true
}

// Merges the sums with those that have one more bundle, and are no more than `last`.
fn with_weight(sums: [Sum], added: Sum, last: Int) -> List<Sum> {
  raised = sums[..sums.partition_point(sum => sum.weight <= last - added.weight)]
  var merged = List<Sum>(), next: Size = 0
  merged.reserve_exact(sums.size + raised.size)
  for sum in raised {
    weight = sum.weight + added.weight
    while next < sums.size and sums[next].weight <= weight {
      merged.push(sums[next])
      next += 1
    }

    if sums[next - 1].weight < weight { merged.push(Sum { weight, bundle: added.bundle }) }
  }

  merged.extend(sums[next..])
  merged
}

// Returns the bundles of the pair of sums that's closest to `target`, or none of them if no pair is
// on the right side of it.
pub fn Window.closest(self, target: Int) -> List<Bundle> {
  [first, second] = @halves
  var best = (0, 0), least_miss = i128.max_value(), end = second.size
  for a in first {
    wanted = target - a.weight
    while end > 0 and second[end - 1].weight > wanted - Int(@is_at_least) { end -= 1 }
    b = second.get(if @is_at_least { end } else { end - 1 }) else continue
    miss = (i128(wanted) - b.weight).abs()
    if miss < least_miss { (best, least_miss) = ((a.weight, b.weight), miss) }
  }

  @bundles_of(first, best.0) + @bundles_of(second, best.1)
}

fn Window.bundles_of(self, half: [Sum], weight: Int) -> List<Bundle> {
  var bundles = List<Bundle>(), left = weight
  while left > 0 {
    bundle = @bundles[half[half.partition_point(sum => sum.weight < left)].bundle]
    bundles.push(bundle)
    left -= bundle.weight
  }

  bundles
}
