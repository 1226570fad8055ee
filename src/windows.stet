// Finds the exact size of the data under a Huffman code after a small change of usages, by looking
// at just the few weights that are near the boundaries between the tree's depths.
//
// It's the package-merge algorithm. Each depth has a sorted list of the leaves and of the pairs
// from the depth below, and the tree takes the lightest part of each list. Here each depth has a
// window of weights, and whatever is outside it is treated as if it lay on the window's edge. If
// the answer then takes all that's lighter than each window and nothing that's heavier, the true
// weights couldn't have led to a better one. Otherwise there's no answer, and new windows are
// needed.
import ./huffman { Boundary, Nodes, Run }

// `leaves` has those from `low` to `high`. The lighter ones are only counted and added up.
data Window { low: Int, high: Int, leaves: List<Run>, lighter: Int, lighter_weight: Int }

// The deepest window comes first, and has all the lightest leaves.
pub type Windows { windows: List<Window>, leaf_count: Int }

// A window reaches this fraction of its weight to each side of its boundary, or more if it must.
const first_margin = 2048

// The deepest window is the first whose boundary is no heavier than this, or a few times this.
const light_weight = 8

// Windows with this many runs of leaves are quicker to use than to improve.
const narrow_enough = 256

// Puts the windows around the boundaries of the tree that has these leaves and nodes.
pub fn Windows.new(leaves: [Run], nodes: [Nodes]) -> Windows {
  boundaries = huffman.boundaries(nodes)
  var best = Windows.narrowest(leaves, boundaries, light_weight), light = 4 * light_weight

  // A gap among the light leaves widens every window, unless the deepest one reaches past it. That
  // one then has all the leaves up to `light`, so it's only tried while those are few.
  var work = best.work_among(leaves)
  while light < (leaves.last()?.weight else 0)
      and narrow_enough + 4 * leaves.partition_point(run => run.weight <= light) < work {
    other = Windows.narrowest(leaves, boundaries, light)
    if other.work_among(leaves) < work { (work, best) = (other.work_among(leaves), other) }
    light *= 4
  }

  best
}

// Windows that give no price leave all the leaves to be gone through.
fn Windows.work_among(self, leaves: [Run]) -> Int {
  @size() + if @bits_after([]) is none { leaves.size } else { 0 }
}

// Returns the narrowest windows that give a price, with the deepest at about `light`.
fn Windows.narrowest(leaves: [Run], boundaries: [Boundary], light: Int) -> Windows {
  deepest = boundaries.find_where(boundary => boundary.below <= light) else boundaries.size - 1
  used = boundaries[..deepest + 1]
  var margin = first_margin
  while margin > 1 and Windows.around(leaves, used, 2 * margin).bits_after([]) is none {
    margin /= 2
  }

  Windows.around(leaves, used, margin)
}

fn Windows.around(leaves: [Run], boundaries: [Boundary], margin: Int) -> Windows {
  var windows = List<Window>(), passed = 0, lighter = 0, lighter_weight = 0
  for depth in reverse 0..boundaries.size {
    Boundary { below, above, .. } = boundaries[depth]

    // Nothing is known of the pairs that weigh over twice the last window's `high`.
    var high = above + above.ceil_div(margin), low = 0
    if windows.last() is some(deeper) {
      high = min(high, 2 * deeper.high)
      low = min(below - below.ceil_div(margin), high)
    }

    while passed < leaves.size and leaves[passed].weight < low {
      lighter += leaves[passed].count
      lighter_weight += leaves[passed].count * leaves[passed].weight
      passed += 1
    }

    inside = leaves[passed..][..leaves[passed..].partition_point(run => run.weight <= high)]
    windows.push(Window { low, high, leaves: inside.list(), lighter, lighter_weight })
  }

  Windows { windows, leaf_count: leaves.sum(run => run.count) }
}

// Returns how many runs of leaves a price has to go through.
pub fn Windows.size(self) -> Size { @windows.sum(window => window.leaves.size) }

// Makes some edits, which are in order of weight.
pub fn Windows.apply(edit self, edits: [Run]) {
  var sweep = Sweep { edits }
  for edit window in @windows {
    inside = sweep.pass(window.low, window.high)
    window.lighter += sweep.count
    window.lighter_weight += sweep.weight
    if not inside.is_empty() { window.leaves = huffman.with_edits(window.leaves, inside) }
  }

  @leaf_count += edits.sum(run => run.count)
}

// The edits that are still ahead, and the count and weight of those that have been passed.
data Sweep { edits: [Run], count: Int = 0, weight: Int = 0 }

// Passes the edits below `low`, and returns those from there to `high`.
inline fn Sweep.pass(edit self, low: Int, high: Int) -> [Run] {
  while @edits.first() is some(run) and run.weight < low {
    @count += run.count
    @weight += run.count * run.weight
    @edits = @edits[1..]
  }

  @edits[..@edits.find_where(run => run.weight > high) else @edits.size]
}

// One depth's list. It has `lighter` nodes that count as `low`, of which `lighter_leaves` are
// leaves that really weigh `lighter_weight`. Then come its runs, from `start` in a list for all the
// depths.
data Level { low: Int, lighter: Int, lighter_leaves: Int, lighter_weight: Int, start: Int }

// Returns the size of the data after some edits, which are in order of weight. It's none if a
// boundary would leave its window.
pub fn Windows.bits_after(self, edits: [Run]) -> Int? {
  leaf_count = @leaf_count + edits.sum(run => run.count)
  if leaf_count < 2 or @windows.is_empty() { return none }

  var levels = List<Level>(), nodes = List<Nodes>(), pairs = List<Run>(), edited = List<Run>()
  var sweep = Sweep { edits }
  levels.reserve(@windows.size)
  for i, window in @windows {
    inside = sweep.pass(window.low, window.high)
    if not inside.is_empty() { edited = huffman.with_edits(window.leaves, inside) }
    leaves = if inside.is_empty() { window.leaves[..] } else { edited[..] }
    below = levels.last() else {
      nodes = huffman.nodes_up_to(leaves, window.high)
      nodes.reserve(256)
      levels.push(Level { low: 0, lighter: 0, lighter_leaves: 0, lighter_weight: 0, start: 0 })
      continue
    }

    pair_level(below, nodes[below.start..], @windows[i - 1].high, edit pairs)
    lighter_leaves = window.lighter + sweep.count
    start = nodes.size
    lighter_pairs = merge_level(leaves, pairs, window.low, window.high, edit nodes)
    levels.push(Level {
      low: window.low,
      lighter: lighter_leaves + lighter_pairs,
      lighter_leaves,
      lighter_weight: window.lighter_weight + sweep.weight,
      start,
    })
  }

  weight_taken(levels, nodes, 2 * leaf_count - 2)
}

// Pairs up a depth's list. An odd one out is paired with a node that counts as `high`.
inline fn pair_level(level: Level, runs: [Nodes], high: Int, edit pairs: List<Run>) {
  var waiting = 0
  pairs.clear()
  if level.lighter > 0 {
    huffman.pair_up(Run { weight: level.low, count: level.lighter }, edit waiting, edit pairs)
  }

  for run in runs {
    huffman.pair_up(Run { weight: run.weight, count: run.count }, edit waiting, edit pairs)
  }

  if waiting > 0 { pairs.push(Run { weight: waiting + high, count: 1 }) }
}

// Adds the leaves and pairs that are from `low` to `high`, and returns how many pairs are lighter.
inline fn merge_level(
  leaves: [Run],
  pairs: [Run],
  low: Int,
  high: Int,
  edit nodes: List<Nodes>,
) -> Int {
  var lighter = 0, next = 0
  for pair in pairs {
    if pair.weight < low {
      lighter += pair.count
      continue
    }

    if pair.weight > high { break }
    while next < leaves.size and leaves[next].weight <= pair.weight {
      nodes.push(Nodes { weight: leaves[next].weight, count: leaves[next].count, is_leaf: true })
      next += 1
    }

    nodes.push(Nodes { weight: pair.weight, count: pair.count, is_leaf: false })
  }

  for leaf in leaves[next..] {
    if leaf.weight > high { break }
    nodes.push(Nodes { weight: leaf.weight, count: leaf.count, is_leaf: true })
  }

  lighter
}

// Takes the `count` lightest nodes at the top, and two at the next depth for each that's a pair. At
// the deepest, the inner nodes have their true weights, which stand for all that's below them.
inline fn weight_taken(levels: [Level], nodes: [Nodes], count: Int) -> Int? {
  var wanted = count, total = 0, end = nodes.size
  for i, level in reverse levels {
    var left = wanted - level.lighter, leaves = level.lighter_leaves
    if left < 0 { return none }
    total += level.lighter_weight
    for run in nodes[level.start..end] {
      taken = min(run.count, left)
      counted = taken * Int(run.is_leaf | (i == 0))
      left -= taken
      leaves += counted
      total += counted * run.weight
    }

    if left > 0 { return none }
    wanted = 2 * (wanted - leaves)
    end = level.start
  }

  total
}
