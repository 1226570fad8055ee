// Works out how many bits some usages take under a Huffman code, without making the code.

// Some symbols, or nodes of a Huffman tree, that have the same weight. In an edit, the count is how
// many more there would be, and may be negative.
pub data Run { weight: Int, count: Int }

// A run of nodes, which are all leaves or all inner nodes.
pub data Nodes { weight: Int, count: Int, is_leaf: Bool }

// Drops the edits of unused symbols, and sorts the rest.
pub fn sort_edits(edit edits: List<Run>) {
  edits.retain(run => run.weight > 0)
  edits.sort_by_int(run => run.weight)
}

// Adds each edit's count to the run of its weight. Both lists are in order of weight.
pub fn with_edits(runs: [Run], edits: [Run]) -> List<Run> {
  var merged = List<Run>(), next = 0
  merged.reserve(runs.size + edits.size)
  for change in edits {
    while next < runs.size and runs[next].weight <= change.weight {
      merged.push(runs[next])
      next += 1
    }

    push_run(edit merged, change)
  }

  merged.extend(runs[next..])
  merged.retain(run => run.count > 0)
  merged
}

pub inline fn push_run(edit runs: List<Run>, run: Run) {
  if edit runs.last() is some(last) and last.weight == run.weight {
    last.count += run.count
  } else {
    runs.push(run)
  }
}

// Returns the nodes of the Huffman tree in order of weight, as far as `limit`. It pairs up a whole
// run at a time, and an odd one out waits for the next run.
pub fn nodes_up_to(leaves: [Run], limit: Int = Int.max_value()) -> List<Nodes> {
  var nodes = List<Nodes>(), inner = List<Run>(), next_leaf = 0, next_inner = 0, waiting = 0
  nodes.reserve(4 * leaves.size)
  inner.reserve(4 * leaves.size)
  while next_leaf < leaves.size or next_inner < inner.size {
    is_leaf = next_inner == inner.size
      or next_leaf < leaves.size and leaves[next_leaf].weight <= inner[next_inner].weight
    run = if is_leaf { leaves[next_leaf] } else { inner[next_inner] }
    if run.weight > limit { break }
    if is_leaf { next_leaf += 1 } else { next_inner += 1 }
    nodes.push(Nodes { weight: run.weight, count: run.count, is_leaf })
    pair_up(run, edit waiting, edit inner)
  }

  nodes
}

// Adds the parents of a run of nodes. `waiting` is the weight of a node that has no sibling yet, or
// else 0.
pub inline fn pair_up(run: Run, edit waiting: Int, edit parents: List<Run>) {
  var left = run.count
  if waiting > 0 {
    push_run(edit parents, Run { weight: waiting + run.weight, count: 1 })
    left -= 1
  }

  if left >= 2 {
    push_run(edit parents, Run { weight: 2 * run.weight, count: left >> 1 })
  }

  waiting = (left & 1) * run.weight
}

// Returns the size of the data, which is the total weight of the tree's inner nodes. A symbol
// that's alone still takes a bit.
pub fn tree_bits(nodes: [Nodes]) -> Int {
  if nodes is [alone] { return alone.weight }
  nodes.sum(run => if run.is_leaf { 0 } else { run.weight * run.count })
}

// The boundary below one depth of a tree. The `deeper` lightest nodes are below it, and of those
// the heaviest weighs `below`. The next node weighs `above`.
pub data Boundary { deeper: Int, below: Int, above: Int }

// Returns the boundary below the root, and then below each depth that has nodes under it.
pub fn boundaries(nodes: [Nodes]) -> List<Boundary> {
  var found = List<Boundary>(), end = nodes.size
  var count = nodes.sum(run => run.count), inner = (count - 1) / 2, deeper = count - 1
  while deeper > 0 {
    // `count` and `inner` are how many nodes and inner nodes the runs before `end` have.
    while count - nodes[end - 1].count >= deeper {
      end -= 1
      count -= nodes[end].count
      if not nodes[end].is_leaf { inner -= nodes[end].count }
    }

    last = nodes[end - 1]
    above = if count > deeper { last.weight } else { nodes[end].weight }
    found.push(Boundary { deeper, below: last.weight, above })
    deeper = 2 * (inner - if last.is_leaf { 0 } else { count - deeper })
  }

  found
}
