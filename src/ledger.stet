// Keeps each symbol's usage, and the exact number of bits that the bundles and the codes would take
// in a packed file. A change is priced without visiting the baskets or the symbols that it leaves
// alone.
import ./bundles { Bundles, Symbol }
import ./code_table

// How much each symbol's usage would rise or fall.
pub type Changes = Map<Symbol, Int>

// Some symbols, or nodes of a Huffman tree, that have the same weight.
data Run { weight: Int, count: Int }

// A bundle that isn't used isn't in the table, so it costs nothing.
pub type Ledger {
  usages: List<Int>,
  runs: List<Run>,  // The usages that aren't 0, in order. There are far fewer runs than symbols.
  table_bits: Int,
  pub readonly bits: Int,
}

// Starts with the usage of each product, and no bundles.
pub fn Ledger.new(take usages: List<Int>) -> Ledger {
  runs = with_edits([], usages.map(usage => Run { weight: usage, count: 1 }))
  Ledger { usages, table_bits: 0, bits: huffman_bits(runs), runs }
}

// A bundle that's on trial is past the end of the list.
pub inline fn Ledger.usage(self, symbol: Int) -> Int { @usages.get(symbol) else 0 }

pub fn Ledger.total_usage(self) -> Int { @usages.sum() }

// Returns how much smaller the changes would make the table and the data together.
pub fn Ledger.saving(self, changes: Changes, bundles: Bundles) -> Int {
  @bits - @table_bits_after(changes, bundles) - huffman_bits(@runs_after(changes))
}

// Makes the changes only if they save at least `least` bits. Nothing else changes a Ledger.
pub fn Ledger.accept(edit self, changes: Changes, bundles: Bundles, least: Size) -> Bool {
  claim result == ((old self).saving(changes, bundles) >= least)
  claim if result { @bits <= old @bits - least } else { identical(self, old self) }

  saving = @saving(changes, bundles)
  if saving < least { return false }

  @bits -= saving
  @runs = @runs_after(changes)
  @table_bits = @table_bits_after(changes, bundles)
  @usages.grow_to(bundles.symbol_count(), 0)
  for symbol, change in changes { @usages[symbol] += change }
  true
}

fn Ledger.table_bits_after(self, changes: Changes, bundles: Bundles) -> Int {
  var bits = @table_bits
  for symbol, change in changes {
    if symbol < bundles.product_count { continue }
    entries = Int(@usage(symbol) + change > 0) - Int(@usage(symbol) > 0)
    bits += entries * code_table.bundle_bits(bundles.size_of(symbol), bundles.product_count)
  }

  bits
}

fn Ledger.runs_after(self, changes: Changes) -> List<Run> {
  var edits = List<Run>()
  for symbol, change in changes {
    edits.push(Run { weight: @usage(symbol), count: -1 })
    edits.push(Run { weight: @usage(symbol) + change, count: 1 })
  }

  with_edits(@runs, edits)
}

// Adds each edit's count to the run of its weight.
fn with_edits(runs: [Run], take edits: List<Run>) -> List<Run> {
  edits.retain(run => run.weight > 0)
  edits.sort_by(run => run.weight)

  var merged = List<Run>(), done = 0
  for run in edits {
    end = done + runs[done..].partition_point(earlier => earlier.weight <= run.weight)
    merged.extend(runs[done..end])
    done = end
    push_run(edit merged, run)
  }

  merged.extend(runs[done..])
  merged.retain(run => run.count > 0)
  merged
}

inline fn push_run(edit runs: List<Run>, run: Run) {
  if edit runs.last() is some(last) and last.weight == run.weight {
    last.count += run.count
  } else {
    runs.push(run)
  }
}

// Returns the size of the data under a Huffman code, which is the total weight of the tree's inner
// nodes. It pairs up a whole run at a time, and an odd one out waits for the next run.
fn huffman_bits(leaves: [Run]) -> Int {
  if leaves is [Run { weight, count: 1 }] { return weight }

  var inner = List<Run>(), next_leaf = 0, next_inner = 0, waiting: Int? = none, total = 0
  while next_leaf < leaves.size or next_inner < inner.size {
    is_leaf = next_inner == inner.size
      or next_leaf < leaves.size and leaves[next_leaf].weight <= inner[next_inner].weight
    run = if is_leaf { leaves[next_leaf] } else { inner[next_inner] }
    if is_leaf { next_leaf += 1 } else { next_inner += 1 }

    var left = run.count
    if waiting.take() is some(odd) {
      push_run(edit inner, Run { weight: odd + run.weight, count: 1 })
      total += odd + run.weight
      left -= 1
    }

    if left >= 2 {
      push_run(edit inner, Run { weight: 2 * run.weight, count: left / 2 })
      total += 2 * run.weight * (left / 2)
    }

    if left % 2 == 1 { waiting = run.weight }
  }

  total
}
