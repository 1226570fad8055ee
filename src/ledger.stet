// Keeps each symbol's usage, and the exact number of bits that the bundles and the codes would take
// in a packed file. A change is priced without visiting the baskets or the symbols that it leaves
// alone.
import ./bounds { Bounds }
import ./bundles { Bundles, Symbol }
import ./code_table
import ./huffman { Run }
import ./windows { Windows }

// How much a symbol's usage would rise or fall. A list of these has each symbol once at most.
pub data Change { symbol: Symbol, by: Int }

// A bundle that isn't used isn't in the table, so it costs nothing.
pub type Ledger {
  usages: List<Int>,
  // The usages that aren't 0 are those in `runs`, with the edits in `pending`. Most changes are
  // priced by `windows` alone, so the runs are seldom brought up to date.
  runs: List<Run>,
  pending: List<Run> = [],
  windows: Windows,
  table_bits: Int = 0,
  pub readonly bits: Int,
}

// How many edits may be pending.
const most_pending = 4096

// What the ledger would come to after some changes.
data Price { edits: List<Run>, table_bits: Int, saving: Int, is_in_windows: Bool }

// Starts with the usage of each product, and no bundles.
pub fn Ledger.new(take usages: List<Int>) -> Ledger {
  runs = with_unsorted_edits([], usages.map(usage => Run { weight: usage, count: 1 }))
  nodes = huffman.nodes_up_to(runs)
  Ledger { usages, windows: Windows.new(runs, nodes), bits: huffman.tree_bits(nodes), runs }
}

// A bundle that's on trial is past the end of the list.
pub inline fn Ledger.usage(self, symbol: Int) -> Int { @usages.get(symbol) else 0 }

pub inline fn Ledger.prefetch(self, symbol: Int) { @usages.prefetch(symbol) }

pub fn Ledger.total_usage(self) -> Int { @usages.sum() }

// Returns how much smaller the changes would make the table and the data together.
pub fn Ledger.saving(self, changes: [Change], bundles: Bundles) -> Int {
  @price(changes, bundles).saving
}

pub fn Ledger.window_size(self) -> Size { @windows.size() }

// Returns none if fewer than two symbols are used.
pub fn Ledger.bounds(self) -> Bounds? {
  runs = with_unsorted_edits(@runs, @pending)
  if runs.sum(run => run.count) < 2 { none } else { Bounds.new(runs) }
}

// Makes the changes only if they save at least `least` bits. Nothing else changes a Ledger.
pub fn Ledger.accept(edit self, changes: [Change], bundles: Bundles, least: Size) -> Bool {
  claim result == ((old self).saving(changes, bundles) >= least)
  claim if result { @bits <= old @bits - least } else { identical(self, old self) }

  price = @price(changes, bundles)
  if price.saving < least { return false }

  @bits -= price.saving
  @table_bits = price.table_bits
  @edit_runs(price.edits, price.is_in_windows)
  @usages.grow_to(bundles.symbol_count(), 0)
  for change in changes { @usages[change.symbol] += change.by }
  true
}

// Returns how much larger the changes would make the table.
pub fn Ledger.table_bits_added(self, changes: [Change], bundles: Bundles) -> Int {
  var bits = 0
  for Change { symbol, by: change } in changes {
    if symbol < bundles.product_count { continue }
    entries = Int(@usage(symbol) + change > 0) - Int(@usage(symbol) > 0)
    if entries == 0 { continue }
    bits += entries * code_table.bundle_bits(bundles.size_of(symbol), bundles.product_count)
  }

  bits
}

fn Ledger.price(self, changes: [Change], bundles: Bundles) -> Price {
  var edits = List<Run>()
  edits.reserve(2 * changes.size)
  for Change { symbol, by: change } in changes {
    if change == 0 { continue }
    edits.push(Run { weight: @usage(symbol), count: -1 })
    edits.push(Run { weight: @usage(symbol) + change, count: 1 })
  }

  huffman.sort_edits(edit edits)
  table_bits = @table_bits + @table_bits_added(changes, bundles)
  in_windows = @windows.bits_after(edits)
  data_bits = in_windows
    else huffman.tree_bits(huffman.nodes_up_to(with_unsorted_edits(@runs, @pending + edits)))
  saving = @bits - table_bits - data_bits
  Price { edits, table_bits, saving, is_in_windows: in_windows is not none }
}

// The windows are also made again from time to time, in case they can now be narrower. That builds
// the whole tree, so the latest price is checked at no cost.
fn Ledger.edit_runs(edit self, edits: [Run], is_in_windows: Bool) {
  @pending.extend(edits)
  if is_in_windows and @pending.size <= most_pending { return @windows.apply(edits) }

  @runs = with_unsorted_edits(@runs, @pending.take())
  nodes = huffman.nodes_up_to(@runs)
  if @table_bits + huffman.tree_bits(nodes) != @bits {
    panic("the price from the windows isn't that of the whole tree")
  }

  @windows = Windows.new(@runs, nodes)
}

fn with_unsorted_edits(runs: [Run], take edits: List<Run>) -> List<Run> {
  huffman.sort_edits(edit edits)
  huffman.with_edits(runs, edits)
}
