// Estimates how many bits merging a pair would save.
import ./bundles { Symbol }
import ./code_table
import ./draft { Draft }
import ./proposals { Pair }

// Supposes that every code has its ideal length, and that no other symbol's usage changes.
pub fn estimated_gain(draft: Draft, pair: Pair, together: Int, total_usage: Int) -> F64 {
  product_count = draft.bundles.product_count
  var gain =
    weighted_log(total_usage) - weighted_log(total_usage - together) + weighted_log(together)
  var merged_size = 0
  for symbol in [pair.0, pair.1] {
    (usage, size) = (draft.ledger.usage(symbol), draft.bundles.size_of(symbol))
    gain -= weighted_log(usage) - weighted_log(usage - together)
    if usage == together and size > 1 { gain += F64(code_table.bundle_bits(size, product_count)) }
    merged_size += size
  }

  gain - F64(code_table.bundle_bits(merged_size, product_count))
}

// A quick bound on the estimated gains of one symbol's merges.
pub type Ceiling { usage: Int, scale: F64, table_bits: F64 }

// This is Euler's number, with a little more for rounding.
const over_e = 2.72

pub fn Ceiling.of(symbol: Symbol, draft: Draft, total_usage: Int) -> Ceiling {
  (usage, size) = (draft.ledger.usage(symbol), draft.bundles.size_of(symbol))
  table_bits = code_table.bundle_bits(size + 1, draft.bundles.product_count)
  Ceiling { usage, scale: over_e * F64(total_usage) / F64(usage), table_bits: F64(table_bits) }
}

// Each basket saves at most the log of e times the pair's lift. But a half that's used up may give
// back its place in the table too.
pub inline fn Ceiling.most_gain(self, together: Int, other_usage: F32) -> F64 {
  if together == @usage or F32(together) == other_usage { return F64.infinity() }
  F64(together) * (@scale * F64(together) / F64(other_usage)).log2() - @table_bits
}

fn weighted_log(count: Int) -> F64 {
  if count == 0 { 0.0 } else { F64(count) * F64(count).log2() }
}
