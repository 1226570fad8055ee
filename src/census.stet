// Finds a symbol's likely partners. It counts them in the symbol's baskets, or in a sample of
// those, unless a row has the counts already.
import ./bundles { Symbol }
import ./draft { Draft }
import ./effort { Effort }
import ./records { Basket }
import ./rows { Row }
import ./screen { Screen }
import ./tally { Partner, Tally, most_baskets, sift_totals }

// Returns how many baskets each symbol's search would visit, leaving out those that need none.
pub fn visit_counts(symbols: [Symbol], rows: [Row], draft: Draft) -> List<Int> {
  counted = Set.of(rows.map(row => row.symbol))
  symbols
    .filter(symbol => draft.ledger.usage(symbol) >= 2 and not counted.has(symbol))
    .map(symbol => draft.likely_user_count(symbol))
}

// A pair that saves much still shows in this many of a symbol's baskets.
const least_sample = 64

// Counts a search's work. If that would be too much, no symbol is passed over, but each looks at a
// sample of its baskets, whose largest size is returned.
pub fn plan_search(counts: [Int], edit effort: Effort) -> Size? {
  most = try counts.max()
  var size = most, visits = counts.sum()
  while size > least_sample and not effort.allows_search(counts.size, visits) {
    size = max(size / 2, least_sample)
    visits = counts.sum(count => min(count, size))
  }

  effort.count_search(counts.size, visits)
  if size < most { size } else { none }
}

// The partners that could be worth proposing, and the sum of all the partners' counts, in one of
// every `scale` of the symbol's baskets. `usage` is the symbol's own.
pub data Census { partners: List<Partner>, met: Int, scale: Int, usage: Int }

// Returns about how many of all the baskets have a partner that was seen in this many.
pub inline fn Census.scaled_up(self, seen: Int, other_usage: Int) -> Int {
  // Scaling up a sample can overshoot.
  if @scale == 1 { seen } else { min(@scale * seen, min(@usage, other_usage)) }
}

// Returns how often a partner would be seen if it had nothing to do with the symbol.
pub inline fn Census.by_chance(self, other_usage: Int, total_usage: Int) -> F64 {
  F64(@met) * F64(other_usage) / F64(total_usage - @usage)
}

// How a round's censuses are taken.
pub data Counter { draft: read Draft, screen: read Screen, rows: [Row], sample_size: Size? }

pub fn Counter.census_of(self, symbol: Symbol, edit tally: Tally) -> Census {
  if @rows.first_where(row => row.symbol == symbol) is some(kept) { return @sift_row(kept, 1) }

  var baskets = @draft.likely_users(symbol)
  scale = if @sample_size is some(size) { baskets.size.ceil_div(size) } else { 1 }
  if scale > 1 { baskets = one_in(scale, baskets) }
  if baskets.size > most_baskets {
    return @sift_row(Row.counted(symbol, baskets, @draft, edit tally), scale)
  }

  tally.add(symbol, baskets, @draft.records, @draft.bundles)
  (met, usage) = (tally.total - tally.count_of(symbol), @draft.ledger.usage(symbol))
  Census { partners: tally.sift(@screen.sieve(usage, met, scale)), met, scale, usage }
}

// The place in each run varies, in case the baskets come in a cycle.
fn one_in(scale: Size, baskets: [Basket]) -> List<Basket> {
  List.filled_by(baskets.size / scale, run => baskets[run * scale + run % scale])
}

fn Counter.sift_row(self, row: Row, scale: Int) -> Census {
  (met, usage) = (row.total - row.counts[row.symbol], @draft.ledger.usage(row.symbol))
  Census { partners: sift_totals(row.counts, @screen.sieve(usage, met, scale)), met, scale, usage }
}
