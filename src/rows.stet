// The partners' counts for the most popular symbols. Those are asked about in nearly every round,
// and late in learning it's quicker to follow the few changes than to count again.
import parallel
import ./bundles { Symbol }
import ./draft { Draft }
import ./records { Basket, Journal, Record }
import ./tally { Tally, most_baskets }

// For each symbol, how many baskets use it with this one, leaving out oversized baskets. `total`
// is the sum.
pub data Row { symbol: Symbol, counts: List<u32>, total: Int = 0 }

// Brings the counts up to date, and makes room for `size` symbols.
simd fn Row.follow(edit self, journal: Journal, narrow_count: Size, size: Size) {
  if @counts.size < size {
    @counts.reserve_exact(size - @counts.size)
    @counts.grow_to(size, 0)
  }

  journal.each_edit((before, after) => {
    if before.has(@symbol, narrow_count) { @count(before, -1) }
    if after.has(@symbol, narrow_count) { @count(after, 1) }
  })
}

inline fn Row.count(edit self, record: Record, sign: Int) {
  edit counts = @counts[..]
  for word in record.narrow() { counts[word] = u32(Int(counts[word]) + sign) }
  for i in 0..record.wide_count {
    counts[record.wide(i)] = u32(Int(counts[record.wide(i)]) + sign)
  }

  @total += sign * (Int(record.narrow_count) + record.wide_count)
}

// Counts a symbol's partners in any number of baskets.
pub fn Row.counted(symbol: Symbol, baskets: [Basket], draft: Draft, edit tally: Tally) -> Row {
  var row = Row { symbol, counts: List.filled(draft.bundles.symbol_count().round_up(32), u32(0)) }
  for some_baskets in baskets.chunks(most_baskets) {
    tally.add(symbol, some_baskets, draft.records, draft.bundles)
    row.total += tally.total
    tally.move_to(edit row.counts)
  }

  row
}

// A symbol is popular if it has this share of all the usage, and enough baskets to be worth a row.
const popular_share = 1024
pub const default_least_popular = 8192

pub type Rows { pub readonly kept: List<Row> = [], least_popular: Int }

pub fn Rows.new(least_popular: Int) -> Rows { Rows { least_popular } }

// Follows the draft's journal. If that has been given up, so are the rows.
pub fn Rows.catch_up(edit self, edit draft: Draft) {
  size = draft.bundles.symbol_count().round_up(32)
  if draft.take_journal() is some(journal) {
    @kept.parallel_each((_, edit row) => row.follow(journal, draft.records.narrow_count, size))
  } else {
    @kept.clear()
  }
}

// While most symbols are still active, too many baskets change for a row to be worth keeping.
pub fn Rows.add_popular(edit self, active: [Symbol], draft: Draft, total_usage: Int) {
  if 2 * active.sum(symbol => draft.ledger.usage(symbol)) >= total_usage { return }

  least = max(total_usage / popular_share, @least_popular)
  popular = active.filter(
    symbol => draft.ledger.usage(symbol) >= least and @kept.all(row => row.symbol != symbol)
  )
  @kept.append(parallel.map(popular, symbol => {
    var tally = Tally.new(draft.bundles.symbol_count())
    Row.counted(symbol, draft.likely_users(symbol), draft, edit tally)
  }))
}
