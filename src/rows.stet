// The partners' counts for the most popular symbols. Those are asked about in nearly every round,
// and late in learning it's quicker to follow the few changes than to count again.
import ./bundles { Symbol }
import ./records { Journal, Record }

// For each symbol, how many baskets use it with this one, leaving out oversized baskets. `total`
// is the sum.
pub data Row { symbol: Symbol, counts: List<u32>, total: Int = 0 }

// Brings the counts up to date, and makes room for `size` symbols.
pub simd fn Row.follow(edit self, journal: Journal, narrow_count: Size, size: Size) {
  if @counts.size < size {
    @counts.reserve_exact(size - @counts.size)
    @counts.grow_to(size, 0)
  }

  journal.each_edit((before, after) => {
    if before.has(@symbol, narrow_count) { @count(before, -1) }
    if after.has(@symbol, narrow_count) { @count(after, 1) }
  })
}

inline fn Row.count(edit self, record: Record, sign: Int) {
  edit counts = @counts[..]
  for word in record.narrow() { counts[word] = u32(Int(counts[word]) + sign) }
  for i in 0..record.wide_count {
    counts[record.wide(i)] = u32(Int(counts[record.wide(i)]) + sign)
  }

  @total += sign * (Int(record.narrow_count) + record.wide_count)
}
