// Counts a symbol's partners, which are the other symbols in the baskets that use it.
import masks
import cpu/simd512
import ./bundles { Bundles, Symbol }
import ./records { Basket, Records, copy_rows }

// `together` is how many baskets use both symbols.
pub data Partner { symbol: Symbol, together: Int }

// The counts are small so that they stay in the cache, and so only this many baskets can be added.
pub const most_baskets = 0xffff

// A thread's counts, which are all 0 between symbols. The symbol's own counts too.
pub type Tally {
  counts: List<u16>,
  // The symbols that have been seen, as they were in their records. If there were too many to
  // keep, `is_complete` is false.
  narrow: Seen = Seen {},
  wide: Seen = Seen {},
  is_complete: Bool = true,
  stage: List<u16> = [],
  pub readonly total: Int = 0,  // The sum of the counts.
}

// `words` is in use up to `end`, and has been counted up to `counted`.
data Seen { words: List<u16> = [], counted: Size = 0, end: Size = 0 }

// Records are only copied until there are this many words to count. A long loop over those has few
// branches, and meanwhile the next records are fetched.
const run_size = 384

pub fn Tally.new(symbol_count: Size) -> Tally {
  Tally { counts: List.filled(symbol_count.round_up(32), u16(0)) }
}

pub fn Tally.count_of(self, symbol: Symbol) -> Int { @counts[symbol] }

// Counts those of the baskets that use the symbol, apart from oversized ones.
pub simd fn Tally.add(
  edit self,
  symbol: Symbol,
  baskets: [Basket],
  all: Records,
  bundles: Bundles,
) {
  simd512.enable()
  is_bundle = symbol >= bundles.product_count
  var stage = @stage.take()
  @make_room()
  all.visit_each(baskets, edit stage, (_, record) => {
    if record.is_oversized() { return }
    is_user = Int(is_bundle or record.has(symbol, all.narrow_count))
    copy_rows(record.narrow_onward(), record.narrow_count, edit @narrow.words[@narrow.end..])
    copy_rows(record.wide_onward(), 2 * Int(record.wide_count), edit @wide.words[@wide.end..])
    @narrow.end += is_user * record.narrow_count
    @wide.end += is_user * 2 * record.wide_count
    if @narrow.end - @narrow.counted + @wide.end - @wide.counted >= run_size { @count_run() }
  })

  @count_run()
  @stage = stage
}

inline fn Tally.make_room(edit self) {
  room = run_size + 2 * records.teaching_limit + 2 * records.row_size
  if @narrow.words.size < @narrow.end + room { @narrow.words.grow_to(2 * (@narrow.end + room), 0) }
  if @wide.words.size < @wide.end + room { @wide.words.grow_to(2 * (@wide.end + room), 0) }
}

fn Tally.count_run(edit self) {
  edit counts = @counts[..]
  for word in @narrow.words[@narrow.counted..@narrow.end] { counts[word] += 1 }
  pairs = @wide.words[@wide.counted..@wide.end]
  for i in 0..pairs.size / 2 { counts[wide_at(pairs, i)] += 1 }
  @total += @narrow.end - @narrow.counted + pairs.size / 2

  // Past this, it's quicker to look at every count than at each symbol that was seen.
  if not @is_complete or @narrow.end + @wide.end > counts.size / 8 {
    (@narrow.end, @wide.end, @is_complete) = (0, 0, false)
  }

  (@narrow.counted, @wide.counted) = (@narrow.end, @wide.end)
  @make_room()
}

inline fn wide_at(pairs: [u16], number: Int) -> Symbol {
  Symbol(pairs[2 * number]) | (Symbol(pairs[2 * number + 1]) << 16)
}

// Which partners are worth a closer look. A partner needs `least` baskets, and then either
// `plenty`, or well over `rate` times its usage.
pub data Sieve { least: Int, plenty: F32, rate: F32, spread: F32, usages: [F32] }

inline fn Sieve.passes(self, together: F32, usage: F32) -> Bool {
  expected = @rate * usage
  excess = together - expected
  (together >= @plenty) | ((excess > expected) & (excess * excess > @spread * expected))
}

// Returns the partners that pass, and starts again from nothing.
pub fn Tally.sift(edit self, sieve: Sieve) -> List<Partner> {
  var found = List<Partner>()
  edit counts = @counts[..]
  if @is_complete {
    for word in @narrow.words[..@narrow.end] { sift_one(word, sieve, edit counts, edit found) }
    pairs = @wide.words[..@wide.end]
    for i in 0..pairs.size / 2 { sift_one(wide_at(pairs, i), sieve, edit counts, edit found) }
  } else {
    sift_all(sieve, edit counts, edit found)
  }

  @restart()
  found
}

inline fn sift_one(symbol: Symbol, sieve: Sieve, edit counts: [u16], edit found: List<Partner>) {
  together = replace(edit counts[symbol], 0)
  if together >= sieve.least and sieve.passes(F32(together), sieve.usages[symbol]) {
    found.push(Partner { symbol, together })
  }
}

simd fn sift_all(sieve: Sieve, edit counts: [u16], edit found: List<Partner>) {
  simd512.enable()
  least = u16(min(sieve.least, most_baskets))
  for at in 0..counts.size by 32 {
    edit row = counts[at..at + 32]
    var passed = masks.bitmask_x32(k => row[k] >= least)
    if passed != 0 {
      usages = sieve.usages[at..at + 32]
      passed &= masks.bitmask_x32(k => sieve.passes(F32(row[k]), usages[k]))
      while passed != 0 {
        k = passed.trailing_zeros()
        found.push(Partner { symbol: Symbol(at + k), together: row[k] })
        passed &= passed - 1
      }
    }

    for k in 0..32 { row[k] = 0 }
  }
}

// Adds the counts to wider ones, and starts again from nothing.
pub simd fn Tally.move_to(edit self, edit totals: [u32]) {
  require totals.size == @counts.size

  for i in 0..totals.size { totals[i] += replace(edit @counts[i], 0) }
  @restart()
}

fn Tally.restart(edit self) {
  (@narrow.counted, @narrow.end, @wide.counted, @wide.end) = (0, 0, 0, 0)
  (@is_complete, @total) = (true, 0)
}

// Returns the partners that pass, from counts that are kept elsewhere.
pub simd fn sift_totals(totals: [u32], sieve: Sieve) -> List<Partner> {
  simd512.enable()
  var found = List<Partner>()
  for at in 0..totals.size by 32 {
    (row, usages) = (totals[at..at + 32], sieve.usages[at..at + 32])
    var passed = masks.bitmask_x32(k => (row[k] > 1) & sieve.passes(F32(row[k]), usages[k]))
    while passed != 0 {
      k = passed.trailing_zeros()
      found.push(Partner { symbol: Symbol(at + k), together: row[k] })
      passed &= passed - 1
    }
  }

  found
}
