// What the steps of learning cost. Work is counted and never timed, so what learning finds depends
// only on the baskets. The unit is about a nanosecond on four cores. The figures were fitted to the
// inputs in slow/households.sh, and rounded up where they varied.

// What makes a draft slow to work on. `basket_size` is that of the basket that a typical item is
// in, and `crowding` is how many bundles are filed under a typical basket's products.
pub data Load {
  basket_size: Int = 0,
  crowding: Int = 0,
  bundle_count: Int = 0,
  bundle_uses: Int = 0,
}

// What a trial did. It intersected about `words` words of bitsets, looked at `holders` baskets, and
// put its bundle in `changes` of them. That made `moves` gains and losses of other bundles, which
// were priced against `weights` usages.
pub data Tried {
  words: Size = 0,
  holders: Size,
  changes: Size = 0,
  moves: Size = 0,
  weights: Size = 0,
}

// Reading an item, setting up the draft and packing take this much, whatever is learned.
pub const per_item = 65

// Returns the work of counting the partners of some symbols, in this many baskets altogether.
pub fn Load.search(self, symbol_count: Int, visits: Int) -> Int {
  1000 * symbol_count + visits * (8 + @basket_size / 3)
}

pub fn Load.trial(self, tried: Tried) -> Int {
  6000
    + tried.words
    + tried.holders * (8 + @basket_size / 4)
    + tried.changes * (10 + 3 * @basket_size / 2)
    + tried.moves * @repair()
    + tried.weights * 30
}

// Returns the work of pruning to the end, after trials that made this many changes and moves. Each
// use of a bundle is weighed. That's slower, and is done again, where bundles have competed.
pub fn Load.pruning(self, edits: Int) -> Int {
  undone = max(edits - @bundle_uses, 0)
  10_000 * @bundle_count + min(@bundle_uses / 2 + undone, 2 * @bundle_uses) * @repair()
}

// Returns the work of covering some freed products of a basket again.
fn Load.repair(self) -> Int { 350 + 3 * @basket_size + @crowding / 6 }
