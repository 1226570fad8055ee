// Works out how some baskets' covers would change if a bundle were added or removed.
//
// The bundles that come before that one in the cover stay where they are. And if a new bundle takes
// the place of only whole symbols, nothing is freed for others to use, so those stay too.
import cpu/simd512
import ./batch { Product }
import ./bundles { Bundles, Symbol }
import ./cover { Coverer, Index, Rank, rank_of }
import ./covers { Basket, Covers, Record, position_of }
import ./ledger { Changes }

// Stands for the bundle on trial, which has no symbol until it's accepted.
pub const newcomer = Symbol.max_value()

// A bundle that a basket would start or stop using.
pub data Move { basket: Basket, bundle: Symbol, is_gain: Bool }

// What would change. `losers` has, for each half of a merge, the baskets that would give it up, and
// `moves` has the other gains and losses, apart from those of the bundle on trial.
pub data Outcome {
  baskets: List<Basket> = [],  // Those that have records.
  records: List<u16> = [],     // Their new ones.
  long_baskets: List<Basket> = [],
  long_edits: List<(Basket, Symbol)> = [],  // Each symbol that a long basket would start using.
  losers: [List<Basket>; 2] = [[], []],
  moves: List<Move> = [],
  changes: Changes = Map(),  // How much those change each bundle's usage.
}

// Returns how many baskets would start or stop using the bundle on trial.
pub fn Outcome.count(self) -> Size { @baskets.size + @long_baskets.size }

// Drops the moves of wide products, which have been treated like bundles, and adds up the others.
fn Outcome.add_up(edit self, product_count: Size) {
  @moves.retain(move => move.bundle >= product_count)
  for move in @moves {
    @changes.get_or_insert(move.bundle, 0) += 2 * Int(move.is_gain) - 1
  }
}

// A bundle that's made of two symbols' products.
pub data Merge { halves: [Symbol; 2], members: List<Product>, signature: u64 }

// What a thread needs to recount with. `pool` has the products that are to be covered again, and
// `given_up` the bundles that have let go of them.
pub type Recounter { covers: read Covers, bundles: read Bundles, index: read Index }

pub type Scratch { coverer: Coverer, pool: List<Product> = [], given_up: List<Symbol> = [] }

pub fn Scratch.new(product_count: Size) -> Scratch {
  Scratch { coverer: Coverer.new(product_count) }
}

pub fn Recounter.new(covers: Covers, bundles: Bundles, index: Index) -> Recounter {
  Recounter { covers, bundles, index }
}

// The baskets have to hold the merge's products. In each new record, it's the first wide symbol.
pub simd fn Recounter.merge(
  self,
  merge: Merge,
  baskets: [Basket],
  edit scratch: Scratch,
) -> Outcome {
  simd512.enable()
  var outcome = Outcome {}, end: Size = 0
  outcome.baskets.reserve(baskets.size)
  @covers.visit_each(baskets, (basket, record) => {
    if record.is_long() {
      return @merge_long(merge, basket, edit scratch, edit outcome)
    }

    if outcome.records.size < end + covers.record_room {
      outcome.records.grow_to(end + covers.record_room + 8 * baskets.size, 0)
    }

    if @merge_record(
      merge,
      basket,
      record,
      edit outcome.records[end..],
      edit scratch,
      edit outcome.losers,
      edit outcome.moves,
    ) {
      outcome.baskets.push(basket)
      end += Record.of(outcome.records[end..]).size()
    }
  })

  outcome.add_up(@bundles.product_count)
  for i, half in merge.halves {
    if half >= @bundles.product_count {
      outcome.changes.get_or_insert(half, 0) -= outcome.losers[i].size
    }
  }

  outcome
}

// Writes the new record, unless a bundle that's at least as large keeps the merge out.
inline fn Recounter.merge_record(
  self,
  merge: Merge,
  basket: Basket,
  record: Record,
  edit out: [u16],
  edit scratch: Scratch,
  edit losers: [List<Basket>; 2],
  edit moves: List<Move>,
) -> Bool {
  var wide: Size = 1, halves = 0, is_freeing = false
  scratch.given_up.clear()
  for i in 0..record.wide_count {
    symbol = record.wide(i)
    half = Int(symbol == merge.halves[0]) + 2 * Int(symbol == merge.halves[1])
    halves += half
    if (half == 0) & (@bundles.signature(symbol) & merge.signature != 0) {
      theirs = @bundles.members(symbol)
      shared = count_shared(theirs, merge.members)
      if shared > 0 {
        if theirs.size >= merge.members.size { return false }
        is_freeing |= shared < theirs.size
        scratch.given_up.push(symbol)
        continue
      }
    }

    covers.write_wide(symbol, wide, edit out)
    wide += Int(half == 0)
  }

  // Each of the merge's products is searched for in the old record, to be dropped from the new.
  var narrow: Int = record.narrow_count
  edit singles = out[covers.narrow_start(wide)..]
  covers.copy_rows(record.narrow_onward(), narrow, edit singles)
  for product in merge.members {
    word = u16.of(product) else break
    at = covers.find_word(singles, narrow, word)
    if at < narrow {
      narrow -= 1
      singles[at] = singles[narrow]
    }
  }

  out[0] = covers.header(narrow, wide)
  for half in 0..2 {
    if (halves >> half) & 1 != 0 { losers[half].push(basket) }
  }

  if is_freeing {
    scratch.pool.clear()
    for symbol in scratch.given_up {
      for product in @bundles.members(symbol) {
        if not merge.members.has(product) { scratch.pool.push(product) }
      }
    }

    @cover_record(
      basket,
      rank_of(newcomer, merge.members.size),
      1,
      edit out,
      edit scratch,
      edit moves,
    )
  } else {
    for bundle in scratch.given_up { moves.push(Move { basket, bundle, is_gain: false }) }
  }

  true
}

// Both lists are short.
inline fn count_shared(ours: [Product], theirs: [Product]) -> Int {
  ours.count(product => theirs.has(product))
}

// Adds the products in the pool to a record, and covers again all that come after `rank`. The first
// `kept` wide symbols are left alone.
inline fn Recounter.cover_record(
  self,
  basket: Basket,
  rank: Rank,
  kept: Size,
  edit out: [u16],
  edit scratch: Scratch,
  edit moves: List<Move>,
) {
  var wide = kept
  for word in Record.of(out).narrow() { scratch.pool.push(word) }
  for i in kept..Record.of(out).wide_count {
    symbol = Record.of(out).wide(i)
    if rank_of(symbol, @bundles.size_of(symbol)) < rank {
      covers.write_wide(symbol, wide, edit out)
      wide += 1
    } else {
      scratch.given_up.push(symbol)
      scratch.pool.extend(@bundles.members(symbol))
    }
  }

  left = scratch.coverer.cover(@index, @bundles, edit scratch.pool, rank)
  for bundle in scratch.coverer.chosen {
    covers.write_wide(bundle, wide, edit out)
    wide += 1
    if scratch.given_up.find(bundle) is some(at) {
      scratch.given_up.swap_remove(at)
    } else {
      moves.push(Move { basket, bundle, is_gain: true })
    }
  }

  for bundle in scratch.given_up { moves.push(Move { basket, bundle, is_gain: false }) }
  if @covers.narrow_count < @bundles.product_count {
    for product in scratch.pool[..left] {
      covers.write_wide(product, wide, edit out)
      wide += Int(product >= @covers.narrow_count)
    }
  }

  var narrow: Size = 0
  edit singles = out[covers.narrow_start(wide)..]
  for product in scratch.pool[..left] {
    word = u16.of(product) else continue
    singles[narrow] = word
    narrow += 1
  }

  out[0] = covers.header(narrow, wide)
}

// The baskets have to be using the bundle.
pub simd fn Recounter.prune(
  self,
  bundle: Symbol,
  baskets: [Basket],
  edit scratch: Scratch,
) -> Outcome {
  simd512.enable()
  members = @bundles.members(bundle)
  rank = rank_of(bundle, members.size)
  var outcome = Outcome {}, end: Size = 0
  @covers.visit_each(baskets, (basket, record) => {
    scratch.given_up.clear()
    scratch.pool.clear()
    scratch.pool.extend(members)
    if record.is_long() {
      return @cover_long(basket, rank, members, edit scratch, edit outcome)
    }

    if outcome.records.size < end + covers.record_room {
      outcome.records.grow_to(end + covers.record_room + 8 * baskets.size, 0)
    }

    edit out = outcome.records[end..]
    var wide: Size = 0
    for i in 0..record.wide_count {
      covers.write_wide(record.wide(i), wide, edit out)
      wide += Int(record.wide(i) != bundle)
    }

    covers.copy_rows(
      record.narrow_onward(),
      record.narrow_count,
      edit out[covers.narrow_start(wide)..],
    )
    out[0] = covers.header(record.narrow_count, wide)
    @cover_record(basket, rank, 0, edit out, edit scratch, edit outcome.moves)
    end += Record.of(out).size()
    outcome.baskets.push(basket)
  })

  outcome.add_up(@bundles.product_count)
  outcome
}

fn Recounter.merge_long(
  self,
  merge: Merge,
  basket: Basket,
  edit scratch: Scratch,
  edit outcome: Outcome,
) {
  slots = @covers.slots(@covers.record(basket))
  displaced = Set.of(merge.members.map(product => slots[position_of(slots, product)].symbol))
  if displaced.any(symbol => @bundles.size_of(symbol) >= merge.members.size) { return }

  scratch.pool.clear()
  for symbol in displaced {
    outcome.moves.push(Move { basket, bundle: symbol, is_gain: false })
    for product in @bundles.members(symbol) {
      if not holds(merge.members, product) { scratch.pool.push(product) }
    }
  }

  outcome.long_edits.push((basket, newcomer))
  if scratch.pool.is_empty() { return outcome.long_baskets.push(basket) }
  rank = rank_of(newcomer, merge.members.size)
  @cover_long(basket, rank, merge.members.list() + scratch.pool, edit scratch, edit outcome)
}

fn holds(sorted: [Product], product: Product) -> Bool {
  sorted.get(sorted.partition_point(other => other < product)) == product
}

// Covers again the pool, and all that comes after `rank` apart from the slots of `changed`.
fn Recounter.cover_long(
  self,
  basket: Basket,
  rank: Rank,
  changed: [Product],
  edit scratch: Scratch,
  edit outcome: Outcome,
) {
  slots = @covers.slots(@covers.record(basket))
  var is_changed = List.filled(slots.size, false), given_up = Set<Symbol>()
  for product in changed { is_changed[position_of(slots, product)] = true }
  for i, slot in slots {
    if is_changed[i] or rank_of(slot.symbol, @bundles.size_of(slot.symbol)) < rank { continue }
    scratch.pool.push(slot.product)
    if slot.symbol != slot.product { given_up.add(slot.symbol) }
  }

  left = scratch.coverer.cover(@index, @bundles, edit scratch.pool, rank)
  for bundle in scratch.coverer.chosen {
    if given_up.swap_remove(bundle) { continue }
    outcome.moves.push(Move { basket, bundle, is_gain: true })
    outcome.long_edits.push((basket, bundle))
  }

  for bundle in given_up { outcome.moves.push(Move { basket, bundle, is_gain: false }) }
  for product in scratch.pool[..left] {
    if slots[position_of(slots, product)].symbol != product {
      outcome.long_edits.push((basket, product))
    }
  }

  outcome.long_baskets.push(basket)
}
