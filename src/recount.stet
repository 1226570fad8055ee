// Works out how some baskets' covers would change if a bundle were added or removed.
//
// The bundles that come before that one in the cover stay where they are. And if a new bundle takes
// the place of only whole symbols, nothing is freed for others to use, so those stay too.
import masks
import cpu/simd512
import ./batch { Product }
import ./bundles { Bundles, Symbol, holds }
import ./index { Index, Rank, rank_of }
import ./moves { Moves }
import ./records { Basket, Record, Records, Rewrite, owner_of }
import ./repair { Remainder, Repairer }
import ./ripple { Memberships }

// Stands for the bundle on trial, which has no symbol until it's accepted.
pub const newcomer = Symbol.max_value()

// What would change. `losers` has, for each half of a pair, the baskets that would give it up, and
// `moves` has the other gains and losses, apart from those of the bundle on trial.
pub data Outcome {
  rewrite: Rewrite = Rewrite {},
  oversized: List<Basket> = [],
  slot_edits: List<(Basket, Symbol)> = [],  // What the oversized ones would start using.
  losers: [List<Basket>; 2] = [[], []],
  moves: Moves = Moves {},
  changes: Map<Symbol, Int> = Map(),  // How much those change each bundle's usage.
}

// Returns how many baskets would start or stop using the bundle on trial.
pub fn Outcome.count(self) -> Size { @rewrite.baskets.size + @oversized.size }

// Drops the moves of wide products, which have been treated like bundles, and adds up the others.
pub fn Outcome.add_up(edit self, product_count: Size) {
  @moves.retain(move => move.bundle >= product_count)
  @moves.add_to(edit @changes)
}

// A bundle on trial. A pair's `halves` are its two symbols, and a list has none.
pub data Merge { members: List<Product>, halves: [Symbol; 2]? }

inline fn Merge.has_half(self, symbol: Symbol) -> Bool {
  @halves is some(halves) and halves.has(symbol)
}

// The parts of a draft that a recount reads.
pub type Recounter {
  records: read Records,
  bundles: read Bundles,
  index: read Index,
  memberships: read Memberships,
}

// A thread's working space.
pub type Scratch { stage: List<u16> = [], mending: Mending }

// What it takes to cover part of one basket again.
data Mending { repairer: Repairer, rest: Remainder = Remainder {} }

pub fn Scratch.new(product_count: Size) -> Scratch {
  Scratch { mending: Mending { repairer: Repairer.new(product_count) } }
}

pub fn Recounter.new(
  records: Records,
  bundles: Bundles,
  index: Index,
  memberships: Memberships,
) -> Recounter {
  Recounter { records, bundles, index, memberships }
}

// Passes over any basket that lacks one of the merge's products. In each new record, the merge is
// the first wide symbol.
pub simd fn Recounter.merge(
  self,
  merge: Merge,
  baskets: [Basket],
  edit scratch: Scratch,
) -> Outcome {
  simd512.enable()
  edit mending = scratch.mending
  var outcome = Outcome {}, end: Size = 0, blockers = Blockers {}
  room = @records.room_for(baskets)
  outcome.rewrite.baskets.reserve(baskets.size)
  @records.visit_each(baskets, edit scratch.stage, (basket, record) => {
    if record.is_oversized() {
      return @merge_oversized(merge, basket, edit mending, edit outcome)
    }

    held = @find_halves(merge, record, blockers) else return
    if held != both_halves {
      if not @displace_others(merge, record, edit blockers, edit mending.rest) { return }
      if not @holds_merge(merge, record, held, mending.rest) { return }
    }

    if outcome.rewrite.words.size < end + room {
      outcome.rewrite.words.grow_to(end + room + 16 * baskets.size, 0)
    }

    edit out = outcome.rewrite.words[end..]
    if merge.halves is some(halves) {
      for i, half in halves {
        if (held >> i) & 1 != 0 and half >= @bundles.product_count {
          outcome.losers[i].push(basket)
        }
      }
    }

    if held == both_halves and merge.halves is some(halves) {
      write_without(
        record,
        symbol => (symbol == halves[0]) | (symbol == halves[1]),
        halves,
        1,
        edit out,
      )
    } else {
      write_without(
        record,
        symbol => merge.has_half(symbol) or mending.rest.released.has(symbol),
        merge.members,
        1,
        edit out,
      )
      if mending.rest.freed.is_empty() {
        outcome.moves.note(basket, [], edit mending.rest.released)
      } else {
        @repair_record(
          basket,
          rank_of(newcomer, merge.members.size),
          1,
          edit out,
          edit mending,
          edit outcome.moves,
        )
      }
    }

    outcome.rewrite.baskets.push(basket)
    end += Record.of(out).size()
  })

  outcome.rewrite.words.truncate(end + room)
  outcome.add_up(@bundles.product_count)
  if merge.halves is some(halves) {
    for i, half in halves {
      if half >= @bundles.product_count {
        outcome.changes.get_or_insert(half, 0) -= outcome.losers[i].size
      }
    }
  }

  outcome
}

// Some bundles that have kept a merge out of a basket. A few of them account for most such baskets.
data Blockers { symbols: [Symbol; 16] = [newcomer; 16], count: Size = 0 }

inline fn Blockers.has(self, symbol: Symbol) -> Bool {
  masks.bitmask_x16(k => @symbols[k] == symbol) != 0
}

const both_halves = 3

// Returns a bit for each half of the merge that the record has. It's none if the merge is surely
// kept out. That settles most baskets without a look at any bundle's products.
inline fn Recounter.find_halves(self, merge: Merge, record: Record, blockers: Blockers) -> Int? {
  var held = 0, is_blocked = false
  if merge.halves is some(halves) {
    for i, half in halves {
      if half < @records.narrow_count { held += Int(record.has(half, @records.narrow_count)) << i }
    }

    if merge.members.size == 2 and merge.members[1] < @records.narrow_count {
      return if held == both_halves { held } else { none }
    }

    for i in 0..record.wide_count {
      symbol = record.wide(i)
      held += Int(symbol == halves[0]) + 2 * Int(symbol == halves[1])
      is_blocked |= blockers.has(symbol)
    }
  } else {
    for i in 0..record.wide_count { is_blocked |= blockers.has(record.wide(i)) }
  }

  if is_blocked { none } else { held }
}

// Releases the record's other wide symbols that overlap the merge. Returns false if one of them is
// at least as large, and so keeps it out.
inline fn Recounter.displace_others(
  self,
  merge: Merge,
  record: Record,
  edit blockers: Blockers,
  edit rest: Remainder,
) -> Bool {
  for i in 0..record.wide_count { @bundles.prefetch(record.wide(i)) }
  rest.released.clear()
  rest.freed.clear()
  for i in 0..record.wide_count {
    symbol = record.wide(i)
    if merge.has_half(symbol) or not @bundles.overlaps(symbol, merge.members) { continue }
    if @bundles.size_of(symbol) >= merge.members.size {
      blockers.symbols[blockers.count % blockers.symbols.size] = symbol
      blockers.count += 1
      return false
    }

    @displace(symbol, merge, edit rest)
  }

  true
}

// Whether a record has all of a merge's products, in its halves, in the symbols that it has
// displaced, or by themselves.
inline fn Recounter.holds_merge(
  self,
  merge: Merge,
  record: Record,
  held: Int,
  rest: Remainder,
) -> Bool {
  var found = rest.released.sum(symbol => @bundles.size_of(symbol)) - rest.freed.size
  if merge.halves is some(halves) {
    for i, half in halves {
      if (held >> i) & 1 != 0 and half >= @records.narrow_count { found += @bundles.size_of(half) }
    }
  }

  found += merge.members.count(product => {
    product < @records.narrow_count and record.has(product, @records.narrow_count)
  })

  found == merge.members.size
}

// Copies a record without some of its wide symbols, or any narrow one that's in `singles`. It
// leaves room for `added` wide symbols at the front.
inline fn write_without(
  record: Record,
  is_dropped: fn(Symbol) -> Bool,
  singles: [Symbol],
  added: Size,
  edit out: [u16],
) {
  var wide = added, narrow: Int = record.narrow_count
  for i in 0..record.wide_count {
    records.write_wide(record.wide(i), wide, edit out)
    wide += Int(not is_dropped(record.wide(i)))
  }

  edit words = out[records.narrow_start(wide)..]
  records.copy_rows(record.narrow_onward(), narrow, edit words)
  for single in singles {
    word = u16.of(single) else continue
    at = records.find_word(words, narrow, word)
    if at < narrow {
      narrow -= 1
      words[at] = words[narrow]
    }
  }

  records.write_header(narrow, wide, edit out)
}

inline fn Recounter.displace(self, symbol: Symbol, merge: Merge, edit rest: Remainder) {
  rest.released.push(symbol)
  for product in @bundles.members(symbol) {
    is_taken = if merge.members.size <= 16 {
      merge.members.has(product)
    } else {
      holds(merge.members, product)
    }

    if not is_taken { rest.freed.push(product) }
  }
}

// Adds the freed products to a record, and covers again all that comes after `rank`. The first
// `kept` wide symbols are left alone.
inline fn Recounter.repair_record(
  self,
  basket: Basket,
  rank: Rank,
  kept: Size,
  edit out: [u16],
  edit mending: Mending,
  edit moves: Moves,
) {
  edit rest = mending.rest
  var wide = kept
  rest.holding.clear()
  rest.singles.clear()
  for word in Record.of(out).narrow() { rest.singles.push(word) }
  for i in kept..Record.of(out).wide_count {
    symbol = Record.of(out).wide(i)
    if symbol < @bundles.product_count {
      rest.singles.push(symbol)
    } else if rank_of(symbol, @bundles.size_of(symbol)) > rank {
      rest.holding.push(symbol)
    } else {
      records.write_wide(symbol, wide, edit out)
      wide += 1
    }
  }

  mending.repairer.repair(@index, @bundles, rank, edit rest)
  rest.holding.extend(mending.repairer.chosen)
  moves.note(basket, mending.repairer.chosen, edit rest.released)
  if @records.narrow_count < @bundles.product_count {
    rest.holding.append(rest.singles.filter(product => product >= @records.narrow_count))
    rest.singles.retain(product => product < @records.narrow_count)
  }

  for symbol in rest.holding {
    records.write_wide(symbol, wide, edit out)
    wide += 1
  }

  records.write_header(rest.singles.size, wide, edit out)
  edit singles = out[records.narrow_start(wide)..][..rest.singles.size]
  for i, product in rest.singles { singles[i] = u16(product) }
}

// The baskets have to be using the bundle.
pub simd fn Recounter.prune(
  self,
  bundle: Symbol,
  baskets: [Basket],
  edit scratch: Scratch,
) -> Outcome {
  simd512.enable()
  edit mending = scratch.mending
  members = @bundles.members(bundle)
  rank = rank_of(bundle, members.size)
  var outcome = Outcome {}, end: Size = 0
  room = @records.room_for(baskets)
  @records.visit_each(baskets, edit scratch.stage, (basket, record) => {
    mending.rest.released.clear()
    mending.rest.freed.clear()
    mending.rest.freed.extend(members)
    if record.is_oversized() {
      return @repair_oversized(basket, rank, [bundle], edit mending, edit outcome)
    }

    if outcome.rewrite.words.size < end + room {
      outcome.rewrite.words.grow_to(end + room + 8 * baskets.size, 0)
    }

    edit out = outcome.rewrite.words[end..]
    for i in 0..record.wide_count { @bundles.prefetch(record.wide(i)) }
    write_without(record, symbol => symbol == bundle, [], 0, edit out)
    @repair_record(basket, rank, 0, edit out, edit mending, edit outcome.moves)
    end += Record.of(out).size()
    outcome.rewrite.baskets.push(basket)
  })

  outcome
}

fn Recounter.merge_oversized(
  self,
  merge: Merge,
  basket: Basket,
  edit mending: Mending,
  edit outcome: Outcome,
) {
  slots = @records.slots(@records.record(basket))
  var displaced = merge.members.filter_map(product => owner_of(slots, product)).sorted()
  if displaced.size < merge.members.size { return }
  displaced.dedup()
  if displaced.any(symbol => @bundles.size_of(symbol) >= merge.members.size) { return }

  mending.rest.released.clear()
  mending.rest.freed.clear()
  for symbol in displaced { @displace(symbol, merge, edit mending.rest) }
  outcome.slot_edits.push((basket, newcomer))
  if mending.rest.freed.is_empty() {
    outcome.moves.note(basket, [], edit mending.rest.released)
    outcome.oversized.push(basket)
  } else {
    @repair_oversized(
      basket,
      rank_of(newcomer, merge.members.size),
      displaced,
      edit mending,
      edit outcome,
    )
  }
}

// Covers again what could change after `rank`. The symbols in `gone` have already given up their
// products.
simd fn Recounter.repair_oversized(
  self,
  basket: Basket,
  rank: Rank,
  gone: [Symbol],
  edit mending: Mending,
  edit outcome: Outcome,
) {
  edit rest = mending.rest
  rest.holding.clear()
  rest.singles.clear()
  slots = @records.slots(@records.record(basket))
  for symbol in @memberships.reached(slots, gone, @bundles) {
    edit list = if symbol < @bundles.product_count { rest.singles } else { rest.holding }
    list.push(symbol)
  }

  // A chosen bundle's edit comes later, and so overrides those of its products.
  mending.repairer.repair(@index, @bundles, rank, edit rest)
  for product in rest.freed { outcome.slot_edits.push((basket, product)) }
  for bundle in mending.repairer.chosen { outcome.slot_edits.push((basket, bundle)) }
  outcome.moves.note(basket, mending.repairer.chosen, edit rest.released)
  outcome.oversized.push(basket)
}
