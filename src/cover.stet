// The one way that bundles cover a basket. Larger bundles go first, and then older ones, and each
// is used if the basket has all of its products still free. What's left stands alone.
import cpu/simd512
import ./batch { Batch, Product }
import ./bundles { Bundles, Symbol }
import ./index { Entry, Index, Rank, near_count }

// While a basket is covered, each product has a state. This bit is set if it's there to be had.
pub const present = u8(1)

// Each basket's symbols, in order of their first products, and where each basket's end.
pub data Covered { symbols: List<Symbol>, ends: List<Int> }

// How many baskets go through each step together, so that their trips to memory overlap.
const block_size = 32

// Covers baskets that are sorted.
pub simd fn cover(batch: Batch, index: Index, bundles: Bundles) -> Covered {
  simd512.enable()
  var states = List.filled(bundles.product_count, u8(0)), chosen = List<u32>()
  var symbols = List.filled(batch.products.size, Symbol(0)), ends = List<Int>(), end: Size = 0
  var found = List<u32>(), bounds = [Size(0); block_size + 1]
  entries = index.entries[..]
  for first in 0..batch.count() by block_size {
    count = min(block_size, batch.count() - first)
    for product in batch.products[batch.starts[first]..batch.starts[first + count]] {
      index.prefetch(product)
    }

    for i in 0..count {
      products = batch.at(first + i)
      for product in products { states[product] = present }
      bounds[i + 1] = index.find(products, states, bounds[i], edit found)
      for product in products { states[product] = 0 }
    }

    for at in found[..bounds[count]] { entries.prefetch(at) }
    for i in 0..count {
      products = batch.at(first + i)
      edit used = symbols[end..end + products.size]
      for k, product in products { (states[product], used[k]) = (present, product) }

      edit likely = found[bounds[i]..bounds[i + 1]]
      fitting = keep_present(entries, bundles, states, edit likely)
      choose(entries, bundles, edit likely[..fitting], edit states, edit chosen)
      end += put_in_order(products, chosen, entries, edit states, edit used)
      ends.push(end)
    }
  }

  symbols.truncate(end)
  Covered { symbols, ends }
}

// `symbols` starts as the products. It puts each chosen bundle in place of its first product, drops
// the bundle's others, and returns how many symbols are left.
inline fn put_in_order(
  products: [Product],
  chosen: [u32],
  entries: [Entry],
  edit states: [u8],
  edit symbols: [Symbol],
) -> Size {
  require symbols.size == products.size

  for at in chosen {
    var first = entries[at].near[0]
    for k in 1..near_count { first = min(first, entries[at].near[k]) }
    symbols[products.partition_point(product => product < first)] = entries[at].symbol()
    states[first] = present
  }

  var count: Size = 0
  for i, product in products {
    symbols[count] = symbols[i]
    count += replace(edit states[product], 0)
  }

  count
}

// Keeps the entries whose products are all present, and returns how many there are.
inline fn keep_present(
  entries: [Entry],
  bundles: Bundles,
  states: [u8],
  edit found: [u32],
) -> Size {
  var kept: Size = 0
  for i in 0..found.size {
    at = found[i]
    found[kept] = at
    kept += Int(is_present(entries[at], bundles, states))
  }

  kept
}

inline fn is_present(entry: Entry, bundles: Bundles, states: [u8]) -> Bool {
  var all_states = present
  entry.visit_members(bundles, product => { all_states &= states[product] })
  all_states != 0
}

// After this many bundles have been chosen by searching, it's quicker to sort the rest.
const most_searches = 12

// Takes the first of some entries that all fit, again and again, and drops those that it overlaps.
// It moves their positions to `chosen`, and sets their products' states to 0.
pub inline fn choose(
  entries: [Entry],
  bundles: Bundles,
  edit found: [u32],
  edit states: [u8],
  edit chosen: List<u32>,
) {
  chosen.clear()
  var count = found.size, best = First {}
  for at in found { best.consider(at, entries[at].rank) }
  while count > 0 and chosen.size < most_searches {
    use(entries, best.at, bundles, edit states, edit chosen)
    best = First {}
    var kept: Size = 0
    for i in 0..count {
      at = found[i]
      fits = is_present(entries[at], bundles, states)
      best.consider(at, if fits { entries[at].rank } else { Rank.max_value() })
      found[kept] = at
      kept += Int(fits)
    }

    count = kept
  }

  if count > 0 {
    choose_in_order(entries, bundles, edit found[..count], edit states, edit chosen)
  }
}

// The entry that comes first, of those that have been considered.
data First { at: u32 = 0, rank: Rank = Rank.max_value() }

inline fn First.consider(edit self, at: u32, rank: Rank) {
  @at = if rank < @rank { at } else { @at }
  @rank = min(@rank, rank)
}

fn choose_in_order(
  entries: [Entry],
  bundles: Bundles,
  edit found: [u32],
  edit states: [u8],
  edit chosen: List<u32>,
) {
  found.sort_by(at => entries[at].rank)
  for at in found {
    if is_present(entries[at], bundles, states) {
      use(entries, at, bundles, edit states, edit chosen)
    }
  }
}

inline fn use(
  entries: [Entry],
  at: u32,
  bundles: Bundles,
  edit states: [u8],
  edit chosen: List<u32>,
) {
  entries[at].visit_members(bundles, product => { states[product] = 0 })
  chosen.push(at)
}
