// The one way that bundles cover a basket. Larger bundles go first, and then older ones, and each
// is used if the basket has all of its products still free. What's left stands alone.
part proofs/cover

import cpu/simd512
import ./batch { Batch, Product, rises }
import ./bundles { Bundles, Symbol }
import ./index { Entry, Index, Rank, are_sound, near_count }

// While a basket is covered, each product has a state. This bit is set if it's there to be had.
pub const present = u8(1)

// Each basket's symbols, in order of their first products, and where each basket's end.
pub data Covered { symbols: List<Symbol>, ends: List<Int> }

// How many baskets go through each step together, so that their trips to memory overlap.
const block_size = 32

// Each of the products is in just one of the symbols, and the symbols have no other product.
pub spec fn is_cover(symbols: [Symbol], products: [Product], bundles: Bundles) -> Bool {
  every product: Product {
    bundles.times(symbols, product) == Int(products.has(product))
  }
}

// The first `ends.size` baskets are covered by the symbols up to each end.
pub spec fn are_covers(symbols: [Symbol], ends: [Int], batch: Batch, bundles: Bundles) -> Bool {
  ends.size < batch.starts.size and every basket, end in ends {
    (start, first, last) =
      (end_before(ends, basket), batch.starts[basket], batch.starts[basket + 1])
    0 <= start <= end <= min(end_before(ends, ends.size), symbols.size)
      and 0 <= first <= last <= batch.products.size
      and is_cover(symbols[start..end], batch.products[first..last], bundles)
  }
}

pub spec fn end_before(ends: [Int], basket: Int) -> Int {
  if 0 < basket <= ends.size { ends[basket - 1] } else { 0 }
}

// Each symbol is a product, or comes from one of the entries.
pub spec fn are_offered(symbols: [Symbol], entries: [Entry], bundles: Bundles) -> Bool {
  every symbol in symbols { is_offered(symbol, entries, bundles) }
}

pub spec fn is_offered(symbol: Symbol, entries: [Entry], bundles: Bundles) -> Bool {
  symbol < bundles.product_count or any entry in entries { entry.symbol() == symbol }
}

pub simd fn cover(batch: Batch, index: Index, bundles: Bundles) -> Covered {
  proved require batch.is_standard() and are_sound(index.entries, bundles)
  claim result.ends.size == batch.starts.size - 1
    and result.symbols.size == end_before(result.ends, result.ends.size)
  claim are_covers(result.symbols, result.ends, batch, bundles)
  claim are_offered(result.symbols, index.entries, bundles)

  simd512.enable()
  var states = List.filled(bundles.product_count, u8(0)), chosen = List<u32>()
  var symbols = List.filled(batch.products.size, Symbol(0)), ends = List<Int>(), end: Size = 0
  var found = List<u32>(), bounds = [Size(0); block_size + 1]
  entries = index.entries[..]
  while ends.size < batch.count() {
    invariant is_clear(states) and end == end_before(ends, ends.size) and end <= symbols.size

    first = ends.size
    count = min(block_size, batch.count() - first)
    for product in batch.products[batch.starts[first]..batch.starts[first + count]] {
      index.prefetch(product)
    }

    for i in 0..count {
      bounds[i + 1] = find_likely(index, batch.at(first + i), edit states, bounds[i], edit found)
    }

    for at in found[..bounds[count]] { entries.prefetch(at) }
    for i in 0..count {
      invariant ends.size == first + i
      invariant is_clear(states) and end == end_before(ends, ends.size) and end <= symbols.size
      invariant are_covers(symbols, ends, batch, bundles)
        and are_offered(symbols[..end], entries, bundles)

      products = batch.at(first + i)
      edit likely = found[bounds[i]..bounds[i + 1]]
      edit used = symbols[end..end + products.size]
      size =
        cover_basket(products, entries, bundles, edit likely, edit states, edit chosen, edit used)
      end += size
      ends.push(end)
    }
  }

  symbols.truncate(end)

  Covered { symbols, ends }
}

// Lists in `found`, from `start`, the entries that a basket may hold. Returns where they end.
inline fn find_likely(
  index: Index,
  products: [Product],
  edit states: [u8],
  start: Size,
  edit found: List<u32>,
) -> Size {
  proved require is_clear(states)
  claim is_clear(states)

  for product in products {
    invariant every other: Product { state_of(states, other) == 0 or products.has(other) }

    states[product] = present
  }

  end = index.find(products, states, start, edit found)
  for product in products { states[product] = 0 }

  end
}

// Puts a basket's symbols at the start of `symbols`, and returns how many there are.
inline fn cover_basket(
  products: [Product],
  entries: [Entry],
  bundles: Bundles,
  edit likely: [u32],
  edit states: [u8],
  edit chosen: List<u32>,
  edit symbols: [Symbol],
) -> Size {
  proved require rises(products, 0, products.size) and are_sound(entries, bundles)
  proved require is_clear(states)
    and states.size == bundles.product_count
    and symbols.size == products.size
  claim result <= symbols.size and is_cover(symbols[..result], products, bundles)
  claim is_clear(states) and are_offered(symbols[..result], entries, bundles)

  for k, product in products {
    invariant every i in 0..k { symbols[i] == products[i] and products[i] < states.size }
    invariant every other: Product { state_of(states, other) == Int(products[..k].has(other)) }

    (states[product], symbols[k]) = (present, product)
  }

  fitting = keep_present(entries, bundles, states, edit likely)
  choose(entries, bundles, edit likely[..fitting], edit states, edit chosen)
  put_in_order(products, chosen, entries, proof_only(bundles), edit states, edit symbols)
}

// `symbols` starts as the products. It puts each chosen bundle in place of its first product, drops
// the bundle's others, and returns how many symbols are left.
inline fn put_in_order(
  products: [Product],
  chosen: [u32],
  entries: [Entry],
  bundles: ProofOnly<Bundles>,
  edit states: [u8],
  edit symbols: [Symbol],
) -> Size {
  require symbols.size == products.size
  proved require symbols == products
    and rises(products, 0, products.size)
    and are_sound(entries, bundles)
  proved require states.size == bundles.product_count
    and every product in products { product < states.size }
  proved require every product: Product {
    state_of(states, product) + uses(entries, bundles, chosen, product)
      == Int(products.has(product))
  }

  claim result <= symbols.size and is_cover(symbols[..result], products, bundles)
  claim is_clear(states) and are_offered(symbols[..result], entries, bundles)

  proof singles_are_marked(products, chosen, entries, bundles, states)
  for done, at in chosen {
    // Each product is in a marked place's symbol, or in a bundle that's still to be placed.
    invariant is_partly_marked(products, chosen[done..], entries, bundles, states, symbols)

    first = first_product(entries[at])
    place = products.partition_point(product => product < first)
    proof one_more_mark(products, chosen[done..], entries, bundles, states, symbols, first, place)
    symbols[place] = entries[at].symbol()
    states[first] = present
  }

  keep_marked(products, bundles, edit states, edit symbols)
}

inline fn first_product(entry: Entry) -> Product {
  claim entry.near.has(result)

  var first = entry.near[0]
  for k in 1..near_count { first = min(first, entry.near[k]) }
  first
}

// Keeps the symbols in the places of marked products, and returns how many there are. It clears the
// marks.
inline fn keep_marked(
  products: [Product],
  bundles: ProofOnly<Bundles>,
  edit states: [u8],
  edit symbols: [Symbol],
) -> Size {
  proved require rises(products, 0, products.size)
    and are_marked(products, symbols, states, bundles)
  proved require every product in products { product < states.size }
  claim result <= symbols.size and is_clear(states)
  claim every symbol in symbols[..result] { (old symbols).has(symbol) }
  claim are_kept(symbols[..result], products, old symbols, old states, bundles, products.size)

  var count: Size = 0
  for i, product in products {
    invariant count <= i and every k in i..symbols.size { symbols[k] == (old symbols)[k] }
    invariant are_set(products[..i], 0, old states, states)
    invariant are_kept(symbols[..count], products, old symbols, old states, bundles, i)

    symbols[count] = symbols[i]
    count += replace(edit states[product], 0)
  }

  count
}

// Keeps the entries whose products are all present, and returns how many there are.
inline fn keep_present(
  entries: [Entry],
  bundles: Bundles,
  states: [u8],
  edit found: [u32],
) -> Size {
  proved require are_sound(entries, bundles)
  claim result <= found.size and all_fit(entries, bundles, states, found[..result])

  var kept: Size = 0
  for i in 0..found.size {
    at = found[i]
    found[kept] = at
    kept += Int(is_present(entries[at], bundles, states))
  }

  kept
}

inline fn is_present(entry: Entry, bundles: Bundles, states: [u8]) -> Bool {
  claim if result and entry.describes(bundles.products_of(entry.symbol())) {
    are_present(bundles.products_of(entry.symbol()), states)
  }

  var all_states = present
  entry.visit_members(bundles, product => { all_states &= states[product] })
  all_states != 0
}

// After this many bundles have been chosen by searching, it's quicker to sort the rest.
const most_searches = 12

// Takes the first of some entries that all fit, again and again, and drops those that it overlaps.
// It moves their positions to `chosen`, and sets their products' states to 0.
pub inline fn choose(
  entries: [Entry],
  bundles: Bundles,
  edit found: [u32],
  edit states: [u8],
  edit chosen: List<u32>,
) {
  claim if are_sound(entries, bundles) and all_fit(entries, bundles, old states, old found) {
    is_choice(entries, bundles, chosen, old states, states)
      and every at in chosen { (old found).has(at) }
  }

  spec is_valid = are_sound(entries, bundles) and all_fit(entries, bundles, states, found)
  chosen.clear()
  var count = found.size, best = First {}
  for i, at in found {
    invariant if is_valid {
      if i == 0 { best == First {} } else { found.has(best.at) }
    }

    best.consider(at, entries[at].rank)
  }

  while count > 0 and chosen.size < most_searches {
    // A chosen entry's products are taken at once, so no later one can have them.
    invariant if is_valid {
      is_choice(entries, bundles, chosen, old states, states)
        and every at in chosen { (old found).has(at) }
    }

    invariant 0 <= count <= found.size and every at in found { (old found).has(at) }

    invariant if is_valid and count > 0 {
      fits(entries, bundles, states, best.at) and (old found).has(best.at)
    }

    use(entries, best.at, bundles, proof_only(old states), edit states, edit chosen)
    best = First {}
    var kept: Size = 0
    for i in 0..count {
      invariant if is_valid {
        if kept == 0 {
          best == First {}
        } else {
          fits(entries, bundles, states, best.at) and (old found).has(best.at)
        }
      }

      at = found[i]
      is_fit = is_present(entries[at], bundles, states)
      best.consider(at, if is_fit { entries[at].rank } else { Rank.max_value() })
      found[kept] = at
      kept += Int(is_fit)
    }

    count = kept
  }

  if count > 0 {
    choose_in_order(
      entries,
      bundles,
      proof_only(old states),
      edit found[..count],
      edit states,
      edit chosen,
    )
  }
}

// The entry that comes first, of those that have been considered.
data First { at: u32 = 0, rank: Rank = Rank.max_value() }

inline fn First.consider(edit self, at: u32, rank: Rank) {
  @at = if rank < @rank { at } else { @at }
  @rank = min(@rank, rank)
}

// `start` has the states from before anything was chosen.
fn choose_in_order(
  entries: [Entry],
  bundles: Bundles,
  start: ProofOnly<List<u8>>,
  edit found: [u32],
  edit states: [u8],
  edit chosen: List<u32>,
) {
  claim if are_sound(entries, bundles)
      and is_choice(entries, bundles, old chosen, start, old states) {
    is_choice(entries, bundles, chosen, start, states)
  }

  claim every at in chosen { (old chosen).has(at) or (old found).has(at) }

  found.sort_by(at => entries[at].rank)
  for at in found {
    if is_present(entries[at], bundles, states) {
      use(entries, at, bundles, start, edit states, edit chosen)
    }
  }
}

inline fn use(
  entries: [Entry],
  at: u32,
  bundles: Bundles,
  start: ProofOnly<List<u8>>,
  edit states: [u8],
  edit chosen: List<u32>,
) {
  claim chosen == old chosen + [at]
  claim if are_sound(entries, bundles)
      and fits(entries, bundles, old states, at)
      and is_choice(entries, bundles, old chosen, start, old states) {
    is_choice(entries, bundles, chosen, start, states)
  }

  clear_states(entries[at], bundles, edit states)
  chosen.push(at)
}

inline fn clear_states(entry: Entry, bundles: Bundles, edit states: [u8]) {
  claim if entry.describes(bundles.products_of(entry.symbol())) {
    are_set(bundles.products_of(entry.symbol()), 0, old states, states)
  }

  spec visited = entry.visits(bundles)
  spec var done = 0
  entry.visit_members(bundles, product => {
    invariant 0 <= done <= visited.size and are_set(visited[..done], 0, old states, states)

    states[product] = 0
    spec done += 1
  })
}
