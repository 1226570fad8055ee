// The one way that bundles cover a basket. Larger bundles go first, and then older ones, and each
// is used if the basket has all of its products still free. What's left stands alone.
import ./batch { Product }
import ./bundles { Bundles, Symbol }

// A bundle's size with its bits flipped, above its symbol. Ranks sort in the order of the cover.
pub type Rank = u64

pub inline fn rank_of(symbol: Symbol, size: Int) -> Rank { (Rank(~u32(size)) << 32) | symbol }

// How many of a bundle's products are kept beside its rank.
const near_count = 6

// `near` has a bundle's rarest products, and repeats the last if there are too few.
data Entry { rank: Rank = 0, near: [Product; near_count] = [0; near_count] }

inline fn Entry.symbol(self) -> Symbol { Symbol.wrap(@rank) }

inline fn Entry.is_large(self) -> Bool { @rank < rank_of(0, near_count) }

// Where a product's entries are. There's room for as many as the next power of two.
data Span { start: u32 = 0, count: u32 = 0 }

// Each bundle that's in use is filed under its rarest product, so that few baskets look at it.
pub type Index {
  popularity: List<Int>,
  spans: List<Span>,
  entries: List<Entry> = [],
  partners: List<Product> = [],  // Each entry's second product, which rules most of them out.
}

// `popularity` has about how often each product is bought. It only affects the speed.
pub fn Index.new(take popularity: List<Int>) -> Index {
  Index { spans: List.filled(popularity.size, Span {}), popularity }
}

pub fn Index.add(edit self, symbol: Symbol, members: [Product]) {
  rarest_first = members.sorted_by(product => @popularity[product])
  var entry = Entry { rank: rank_of(symbol, members.size) }
  for i in 0..near_count { entry.near[i] = rarest_first[min(i, members.size - 1)] }

  edit span = @spans[rarest_first[0]]
  if span.count == 0 or span.count.is_power_of_two() {
    (start, room) = (@entries.size, max(2 * Int(span.count), 1))
    @entries.grow_by(room, Entry {})
    @partners.grow_by(room, 0)
    @entries.copy_items(span.start, start, span.count)
    @partners.copy_items(span.start, start, span.count)
    span.start = u32(start)
  }

  @entries[span.start + span.count] = entry
  @partners[span.start + span.count] = entry.near[1]
  span.count += 1
}

// Stops using a bundle.
pub fn Index.withdraw(edit self, symbol: Symbol, members: [Product]) {
  rarest = members.min_by(product => @popularity[product]) else panic("a bundle has products")
  edit span = @spans[rarest]
  last = span.start + span.count - 1
  for at in span.start..=last {
    if @entries[at].symbol() == symbol {
      (@entries[at], @partners[at]) = (@entries[last], @partners[last])
      span.count -= 1
      return
    }
  }

  panic("only a bundle that's in use is withdrawn")
}

// A thread's working space. `is_free` is 1 for each product that can still be covered. `found` has
// positions in the index.
pub type Coverer {
  is_free: List<u8>,
  found: List<u32> = [],
  pub readonly chosen: List<Symbol> = [],
}

pub fn Coverer.new(product_count: Size) -> Coverer {
  Coverer { is_free: List.filled(product_count, u8(0)) }
}

// Covers some products with the bundles that come after `after`, which are then in `chosen`. Moves
// the products that are left to the front, in their order, and returns how many there are.
pub inline fn Coverer.cover(
  edit self,
  index: Index,
  bundles: Bundles,
  edit products: [Product],
  after: Rank,
) -> Size {
  @choose_for(products, index, bundles, after)
  edit is_free = @is_free[..]
  var left: Size = 0
  for i in 0..products.size {
    product = products[i]
    products[left] = product
    left += replace(edit is_free[product], 0)
  }

  left
}

// Covers a sorted basket, and puts its symbols at the front of `symbols`, in order of their first
// products. Returns how many there are.
pub inline fn Coverer.cover_in_order(
  edit self,
  index: Index,
  bundles: Bundles,
  products: [Product],
  edit symbols: [Symbol],
) -> Size {
  require symbols.size == products.size

  @choose_for(products, index, bundles, 0)
  edit is_free = @is_free[..]
  symbols.copy_from(products)
  for bundle in @chosen {
    first = bundles.members(bundle)[0]
    symbols[products.partition_point(product => product < first)] = bundle
    is_free[first] = 1
  }

  var count: Size = 0
  for i, product in products {
    symbols[count] = symbols[i]
    count += replace(edit is_free[product], 0)
  }

  count
}

// Leaves the products that weren't covered marked as free.
inline fn Coverer.choose_for(
  edit self,
  products: [Product],
  index: Index,
  bundles: Bundles,
  after: Rank,
) {
  edit is_free = @is_free[..]
  count = gather(index, products, edit is_free, edit @found)
  likely = keep_likely(index.partners, is_free, edit @found[..count])
  @chosen.clear()
  choose(index.entries, bundles, after, edit @found[..likely], edit is_free, edit @chosen)
}

const row_size = 8

// Frees the products, and lists all that's filed under them. Most have few entries, so it writes a
// whole row for each, which needs no branch.
inline fn gather(
  index: Index,
  products: [Product],
  edit is_free: [u8],
  edit found: List<u32>,
) -> Size {
  var count: Size = 0
  for product in products {
    is_free[product] = 1
    span = index.spans[product]
    if found.size < count + span.count + row_size {
      found.grow_to(2 * (count + span.count + row_size), 0)
    }

    var done = u32(0)
    loop {
      edit row = found[count + done..count + done + row_size]
      for k in 0..row_size { row[k] = span.start +% done +% u32(k) }
      done += row_size
      if done >= span.count { break }
    }

    count += span.count
  }

  count
}

inline fn keep_likely(partners: [Product], is_free: [u8], edit found: [u32]) -> Size {
  var kept: Size = 0
  for i in 0..found.size {
    at = found[i]
    found[kept] = at
    kept += is_free[partners[at]]
  }

  kept
}

// After this many bundles have been chosen by searching, it's quicker to sort the rest.
const most_searches = 12

// Takes the first bundle that fits, again and again, and drops those that no longer do.
inline fn choose(
  entries: [Entry],
  bundles: Bundles,
  after: Rank,
  edit found: [u32],
  edit is_free: [u8],
  edit chosen: List<Symbol>,
) {
  var count = found.size
  while count > 0 and chosen.size < most_searches {
    var kept: Size = 0, best = Rank.max_value(), best_place = 0
    for i in 0..count {
      at = found[i]
      entry = entries[at]
      fits = (entry.rank > after) & is_held(entry, bundles, is_free)
      rank = if fits { entry.rank } else { Rank.max_value() }
      best_place = if rank < best { kept } else { best_place }
      best = min(best, rank)
      found[kept] = at
      kept += Int(fits)
    }

    if kept == 0 { return }
    use(entries[found[best_place]], bundles, edit is_free, edit chosen)
    count = kept - 1
    found[best_place] = found[count]
  }

  if count > 0 {
    choose_in_order(entries, bundles, edit found[..count], edit is_free, edit chosen)
  }
}

fn choose_in_order(
  entries: [Entry],
  bundles: Bundles,
  edit found: [u32],
  edit is_free: [u8],
  edit chosen: List<Symbol>,
) {
  found.sort_by(at => entries[at].rank)
  for at in found {
    if is_held(entries[at], bundles, is_free) {
      use(entries[at], bundles, edit is_free, edit chosen)
    }
  }
}

inline fn is_held(entry: Entry, bundles: Bundles, is_free: [u8]) -> Bool {
  var all_free = u8(1)
  for k in 0..near_count { all_free &= is_free[entry.near[k]] }
  if entry.is_large() and all_free != 0 {
    return bundles.members(entry.symbol()).all(product => is_free[product] != 0)
  }

  all_free != 0
}

inline fn use(entry: Entry, bundles: Bundles, edit is_free: [u8], edit chosen: List<Symbol>) {
  for k in 0..near_count { is_free[entry.near[k]] = 0 }
  if entry.is_large() {
    for product in bundles.members(entry.symbol()) { is_free[product] = 0 }
  }

  chosen.push(entry.symbol())
}
