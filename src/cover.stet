// The one way that bundles cover a basket. Larger bundles go first, and then older ones, and each
// is used if the basket has all of its products still free. What's left stands alone.
import ./batch { Batch, Product }
import ./bundles { Bundles, Symbol }

// A bundle's size with its bits flipped, above its symbol. Ranks sort in the order of the cover.
pub type Rank = u64

pub inline fn rank_of(symbol: Symbol, size: Int) -> Rank { (Rank(~u32(size)) << 32) | symbol }

// How many of a bundle's products are kept beside its rank.
const near_count = 6

// `near` has a bundle's rarest products, and repeats the last if there are too few. If there are
// too many, it ends with the bundle's first instead, so that's always the least of them.
data Entry { rank: Rank = 0, near: [Product; near_count] = [0; near_count] }

inline fn Entry.symbol(self) -> Symbol { Symbol.wrap(@rank) }

inline fn Entry.is_large(self) -> Bool { @rank < rank_of(0, near_count) }

// Where a product's entries are. There's room for as many as the next power of two.
data Span { start: u32 = 0, count: u32 = 0 }

// Each bundle that's in use is filed under its rarest product, so that few baskets look at it.
pub type Index {
  popularity: List<Int>,
  spans: List<Span>,
  entries: List<Entry> = [],
  partners: List<Product> = [],  // Each entry's second product, which rules most of them out.
  // A product's row has two bits for each product under which a bundle that has it was ever filed.
  // The rows overlap, and products share bits, so those only mean that there may be one.
  links: List<u64>,
}

const link_words = 64
const link_spacing = 4

inline fn link_word(product: Product) -> Int { product / 64 % link_words }

inline fn link_bits(product: Product) -> u64 {
  (u64(1) << (product % 64)) | (u64(1) << ((product *% 0x9e37_79b1) >> 26))
}

inline fn has_link(links: [u64; link_words], product: Product) -> Bool {
  link_bits(product) & ~links[link_word(product)] == 0
}

// `popularity` has about how often each product is bought. It only affects the speed.
pub fn Index.new(take popularity: List<Int>) -> Index {
  links = List.filled(link_spacing * popularity.size + link_words, u64(0))
  Index { spans: List.filled(popularity.size, Span {}), popularity, links }
}

pub fn Index.add(edit self, symbol: Symbol, members: [Product]) {
  rarest_first = members.sorted_by(product => @popularity[product])
  var entry = Entry { rank: rank_of(symbol, members.size) }
  for i in 0..near_count { entry.near[i] = rarest_first[min(i, members.size - 1)] }
  if entry.is_large() { entry.near[near_count - 1] = members[0] }

  rarest = rarest_first[0]
  for product in rarest_first[1..] {
    @links[link_spacing * Int(product) + link_word(rarest)] |= link_bits(rarest)
  }

  edit span = @spans[rarest]
  if span.count == 0 or span.count.is_power_of_two() {
    (start, room) = (@entries.size, max(2 * Int(span.count), 1))
    @entries.grow_by(room, Entry {})
    @partners.grow_by(room, 0)
    @entries.copy_items(span.start, start, span.count)
    @partners.copy_items(span.start, start, span.count)
    span.start = u32(start)
  }

  @entries[span.start + span.count] = entry
  @partners[span.start + span.count] = entry.near[1]
  span.count += 1
}

// Stops using a bundle.
pub fn Index.withdraw(edit self, symbol: Symbol, members: [Product]) {
  rarest = members.min_by(product => @popularity[product]) else panic("a bundle has products")
  edit span = @spans[rarest]
  last = span.start + span.count - 1
  for at in span.start..=last {
    if @entries[at].symbol() == symbol {
      (@entries[at], @partners[at]) = (@entries[last], @partners[last])
      span.count -= 1
      return
    }
  }

  panic("only a bundle that's in use is withdrawn")
}

// What's known of a product while a basket is covered. It's 0 if it isn't there to be had.
const free = u8(1)
const freed = u8(2)   // It's free, and wasn't before.
const held = u8(4)    // A bundle has it, but could lose it to one that comes earlier.
const wanted = u8(8)  // It's held, and another bundle could take it.

// A thread's working space. `found` has positions in the index.
pub type Coverer {
  states: List<u8>,
  found: List<u32> = [],
  searched: List<Product> = [],
  pub readonly chosen: List<Symbol> = [],
}

pub fn Coverer.new(product_count: Size) -> Coverer {
  Coverer { states: List.filled(product_count, u8(0)) }
}

// The part of a basket's cover that comes after some bundle, when a few products have been freed.
pub data Remainder {
  freed: List<Product> = [],
  singles: List<Product> = [],
  holding: List<Symbol> = [],   // The bundles, which keep their products for now.
  released: List<Symbol> = [],  // Those that have been taken out of `holding`.
}

// After this many tries, all of a remainder's bundles are released.
const most_tries = 3

// Covers a remainder with the bundles that come after `after`. Its bundles are then those in
// `holding` and in `chosen`, and what's left is in `singles`.
//
// Nothing can change except by a bundle that has a freed product, so only those are searched for.
// If one could take a product from a later bundle, all of that one's are freed, and it searches
// again.
pub inline fn Coverer.repair(
  edit self,
  index: Index,
  bundles: Bundles,
  after: Rank,
  edit rest: Remainder,
) {
  edit states = @states[..]
  for product in rest.singles { states[product] = free }
  for bundle in rest.holding {
    bundles.visit_members(bundle, product => { states[product] = held })
  }

  var likely: Size = 0, tries = 0
  loop {
    for product in rest.freed { states[product] = free | freed }
    linked = list_linked(index, bundles, rest, edit @searched)
    count = gather(index, @searched[..linked], 0, edit @found)
    likely = keep_likely(index.partners, states, edit @found[..count])
    for at in @found[..likely] { index.entries.prefetch(at) }
    if rest.holding.is_empty() { break }

    tries += 1
    rival = first_rival(index.entries, bundles, after, @found[..likely], edit states) else break
    if not release(bundles, rival, tries >= most_tries, states, edit rest) { break }
  }

  @chosen.clear()
  choose(index.entries, bundles, after, edit @found[..likely], edit states, edit @chosen)
  for edit at in @chosen { at = index.entries[at].symbol() }
  for bundle in rest.holding {
    bundles.visit_members(bundle, product => { states[product] = 0 })
  }

  rest.singles.extend(rest.freed)
  var left: Size = 0
  edit singles = rest.singles[..]
  for i in 0..singles.size {
    product = singles[i]
    singles[left] = product
    left += replace(edit states[product], 0) & free
  }

  rest.singles.truncate(left)
}

// Lists the products under which a bundle with a freed one may be filed, and returns their number.
inline fn list_linked(
  index: Index,
  bundles: Bundles,
  rest: Remainder,
  edit linked: List<Product>,
) -> Size {
  var links = [u64(0); link_words]
  for product in rest.freed {
    row = index.links[link_spacing * Int(product)..][..link_words]
    for k in 0..link_words { links[k] |= row[k] }
  }

  linked.grow_to(rest.singles.size + rest.freed.size, 0)
  edit out = linked[..]
  out[..rest.freed.size].copy_from(rest.freed)
  var count = rest.freed.size
  for product in rest.singles {
    out[count] = product
    count += Int(has_link(links, product))
  }

  for bundle in rest.holding {
    var is_linked = false
    bundles.visit_members(bundle, product => { is_linked |= has_link(links, product) })

    if not is_linked { continue }
    members = bundles.members(bundle)
    linked.grow_to(count + members.size, 0)
    for product in members {
      linked[count] = product
      count += Int(has_link(links, product))
    }
  }

  count
}

// Finds the bundles that would fit if they could have held products as well as a freed one, and
// marks those products as wanted. Returns the first one's rank.
inline fn first_rival(
  entries: [Entry],
  bundles: Bundles,
  after: Rank,
  found: [u32],
  edit states: [u8],
) -> Rank? {
  var first: Rank? = none
  for at in found {
    entry = entries[at]
    var any_state = u8(0), least_state = u8.max_value()
    visit_entry(entry, bundles, product => {
      any_state |= states[product]
      least_state = min(least_state, states[product])
    })

    if (any_state & (held | freed) == held | freed) & (least_state > 0) & (entry.rank > after) {
      first = min(first else entry.rank, entry.rank)
      for product in bundles.members(entry.symbol()) {
        if states[product] == held { states[product] = held | wanted }
      }
    }
  }

  first
}

// Frees the products of each bundle that a rival could displace. Returns whether there were any.
fn release(
  bundles: Bundles,
  rival: Rank,
  is_all: Bool,
  states: [u8],
  edit rest: Remainder,
) -> Bool {
  var kept = 0
  for i in 0..rest.holding.size {
    bundle = rest.holding[i]
    members = bundles.members(bundle)
    if is_all
        or rival < rank_of(bundle, members.size)
          and members.any(product => states[product] & wanted != 0) {
      rest.released.push(bundle)
      rest.freed.extend(members)
    } else {
      rest.holding[kept] = bundle
      kept += 1
    }
  }

  is_changed = kept < rest.holding.size
  rest.holding.truncate(kept)
  is_changed
}

// Each basket's symbols, in order of their first products, and where each basket's end.
pub data Covered { symbols: List<Symbol>, ends: List<Int> }

// How many baskets go through each step together, so that their trips to memory overlap.
const block_size = 32

// Covers baskets that are sorted.
pub simd fn Index.cover(self, bundles: Bundles, batch: Batch) -> Covered {
  var states = List.filled(bundles.product_count, u8(0)), chosen = List<u32>()
  var symbols = List.filled(batch.products.size, Symbol(0)), ends = List<Int>(), end: Size = 0
  var found = List<u32>(), bounds = [0; block_size + 1]
  for first in 0..batch.count() by block_size {
    count = min(block_size, batch.count() - first)
    for product in batch.products[batch.starts[first]..batch.starts[first + count]] {
      @partners.prefetch(@spans[product].start)
    }

    for i in 0..count {
      products = batch.at(first + i)
      for product in products { states[product] = free }
      gathered = gather(self, products, bounds[i], edit found)
      bounds[i + 1] = bounds[i] + keep_likely(@partners, states, edit found[bounds[i]..gathered])
      for product in products { states[product] = 0 }
    }

    for at in found[..bounds[count]] { @entries.prefetch(at) }
    for i in 0..count {
      products = batch.at(first + i)
      for product in products { states[product] = free }
      chosen.clear()
      choose(@entries, bundles, 0, edit found[bounds[i]..bounds[i + 1]], edit states, edit chosen)
      end += put_in_order(
        products,
        chosen,
        @entries,
        edit states,
        edit symbols[end..end + products.size],
      )
      ends.push(end)
    }
  }

  symbols.truncate(end)
  Covered { symbols, ends }
}

// Writes each chosen bundle in place of its first product, and each product that's still free.
// Returns how many symbols that makes.
inline fn put_in_order(
  products: [Product],
  chosen: [u32],
  entries: [Entry],
  edit states: [u8],
  edit symbols: [Symbol],
) -> Size {
  require symbols.size == products.size

  for i, product in products { symbols[i] = product }
  for at in chosen {
    var first = entries[at].near[0]
    for k in 1..near_count { first = min(first, entries[at].near[k]) }
    symbols[products.partition_point(product => product < first)] = entries[at].symbol()
    states[first] = free
  }

  var count: Size = 0
  for i, product in products {
    symbols[count] = symbols[i]
    count += replace(edit states[product], 0)
  }

  count
}

const row_size = 8

// Lists all that's filed under these products, from `start` in `found`, and returns where that
// ends. Most have few entries, so it writes a whole row for each, which needs no branch.
inline fn gather(index: Index, products: [Product], start: Size, edit found: List<u32>) -> Size {
  var count = start
  for product in products {
    span = index.spans[product]
    if found.size < count + span.count + row_size {
      found.grow_to(2 * (count + span.count + row_size), 0)
    }

    var done = u32(0)
    loop {
      edit row = found[count + done..count + done + row_size]
      for k in 0..row_size { row[k] = span.start +% done +% u32(k) }
      done += row_size
      if done >= span.count { break }
    }

    count += span.count
  }

  count
}

inline fn keep_likely(partners: [Product], states: [u8], edit found: [u32]) -> Size {
  var kept: Size = 0
  for i in 0..found.size {
    at = found[i]
    found[kept] = at
    kept += Int(states[partners[at]] != 0)
  }

  kept
}

// After this many bundles have been chosen by searching, it's quicker to sort the rest.
const most_searches = 12

// Takes the first bundle that fits, again and again, and drops those that no longer do. It adds
// their positions in the index to `chosen`.
inline fn choose(
  entries: [Entry],
  bundles: Bundles,
  after: Rank,
  edit found: [u32],
  edit states: [u8],
  edit chosen: List<u32>,
) {
  var count = found.size
  while count > 0 and chosen.size < most_searches {
    var kept: Size = 0, best = Rank.max_value(), best_place = 0
    for i in 0..count {
      at = found[i]
      entry = entries[at]
      fits = (entry.rank > after) & is_free(entry, bundles, states)
      rank = if fits { entry.rank } else { Rank.max_value() }
      best_place = if rank < best { kept } else { best_place }
      best = min(best, rank)
      found[kept] = at
      kept += Int(fits)
    }

    if kept == 0 { return }
    use(entries, found[best_place], bundles, edit states, edit chosen)
    count = kept - 1
    found[best_place] = found[count]
  }

  if count > 0 {
    choose_in_order(entries, bundles, edit found[..count], edit states, edit chosen)
  }
}

fn choose_in_order(
  entries: [Entry],
  bundles: Bundles,
  edit found: [u32],
  edit states: [u8],
  edit chosen: List<u32>,
) {
  found.sort_by(at => entries[at].rank)
  for at in found {
    if is_free(entries[at], bundles, states) { use(entries, at, bundles, edit states, edit chosen) }
  }
}

inline fn is_free(entry: Entry, bundles: Bundles, states: [u8]) -> Bool {
  var all_free = free
  visit_entry(entry, bundles, product => { all_free &= states[product] })
  all_free != 0
}

inline fn use(
  entries: [Entry],
  at: u32,
  bundles: Bundles,
  edit states: [u8],
  edit chosen: List<u32>,
) {
  visit_entry(entries[at], bundles, product => { states[product] = 0 })
  chosen.push(at)
}

// Calls `visit` with each of an entry's products, and with some of them again.
inline fn visit_entry(entry: Entry, bundles: Bundles, visit: fn(Product)) {
  for k in 0..near_count { visit(entry.near[k]) }
  if entry.is_large() {
    for product in bundles.members(entry.symbol()) { visit(product) }
  }
}
