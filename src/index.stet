// Finds the bundles that a basket may hold, without looking at the others.
import masks
import ./batch { Product }
import ./bundles { Bundles, Symbol, holds }

// A bundle's size with its bits flipped, above its symbol. Ranks sort in the order of the cover.
pub type Rank = u64

pub inline fn rank_of(symbol: Symbol, size: Int) -> Rank {
  claim result == (u32.max_value() - size) * (1 << 32) + symbol

  (Rank(~u32(size)) << 32) | symbol
}

// How many of a bundle's products are kept beside its rank.
pub const near_count = 6

// `near` has a bundle's rarest products, and repeats the last if there are too few. If there are
// too many, it ends with the bundle's first instead, so that's always the least of them.
pub data Entry { rank: Rank = 0, near: [Product; near_count] = [0; near_count] }

pub inline fn Entry.symbol(self) -> Symbol { Symbol.wrap(@rank) }

pub inline fn Entry.is_large(self) -> Bool { @rank < rank_of(0, near_count) }

// The entry is a true summary of a symbol that has these products.
pub spec fn Entry.describes(self, members: [Product]) -> Bool {
  members.size > 0
    and @rank < Rank.max_value()
    and @near.has(members[0])
    and (every product in @near { members.has(product) })
    and (@is_large() or every product in members { @near.has(product) })
}

// An entry that isn't in use may be an old copy, or blank, which describes product 0. So nothing
// that a search finds can spoil a cover.
pub spec fn are_sound(entries: [Entry], bundles: Bundles) -> Bool {
  every entry in entries { entry.describes(bundles.products_of(entry.symbol())) }
}

pub spec fn Entry.visits(self, bundles: Bundles) -> [Product] {
  if @is_large() { @near + bundles.products_of(@symbol()) } else { @near }
}

// Calls `visit` with each of an entry's products, and with some of them again.
pub inline fn Entry.visit_members(self, bundles: Bundles, visit: fn(Product)) {
  for k in 0..near_count { visit(@near[k]) }
  if @is_large() {
    for product in bundles.members(@symbol()) { visit(product) }
  }
}

// Where a product's entries are. There's room for as many as the next power of two.
data Span { start: u32 = 0, count: u32 = 0 }

// Each bundle that's in use is filed under its rarest product, so that few baskets look at it.
pub type Index {
  popularity: List<Int>,
  spans: List<Span>,
  pub readonly entries: List<Entry> = [],
  partners: List<Product> = [],  // Each entry's second product, which rules most of them out.
  // In a small shop that rules out too few. So each entry also has a bit for each of the `staples`,
  // the most popular products, that's in its bundle.
  staples: List<Product>,
  signatures: List<u64> = [],
  // A product's row has two bits for each product under which a bundle that has it was ever filed.
  // The rows overlap, and products share bits, so those only mean that there may be one.
  links: List<u64>,
}

// `popularity` has about how often each product is bought. It only affects the speed.
pub fn Index.new(take popularity: List<Int>) -> Index {
  claim result.entries.is_empty()

  links = List.filled(link_spacing * popularity.size + link_words, u64(0))
  products = List.filled_by(popularity.size, product => Product(product))
  staples = products.sorted_by(product => -popularity[product]).first_items(64).list()
  Index { spans: List.filled(popularity.size, Span {}), popularity, staples, links }
}

fn Entry.of(symbol: Symbol, members: [Product], rarest_first: [Product]) -> Entry {
  proved require is_permutation(rarest_first, members)
  claim result.symbol() == symbol and result.describes(members)

  var entry = Entry { rank: rank_of(symbol, members.size) }
  for i in 0..near_count { entry.near[i] = rarest_first[min(i, members.size - 1)] }
  if entry.is_large() { entry.near[near_count - 1] = members[0] }
  entry
}

pub fn Index.add(edit self, symbol: Symbol, members: [Product]) {
  claim every entry in @entries {
    (old @entries).has(entry)
      or entry == Entry {}
      or entry.symbol() == symbol and entry.describes(members)
  }

  rarest_first = members.sorted_by(product => @popularity[product])
  entry = Entry.of(symbol, members, rarest_first)

  rarest = rarest_first[0]
  signature = @signature(product => holds(members, product))
  for product in rarest_first[1..] {
    @links[link_spacing * Int(product) + link_word(rarest)] |= link_bits(rarest)
  }

  edit span = @spans[rarest]
  if span.count == 0 or span.count.is_power_of_two() {
    (start, room) = (@entries.size, max(2 * Int(span.count), 1))
    @entries.grow_by(room, Entry {})
    @partners.grow_by(room, 0)
    @signatures.grow_by(room, 0)
    @entries.copy_items(span.start, start, span.count)
    @partners.copy_items(span.start, start, span.count)
    @signatures.copy_items(span.start, start, span.count)
    span.start = u32(start)
  }

  @entries[span.start + span.count] = entry
  @partners[span.start + span.count] = entry.near[1]
  @signatures[span.start + span.count] = signature
  span.count += 1
}

// Returns how many entries are filed under the products of all the baskets together, if
// `popularity` has how many baskets hold each.
pub fn Index.crowding(self) -> Int {
  var total = 0
  for product, span in @spans { total += Int(span.count) * @popularity[product] }
  total
}

// Stops using a bundle.
pub fn Index.withdraw(edit self, symbol: Symbol, members: [Product]) {
  rarest = members.min_by(product => @popularity[product]) else panic("a bundle has products")
  edit span = @spans[rarest]
  last = span.start + span.count - 1
  for at in span.start..=last {
    if @entries[at].symbol() == symbol {
      (@entries[at], @partners[at]) = (@entries[last], @partners[last])
      @signatures[at] = @signatures[last]
      span.count -= 1
      return
    }
  }

  panic("only a bundle that's in use is withdrawn")
}

inline fn Index.signature(self, has: fn(Product) -> Bool) -> u64 {
  var bits = u64(0)
  for k, staple in @staples { bits |= u64(has(staple)) << k }
  bits
}

const link_words = 64
const link_spacing = 4

inline fn link_word(product: Product) -> Int { product / 64 % link_words }

inline fn link_bits(product: Product) -> u64 {
  (u64(1) << (product % 64)) | (u64(1) << ((product *% 0x9e37_79b1) >> 26))
}

// The products under which a bundle with any of some others may be filed.
pub type Links { words: [u64; link_words] }

pub inline fn Index.links_of(self, products: [Product]) -> Links {
  var words = [u64(0); link_words]
  for product in products {
    row = @links[link_spacing * Int(product)..][..link_words]
    for k in 0..link_words { words[k] |= row[k] }
  }

  Links { words }
}

pub inline fn Links.may_have(self, product: Product) -> Bool {
  link_bits(product) & ~@words[link_word(product)] == 0
}

pub inline fn Index.prefetch(self, product: Product) { @partners.prefetch(@spans[product].start) }

// Lists in `found`, from `start`, the entries that are filed under these products, leaving out most
// of those that have a product whose state is 0. Returns where they end.
pub inline fn Index.find(
  self,
  products: [Product],
  states: [u8],
  start: Size,
  edit found: List<u32>,
) -> Size {
  end = @gather(products, states, start, edit found)
  partners = @partners[..]
  edit likely = found[start..end]
  var kept: Size = 0
  for i in 0..likely.size {
    at = likely[i]
    likely[kept] = at
    kept += Int(states[partners[at]] != 0)
  }

  start + kept
}

const row_size = 8

// A product with more entries than this has them sifted by their signatures.
const crowded = 32

// Most products have few entries, so it writes a whole row for each, which needs no branch.
inline fn Index.gather(
  self,
  products: [Product],
  states: [u8],
  start: Size,
  edit found: List<u32>,
) -> Size {
  var end = start, on_hand: u64? = none
  for product in products {
    span = @spans[product]
    if span.count > row_size or found.size < end + row_size {
      found.grow_to(end + span.count + 32 * row_size, 0)
      if span.count > crowded {
        signature = on_hand else @signature(staple => states[staple] != 0)
        on_hand = signature
        end += @sift(span, signature, edit found[end..])
        continue
      }

      for k in row_size..span.count { found[end + k] = span.start + k }
    }

    // Only the positions past the span's end could wrap, and those are written over.
    edit row = found[end..end + row_size]
    for k in 0..row_size { row[k] = span.start +% u32(k) }
    end += span.count
  }

  end
}

// Lists a crowded span's entries whose staples are all on hand, and returns how many there are. Its
// room is a whole number of rows.
inline fn Index.sift(self, span: Span, on_hand: u64, edit found: [u32]) -> Size {
  var count: Size = 0
  for first in 0..Int(span.count) by crowded {
    row = @signatures[span.start + first..][..crowded]
    var passed = masks.bitmask_x32(k => row[k] & ~on_hand == 0)
    while passed != 0 and first + passed.trailing_zeros() < span.count {
      found[count] = u32(span.start + first + passed.trailing_zeros())
      count += 1
      passed &= passed - 1
    }
  }

  count
}
