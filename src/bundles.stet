// Bundles of products, and the one way that they cover a basket.
import parallel
import sorted/numbers
import ./baskets { Baskets }
import ./batch { Product }

// What a code stands for. The first symbols are the products by themselves, with their own numbers,
// and the bundles follow in the order that they were added.
pub type Symbol = u32

// A product in a basket, and the symbol that covers it.
pub data Slot { product: Product, symbol: Symbol }

// A signature has a bit set for each product in a set, so most bundles that a basket doesn't hold
// are ruled out by one comparison.
data Filed { signature: u64, symbol: Symbol, size: u32 }

// A bundle's size with its bits flipped, above its symbol. Ranks sort in the order of the cover.
pub type Rank = u64

pub type Bundles {
  pub readonly product_count: Size,
  starts: List<Int>,  // Where each symbol's products start in `products`, and then their end.
  products: List<Product>,
  signatures: List<u64>,     // For each symbol.
  filed: List<List<Filed>>,  // Each bundle that's in use is filed under one of its products.
}

pub fn Bundles.new(product_count: Size) -> Bundles {
  Bundles {
    product_count,
    starts: List.filled_by(product_count + 1, product => product),
    products: List.filled_by(product_count, product => Product(product)),
    signatures: List.filled_by(product_count, product => signature_bit(Product(product))),
    filed: List.filled(product_count, List<Filed>()),
  }
}

pub fn Bundles.symbol_count(self) -> Size { @starts.size - 1 }

pub inline fn Bundles.members(self, symbol: Int) -> [Product] {
  @products[@starts[symbol]..@starts[symbol + 1]]
}

pub inline fn Bundles.size_of(self, symbol: Int) -> Int { @starts[symbol + 1] - @starts[symbol] }

// A symbol is written, and counted, at the slot of its first product.
pub inline fn Bundles.is_first(self, slot: Slot) -> Bool {
  @products[@starts[slot.symbol]] == slot.product
}

pub fn Bundles.add(edit self, members: [Product]) -> ignorable Symbol {
  require members.size >= 2, every i in 1..members.size { members[i - 1] < members[i] }

  symbol = Symbol(@symbol_count())
  @products.extend(members)
  @starts.push(@products.size)

  var signature = u64(0), emptiest = members[0]
  for product in members {
    signature |= signature_bit(product)
    if @filed[product].size < @filed[emptiest].size { emptiest = product }
  }

  @signatures.push(signature)
  @filed[emptiest].push(Filed { signature, symbol, size: u32(members.size) })
  symbol
}

// Stops using a bundle. No symbol changes its number.
pub fn Bundles.withdraw(edit self, symbol: Symbol) {
  for at in @starts[symbol]..@starts[Int(symbol) + 1] {
    @filed[@products[at]].retain(filed => filed.symbol != symbol)
  }
}

// Sets the symbols of a basket that's sorted by product. Larger bundles go first, and then older
// ones, and each is used if the basket has all of its products still free. What's left stands
// alone. `matches` is scratch space, and `without` is a bundle to leave out.
pub fn Bundles.cover(self, edit basket: [Slot], edit matches: List<Rank>, without: Symbol? = none) {
  for edit slot in basket { slot.symbol = slot.product }
  var signature = free_signature(basket)

  matches.clear()
  for slot in basket {
    for filed in @filed[slot.product] {
      if filed.signature & ~signature == 0 and filed.symbol != without {
        matches.push((Rank(~filed.size) << 32) | filed.symbol)
      }
    }
  }

  numbers.sort_u64s(edit matches)
  for rank in matches {
    symbol = Symbol.wrap(rank)
    if @signatures[symbol] & ~signature != 0 { continue }
    if @members(symbol).all(product => is_free(basket, product)) {
      for product in @members(symbol) { basket[position_of(basket, product)].symbol = symbol }

      // A large basket sets nearly every bit, so there it isn't worth another pass.
      if basket.size <= 64 { signature = free_signature(basket) }
    }
  }
}

// Returns a slot for each of the baskets' items.
pub fn Bundles.cover_all(self, all: Baskets) -> List<Slot> {
  parallel
    .filled_by(all.batch_count(), number => {
      batch = all.without_quantities(number)
      var slots = batch.products.map(product => Slot { product, symbol: product })
      var matches = List<Rank>()
      for i in 0..batch.count() {
        @cover(edit slots[batch.starts[i]..batch.starts[i + 1]], edit matches)
      }

      slots
    })
    .flatten()
}

// Returns how many times each symbol is used.
pub fn Bundles.usages(self, slots: [Slot]) -> List<Int> {
  var counts = List.filled(@symbol_count(), 0)
  for slot in slots { counts[slot.symbol] += 1 }
  for symbol in @product_count..counts.size { counts[symbol] /= @size_of(symbol) }
  counts
}

// Returns where the product is in the basket, or else where it would go.
pub inline fn position_of(basket: [Slot], product: Product) -> Int {
  basket.partition_point(slot => slot.product < product)
}

inline fn is_free(basket: [Slot], product: Product) -> Bool {
  basket.get(position_of(basket, product)) == Slot { product, symbol: product }
}

inline fn free_signature(basket: [Slot]) -> u64 {
  var signature = u64(0)
  for slot in basket {
    signature |= if slot.symbol == slot.product { signature_bit(slot.product) } else { 0 }
  }

  signature
}

inline fn signature_bit(product: Product) -> u64 { u64(1) << ((product *% 0x9e37_79b1) >> 26) }
