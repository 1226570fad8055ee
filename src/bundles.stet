// Bundles of products. cover.stet says how they cover a basket.
import ./batch { Product }

// What a code stands for. The first symbols are the products by themselves, with their own numbers,
// and the bundles follow in the order that they were added.
pub type Symbol = u32

pub type Bundles {
  pub readonly product_count: Size,
  starts: List<Int>,  // Where each symbol's products start in `products`, and then their end.
  products: List<Product>,
  signatures: List<u64>,  // For each symbol.
}

pub fn Bundles.new(product_count: Size) -> Bundles {
  Bundles {
    product_count,
    starts: List.filled_by(product_count + 1, product => product),
    products: List.filled_by(product_count, product => Product(product)),
    signatures: List.filled_by(product_count, product => signature_bit(Product(product))),
  }
}

pub fn Bundles.symbol_count(self) -> Size { @starts.size - 1 }

pub inline fn Bundles.members(self, symbol: Int) -> [Product] {
  @products[@starts[symbol]..@starts[symbol + 1]]
}

pub inline fn Bundles.size_of(self, symbol: Int) -> Int { @starts[symbol + 1] - @starts[symbol] }

// A signature has a bit set for each product in a set, so one comparison shows that most sets have
// nothing in common.
pub inline fn Bundles.signature(self, symbol: Int) -> u64 { @signatures[symbol] }

pub inline fn signature_bit(product: Product) -> u64 { u64(1) << ((product *% 0x9e37_79b1) >> 26) }

pub fn Bundles.add(edit self, members: [Product]) -> ignorable Symbol {
  require members.size >= 2, every i in 1..members.size { members[i - 1] < members[i] }

  symbol = Symbol(@symbol_count())
  @products.extend(members)
  @starts.push(@products.size)

  var signature = u64(0)
  for product in members { signature |= signature_bit(product) }
  @signatures.push(signature)
  symbol
}

pub fn Bundles.remove_last(edit self) {
  require @symbol_count() > @product_count

  @starts.pop()
  @signatures.pop()
  @products.truncate(@starts[@symbol_count()])
}
