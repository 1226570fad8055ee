// Bundles of products. cover.stet says how they cover a basket.
import ./batch { Product }

// What a code stands for. The first symbols are the products by themselves, with their own numbers,
// and the bundles follow in the order that they were added.
pub type Symbol = u32

// How many products a Shape has room for. It then fills half a cache line.
const room = 7

// A symbol's products, with the last repeated to fill the row. If there are too many, `products`
// starts with their position in `large` instead.
data Shape { products: [Product; room], size: u32 }

pub type Bundles {
  pub readonly product_count: Size,
  shapes: List<Shape>,
  large: List<List<Product>> = [],
}

pub fn Bundles.new(product_count: Size) -> Bundles {
  Bundles {
    product_count,
    shapes: List.filled_by(product_count, product => Shape {
      products: [Product(product); room],
      size: 1,
    }),
  }
}

pub fn Bundles.symbol_count(self) -> Size { @shapes.size }

pub inline fn Bundles.members(self, symbol: Int) -> [Product] {
  size = @shapes[symbol].size
  if size <= room { @shapes[symbol].products[..size] } else { @large[@shapes[symbol].products[0]] }
}

pub inline fn Bundles.size_of(self, symbol: Int) -> Int { @shapes[symbol].size }

// Any number may be passed.
pub inline fn Bundles.prefetch(self, symbol: Int) { @shapes.prefetch(symbol) }

// Calls `visit` with each of a symbol's products, and with some of them again. That takes no branch
// on its size.
pub inline fn Bundles.visit_members(self, symbol: Int, visit: fn(Product)) {
  if @shapes[symbol].size <= room {
    for k in 0..room { visit(@shapes[symbol].products[k]) }
  } else {
    for product in @members(symbol) { visit(product) }
  }
}

// Whether a symbol has any of these products, which are sorted.
pub inline fn Bundles.overlaps(self, symbol: Int, products: [Product]) -> Bool {
  shape = @shapes[symbol]
  if shape.size > room or products.size > room {
    return @members(symbol).any(product => holds(products, product))
  }

  var is_shared = false
  for product in products {
    for k in 0..room { is_shared |= shape.products[k] == product }
  }

  is_shared
}

pub inline fn holds(sorted: [Product], product: Product) -> Bool {
  sorted.get(sorted.partition_point(other => other < product)) == product
}

// allow(slow-guard): it goes through the members anyway.
pub fn Bundles.add(edit self, members: [Product]) -> ignorable Symbol {
  require members.size >= 2, every i in 1..members.size { members[i - 1] < members[i] }

  var shape = Shape { products: [0; room], size: u32(members.size) }
  if members.size <= room {
    for k in 0..room { shape.products[k] = members[min(k, members.size - 1)] }
  } else {
    shape.products[0] = u32(@large.size)
    @large.push(members.list())
  }

  @shapes.push(shape)
  Symbol(@shapes.size - 1)
}

pub fn Bundles.remove_last(edit self) {
  require @symbol_count() > @product_count

  if @size_of(@shapes.size - 1) > room { @large.pop() }
  @shapes.pop()
}

test "bundles of any size keep their products" (size: u8, other: u8) {
  members = List.filled_by(2 + size % 12, i => Product(2 * i))
  var bundles = Bundles.new(30), visited = Set<Product>()
  bundles.add(members.map(product => product + 1))
  bundles.remove_last()
  expect bundles.add(members) == 30 and bundles.members(30) == members
  bundles.visit_members(30, product => visited.add(product))
  expect visited.keys() == members
  expect bundles.overlaps(30, [other % 30]) == members.has(other % 30)
}
