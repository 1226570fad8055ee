// Bundles of products. cover.stet says how they cover a basket.
import ./batch { Product, rises }

// What a code stands for. The first symbols are the products by themselves, with their own numbers,
// and the bundles follow in the order that they were added.
pub type Symbol = u32

// How many products a Shape has room for. It then fills half a cache line.
const room = 7

// A symbol's products, with the last repeated to fill the row. If there are too many, `products`
// starts with their position in `large` instead.
data Shape { products: [Product; room], size: u32 }

pub type Bundles {
  pub readonly product_count: Size,
  shapes: List<Shape>,
  large: List<List<Product>> = [],
}
  // A product's symbol stands for just that product, and a bundle's products are in order.
  claim @product_count <= @shapes.size
  claim every product in 0..@product_count {
    @shapes[product].size == 1 and @shapes[product].products[0] == product
  }
  claim every shape in @shapes { shape.is_sound(@large, @product_count) }
  claim every j, later in @shapes {
    every i in 0..j {
      min(@shapes[i].size, later.size) <= room or @shapes[i].products[0] < later.products[0]
    }
  }

spec fn Shape.members(self, large: [List<Product>]) -> [Product] {
  if @size <= room {
    @products[..@size]
  } else if @products[0] < large.size {
    large[@products[0]]
  } else {
    []
  }
}

spec fn Shape.is_sound(self, large: [List<Product>], product_count: Int) -> Bool {
  members = @members(large)
  members.size == @size
    and @size > 0
    and rises(members, 0, members.size)
    and members[@size - 1] < product_count
    and every k in Int(@size)..room { @products[k] == members[@size - 1] }
}

// The products that a symbol stands for.
pub spec fn Bundles.products_of(self, symbol: Int) -> [Product] {
  opaque

  claim rises(result, 0, result.size) and every product in result { product < @product_count }
  claim if 0 <= symbol < @product_count { result.size == 1 and result[0] == symbol }

  if 0 <= symbol < @shapes.size { @shapes[symbol].members(@large) } else { [] }
}

// How many of these symbols stand for a product.
pub spec fn Bundles.times(self, symbols: [Symbol], product: Product) -> Int {
  symbols.count(symbol => @products_of(symbol).has(product))
}

pub fn Bundles.new(product_count: Size) -> Bundles {
  claim result.product_count == product_count

  Bundles {
    product_count,
    shapes: List.filled_by(product_count, product => Shape {
      products: [Product(product); room],
      size: 1,
    }),
  }
}

pub fn Bundles.symbol_count(self) -> Size { @shapes.size }

pub inline fn Bundles.members(self, symbol: Int) -> [Product] {
  claim result == @products_of(symbol) and result.size > 0

  size = @shapes[symbol].size
  if size <= room { @shapes[symbol].products[..size] } else { @large[@shapes[symbol].products[0]] }
}

pub inline fn Bundles.size_of(self, symbol: Int) -> Int { @shapes[symbol].size }

// Any number may be passed.
pub inline fn Bundles.prefetch(self, symbol: Int) { @shapes.prefetch(symbol) }

pub spec fn Bundles.visits(self, symbol: Int) -> [Product] {
  claim every product: Product { result.has(product) == @products_of(symbol).has(product) }

  if 0 <= symbol < @shapes.size and @shapes[symbol].size <= room {
    @shapes[symbol].products
  } else {
    @products_of(symbol)
  }
}

// Calls `visit` with each of a symbol's products, and with some of them again. That takes no branch
// on its size.
pub inline fn Bundles.visit_members(self, symbol: Int, visit: fn(Product)) {
  if @shapes[symbol].size <= room {
    for k in 0..room { visit(@shapes[symbol].products[k]) }
  } else {
    for product in @members(symbol) { visit(product) }
  }
}

// Whether a symbol has any of these products, which are sorted.
pub inline fn Bundles.overlaps(self, symbol: Int, products: [Product]) -> Bool {
  shape = @shapes[symbol]
  if shape.size > room or products.size > room {
    return @members(symbol).any(product => holds(products, product))
  }

  var is_shared = false
  for product in products {
    for k in 0..room { is_shared |= shape.products[k] == product }
  }

  is_shared
}

pub inline fn holds(sorted: [Product], product: Product) -> Bool {
  sorted.get(sorted.partition_point(other => other < product)) == product
}

// allow(slow-guard): it goes through the members anyway.
pub fn Bundles.add(edit self, members: [Product]) -> ignorable Symbol {
  require members.size >= 2, every i in 1..members.size { members[i - 1] < members[i] }
  require members[members.size - 1] < @product_count

  prove rises(members, 0, members.size)
  var shape = Shape { products: [0; room], size: u32(members.size) }
  if members.size <= room {
    for k in 0..room { shape.products[k] = members[min(k, members.size - 1)] }
  } else {
    shape.products[0] = u32(@large.size)
    @large.push(members.list())
  }

  @shapes.push(shape)
  Symbol(@shapes.size - 1)
}

pub fn Bundles.remove_last(edit self) {
  require @symbol_count() > @product_count

  if @size_of(@shapes.size - 1) > room { @large.pop() }
  @shapes.pop()
}

test "bundles of any size keep their products" (size: u8, other: u8) {
  members = List.filled_by(2 + size % 12, i => Product(2 * i))
  var bundles = Bundles.new(30), visited = Set<Product>()
  bundles.add(members.map(product => product + 1))
  bundles.remove_last()
  expect bundles.add(members) == 30 and bundles.members(30) == members
  bundles.visit_members(30, product => visited.add(product))
  expect visited.keys() == members
  expect bundles.overlaps(30, [other % 30]) == members.has(other % 30)
}
