import random

type Few = Int where 0 <= it < 9

fn as_products(numbers: [Few]) -> List<Product> {
  Set.of(numbers.map(number => Product(number))).keys().sorted()
}

data Shop { bundles: Bundles, index: Index }

fn Shop.of(product_count: Size, lists: [List<Product>]) -> Shop {
  var bundles = Bundles.new(product_count)
  var index = Index.new(List.filled_by(product_count, product => product % 3))
  for members in lists { index.add(bundles.add(members), members) }
  Shop { bundles, index }
}

fn Shop.symbols_for(self, products: [Product]) -> List<Symbol> {
  var coverer = Coverer.new(@bundles.product_count), symbols = products.list()
  symbols.truncate(coverer.cover_in_order(@index, @bundles, products, edit symbols))
  expect not coverer.is_free.has(1)
  symbols
}

fn plain_symbols(product_count: Size, lists: [List<Product>], products: [Product]) -> List<Symbol> {
  var taken = Map<Product, Symbol>()
  for i in List.filled_by(lists.size, i => i).sorted_by(i => -lists[i].size) {
    if lists[i].all(product => products.has(product) and not taken.has(product)) {
      for product in lists[i] { taken[product] = Symbol(product_count + i) }
    }
  }

  Set.of(products.map(product => taken.get(product) else product)).keys()
}

test "larger bundles go first, and then older ones" {
  var shop = Shop.of(6, [[1, 2], [0, 1], [2, 3, 4]])
  expect shop.symbols_for([0, 1, 2, 5]) == [0, 6, 5]
  expect shop.symbols_for([0, 1, 2, 3, 4]) == [7, 8]

  var coverer = Coverer.new(6), products: List<Product> = [4, 0, 1, 2, 3]
  left = coverer.cover(shop.index, shop.bundles, edit products, after: rank_of(8, 3))
  expect products[..left] == [4, 0, 3] and coverer.chosen == [6]

  shop.index.withdraw(6, [1, 2])
  expect shop.symbols_for([0, 1, 2, 5]) == [7, 2, 5]
}

test "the cover matches a plain version" (sets: List<List<Few>>, bought: List<Few>) {
  lists = sets.map(set => as_products(set)).filter(members => members.size >= 2)
  products = as_products(bought)
  expect Shop.of(9, lists).symbols_for(products) == plain_symbols(9, lists, products)
}

test "and so it does for a basket that uses many bundles, large and small" {
  var rng = random.new(each(0..8))
  shelf = List.filled_by(80, product => Product(product))
  lists = List.filled_by(400, i => rng.sample(shelf, if i % 20 == 0 { 8 } else { 2 }).sorted())
  products = shelf.filter(_ => rng.chance(0.9))
  expect Shop.of(80, lists).symbols_for(products) == plain_symbols(80, lists, products)
}

test "the symbols in a cover hold each product once, and no others" (
  sets: List<List<Few>>,
  bought: List<Few>,
) {
  shop = Shop.of(9, sets.map(set => as_products(set)).filter(members => members.size >= 2))
  products = as_products(bought)
  used = shop.symbols_for(products)
  expect used.flat_map(symbol => shop.bundles.members(symbol).list()).sorted() == products
}

test "a bundle isn't used just because its rarest products are there" {
  members = List.filled_by(near_count + 2, product => Product(product))
  missing = each(0..members.size)
  products = members.filter(product => product != missing)
  expect Shop.of(members.size, [members]).symbols_for(products) == products
}
