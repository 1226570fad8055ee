import random
import ./index { rank_of }
import ./repair { Remainder, Repairer }

type Few = Int where 0 <= it < 9

fn as_products(numbers: [Few]) -> List<Product> {
  Set.of(numbers.map(number => Product(number))).keys().sorted()
}

data Shop { bundles: Bundles, index: Index }

fn Shop.of(product_count: Size, lists: [List<Product>]) -> Shop {
  var bundles = Bundles.new(product_count)
  var index = Index.new(List.filled_by(product_count, product => product % 3))
  for members in lists { index.add(bundles.add(members), members) }
  Shop { bundles, index }
}

fn Shop.symbols_for(self, products: [Product]) -> List<Symbol> {
  // A basket is covered the same way whatever came before it.
  var batch = Batch {}
  for basket in [products, products[products.size / 2..], products] {
    batch.products.extend(basket)
    batch.end_basket()
  }

  Covered { symbols, ends } = cover(batch, @index, @bundles)
  expect symbols[..ends[0]] == symbols[ends[1]..]
  symbols[..ends[0]].list()
}

fn plain_symbols(product_count: Size, lists: [List<Product>], products: [Product]) -> List<Symbol> {
  var taken = Map<Product, Symbol>()
  for i in List.filled_by(lists.size, i => i).sorted_by(i => -lists[i].size) {
    if lists[i].all(product => products.has(product) and not taken.has(product)) {
      for product in lists[i] { taken[product] = Symbol(product_count + i) }
    }
  }

  Set.of(products.map(product => taken.get(product) else product)).keys()
}

test "larger bundles go first, and then older ones" {
  var shop = Shop.of(6, [[1, 2], [0, 1], [2, 3, 4]])
  expect shop.symbols_for([0, 1, 2, 5]) == [0, 6, 5]
  expect shop.symbols_for([0, 1, 2, 3, 4]) == [7, 8]

  var repairer = Repairer.new(6), rest = Remainder { freed: [2, 3, 4], holding: [7] }
  repairer.repair(shop.index, shop.bundles, rank_of(8, 3), edit rest)
  expect repairer.chosen == [6] and rest.released == [7] and rest.singles.sorted() == [0, 3, 4]

  shop.index.withdraw(6, [1, 2])
  expect shop.symbols_for([0, 1, 2, 5]) == [7, 2, 5]
}

test "the cover matches a plain version" (sets: List<List<Few>>, bought: List<Few>) {
  lists = sets.map(set => as_products(set)).filter(members => members.size >= 2)
  products = as_products(bought)
  expect Shop.of(9, lists).symbols_for(products) == plain_symbols(9, lists, products)
}

test "the cover of a basket that uses many bundles, large and small, matches a plain version" {
  var rng = random.new(each(0..8))
  shelf = List.filled_by(80, product => Product(product))
  lists = List.filled_by(400, i => rng.sample(shelf, if i % 20 == 0 { 8 } else { 2 }).sorted())
  products = shelf.filter(_ => rng.chance(0.9))
  expect Shop.of(80, lists).symbols_for(products) == plain_symbols(80, lists, products)
}

test "the symbols in a cover hold each product once, and no others" (
  sets: List<List<Few>>,
  bought: List<Few>,
) {
  shop = Shop.of(9, sets.map(set => as_products(set)).filter(members => members.size >= 2))
  products = as_products(bought)
  used = shop.symbols_for(products)
  expect used.flat_map(symbol => shop.bundles.members(symbol).list()).sorted() == products
}

test "a bundle isn't used just because its rarest products are there" {
  members = List.filled_by(near_count + 2, product => Product(product))
  missing = each(0..members.size)
  products = members.filter(product => product != missing)
  expect Shop.of(members.size, [members]).symbols_for(products) == products
}

// Drops each bundle in turn from a cover, and compares the repair with a cover from the start.
fn expect_repairs(product_count: Size, lists: [List<Product>], products: [Product]) {
  var repairer = Repairer.new(product_count)
  shop = Shop.of(product_count, lists)
  before = shop.symbols_for(products)
  for dropped in before.filter(symbol => symbol >= product_count) {
    after = rank_of(dropped, shop.bundles.size_of(dropped))
    used = before.filter(symbol => symbol >= product_count)
    var rest = Remainder {
      freed: shop.bundles.members(dropped).list(),
      singles: before.filter(symbol => symbol < product_count),
      holding: used.filter(bundle => rank_of(bundle, shop.bundles.size_of(bundle)) > after),
    }

    earlier = used.filter(bundle => rank_of(bundle, shop.bundles.size_of(bundle)) < after)
    repairer.repair(shop.index, shop.bundles, after, edit rest)
    expect repairer.is_clear()

    // No basket has this product, so the bundle can't be used, and the others keep their symbols.
    var without = lists.list()
    without[dropped - product_count] = [0, Product.max_value()]
    expect (earlier + rest.holding + repairer.chosen + rest.singles).sorted()
      == plain_symbols(product_count, without, products).sorted()
  }
}

test "a repair gives the cover that starting again would" (seed: Int) {
  var rng = random.new(seed)
  shelf = List.filled_by(16, product => Product(product))
  sizes = [2, 2, 2, 3, 3, 8]
  lists = List.filled_by(rng.below(24), _ => rng.sample(shelf, sizes[rng.below(6)]).sorted())
  expect_repairs(16, lists, shelf.filter(_ => rng.chance(0.9)))
}

test "a repair is right when one change runs along a whole chain of bundles" {
  lists = List.filled_by(15, i => [Product(i), Product(i + 1)].list())
  expect_repairs(16, lists, List.filled_by(16, product => Product(product)))
}

test "covers and repairs are right in a shop where each product is in many bundles" {
  var rng = random.new(each(0..4))
  product_count = each([12, 70])

  shelf = List.filled_by(12, i => Product(i * product_count / 12))
  lists = List.filled_by(900, _ => rng.sample(shelf, 2 + rng.below(7)).sorted())
  products = shelf.filter(_ => rng.chance(0.8))
  expect_repairs(product_count, lists, products)

  var shop = Shop.of(product_count, lists), left = lists.list()
  for i in 0..lists.size by 2 {
    shop.index.withdraw(Symbol(product_count + i), lists[i])
    left[i] = [0, Product.max_value()]
  }

  expect shop.symbols_for(products) == plain_symbols(product_count, left, products)
}
