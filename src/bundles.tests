import ./basket_text

type Few = Int where 0 <= it < 7

fn as_products(numbers: [Few]) -> List<Product> {
  Set.of(numbers.map(number => Product(number))).keys().sorted()
}

fn symbols_for(bundles: Bundles, products: [Product], without: Symbol? = none) -> List<Symbol> {
  var basket = products.map(product => Slot { product, symbol: 0 }), matches = List<Rank>()
  bundles.cover(edit basket, edit matches, without)
  basket.map(slot => slot.symbol)
}

test "larger bundles go first, and then older ones" {
  var bundles = Bundles.new(6)
  expect bundles.add([1, 2]) == 6
  expect bundles.add([0, 1]) == 7
  expect bundles.add([2, 3, 4]) == 8
  expect symbols_for(bundles, [0, 1, 2, 5]) == [0, 6, 6, 5]
  expect symbols_for(bundles, [0, 1, 2, 3, 4]) == [7, 7, 8, 8, 8]
  expect symbols_for(bundles, [0, 1, 2, 3, 4], without: 8) == [0, 6, 6, 3, 4]

  bundles.withdraw(6)
  expect symbols_for(bundles, [0, 1, 2, 5]) == [7, 7, 2, 5]
}

test "the cover matches a plain version" (sets: List<List<Few>>, bought: List<Few>) {
  lists = sets.map(set => as_products(set)).filter(members => members.size >= 2)
  var bundles = Bundles.new(7)
  for members in lists { bundles.add(members) }

  products = as_products(bought)
  var taken = Map<Product, Symbol>()
  for size in reverse 2..=7 {
    for i, members in lists {
      if members.size == size and members.all(p => products.has(p) and not taken.has(p)) {
        for product in members { taken[product] = Symbol(7 + i) }
      }
    }
  }

  expect symbols_for(bundles, products) == products.map(product => taken.get(product) else product)
}

test "the symbols in a cover hold each product once, and no others" (
  sets: List<List<Few>>,
  bought: List<Few>,
) {
  var bundles = Bundles.new(7)
  for set in sets {
    if as_products(set).size >= 2 { bundles.add(as_products(set)) }
  }

  products = as_products(bought)
  used = Set.of(symbols_for(bundles, products)).keys()
  expect used.flat_map(symbol => bundles.members(symbol).list()).sorted() == products
}

test "a bundle isn't used just because its signature matches" {
  twin = List
      .filled_by(999, i => Product(i + 2))
      .first_where(p => signature_bit(p) == signature_bit(1))
    else panic("there are only 64 bits")
  var bundles = Bundles.new(1001)
  bundles.add([0, 1])
  expect symbols_for(bundles, [0, twin]) == [0, twin]
}

test "a bundle is counted once for each basket that uses it" {
  all = basket_text.parse("a, b, c\nb, c\na, b\n\n")
  var bundles = Bundles.new(3)
  bundles.add([1, 2])
  expect bundles.usages(bundles.cover_all(all)) == [2, 1, 0, 2]
}
