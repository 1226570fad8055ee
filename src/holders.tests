import ./made_up

const shop = made_up.generate(200, 100, 1)

fn plain_holders(products: [Product]) -> List<Basket> {
  var found = List<Basket>()
  for basket in 0..shop.count() {
    if products.all(product => shop.at(basket).any(item => item.product == product)) {
      found.push(Basket(basket))
    }
  }

  found
}

// These rarities make every bitset sparse, some of them, and none.
test "an intersection matches a search of every basket" {
  holders = Holders.of(shop, rarity: each(0, 8, 200))
  for basket in 0..20 {
    products = shop.at(basket).map(item => item.product)
    for size in 1..=min(products.size, 4) {
      expect holders.of_all(products[..size]) == plain_holders(products[..size])
    }
  }
}

test "so does one of any products" (numbers: [u8; 2], rarity: u8) {
  products = numbers.map(number => Product(number % 100))
  expect Holders.of(shop, rarity).of_all(products) == plain_holders(products)
}
