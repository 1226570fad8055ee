import ./basket_text
import ./baskets { Baskets }
import ./made_up
import ./samples

const shop = made_up.generate(200, 100, 1)
const bought = samples.products_of(shop)

data Shop { records: Records, holders: Holders }

fn Shop.of(all: Baskets, rarity: Size = default_rarity) -> Shop {
  records = Records.new(all)
  Shop { holders: Holders.of(records, all.product_counts(), rarity), records }
}

// Returns the places of the baskets that hold the products.
fn Shop.of_all(self, products: [Product]) -> List<Basket> {
  found = @holders.of_all(products)
  expect found.is_sorted()
  found.map(basket => Basket(@records.place_of(basket))).sorted()
}

fn plain_holders(products: [Product]) -> List<Basket> {
  var found = List<Basket>()
  for basket in 0..shop.count() {
    if products.all(product => bought[basket].has(product)) { found.push(Basket(basket)) }
  }

  found
}

// These rarities make every bitset sparse, some of them, and none.
test "an intersection matches a search of every basket" {
  holders = Shop.of(shop, rarity: each(0, 100, 4000))
  for basket in 0..20 {
    products = bought[basket]
    for size in 1..=min(products.size, 4) {
      expect holders.of_all(products[..size]) == plain_holders(products[..size])
    }
  }
}

test "an intersection of any two products matches a search" (numbers: [u8; 2], rarity: u8) {
  products = numbers.map(number => Product(number % 100))
  expect Shop.of(shop, 16 * Int(rarity)).of_all(products) == plain_holders(products)
}

test "an intersection finds baskets that are far apart, and in several shards" {
  set_time_limit(120s)
  gap = each(65_534, 65_535, 65_536)
  far = basket_text.parse(
    "a, b\n{"\n".repeat(gap - 1)}a, b, c\nb\n{"\n".repeat(2 * gap - 2)}a, c\n"
  )
  holders = Shop.of(far)
  expect holders.of_all([0]) == [0, Basket(gap), Basket(3 * gap)]
  expect holders.of_all([0, 1]) == [0, Basket(gap)]
  expect holders.of_all([0, 2]) == [Basket(gap), Basket(3 * gap)]
}

test "the candidates keep a basket that only a far longer list would rule out" {
  for (count, expected) in [(steps_per_basket, 1), (4 * steps_per_basket, 2)] {
    all = basket_text.parse("a, b\na\n" + "b\n".repeat(count))
    expect Shop.of(all, rarity: 0).holders.candidates([0, 1]).size == expected
  }
}

test "the candidates have every holder, in order" (numbers: [u8; 3], rarity: u8) {
  products = numbers.map(number => Product(number % 100))
  holders = Shop.of(shop, Int(rarity)).holders
  candidates = holders.candidates(products)
  expect candidates.is_sorted()
  expect holders.of_all_among(products, candidates) == holders.of_all(products)
}

test "two sorted lists have in common what a search finds" (
  first: [u8; 90],
  second: [u8; 150],
  cut: u8,
) {
  ours = Set.of(first[..Int(cut) % 91].map(number => Basket(number))).keys().sorted()
  theirs = Set.of(second.map(number => Basket(number))).keys().sorted()
  expect in_common(ours, theirs) == ours.filter(basket => theirs.has(basket))
  expect in_common(theirs, ours) == ours.filter(basket => theirs.has(basket))
}

test "steps are added up as one at a time would be" (steps: List<u16>) {
  var expected = List<Basket>(), reached = -1
  for step in steps.repeat(3) {
    reached += if step == 0 { longest_step } else { step }
    if step > 0 { expected.push(Basket(reached)) }
  }

  expect ones_after(steps.repeat(3)) == expected
}
