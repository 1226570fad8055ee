// Makes up a shop and its customers' baskets. A basket has some loose products, and parts of some
// habits, which are sets of products that go together.
import random
import ./baskets { Baskets, Numbering, Stored }
import ./batch { Batch, Product, Quantity }

// The commonest habits, in order. The shop gets more of them at random.
pub const meals: List<Text> = [
  "pasta, tomato sauce, parmesan",
  "cereal, milk",
  "bread, butter, jam",
  "tortillas, minced beef, salsa, sour cream, cheddar",
  "bacon, eggs",
  "nappies, baby wipes",
  "gin, tonic water, limes",
  "rice, curry paste, coconut milk, chicken",
  "burgers, buns, ketchup, charcoal",
  "flour, sugar, eggs, butter",
  "mozzarella, tomatoes, basil",
  "tea, biscuits, milk",
]

const goods: List<Text> = [
  "apples", "bananas", "coffee", "yoghurt", "potatoes", "onions", "juice", "crisps", "soup",
  "chocolate", "soap", "beans", "tuna", "wine", "beer", "olives", "honey", "oats", "peas", "ham",
]

const min_products = 100

// The upper limit is that of a product's number.
pub type ProductCount = Int where min_products <= it <= 4_294_967_295

const batch_size = 2048
const products_per_habit = 10
const chance_of_each_part = 0.9
const chance_of_one_more = 0.12

// The same arguments always give the same baskets.
pub fn generate(count: Size, product_count: ProductCount, seed: Int) -> Baskets {
  var rng = random.new(seed)
  names = product_names(product_count)
  habits = make_habits(names, edit rng)

  var batches = List<Stored>(), batch = Batch {}, scanned = List<Product>()
  for number in 0..count {
    scanned.clear()
    for _ in 0..rng.below(4) {
      for product in habits[pick_rank(habits.size, edit rng)] {
        if rng.chance(chance_of_each_part) { scanned.push_unique(product) }
      }
    }

    for _ in 0..=rng.below(5) + rng.below(6) {
      scanned.push_unique(Product(pick_rank(product_count, edit rng)))
    }

    for product in scanned { batch.add_item(product, pick_quantity(edit rng)) }
    batch.end_basket()
    if batch.count() == batch_size or number == count - 1 {
      batches.push(Stored.of(replace(edit batch, Batch {})))
    }
  }

  numberings = List.filled(batches.size, Numbering { known: names.size })
  Baskets.of(names, batches, numberings)
}

// Returns the names in order of how often each is bought by itself.
fn product_names(count: ProductCount) -> List<Text> {
  var names = copy goods
  for meal in meals {
    for name in meal.split_text(", ") { names.push_unique(name) }
  }

  for i in 0..count - names.size {
    names.push("{goods[i % goods.size]} no. {i / goods.size + 1}")
  }

  names
}

fn make_habits(names: [Text], edit rng: random.Rng) -> List<List<Product>> {
  var habits = List<List<Product>>()
  for meal in meals {
    habits.push(meal.split_text(", ").map(name => {
      Product(names.find_where(other => other == name) else panic("the shop sells every meal"))
    }))
  }

  while habits.size < names.size / products_per_habit {
    size = rng.between(2, 5)
    habits.push(List.filled_by(size, _ => Product(rng.below(names.size))))
  }

  habits
}

// Picks from 0..count, with a chance of about 1 / (rank + 4) for each: a few are popular, and
// there's a long tail.
fn pick_rank(count: Int, edit rng: random.Rng) -> Int {
  offset = 4.0
  rank = offset * (F64(count) / offset + 1.0).pow(rng.float()) - offset
  rank.to_int_clamped(0, count - 1)  // Rounding can take it just past the end.
}

fn pick_quantity(edit rng: random.Rng) -> Quantity {
  var quantity: Quantity = 1
  while rng.chance(chance_of_one_more) { quantity += 1 }
  quantity
}

test "a seed gives the same baskets each time, and another seed gives others" {
  (first, again, other) = (generate(50, 100, 1), generate(50, 100, 1), generate(50, 100, 2))
  expect first.names == again.names and first.batch(0) == again.batch(0)
  expect first.batch(0) != other.batch(0)
}

test "the baskets are in the standard order" (seed: Int) {
  made = generate(10, 130, seed)
  expect made.count() == 10 and made.names.size == 130
  expect every i in 1..130 { made.names[i - 1] < made.names[i] }
  for basket in 0..10 {
    products = made.batch(0).at(basket).list()
    expect every i in 1..products.size { products[i - 1] < products[i] }
  }
}
