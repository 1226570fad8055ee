// Prints a made-up month of a supermarket chain's baskets, to time the tool on.
//
//     month COUNT SEED
//
// Every seed gives the same shop and households, on other visits.
import io
import random

const product_count = 30_000
const recipe_count = 2000
const household_count = 20_000
const favourite_count = 25
const largest_basket = 150

// Picks from 0..count, with a chance of about 1 / (rank + offset) for each.
fn pick_rank(count: Int, offset: F64, edit rng: random.Rng) -> Int {
  (offset * (F64(count) / offset + 1.0).pow(rng.float()) - offset).to_int_clamped(0, count - 1)
}

fn pick_product(edit rng: random.Rng) -> Int { pick_rank(product_count, 4.0, edit rng) }

fn pick_products(count: Int, edit rng: random.Rng) -> List<Int> {
  var products = List<Int>()
  while products.size < count { products.push_unique(pick_product(edit rng)) }
  products
}

// Three names in four are barcodes.
fn make_names(edit rng: random.Rng) -> List<Text> {
  var names = Set<Text>()
  while names.size < product_count {
    var name = ""
    if rng.chance(0.75) {
      name.add("50{rng.below(100_000_000_000).zero_pad(11)}")
    } else {
      for _ in 0..rng.between(4, 12) { name.push_char(Char(u8(97 + rng.below(26)))) }
    }

    names.add(name)
  }

  names.keys()
}

// The sizes are log-normal, with a mean of about 12.
fn pick_size(edit rng: random.Rng) -> Int {
  normal = (List.filled_by(12, _ => rng.float()).sum() - 6.0)
  (2.2 + 0.8 * normal).exp().to_int_clamped(1, largest_basket)
}

fn make_basket(recipes: [List<Int>], favourites: [Int], edit rng: random.Rng) -> List<Int> {
  size = pick_size(edit rng)
  var basket = List<Int>()
  for _ in 0..(size + rng.below(3)) / 3 {
    basket.push_unique(favourites[rng.below(favourite_count)])
  }

  while basket.size < size {
    if size - basket.size >= 2 and rng.chance(0.2) {
      recipe = recipes[pick_rank(recipe_count, 10.0, edit rng)]
      missing = if rng.chance(0.4) { rng.below(recipe.size) } else { -1 }
      for i, product in recipe {
        if i != missing and basket.size < largest_basket { basket.push_unique(product) }
      }
    } else {
      basket.push_unique(pick_product(edit rng))
    }
  }

  rng.shuffle(edit basket)
  basket
}

fn main() -> u8 {
  [count_text, seed_text] = Env.args() else return io.report(2, "usage: month COUNT SEED")
  count = count_text.to_int() else return io.report(2, "COUNT has to be a number")
  seed = seed_text.to_int() else return io.report(2, "SEED has to be a number")

  var rng = random.new(0)
  names = make_names(edit rng)
  recipes = List.filled_by(recipe_count, _ => pick_products(rng.between(2, 6), edit rng))
  households = List.filled_by(household_count, _ => pick_products(favourite_count, edit rng))

  rng = random.new(seed)
  io.with_stdout(add => {
    for _ in 0..count {
      for i, product in make_basket(recipes, households[rng.below(household_count)], edit rng) {
        if i > 0 { add(", ") }
        add(names[product])
        if rng.below(7) == 0 { add("*{2 + pick_rank(5, 0.5, edit rng)}") }
      }

      add("\n")
    }
  })

  0
}
