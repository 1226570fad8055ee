// Prints made-up baskets of households that rebuy their usual shopping, to time the tool on.
//
//     households COUNT HOUSEHOLDS PERCENT EXTRAS [USUAL [PRODUCTS]]
//
// Each basket keeps each of a household's USUAL products with a chance of PERCENT in 100, and has
// EXTRAS more that are drawn afresh from the shop's PRODUCTS. The baskets are in the standard
// order.
import io
import random

const default_usual_count = 25
const default_product_count = 30_000

// The nth product is drawn with a weight of 1 / (n + 7). These are the weights' running totals.
fn running_weights(product_count: Int) -> List<F64> {
  var totals = List<F64>()
  for n in 1..=product_count { totals.push((totals.last() else 0.0) + 1.0 / F64(n + 7)) }
  totals
}

// Adds `count` products that aren't there yet.
fn draw(count: Int, totals: [F64], edit products: List<Int>, edit rng: random.Rng) {
  wanted = products.size + count
  while products.size < wanted {
    point = rng.float() * totals[totals.size - 1]
    products.push_unique(totals.partition_point(total => total < point))
  }
}

fn main() -> u8 {
  numbers = Env.args().filter_map(arg => arg.to_int())
  [count, household_count, percent, extras, ..] = numbers
    else return io.report(2, "usage: households COUNT HOUSEHOLDS PERCENT EXTRAS [USUAL [PRODUCTS]]")
  usual_count = numbers.get(4) else default_usual_count
  product_count = numbers.get(5) else default_product_count

  var rng = random.new(1), households = List.filled(household_count, List<Int>())
  totals = running_weights(product_count)
  for edit usual in households { draw(usual_count, totals, edit usual, edit rng) }

  // Scattering the numbers keeps the popular products from being first in the order of names.
  names =
    List.filled_by(product_count, product => "p{(product * 7919 % product_count).zero_pad(5)}")
  io.with_stdout(add => {
    for _ in 0..count {
      var basket = households[rng.below(household_count)].filter(_ => rng.below(100) < percent)
      draw(extras, totals, edit basket, edit rng)
      add(basket.map(product => names[product]).sorted().join(", ") + "\n")
    }
  })

  0
}
