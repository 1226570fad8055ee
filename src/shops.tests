// Made-up baskets in which bundles compete, for the learner's tests.
import random
import ./basket_text
import ./baskets { Baskets, Numbering, Stored }
import ./batch { Batch, Product }

// Each basket has most of one of six patterns, and each of those has most of the same few products.
pub fn crowded(product_count: Size, count: Size, edit rng: random.Rng) -> Baskets {
  names = List.filled_by(product_count, product => "p{product}")
  patterns = List.filled_by(6, _ => names.filter(_ => rng.chance(0.6)))
  lines = List.filled_by(count, _ => patterns[rng.below(6)].filter(_ => rng.chance(0.9)).join(","))
  basket_text.parse(lines.join("\n") + "\n")
}

// A shop whose baskets have most of a few patterns, which overlap. Its shelf has the products from
// `first_product` on, and those before them are named but never bought.
pub data Patterned {
  shelf_size: Size,
  first_product: Size = 0,
  pattern_count: Size,
  largest_pattern: Size = 5,
  patterns_each: (Int, Int),  // The fewest and the most in a basket.
  kept: F64 = 0.9,            // The chance that a basket has each of a pattern's products.
  most_strays: Size = 0,      // How many other products a basket may have.
}

pub fn Patterned.baskets(self, count: Size, seed: Int) -> Baskets {
  var rng = random.new(seed), batch = Batch {}
  shelf = List.filled_by(@shelf_size, i => Product(@first_product + i))
  patterns =
    List.filled_by(@pattern_count, _ => rng.sample(shelf, rng.between(2, @largest_pattern)))
  for _ in 0..count {
    var bought = rng.sample(shelf, rng.between(0, @most_strays))
    for pattern in rng.sample(patterns, rng.between(@patterns_each.0, @patterns_each.1)) {
      bought.append(pattern.filter(_ => rng.chance(@kept)))
    }

    for product in bought { batch.add_item(product, 1) }
    batch.end_basket()
  }

  names = List.filled_by(@first_product + @shelf_size, product => product.zero_pad(5))
  Baskets.of(names, [Stored.of(batch)], [Numbering { known: names.size }])
}
