// Made-up baskets in which bundles compete, for the learner's tests.
import random
import ./basket_text
import ./baskets { Baskets }

// Each basket has most of one of six patterns, and each of those has most of the same few products.
pub fn crowded(product_count: Size, count: Size, edit rng: random.Rng) -> Baskets {
  names = List.filled_by(product_count, product => "p{product}")
  patterns = List.filled_by(6, _ => names.filter(_ => rng.chance(0.6)))
  lines = List.filled_by(count, _ => patterns[rng.below(6)].filter(_ => rng.chance(0.9)).join(","))
  basket_text.parse(lines.join("\n") + "\n")
}
