// Merges and prunes that tests make by hand, with no proposer.
import random
import ./bundles { Symbol }
import ./draft { Draft }
import ./proposals { Pair, Parts }
import ./records { Basket }

// Starts a trial and finishes it. Returns the bundle if it was accepted.
pub fn merge(edit draft: Draft, parts: Parts) -> Symbol? {
  var trial = draft.trial(parts)
  draft.try_merge(edit trial)
}

pub fn merge_pair(edit draft: Draft, first: Symbol, second: Symbol) -> Symbol? {
  merge(edit draft, :pair((first, second)))
}

// Returns the baskets that aren't empty, in order.
pub fn filled_baskets(draft: Draft) -> List<Basket> {
  products = List.filled_by(draft.bundles.product_count, product => Symbol(product))
  Set.of(products.flat_map(product => draft.likely_users(product))).keys().sorted()
}

// Picks two of the symbols that cover a basket, if it has that many.
pub fn pair_in(basket: Basket, draft: Draft, edit rng: random.Rng) -> Pair? {
  symbols = Set.of(draft.slots(basket).map(slot => slot.symbol)).keys()
  if rng.sample(symbols, 2) is [first, second] { (first, second) } else { none }
}

// Tries a pair from one of the first few baskets, and now and then tries to prune a bundle.
pub fn stir(edit draft: Draft, basket_count: Size, edit rng: random.Rng) {
  if pair_in(Basket(rng.below(basket_count)), draft, edit rng) is some(pair) {
    _ = merge(edit draft, :pair(pair))
  }

  if rng.chance(0.3) and rng.choice(draft.chosen()) is some(bundle) { _ = draft.try_prune(bundle) }
}
