import random
import ./basket_text

// Returns the baskets that aren't empty.
fn baskets_of(draft: Draft) -> List<u32> {
  products = List.filled_by(draft.bundles.product_count, product => u32(product))
  Set.of(products.flat_map(product => draft.likely_users(product))).keys()
}

// Each basket has most of one pattern, and bundles compete for them.
fn crowded_draft(edit rng: random.Rng) -> Draft {
  names = ["a", "b", "c", "d", "e", "f", "g"]
  patterns = List.filled_by(6, _ => names.filter(_ => rng.chance(0.6)))
  lines = List.filled_by(120, _ => patterns[rng.below(6)].filter(_ => rng.chance(0.9)).join(","))
  var draft = Draft.new(basket_text.parse(lines.join("\n") + "\n"))
  baskets = baskets_of(draft)
  for _ in 0..80 {
    symbols = Set.of(draft.slots(rng.choice(baskets) else break).map(slot => slot.symbol)).keys()
    [first, second] = rng.sample(symbols, 2) else continue
    var trial = draft.trial(:pair((first, second)))
    _ = draft.try_merge(edit trial)
  }

  draft
}

test "pruning bundles together is like pruning them one at a time" (seed: Int) {
  var rng = random.new(seed)
  var draft = crowded_draft(edit rng)
  var alone = copy draft, symbols = draft.chosen(), expected = List<Symbol>()
  rng.shuffle(edit symbols)
  for bundle in symbols {
    if alone.try_prune(bundle) { expected.push(bundle) }
  }

  expect prune_all(edit draft, symbols) == expected
  expect draft.ledger.bits == alone.ledger.bits
  for basket in baskets_of(draft) { expect draft.slots(basket) == alone.slots(basket) }
}
