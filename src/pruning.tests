import random
import ./shops
import ./trials { filled_baskets, merge, pair_in }

test "pruning bundles together is like pruning them one at a time" (seed: Int) {
  var rng = random.new(seed)
  var draft = Draft.new(shops.crowded(7, 120, edit rng))
  baskets = filled_baskets(draft)
  for _ in 0..80 {
    pair = pair_in(rng.choice(baskets) else break, draft, edit rng) else continue
    _ = merge(edit draft, :pair(pair))
  }

  var alone = copy draft, symbols = draft.chosen(), expected = List<Symbol>()
  rng.shuffle(edit symbols)
  for bundle in symbols {
    if alone.try_prune(bundle) { expected.push(bundle) }
  }

  expect prune_all(edit draft, symbols) == expected
  expect draft.ledger.bits == alone.ledger.bits
  for basket in baskets { expect draft.slots(basket) == alone.slots(basket) }
}
