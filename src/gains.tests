import ./basket_text
import ./trials

test "no pair's estimate is above its ceiling" (counts: [u8; 5]) {
  lines = ["a, b, c\n", "a, b\n", "b, c\n", "c\n", "d\n"]
  text = List.filled_by(5, i => lines[i].repeat(counts[i])).join("") + "a, b, c, d\n"
  var draft = Draft.new(basket_text.parse(text))
  _ = trials.merge_pair(edit draft, 0, 1)

  total_usage = draft.ledger.total_usage()
  for first in 0..draft.bundles.symbol_count() {
    for second in 0..draft.bundles.symbol_count() {
      pair = (Symbol(first), Symbol(second))
      other_usage = draft.ledger.usage(second)
      for together in 1..=min(draft.ledger.usage(first), other_usage) {
        expect estimated_gain(draft, pair, together, total_usage)
          <= Ceiling.of(pair.0, draft, total_usage).most_gain(together, F32(other_usage))
      }
    }
  }
}
