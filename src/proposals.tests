import ./basket_text
import ./baskets { Baskets }

fn propose_all(training: Baskets, rejections: Rejections = Rejections()) -> List<Proposal> {
  propose(Draft.new(training), List.filled_by(training.names.size, i => Symbol(i)), rejections)
}

test "each pair is proposed once, with its count, and the best comes first" {
  training = basket_text.parse("a, b\n".repeat(20) + "c, d\n".repeat(50) + "a, c\ne\n")
  expect propose_all(training).map(found => (found.pair, found.together))
    == [((2, 3), 50), ((0, 1), 20)]
}

test "a pair that was turned down waits until more baskets use it" {
  training = basket_text.parse("a, b\n".repeat(20))
  expect propose_all(training, Map.of_pairs([((0, 1), 20)])).is_empty()
  expect propose_all(training, Map.of_pairs([((0, 1), 19)])).size == 1
}

test "a bundle is counted once in each basket" {
  training = basket_text.parse("a, b, c\n".repeat(40) + "a, b\n".repeat(9))
  var draft = Draft.new(training)
  expect draft.try_merge(draft.trial(0, 1)) == 3
  expect propose(draft, [2], Rejections()).map(found => (found.pair, found.together))
    == [((2, 3), 40)]
}

test "a pair is beyond chance only if it's both twice as common and surprising" {
  expect is_beyond_chance(100.0, 10.0)
  expect not is_beyond_chance(5.0, 1.0)
  expect not is_beyond_chance(15_000.0, 10_000.0)
}
