import ./basket_text
import ./proposals { Pair, Parts }
import ./trials

// Makes some merges, and then checks that trying more together is like trying them one at a time.
fn expect_same_together(text: Str, made: [Pair], tried: [(Pair, Int)]) {
  var draft = Draft.new(basket_text.parse(text)), proposer = Proposer.new(), effort = Effort.new()
  for pair in made { expect trials.merge(edit draft, :pair(pair)) is not none }

  var alone = copy draft
  proposals = tried.map(((pair, together)) => Proposal { parts: :pair(pair), together })
  expected = try_all(edit alone, proposals, edit proposer, edit effort, pace: 1)
  expect expected.size == tried.size
  expect try_all(edit draft, proposals, edit proposer, edit effort, default_pace) == expected
  expect draft.ledger.bits == alone.ledger.bits
  for symbol in 0..draft.bundles.symbol_count() {
    expect draft.ledger.usage(symbol) == alone.ledger.usage(symbol)
  }
}

// The first merge frees d, which the second needs. That takes e from some of the third's baskets.
test "a proposal that seemed outdated can change the baskets of a later one" {
  text = "a, b, c, d, e\n".repeat(200) + "d, e, f\n".repeat(20) + "e, f\n".repeat(100)
  expect_same_together(text, [(0, 1), (2, 3)], [((2, 6), 0), ((3, 4), 100), ((4, 5), 0)])
}

// The first merge leaves (d, e) unused. The second breaks up (c, d), in baskets that have an e too.
test "an early recount can't use a bundle that has been withdrawn since" {
  text = "a, b, c, d, e\n".repeat(200) + "c, d\n".repeat(200) + "d, e, f\n".repeat(200)
  more = "a, b, c\n".repeat(900)
  expect_same_together(text + more, [(2, 3), (3, 4), (0, 1)], [((5, 7), 0), ((2, 8), 0)])
}

test "a pair that has lost its baskets is passed over, and a list that has isn't" {
  var draft = Draft.new(basket_text.parse("a, b, c, d\n".repeat(100)))
  var proposer = Proposer.new(), effort = Effort.new()
  lists: List<List<u32>> = [[0, 1], [1, 2], [1, 2, 3]]
  proposals = lists.map(products => Proposal { parts: Parts.of(products), together: 100 })
  expect try_all(edit draft, proposals[..1], edit proposer, edit effort, default_pace) == [4]
  expect is_outdated(proposals[1], draft, :thorough)
  expect not is_outdated(proposals[2], draft, :thorough)
}
