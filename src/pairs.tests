import ./basket_text
import ./baskets { Baskets }
import ./made_up
import ./samples
import ./trials

fn propose_all(training: Baskets, rejections: Rejections = Rejections()) -> List<Prospect> {
  var draft = Draft.new(training), proposer = Proposer { ..Proposer.new(), rejections }
  var effort = Effort.new()
  proposer.propose(edit draft, List.filled_by(training.names.size, i => Symbol(i)), edit effort)
}

test "each pair is proposed once, with its count, and the best comes first" {
  training = basket_text.parse("a, b\n".repeat(20) + "c, d\n".repeat(50) + "a, c\ne\n")
  expect propose_all(training).map(found => (found.pair, found.together))
    == [((2, 3), 50), ((0, 1), 20)]
}

test "a pair that was turned down waits until more baskets use it" {
  training = basket_text.parse("a, b\n".repeat(20))
  expect propose_all(training, Map.of_pairs([((0, 1), 20)])).is_empty()
  expect propose_all(training, Map.of_pairs([((0, 1), 19)])).size == 1
}

test "a bundle is counted once in each basket" {
  training = basket_text.parse("a, b, c\n".repeat(40) + "a, b\n".repeat(9))
  var draft = Draft.new(training)
  expect trials.merge_pair(edit draft, 0, 1) == 3
  var proposer = Proposer.new(), effort = Effort.new()
  expect proposer.propose(edit draft, [2], edit effort).map(found => (found.pair, found.together))
    == [((2, 3), 40)]
}

test "products that tie in a basket of 200 choose different partners" {
  line = List.filled_by(200, i => "p{i}").join(",") + "\n"
  proposals = propose_all(basket_text.parse(line.repeat(7) + "tea\n".repeat(2000)))
  for product in 0..200 {
    expect proposals.count(found => found.pair.0 == product or found.pair.1 == product) == 8
  }
}

test "rows that are kept up to date give the same proposals as counting again" {
  set_time_limit(120s)
  order = List.filled_by(each(150, 1000), i => "a{i}, ").join("") + "milk, pasta, parmesan\n"
  training = basket_text.parse(samples.text_of(made_up.generate(1500, 100, 1)) + order.repeat(3))
  var draft = Draft.new(training), keeper = Proposer.new(least_popular: 1), merges = 0
  var active = List.filled_by(30, i => Symbol(training.names.size - 1 - i))
  for _ in 0..12 {
    var fresh_draft = copy draft, fresh = Proposer.new(), effort = Effort.new()
    found = keeper.propose(edit draft, active, edit effort)
    expect found == fresh.propose(edit fresh_draft, active, edit effort)
      and not keeper.rows.kept.is_empty()

    pair = (found.first() else break).pair
    if trials.merge(edit draft, :pair(pair)) is some(merged) {
      active.push(merged)
      merges += 1
    }
  }

  expect merges >= 5
}
