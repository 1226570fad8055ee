import random
import ./basket_text
import ./made_up
import ./packed
import ./plain
import ./regulars
import ./samples { Receipt, as_scanned }
import ./shops { Patterned }

fn packed_size(all: Baskets, chosen: [Bundle]) -> Int {
  packed.pack(all, plain.fitted_table(all, chosen.map(bundle => bundle.members))).size
}

// A file is padded to a whole byte, so its size follows the bits to within seven.
fn expect_real_savings(all: Baskets, learned: Learned) {
  size = packed_size(all, learned.bundles)
  expect size <= packed_size(all, [])
  expect (8 * (packed_size(all, []) - size) - learned.saved_bits).abs() < 8
  expect learned.bundles.all(bundle => bundle.worth > 0 and bundle.usage > 0)
}

fn names_of(all: Baskets, bundle: Bundle) -> List<Text> {
  bundle.members.map(product => all.names[product])
}

test "learning never makes the file larger, and saves what it says" (
  receipts: List<Receipt>,
  copies: u8,
) {
  all = basket_text.parse(as_scanned(receipts.first_items(8)).repeat(copies % 16))
  expect_real_savings(all, learn(all))
}

test "the commonest meals of a made-up shop are found" {
  set_time_limit(120s)
  all = made_up.generate(1000, 100, 1)
  learned = learn(all)
  expect_real_savings(all, learned)
  for meal in made_up.meals[..6] {
    names = meal.split_text(", ").map(name => "{name}").sorted()
    expect learned.bundles.any(bundle => names_of(all, bundle) == names)
  }
}

test "baskets that are all the same become one bundle, and its halves are dropped" {
  all = basket_text.parse("a, b, c, d, e, f, g, h, i, j\n".repeat(50))
  expect learn(all).bundles.map(bundle => (bundle.members.size, bundle.usage)) == [(10, 50)]
}

test "baskets with nothing to share get no bundles" {
  all = basket_text.parse(each("", "\n\n", "a\na\na\n", "a, b\nc, d\n"))
  learned = learn(all)
  expect learned.bundles.is_empty() and learned.saved_bits == 0
}

const few_patterns = Patterned {
  shelf_size: 12,
  pattern_count: 5,
  patterns_each: (1, 2),
  kept: 0.85,
  most_strays: 2,
}

const wider_patterns = Patterned { ..few_patterns, shelf_size: 16, largest_pattern: 8 }

test "the plain learner finds the same bundles" (seed: Int, pace: u8) {
  all = few_patterns.baskets(80, seed)
  expect learn_with(all, Effort.new(), 4 * Int(pace)) == plain.learned(all)
}

test "the plain learner finds the same bundles in a hurry" (seed: Int, pace: u8) {
  all = wider_patterns.baskets(200, seed)
  hurried = learn_with(all, Effort.new(patience: 0), 4 * Int(pace))
  expect hurried == plain.learned(all, hurries: true)
  expect_real_savings(all, hurried)
}

test "the plain learner finds the same bundles in a made-up shop" {
  set_time_limit(120s)
  all = made_up.generate(1500, 100, each(1, 2))
  expect learn(all) == plain.learned(all)

  hurried = learn_with(all, Effort.new(patience: 0), merging.default_pace)
  expect hurried == plain.learned(all, hurries: true)
  expect hurried.saved_bits < learn(all).saved_bits
}

test "the plain learner finds the same bundles among regulars, whose lists overlap" {
  set_time_limit(120s)
  var rng = random.new(each(1, 2)), text = ""
  (names, kept) = (List.filled_by(80, i => "p{i}"), each(0.85, 1.0))
  for _ in 0..5 {
    usual = rng.sample(names, 24)
    for _ in 0..50 {
      text.add((usual.filter(_ => rng.chance(kept)) + rng.sample(names, 1)).join(",") + "\n")
    }
  }

  all = basket_text.parse(text)
  expect not regulars.propose(Draft.new(all)).is_empty()
  learned = learn(all)
  expect learned == plain.learned(all)
  expect_real_savings(all, learned)
}

test "the plain learner finds the same bundles in baskets of over a hundred products" {
  set_time_limit(120s)
  var rng = random.new(each(1, 2)), text = ""
  for basket in 0..120 {
    var names = List.filled_by(rng.between(100, 200) * (basket % 2), _ => "m{rng.below(3000)}")
    for name in ["a", "b", "c", "m5", "x", "y", "z"] {
      if rng.chance(0.8) { names.push(name) }
    }

    text.add(names.join(",") + "\n")
  }

  all = basket_text.parse(text)
  expect learn(all) == plain.learned(all)
}

// Returns baskets of `size` products, one in `spacing` of which has both of the first two names.
fn with_planted_pair(
  names: [Text],
  count: Size,
  size: Size,
  spacing: Size,
  edit rng: random.Rng,
) -> Baskets {
  lines = List.filled_by(count, basket => {
    planted = names[..2 * Int(basket % spacing == 0)]
    (planted.list() + rng.sample(names[2..], size - planted.size)).join(",") + "\n"
  })

  basket_text.parse(lines.join(""))
}

test "a pair that saves much is found in baskets of up to 1,000 products, whatever its names" {
  set_time_limit(120s)
  size = each(2, 30, 127, 129, 254, 257, 600, 1000)
  var rng = random.new(size), names = List.filled_by(10 * size, i => "p{i.zero_pad(5)}")
  (first, second) = each((0, 1), (0, names.size - 1), (size, 6 * size))
  names.swap(0, first)
  names.swap(1, second)
  spacing = each(1, 2, 4)
  all = with_planted_pair(names, 120, size, spacing, edit rng)

  // In so small a file, the pair may also pay with a third product that it meets by chance.
  together =
    learn(all).bundles.filter(bundle => Set.of(names_of(all, bundle)).has_all(Set.of(names[..2])))
  expect together.sum(bundle => bundle.usage) == 120 / spacing
}

test "a pair that saves much is found when the budget allows only a sample and one trial" {
  set_time_limit(120s)
  var rng = random.new(each(1, 2)), names = List.filled_by(400, i => "p{i}")
  rng.shuffle(edit names)
  spacing = each(1, 2, 8)
  all = with_planted_pair(names, 1600, 40, spacing, edit rng)
  learned = learn_with(all, Effort.new(budget: 1), merging.default_pace)
  expect learned.bundles.map(bundle => (names_of(all, bundle), bundle.usage))
    == [(names[..2].sorted(), 1600 / spacing)]
}

test "fixed lists become bundles, though each saves less than a product's extra bit costs" {
  set_time_limit(120s)
  var rng = random.new(1)
  names = List.filled_by(40, i => "p{i}")
  lines = List.filled_by(400, _ => (rng.sample(names, 20).join(",") + "\n").repeat(8))
  all = basket_text.parse(lines.join(""))
  learned = learn_with(all, Effort.new(patience: 0), merging.default_pace)
  expect learned.bundles.count(bundle => bundle.members.size == 20) == 400
}

test "a basket of over 1,000 products teaches no bundle, but uses those that others teach" {
  set_time_limit(120s)
  oversized = List.filled_by(999, i => "p{i}, ").join("") + "ham, egg\n"
  expect learn(basket_text.parse(oversized.repeat(20))).bundles.is_empty()

  all = basket_text.parse(oversized.repeat(20) + "ham, egg\n".repeat(100))
  learned = learn(all)
  expect learned.bundles.map(bundle => (names_of(all, bundle), bundle.usage))
    == [(["egg", "ham"], 120)]
  expect learned == plain.learned(all)
}

test "wherever learning hurries or ends, it saves what it says, and the pace changes nothing" (
  seed: Int,
  patience: u8,
  budget: u8,
  pace: u8,
) {
  all = wider_patterns.baskets(200, seed)
  effort = Effort.new(32 * Int(patience), 8000 * Int(budget))
  learned = learn_with(all, effort, 4 * Int(pace))
  expect_real_savings(all, learned)
  expect learned == learn_with(all, effort, merging.default_pace)
}

test "a round is cut short when the budget is spent" {
  all = basket_text.parse(List.filled_by(100, i => "a{i}, b{i}\n".repeat(30)).join(""))
  counts = [500_000, 1_000_000, 100_000_000].map(budget => {
    learn_with(all, Effort.new(budget: budget), merging.default_pace).bundles.size
  })

  expect 0 < counts[0] < counts[1] < counts[2] and counts[2] == 100
}

test "a small budget ends learning early" {
  all = basket_text.parse("a, b, c, d, e, f, g, h\n".repeat(100))
  early = learn_with(all, Effort.new(budget: 1), merging.default_pace)
  expect 0 < early.saved_bits < learn(all).saved_bits
}
