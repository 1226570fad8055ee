import random
import cursor/bits { Writer }
import ./basket_text
import ./batch { Product }
import ./bit_string { BitString }
import ./plain
import ./samples
import ./scales { Scales }
import ./shops
import ./trials { filled_baskets, merge_pair, pair_in, stir }

// Makes a table with these bundles, covers every basket from the start, and counts the bits that
// are really written for the table and the codes. Bundles that turn out to be unused are left out.
fn written_bits(training: Baskets, chosen: [List<Product>]) -> Int {
  first_try = plain.fitted_table(training, chosen)
  var used = List<List<Product>>()
  for i, members in chosen {
    if first_try.code.has(training.names.size + i) { used.push(members) }
  }

  table = plain.fitted_table(training, used)
  var out = Writer.new()
  table.write(edit out)
  var codes = BitString.new()
  symbols = plain.covers(training, used).flat_map(cover => Set.of(cover).map(symbol => u32(symbol)))
  expect table.code.write_all(symbols, edit codes).is_empty()
  codes.add_to(edit out)

  padding = (-out.pending).floor_mod(8)
  8 * out.finish().size - padding
}

fn Draft.lists(self, without: Symbol? = none) -> List<List<Product>> {
  @chosen().filter(symbol => symbol != without).map(symbol => @bundles.members(symbol).list())
}

// The draft's symbols have gaps where bundles have been dropped, and the plain cover's don't.
fn Draft.expect_plain_covers(self, training: Baskets) {
  symbols = List.filled_by(training.names.size, product => Symbol(product)) + @chosen()
  expected = plain.covers(training, @lists()).map(cover => cover.map(symbol => symbols[symbol]))
  baskets = filled_baskets(self)
  covered = baskets.sorted_by(basket => @records.place_of(basket)).map(basket => @slots(basket))
  expect covered.map(slots => slots.map(slot => slot.symbol))
    == expected.filter(cover => not cover.is_empty())
  for bundle in @chosen() {
    expect @users_of(bundle)
      == baskets.filter(basket => expected[@records.place_of(basket)].has(bundle))
  }
}

test "each merge and prune is decided as a full recount of the written bits would" (seed: Int) {
  var rng = random.new(seed)
  training = shops.crowded(6, 60, edit rng)
  var draft = Draft.new(training), scales = Scales.new(draft)
  fixed_bits = written_bits(training, []) - draft.ledger.bits
  for _ in 0..12 {
    before = fixed_bits + draft.ledger.bits
    if rng.chance(0.3) and rng.choice(draft.chosen()) is some(bundle) {
      after = written_bits(training, draft.lists(without: bundle))
      verdict = scales.weigh(edit draft, [bundle])[0]
      expect scales.worth(draft, bundle) == after - before
      expect (verdict is :worthless) == (after <= before)
      expect draft.try_prune(bundle) == (after <= before)
    } else if pair_in(Basket(rng.below(60)), draft, edit rng) is some((first, second)) {
      members = draft.bundles.members(first).list() + draft.bundles.members(second)
      others = List
        .filled_by(training.names.size, product => Product(product))
        .filter(product => not members.has(product) and rng.chance(0.15))
      products = (members + others).sorted()
      parts: Parts = if others.is_empty() { :pair((first, second)) } else { :list(products) }
      after = written_bits(training, draft.lists() + [products])
      expect (trials.merge(edit draft, parts) is not none) == (after < before)
    }

    draft.expect_plain_covers(training)
    expect fixed_bits + draft.ledger.bits == written_bits(training, draft.lists())
  }
}

test "a trial passes over baskets that lack some of its products, oversized or not" (seed: Int) {
  var rng = random.new(seed)
  padding = List.filled_by(records.teaching_limit, i => "z{i}").join(",")
  oversized =
    ["p0,p1", "p0,p1,p2,p3", "p1,p2,p4", "p3,p4,p5"].map(line => "{line},{padding}\n").join("")
  training = basket_text.parse(samples.text_of(shops.crowded(6, 60, edit rng)) + oversized)
  var draft = Draft.new(training), exact = Draft.new(training)
  for _ in 0..12 {
    pair = pair_in(Basket(rng.below(60)), draft, edit rng) else continue
    merge = draft.merge_of(:pair(pair))
    var loose = Trial { merge, rest: filled_baskets(draft) }
    var tight = Trial { merge, rest: draft.holders.of_all(merge.members) }
    expect draft.try_merge(edit loose) == exact.try_merge(edit tight)
    expect draft.ledger.bits == exact.ledger.bits
  }

  draft.expect_plain_covers(training)
}

test "a bundle has to pay for its place in the table" {
  // It saves one bit in each basket, and takes 11 in the table.
  for (count, is_accepted) in [(11, false), (12, true)] {
    training = basket_text.parse("a, b\n".repeat(count))
    var draft = Draft.new(training)
    expect (merge_pair(edit draft, 0, 1) is not none) == is_accepted
  }
}

test "a bundle that a larger one leaves nearly unused is pruned" {
  training = basket_text.parse("a, b, c\n".repeat(2 * batch_size + 1) + "a, b\na\nb\n")
  var draft = Draft.new(training)
  expect merge_pair(edit draft, 0, 1) == 3 and merge_pair(edit draft, 3, 2) == 4
  expect not draft.try_prune(4) and draft.try_prune(3)
  expect draft.lists() == [[0, 1, 2]]
  draft.expect_plain_covers(training)
}

fn Draft.expect_real_count(self, training: Baskets) {
  @expect_plain_covers(training)
  plain_bits = Draft.new(training).ledger.bits
  expect plain_bits - @ledger.bits == written_bits(training, []) - written_bits(training, @lists())
}

// Each product is bundled with the next, so freeing one of a basket's moves all of its pairs.
test "a merge that moves a whole chain of bundles is counted exactly, oversized or not" {
  set_time_limit(120s)
  names = List.filled_by(2 * moves.most_to_search + 20, i => "p{i.zero_pad(3)}")
  padding = List.filled_by(each(0, records.teaching_limit), i => ", z{i}").join("")
  var text = "a, b, {names.join(", ")}{padding}\n" + "a, b, p000\n".repeat(40)
  for i in 1..names.size { text.add("{names[i - 1]}, {names[i]}\n".repeat(12)) }

  training = basket_text.parse(text)
  var draft = Draft.new(training)
  for product in 3..2 + names.size {
    expect merge_pair(edit draft, Symbol(product - 1), Symbol(product)) is not none
  }

  pair = merge_pair(edit draft, 0, 1) else panic("it's in 41 baskets")
  expect merge_pair(edit draft, pair, 2) is not none
  draft.expect_real_count(training)
}

// Short baskets pay for bundles of any few products, which then compete for the padded baskets.
test "merges and prunes that ripple through padded baskets are counted exactly" (seed: Int) {
  set_time_limit(120s)
  var rng = random.new(seed), text = ""
  names = List.filled_by(14, i => "p{i}")
  for _ in 0..20 {
    text.add((rng.sample(names, rng.between(2, 4)).join(",") + "\n").repeat(10))
  }

  for padding in [records.teaching_limit, records.teaching_limit / 2] {
    bought = names.filter(_ => rng.chance(0.9)) + List.filled_by(padding, i => "z{i}")
    text.add(bought.join(",") + "\n")
  }

  training = basket_text.parse(text)
  var draft = Draft.new(training)
  for _ in 0..60 { stir(edit draft, 200, edit rng) }

  // Weighing a bundle recounts its baskets without it, whether or not it could be pruned.
  var scales = Scales.new(draft)
  for bundle in rng.sample(draft.chosen(), 2).sorted() {
    _ = scales.weigh(edit draft, [bundle])
    expect scales.worth(draft, bundle)
      == written_bits(training, draft.lists(without: bundle))
        - written_bits(training, draft.lists())
  }

  draft.expect_plain_covers(training)
}

test "a large merge that breaks up another bundle is counted exactly" {
  many = List.filled_by(20, i => "p{i.zero_pad(2)}").join(", ")
  training = basket_text.parse("{many}, q\n".repeat(5) + "{many}\np19, q\nr\n".repeat(200))
  var draft = Draft.new(training), growing = Symbol(0)
  expect merge_pair(edit draft, 19, 20) is not none
  for product in 1..20 {
    growing = merge_pair(edit draft, growing, Symbol(product)) else panic("it's in 205 baskets")
  }

  draft.expect_real_count(training)
}

test "a merge of many products is counted exactly, even if their numbers need two words" {
  set_time_limit(120s)
  padding = List.filled_by(each(1, 0xffff), i => "b{i}\n").join("")
  training = basket_text.parse("a, x, y, z\n".repeat(50) + "a, x, y\nx, y, z\n" + padding)
  last = Product(training.names.size - 1)
  var draft = Draft.new(training)
  expect trials.merge(edit draft, :list([0, last - 2, last - 1, last])) == last + 1
  expect [0, last - 2, last - 1, last, last + 1].map(symbol => draft.ledger.usage(symbol))
    == [1, 2, 2, 1, 50]
  expect draft.users_of(last + 1).all(basket => draft.slots(basket).all(slot => slot.symbol > last))
}

test "a bundle's worth stays right as other bundles come and go" (seed: Int) {
  var rng = random.new(seed)
  training = shops.crowded(6, 60, edit rng)
  var draft = Draft.new(training), scales = Scales.new(draft)
  for _ in 0..30 {
    stir(edit draft, 60, edit rng)
    weighed = draft.chosen().filter(_ => rng.chance(0.7))
    verdicts = scales.weigh(edit draft, weighed)
    var fresh = Scales.new(draft)
    expect verdicts == fresh.weigh(edit draft, weighed)
    expect weighed.all(bundle => scales.worth(draft, bundle) == fresh.worth(draft, bundle))
  }
}
