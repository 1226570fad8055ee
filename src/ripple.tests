import random

const product_count = 30

// Covers some products plainly, with all the bundles but one.
fn cover(products: [Product], bundles: Bundles, without: Symbol?) -> List<Slot> {
  var slots = products.map(product => Slot { product, symbol: product })
  symbols = List.filled_by(bundles.symbol_count() - product_count, i => Symbol(product_count + i))
  for symbol in symbols.sorted_by(symbol => -bundles.size_of(symbol)) {
    members = bundles.members(symbol)
    if symbol != without and members.all(member => owner_of(slots, member) == member) {
      records.set_slots(edit slots, members, symbol)
    }
  }

  slots
}

test "every symbol that's lost when a bundle comes or goes is reached" (seed: Int) {
  var rng = random.new(seed), bundles = Bundles.new(product_count), memberships = Memberships.new()
  all = List.filled_by(product_count, product => Product(product))
  for _ in 0..rng.between(20, 60) {
    members = rng.sample(all, rng.between(2, 3)).sorted()
    memberships.add(bundles.add(members), members)
  }

  bought = all.filter(_ => rng.chance(0.9))
  with_all = cover(bought, bundles, none)
  for bundle in Set.of(with_all.map(slot => slot.symbol)) {
    without = cover(bought, bundles, bundle)
    for (before, after) in [(with_all, without), (without, with_all)] {
      gone = Set.of(bundles.members(bundle).filter_map(product => owner_of(before, product))).keys()
      reached = memberships.reached(before, gone, bundles)
      for i, slot in before {
        expect slot.symbol == after[i].symbol or gone.has(slot.symbol) or reached.has(slot.symbol)
      }

      expect reached.all(symbol => not gone.has(symbol))
    }
  }
}
