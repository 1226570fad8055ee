// Finds the part of an oversized basket's cover that a change could reach, without looking at the
// rest.
import ./batch { Product }
import ./bundles { Bundles, Symbol }
import ./index { Rank, rank_of }
import ./records { Slot, owner_of }

// The bundles that each product is in. One that has been withdrawn stays, and only makes a change
// seem to reach further.
pub type Memberships { by_product: Map<Product, List<Symbol>> = Map() }

pub fn Memberships.new() -> Memberships { Memberships {} }

pub fn Memberships.add(edit self, bundle: Symbol, members: [Product]) {
  for product in members { @by_product.get_or_insert(product, []).push(bundle) }
}

// Returns the other symbols that could lose a product once those in `gone` have given theirs up.
// A bundle can only come in where one that kept it out has gone, and then only if each of its
// products is as loose, or is held by a symbol that comes later.
pub fn Memberships.reached(self, slots: [Slot], gone: [Symbol], bundles: Bundles) -> List<Symbol> {
  var loose = Set.of(gone), waiting = gone.list()
  while waiting.pop() is some(loser) {
    for product in bundles.members(loser) {
      for rival in @by_product.get(product) else continue {
        if rank(rival, bundles) <= rank(loser, bundles) { continue }
        members = bundles.members(rival)
        could_fit = members.all(member => {
          owner_of(slots, member) is some(owner)
            and (rank(owner, bundles) > rank(rival, bundles) or loose.has(owner))
        })

        if not could_fit { continue }
        for owner in members.filter_map(member => owner_of(slots, member)) {
          if loose.add(owner) and owner >= bundles.product_count { waiting.push(owner) }
        }
      }
    }
  }

  loose.keys()[gone.size..].list()
}

inline fn rank(symbol: Symbol, bundles: Bundles) -> Rank {
  rank_of(symbol, bundles.size_of(symbol))
}
