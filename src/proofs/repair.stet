// Terms and lemmas for the proof that a repair keeps each of a remainder's products once.
part of repair

spec fn Remainder.has_products_of(self, other: Remainder, bundles: Bundles) -> Bool {
  every product: Product { @times(bundles, product) == other.times(bundles, product) }
}

// The states say where each product is, apart from those that have just been freed.
spec fn Remainder.is_shown_by(self, states: [u8], bundles: Bundles) -> Bool {
  every product: Product {
    state = state_of(states, product)
    if @freed.has(product) {
      true
    } else if bundles.times(@holding, product) > 0 {
      state & held != 0
    } else {
      state == if @singles.has(product) { present } else { 0 }
    }
  }
}

// Nothing has changed, but that some held products may have become wanted.
spec fn are_only_wanted(before: [u8], after: [u8]) -> Bool {
  every product: Product {
    (was, now) = (state_of(before, product), state_of(after, product))
    now == was or was & held != 0 and now & held != 0
  }
}

spec fn is_free_state(state: u8) -> Bool { state & present != 0 and state & held == 0 }

// All of the entry's products are present, and no bundle holds them.
spec fn is_free(entries: [Entry], bundles: Bundles, states: [u8], at: u32) -> Bool {
  at < entries.size and are_free(bundles.products_of(entries[at].symbol()), states)
}

spec fn are_free(products: [Product], states: [u8]) -> Bool {
  every product in products { is_free_state(state_of(states, product)) }
}

spec fn all_are_free(entries: [Entry], bundles: Bundles, states: [u8], found: [u32]) -> Bool {
  every at in found { is_free(entries, bundles, states, at) }
}

// The states show the whole remainder, and the first `fitting` entries that were found are free.
spec fn Repairer.has_searched(
  self,
  fitting: Int,
  entries: [Entry],
  bundles: Bundles,
  rest: Remainder,
) -> Bool {
  rest.is_shown_by(@states, bundles)
    and (every product in rest.freed { state_of(@states, product) == present | freed })
    and 0 <= fitting <= @found.size
    and all_are_free(entries, bundles, @states, @found[..fitting])
}

// The chosen entries have taken their products, and no bundle held any of those.
spec fn takes_only_loose(
  entries: [Entry],
  bundles: Bundles,
  chosen: [u32],
  before: [u8],
  after: [u8],
) -> Bool {
  is_choice(entries, bundles, chosen, before, after)
    and all_are_free(entries, bundles, before, chosen)
    and every product: Product {
      uses(entries, bundles, chosen, product) == 0 or state_of(before, product) & held == 0
    }
}

// Each of the singles is there once, and is either still present or in a chosen bundle. No other
// product has a state.
spec fn are_present_or_chosen(
  singles: [Product],
  chosen: [Symbol],
  bundles: Bundles,
  states: [u8],
) -> Bool {
  every product: Product {
    singles.count_of(product) <= 1
      and (state_of(states, product) == 0 or singles.has(product))
      and Int(state_of(states, product) & present) + bundles.times(chosen, product)
        == singles.count_of(product)
  }
}
