// Terms and lemmas for the proof that a repair keeps each of a remainder's products once.
part of repair

// The states say where each product is, apart from those that have just been freed.
spec fn Remainder.is_shown_by(self, states: [u8], bundles: Bundles) -> Bool {
  every product: Product {
    state = state_of(states, product)
    if @freed.has(product) {
      true
    } else if bundles.times(@holding, product) > 0 {
      state & held != 0
    } else {
      state == if @singles.has(product) { present } else { 0 }
    }
  }
}

// Nothing has changed, but that some held products may have become wanted.
spec fn are_only_wanted(before: [u8], after: [u8]) -> Bool {
  every product: Product {
    (was, now) = (state_of(before, product), state_of(after, product))
    now == was or was & held != 0 and now & held != 0
  }
}

spec fn is_free_state(state: u8) -> Bool { state & present != 0 and state & held == 0 }

// All of the entry's products are present, and no bundle holds them.
spec fn is_free(entries: [Entry], bundles: Bundles, states: [u8], at: u32) -> Bool {
  at < entries.size and are_free(bundles.products_of(entries[at].symbol()), states)
}

spec fn are_free(products: [Product], states: [u8]) -> Bool {
  every product in products { is_free_state(state_of(states, product)) }
}

spec fn all_are_free(entries: [Entry], bundles: Bundles, states: [u8], found: [u32]) -> Bool {
  every at in found { is_free(entries, bundles, states, at) }
}
