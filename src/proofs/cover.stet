// Terms and lemmas for the proof that a cover has each of its basket's products once.
part of cover

pub spec fn state_of(states: [u8], product: Product) -> u8 { states.get(product) else 0 }

pub spec fn is_clear(states: [u8]) -> Bool {
  every product: Product { state_of(states, product) == 0 }
}

pub spec fn are_present(products: [Product], states: [u8]) -> Bool {
  every product in products { state_of(states, product) & present != 0 }
}

// These products have been given a state, and the others have kept theirs.
pub spec fn are_set(products: [Product], state: u8, before: [u8], after: [u8]) -> Bool {
  every product: Product {
    state_of(after, product)
      == if products.has(product) { state } else { state_of(before, product) }
  }
}

pub spec fn has_product(entries: [Entry], bundles: Bundles, at: u32, product: Product) -> Bool {
  at < entries.size and bundles.products_of(entries[at].symbol()).has(product)
}

pub spec fn fits(entries: [Entry], bundles: Bundles, states: [u8], at: u32) -> Bool {
  at < entries.size and are_present(bundles.products_of(entries[at].symbol()), states)
}

pub spec fn all_fit(entries: [Entry], bundles: Bundles, states: [u8], found: [u32]) -> Bool {
  every at in found { fits(entries, bundles, states, at) }
}

// How many of the chosen entries have a product.
pub spec fn uses(entries: [Entry], bundles: Bundles, chosen: [u32], product: Product) -> Int {
  chosen.count(at => has_product(entries, bundles, at, product))
}

// A product that the chosen entries have is in just one of them, was present, and is now taken.
pub spec fn is_choice(
  entries: [Entry],
  bundles: Bundles,
  chosen: [u32],
  before: [u8],
  after: [u8],
) -> Bool {
  every product: Product {
    if uses(entries, bundles, chosen, product) == 0 {
      state_of(after, product) == state_of(before, product)
    } else {
      uses(entries, bundles, chosen, product) == 1
        and state_of(before, product) & present != 0
        and state_of(after, product) == 0
    }
  }
}

// Only the basket's products are marked, and the symbol in a marked one's place has that product.
spec fn are_marked(products: [Product], symbols: [Symbol], states: [u8], bundles: Bundles) -> Bool {
  symbols.size == products.size
    and (every product: Product { state_of(states, product) <= Int(products.has(product)) })
    and every i, product in products {
      state_of(states, product) == 0 or bundles.products_of(symbols[i]).has(product)
    }
}

// How many of the symbols in the marked places before `end` have a product.
spec fn marked_times(
  products: [Product],
  symbols: [Symbol],
  states: [u8],
  bundles: Bundles,
  end: Int,
  product: Product,
) -> Int {
  decreases end
  claim result >= 0

  if not 0 < end <= min(products.size, symbols.size) { return 0 }
  is_counted =
    state_of(states, products[end - 1]) != 0 and bundles.products_of(symbols[end - 1]).has(product)
  marked_times(products, symbols, states, bundles, end - 1, product) + Int(is_counted)
}

// The marked symbols and the chosen entries that are still `waiting` have each product once.
spec fn is_partly_marked(
  products: [Product],
  waiting: [u32],
  entries: [Entry],
  bundles: Bundles,
  states: [u8],
  symbols: [Symbol],
) -> Bool {
  are_marked(products, symbols, states, bundles)
    and are_offered(symbols, entries, bundles)
    and every product: Product {
      marked_times(products, symbols, states, bundles, products.size, product)
          + uses(entries, bundles, waiting, product)
        == Int(products.has(product))
    }
}

// `kept` has the same products as the symbols in the marked places before `end`.
spec fn are_kept(
  kept: [Symbol],
  products: [Product],
  symbols: [Symbol],
  states: [u8],
  bundles: Bundles,
  end: Int,
) -> Bool {
  every product: Product {
    bundles.times(kept, product) == marked_times(products, symbols, states, bundles, end, product)
  }
}

proof fn singles_are_marked(
  products: [Product],
  chosen: [u32],
  entries: [Entry],
  bundles: Bundles,
  states: [u8],
) {
  require rises(products, 0, products.size)
  require every product in products { product < bundles.product_count }
  require every product: Product {
    state_of(states, product) + uses(entries, bundles, chosen, product)
      == Int(products.has(product))
  }

  claim is_partly_marked(products, chosen, entries, bundles, states, products)

  prove every product: Product {
    marked_times(products, products, states, bundles, products.size, product)
      == state_of(states, product)
  } by {
    singles_stand_once(products, states, bundles, products.size, product)
  }
}

// The first entry that's waiting takes the place of one of its products.
proof fn one_more_mark(
  products: [Product],
  waiting: [u32],
  entries: [Entry],
  bundles: Bundles,
  states: [u8],
  symbols: [Symbol],
  first: Product,
  place: Int,
) {
  require rises(products, 0, products.size) and are_sound(entries, bundles)
  require every product in products { product < states.size }
  require is_partly_marked(products, waiting, entries, bundles, states, symbols)
  require waiting.size > 0 and waiting[0] < entries.size and entries[waiting[0]].near.has(first)
  require 0 <= place <= products.size
    and every i, product in products { (i < place) == (product < first) }
  claim place < products.size and first < states.size
  claim is_partly_marked(
    products,
    waiting[1..],
    entries,
    bundles,
    states.with_item_at(first, present),
    symbols.with_item_at(place, entries[waiting[0]].symbol()),
  )

  at = waiting[0]
  prove products.has(first)
    and marked_times(products, symbols, states, bundles, products.size, first) == 0
  marking_adds_one(products, symbols, states, bundles, products.size, place, entries[at].symbol())
}

proof fn singles_stand_once(
  products: [Product],
  states: [u8],
  bundles: Bundles,
  end: Int,
  product: Product,
) {
  require rises(products, 0, products.size) and 0 <= end <= products.size
  require every single in products { single < bundles.product_count }
  decreases end
  claim marked_times(products, products, states, bundles, end, product)
    == Int(state_of(states, product) != 0 and products[..end].has(product))

  if end > 0 {
    singles_stand_once(products, states, bundles, end - 1, product)
  }
}

proof fn marking_adds_one(
  products: [Product],
  symbols: [Symbol],
  states: [u8],
  bundles: Bundles,
  end: Int,
  place: Int,
  symbol: Symbol,
) {
  require rises(products, 0, products.size) and are_marked(products, symbols, states, bundles)
  require 0 <= end <= products.size and 0 <= place < products.size and products[place] < states.size
  require marked_times(products, symbols, states, bundles, end, products[place]) == 0
  decreases end
  claim every product: Product {
    marked_times(
      products,
      symbols.with_item_at(place, symbol),
      states.with_item_at(products[place], present),
      bundles,
      end,
      product,
    )
      == marked_times(products, symbols, states, bundles, end, product)
        + Int(place < end and bundles.products_of(symbol).has(product))
  }

  if end > 0 {
    marking_adds_one(products, symbols, states, bundles, end - 1, place, symbol)
  }
}
