// Mends a basket's cover when some of its products have been freed.
//
// Nothing can change except by a bundle that has a freed product, so only those are searched for.
// If one could take a product from a later bundle, all of that one's are freed, and it searches
// again.
part proofs/repair

import ./batch { Product, rises }
import ./bundles { Bundles, Symbol }
import ./cover { are_set, choose, is_choice, present, state_of, uses }
import ./index { Entry, Index, Rank, are_sound, rank_of }

// The other bits of a product's state.
const freed = u8(2)
const held = u8(4)    // A bundle has it, but could lose it to one that comes earlier.
const wanted = u8(8)  // It's held, and another bundle could take it.

// The part of a basket's cover that comes after some bundle, when a few products have been freed.
pub data Remainder {
  freed: List<Product> = [],
  singles: List<Product> = [],
  holding: List<Symbol> = [],   // The bundles, which keep their products for now.
  released: List<Symbol> = [],  // Those that have been taken out of `holding`.
}

// How many times a product is in the remainder, by itself or in a bundle.
pub spec fn Remainder.times(self, bundles: Bundles, product: Product) -> Int {
  @freed.count_of(product) + @singles.count_of(product) + bundles.times(@holding, product)
}

pub spec fn Remainder.has_no_overlaps(self, bundles: Bundles) -> Bool {
  every product: Product { @times(bundles, product) <= 1 }
}

// After this many tries, all of a remainder's bundles are released.
const most_tries = 3

// A thread's working space. `found` has positions in the index.
pub type Repairer {
  states: List<u8>,
  found: List<u32> = [],
  searched: List<Product> = [],
  pub readonly chosen: List<Symbol> = [],
}

pub spec fn Repairer.is_ready(self) -> Bool { cover.is_clear(@states) }

pub fn Repairer.new(product_count: Size) -> Repairer {
  claim result.is_ready()

  Repairer { states: List.filled(product_count, u8(0)) }
}

// Covers a remainder with the bundles that come after `after`. Its bundles are then those in
// `holding` and in `chosen`, and what's left is in `singles`.
pub inline fn Repairer.repair(
  edit self,
  index: Index,
  bundles: Bundles,
  after: Rank,
  edit rest: Remainder,
) {
  // If the remainder had no overlaps, it still has just the same products, each of them once.
  claim if are_sound(index.entries, bundles)
      and (old self).is_ready()
      and (old rest).has_no_overlaps(bundles) {
    @is_ready() and every product: Product {
      rest.singles.count_of(product) + bundles.times(rest.holding + @chosen, product)
        == (old rest).times(bundles, product)
    }
  }

  spec is_valid =
    are_sound(index.entries, bundles) and @is_ready() and rest.has_no_overlaps(bundles)
  set_singles(rest.singles, present, edit @states)
  set_bundles(rest.holding, bundles, present | held, edit @states)

  var fitting: Size = 0, tries = 0
  loop {
    invariant rest.has_products_of(old rest, bundles)
    invariant if is_valid { rest.is_shown_by(@states, bundles) }

    var rival: Rank? = none
    fitting = @search(index, bundles, after, rest, edit rival)
    tries += 1
    if not release(bundles, rival else break, tries >= most_tries, @states, edit rest) { break }
  }

  @choose_from(fitting, index.entries, bundles, edit rest)
}

// Marks the freed products, and searches for the bundles that have any. Puts those that fit at the
// start of `found`, and returns how many there are.
inline fn Repairer.search(
  edit self,
  index: Index,
  bundles: Bundles,
  after: Rank,
  rest: Remainder,
  edit rival: Rank?,
) -> Size {
  claim if are_sound(index.entries, bundles) and rest.is_shown_by(old @states, bundles) {
    @has_searched(result, index.entries, bundles, rest)
  }

  edit states = @states[..]
  entries = index.entries[..]
  set_singles(rest.freed, present | freed, edit states)
  linked = list_linked(index, bundles, rest, edit @searched)
  for product in @searched[..linked] { index.prefetch(product) }
  likely = index.find(@searched[..linked], states, 0, edit @found)
  for at in @found[..likely] { entries.prefetch(at) }
  keep_fitting(entries, bundles, after, edit @found[..likely], edit states, edit rival)
}

// Chooses among the first `fitting` entries in `found`. What they leave of the freed products and
// the singles becomes the new singles, and the states are cleared.
inline fn Repairer.choose_from(
  edit self,
  fitting: Size,
  entries: [Entry],
  bundles: Bundles,
  edit rest: Remainder,
) {
  claim if are_sound(entries, bundles)
      and (old rest).has_no_overlaps(bundles)
      and (old self).has_searched(fitting, entries, bundles, old rest) {
    @is_ready() and every product: Product {
      rest.singles.count_of(product) + bundles.times(rest.holding + @chosen, product)
        == (old rest).times(bundles, product)
    }
  }

  spec is_valid = are_sound(entries, bundles)
    and rest.has_no_overlaps(bundles)
    and @has_searched(fitting, entries, bundles, rest)
  edit states = @states[..]
  choose(entries, bundles, edit @found[..fitting], edit states, edit @chosen)
  prove if is_valid {
    takes_only_loose(entries, bundles, @chosen, old @states, states)
  }

  name_chosen(entries, proof_only(bundles), edit @chosen)
  set_bundles(rest.holding, bundles, 0, edit states)
  rest.singles.extend(rest.freed)
  prove if is_valid {
    are_present_or_chosen(rest.singles, @chosen, bundles, states)
  }

  keep_present_singles(edit rest.singles, edit states)
}

inline fn set_singles(products: [Product], state: u8, edit states: [u8]) {
  claim are_set(products, state, old states, states)

  for product in products { states[product] = state }
}

inline fn set_bundles(symbols: [Symbol], bundles: Bundles, state: u8, edit states: [u8]) {
  claim every product: Product {
    state_of(states, product)
      == if bundles.times(symbols, product) > 0 { state } else { state_of(old states, product) }
  }

  for symbol in symbols { set_bundle(symbol, bundles, state, edit states) }
}

inline fn set_bundle(symbol: Symbol, bundles: Bundles, state: u8, edit states: [u8]) {
  claim are_set(bundles.products_of(symbol), state, old states, states)

  spec visited = bundles.visits(symbol)
  spec var done = 0
  bundles.visit_members(symbol, product => {
    invariant 0 <= done <= visited.size and are_set(visited[..done], state, old states, states)

    states[product] = state
    spec done += 1
  })
}

// Replaces positions in the index with their entries' symbols.
inline fn name_chosen(entries: [Entry], bundles: ProofOnly<Bundles>, edit chosen: [u32]) {
  claim every product: Product {
    bundles.times(chosen, product) == uses(entries, bundles, old chosen, product)
  }

  for i, edit at in chosen {
    invariant every product: Product {
      bundles.times(chosen[..i], product) == uses(entries, bundles, (old chosen)[..i], product)
    }

    at = entries[at].symbol()
  }
}

// Drops the singles that a bundle has taken, and clears the states of all of them.
inline fn keep_present_singles(edit singles: List<Product>, edit states: [u8]) {
  claim are_set(old singles, 0, old states, states)
  claim every product: Product {
    singles.count_of(product)
      == Int((old singles).has(product) and state_of(old states, product) & present != 0)
  }

  var left: Size = 0
  edit products = singles[..]
  for i in 0..products.size {
    invariant left <= i and every k in i..products.size { products[k] == (old singles)[k] }
    invariant are_set((old singles)[..i], 0, old states, states)
    invariant every other: Product {
      products[..left].count_of(other)
        == Int((old singles)[..i].has(other) and state_of(old states, other) & present != 0)
    }

    product = products[i]
    spec kept = products[..left]
    products[left] = product
    prove products[..left] == kept and products[..left + 1] == kept + [product]
    left += replace(edit states[product], 0) & present
  }

  singles.truncate(left)
}

// Lists the products under which a bundle with a freed one may be filed, and returns their number.
inline fn list_linked(
  index: Index,
  bundles: Bundles,
  rest: Remainder,
  edit linked: List<Product>,
) -> Size {
  links = index.links_of(rest.freed)
  linked.grow_to(rest.singles.size + rest.freed.size, 0)
  edit out = linked[..]
  for i, product in rest.freed { out[i] = product }
  var count = rest.freed.size
  for product in rest.singles {
    out[count] = product
    count += Int(links.may_have(product))
  }

  for bundle in rest.holding {
    var is_linked = false
    bundles.visit_members(bundle, product => { is_linked |= links.may_have(product) })

    if not is_linked { continue }
    members = bundles.members(bundle)
    linked.grow_to(count + members.size, 0)
    for product in members {
      linked[count] = product
      count += Int(links.may_have(product))
    }
  }

  count
}

// Keeps the entries that fit, and returns how many there are. One that would fit if it could have
// held products as well as a freed one marks those as wanted, and `rival` is the first such one's
// rank.
inline fn keep_fitting(
  entries: [Entry],
  bundles: Bundles,
  after: Rank,
  edit found: [u32],
  edit states: [u8],
  edit rival: Rank?,
) -> Size {
  claim result <= found.size and are_only_wanted(old states, states)
  claim if are_sound(entries, bundles) {
    all_are_free(entries, bundles, old states, found[..result])
  }

  var kept: Size = 0
  for i in 0..found.size {
    at = found[i]
    if entries[at].rank <= after { continue }
    (any_state, all_states) = joined_states(entries[at], bundles, states)
    is_possible = all_states != 0
    found[kept] = at
    kept += Int(is_possible & (any_state & held == 0))
    if is_possible & (any_state & (held | freed) == held | freed) {
      note_rival(entries[at], bundles, edit states, edit rival)
    }
  }

  kept
}

// Returns the bits that any of an entry's products has, and `present` if they all have that.
inline fn joined_states(entry: Entry, bundles: Bundles, states: [u8]) -> (u8, u8) {
  claim if result.1 != 0 and result.0 & held == 0 {
    are_free(entry.near, states)
      and (not entry.is_large() or are_free(bundles.products_of(entry.symbol()), states))
  }

  var any_state = u8(0), all_states = present
  join_states(entry.near, states, edit any_state, edit all_states)
  if entry.is_large() and all_states != 0 {
    join_states(bundles.members(entry.symbol()), states, edit any_state, edit all_states)
  }

  (any_state, all_states)
}

inline fn join_states(products: [Product], states: [u8], edit any_state: u8, edit all_states: u8) {
  proved require all_states <= present
  claim all_states <= present
  claim if all_states != 0 and any_state & held == 0 {
    old all_states != 0 and (old any_state) & held == 0 and are_free(products, states)
  }

  for product in products {
    any_state |= states[product]
    all_states &= states[product]
  }
}

fn note_rival(entry: Entry, bundles: Bundles, edit states: [u8], edit rival: Rank?) {
  claim are_only_wanted(old states, states)

  rival = min(rival else entry.rank, entry.rank)
  entry.visit_members(bundles, product => {
    if states[product] & held != 0 { states[product] |= wanted }
  })
}

// Frees the products of each bundle that a rival could displace. Returns whether there were any.
fn release(
  bundles: Bundles,
  rival: Rank,
  is_all: Bool,
  states: [u8],
  edit rest: Remainder,
) -> Bool {
  claim rest.has_products_of(old rest, bundles)
  claim rest.singles == old rest.singles
    and every product in old rest.freed { rest.freed.has(product) }
  claim result or rest.freed == old rest.freed

  var kept = 0
  for i in 0..rest.holding.size {
    invariant every k in i..rest.holding.size { rest.holding[k] == (old rest.holding)[k] }
    invariant kept < i or rest.freed == old rest.freed
    invariant every product: Product {
      rest.freed.count_of(product) + bundles.times(rest.holding[..kept], product)
        == (old rest.freed).count_of(product) + bundles.times((old rest.holding)[..i], product)
    }

    bundle = rest.holding[i]
    members = bundles.members(bundle)
    prove every product: Product { members.count_of(product) == Int(members.has(product)) }

    if is_all
        or rival < rank_of(bundle, members.size)
          and members.any(product => states[product] & wanted != 0) {
      rest.released.push(bundle)
      rest.freed.extend(members)
    } else {
      spec earlier = rest.holding[..kept]
      rest.holding[kept] = bundle
      prove rest.holding[..kept + 1] == earlier + [bundle]
      kept += 1
    }
  }

  is_changed = kept < rest.holding.size
  rest.holding.truncate(kept)
  is_changed
}

// Whether it's ready for another basket, as it always should be after a repair.
pub fn Repairer.is_clear(self) -> Bool { @states.all(state => state == 0) }
