// Mends a basket's cover when some of its products have been freed.
//
// Nothing can change except by a bundle that has a freed product, so only those are searched for.
// If one could take a product from a later bundle, all of that one's are freed, and it searches
// again.
import ./batch { Product }
import ./bundles { Bundles, Symbol }
import ./cover { choose, present }
import ./index { Entry, Index, Rank, rank_of }

// The other bits of a product's state.
const freed = u8(2)
const held = u8(4)    // A bundle has it, but could lose it to one that comes earlier.
const wanted = u8(8)  // It's held, and another bundle could take it.

// The part of a basket's cover that comes after some bundle, when a few products have been freed.
pub data Remainder {
  freed: List<Product> = [],
  singles: List<Product> = [],
  holding: List<Symbol> = [],   // The bundles, which keep their products for now.
  released: List<Symbol> = [],  // Those that have been taken out of `holding`.
}

// After this many tries, all of a remainder's bundles are released.
const most_tries = 3

// A thread's working space. `found` has positions in the index.
pub type Repairer {
  states: List<u8>,
  found: List<u32> = [],
  searched: List<Product> = [],
  pub readonly chosen: List<Symbol> = [],
}

pub fn Repairer.new(product_count: Size) -> Repairer {
  Repairer { states: List.filled(product_count, u8(0)) }
}

// Covers a remainder with the bundles that come after `after`. Its bundles are then those in
// `holding` and in `chosen`, and what's left is in `singles`.
pub inline fn Repairer.repair(
  edit self,
  index: Index,
  bundles: Bundles,
  after: Rank,
  edit rest: Remainder,
) {
  edit states = @states[..]
  entries = index.entries[..]
  for product in rest.singles { states[product] = present }
  for bundle in rest.holding {
    bundles.visit_members(bundle, product => { states[product] = present | held })
  }

  var fitting: Size = 0, tries = 0
  loop {
    for product in rest.freed { states[product] = present | freed }
    linked = list_linked(index, bundles, rest, edit @searched)
    likely = index.find(@searched[..linked], states, 0, edit @found)
    var rival: Rank? = none
    fitting = keep_fitting(entries, bundles, after, edit @found[..likely], edit states, edit rival)
    tries += 1
    if not release(bundles, rival else break, tries >= most_tries, states, edit rest) { break }
  }

  choose(entries, bundles, edit @found[..fitting], edit states, edit @chosen)
  for edit at in @chosen { at = entries[at].symbol() }
  for bundle in rest.holding {
    bundles.visit_members(bundle, product => { states[product] = 0 })
  }

  for product in rest.freed { rest.singles.push(product) }
  var left: Size = 0
  edit singles = rest.singles[..]
  for i in 0..singles.size {
    product = singles[i]
    singles[left] = product
    left += replace(edit states[product], 0) & present
  }

  rest.singles.truncate(left)
}

// Lists the products under which a bundle with a freed one may be filed, and returns their number.
inline fn list_linked(
  index: Index,
  bundles: Bundles,
  rest: Remainder,
  edit linked: List<Product>,
) -> Size {
  links = index.links_of(rest.freed)
  linked.grow_to(rest.singles.size + rest.freed.size, 0)
  edit out = linked[..]
  for i, product in rest.freed { out[i] = product }
  var count = rest.freed.size
  for product in rest.singles {
    out[count] = product
    count += Int(links.may_have(product))
  }

  for bundle in rest.holding {
    var is_linked = false
    bundles.visit_members(bundle, product => { is_linked |= links.may_have(product) })

    if not is_linked { continue }
    members = bundles.members(bundle)
    linked.grow_to(count + members.size, 0)
    for product in members {
      linked[count] = product
      count += Int(links.may_have(product))
    }
  }

  count
}

// Keeps the entries that fit, and returns how many there are. One that would fit if it could have
// held products as well as a freed one marks those as wanted, and `rival` is the first such one's
// rank.
inline fn keep_fitting(
  entries: [Entry],
  bundles: Bundles,
  after: Rank,
  edit found: [u32],
  edit states: [u8],
  edit rival: Rank?,
) -> Size {
  var kept: Size = 0
  for i in 0..found.size {
    at = found[i]
    var any_state = u8(0), all_states = present
    entries[at].visit_members(bundles, product => {
      any_state |= states[product]
      all_states &= states[product]
    })

    is_possible = (all_states != 0) & (entries[at].rank > after)
    found[kept] = at
    kept += Int(is_possible & (any_state & held == 0))
    if is_possible & (any_state & (held | freed) == held | freed) {
      note_rival(entries[at], bundles, edit states, edit rival)
    }
  }

  kept
}

fn note_rival(entry: Entry, bundles: Bundles, edit states: [u8], edit rival: Rank?) {
  rival = min(rival else entry.rank, entry.rank)
  entry.visit_members(bundles, product => {
    if states[product] & held != 0 { states[product] |= wanted }
  })
}

// Frees the products of each bundle that a rival could displace. Returns whether there were any.
fn release(
  bundles: Bundles,
  rival: Rank,
  is_all: Bool,
  states: [u8],
  edit rest: Remainder,
) -> Bool {
  var kept = 0
  for i in 0..rest.holding.size {
    bundle = rest.holding[i]
    members = bundles.members(bundle)
    if is_all
        or rival < rank_of(bundle, members.size)
          and members.any(product => states[product] & wanted != 0) {
      rest.released.push(bundle)
      rest.freed.extend(members)
    } else {
      rest.holding[kept] = bundle
      kept += 1
    }
  }

  is_changed = kept < rest.holding.size
  rest.holding.truncate(kept)
  is_changed
}

// Whether it's ready for another basket, as it always should be after a repair.
pub fn Repairer.is_clear(self) -> Bool { @states.all(state => state == 0) }
