// Finds the regulars, who buy much the same long list again and again, and proposes bundles that
// are cut straight from their lists. Building those from pairs takes many rounds, and each round
// recounts every basket many times. These are only estimates, and a Draft decides.
import parallel
import ./batch { Product }
import ./code_table
import ./draft { Draft }
import ./proposals { Parts, Proposal }
import ./records { Basket, teaching_limit }
import ./screen { least_lift }

// Pairs soon build up a shorter list, and fewer baskets may be alike by chance.
const shortest_list = 16
const least_baskets = 8

// Some of a list's products, in order. About `together` baskets have them all, and `gain` is about
// how many bits their bundle saves.
data Cut { products: List<Product>, together: Int, gain: F64 }

// The draft can't have any bundles yet. The proposals are in the order to try them in.
pub fn propose(draft: Draft) -> List<Proposal> {
  total_usage = draft.ledger.total_usage()
  var cuts = parallel
    .map(regulars(draft), baskets => cut(Habit.of(baskets, draft), draft, total_usage))
    .flatten()

  cuts.sort_by(piece => -piece.gain)
  stepping_stones(cuts.first() else return [], draft)
    + cuts.map(piece => Proposal { parts: Parts.of(piece.products), together: piece.together })
}

// A new code lengthens the rarest one, and in a small, busy shop that costs more than any list
// saves. So this returns ever longer parts of the best list, which many baskets hold by chance.
// Each can pay its way, and has a rarer code than the last. If the best is only a short piece of a
// list, pairs do as well.
fn stepping_stones(best: Cut, draft: Draft) -> List<Proposal> {
  if best.products.size < shortest_list { return [] }
  var rarest = F64(draft.holders.counts.filter(count => count > 0).min() else return [])
  var usage = F64(draft.holders.counts[best.products[0]]) * share_of(best.products[1], draft)
  var stones = List<Proposal>()
  for size in 2..best.products.size {
    if 2.0 * rarest < best.gain { break }
    stones.push(Proposal { parts: Parts.of(best.products[..size]), together: best.together })
    rarest = min(rarest, usage)
    usage *= share_of(best.products[size], draft)
  }

  stones
}

// Returns each regular's baskets. Those that lack one of the products in their key are found in
// groups of their own, and join the rest if they have the same rarest products on their list.
fn regulars(draft: Draft) -> List<List<Basket>> {
  groups = with_same_key(basket_keys(draft), least_baskets / 2)
  keys = parallel.filled_by(groups.size, group => {
    var lots = Habit.of(groups[group], draft).items.map(item => {
      lot_of(item.product, u32(draft.holders.counts[item.product]))
    })

    if lots.size < shortest_list { return none }
    some(Keyed { key: key_of(edit lots, draft), number: u32(group) })
  })

  with_same_key(keys.filter_map(keyed => keyed), 1)
    .map(same => same.flat_map(group => groups[group]))
    .filter(baskets => baskets.size >= least_baskets)
}

// A basket or a group of them.
data Keyed { key: u32, number: u32 }

// A product, below a number that puts it in order.
type Lot = u64

inline fn lot_of(product: Product, order: u32) -> Lot { (Lot(order) << 32) | product }

// A product is common if it's in more than one basket in this many.
const commonness = 64

// How many baskets a thread finds keys for at a time.
const share_size = 4096

// The products are put in a random order, so similar baskets tend to start with the same ones.
// Common products say little about a basket, so they tend to come late.
fn basket_keys(draft: Draft) -> List<Keyed> {
  (all, counts) = (draft.records, draft.holders.counts)
  by_product = List.filled_by(counts.size, product => {
    weight = max(counts[product], all.count() / commonness)
    lot_of(Product(product), (F32(scrambled(u64(product))) * F32(weight)).bits())
  })

  shares = parallel.filled_by(all.limit().ceil_div(share_size), share => {
    var keyed = List<Keyed>(), lots = List<Lot>()
    for basket in share * share_size..min((share + 1) * share_size, all.limit()) {
      if not shortest_list <= all.first_size(Basket(basket)) <= teaching_limit { continue }
      lots.clear()
      all.each_product(Basket(basket), product => lots.push(by_product[product]))
      keyed.push(Keyed { key: key_of(edit lots, draft), number: u32(basket) })
    }

    keyed
  })

  shares.flatten()
}

// A key has enough products that this share of the baskets would have them all by chance, unless
// that takes more than `longest_key`.
const key_chance = 1e-5
const longest_key = 12

// Returns a hash of the first few products.
simd fn key_of(edit lots: [Lot], draft: Draft) -> u32 {
  var key = u32(0), chance = 1.0
  for _ in 0..longest_key {
    first = lots.min() else panic("a list is longer than a key")
    for edit lot in lots {
      lot = if lot == first { Lot.max_value() } else { lot }
    }

    product = Product.wrap(first)
    key = scrambled((u64(key) << 32) | product)
    chance *= share_of(product, draft)
    if chance < key_chance { break }
  }

  key
}

fn scrambled(number: u64) -> u32 {
  once = (number +% 1) *% 0x9e37_79b9_7f4a_7c15
  u32(((once ^ (once >> 32)) *% 0xd6e8_feb8_6659_fd93) >> 32)
}

// Returns the share of all the baskets that hold a product.
fn share_of(product: Product, draft: Draft) -> F64 {
  F64(draft.holders.counts[product]) / F64(draft.records.count())
}

// Returns the numbers that have each key, if there are at least `least` of them.
fn with_same_key(take keyed: List<Keyed>, least: Int) -> List<List<u32>> {
  var groups = List<List<u32>>()
  parallel.sort_by_int(edit keyed, entry => entry.key)
  for run in keyed.chunks_by(entry => entry.key) {
    if run.size >= least { groups.push(run.map(entry => entry.number)) }
  }

  groups
}

// A bit for each basket in a sample of a regular's.
type Bits = [u64; sample_words]

const sample_words = 4

inline fn count_of(bits: Bits) -> Int { bits.sum(word => word.count_ones()) }

inline fn in_both(take bits: Bits, others: Bits) -> Bits {
  for k in 0..sample_words { bits[k] &= others[k] }
  bits
}

data Item { product: Product, held: Bits }

// `items` has the products that are in most of a regular's baskets, with the rarest last.
data Habit { items: List<Item>, basket_count: Size, sample_size: Size }

fn Habit.of(baskets: [Basket], draft: Draft) -> Habit {
  sample_size = min(baskets.size, 64 * sample_words)
  var seen = Map<Product, Bits>()
  for i in 0..sample_size {
    draft.records.each_product(baskets[i * baskets.size / sample_size], product => {
      seen.get_or_insert(product, [0; sample_words])[i / 64] |= u64(1) << (i % 64)
    })
  }

  var items = seen.map((product, held) => Item { product, held })
  items.retain(item => 2 * count_of(item.held) > sample_size)
  items.sort_by_int(item => -draft.holders.counts[item.product])
  Habit { items, basket_count: baskets.size, sample_size }
}

// Cuts a list into bundles that don't overlap. Each starts from the rarest product that's left, so
// that it's quick to find. It then takes the one that's most often with it, for as long as that
// loses no basket, or saves more for each product. So a list that never varies stays whole.
simd fn cut(take habit: Habit, draft: Draft, total_usage: Int) -> List<Cut> {
  Habit { items: listed, basket_count, sample_size } = take habit
  var items = listed, cuts = List<Cut>()
  item_bits =
    items.sum(item => code_bits(draft.ledger.usage(item.product), total_usage)) / F64(items.size)
  while items.pop() is some(rarest) {
    var members: List<Product> = [rarest.product], held = rarest.held
    var together = 0, gain = -F64.infinity()
    while items.find_max_by(item => count_of(in_both(held, item.held))) is some(next) {
      (size, fewer) = (members.size + 1, in_both(held, items[next].held))
      usage = count_of(fewer) * basket_count / sample_size
      if usage == 0 { break }
      saving = F64(usage) * (F64(size) * item_bits - code_bits(usage, total_usage))
        - F64(code_table.bundle_bits(size, draft.bundles.product_count))
      if fewer != held and saving / F64(size) <= gain / F64(members.size) { break }
      members.push(items.remove(next).product)
      (held, together, gain) = (fewer, usage, saving)
    }

    // What many others buy too is slow to try, and is left for the pairs to find.
    var by_chance = F64(draft.records.count() - basket_count)
    for product in members { by_chance *= share_of(product, draft) }
    if gain > 0.0 and F64(together) > least_lift * by_chance {
      members.sort()
      cuts.push(Cut { products: members, together, gain })
    }
  }

  cuts
}

// Returns the ideal length of a code.
fn code_bits(usage: Int, total_usage: Int) -> F64 { (F64(total_usage) / F64(usage)).log2() }
