// Finds the baskets that hold a set of products, by intersecting a bitset for each product.
import masks
import parallel
import cpu/simd512
import ./batch { Product }
import ./bundles { holds }
import ./records { Basket, Records }

// A rare product's bitset would be nearly all zeros, so just the distances between its ones are
// kept. The first is from basket -1, and a step of 0 goes on by `longest_step` without a one.
type Bitset = dense(List<u64>) | sparse(Steps)
data Steps { steps: List<u16>, reached: Int = -1 }

const longest_step = 0xffff

// A product is rare if it's in fewer than one basket in this many.
const default_rarity = 64

// `counts` has how many baskets hold each product.
pub type Holders { pub readonly counts: List<Int>, sets: List<Bitset> }

// For some baskets from `first`, the ones that hold each product, counting from there.
data Shard { first: Int, starts: List<Int>, holders: List<u16> }

const shard_size = 1 << 16
const shards_per_round = 8

// The records can't have any bundles yet.
pub fn Holders.of(all: Records, take counts: List<Int>, rarity: Size = default_rarity) -> Holders {
  shard_count = all.limit().ceil_div(shard_size)
  var sets = counts.map(count => {
    if count * rarity >= all.limit() {
      return Bitset.dense(List.filled(all.limit().ceil_div(64), u64(0)))
    }

    var steps = List<u16>()
    steps.reserve_exact(count + min(count, shard_count))
    Bitset.sparse(Steps { steps })
  })

  for first in 0..shard_count by shards_per_round {
    shards = parallel.filled_by(min(shards_per_round, shard_count - first), i => {
      Shard.of(all, counts.size, (first + i) * shard_size)
    })

    sets.parallel_chunks(64, (from, edit some_sets) => {
      for i in 0..some_sets.size {
        for shard in shards { some_sets[i].add(shard.first, shard.at(from + i)) }
      }
    })
  }

  Holders { counts, sets }
}

fn Shard.of(all: Records, product_count: Size, first: Int) -> Shard {
  end = min(first + shard_size, all.limit())
  var starts = List.filled(product_count + 2, 0)
  for basket in first..end {
    all.each_product(Basket(basket), product => { starts[product + 2] += 1 })
  }

  // Each product's start is one place late, until its baskets have been added.
  for i in 1..starts.size { starts[i] += starts[i - 1] }
  var holders = List.filled(starts[starts.size - 1], u16(0))
  for basket in first..end {
    holder = u16(basket - first)
    all.each_product(Basket(basket), product => {
      edit next = starts[product + 1]
      holders[next] = holder
      next += 1
    })
  }

  Shard { first, starts, holders }
}

inline fn Shard.at(self, product: Int) -> [u16] { @holders[@starts[product]..@starts[product + 1]] }

inline fn Bitset.add(edit self, first: Int, holders: [u16]) {
  match edit self {
    :dense(words) => for holder in holders { set_bit(edit words, first + holder) }
    :sparse(sparse) => {
      var reached = sparse.reached - first
      for holder in holders {
        while holder - reached > longest_step {
          sparse.steps.push(0)
          reached += longest_step
        }

        sparse.steps.push(u16(holder - replace(edit reached, holder)))
      }

      sparse.reached = first + reached
    }
  }
}

// Returns the baskets that hold all of these products, in order.
pub fn Holders.of_all(self, products: [Product]) -> List<Basket> {
  require products.size > 0

  rarest_first = products.sorted_by(product => @counts[product])
  match @sets[rarest_first[0]] {
    :dense(first) => {
      var words = copy first
      for product in rarest_first[1..] {
        :dense(others) = @sets[product] else panic("a commoner product's bitset is dense too")
        intersect_words(edit words, others)
      }

      ones_in(words)
    }
    :sparse(first) => { @of_all_among(rarest_first[1..], ones_after(first.steps)) }
  }
}

// Checking one basket's record takes about as long as passing this many steps.
const steps_per_basket = 64

// Returns the baskets that hold all of these products, in order, and maybe a few that hold only
// some. It leaves out a sparse bitset that would take longer to pass than they would to check.
pub fn Holders.candidates(self, products: [Product]) -> List<Basket> {
  require products.size > 0

  rarest_first = products.sorted_by(product => @counts[product])
  if @sets[rarest_first[0]] is :dense(_) { return @of_all(products) }
  var ones = @of_all(rarest_first[..1])
  for product in rarest_first[1..] {
    if @sets[product] is :dense(_) or @counts[product] <= steps_per_basket * ones.size {
      ones = @of_all_among([product], ones)
    }
  }

  ones
}

// Returns those of some baskets, which are in order, that hold all of these products.
fn Holders.of_all_among(self, products: [Product], take ones: List<Basket>) -> List<Basket> {
  for product in products {
    if ones.is_empty() { break }
    match @sets[product] {
      :dense(words) => keep_set_bits(edit ones, words)
      :sparse(others) => ones = in_common(ones, ones_after(others.steps))
    }
  }

  ones.shrink_to_fit()
  ones
}

inline fn set_bit(edit words: [u64], at: Int) { words[at >> 6] |= u64(1) << (at & 63) }

simd fn intersect_words(edit words: [u64], others: [u64]) {
  require words.size == others.size

  for i in 0..words.size { words[i] &= others[i] }
}

fn ones_in(words: [u64]) -> List<Basket> {
  var ones = List<Basket>()
  for i, word in words {
    var left = word
    while left != 0 {
      ones.push(Basket(64 * i + left.trailing_zeros()))
      left &= left - 1
    }
  }

  ones
}

const lanes = 16
const few = 8

// How far ahead the steps are fetched.
const steps_ahead = 1024

// Adds up a row of steps at a time, unless it has a 0.
simd fn ones_after(steps: [u16]) -> List<Basket> {
  simd512.enable()
  var ones = List.filled(steps.size, Basket(0)), kept: Size = 0, at: Size = 0, reached = -1
  for early in 0..min(steps.size, steps_ahead) by 2 * lanes { steps.prefetch(early) }
  while at < steps.size {
    steps.prefetch(at + steps_ahead)
    if at + lanes <= steps.size and masks.bitmask_x16(k => steps[at + k] == 0) == 0 {
      var sums = [u32(0); lanes]
      for k in 0..lanes { sums[k] = steps[at + k] }
      sums = add_earlier(add_earlier(add_earlier(add_earlier(sums, 1), 2), 4), 8)

      // `reached` starts at -1, but each sum is a basket's number.
      edit row = ones[kept..kept + lanes]
      for k in 0..lanes { row[k] = Basket.wrap(reached) +% sums[k] }
      reached += sums[lanes - 1]
      kept += lanes
    } else {
      for step in steps[at..min(at + lanes, steps.size)] {
        reached += if step == 0 { longest_step } else { step }
        ones[kept] = Basket(reached)
        kept += Int(step > 0)
      }
    }

    at += lanes
  }

  ones.truncate(kept)
  ones
}

// Adds to each lane the one that's `distance` before it. A row of steps is far too small to wrap.
inline fn add_earlier(sums: [u32; lanes], distance: Size) -> [u32; lanes] {
  var next = [u32(0); lanes]
  for k in 0..lanes {
    next[k] = sums[k] +% if k >= distance { sums[(k - distance) & (lanes - 1)] } else { 0 }
  }

  next
}

// It stores every candidate and counts the ones to keep, to avoid a branch that couldn't be
// predicted.
fn keep_set_bits(edit ones: List<Basket>, words: [u64]) {
  var kept = 0
  for i in 0..ones.size {
    basket = ones[i]
    ones[kept] = basket
    kept += Int((words[basket / 64] >> (basket % 64)) & 1)
  }

  ones.truncate(kept)
}

// Compares a few of `ours`, which should be the shorter list, with a row of `theirs` at a time.
simd fn in_common(ours: [Basket], theirs: [Basket]) -> List<Basket> {
  simd512.enable()
  var common = List<Basket>(), i: Size = 0, j: Size = 0
  while i + few <= ours.size and j + lanes <= theirs.size {
    (some_of_ours, row) = (ours[i..i + few], theirs[j..j + lanes])
    var found = u16(0)
    for basket in some_of_ours { found |= masks.bitmask_x16(k => row[k] == basket) }
    while found != 0 {
      common.push(row[found.trailing_zeros()])
      found &= found - 1
    }

    i += few * Int(some_of_ours[few - 1] <= row[lanes - 1])
    j += lanes * Int(some_of_ours[few - 1] >= row[lanes - 1])
  }

  (short, long) = if i + few > ours.size {
    (ours[i..], theirs[j..])
  } else {
    (theirs[j..], ours[i..])
  }

  for basket in short {
    if holds(long, basket) { common.push(basket) }
  }

  common
}
