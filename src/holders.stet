// Finds the baskets that hold a set of products, by intersecting a bitset for each product.
import ./baskets { Baskets }
import ./batch { Product }

// A position in Baskets.
pub type Basket = u32

// A rare product's bitset would be nearly all zeros, so just the positions of its ones are kept.
// That limits the memory to 32 bytes for each item, however many products there are.
type Bitset = dense(List<u64>) | sparse(List<Basket>)

// A product is rare if it's in fewer than one basket in this many.
const default_rarity = 256

pub type Holders { counts: List<Int>, sets: List<Bitset> }

pub fn Holders.of(all: Baskets, rarity: Size = default_rarity) -> Holders {
  var counts = List.filled(all.names.size, 0)
  for item in all.items { counts[item.product] += 1 }

  var sets: List<Bitset> = counts.map(count => if count * rarity < all.count() {
    Bitset.sparse([])
  } else {
    Bitset.dense(List.filled(all.count().ceil_div(64), u64(0)))
  })

  for basket in 0..all.count() {
    for item in all.at(basket) {
      match edit sets[item.product] {
        :dense(words) => words[basket / 64] |= u64(1) << (basket % 64)
        :sparse(ones) => ones.push(Basket(basket))
      }
    }
  }

  Holders { counts, sets }
}

// Returns the baskets that hold all of these products, in order.
pub fn Holders.of_all(self, products: [Product]) -> List<Basket> {
  require products.size > 0

  rarest_first = products.sorted_by(product => @counts[product])
  match @sets[rarest_first[0]] {
    :dense(first) => {
      var words = copy first
      for product in rarest_first[1..] {
        :dense(others) = @sets[product] else panic("a commoner product's bitset is dense too")
        intersect_words(edit words, others)
      }

      ones_in(words)
    }
    :sparse(first) => {
      var ones = copy first
      for product in rarest_first[1..] {
        match @sets[product] {
          :dense(words) => keep_set_bits(edit ones, words)
          :sparse(others) => keep_common(edit ones, others)
        }
      }

      ones
    }
  }
}

simd fn intersect_words(edit words: [u64], others: [u64]) {
  require words.size == others.size

  for i in 0..words.size { words[i] &= others[i] }
}

fn ones_in(words: [u64]) -> List<Basket> {
  var ones = List<Basket>()
  for i, word in words {
    var left = word
    while left != 0 {
      ones.push(Basket(64 * i + left.trailing_zeros()))
      left &= left - 1
    }
  }

  ones
}

// This and keep_common store every candidate and count the ones to keep, to avoid a branch that
// couldn't be predicted.
fn keep_set_bits(edit ones: List<Basket>, words: [u64]) {
  var kept = 0
  for i in 0..ones.size {
    basket = ones[i]
    ones[kept] = basket
    kept += Int((words[basket / 64] >> (basket % 64)) & 1)
  }

  ones.truncate(kept)
}

fn keep_common(edit ones: List<Basket>, others: [Basket]) {
  var kept = 0, i = 0, j = 0
  while i < ones.size and j < others.size {
    (ours, theirs) = (ones[i], others[j])
    ones[kept] = ours
    kept += Int(ours == theirs)
    i += Int(ours <= theirs)
    j += Int(ours >= theirs)
  }

  ones.truncate(kept)
}
