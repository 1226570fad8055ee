// Compares baskets that were read back with the ones that were given. The two may be cut into
// batches at different places, and may number their products differently.
import ./baskets { Baskets }
import ./batch { Batch, quantity_at }

// From its basket `first` on, `all` has the baskets of `read`, whose products have these names.
pub spec fn has_run(all: Baskets, first: Int, read: Batch, names: [Text]) -> Bool {
  every number in 0..all.batches.size { has_share(all, number, first, read, names) }
}

// The same, for the baskets that are in one batch of `all`.
spec fn has_share(all: Baskets, number: Int, first: Int, read: Batch, names: [Text]) -> Bool {
  0 <= number < all.batches.size and every basket in 0..read.starts.size - 1 {
    place = first + basket - all.firsts[number]
    if 0 <= place < all.batches[number].count {
      is_same_basket(read, basket, names, all.batches[number].contents, place, all.names)
    }
  }
}

// The two baskets have the same names with the same quantities, in the same order.
pub spec fn is_same_basket(
  one: Batch,
  basket: Int,
  names: [Text],
  other: Batch,
  place: Int,
  other_names: [Text],
) -> Bool {
  0 <= basket < one.starts.size - 1
    and 0 <= place < other.starts.size - 1
    and one.starts[basket + 1] - one.starts[basket] == other.starts[place + 1] - other.starts[place]
    and every at in one.starts[basket]..one.starts[basket + 1] {
      is_same_item(
        one,
        at,
        names,
        other,
        at - one.starts[basket] + other.starts[place],
        other_names,
      )
    }
}

spec fn is_same_item(
  one: Batch,
  at: Int,
  names: [Text],
  other: Batch,
  other_at: Int,
  other_names: [Text],
) -> Bool {
  one.products.get(at) is some(product)
    and other.products.get(other_at) is some(other_product)
    and product < names.size
    and other_product < other_names.size
    and names[product] == other_names[other_product]
    and quantity_at(one.multiples, at) == quantity_at(other.multiples, other_at)
}

pub spec fn are_positions_or_missing(positions: [Int], names: [Text], wanted: [Text]) -> Bool {
  positions.size == wanted.size
    and every i, position in positions { position == -1 or names.get(position) == wanted[i] }
}

// Returns where each of `wanted` is in `names`, or else -1. Both are sorted.
pub fn positions_among(names: [Text], wanted: [Text]) -> List<Int> {
  claim are_positions_or_missing(result, names, wanted)

  var positions = List<Int>(), next: Size = 0
  for name in wanted {
    while next < names.size and names[next] < name { next += 1 }
    positions.push(if next < names.size and names[next] == name { next } else { -1 })
  }

  positions
}

// `ours` has where each of `names` is among those of `all`.
pub fn is_run_of(all: Baskets, first: Size, read: Batch, names: [Text], ours: [Int]) -> Bool {
  proved require read.is_standard() and are_positions_or_missing(ours, all.names, names)
  claim if result { has_run(all, first, read, names) }

  end = first + read.count()
  quantities = read.quantities()
  lowest = all.firsts.partition_point(start => start <= first) - 1
  for number in lowest..all.batch_count() {
    // The batches before `lowest` have none of these baskets.
    invariant every earlier in 0..number { has_share(all, earlier, first, read, names) }

    offset = all.firsts[number]
    if offset >= end { break }

    given = all.batch(number)
    (from, to) = (max(first, offset), min(end, all.firsts[number + 1]))
    starts = read.starts[from - first..to - first + 1]
    given_starts = given.starts[from - offset..to - offset + 1]
    shift = given_starts[0] - starts[0]
    if not every i, start in starts { given_starts[i] == start + shift } { return false }

    (start, stop) = (starts[0], starts[starts.size - 1])
    given_products = given.products[start + shift..stop + shift]
    given_quantities = given.quantities()
    if quantities[start..stop] != given_quantities[start + shift..stop + shift] { return false }
    if not every i, product in read.products[start..stop] { ours[product] == given_products[i] } {
      return false
    }

    prove every at in start..stop { is_same_item(read, at, names, given, at + shift, all.names) }
    prove every basket in from - first..to - first + 1 {
      given.starts[basket + first - offset] == read.starts[basket] + shift
    }
  }

  true
}
