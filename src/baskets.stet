// A list of shopping baskets, kept in compact batches so that millions of them take little memory.
import parallel
import ./batch { Batch, Multiple, Product, is_same_shopping }
import ./column { Column }
import ./till_numbers { Numbers }

// A batch at rest. `gaps` has how many items come between each multiple and the one before.
pub type Stored {
  pub readonly count: Size,
  item_count: Size,
  sizes: Column,
  products: Column,
  gaps: Column,
  quantities: Column,
  pub readonly contents: ProofOnly<Batch>,
}
  // The columns spell out the batch that was stored.
  claim @count == @contents.starts.size - 1 and are_sizes(@sizes.items(), @contents.starts)
  claim @products.items() == @contents.products and @item_count == @contents.products.size
  claim are_gaps(@gaps.items(), @quantities.items(), @contents.multiples)

spec fn are_sizes(sizes: [u32], starts: [Int]) -> Bool {
  starts.size == sizes.size + 1
    and starts[0] == 0
    and every i, size in sizes { starts[i + 1] == starts[i] + size }
}

spec fn are_gaps(gaps: [u32], quantities: [u32], multiples: [Multiple]) -> Bool {
  gaps.size == quantities.size == multiples.size and every i, multiple in multiples {
    multiple.at == first_free(multiples, i) + gaps[i] and multiple.quantity == quantities[i]
  }
}

// The position after those of the first `count` multiples.
spec fn first_free(multiples: [Multiple], count: Int) -> Int {
  if 0 < count <= multiples.size { multiples[count - 1].at + 1 } else { 0 }
}

pub fn Stored.of(batch: Batch) -> Stored {
  require batch.starts.first() == 0
  claim result.contents == batch

  multiples = batch.multiples[..]
  gaps = List.filled_by(multiples.size, i => {
    u32(multiples[i].at - if i == 0 { 0 } else { multiples[i - 1].at + 1 })
  })

  Stored {
    count: batch.count(),
    item_count: batch.products.size,
    sizes: Column.of(
      List.filled_by(batch.count(), i => u32(batch.starts[i + 1] - batch.starts[i]))
    ),
    products: Column.of(batch.products),
    gaps: Column.of(gaps),
    quantities: Column.of(batch.multiples.map(multiple => u32(multiple.quantity))),
    contents: proof_only(batch),
  }
}

fn Stored.starts(self) -> List<Int> {
  claim result == @contents.starts

  var starts = List.filled(@count + 1, 0), end = 0
  for i, size in @sizes.numbers() {
    invariant end == @contents.starts[i] and every k in 0..=i { starts[k] == @contents.starts[k] }

    end += size
    starts[i + 1] = end
  }

  starts
}

fn Stored.without_quantities(self) -> Batch {
  Batch { starts: @starts(), products: @products.numbers() }
}

fn Stored.multiples(self) -> List<Multiple> {
  claim result == @contents.multiples

  (gaps, quantities) = (@gaps.numbers(), @quantities.numbers())
  var multiples = List.filled(gaps.size, Multiple { at: 0, quantity: 1 }), at = -1
  for i, gap in gaps {
    invariant at == first_free(@contents.multiples, i) - 1

    at += Int(gap) + 1
    multiples[i] = Multiple { at, quantity: quantities[i] }
  }

  multiples
}

pub fn Stored.batch(self) -> Batch {
  claim result == @contents

  Batch { ..@without_quantities(), multiples: @multiples() }
}

// In a batch, the products from `known` up stand for those in `others`.
pub data Numbering { known: Size, others: List<Product> = [] }

pub inline fn Numbering.position(self, product: Product) -> Product {
  if product < @known { product } else { @others[product - @known] }
}

// The name that a batch's product stands for.
pub spec fn Numbering.name_of(self, product: Product, names: [Text]) -> [u8]? {
  position = if product < @known { product } else { try @others.get(product - @known) }
  if position < names.size { names[position].bytes } else { none }
}

// The name of each of a batch's items.
pub spec fn Numbering.labels(self, batch: Batch, names: [Text]) -> [[u8]?] {
  batch.products.map(product => @name_of(product, names))
}

pub type Baskets {
  pub readonly names: List<Text>,
  pub readonly batches: List<Stored>,
  // How many baskets and items come before each batch, and then how many there are in all.
  pub readonly firsts: List<Int>,
  item_firsts: List<Int>,
  pub readonly numbers: List<Numbers>? = none,  // Each basket's, if they came from a till export.
}
  // The baskets are in the standard order: the names are sorted, each basket is sorted by product,
  // and there are no repeats in either.
  claim batch.are_in_order(@names)
  claim every stored in @batches {
    stored.contents.is_standard() and stored.contents.is_within(@names.size)
  }
  claim @firsts.size == @batches.size + 1 and @firsts[0] == 0
  claim every i, stored in @batches { @firsts[i + 1] == @firsts[i] + stored.count }
  claim batch.never_falls(@firsts)

// Puts baskets into the standard order. `names` may be in any order, and a batch's numbering says
// where in it that batch's products are.
pub fn Baskets.of(names: [Text], take batches: List<Stored>, numberings: [Numbering]) -> Baskets {
  require numberings.size == batches.size

  // Every basket has as many of each name as it had.
  claim result.batches.size == old batches.size
  claim every number, stored in result.batches {
    given = (old batches)[number].contents
    is_same_shopping(
      given,
      numberings[number].labels(given, names),
      stored.contents,
      stored.contents.labels(result.names),
    )
  }

  var sorted = names.sorted()
  sorted.dedup()
  positions = positions_in(sorted, names)
  batches.parallel_each((number, edit stored) => {
    invariant batches.size == old batches.size
    invariant every i in number..batches.size { identical(batches[i], (old batches)[i]) }
    invariant every i in 0..number {
      given = (old batches)[i].contents
      made = batches[i].contents
      made.is_standard()
        and made.is_within(sorted.size)
        and is_same_shopping(given, numberings[i].labels(given, names), made, made.labels(sorted))
    }

    stored = stored.standardized(numberings[number], positions, names, sorted)
  })

  var firsts: List<Int> = [0], item_firsts: List<Int> = [0]
  for i, stored in batches {
    invariant firsts.size == i + 1 and firsts[0] == 0 and batch.never_falls(firsts)
    invariant every k in 0..i { firsts[k + 1] == firsts[k] + batches[k].count }

    firsts.push(firsts[i] + stored.count)
    item_firsts.push(item_firsts[i] + stored.item_count)
  }

  Baskets { names: sorted, batches, firsts, item_firsts }
}

// `positions` has where each of `names` is in `sorted`.
fn Stored.standardized(
  self,
  numbering: Numbering,
  positions: [Product],
  names: [Text],
  sorted: [Text],
) -> Stored {
  proved require batch.are_in_order(sorted) and are_positions(positions, sorted, names)
  claim result.contents.is_standard() and result.contents.is_within(sorted.size)
  claim is_same_shopping(
    @contents,
    numbering.labels(@contents, names),
    result.contents,
    result.contents.labels(sorted),
  )

  var renumbered = @batch()
  for i, edit product in renumbered.products {
    invariant every k in 0..i {
      renumbered.products[k] < sorted.size
        and numbering.name_of(@contents.products[k], names) == sorted[renumbered.products[k]].bytes
    }

    product = positions[numbering.position(product)]
  }

  prove renumbered.labels(sorted) == numbering.labels(@contents, names)
  spec unsorted = renumbered
  renumbered.sort()
  proof batch.same_amounts_by_name(unsorted, renumbered, sorted)
  Stored.of(renumbered)
}

pub spec fn are_positions(positions: [Product], names: [Text], wanted: [Text]) -> Bool {
  positions.size == wanted.size
    and every i, position in positions { position < names.size and names[position] == wanted[i] }
}

pub fn Baskets.set_numbers(edit self, take numbers: List<Numbers>) {
  require numbers.size == @count()

  @numbers = numbers
}

// Returns no baskets and no numbers, with the same names.
pub fn Baskets.emptied(self) -> Baskets {
  Baskets { names: @names, batches: [], firsts: [0], item_firsts: [0] }
}

pub fn Baskets.count(self) -> Size { @firsts[@batches.size] }

pub fn Baskets.item_count(self) -> Size { @item_firsts[@batches.size] }

pub fn Baskets.batch_count(self) -> Size { @batches.size }

// Returns how many baskets come before a batch.
pub fn Baskets.first_of(self, batch: Int) -> Int { @firsts[batch] }

pub fn Baskets.items_before(self, batch: Int) -> Int { @item_firsts[batch] }

pub fn Baskets.batch(self, number: Int) -> Batch {
  claim result == @batches[number].contents and result.is_standard()

  @batches[number].batch()
}

// These are quicker, if only a part of a batch is needed.
pub fn Baskets.without_quantities(self, batch: Int) -> Batch {
  claim result.is_standard()

  @batches[batch].without_quantities()
}

pub fn Baskets.sizes(self, batch: Int) -> List<u32> { @batches[batch].sizes.numbers() }

pub fn Baskets.multiples(self, batch: Int) -> List<Multiple> { @batches[batch].multiples() }

// Returns how many baskets hold each product.
pub fn Baskets.product_counts(self) -> List<Int> {
  parallel.fold(
    @batches.size,
    8,
    List.filled(@names.size, 0),
    (edit counts, number) => {
      for product in @batches[number].products.numbers() { counts[product] += 1 }
    },
    (edit counts, take later) => {
      for product, count in later { counts[product] += count }
    },
  )
}

// Calls `visit` with the position of each of these baskets, which are in order, and its products.
pub inline fn Baskets.each_of(self, wanted: [u32], visit: fn(Int, [Product])) {
  var next = 0, products = List<Product>()
  while next < wanted.size {
    number = @firsts.partition_point(first => first <= wanted[next]) - 1
    starts = @batches[number].starts()
    while wanted.get(next) is some(basket) and basket < @firsts[number + 1] {
      at = basket - @firsts[number]
      @batches[number].products.copy_to(starts[at], starts[at + 1], edit products)
      visit(next, products)
      next += 1
    }
  }
}

// Returns where each of `wanted` is in `names`.
pub fn positions_in(names: [Text], wanted: [Text]) -> List<Product> {
  proved require batch.are_in_order(names) and every name in wanted { names.has(name) }
  claim are_positions(result, names, wanted)

  if names.size == wanted.size and names == wanted {
    return List.filled_by(names.size, i => Product(i))
  }

  parallel.map(wanted, name => position_in(names, name))
}

fn position_in(names: [Text], name: Str) -> Product {
  claim if batch.are_in_order(names) and names.has(name) { names.get(result) == name }

  Product(names.partition_point(other => other < name))
}
