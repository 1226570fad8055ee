// A list of shopping baskets, kept in compact batches so that millions of them take little memory.
import parallel
import ./batch { Batch, Multiple, Product }
import ./column { Column }

// A batch at rest. `gaps` has how many items come between each multiple and the one before.
pub type Stored {
  pub readonly count: Size,
  item_count: Size,
  sizes: Column,
  products: Column,
  gaps: Column,
  quantities: Column,
}

pub fn Stored.of(batch: Batch) -> Stored {
  var next = 0
  gaps = batch.multiples.map(multiple => u32(multiple.at - replace(edit next, multiple.at + 1)))
  Stored {
    count: batch.count(),
    item_count: batch.products.size,
    sizes: Column.of(
      List.filled_by(batch.count(), i => u32(batch.starts[i + 1] - batch.starts[i]))
    ),
    products: Column.of(batch.products),
    gaps: Column.of(gaps),
    quantities: Column.of(batch.multiples.map(multiple => u32(multiple.quantity))),
  }
}

fn Stored.starts(self) -> List<Int> {
  var starts = List.filled(@count + 1, 0), end = 0
  for i, size in @sizes.numbers() {
    end += size
    starts[i + 1] = end
  }

  starts
}

fn Stored.without_quantities(self) -> Batch {
  Batch { starts: @starts(), products: @products.numbers() }
}

fn Stored.multiples(self) -> List<Multiple> {
  (gaps, quantities) = (@gaps.numbers(), @quantities.numbers())
  var at = -1
  List.filled_by(gaps.size, i => {
    at += Int(gaps[i]) + 1
    Multiple { at, quantity: quantities[i] }
  })
}

fn Stored.batch(self) -> Batch { Batch { ..@without_quantities(), multiples: @multiples() } }

// The baskets are in the standard order: `names` is sorted and each basket is sorted by product,
// with no repeats in either.
pub type Baskets {
  pub readonly names: List<Text>,
  batches: List<Stored>,
  // How many baskets and items come before each batch, and then how many there are in all.
  firsts: List<Int>,
  item_firsts: List<Int>,
}

// Puts baskets into the standard order. `names` may be in any order, and `position` says where in
// it one of a batch's products is.
pub inline fn Baskets.of(
  take names: List<Text>,
  take batches: List<Stored>,
  position: pure fn(Int, Product) -> Product,
) -> Baskets {
  sorted = names.sorted()
  positions = positions_in(sorted, names)
  batches.parallel_each((number, edit stored) => {
    var batch = stored.batch()
    for edit product in batch.products { product = positions[position(number, product)] }
    batch.sort()
    stored = Stored.of(batch)
  })

  var firsts: List<Int> = [0], item_firsts: List<Int> = [0]
  for i, stored in batches {
    firsts.push(firsts[i] + stored.count)
    item_firsts.push(item_firsts[i] + stored.item_count)
  }

  Baskets { names: sorted, batches, firsts, item_firsts }
}

// Returns no baskets, with the same names.
pub fn Baskets.emptied(self) -> Baskets {
  Baskets { names: @names, batches: [], firsts: [0], item_firsts: [0] }
}

pub fn Baskets.count(self) -> Size { @firsts[@batches.size] }

pub fn Baskets.item_count(self) -> Size { @item_firsts[@batches.size] }

pub fn Baskets.batch_count(self) -> Size { @batches.size }

// Returns how many baskets come before a batch.
pub fn Baskets.first_of(self, batch: Int) -> Int { @firsts[batch] }

pub fn Baskets.items_before(self, batch: Int) -> Int { @item_firsts[batch] }

pub fn Baskets.batch(self, number: Int) -> Batch { @batches[number].batch() }

// These are quicker, if only a part of a batch is needed.
pub fn Baskets.without_quantities(self, batch: Int) -> Batch {
  @batches[batch].without_quantities()
}

pub fn Baskets.sizes(self, batch: Int) -> List<u32> { @batches[batch].sizes.numbers() }

pub fn Baskets.multiples(self, batch: Int) -> List<Multiple> { @batches[batch].multiples() }

// Returns how many baskets hold each product.
pub fn Baskets.product_counts(self) -> List<Int> {
  parallel.fold(
    @batches.size,
    8,
    List.filled(@names.size, 0),
    (edit counts, number) => {
      for product in @batches[number].products.numbers() { counts[product] += 1 }
    },
    (edit counts, take later) => {
      for product, count in later { counts[product] += count }
    },
  )
}

// Calls `visit` with the position of each of these baskets, which are in order, and its products.
pub inline fn Baskets.each_of(self, wanted: [u32], visit: fn(Int, [Product])) {
  var next = 0, products = List<Product>()
  while next < wanted.size {
    number = @firsts.partition_point(first => first <= wanted[next]) - 1
    starts = @batches[number].starts()
    while wanted.get(next) is some(basket) and basket < @firsts[number + 1] {
      at = basket - @firsts[number]
      @batches[number].products.copy_to(starts[at], starts[at + 1], edit products)
      visit(next, products)
      next += 1
    }
  }
}

// Returns where each of `wanted` is in the sorted list `names`.
pub fn positions_in(names: [Text], wanted: [Text]) -> List<Product> {
  if names.size == wanted.size and names == wanted {
    return List.filled_by(names.size, i => Product(i))
  }

  parallel.map(wanted, name => {
    position = names.partition_point(other => other < name)
    if names[position] != name { panic("the list holds every name that's looked up") }
    Product(position)
  })
}
