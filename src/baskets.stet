// A list of shopping baskets, kept in flat lists so that millions of them stay compact.
import parallel
import ./batch { Batch, Multiple, Product, Quantity }

pub data Item { product: Product, quantity: Quantity = 1 }

// In the standard order, `names` is sorted and each basket's items are sorted by product, with no
// repeats in either. Every function that returns Baskets leaves them in that order.
pub data Baskets {
  names: List<Text> = [],
  // Where each basket starts in `items`, and then where the last one ends.
  starts: List<Int> = [0],
  items: List<Item> = [],
}

// How many baskets a thread takes at a time.
const batch_size = 4096

pub fn Baskets.count(self) -> Int { @starts.size - 1 }

pub inline fn Baskets.at(self, basket: Int) -> [Item] {
  @items[@starts[basket]..@starts[basket + 1]]
}

pub fn Baskets.batch_count(self) -> Size { @count().ceil_div(batch_size) }

// Returns how many baskets come before a batch.
pub fn Baskets.first_of(self, batch: Int) -> Int { min(batch * batch_size, @count()) }

pub fn Baskets.batch(self, number: Int) -> Batch {
  var batch = Batch {}
  for basket in @first_of(number)..@first_of(number + 1) {
    for item in @at(basket) { batch.add_item(item.product, item.quantity) }
    batch.end_basket()
  }

  batch
}

pub fn Baskets.items_before(self, batch: Int) -> Int { @starts[@first_of(batch)] }

pub fn Baskets.multiples(self, batch: Int) -> List<Multiple> { @batch(batch).multiples }

// Gives each product its position in `names`, which has to be sorted and hold all the present
// names. That puts baskets whose products were numbered in any order into the standard one.
pub fn Baskets.renumber(edit self, take names: List<Text>) {
  positions = positions_in(names, @names)
  @names = names
  edit_each(@starts, edit @items, (_, edit basket) => {
    for edit item in basket { item.product = positions[item.product] }
    sort_items(edit basket)
  })
}

// Returns where each of `wanted` is in the sorted list `names`.
pub fn positions_in(names: [Text], wanted: [Text]) -> List<Product> {
  wanted.map(name => {
    position = names.partition_point(other => other < name)
    if names[position] != name { panic("the list holds every name that's looked up") }
    Product(position)
  })
}

pub fn sort_items(edit basket: [Item]) { basket.sort_with((a, b) => a.product < b.product) }

// Calls `change` on all cores with each basket's number and its part of `items`.
pub inline fn edit_each<T: Any + Owned, E>(
  starts: [Int],
  edit items: [T],
  change: pure fn(Int, edit [T]) fails E,
) {
  count = starts.size - 1
  bounds = List.filled_by(count.ceil_div(batch_size) + 1, i => starts[min(i * batch_size, count)])
  parallel.parts(edit items, bounds, (batch, edit part) => {
    offset = bounds[batch]
    for basket in batch * batch_size..min((batch + 1) * batch_size, count) {
      change(basket, edit part[starts[basket] - offset..starts[basket + 1] - offset])
    }
  })
}
