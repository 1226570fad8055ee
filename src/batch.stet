// Some baskets that follow one another, laid out for a thread to work on.
import masks

// A position in a list of product names.
pub type Product = u32
pub type Quantity = u32 where it >= 1

// An item whose quantity isn't 1, and where it is in its batch.
pub data Multiple { at: Int, quantity: Quantity }

pub data Batch {
  // Where each basket starts in `products`, and then where the last one ends.
  starts: List<Int> = [0],
  products: List<Product> = [],
  multiples: List<Multiple> = [],  // In order.
}

pub fn Batch.count(self) -> Size { @starts.size - 1 }

pub inline fn Batch.at(self, basket: Int) -> [Product] {
  @products[@starts[basket]..@starts[basket + 1]]
}

pub inline fn Batch.add_item(edit self, product: Product, quantity: Quantity) {
  if quantity > 1 { @multiples.push(Multiple { at: @products.size, quantity }) }
  @products.push(product)
}

pub inline fn Batch.end_basket(edit self) { @starts.push(@products.size) }

// Returns the quantity of every item.
pub fn Batch.quantities(self) -> List<u32> {
  var quantities = List.filled(@products.size, u32(1))
  for multiple in @multiples { quantities[multiple.at] = multiple.quantity }
  quantities
}

// Sorts each basket by product. A product that's listed twice has its quantities added, as when a
// till scans it twice, and the caller has to have checked that the sum fits.
pub fn Batch.sort(edit self) {
  places = sorted_places(@starts, edit @products)
  var products = List.filled(places.size, Product(0)), quantities = List.filled(places.size, u32(0))
  if @multiples.is_empty() {
    for i, place in places {
      products[place] = @products[i]
      quantities[place] += 1
    }
  } else {
    for i, quantity in @quantities() {
      products[places[i]] = @products[i]
      quantities[places[i]] += quantity
    }
  }

  @products = products
  if quantities.has(0) { @close_gaps(edit quantities) }
  @multiples = multiples_in(quantities)
}

// Drops the places that repeated products have left empty.
fn Batch.close_gaps(edit self, edit quantities: List<u32>) {
  var kept = 0, from = 0
  for basket in 1..@starts.size {
    for i in from..@starts[basket] {
      quantity = quantities[i]
      (@products[kept], quantities[kept]) = (@products[i], quantity)
      kept += Int(quantity > 0)
    }

    from = @starts[basket]
    @starts[basket] = kept
  }

  @products.truncate(kept)
  quantities.truncate(kept)
}

pub simd fn multiples_in(quantities: [u32]) -> List<Multiple> {
  var multiples = List<Multiple>(), at: Size = 0
  while at + 64 <= quantities.size {
    var found = masks.bitmask_x64(k => quantities[at + k] > 1)
    while found != 0 {
      i = at + masks.first_set_bit(found)
      multiples.push(Multiple { at: i, quantity: quantities[i] })
      found = masks.clear_first_set_bit(found)
    }

    at += 64
  }

  for i in at..quantities.size {
    if quantities[i] > 1 { multiples.push(Multiple { at: i, quantity: quantities[i] }) }
  }

  multiples
}

const lanes = 16

// A basket up to this size is sorted by comparing every pair of its products, which takes few
// branches.
const most_to_compare = 256

// Returns where each item belongs once its basket is sorted. Equal products get the same place.
// `products` is padded meanwhile, so that a whole vector can be read at any item.
simd fn sorted_places(starts: [Int], edit products: List<Product>) -> List<Int> {
  size = products.size
  products.grow_by(lanes, 0)
  var places = List.filled(size + lanes, 0)
  for basket in 1..starts.size {
    (start, end) = (starts[basket - 1], starts[basket])
    items = products[start..end]
    if items.size > most_to_compare {
      place_by_sorting(items, start, edit places[start..end])
      continue
    }

    for at in start..end by lanes {
      row = products[at..at + lanes]
      var smaller = [u32(0); lanes]
      for other in items {
        for k in 0..lanes { smaller[k] = smaller[k] +% u32(other < row[k]) }
      }

      edit found = places[at..at + lanes]
      for k in 0..lanes { found[k] = start + smaller[k] }
    }
  }

  products.truncate(size)
  places.truncate(size)
  places
}

fn place_by_sorting(items: [Product], start: Int, edit places: [Int]) {
  order = List.filled_by(items.size, i => i).sorted_by(i => items[i])
  for rank, i in order {
    is_repeat = rank > 0 and items[order[rank - 1]] == items[i]
    places[i] = if is_repeat { places[order[rank - 1]] } else { start + rank }
  }
}
