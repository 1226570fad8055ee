// Some baskets that follow one another, laid out for a thread to work on.
part proofs/batch

import masks

// A position in a list of product names.
pub type Product = u32
pub type Quantity = u32 where it >= 1

// An item whose quantity isn't 1, and where it is in its batch.
pub data Multiple { at: Int, quantity: Quantity }

pub data Batch {
  // Where each basket starts in `products`, and then where the last one ends.
  starts: List<Int> = [0],
  products: List<Product> = [],
  multiples: List<Multiple> = [],  // In order.
}

// The quantity of the item at a position.
pub spec fn quantity_at(multiples: [Multiple], at: Int) -> u32 {
  claim result >= 1

  last = multiples.last() else return 1
  if last.at == at { last.quantity } else { quantity_at(multiples[..multiples.size - 1], at) }
}

pub spec fn Batch.quantity_list(self) -> [u32] {
  range_list(0, @products.size).map(at => quantity_at(@multiples, at))
}

// How many of a product the items from `start` up to `end` add up to.
pub spec fn amount(
  product: Int,
  products: [Product],
  quantities: [u32],
  start: Int,
  end: Int,
) -> Int {
  decreases end - start

  if end <= start { return 0 }
  amount(product, products, quantities, start, end - 1)
    + share(product, products, quantities, end - 1)
}

pub spec fn share(product: Int, products: [Product], quantities: [u32], at: Int) -> Int {
  if 0 <= at < min(products.size, quantities.size) and products[at] == product {
    quantities[at]
  } else {
    0
  }
}

// How many of a product a basket has.
pub spec fn Batch.amount_in(self, basket: Int, product: Int) -> Int {
  if not 0 <= basket < @starts.size - 1 { return 0 }
  amount(product, @products, @quantity_list(), @starts[basket], @starts[basket + 1])
}

// The baskets follow one another, and every item is in one of them.
pub spec fn are_starts(starts: [Int], item_count: Int) -> Bool {
  starts.size > 0
    and starts[0] == 0
    and starts[starts.size - 1] == item_count
    and never_falls(starts)
}

pub spec fn never_falls(numbers: [Int]) -> Bool {
  every j in 0..numbers.size {
    every i in 0..j { numbers[i] <= numbers[j] }
  }
}

pub spec fn rises(products: [Product], start: Int, end: Int) -> Bool {
  0 <= start <= end <= products.size and every j in start..end {
    every i in start..j { products[i] < products[j] }
  }
}

// Each basket is in order of product, and has each of its products once.
pub spec fn Batch.is_standard(self) -> Bool {
  are_starts(@starts, @products.size) and every basket in 0..@starts.size - 1 {
    rises(@products, @starts[basket], @starts[basket + 1])
  }
}

pub spec fn Batch.is_within(self, product_count: Int) -> Bool {
  every product in @products { product < product_count }
}

// The names are sorted by their bytes, with no repeats.
pub spec fn are_in_order(names: [Text]) -> Bool {
  every j in 0..names.size {
    every i in 0..j { names[i] < names[j] }
  }
}

// The name of each item.
pub spec fn Batch.labels(self, names: [Text]) -> [[u8]?] {
  @products.map(product => if product < names.size { some(names[product].bytes) } else { none })
}

// How many the items with this name add up to, from `start` up to `end`.
pub spec fn named_amount(
  name: [u8],
  labels: [[u8]?],
  multiples: [Multiple],
  start: Int,
  end: Int,
) -> Int {
  decreases end - start

  if end <= start { return 0 }
  is_it = 0 < end <= labels.size and labels[end - 1] == name
  named_amount(name, labels, multiples, start, end - 1)
    + if is_it { Int(quantity_at(multiples, end - 1)) } else { 0 }
}

// Each basket of one batch has as many of every name as that basket of the other.
pub spec fn is_same_shopping(
  one: Batch,
  labels: [[u8]?],
  other: Batch,
  other_labels: [[u8]?],
) -> Bool {
  one.starts.size == other.starts.size and every basket in 0..one.starts.size - 1 {
    every name: List<u8> {
      named_amount(name, labels, one.multiples, one.starts[basket], one.starts[basket + 1])
        == named_amount(
          name,
          other_labels,
          other.multiples,
          other.starts[basket],
          other.starts[basket + 1],
        )
    }
  }
}

pub fn Batch.count(self) -> Size { @starts.size - 1 }

pub inline fn Batch.at(self, basket: Int) -> [Product] {
  @products[@starts[basket]..@starts[basket + 1]]
}

pub inline fn Batch.add_item(edit self, product: Product, quantity: Quantity) {
  if quantity > 1 { @multiples.push(Multiple { at: @products.size, quantity }) }
  @products.push(product)
}

pub inline fn Batch.end_basket(edit self) { @starts.push(@products.size) }

// Returns the quantity of every item.
pub fn Batch.quantities(self) -> List<u32> {
  claim result == @quantity_list()

  var quantities = List.filled(@products.size, u32(1))
  for multiple in @multiples { quantities[multiple.at] = multiple.quantity }

  quantities
}

// Sorts each basket by product. A product that's listed twice has its quantities added, as when a
// till scans it twice, and the caller has to have checked that the sum fits.
pub fn Batch.sort(edit self) {
  require @starts.first() == 0 and @starts.last() == @products.size
  claim @is_standard() and @starts.size == old @starts.size
  claim every basket in 0..@starts.size - 1 {
    every product: Product {
      @amount_in(basket, product) == (old self).amount_in(basket, product)
    }
  }

  claim every product in @products { (old @products).has(product) }

  places = sorted_places(@starts, edit @products)
  var quantities = @move_to(places)
  if quantities.has(0) {
    spec (moved, spread) = (self, quantities)
    @close_gaps(edit quantities)
    proof closing_keeps_sorted(old self, moved, spread, self, quantities)
  }

  @multiples = multiples_in(quantities)
  prove @quantity_list() == quantities
}

// Moves each product to its place, and returns the quantity that each place has got. Products that
// are the same share a place, and so leave gaps, which have a quantity of 0.
inline fn Batch.move_to(edit self, places: [Int]) -> List<u32> {
  proved require are_starts(@starts, @products.size) and places.size == @products.size
  proved require are_places(@products, @starts, places, @starts.size - 1)
  claim @is_sorted_from(old self, result)

  spec given = @quantity_list()
  var products = List.filled(places.size, Product(0)), quantities = List.filled(places.size, u32(0))
  if @multiples.is_empty() {
    for i, place in places {
      products[place] = @products[i]
      quantities[place] += 1
    }
  } else {
    for i, quantity in @quantities() {
      invariant is_moved(@products, given, places, i, products, quantities)

      products[places[i]] = @products[i]
      quantities[places[i]] += quantity
    }
  }

  @products = products
  proof moving_sorts(old self, places, self, quantities)
  quantities
}

// Drops the places that repeated products have left empty.
fn Batch.close_gaps(edit self, edit quantities: List<u32>) {
  proved require are_starts(@starts, @products.size) and quantities.size == @products.size
  claim is_closed(old @products, old quantities, old quantities.size, @products, quantities)
  claim @products.size == quantities.size == filled(old quantities, old quantities.size)
  claim @starts.size == old @starts.size and are_starts(@starts, @products.size)
  claim every i, start in @starts { start == filled(old quantities, (old @starts)[i]) }

  var kept = 0, from = 0
  for basket in 1..@starts.size {
    invariant from == (old @starts)[basket - 1] and kept == filled(old quantities, from)

    for i in from..@starts[basket] {
      invariant kept == filled(old quantities, i)
      invariant is_closed(old @products, old quantities, i, @products, quantities)
      invariant every k in i..quantities.size {
        @products[k] == (old @products)[k] and quantities[k] == (old quantities)[k]
      }

      quantity = quantities[i]
      (@products[kept], quantities[kept]) = (@products[i], quantity)
      kept += Int(quantity > 0)
    }

    from = @starts[basket]
    @starts[basket] = kept
  }

  @products.truncate(kept)
  quantities.truncate(kept)
}

// The multiples give the first `end` quantities, and no others.
pub spec fn lists_multiples(multiples: [Multiple], quantities: [u32], end: Int) -> Bool {
  every i in 0..quantities.size {
    quantity_at(multiples, i) == if i < end { max(quantities[i], 1) } else { 1 }
  }
}

pub simd fn multiples_in(quantities: [u32]) -> List<Multiple> {
  claim lists_multiples(result, quantities, quantities.size)

  var multiples = List<Multiple>(), at: Size = 0
  while at + 64 <= quantities.size {
    invariant at <= quantities.size and lists_multiples(multiples, quantities, at)

    var found = masks.bitmask_x64(k => quantities[at + k] > 1)
    spec var from = 0
    while found != 0 {
      invariant 0 <= from <= 64 and lists_multiples(multiples, quantities, at + from)
      invariant every k in 0..64 { has_bit(found, k) == (k >= from and quantities[at + k] > 1) }

      i = at + masks.first_set_bit(found)
      spec from = i - at + 1
      multiples.push(Multiple { at: i, quantity: quantities[i] })
      found = masks.clear_first_set_bit(found)
    }

    at += 64
  }

  for i in at..quantities.size {
    if quantities[i] > 1 { multiples.push(Multiple { at: i, quantity: quantities[i] }) }
  }

  multiples
}

const lanes = 16

// A basket up to this size is sorted by comparing every pair of its products, which takes few
// branches.
const most_to_compare = 256

// Returns where each item belongs once its basket is sorted. Equal products get the same place.
// `products` is padded meanwhile, so that a whole vector can be read at any item.
simd fn sorted_places(starts: [Int], edit products: List<Product>) -> List<Int> {
  require starts.first() == 0 and starts.last() == products.size
  claim products == old products
    and result.size == products.size
    and are_starts(starts, products.size)
  claim are_places(products, starts, result, starts.size - 1)

  size = products.size
  products.grow_by(lanes, 0)
  var places = List.filled(size + lanes, 0)
  for basket in 1..starts.size {
    invariant never_falls(starts[..basket]) and are_places(products, starts, places, basket - 1)

    (start, end) = (starts[basket - 1], starts[basket])
    items = products[start..end]
    if items.size > most_to_compare {
      place_by_sorting(items, start, edit places[start..end])
    } else {
      place_by_comparing(products, start, end, edit places)
    }
  }

  products.truncate(size)
  places.truncate(size)
  places
}

// It may also write the places of a few items past the basket's end.
inline fn place_by_comparing(products: [Product], start: Int, end: Int, edit places: [Int]) {
  proved require 0 <= start <= end <= min(products.size, start + most_to_compare)
  claim keeps_order(products, places, start, end)
  claim every i in 0..min(start, places.size) { places[i] == (old places)[i] }

  items = products[start..end]
  for at in start..end by lanes {
    row = products[at..at + lanes]
    var smaller = [u32(0); lanes]
    for done, other in items {
      invariant every k in 0..lanes { smaller[k] == count_below(items[..done], row[k]) }

      for k in 0..lanes { smaller[k] = smaller[k] +% u32(other < row[k]) }
    }

    edit found = places[at..at + lanes]
    for k in 0..lanes { found[k] = start + smaller[k] }
  }

  prove every i in start..end {
    i < places.size and places[i] == start + count_below(items, products[i])
  }
}

fn place_by_sorting(items: [Product], start: Int, edit places: [Int]) {
  proved require places.size == items.size
  claim every place in places { start <= place < start + items.size }
  claim every i in 0..items.size {
    every j in 0..items.size { (items[i] < items[j]) == (places[i] < places[j]) }
  }

  order = List.filled_by(items.size, i => i).sorted_by(i => items[i])

  for rank, i in order {
    invariant every a in 0..rank { start <= places[order[a]] <= start + a }
    invariant every a in 0..rank {
      every b in 0..rank {
        (items[order[a]] < items[order[b]]) == (places[order[a]] < places[order[b]])
      }
    }

    is_repeat = rank > 0 and items[order[rank - 1]] == items[i]
    places[i] = if is_repeat { places[order[rank - 1]] } else { start + rank }
  }
}
