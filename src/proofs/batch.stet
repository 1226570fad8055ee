// Why a batch's sort keeps every quantity. It finds each item's place, moves the items there, and
// then closes the gaps that repeated products have left.
part of batch

spec fn count_below(items: [Product], product: Product) -> Int {
  claim 0 <= result <= items.size

  last = items.last() else return 0
  count_below(items[..items.size - 1], product) + Int(last < product)
}

// A basket's places are its own, and compare as its products do.
spec fn keeps_order(products: [Product], places: [Int], start: Int, end: Int) -> Bool {
  every i in start..end {
    0 <= i < min(products.size, places.size) and start <= places[i] < end
  }
    and every i in start..end {
      every j in start..end { (products[i] < products[j]) == (places[i] < places[j]) }
    }
}

// The first `count` baskets have their places, and no item's place is in another basket.
spec fn are_places(products: [Product], starts: [Int], places: [Int], count: Int) -> Bool {
  0 <= count < starts.size
    and 0 <= starts[count] <= min(products.size, places.size)
    and (every basket in 0..count {
      keeps_order(products, places, starts[basket], starts[basket + 1])
    })
    and (every basket in 0..=count {
      every i in 0..starts[count] { (i < starts[basket]) == (places[i] < starts[basket]) }
    })
    and every i in 0..starts[count] {
      every j in 0..starts[count] {
        if places[i] == places[j] { products[i] == products[j] }
      }
    }
}

// The total quantity that the items from `start` up to `end` bring to a place.
spec fn load(place: Int, places: [Int], quantities: [u32], start: Int, end: Int) -> Int {
  decreases end - start

  if end <= start { return 0 }
  is_there = 0 < end <= min(places.size, quantities.size) and places[end - 1] == place
  load(place, places, quantities, start, end - 1)
    + if is_there { Int(quantities[end - 1]) } else { 0 }
}

// The first `count` items have been moved to their places.
spec fn is_moved(
  products: [Product],
  quantities: [u32],
  places: [Int],
  count: Int,
  moved: [Product],
  sums: [u32],
) -> Bool {
  0 <= count <= products.size
    and products.size == quantities.size == places.size == moved.size == sums.size
    and (every i in 0..count {
      0 <= places[i] < moved.size and moved[places[i]] == products[i]
    })
    and (every k in 0..sums.size { sums[k] == load(k, places, quantities, 0, count) })
    and every k in 0..sums.size {
      sums[k] == 0 or any i in 0..count { places[i] == k }
    }
}

// The second run of items has as many of each product as the first. Apart from its gaps, it's in
// order and has no product twice.
spec fn is_sorted_copy(
  products: [Product],
  quantities: [u32],
  start: Int,
  end: Int,
  sorted: [Product],
  sums: [u32],
  from: Int,
  to: Int,
) -> Bool {
  rises_between_gaps(sorted, sums, from, to) and every product: Product {
    amount(product, sorted, sums, from, to) == amount(product, products, quantities, start, end)
  }
}

spec fn rises_between_gaps(products: [Product], quantities: [u32], start: Int, end: Int) -> Bool {
  0 <= start <= end <= min(products.size, quantities.size) and every j in start..end {
    every i in start..j {
      quantities[i] == 0 or quantities[j] == 0 or products[i] < products[j]
    }
  }
}

// With these sums as its quantities, each basket is a sorted copy of the given one, and may have
// gaps.
spec fn Batch.is_sorted_from(self, given: Batch, sums: [u32]) -> Bool {
  are_starts(@starts, @products.size)
    and @starts.size == given.starts.size
    and sums.size == @products.size
    and (every k in 0..sums.size { sums[k] == 0 or given.products.has(@products[k]) })
    and every basket in 0..@starts.size - 1 {
      is_sorted_copy(
        given.products,
        given.quantity_list(),
        given.starts[basket],
        given.starts[basket + 1],
        @products,
        sums,
        @starts[basket],
        @starts[basket + 1],
      )
    }
}

// If one item at most has a share of a product, that's its amount.
proof fn amount_of_one(
  product: Int,
  products: [Product],
  quantities: [u32],
  start: Int,
  end: Int,
  at: Int,
) {
  require every i in start..end { i == at or share(product, products, quantities, i) == 0 }
  decreases end - start
  claim amount(product, products, quantities, start, end)
    == if start <= at < end { share(product, products, quantities, at) } else { 0 }

  if start < end {
    amount_of_one(product, products, quantities, start, end - 1, at)
  }
}

proof fn load_is_amount(
  place: Int,
  places: [Int],
  product: Int,
  products: [Product],
  quantities: [u32],
  start: Int,
  end: Int,
  count: Int,
) {
  require 0 <= start <= end
    and 0 <= count <= products.size
    and products.size == quantities.size == places.size
  require every i in 0..count {
    (places[i] == place) == (start <= i < end and products[i] == product)
  }

  decreases count
  claim load(place, places, quantities, 0, count)
    == amount(product, products, quantities, start, min(end, count))

  if count > 0 {
    load_is_amount(place, places, product, products, quantities, start, end, count - 1)
  }
}

proof fn moved_basket_is_sorted(
  products: [Product],
  quantities: [u32],
  places: [Int],
  moved: [Product],
  sums: [u32],
  start: Int,
  end: Int,
) {
  require is_moved(products, quantities, places, products.size, moved, sums)
  require 0 <= start <= end <= products.size and keeps_order(products, places, start, end)
  require every i in 0..products.size { (start <= i < end) == (start <= places[i] < end) }
  claim is_sorted_copy(products, quantities, start, end, moved, sums, start, end)

  prove every i in start..end {
    amount(products[i], moved, sums, start, end)
      == amount(products[i], products, quantities, start, end)
  } by {
    amount_of_one(products[i], moved, sums, start, end, places[i])
    load_is_amount(places[i], places, products[i], products, quantities, start, end, products.size)
  }
}

proof fn moving_sorts(given: Batch, places: [Int], moved: Batch, sums: [u32]) {
  require are_starts(given.starts, given.products.size) and moved.starts == given.starts
  require are_places(given.products, given.starts, places, given.starts.size - 1)
  require is_moved(given.products, given.quantity_list(), places, places.size, moved.products, sums)
  claim moved.is_sorted_from(given, sums)

  (starts, quantities) = (given.starts, given.quantity_list())
  prove every basket in 0..starts.size - 1 {
    is_sorted_copy(
      given.products,
      quantities,
      starts[basket],
      starts[basket + 1],
      moved.products,
      sums,
      starts[basket],
      starts[basket + 1],
    )
  } by {
    moved_basket_is_sorted(
      given.products,
      quantities,
      places,
      moved.products,
      sums,
      starts[basket],
      starts[basket + 1],
    )
  }
}

// How many of the places before `end` aren't gaps.
spec fn filled(quantities: [u32], end: Int) -> Int {
  decreases end
  claim 0 <= result <= max(end, 0)

  if end <= 0 {
    0
  } else {
    filled(quantities, end - 1) + Int(end <= quantities.size and quantities[end - 1] > 0)
  }
}

proof fn filled_rises(quantities: [u32], start: Int, end: Int) {
  about filled(quantities, start), filled(quantities, end)
  claim if start <= end { filled(quantities, start) <= filled(quantities, end) }
  claim if 0 <= start < min(end, quantities.size) and quantities[start] > 0 {
    filled(quantities, start) < filled(quantities, end)
  }
}

// The items before `end` have been moved up over the gaps.
spec fn is_closed(
  products: [Product],
  quantities: [u32],
  end: Int,
  closed: [Product],
  sums: [u32],
) -> Bool {
  0 <= end <= products.size and products.size == quantities.size and every i in 0..end {
    at = filled(quantities, i)
    quantities[i] == 0
      or at < min(closed.size, sums.size)
        and closed[at] == products[i]
        and sums[at] == quantities[i]
  }
}

proof fn closing_keeps_basket(
  products: [Product],
  quantities: [u32],
  closed: [Product],
  sums: [u32],
  start: Int,
  end: Int,
) {
  require is_closed(products, quantities, products.size, closed, sums)
    and 0 <= start <= end <= products.size
  require closed.size == sums.size == filled(quantities, products.size)
  decreases end - start
  claim every k in filled(quantities, start)..filled(quantities, end) {
    sums[k] > 0 and any i in start..end { quantities[i] > 0 and products[i] == closed[k] }
  }

  claim if rises_between_gaps(products, quantities, start, end) {
    rises_between_gaps(closed, sums, filled(quantities, start), filled(quantities, end))
  }

  claim every product: Product {
    amount(product, closed, sums, filled(quantities, start), filled(quantities, end))
      == amount(product, products, quantities, start, end)
  }

  if start < end {
    closing_keeps_basket(products, quantities, closed, sums, start, end - 1)
  }
}

proof fn closing_keeps_sorted(
  given: Batch,
  moved: Batch,
  spread: [u32],
  closed: Batch,
  sums: [u32],
) {
  require moved.is_sorted_from(given, spread)
  require is_closed(moved.products, spread, spread.size, closed.products, sums)
  require closed.products.size == sums.size == filled(spread, spread.size)
  require closed.starts.size == moved.starts.size and are_starts(closed.starts, sums.size)
  require every i, start in closed.starts { start == filled(spread, moved.starts[i]) }
  claim closed.is_sorted_from(given, sums) and not sums.has(0)

  prove every basket in 0..closed.starts.size - 1 {
    is_sorted_copy(
      given.products,
      given.quantity_list(),
      given.starts[basket],
      given.starts[basket + 1],
      closed.products,
      sums,
      closed.starts[basket],
      closed.starts[basket + 1],
    )
  } by {
    closing_keeps_basket(
      moved.products,
      spread,
      closed.products,
      sums,
      moved.starts[basket],
      moved.starts[basket + 1],
    )
  }

  closing_keeps_basket(moved.products, spread, closed.products, sums, 0, spread.size)
}

// If a name is on just the items that are some product, it has that product's amount.
proof fn name_has_amount(
  batch: Batch,
  labels: [[u8]?],
  name: [u8],
  product: Int,
  start: Int,
  end: Int,
) {
  require labels.size == batch.products.size
  require every i, label in labels { (label == name) == (batch.products[i] == product) }
  decreases end - start
  claim named_amount(name, labels, batch.multiples, start, end)
    == amount(product, batch.products, batch.quantity_list(), start, end)
  claim if not 0 <= product <= Product.max_value() {
    named_amount(name, labels, batch.multiples, start, end) == 0
  }

  if start < end {
    name_has_amount(batch, labels, name, product, start, end - 1)
  }
}

pub proof fn same_amounts_by_name(one: Batch, other: Batch, names: [Text]) {
  require are_in_order(names) and one.starts.size == other.starts.size
  require every basket in 0..one.starts.size - 1 {
    every product: Product {
      one.amount_in(basket, product) == other.amount_in(basket, product)
    }
  }

  claim is_same_shopping(one, one.labels(names), other, other.labels(names))

  prove every basket in 0..one.starts.size - 1 {
    every name: List<u8> {
      named_amount(
        name,
        one.labels(names),
        one.multiples,
        one.starts[basket],
        one.starts[basket + 1],
      )
        == named_amount(
          name,
          other.labels(names),
          other.multiples,
          other.starts[basket],
          other.starts[basket + 1],
        )
    }
  } by {
    product = names.find_where(known => known.bytes == name) else -1
    name_has_amount(
      one,
      one.labels(names),
      name,
      product,
      one.starts[basket],
      one.starts[basket + 1],
    )
    name_has_amount(
      other,
      other.labels(names),
      name,
      product,
      other.starts[basket],
      other.starts[basket + 1],
    )
  }
}
