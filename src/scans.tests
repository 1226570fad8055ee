import ./samples { text_of }

const names: List<Text> = ["tea", "jam", "wine"]
const most = 4_294_967_295

// Each scan is a basket, a product and a quantity.
fn add_up(count: Size, given: [(Int, Int, Int)]) -> Baskets {
  var scans = Scans.new()
  for _ in 0..count { scans.add_basket() }
  for (basket, product, quantity) in given {
    scans.add(Scan { basket: u32(basket), product: Product(product), quantity })
  }

  scans.finish(names)
}

test "a product's scans are added, and one that totals 0 counts nowhere" {
  all = add_up(4, [(2, 1, -1), (1, 2, 1), (0, 0, 2), (2, 0, 1), (1, 2, -1), (2, 1, 3), (0, 1, 0)])
  expect text_of(all) == "tea*2\n\njam*2, tea\n\n"
  expect all.names == ["jam", "tea"] and all.item_count() == 3
}

test "only the final total has to be in range" {
  expect text_of(add_up(1, [(0, 0, most), (0, 0, most), (0, 0, -most)])) == "tea*{most}\n"
}

test "the first basket with a bad total is refused, whenever its scans came" {
  (later, extra) = (each(2, batch_size), each(1, -most - 1))
  expect add_up(later + 1, [
    (later, 0, -1),
    (1, 2, most),
    (0, 0, 1),
    (1, 2, extra),
  ]) fails BadTotal { total: Scan { basket: 1, product: 2, .. } }
}

test "baskets stay apart, wherever the batches end" {
  count = each(0, batch_size - 1, batch_size, 2 * batch_size + 1)
  once = List.filled_by(count, i => (i, 0, i + 1))
  expect text_of(add_up(count, once.reversed() + once))
    == List.filled_by(count, i => "tea*{2 * i + 2}\n").join("")
}
