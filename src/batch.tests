fn batch_of(lists: [List<(u8, u8)>]) -> Batch {
  var batch = Batch {}
  for list in lists {
    for (product, extra) in list { batch.add_item(product, 1 + u32(extra)) }
    batch.end_basket()
  }

  batch
}

fn expect_sorted_plainly(lists: [List<(u8, u8)>]) {
  var expected = Batch {}, batch = batch_of(lists)
  for list in lists {
    var totals = Map<u8, Int>()
    for (product, extra) in list { totals.get_or_insert(product, 0) += 1 + Int(extra) }
    for product in totals.keys().sorted() { expected.add_item(product, Quantity(totals[product])) }
    expected.end_basket()
  }

  batch.sort()
  expect batch == expected
}

test "sorting matches a plain version" (lists: List<List<(u8, u8)>>) {
  expect_sorted_plainly(lists)
}

test "sorting matches a plain version at each size where the method changes" {
  size = each(lanes, lanes + 1, 64, 65, most_to_compare, most_to_compare + 1)
  period = each(7, 256)
  list = List.filled_by(size, i => (u8(37 * i % period), u8(i % 3)))
  expect_sorted_plainly([list, [], list])
}
