import ./batch { Quantity }

// They're of every size from 1 to past a cell's.
const names = List.filled_by(cell_size + 4, i => "n".repeat(i + 1))

test "the lines match a plain version" (lists: List<List<(u8, Quantity)>>) {
  var batch = Batch {}, expected = ""
  for list in lists {
    var fields = List<Text>()
    for (number, quantity) in list {
      product = Int(number) % names.size
      batch.add_item(u32(product), quantity)
      fields.push(if quantity == 1 { names[product] } else { "{names[product]}*{quantity}" })
    }

    batch.end_basket()
    expected.add(fields.join(", ") + "\n")
  }

  // The second time, the buffer has been used.
  var lines = Lines.new()
  for _ in 0..2 {
    Printer.new(names).print(batch, edit lines)
    expect lines.bytes() == expected.bytes
  }
}
