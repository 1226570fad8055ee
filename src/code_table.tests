import ./plain

fn encode(table: CodeTable) -> List<u8> {
  var out = Writer.new()
  table.write(edit out)
  out.finish()
}

// Returns the table, and how many bits it took.
fn decode(bytes: [u8]) -> (CodeTable, Int) {
  var input = bits.reader(bytes)
  table = read(edit input)
  (table, input.position)
}

fn sample(chosen: [List<Product>]) -> CodeTable {
  plain.fitted_table(basket_text.parse("crème, crêpe, egg\ncrème, crêpe\neggs\nham, egg"), chosen)
}

test "a table reads back, and a product that's always in a bundle has no code" {
  (table, _) = decode(encode(sample([[0, 1]])))
  expect table.names == ["crème", "crêpe", "egg", "eggs", "ham"]
  expect table.bundles.symbol_count() == 6 and table.bundles.members(5) == [0, 1]
  expect table.code.lengths == [0, 0, 2, 2, 2, 2]
}

test "a bundle takes as many bits as bundle_bits says" {
  members = List.filled_by(each(2..=5), product => Product(product))
  added = decode(encode(sample([members]))).1 - decode(encode(sample([]))).1
  expect added == bundle_bits(members.size, 5)
}

test "a table that's cut short is refused" {
  bytes = encode(sample([[0, 1], [2, 4]]))
  for size in 0..bytes.size { expect decode(bytes[..size]) fails Malformed {} }
}

test "names that couldn't have come from baskets are refused" {
  names: List<Text> = each(["b", "a"], ["a", "a"], [""], ["a\nb"], [" a"])
  var out = Writer.new()
  write_names(edit out, names)
  bytes = out.finish()

  var input = bits.reader(bytes)
  expect read_names(edit input) fails Malformed {}
}

test "a name from a till export may hold commas and stars" {
  names: List<Text> = ["Milk 1,5%", "cola 6*330ml"]
  expect decode(encode(CodeTable.new(names, [], [1, 1]))).0.names == names
}
