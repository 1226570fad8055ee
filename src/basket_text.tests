import ./samples { Receipt, as_scanned, in_standard_order, text_of }

fn tidy(text: [u8]) -> Text { text_of(parse(text)) }

test "baskets get the standard order, however the text is divided" (
  first: List<Receipt>,
  second: List<Receipt>,
  piece_size: u8,
) {
  var parser = Parser.new()
  parser.add(as_scanned(first), piece_size)
  parser.add(as_scanned(second), piece_size)
  expect text_of(parser.finish()) == in_standard_order(first + second)
}

test "spaces and line endings are dropped, and empty baskets are kept" {
  expect tidy("") == ""
  expect tidy("\n") == "\n"
  expect tidy("\u{feff}b ,\ta*2\r\n \r\nb,b*1") == "a*2, b\n\nb*2\n"
  expect tidy("a*4294967295") == "a*4294967295\n"
}

test "a bad line is refused with its number" {
  expect parse("a\na,,b") fails BadLine { line: 2, problem: :no_name }
  expect parse(each("a,", "*2")) fails BadLine { line: 1, problem: :no_name }
  expect parse([0xff]) fails BadLine { line: 1, problem: :bad_name }
  expect parse(each("a\tb", "a\u{1b}", "a,\u{feff}b")) fails BadLine { line: 1, problem: :bad_name }
  expect parse("a*4294967295, a") fails BadLine { line: 1, problem: :too_many_of_one }
}

test "a bad quantity is refused" {
  quantity = each("", "0", "-1", "1.5", "2*2", "4294967296", "99999999999999999999")
  expect parse("a*{quantity}") fails BadLine { line: 1, problem: :bad_quantity }
}

test "lines are counted across parts and pieces" {
  var parser = Parser.new()
  parser.add("a\nb\n", 1)
  expect parser.add("c\nd\ne*\nf*\n", 1) fails BadLine { line: 5, problem: :bad_quantity }
}

test "tens of thousands of baskets are parsed in order" {
  text = "b, a\n\nc*2\n".repeat(23_000)
  expect tidy(text) == "a, b\n\nc*2\n".repeat(23_000)
}

const scraps: List<List<u8>> = [
  "a",
  "b",
  "5012345678900",
  "fifteen letters",
  "a name of sixteen",
  "crème",
  ",",
  ", ",
  ", ",
  "\n",
  "\n",
  "\r\n",
  " ",
  "*2",
  "*9",
  "*0",
  "*12",
  "* 3",
  "*4294967290",
  "\u{0}",
].map(scrap => copy scrap.bytes)

// The parser knows some of the names already, which is when it can be quick.
fn expect_same_as_plain(text: [u8]) {
  var parser = Parser.new()
  parser.add("a, 5012345678900, fifteen letters, a name of sixteen, ab, aa\n")
  if text.is_empty() { return }
  (found, expected) = (parser.parse_piece(text), parser.parse_plainly(text))
  expect found.baskets.batch() == expected.baskets.batch()
  expect found.new_names == expected.new_names and found.problem == expected.problem
}

test "any text is parsed as the plain parser would" (numbers: List<u8>) {
  padding = each("", ",a".repeat(9))
  expect_same_as_plain(
    numbers.flat_map(number => scraps[Int(number) % scraps.size]) + padding.bytes
  )
}

test "lines that are mostly right are parsed as the plain parser would" (
  items: List<(u8, u8, u8)>,
) {
  var text = List<u8>()
  for (name, quantity, separator) in items {
    text.extend(scraps[Int(name) % 6])
    if quantity % 3 == 0 { text.extend(scraps[13 + Int(quantity / 3) % 6]) }
    text.extend(scraps[6 + Int(separator) % 6])
  }

  expect_same_as_plain(text.repeat(3) + "b".bytes)
}
