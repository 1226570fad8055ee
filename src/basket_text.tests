import ./samples { Receipt, as_scanned, in_standard_order, text_of }

fn tidy(text: [u8]) -> Text { text_of(parse(text)) }

test "baskets get the standard order, however the text is divided" (
  first: List<Receipt>,
  second: List<Receipt>,
  piece_size: u8,
) {
  var parser = Parser.new()
  parser.add(as_scanned(first), piece_size)
  parser.add(as_scanned(second), piece_size)
  expect text_of(parser.finish()) == in_standard_order(first + second)
}

test "spaces, line endings and empty baskets" {
  expect tidy("") == ""
  expect tidy("\n") == "\n"
  expect tidy("\u{feff}b ,\ta*2\r\n \r\nb,b*1") == "a*2, b\n\nb*2\n"
  expect tidy("a*4294967295") == "a*4294967295\n"
}

test "a bad line is refused with its number" {
  expect parse("a\na,,b") fails BadLine { line: 2, problem: :no_name }
  expect parse(each("a,", "*2")) fails BadLine { line: 1, problem: :no_name }
  expect parse([0xff]) fails BadLine { line: 1, problem: :bad_name }
  expect parse(each("a\tb", "a\u{1b}", "a,\u{feff}b")) fails BadLine { line: 1, problem: :bad_name }
  expect parse("a*4294967295, a") fails BadLine { line: 1, problem: :too_many_of_one }
}

test "a bad quantity is refused" {
  quantity = each("", "0", "-1", "1.5", "2*2", "4294967296", "99999999999999999999")
  expect parse("a*{quantity}") fails BadLine { line: 1, problem: :bad_quantity }
}

test "lines are counted across parts and pieces" {
  var parser = Parser.new()
  parser.add("a\nb\n", 1)
  expect parser.add("c\nd\ne*\nf*\n", 1) fails BadLine { line: 5, problem: :bad_quantity }
}

test "more baskets than one round of threads takes" {
  text = "b, a\n\nc*2\n".repeat(23_000)
  expect tidy(text) == "a, b\n\nc*2\n".repeat(23_000)
}
