// Huffman's algorithm as a textbook has it. Returns the size of the data.
fn plain_data_bits(usages: [Int]) -> Int {
  var weights = usages.filter(usage => usage > 0), total = 0
  if weights.size == 1 { return weights[0] }
  while weights.size > 1 {
    weights.sort()
    joined = weights.remove(0) + weights.remove(0)
    total += joined
    weights.push(joined)
  }

  total
}

fn expect_round_trip(usages: [Int]) {
  code = Code.for_usages(usages)
  used = List.filled_by(usages.size, symbol => symbol).filter(symbol => usages[symbol] > 0)
  var out = Writer.new()
  code.write_lengths(edit out)
  var codes = BitString.new()
  expect code.write_all(used.map(symbol => u32(symbol)), edit codes).is_empty()
  codes.add_to(edit out)
  bytes = out.finish()

  var input = bits.reader(bytes)
  read_back = read_lengths(edit input, usages.size)
  var position = input.position
  for symbol in used { expect read_back.read(bytes, edit position) == symbol }
  expect position.ceil_div(8) == bytes.size
}

test "a small code has the lengths and words that were worked out by hand" {
  code = Code.for_usages([1, 9, 0, 2, 4])
  expect code.lengths == [3, 1, 0, 3, 2]
  expect code.words.map(word => word >> length_bits) == [0b110, 0b0, 0, 0b111, 0b10]
}

test "the lengths are as good as a textbook's" (numbers: List<u16>) {
  usages = numbers.map(number => Int(number))
  var total = 0
  for symbol, length in best_lengths(usages) {
    expect (length == 0) == (usages[symbol] == 0)
    total += usages[symbol] * length
  }

  expect total == plain_data_bits(usages)
}

test "every symbol that's used reads back" (numbers: List<u16>) {
  expect_round_trip(numbers.map(number => Int(number)))
}

test "codes of every length read back" {
  var usages: List<Int> = [1, 1]
  while usages.size <= max_width { usages.push(usages.last_items(2).sum()) }
  expect best_lengths(usages)[0] == max_width
  expect_round_trip(usages)
}

test "lengths that no prefix code has are refused" {
  expect Code.of([1, 1, 57]) is none
  expect Code.of([2, 2, 2, 2, 2]) is none
}

test "bits that aren't a code are refused, and part of one is read past the end" {
  code = Code.of([1, 9]) else panic("there's room for both")
  var position = 0
  expect code.read([0b1100_0000], edit position) fails Malformed {}

  bytes: List<u8> = each([], [0b1000_0000])
  _ = code.read(bytes, edit position)
  expect position > 8 * bytes.size
}
