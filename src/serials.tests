fn encode(texts: [Text]) -> List<u8> {
  var out = Writer.new()
  write(edit out, texts.map(text => text[..]))
  out.finish()
}

fn decode(bytes: [u8]) -> List<Text> {
  var input = bits.reader(bytes)
  read(bytes, edit input)
}

const scraps: List<Text> = ["0", "007", "9", "9999999999999999", "T", "-", "é", "1 x", ",", "٣"]

test "any texts come back" (picks: List<(u8, List<u8>)>) {
  texts = picks.map(((first, others)) => {
    ([first].list() + others).map(pick => scraps[Int(pick) % scraps.size]).join("")
  })

  expect decode(encode(texts)) == texts
}

test "leading zeros, the longest steps and numbers that no Int holds come back" {
  (zeros, nines) = ("0".repeat(most_digits), "9".repeat(most_digits))
  texts: List<Text> = ["007", "7", "07", nines, zeros, nines, nines + nines, "1{zeros}", "none"]
  expect decode(encode(texts)) == texts
}

test "a receipt that counts up takes one bit more than its till does" {
  texts = List.filled_by(part_size + 8, i => "T{i * 5 % 8}-{(1873 + i / 8).zero_pad(7)}")
  bytes = encode(texts)
  expect bytes.size <= texts.size * (3 + 1) / 8 + 150
  expect decode(bytes) == texts
}

fn forged(step: Size, choice: Int) -> List<u8> {
  var out = Writer.new()
  code_table.write_names(edit out, ["A", "B0", "C00"])
  number_list.write(edit out, 1, _ => [step])
  out.put(choice, 2)
  out.finish()
}

test "a counter that doesn't fit its pattern, or a pattern that isn't there, is refused" {
  expect decode(forged(18, 1)) == ["B9"]
  expect decode(each(forged(20, 1), forged(1, 2), forged(2, 0), forged(0, 3))) fails Malformed {}
}
