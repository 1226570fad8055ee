fn encode(numbers: [Size]) -> List<u8> {
  var out = Writer.new()
  write(edit out, numbers.size.ceil_div(5), i => numbers.chunk_up_to(i, 5).list())
  out.finish()
}

fn decode(bytes: [u8]) -> List<Size> {
  list = NumberList.new(bytes, 0, Spacing { step: 16, run_up: 32 })
  List.filled_by(list.end().count, i => {
    var mark = list.mark_at(bytes, i)
    list.read(bytes, edit mark)
  })
}

test "a list reads back" (numbers: List<Size>) { expect decode(encode(numbers)) == numbers }

test "the numbers at the edges of every class read back" {
  var numbers = List<Size>()
  for width in 0..=56 { numbers.extend([Size((1 << width) - 1), Size(1 << width)]) }
  expect decode(encode(numbers)) == numbers
}

test "a common number takes one bit" {
  expect encode(List.filled(8000, Size(1)) + [Size(2)]).size == 1007
}

test "a list that's cut short is refused" {
  bytes = encode([3, 1000, 3, 40])
  for size in 0..bytes.size { expect decode(bytes[..size]) fails Malformed {} }
}
