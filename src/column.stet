// A list of numbers that takes only as many bytes for each as the largest needs.

pub type Column = bytes(List<u8>) | halves(List<u16>) | words(List<u32>)

pub simd fn Column.of(numbers: [u32]) -> Column {
  var all_bits = u32(0)
  for number in numbers { all_bits |= number }

  // The numbers fit, as `all_bits` has shown.
  if all_bits <= 0xff {
    :bytes(numbers.map(number => u8.wrap(number)))
  } else if all_bits <= 0xffff {
    :halves(numbers.map(number => u16.wrap(number)))
  } else {
    :words(numbers.list())
  }
}

pub simd fn Column.numbers(self) -> List<u32> {
  match self {
    :bytes(numbers) => numbers.map(number => u32(number))
    :halves(numbers) => numbers.map(number => u32(number))
    :words(numbers) => numbers
  }
}

test "the numbers come back" (numbers: List<u32>) {
  shift = each(0, 15, 16, 23, 24)
  narrowed = numbers.map(number => number >> shift)
  expect Column.of(narrowed).numbers() == narrowed
}
