// A list of numbers that takes only as many bytes for each as the largest needs.

pub type Column = bytes(List<u8>) | halves(List<u16>) | words(List<u32>)

pub spec fn Column.items(self) -> [u32] {
  match self {
    :bytes(numbers) => numbers.map(number => u32(number))
    :halves(numbers) => numbers.map(number => u32(number))
    :words(numbers) => numbers
  }
}

pub simd fn Column.of(numbers: [u32]) -> Column {
  claim result.items() == numbers

  var all_bits = u32(0)
  for at, number in numbers {
    invariant every earlier in numbers[..at] { earlier <= all_bits }

    all_bits |= number
  }

  // The numbers fit, as `all_bits` has shown.
  if all_bits <= 0xff {
    :bytes(numbers.map(number => u8.wrap(number)))
  } else if all_bits <= 0xffff {
    :halves(numbers.map(number => u16.wrap(number)))
  } else {
    :words(numbers.list())
  }
}

pub simd fn Column.numbers(self) -> List<u32> {
  claim result == @items()

  match self {
    :bytes(numbers) => numbers.map(number => u32(number))
    :halves(numbers) => numbers.map(number => u32(number))
    :words(numbers) => numbers
  }
}

// Replaces `out` with the numbers from `start` up to `end`.
pub inline fn Column.copy_to(self, start: Int, end: Int, edit out: List<u32>) {
  out.clear()
  match self {
    :bytes(numbers) => for number in numbers[start..end] { out.push(number) }
    :halves(numbers) => for number in numbers[start..end] { out.push(number) }
    :words(numbers) => out.extend(numbers[start..end])
  }
}

test "a column gives back its numbers" (numbers: List<u32>) {
  shift = each(0, 15, 16, 23, 24)
  narrowed = numbers.map(number => number >> shift)
  expect Column.of(narrowed).numbers() == narrowed

  var half: List<u32> = [7]
  Column.of(narrowed).copy_to(narrowed.size / 2, narrowed.size, edit half)
  expect half == narrowed[narrowed.size / 2..]
}
