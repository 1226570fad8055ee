// The fields that a packed file is made of. They're written highest bit first, with no padding.
import cursor/bits { Reader, Writer }

// The bits aren't what any writer would have written.
pub data Malformed {}

// The most bits that a Reader can see at once.
pub const max_width = 57

pub type Width = Int where 0 <= it <= max_width

// Returns the width of a field that holds any number below `count`.
pub fn width_for(count: Size) -> Width { u64(max(count - 1, 0)).bit_width() }

pub inline fn write_fixed(edit out: Writer, value: Int, width: Width) {
  if width > 32 {
    out.put(value >> 32, width - 32)
    out.put(value, 32)
  } else {
    out.put(value, width)
  }
}

pub inline fn read_fixed(edit input: Reader, width: Width) -> Int fails Malformed {
  input.unsigned(width) catch _ { fail Malformed {} }
}

// A count is written as the Elias gamma code of count + 1, so small ones are short.
pub fn count_bits(count: Size) -> Int { 2 * u64(count + 1).bit_width() - 1 }

pub fn write_count(edit out: Writer, count: Size) {
  width = u64(count + 1).bit_width()
  write_fixed(edit out, 0, width - 1)
  write_fixed(edit out, count + 1, width)
}

pub fn read_count(edit input: Reader) -> Size fails Malformed {
  zeros = input.unary() catch _ { fail Malformed {} }
  if zeros >= max_width { fail Malformed {} }
  Size.of((1 << zeros) + read_fixed(edit input, zeros) - 1) else fail Malformed {}
}

// Reads how many things follow. Each takes at least a bit, so a damaged count is refused before any
// memory is set aside for it.
pub fn read_list_size(edit input: Reader) -> Size fails Malformed {
  size = read_count(edit input)
  if size > input.remaining() { fail Malformed {} }
  size
}

test "a count reads back, and takes as many bits as count_bits says" (count: Size) {
  var out = Writer.new()
  write_count(edit out, count)
  bytes = out.finish()

  var input = bits.reader(bytes)
  expect read_count(edit input) == count
  expect input.position == count_bits(count)
}

test "a count that's cut short or too large is refused" {
  bytes: List<u8> = each([], [0], [1], List.filled(8, u8(0)) + List.filled(9, u8(255)))
  var input = bits.reader(bytes)
  expect read_count(edit input) fails Malformed {}
}

expect [0, 1, 2, 3, 4, 5].map(count => Int(width_for(count))) == [0, 0, 1, 2, 2, 3]
