// Bits that a thread writes by itself, to be added to a file later. The highest bit comes first.
import cursor/bits { Writer }
import ./fields { Width }

// `word` has the last bits that were written, at its low end. All of them are in `bytes` too.
pub type BitString { bytes: List<u8> = [], word: u64 = 0, pub readonly size: Size = 0 }

pub fn BitString.new() -> BitString { BitString {} }

// Makes room for this many more bits.
pub fn BitString.reserve(edit self, more: Size) { @bytes.grow_to((@size + more) / 8 + 8, 0) }

// There has to be room. It stores a whole word each time, which needs no branch.
pub inline fn BitString.put(edit self, value: u64, width: Width) {
  require width > 0

  @word = (@word <<% width) | value
  @bytes.store_be64(@size >> 3, @word <<% (64 - (@size & 7) - width))
  @size += width
}

// Gives back the room that wasn't used.
pub fn BitString.trimmed(self) -> BitString {
  BitString { ..self, bytes: copy @bytes[..@size.ceil_div(8)] }
}

pub fn BitString.add_to(self, edit out: Writer) {
  for at in 0..@size / 32 { out.put(@bytes.load_be32(4 * at), 32) }
  rest = @size % 32
  if rest > 0 { out.put(Int(@word & 0xffff_ffff), rest) }
}

test "a BitString adds the same bits that a Writer would" (start: u8, puts: List<(u64, Width)>) {
  var expected = Writer.new(), out = Writer.new(), string = BitString.new()
  expected.put(0, start % 32)
  out.put(0, start % 32)
  for (number, width) in puts.filter(put => put.1 > 0) {
    value = number >> (64 - width)
    fields.write_fixed(edit expected, Int(value), width)
    string.reserve(width)
    string.put(value, width)
  }

  string.trimmed().add_to(edit out)
  expect out.finish() == expected.finish()
}
