// Canonical Huffman codes. A symbol is a position in a list, and the more that it's used, the
// shorter its code is.
import cursor/bits { Reader, Writer }
import ./bit_string { BitString }
import ./fields { Malformed, max_width }

// The length of a symbol's code, or 0 if it has none. A code can only be longer than 57 bits if the
// usages add up to more than 10^12, which is more than memory holds.
pub type Length = u8 where it <= max_width

// The width of a Length in a file.
pub const length_bits = 6

// Returns the lengths that make the data as short as any prefix code could. If only one symbol is
// used, it still takes a bit, so that a short file can't stand for endless data.
pub fn best_lengths(usages: [Int]) -> List<Length> {
  var lengths = List.filled(usages.size, Length(0))
  var used = List.filled_by(usages.size, symbol => symbol)
  used.retain(symbol => usages[symbol] > 0)
  used.sort_by_int(symbol => usages[symbol])

  depths = leaf_depths(used.map(symbol => usages[symbol]))
  for i, symbol in used { lengths[symbol] = Length(max(depths[i], 1)) }
  lengths
}

// Builds a Huffman tree on sorted weights. The inner nodes are made in order of weight too, so the
// lightest node is always the next leaf or the next inner node.
fn leaf_depths(take weights: List<Int>) -> List<Int> {
  leaf_count = weights.size
  if leaf_count == 0 { return [] }

  node_count = 2 * leaf_count - 1
  var parents = List.filled(node_count, 0), next_leaf = 0, next_inner = leaf_count
  for parent in leaf_count..node_count {
    var weight = 0
    for _ in 0..2 {
      is_leaf = next_leaf < leaf_count
        and (next_inner == parent or weights[next_leaf] <= weights[next_inner])
      edit child = if is_leaf { next_leaf } else { next_inner }
      weight += weights[child]
      parents[child] = parent
      child += 1
    }

    weights.push(weight)
  }

  var depths = List.filled(node_count, 0)
  for node in reverse 0..node_count - 1 { depths[node] = depths[parents[node]] + 1 }
  depths.truncate(leaf_count)
  depths
}

// How many of a code's first bits are used to look up the shortest length that it could have.
const lookup_bits = 12

// Codes are handed out in order of length and then of symbol. Once they're padded with zeros to
// `max_width` bits, those of each length fill one range of numbers.
pub type Code {
  pub readonly lengths: List<Length>,
  words: List<Int>,                 // Each symbol's code, above its length.
  pub readonly symbols: List<u32>,  // The symbols that have codes, in the order of their codes.
  // For each length, how far a code is above its place in `symbols`.
  offsets: [Int; max_width + 1],
  floors: [Int; max_width + 2],  // For each length, its first padded code.
  shortest: [Length; 1 << lookup_bits],
}
  claim @words.size == @lengths.size
    and every symbol, word in @words { (word == 0) == (@lengths[symbol] == 0) }

pub fn Code.for_usages(usages: [Int]) -> Code {
  Code.of(best_lengths(usages)) else panic("Huffman's lengths fit in a prefix code")
}

// Returns none if there are more short codes than a prefix code has room for.
pub fn Code.of(take lengths: List<Length>) -> Code? {
  var counts = [0; max_width + 1]
  for length in lengths { counts[length] += 1 }

  var firsts = [0; max_width + 2], floors = [0; max_width + 2]
  for length in 1..=max_width {
    room = ((1 << max_width) - floors[length]) >> (max_width - length)
    if counts[length] > room { return none }
    firsts[length + 1] = firsts[length] + counts[length]
    floors[length + 1] = floors[length] + (counts[length] << (max_width - length))
  }

  var words = List.filled(lengths.size, 0), symbols = List.filled(firsts[max_width + 1], u32(0))
  var handed_out = [0; max_width + 1]
  for symbol, length in lengths {
    if length == 0 { continue }
    word = (floors[length] >> (max_width - length)) + handed_out[length]
    words[symbol] = (word << length_bits) | length
    symbols[firsts[length] + handed_out[length]] = u32(symbol)
    handed_out[length] += 1
  }

  var offsets = [0; max_width + 1], shortest = [Length(max_width); 1 << lookup_bits]
  for length in reverse 1..=max_width {
    offsets[length] = (floors[length] >> (max_width - length)) - firsts[length]
    (from, to) = (floors[length], floors[length + 1])
    step = 1 << (max_width - lookup_bits)
    shortest[from.ceil_div(step)..to.ceil_div(step)].fill(Length(length))
  }

  Code { lengths, words, symbols, offsets, floors, shortest }
}

pub inline fn Code.has(self, symbol: Int) -> Bool { @lengths[symbol] > 0 }

// There has to be room for the code.
pub inline fn Code.write(self, edit out: BitString, symbol: Int) {
  word = @words[symbol]
  out.put(u64(word >> length_bits), word & ((1 << length_bits) - 1))
}

// Writes each of the symbols that has a code, and returns the positions of the others.
pub fn Code.write_all(self, symbols: [u32], edit out: BitString) -> List<Int> {
  claim every at in result { 0 <= at < symbols.size and @lengths.get(symbols[at]) == 0 }

  var codeless = List<Int>(), string = replace(edit out, BitString.new())
  string.reserve(max_width * symbols.size)
  for at, symbol in symbols {
    if @words[symbol] == 0 { codeless.push(at) } else { @write(edit string, symbol) }
  }

  out = string.trimmed()
  codeless
}

// Reads the code at a bit's position, and moves past it. `bytes` counts as followed by zeros, so
// the caller has to check that the position hasn't passed their end.
pub inline fn Code.read(self, bytes: [u8], edit position: Int) -> u32 fails Malformed {
  @symbols[@read_place(bytes, edit position)]
}

// Like `read`, but returns the symbol's place in `symbols`, where the commonest are close together.
pub inline fn Code.read_place(self, bytes: [u8], edit position: Int) -> Int fails Malformed {
  padded = Int(bits.peek_at(bytes, position) >> (64 - max_width))
  var length = @shortest[padded >> (max_width - lookup_bits)]
  while padded >= @floors[length + 1] {
    if length == max_width { fail Malformed {} }
    length += 1
  }

  position += length
  (padded >> (max_width - length)) - @offsets[length]
}

// The lengths are all that a reader needs to rebuild the code.
pub fn Code.write_lengths(self, edit out: Writer) {
  for length in @lengths { out.put(length, length_bits) }
}

pub fn read_lengths(edit input: Reader, count: Size) -> Code fails Malformed {
  var lengths = List<Length>()
  for _ in 0..count {
    lengths.push(Length.of(fields.read_fixed(edit input, length_bits)) else fail Malformed {})
  }

  Code.of(lengths) else fail Malformed {}
}
