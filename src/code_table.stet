// The code table: the products that training saw, the bundles, and a prefix code for them all.
//
//   names     the products, in order
//   bundles   for each, a count (its size less one) and its products at a fixed width. A 0 ends them
//   lengths   of the code for each product and then each bundle
import crc
import cursor/bits { Reader, Writer }
import ./basket_text
import ./baskets
import ./batch { Product, are_in_order }
import ./bundles { Bundles, Symbol }
import ./index { Entry, Index, are_sound }
import ./fields { Malformed }
import ./prefix_code { Code }

pub type CodeTable {
  pub readonly names: List<Text>,
  pub readonly bundles: Bundles,
  pub readonly code: Code,
}
  claim are_in_order(@names) and @bundles.product_count == @names.size

// Makes the table that has these bundles, oldest first. `usages` has one for each product by
// itself, and then for each bundle.
pub fn CodeTable.new(take names: List<Text>, chosen: [List<Product>], usages: [Int]) -> CodeTable {
  proved require are_in_order(names)
  require usages.size == names.size + chosen.size

  var bundles = Bundles.new(names.size)
  for members in chosen { bundles.add(members) }
  CodeTable { names, bundles, code: Code.for_usages(usages) }
}

// Returns the table with more products, which have no codes. The symbols keep their order, so each
// of the others keeps its code.
pub fn CodeTable.with_products(self, more: [Text]) -> CodeTable {
  claim every name in @names + more { result.names.has(name) }

  var names = (@names + more).sorted()
  names.dedup()
  positions = baskets.positions_in(names, @names)
  var bundles = Bundles.new(names.size), lengths = List.filled(names.size, prefix_code.Length(0))
  for product, position in positions { lengths[position] = @code.lengths[product] }
  for symbol in @names.size..@bundles.symbol_count() {
    bundles.add(@bundles.members(symbol).map(product => positions[product]))
    lengths.push(@code.lengths[symbol])
  }

  code = Code.of(lengths) else panic("the codes are as long as they were")
  CodeTable { names, bundles, code }
}

pub spec fn CodeTable.has_codes_for(self, entries: [Entry]) -> Bool {
  every entry in entries {
    entry.symbol() < @names.size or (@code.lengths.get(entry.symbol()) else 0) > 0
  }
}

// Returns an index of the bundles that have codes, to cover baskets with. The codes' lengths show
// how popular each product is.
pub fn CodeTable.index(self) -> Index {
  claim are_sound(result.entries, @bundles) and @has_codes_for(result.entries)

  var popularity = List.filled(@names.size, 0)
  for symbol in @code.symbols {
    share = 1 << (fields.max_width - @code.lengths[symbol])
    for product in @bundles.members(symbol) { popularity[product] += share }
  }

  var index = Index.new(popularity)
  for symbol in @names.size..@bundles.symbol_count() {
    if @code.has(symbol) { index.add(Symbol(symbol), @bundles.members(symbol)) }
  }

  index
}

// Returns a hash by which a packed file names the table that it needs.
pub fn CodeTable.fingerprint(self) -> Int {
  var out = Writer.new()
  @write(edit out)
  Int(crc.crc64(0, out.finish()) >> (64 - fields.max_width))
}

// Returns how many bits a bundle of this size adds to a table.
pub fn bundle_bits(size: Size, product_count: Size) -> Int {
  fields.count_bits(size - 1) + size * fields.width_for(product_count) + prefix_code.length_bits
}

pub fn CodeTable.write(self, edit out: Writer) {
  write_names(edit out, @names)
  for symbol in @names.size..@bundles.symbol_count() {
    fields.write_count(edit out, @bundles.size_of(symbol) - 1)
    for product in @bundles.members(symbol) {
      fields.write_fixed(edit out, product, fields.width_for(@names.size))
    }
  }

  fields.write_count(edit out, 0)
  @code.write_lengths(edit out)
}

pub fn read(edit input: Reader) -> CodeTable fails Malformed {
  names = read_names(edit input)
  var bundles = Bundles.new(names.size)
  loop {
    size = fields.read_count(edit input) + 1
    if size == 1 { break }

    var members = List<Product>()
    for _ in 0..size {
      product = fields.read_fixed(edit input, fields.width_for(names.size))
      if product >= names.size or members.last() is some(last) and product <= last {
        fail Malformed {}
      }

      members.push(Product(product))
    }

    bundles.add(members)
  }

  code = prefix_code.read_lengths(edit input, bundles.symbol_count())
  CodeTable { names, bundles, code }
}

// Writes how many sorted names there are. Then for each, it writes how many bytes it shares with
// the one before, how many more it has, and those bytes.
pub fn write_names(edit out: Writer, names: [Text]) {
  fields.write_count(edit out, names.size)
  for i, name in names {
    shared = if i == 0 { 0 } else { name.bytes.common_prefix(names[i - 1]).size }
    fields.write_count(edit out, shared)
    fields.write_count(edit out, name.size - shared)
    for byte in name.bytes[shared..] { out.put(byte, 8) }
  }
}

pub fn read_names(edit input: Reader) -> List<Text> fails Malformed {
  claim if succeeds { are_in_order(result) }

  var names = List<Text>(), bytes = List<u8>()
  for _ in 0..fields.read_list_size(edit input) {
    shared = fields.read_count(edit input)
    if shared > bytes.size { fail Malformed {} }
    bytes.truncate(shared)
    for _ in 0..fields.read_count(edit input) { bytes.push(u8(fields.read_fixed(edit input, 8))) }

    name = bytes.utf8() else fail Malformed {}
    if not basket_text.is_name(name) or names.last() is some(last) and name <= last {
      fail Malformed {}
    }

    names.push(name)
  }

  names
}
