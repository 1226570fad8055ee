// Numbers the products' names in the order that they're added, and finds short ones quickly.
import ./batch { Product }

// The longest name that fits in a Key.
pub const longest_short = 15

// A short name's bytes, padded with zeros, and then its size. A long name's key is all zeros.
pub data Key { low: u64 = 0, high: u64 = 0 }

// The name that a key spells.
pub spec fn Key.name(self) -> [u8] {
  range_list(0, min(@high >> 56, longest_short)).map(at => @byte(at))
}

spec fn Key.byte(self, at: Int) -> u8 {
  if 0 <= at < 8 {
    u8.wrap(@low >> (8 * at))
  } else if 8 <= at < 16 {
    u8.wrap(@high >> (8 * at - 64))
  } else {
    0
  }
}

// No name has this key.
pub const no_key = Key { low: 1 }

// For each size of name, the bits of a Key that it fills.
const filled_bits = List.filled_by(longest_short + 1, size => {
  ones = List.filled(size, u8(0xff)) + List.filled(16 - size, u8(0))
  Key { low: ones.load_le64(0), high: ones.load_le64(8) }
})

// `bytes` starts with the name, and may go on past it.
pub inline fn Key.of(bytes: [u8], size: Int) -> Key {
  require bytes.size == 16, 0 < size <= longest_short
  claim result.name() == bytes[..size]

  key = Key {
    low: bytes.load_le64(0) & filled_bits[size].low,
    high: (bytes.load_le64(8) & filled_bits[size].high) | (u64(size) << 56),
  }

  prove key.high >> 56 == size
  prove every at in 0..size { key.byte(at) == bytes[at] }
  key
}

inline fn Key.hash(self) -> Int {
  mixed = @low ^ (@high *% 0x9e37_79b9_7f4a_7c15)
  Int(((mixed ^ (mixed >> 32)) *% 0xd6e8_feb8_6659_fd93) >> 30)
}

// `products` has every name. `slots` is only a shortcut to the short ones, and leaves out any whose
// slots are all taken. Each holds a position in `keys`, which is a product plus 1, or else 0.
pub type Dictionary {
  products: Map<List<u8>, Product> = Map(),
  keys: List<Key> = [Key {}],
  slots: List<u32> = List.filled(64, u32(0)),
}
  // A name's number is its position, and a key is its name's or else blank.
  claim every i, entry in @products.entry_list() { entry.value == i }
  claim @keys.size == @products.size + 1 and @keys[0] == Key {}
  claim every i, entry in @products.entry_list() {
    @keys[i + 1] == Key {} or @keys[i + 1].name() == entry.key and entry.key.size > 0
  }

// The names, in the order of their numbers.
pub spec fn Dictionary.listed(self) -> [List<u8>] { @products.entry_list().map(entry => entry.key) }

const slots_per_name = 4
const most_probes = 4

pub fn Dictionary.new() -> Dictionary {
  claim result.listed().is_empty()

  Dictionary {}
}

pub fn Dictionary.size(self) -> Size {
  claim result == @listed().size

  @products.size
}

pub fn Dictionary.names(self) -> List<List<u8>> {
  claim result == @listed()

  @products.keys()
}

pub inline fn Dictionary.find(self, name: [u8]) -> Product? {
  claim if result is some(product) { @listed().get(product) == name }

  @products.get(name)
}

// Starts to fetch what `find_quickly` will need.
pub inline fn Dictionary.prefetch(self, key: Key) {
  @keys.prefetch(@slots[key.hash() & (@slots.size - 1)])
}

// May return none for a name that `find` would find.
pub inline fn Dictionary.find_quickly(self, key: Key) -> Product? {
  claim if result is some(product) {
    key == Key {} or key.name().size > 0 and @listed().get(product) == key.name()
  }

  home = key.hash()
  for probe in 0..most_probes {
    position = @slots[(home + probe) & (@slots.size - 1)]
    if @keys[position] == key { return position - 1 }
  }

  none
}

// Returns the name's number, which is the next one if it's new.
pub fn Dictionary.add(edit self, name: [u8]) -> Product {
  claim @listed().get(result) == name
  claim @listed() == (old self).listed() or @listed() == (old self).listed() + [name]

  if @find(name) is some(known) { return known }

  product = Product(@products.size)
  @products[name] = product
  var key = Key {}
  if 0 < name.size <= longest_short {
    var padded = [u8(0); 16]
    padded[..name.size].copy_from(name)
    key = Key.of(padded, name.size)
  }

  @keys.push(key)
  if slots_per_name * @size() <= @slots.size {
    @place(@size())
  } else {
    @slots = List.filled(2 * @slots.size, u32(0))
    for position in 1..@keys.size { @place(position) }
  }

  product
}

fn Dictionary.place(edit self, position: Int) {
  if @keys[position] == Key {} { return }
  home = @keys[position].hash()
  for probe in 0..most_probes {
    edit slot = @slots[(home + probe) & (@slots.size - 1)]
    if slot == 0 {
      slot = u32.of(position) else return
      return
    }
  }
}

test "a name keeps its number, and the shortcut never gives another" (names: List<List<u8>>) {
  var dictionary = Dictionary.new(), model = List<List<u8>>()
  for name in names + names {
    model.push_unique(name)
    expect Int(dictionary.add(name)) == model.find(name)
  }

  for name in names.flat_map(name => [name, name + [u8(0)]].list()) {
    if not 0 < name.size <= longest_short { continue }
    found = dictionary.find_quickly(Key.of((name + List.filled(16, u8(7)))[..16], name.size))
    expect found is none or found == dictionary.find(name)
  }
}

test "nearly every barcode is found by the shortcut" {
  var dictionary = Dictionary.new()
  barcodes = List.filled_by(1000, i => "{5_000_000_000_000 + i}")
  for barcode in barcodes { _ = dictionary.add(barcode) }
  expect barcodes.count(code => dictionary.find_quickly(Key.of(code + "   ", 13)) is none) < 20
}
