// The symbols that cover each training basket, packed so that looking at one takes few cache lines.
//
// A basket's record is a run of 16-bit words. The first has how many narrow symbols there are in
// its low byte, and how many wide ones in its high byte. The wide ones follow, in two words each,
// and then the narrow ones, in no order. A narrow symbol is a product whose number fits in a word.
// A bundle is wide, but stands for at least two products, so a record never outgrows its first
// size.
import masks
import parallel
import ./baskets { Basket, Baskets }
import ./batch { Product }
import ./bundles { Symbol }

// A longer basket has no record, and is kept in order as slots.
pub const longest_record = 128

// A product in a long basket, and the symbol that covers it.
pub data Slot { product: Product, symbol: Symbol }

// How many words are copied or searched at once. Any list of records is padded by this many.
pub const row_size = 32

// The most words that writing one record can touch.
pub const record_room = 1 + 2 * longest_record + 2 * row_size

// The first word of a long basket.
const long_header = u16(0xffff)

// A record's place is kept as a small offset from its group's.
const group_size = 128

pub type Covers {
  words: List<u16>,
  group_starts: List<Int>,
  offsets: List<u16>,
  pub readonly narrow_count: Size,  // The symbols below this are narrow.
  long: Map<Basket, List<Slot>>,
}

// How many groups a thread fills at a time.
const groups_per_part = 256

// Starts with each product by itself.
pub fn Covers.new(training: Baskets) -> Covers {
  narrow_count = min(training.names.size, 1 << 16)
  words_per_item = if narrow_count < training.names.size { 2 } else { 1 }
  var group_starts = List<Int>(), offsets = List<u16>(), end = 0
  offsets.reserve_exact(training.count())
  for number in 0..training.batch_count() {
    for size in training.sizes(number) {
      if offsets.size % group_size == 0 { group_starts.push(end) }
      offsets.push(u16(end - group_starts[offsets.size / group_size]))
      end += 1 + if size <= longest_record { words_per_item * Int(size) } else { 0 }
    }
  }

  var words = List.filled(end + row_size, u16(0))
  bounds = List.filled_by(group_starts.size.ceil_div(groups_per_part) + 1, part => {
    group_starts.get(part * groups_per_part) else end
  })

  long = parallel.map_parts(edit words, bounds, (part, edit records) => {
    var found = List<(Basket, List<Slot>)>()
    first = part * groups_per_part * group_size
    last = min(first + groups_per_part * group_size, training.count())
    training.each_batch_in(first, last, (before, batch, from, to) => {
      for i in from..to {
        start = group_starts[(before + i) / group_size] + offsets[before + i] - bounds[part]
        if batch.at(i).size <= longest_record {
          write_products(batch.at(i), edit records[start..])
        } else {
          records[start] = long_header
          found.push(
            (Basket(before + i), batch.at(i).map(product => Slot { product, symbol: product }))
          )
        }
      }
    })

    found
  })

  Covers { words, group_starts, offsets, narrow_count, long: Map.of_pairs(long.flatten()) }
}

// The products are sorted, so any wide ones are last.
inline fn write_products(products: [Product], edit out: [u16]) {
  var narrow = products.size
  while narrow > 0 and products[narrow - 1] > 0xffff {
    narrow -= 1
    write_wide(products[narrow], products.size - narrow - 1, edit out)
  }

  out[0] = header(narrow, products.size - narrow)
  edit singles = out[narrow_start(products.size - narrow)..][..narrow]
  for i in 0..narrow { singles[i] = u16(products[i]) }
}

pub inline fn header(narrow: Int, wide: Int) -> u16 { u16(narrow + 256 * wide) }

pub inline fn narrow_start(wide: Int) -> Int { 1 + 2 * wide }

// Writes a record's wide symbol.
pub inline fn write_wide(symbol: Symbol, number: Int, edit record: [u16]) {
  record[1 + 2 * number] = u16.wrap(symbol)
  record[2 + 2 * number] = u16(symbol >> 16)
}

// `words` starts with the record, and goes on for at least a row past it.
pub data Record { words: [u16], narrow_count: u8, wide_count: u8 }

pub inline fn Record.of(words: [u16]) -> Record {
  Record { words, narrow_count: u8.wrap(words[0]), wide_count: u8(words[0] >> 8) }
}

pub inline fn Record.is_long(self) -> Bool { @wide_count > longest_record }

pub inline fn Record.size(self) -> Size { narrow_start(@wide_count) + @narrow_count }

pub inline fn Record.wide(self, number: Int) -> Symbol {
  Symbol(@words[1 + 2 * number]) | (Symbol(@words[2 + 2 * number]) << 16)
}

// The narrow symbols, and whatever follows them.
pub inline fn Record.narrow_onward(self) -> [u16] { @words[narrow_start(@wide_count)..] }

pub inline fn Record.narrow(self) -> [u16] { @narrow_onward()[..@narrow_count] }

pub inline fn Record.has(self, symbol: Symbol, narrow_count: Size) -> Bool {
  if symbol < narrow_count {
    find_word(@narrow_onward(), @narrow_count, u16(symbol)) < @narrow_count
  } else {
    any i in 0..@wide_count { @wide(i) == symbol }
  }
}

// Returns where a word is among the first `count`, or else a number that's at least `count`.
pub inline fn find_word(words: [u16], count: Int, word: u16) -> Int {
  var at: Size = 0
  loop {
    row = words[at..at + row_size]
    found = masks.bitmask_x32(k => row[k] == word)
    if at + row_size >= count or found != 0 { return at + found.trailing_zeros() }
    at += row_size
  }
}

// Copies at least `count` words, in whole rows.
pub inline fn copy_rows(from: [u16], count: Int, edit to: [u16]) {
  var at: Size = 0
  loop {
    to[at..at + row_size].copy_from(from[at..at + row_size])
    at += row_size
    if at >= count { break }
  }
}

inline fn Covers.start(self, basket: Basket) -> Int {
  @group_starts[basket / group_size] + @offsets[basket]
}

pub inline fn Covers.record(self, basket: Basket) -> Record { Record.of(@words[@start(basket)..]) }

pub fn Covers.long_baskets(self) -> List<Basket> { @long.keys() }

pub fn Covers.slots(self, basket: Basket) -> [Slot] { @long[basket] }

// How many baskets ahead a record is fetched.
const lead = 16

// Calls `visit` with each of these baskets. They're far apart, so each is fetched ahead of its
// turn.
pub inline fn Covers.visit_each(self, baskets: [Basket], visit: fn(Basket, Record)) {
  for basket in baskets.first_items(lead) { @fetch(basket) }
  for i, basket in baskets {
    if i + 2 * lead < baskets.size { @offsets.prefetch(baskets[i + 2 * lead]) }
    if i + lead < baskets.size { @fetch(baskets[i + lead]) }
    visit(basket, @record(basket))
  }
}

inline fn Covers.fetch(self, basket: Basket) {
  start = @start(basket)
  @words.prefetch(start)
  @words.prefetch(start + row_size)
}

// Replaces the records of these baskets with those in `records`, which follow one another. If
// there's a `newcomer`, it's the first wide symbol of each.
pub simd fn Covers.replace(edit self, baskets: [Basket], records: [u16], newcomer: Symbol?) {
  var at: Size = 0
  for basket in baskets.first_items(lead) { @fetch(basket) }
  for i, basket in baskets {
    if i + 2 * lead < baskets.size { @offsets.prefetch(baskets[i + 2 * lead]) }
    if i + lead < baskets.size { @fetch(baskets[i + lead]) }
    (start, size) = (@start(basket), Record.of(records[at..]).size())
    if size <= row_size {
      // The row goes on into other baskets, whose words are put back as they were.
      from = records[at..at + row_size]
      edit to = @words[start..start + row_size]
      var row = [u16(0); row_size]
      for k in 0..row_size {
        row[k] = if u16(k) < u16(size) { from[k] } else { to[k] }
      }

      to.copy_from(row)
    } else {
      @words[start..start + size].copy_from(records[at..at + size])
    }

    if newcomer is some(symbol) { write_wide(symbol, 0, edit @words[start..]) }
    at += size
  }
}

// Covers these products of a long basket with a symbol.
pub fn Covers.set_slots(edit self, basket: Basket, products: [Product], symbol: Symbol) {
  edit slots = @long[basket]
  for product in products { slots[position_of(slots, product)].symbol = symbol }
}

// Returns where the product is in a long basket, or else where it would go.
pub inline fn position_of(slots: [Slot], product: Product) -> Int {
  slots.partition_point(slot => slot.product < product)
}
