// A record for each training basket, of the symbols that cover it. They're packed so that looking
// at one takes few cache lines.
//
// A basket's record is a run of 16-bit words. The first has how many narrow symbols there are, and
// the second how many wide ones. The wide ones follow, in two words each, and then the narrow ones,
// in no order. A narrow symbol is a product whose number fits in a word. A bundle is wide, but
// stands for at least two products, so a record never outgrows its first size.
import masks
import parallel
import cpu/simd512
import ./baskets { Baskets }
import ./batch { Product }
import ./bundles { Symbol }

// A basket's number here, which isn't its place in the input. Some numbers aren't used.
pub type Basket = u32

// A basket of more products than this teaches no bundles, as README.md says, since its pairs are as
// many as the square of its size. Such a basket is called oversized. It still uses bundles and
// counts toward their worth, but its cover is kept in order as slots, and its record only says
// where.
pub const teaching_limit = 1000

// A product in a basket, and the symbol that covers it.
pub data Slot { product: Product, symbol: Symbol }

// How many words are copied or searched at once. Any list of records is padded by this many.
pub const row_size = 32

const header_size = 2

// An oversized basket's record has this as its number of wide symbols. The first of them is its
// place among the oversized ones.
const oversized_mark = 0xffff

// How many words apart the records of each class are. The last is for oversized baskets.
const strides: List<Int> = [8, 16].list()
  + List.filled_by((header_size + 2 * teaching_limit).ceil_div(row_size), i => (i + 1) * row_size)
  + [8]

const oversized_class = strides.size - 1

// The baskets of a group are in one class. Only a class's last group has unused numbers.
const group_size = 1024

// `first` is where the group's baskets start in `places`.
data Group { start: Int, stride: u16, count: u16, first: u32 }

pub type Records {
  words: List<u16>,
  groups: List<Group>,
  places: List<u32>,                // Where each basket was in the input.
  pub readonly narrow_count: Size,  // The symbols below this are narrow.
  oversized: List<List<Slot>>,
  first_oversized: Int,
  journal: Journal? = none,
}

// The records that have been replaced, each followed by its replacement. `words` is padded.
pub type Journal { words: List<u16> = [], end: Size = 0 }

// A journal is given up if it would take more than this share of the records' room.
const journal_share = 6

// Starts with each product by itself.
pub fn Records.new(training: Baskets) -> Records {
  narrow_count = min(training.names.size, 1 << 16)
  classes = sort_into_classes(training, if narrow_count < training.names.size { 2 } else { 1 })
  var groups = List<Group>(), places = List<u32>(), end = 0, first_oversized = 0
  places.reserve_exact(training.count())
  for class, members in take classes {
    first_oversized = groups.size * group_size
    for some_members in members.chunks(group_size) {
      groups.push(Group {
        start: end,
        stride: u16(strides[class]),
        count: u16(some_members.size),
        first: u32(places.size),
      })

      places.extend(some_members)
      end += (strides[class] * some_members.size).round_up(row_size)
    }
  }

  var words = List.filled(end + 2 * row_size, u16(0))
  bounds = groups.map(group => group.start) + [end]
  oversized = parallel.map_parts(edit words, bounds, (number, edit records) => {
    group = groups[number]
    var found = List<List<Slot>>()
    training.each_of(places[group.first..][..group.count], (i, products) => {
      edit record = records[i * group.stride..]
      if products.size <= teaching_limit { return write_products(products, edit record) }
      write_header(0, oversized_mark, edit record)
      write_wide(u32(number * group_size + i - first_oversized), 0, edit record)
      found.push(products.map(product => Slot { product, symbol: product }))
    })

    found
  })

  Records { words, groups, places, narrow_count, oversized: oversized.flatten(), first_oversized }
}

// Returns the places of the baskets in each class.
fn sort_into_classes(training: Baskets, words_per_item: Int) -> List<List<u32>> {
  class_by_size = List.filled_by(teaching_limit + 2, size => {
    if size > teaching_limit { return oversized_class }
    strides.find_where(stride => stride >= header_size + words_per_item * size)
      else panic("the strides go that far")
  })

  var classes = List.filled(strides.size, List<u32>())
  for number in 0..training.batch_count() {
    for i, size in training.sizes(number) {
      classes[class_by_size[min(size, teaching_limit + 1)]].push(u32(training.first_of(number) + i))
    }
  }

  classes
}

pub fn Records.count(self) -> Size { @places.size }

// Every basket's number is below this.
pub fn Records.limit(self) -> Size { @groups.size * group_size }

pub fn Records.place_of(self, basket: Basket) -> Int {
  @places[@groups[basket / group_size].first + basket % group_size]
}

// Returns how many products a basket has, if there are no bundles yet.
pub inline fn Records.first_size(self, basket: Basket) -> Int {
  if basket % group_size >= @groups[basket / group_size].count { return 0 }
  record = @record(basket)
  if record.is_oversized() {
    @slots(record).size
  } else {
    Int(record.narrow_count) + record.wide_count
  }
}

// Visits a basket's products, in no order, if there are no bundles yet. An unused number has none.
pub inline fn Records.each_product(self, basket: Basket, visit: fn(Product)) {
  if basket % group_size >= @groups[basket / group_size].count { return }
  record = @record(basket)
  if record.is_oversized() {
    for slot in @slots(record) { visit(slot.product) }
  } else {
    for word in record.narrow() { visit(word) }
    for i in 0..record.wide_count { visit(record.wide(i)) }
  }
}

// The products are sorted, so any wide ones are last.
inline fn write_products(products: [Product], edit out: [u16]) {
  var narrow = products.size
  while narrow > 0 and products[narrow - 1] > 0xffff {
    narrow -= 1
    write_wide(products[narrow], products.size - narrow - 1, edit out)
  }

  write_header(narrow, products.size - narrow, edit out)
  edit singles = out[narrow_start(products.size - narrow)..][..narrow]
  for i in 0..narrow { singles[i] = u16(products[i]) }
}

pub inline fn write_header(narrow: Int, wide: Int, edit record: [u16]) {
  (record[0], record[1]) = (u16(narrow), u16(wide))
}

pub inline fn narrow_start(wide: Int) -> Int { header_size + 2 * wide }

// Writes a record's wide symbol.
pub inline fn write_wide(symbol: Symbol, number: Int, edit record: [u16]) {
  record[header_size + 2 * number] = u16.wrap(symbol)
  record[header_size + 2 * number + 1] = u16(symbol >> 16)
}

// `words` starts with the record, and goes on for at least a row past it.
pub data Record { words: [u16], narrow_count: u16, wide_count: u16 }

pub inline fn Record.of(words: [u16]) -> Record {
  Record { words, narrow_count: words[0], wide_count: words[1] }
}

pub inline fn Record.is_oversized(self) -> Bool { @wide_count == oversized_mark }

pub inline fn Record.size(self) -> Size { narrow_start(@wide_count) + @narrow_count }

pub inline fn Record.wide(self, number: Int) -> Symbol {
  Symbol(@words[header_size + 2 * number]) | (Symbol(@words[header_size + 2 * number + 1]) << 16)
}

// The wide symbols, and whatever follows them.
pub inline fn Record.wide_onward(self) -> [u16] { @words[header_size..] }

// The narrow symbols, and whatever follows them.
pub inline fn Record.narrow_onward(self) -> [u16] { @words[narrow_start(@wide_count)..] }

pub inline fn Record.narrow(self) -> [u16] { @narrow_onward()[..@narrow_count] }

pub inline fn Record.has(self, symbol: Symbol, narrow_count: Size) -> Bool {
  if symbol < narrow_count {
    find_word(@narrow_onward(), @narrow_count, u16(symbol)) < @narrow_count
  } else {
    any i in 0..@wide_count { @wide(i) == symbol }
  }
}

pub inline fn Record.has_any(self, is_wanted: fn(Symbol) -> Bool) -> Bool {
  @narrow().any(word => is_wanted(word)) or any i in 0..@wide_count { is_wanted(@wide(i)) }
}

// Returns where a word is among the first `count`, or else a number that's at least `count`.
pub inline fn find_word(words: [u16], count: Int, word: u16) -> Int {
  var at: Size = 0
  loop {
    row = words[at..at + row_size]
    found = masks.bitmask_x32(k => row[k] == word)
    if at + row_size >= count or found != 0 { return at + found.trailing_zeros() }
    at += row_size
  }
}

// Copies at least `count` words, in whole rows.
pub inline fn copy_rows(from: [u16], count: Int, edit to: [u16]) {
  var at: Size = 0
  loop {
    to[at..at + row_size].copy_from(from[at..at + row_size])
    at += row_size
    if at >= count { break }
  }
}

// Returns where a basket's record starts, and its stride.
inline fn locate(groups: [Group], basket: Basket) -> (Int, Int) {
  group = groups[basket / group_size]
  (group.start + Int(basket % group_size) * group.stride, group.stride)
}

pub inline fn Records.record(self, basket: Basket) -> Record {
  Record.of(@words[locate(@groups, basket).0..])
}

pub fn Records.has_oversized(self) -> Bool { not @oversized.is_empty() }

// Returns the most words that writing a new record for one of these baskets can touch. They have to
// be in order, so that the widest comes last, but for any oversized ones.
pub fn Records.room_for(self, baskets: [Basket]) -> Size {
  widest = baskets.last_where(basket => basket < @first_oversized)
  stride = if widest is some(basket) { locate(@groups, basket).1 } else { strides[oversized_class] }
  stride + 2 * row_size
}

// The record has to be an oversized basket's.
pub fn Records.slots(self, record: Record) -> [Slot] { @oversized[record.wide(0)] }

// How many baskets ahead a record is fetched.
const lead = 32

// A few records are copied before their turns, so that reading whole rows of one touches no other
// line of memory.
const stage_count = 32

// Calls `visit` with each of these baskets, which are in order. `stage` is scratch space.
pub inline fn Records.visit_each(
  self,
  baskets: [Basket],
  edit stage: List<u16>,
  visit: fn(Basket, Record),
) {
  stage.grow_to(min(baskets.size, stage_count) * @room_for(baskets), 0)
  edit words = stage[..]
  @fetch_first(baskets)
  for first in 0..baskets.size by stage_count {
    staged = baskets[first..min(first + stage_count, baskets.size)]
    var starts = [u16(0); stage_count], end = 0
    for i, basket in staged {
      (start, stride) = locate(@groups, basket)
      copy_stride(@words[start..start + stride], edit words[end..end + stride])
      starts[i] = u16(end)
      end += stride
    }

    // Asking for many records at once would stall, so one is asked for with each visit.
    for i, basket in staged {
      if baskets.get(first + i + lead) is some(later) { @fetch(later) }
      visit(basket, Record.of(words[starts[i]..]))
    }
  }
}

pub inline fn Records.fetch_first(self, baskets: [Basket]) {
  for basket in baskets.first_items(lead) { @fetch(basket) }
}

inline fn Records.fetch(self, basket: Basket) {
  (start, stride) = locate(@groups, basket)
  @words.prefetch(start)
  for more in row_size..stride by row_size { @words.prefetch(start + more) }
}

inline fn copy_stride(from: [u16], edit to: [u16]) {
  require from.size == to.size

  if from.size >= row_size {
    copy_rows(from, from.size, edit to)
  } else {
    to[..8].copy_from(from[..8])
    to[to.size - 8..].copy_from(from[from.size - 8..])
  }
}

// New records for some baskets, which are in order. The records follow one another, and are padded
// by their `room_for`.
pub data Rewrite { baskets: List<Basket> = [], words: List<u16> = [] }

// This many rewrites of separate ranges are worth sharing among the cores.
const least_to_share = 4

// Makes rewrites that aren't empty. If there's a `newcomer`, it's the first wide symbol of each
// record.
pub fn Records.replace(edit self, rewrites: [read Rewrite], newcomer: Symbol?) {
  if edit @journal is some(journal) {
    for rewrite in rewrites { journal.add(rewrite, @words, @groups, newcomer) }
    if journal.end > @words.size / journal_share { @journal = none }
  }

  var apart = min(1, rewrites.size)
  while apart < rewrites.size
      and rewrites[apart].baskets[0] > rewrites[apart - 1].baskets.last_items(1)[0] {
    apart += 1
  }

  if apart < least_to_share { apart = 0 }

  groups = @groups[..]
  if apart > 0 {
    bounds = rewrites[..apart].map(rewrite => locate(groups, rewrite.baskets[0]).0) + [@words.size]
    parallel.parts(
      edit @words,
      bounds,
      (i, edit words) => write_records(rewrites[i], newcomer, groups, bounds[i], edit words),
    )
  }

  for rewrite in rewrites[apart..] { write_records(rewrite, newcomer, groups, 0, edit @words) }
}

// `words` starts `offset` words into the records.
simd fn write_records(
  rewrite: Rewrite,
  newcomer: Symbol?,
  groups: [Group],
  offset: Int,
  edit words: [u16],
) {
  simd512.enable()
  for at in 0..rewrite.words.size by row_size { rewrite.words.prefetch(at) }
  for basket in rewrite.baskets { words.prefetch(locate(groups, basket).0 - offset) }

  var at: Size = 0
  for basket in rewrite.baskets {
    (start, stride) = locate(groups, basket)
    edit record = words[start - offset..][..stride]
    copy_stride(rewrite.words[at..at + stride], edit record)
    if newcomer is some(symbol) { write_wide(symbol, 0, edit record) }
    at += Record.of(rewrite.words[at..]).size()
  }
}

pub fn Records.start_journal(edit self) { @journal = Journal {} }

// Ends the journal. It's none if it wasn't started, or was given up.
pub fn Records.take_journal(edit self) -> Journal? { @journal.take() }

fn Journal.add(edit self, rewrite: Rewrite, words: [u16], groups: [Group], newcomer: Symbol?) {
  for basket in rewrite.baskets { words.prefetch(locate(groups, basket).0) }

  var at: Size = 0
  for basket in rewrite.baskets {
    after = Record.of(rewrite.words[at..])
    @add_record(Record.of(words[locate(groups, basket).0..]))
    @add_record(after)
    if newcomer is some(symbol) { write_wide(symbol, 0, edit @words[@end - after.size()..]) }
    at += after.size()
  }
}

fn Journal.add_record(edit self, record: Record) {
  @words.grow_to(@end + record.size() + row_size, 0)
  @words[@end..][..record.size()].copy_from(record.words[..record.size()])
  @end += record.size()
}

pub inline fn Journal.each_edit(self, visit: fn(Record, Record)) {
  var at: Size = 0
  while at < @end {
    before = Record.of(@words[at..])
    after = Record.of(@words[at + before.size()..])
    visit(before, after)
    at += before.size() + after.size()
  }
}

// Covers these products of an oversized basket with a symbol.
pub fn Records.set_slots(edit self, basket: Basket, products: [Product], symbol: Symbol) {
  set_slots(edit @oversized[basket - @first_oversized], products, symbol)
}

pub fn set_slots(edit slots: [Slot], products: [Product], symbol: Symbol) {
  for product in products { slots[position_of(slots, product)].symbol = symbol }
}

// Returns the symbol that covers a product, if the oversized basket has it.
pub inline fn owner_of(slots: [Slot], product: Product) -> Symbol? {
  slot = try slots.get(position_of(slots, product))
  if slot.product == product { slot.symbol } else { none }
}

// Returns where the product is in an oversized basket, or else where it would go.
inline fn position_of(slots: [Slot], product: Product) -> Int {
  slots.partition_point(slot => slot.product < product)
}
