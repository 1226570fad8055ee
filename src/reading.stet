// Reads the baskets of a packed file, any range at a time. packed.stet describes the format.
import cursor/bits
import ./basket_text
import ./batch { Batch, Multiple, Product, Quantity }
import ./code_table { CodeTable }
import ./fields { Malformed }
import ./marks { Mark, Spacing }
import ./number_list { NumberList }
import ./prefix_code { Code }
import ./till_numbers { Numbers }

// A file whose sections have been found, and fit together. Each basket is checked as it's read.
pub type Contents {
  pub readonly table: CodeTable,
  body: [u8],
  pub readonly start: Int,  // The position of the first bit after the table.
  stray_gaps: NumberList,
  strays: NumberList,
  sizes: NumberList,
  code_sizes: List<u8>,
  codes: List<Mark>,  // A code's value is how many products it stands for.
  quantity_gaps: NumberList,
  excesses: NumberList,
  pub readonly numbers: List<Numbers>?,
  // The products that a basket's line can't name, which a table from a till export may have.
  unprintable: Set<Product>,
}

pub fn Contents.new(
  body: [u8],
  start: Int,
  take table: CodeTable,
  has_numbers: Bool,
  spacing: Spacing,
) -> Contents fails Malformed {
  stray_gaps = NumberList.new(body, start, spacing)
  strays = NumberList.new(body, stray_gaps.end().position, spacing)
  sizes = NumberList.new(body, strays.end().position, spacing)
  coded_items = sizes.end().total
  code_sizes = small_sizes(table)
  codes = survey_codes(body, sizes.end().position, table, code_sizes, coded_items, spacing)
  quantity_gaps = NumberList.new(body, codes[codes.size - 1].position, spacing)
  excesses = NumberList.new(body, quantity_gaps.end().position, spacing)

  stray_count = strays.end().count
  var rest = bits.reader(body)
  rest.skip(excesses.end().position) catch _ { fail Malformed {} }
  numbers = if has_numbers { some(till_numbers.read(body, edit rest)) } else { none }
  if rest.align() != 0
      or rest.remaining() > 0
      or has_numbers and numbers?.size != sizes.end().count
      or stray_gaps.end().count != stray_count
      or stray_count > 0 and stray_gaps.end().total >= sizes.end().count
      or codes[codes.size - 1].total != coded_items
      or quantity_gaps.end().count != excesses.end().count
      or items_passed(quantity_gaps.end()) > coded_items + stray_count {
    fail Malformed {}
  }

  unprintable = if has_numbers { Set<Product>() } else { unprintable_in(table.names) }
  Contents {
    table,
    body,
    start,
    stray_gaps,
    strays,
    sizes,
    code_sizes,
    codes,
    quantity_gaps,
    excesses,
    numbers,
    unprintable,
  }
}

fn unprintable_in(names: [Text]) -> Set<Product> {
  var products = Set<Product>()
  for product, name in names {
    if not basket_text.fits_in_line(name) { products.add(Product(product)) }
  }

  products
}

// Returns how many products each code stands for, in the order of the codes. These are read at
// random, so they're kept small, and it's 0 for a bundle that's too large for that.
fn small_sizes(table: CodeTable) -> List<u8> {
  table.code.symbols.map(symbol => u8.of(table.bundles.size_of(symbol)) else 0)
}

inline fn size_at(place: Int, sizes: [u8], table: CodeTable) -> Int {
  if sizes[place] > 0 { sizes[place] } else { table.bundles.size_of(table.code.symbols[place]) }
}

fn survey_codes(
  body: [u8],
  start: Int,
  table: CodeTable,
  sizes: [u8],
  items: i128,
  spacing: Spacing,
) -> List<Mark> fails Malformed {
  marks.survey(
    start,
    8 * body.size,
    spacing,
    mark => mark.total >= items,
    (edit position) => {
      size_at(table.code.read_place(body, edit position), sizes, table)
    },
  )
}

// How many items there are up to the last multiple before a mark in the quantities' gaps.
fn items_passed(mark: Mark) -> i128 { mark.total + mark.count }

pub fn Contents.count(self) -> Size { @sizes.end().count }

pub fn Contents.stray_count(self) -> Size { @strays.end().count }

pub fn Contents.code_bits(self) -> Int { @codes[@codes.size - 1].position - @codes[0].position }

// Returns the baskets from `first` up to `end`, in the standard order.
pub fn Contents.batch(self, first: Int, end: Int) -> Batch fails Malformed {
  require 0 <= first <= end <= @count()
  claim if succeeds {
    result.is_standard() and result.starts.size - 1 == end - first
  }

  var size_mark = @sizes.mark_at(@body, first), batch = Batch {}
  coded_before = size_mark.total
  batch.starts.reserve(end - first)
  var item_count = 0
  for basket in first..end {
    invariant batch.starts.size - 1 == basket - first

    size = @sizes.read(@body, edit size_mark)
    if size > @table.names.size { fail Malformed {} }
    item_count += size
    batch.starts.push(item_count)
  }

  batch.products = @coded_products(coded_before, batch.starts)
  strays_before = @add_strays(first, edit batch)

  // Sorting adds up a product that's repeated, and no writer would have repeated one.
  listed = batch.products.size
  batch.sort()
  if batch.products.size < listed { fail Malformed {} }
  if not @unprintable.is_empty() and batch.products.any(product => @unprintable.has(product)) {
    fail Malformed {}
  }

  batch.multiples = @multiples(Int(coded_before) + strays_before, listed)
  batch
}

// Returns the mark that has `items` coded products before it.
fn Contents.code_mark_at(self, items: i128) -> Mark fails Malformed {
  var mark = marks.last_where(@codes, earlier => earlier.total <= items)
  while mark.total < items {
    mark.advance((edit position) => {
      size_at(@table.code.read_place(@body, edit position), @code_sizes, @table)
    })
  }

  if mark.total > items { fail Malformed {} }
  mark
}

// Reads the codes that follow `skipped` products. None of them may span two baskets.
fn Contents.coded_products(self, skipped: i128, starts: [Int]) -> List<Product> fails Malformed {
  count = starts[starts.size - 1]
  (first, end) = (@code_mark_at(skipped), @code_mark_at(skipped + count))
  middle = marks.last_where(@codes, mark => 2 * mark.count <= first.count + end.count)
  places = read_places(
    @table.code,
    @body,
    first,
    if middle.count < first.count { first } else { middle },
    end,
  )

  expand(places, @table, @code_sizes, starts)
}

// Each code has to wait for the length of the one before, so the two halves are read side by side.
fn read_places(code: Code, body: [u8], first: Mark, middle: Mark, end: Mark) -> List<u32>
    fails Malformed {
  var places = List.filled(end.count - first.count, u32(0))
  var front_position = first.position, back_position = middle.position
  places.edit_split(middle.count - first.count, (edit front, edit back) => {
    both = min(front.size, back.size)
    for i in 0..both {
      front[i] = u32(code.read_place(body, edit front_position))
      back[i] = u32(code.read_place(body, edit back_position))
    }

    for edit place in front[both..] { place = u32(code.read_place(body, edit front_position)) }
    for edit place in back[both..] { place = u32(code.read_place(body, edit back_position)) }
  })

  places
}

// Puts each symbol where its products go, and then goes back to spell out the bundles. That takes
// no branch on whether a symbol is one.
fn expand(places: [u32], table: CodeTable, sizes: [u8], starts: [Int]) -> List<Product>
    fails Malformed {
  count = starts[starts.size - 1]
  var products = List.filled(count, Product(0)), is_start = List.filled(count, false)
  var bundles = List.filled(count / 2 + 1, 0), bundle_count: Size = 0, at: Size = 0
  symbols = table.code.symbols[..]
  for place in places {
    size = size_at(place, sizes, table)
    products[at] = symbols[place]
    is_start[at] = true
    bundles[bundle_count] = at
    bundle_count += Int(size > 1)
    at += size
  }

  if not starts.all(start => start == count or is_start[start]) { fail Malformed {} }
  for start in bundles[..bundle_count] {
    for i, product in table.bundles.members(products[start]) { products[start + i] = product }
  }

  products
}

// Adds the strays to a batch that starts at basket `first`, and returns how many come before it.
fn Contents.add_strays(self, first: Int, edit batch: Batch) -> Int fails Malformed {
  claim batch.starts.size == old batch.starts.size

  var mark = @stray_gaps.last_mark_where(earlier => earlier.total < first), owners = List<Int>()
  var before = mark.count
  while mark.count < @stray_gaps.end().count {
    @stray_gaps.read(@body, edit mark)
    if mark.total >= first + batch.count() { break }
    if mark.total < first { before += 1 } else { owners.push(Int(mark.total) - first) }
  }

  if owners.is_empty() { return before }
  var whole = Batch {}, stray_mark = @strays.mark_at(@body, before)
  for basket in 0..batch.count() {
    whole.products.extend(batch.at(basket))
    while owners.get(stray_mark.count - before) == basket {
      product = @strays.read(@body, edit stray_mark)
      if product >= @table.names.size { fail Malformed {} }
      whole.products.push(Product(product))
    }

    whole.end_basket()
  }

  batch = whole
  before
}

// Returns the multiples among `count` items, which follow `skipped` others.
fn Contents.multiples(self, skipped: Int, count: Int) -> List<Multiple> fails Malformed {
  var mark = @quantity_gaps.last_mark_where(earlier => items_passed(earlier) <= skipped)
  var excess_mark = @excesses.mark_at(@body, mark.count), multiples = List<Multiple>()
  while mark.count < @quantity_gaps.end().count {
    @quantity_gaps.read(@body, edit mark)
    excess = @excesses.read(@body, edit excess_mark)
    at = Int(items_passed(mark)) - 1 - skipped
    if at >= count { break }
    quantity = Quantity.of(excess + 2) else fail Malformed {}
    if at >= 0 { multiples.push(Multiple { at, quantity }) }
  }

  multiples
}
