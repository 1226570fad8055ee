// Reads baskets as text. Each line is a basket, such as `pasta*2, tomato sauce`.
part proofs/basket_text

import masks
import parallel
import ./baskets { Baskets, Numbering, Stored }
import ./batch { Batch, Multiple, Product, Quantity, named_amount, quantity_at }
import ./dictionary { Dictionary, Key }
import ./line_rules {
  all_fields, fields_in, has_items, has_lines, has_totals, is_item, lines_in, name_in, quantity_in,
  starts_of, total_in, without_last_newline,
}

pub table Problem | message: Str {
  no_name         | "an item has no name"
  bad_name        | "a name has to be UTF-8, with no control characters"
  bad_quantity    | "a quantity has to be a whole number from 1 to 4,294,967,295"
  too_many_of_one | "one product's quantities add up to more than 4,294,967,295"
}

pub data BadLine { line: Int, problem: Problem }

BadLine is Shown {
  fn text(self) -> Text { "line {@line}: {@problem.message}" }
}

pub const byte_order_mark = "\u{feff}"

// How many bytes a thread parses at a time.
pub const default_piece_size = 256 << 10

// Collects baskets from text that arrives in parts. Until `finish`, products are numbered in the
// order that they first appear.
pub type Parser {
  products: Dictionary = Dictionary.new(),
  batches: List<Stored> = [],
  numberings: List<Numbering> = [],
  line_count: Int = 0,
  sources: ProofOnly<List<Source>> = proof_only([]),
}
  claim are_tidy(@products.listed())
  claim @batches.size == @numberings.size == @sources.size
  claim every i, source in @sources {
    has_lines(@batches[i].contents, lines_in(source.text), source.names)
      and source.is_numbered(@numberings[i], @products.listed())
  }

// The text of each piece that has been added.
pub spec fn Parser.texts(self) -> [List<u8>] { @sources.map(source => source.text) }

pub fn Parser.new() -> Parser {
  claim result.texts().is_empty()

  Parser {}
}

// Adds whole lines. Only the last line of the last part may lack its newline.
pub fn Parser.add(edit self, text: [u8], piece_size: Size = default_piece_size) fails BadLine {
  claim if succeeds {
    added = joined(@texts()[(old self).texts().size..])
    (old self).texts().is_prefix_of(@texts())
      and (added == text or byte_order_mark.bytes + added == text)
  }

  lines = if @line_count == 0 { text.strip_prefix(byte_order_mark) else text } else { text }
  parts = split_at_lines(lines, piece_size)
  @add_pieces(parallel.map(parts, part => @parse_piece(part)))
}

// The piece was parsed by this parser, now or earlier.
pub spec fn Parser.can_add(self, piece: Piece) -> Bool {
  piece.source.names[..piece.known].is_prefix_of(@products.listed())
}

pub fn Parser.add_pieces(edit self, take pieces: List<Piece>) fails BadLine {
  proved require every piece in pieces { @can_add(piece) }
  claim if succeeds {
    @texts() == (old self).texts() + (old pieces).map(piece => piece.text())
  }

  for piece in take pieces {
    invariant (old @products).listed().is_prefix_of(@products.listed())

    @add_piece(piece)
  }
}

fn Parser.add_piece(edit self, take piece: Piece) fails BadLine {
  proved require @can_add(piece)
  claim (old @products).listed().is_prefix_of(@products.listed())
  claim if succeeds { @texts() == (old self).texts() + [(old piece).text()] }

  Piece { baskets, known, new_names, problem, source } = take piece
  @line_count += baskets.count
  if problem is some(found) { fail BadLine { line: @line_count + 1, problem: found } }

  @numberings.push(Numbering { known, others: add_names(new_names, edit @products) })
  @batches.push(baskets)
  @sources = proof_only(@sources + [source])
}

fn add_names(names: [List<u8>], edit products: Dictionary) -> List<Product> {
  proved require are_tidy(names) and are_tidy(products.listed())
  claim (old products).listed().is_prefix_of(products.listed()) and are_tidy(products.listed())
  claim result.size == names.size
    and every i, product in result { products.listed().get(product) == names[i] }

  var numbers = List<Product>()
  for name in names { numbers.push(products.add(name)) }

  numbers
}

pub fn Parser.finish(take self) -> Baskets {
  // There's a basket for each line, in order, with as many of every name as that line has.
  claim result.batches.size == (old self).texts().size
  claim every i, text in (old self).texts() {
    made = result.batches[i].contents
    has_totals(made, made.labels(result.names), lines_in(text))
  }

  Parser { products, batches, numberings, sources, .. } = take self
  names = products.names().map(name => as_text(name))
  prove every i, source in sources {
    has_totals(
      batches[i].contents,
      numberings[i].labels(batches[i].contents, names),
      lines_in(source.text),
    )
  } by {
    lines_have_totals(batches[i].contents, source, numberings[i], products.listed(), names)
  }

  Baskets.of(names, batches, numberings)
}

fn as_text(name: [u8]) -> Text {
  claim result.bytes == name

  name.utf8() else panic("each name was checked")
}

pub fn parse(text: [u8]) -> Baskets fails BadLine {
  var parser = Parser.new()
  parser.add(text)
  parser.finish()
}

// Whether a text can be a product's name, or a receipt's or a card's number.
pub fn is_name(name: Str) -> Bool {
  not name.is_empty()
    and name == name.trim()
    and not name.contains(byte_order_mark)
    and name.chars.all(c => c is not '\u{0}'..='\u{1f}' | '\u{7f}'..='\u{9f}')
}

// Whether a name can be written in a basket's line, and would be read back unchanged.
pub fn fits_in_line(name: Str) -> Bool { not name.has(',') and not name.has('*') }

spec fn joined(pieces: [[u8]]) -> [u8] { pieces.flat_map(piece => piece) }

// Cuts the text after the first newline that's at least `size` bytes into each piece.
fn split_at_lines(text: [u8], size: Size) -> List<[u8]> {
  claim joined(result) == text and every i in 0..result.size - 1 { result[i].last() == '\n' }

  var pieces = List<[u8]>(), start = 0
  while start < text.size {
    invariant every i, piece in pieces {
      piece.last() == '\n' or i == pieces.size - 1 and start == text.size
    }

    from = min(start + size, text.size)
    end = min(from + text[from..].find_or_end('\n') + 1, text.size)
    pieces.push(text[start..end])
    start = end
  }

  pieces
}

// The baskets in some lines, as they were scanned. The parser had `known` products, and the new
// names are numbered from there.
pub type Piece {
  baskets: Stored,
  known: Size,
  new_names: List<List<u8>>,
  problem: Problem?,  // What's wrong with the line after those in `baskets`.
  source: ProofOnly<Source>,
}
  // Unless it has a problem, a piece has just the baskets of its text.
  claim @problem is not none or has_lines(@baskets.contents, lines_in(@source.text), @source.names)
  claim @known <= @source.names.size
    and @source.names[@known..] == @new_names
    and are_tidy(@new_names)

pub spec fn Piece.text(self) -> List<u8> { @source.text }

// A piece while it's being read.
type Reading { batch: Batch = Batch {}, new_names: Map<List<u8>, ()> = Map() }
  claim every name, _ in @new_names { is_tidy(name) }

// The names that the products of a reading stand for.
spec fn Parser.names_in(self, reading: Reading) -> [List<u8>] {
  @products.listed() + reading.new_names.entry_list().map(entry => entry.key)
}

// Parses whole lines from after the first, to be added once those before them have been.
pub fn Parser.parse_piece(self, text: [u8]) -> Piece {
  claim result.text() == text and @can_add(result)

  @parse_quickly(text) catch _ { none } else @parse_plainly(text)
}

fn Parser.piece_of(self, text: ProofOnly<List<u8>>, reading: Reading, problem: Problem?) -> Piece {
  proved require problem is not none or has_lines(reading.batch, lines_in(text), @names_in(reading))
  claim result.text() == text and @can_add(result)

  Piece {
    baskets: Stored.of(reading.batch),
    known: @products.size(),
    new_names: reading.new_names.keys(),
    problem,
    source: proof_only(Source { text, names: @names_in(reading) }),
  }
}

fn Parser.parse_plainly(self, text: [u8]) -> Piece {
  claim result.text() == text and @can_add(result)

  var reading = Reading {}
  spec var done = lines_in(text)[..0]
  for line in (text.strip_suffix("\n") else text).split('\n') {
    invariant done + _rest.remaining() == lines_in(text)
    invariant has_lines(reading.batch, done, @names_in(reading))
      and has_no_later_multiple(reading.batch)

    @read_line(line, proof_only(all_fields(done)), edit reading) catch problem {
      return @piece_of(proof_only(text), reading, problem)
    }

    spec done = done + [line]
  }

  @piece_of(proof_only(text), reading, none)
}

// `earlier` has the fields of the lines before it.
fn Parser.read_line(self, line: [u8], earlier: ProofOnly<List<List<u8>>>, edit reading: Reading)
    fails Problem {
  proved require has_items(reading.batch, earlier, @names_in(reading))
    and has_no_later_multiple(reading.batch)
  claim if succeeds {
    has_items(reading.batch, earlier + fields_in(line), @names_in(reading))
      and has_no_later_multiple(reading.batch)
      and reading.batch.starts == old reading.batch.starts + [reading.batch.products.size]
  }

  var totals = Map<Product, Int>()
  if not line.trim().is_empty() {
    spec var done = line.parts(',')[..0]
    for field in line.split(',') {
      invariant done + _rest.remaining() == line.parts(',')
      invariant has_items(reading.batch, earlier + done, @names_in(reading))
        and has_no_later_multiple(reading.batch)

      (product, quantity) = @read_field(field, edit reading)
      prove has_items(reading.batch, earlier + done, @names_in(reading))
      edit total = totals.get_or_insert(product, 0)
      total += quantity
      if Quantity.of(total) is none { fail :too_many_of_one }
      proof unlisted_is_one(reading.batch.multiples, reading.batch.products.size)
      reading.batch.add_item(product, quantity)

      spec done = done + [field]
    }
  }

  reading.batch.end_basket()
}

fn Parser.read_field(self, field: [u8], edit reading: Reading) -> (Product, Quantity)
    fails Problem {
  claim reading.batch == old reading.batch
    and @names_in(old reading).is_prefix_of(@names_in(reading))
  claim if succeeds { is_item(field, result.0, result.1, @names_in(reading)) }

  (name, digits) = field.cut('*')
  quantity: Quantity = if digits is some(text) { parse_quantity(text.trim()) } else { 1 }
  (@product_named(name.trim(), edit reading), quantity)
}

// Takes no branch for an ordinary item, which is a short name that's known, perhaps with a space
// before it and a quantity of one digit. It leaves a piece to `parse_plainly` if there's anything
// wrong with it, or if a line's quantities are large enough that they might add up to too many.
simd fn Parser.parse_quickly(self, text: [u8]) -> Piece? fails Problem {
  claim if succeeds and result is some(piece) { piece.text() == text and @can_add(piece) }

  if text.size > u32.max_value() / 9 { return none }
  ends = field_ends(text)
  var sheet = Sheet.new(ends.size), reading = Reading {}
  var guesses = [Guess {}; block_size], first: Size = 0
  while first < ends.size {
    block = ends[first..min(first + block_size, ends.size)]
    guess_block(text, sheet.next, block, edit guesses)
    for found in guesses[..block.size] { @products.prefetch(found.key) }
    for i, end in block {
      invariant sheet.has_read(text, ends, first + i, @names_in(reading))

      if not @read_next(text, end, guesses[i], edit sheet, edit reading) { return none }
    }

    first += block.size
  }

  spec whole = sheet
  reading.batch = sheet.finish()
  proof sheet_has_lines(whole, text, reading.batch, @names_in(reading))
  @piece_of(proof_only(text), reading, none)
}

// Reads the sheet's next field, which goes up to `end`. Returns false if its line's quantities
// might add up to too many.
inline fn Parser.read_next(
  self,
  text: [u8],
  end: u32,
  guessed: Guess,
  edit sheet: Sheet,
  edit reading: Reading,
) -> Bool fails Problem {
  proved require sheet.is_true_to(text, @names_in(reading))
  proved require is_one_field(text, sheet.next, end) and guessed.is_fair(text, sheet.next, end)
  claim if succeeds and result {
    sheet.is_true_to(text, @names_in(reading)) and sheet.next == end + 1
  }

  proof one_more_cut(sheet.cut, text, sheet.next, end)
  is_last = end == text.size or text[end] == '\n'
  if @products.find_quickly(guessed.key) is some(product) {
    sheet.add(product, guessed.quantity)
  } else if not (is_last and sheet.is_line_empty() and text[sheet.next..end].trim().is_empty()) {
    (product, quantity) = @read_field(text[sheet.next..end], edit reading)
    prove sheet.has_its_fields(@names_in(reading))
    if not sheet.has_room_for(quantity) { return false }
    sheet.add(product, quantity)
  }

  sheet.cut = proof_only(sheet.cut.after(text, sheet.next, end))
  sheet.end_field(end, is_last)
  true
}

// The items and lines that have been read quickly. The lists have room for every field, and are in
// use up to `items` and `lines`. `next` is where the next field starts in the text.
type Sheet {
  products: List<Product>,
  quantities: List<u32>,
  starts: List<Int>,
  items: Size = 0,
  lines: Size = 0,
  next: Size = 0,
  unguessed: Int = 0,  // The total of the quantities in `unguessed_line` that had to be parsed.
  unguessed_line: Int = 0,
  cut: ProofOnly<Cut> = proof_only(Cut { line_start: 0, done: [], open: [] }),
}

inline fn Sheet.new(field_count: Size) -> Sheet {
  Sheet {
    products: List.filled(field_count, Product(0)),
    quantities: List.filled(field_count, u32(0)),
    starts: List.filled(field_count + 1, 0),
  }
}

inline fn Sheet.is_line_empty(self) -> Bool { @starts[@lines] == @items }

// Counts a quantity that wasn't guessed. Any other field might add 9 to the same product.
inline fn Sheet.has_room_for(edit self, quantity: u32) -> Bool {
  if replace(edit @unguessed_line, @lines) != @lines { @unguessed = 0 }
  @unguessed += quantity
  @unguessed + 9 * @products.size <= u32.max_value()
}

inline fn Sheet.add(edit self, product: Product, quantity: u32) {
  (@products[@items], @quantities[@items]) = (product, quantity)
  @items += 1
}

// Moves past a field's comma or newline, without a branch on which it is.
inline fn Sheet.end_field(edit self, end: u32, is_last: Bool) {
  @starts[@lines + 1] = @items
  @lines += Int(is_last)
  @next = Int(end) + 1
}

inline fn Sheet.finish(take self) -> Batch {
  var sheet = take self
  sheet.starts.truncate(sheet.lines + 1)
  sheet.products.truncate(sheet.items)
  Sheet { starts, products, quantities, items, .. } = take sheet
  Batch { starts, products, multiples: batch.multiples_in(quantities[..items]) }
}

// How many items are looked up together, so that their trips to memory overlap.
const block_size = 128

// What an item is if it's an ordinary one. That's so if its key is a known name's.
data Guess { key: Key = dictionary.no_key, quantity: u32 = 0 }

spec fn Guess.is_fair(self, text: [u8], start: Int, end: Int) -> Bool {
  name = @key.name()
  @key != Key {}
    and (name.is_empty()
      or not is_tidy(name)
      or 0 <= start <= end <= text.size and is_field(text[start..end], name, @quantity))
}

// Guesses at the fields with these ends, the first of which begins at `start`.
inline fn guess_block(text: [u8], start: Size, ends: [u32], edit guesses: [Guess; block_size]) {
  proved require ends.size <= block_size
  claim are_fair(guesses, text, start, ends, ends.size)

  var next = start
  for i, end in ends {
    invariant next == (if i == 0 { start } else { ends[i - 1] + 1 })
      and are_fair(guesses, text, start, ends, i)

    guesses[i] = guess(text, replace(edit next, Int(end) + 1), end)
  }
}

inline fn guess(text: [u8], start: Size, end: Size) -> Guess {
  claim result.is_fair(text, start, end)

  if end - start < 2 or start > text.size - 17 { return Guess {} }
  first = start + Int(text[start] == ' ')
  has_quantity = text[end - 2] == '*'
  quantity = if has_quantity { text[end - 1] -% '0' } else { 1 }
  size = end - 2 * Int(has_quantity) - first
  if not (1 <= quantity <= 9 and 0 < size <= dictionary.longest_short) { return Guess {} }

  key = Key.of(text[first..first + 16], size)
  prove if is_tidy(key.name()) { is_field(text[start..end], key.name(), quantity) } by {
    ordinary_field(text[start..end], first - start, first - start + size, quantity)
  }

  Guess { key, quantity }
}

// Returns where each comma and each line's end is.
inline fn field_ends(text: [u8]) -> List<u32> {
  claim are_field_ends(text, result)

  var ends = List<u32>(), count: Size = 0, at: Size = 0
  while at + 64 <= text.size {
    // Only the first `count` ends mean anything. The rest are written over or cut off.
    invariant are_ends_before(text, ends, count, at)

    var found = masks.bitmask_x64(k => (text[at + k] == ',') | (text[at + k] == '\n'))
    if ends.size < count + 64 { ends.grow_to(count + 4096, 0) }
    var next = count
    spec var written = count
    spec var from = 0
    count += found.count_ones()

    // Eight are written at a time, whether or not there are as many, to save a branch for each.
    loop {
      invariant every k in 0..64 {
        has_bit(found, k) == (k >= from and is_separator(text[at + k]))
      }

      for slot in next..next + 8 {
        invariant written <= slot
          and (found == 0 or written == slot)
          and written + found.count_ones() == count
        invariant 0 <= from <= 64 and are_ends_before(text, ends, written, at + from)
        invariant every k in 0..64 {
          has_bit(found, k) == (k >= from and is_separator(text[at + k]))
        }

        bit = masks.first_set_bit(found)
        prove every k in at + from..at + bit {
          not has_bit(found, k - at) and not is_separator(text[k])
        }

        proof one_bit_fewer(found)
        ends[slot] = u32(at + bit)
        spec written += Int(found != 0)
        spec from = if found != 0 { bit + 1 } else { from }
        found = masks.clear_first_set_bit(found)
      }

      if found == 0 { break }
      next += 8
    }

    prove every k in at + from..at + 64 { not has_bit(found, k - at) and not is_separator(text[k]) }
    at += 64
  }

  ends.truncate(count)
  for i in at..text.size {
    invariant are_ends_before(text, ends, ends.size, i)

    if text[i] is ',' | '\n' { ends.push(u32(i)) }
  }

  if not text.ends_with("\n") { ends.push(u32(text.size)) }
  ends
}

fn Parser.product_named(self, name: [u8], edit reading: Reading) -> Product fails Problem {
  proved require is_tidy(name)
  claim reading.batch == old reading.batch
    and @names_in(old reading).is_prefix_of(@names_in(reading))
  claim if succeeds { @names_in(reading).get(result) == name }

  if @products.find(name) is some(product) { return product }
  count = reading.new_names.size
  position = reading.new_names.position_or_insert(name, ())
  if position == count { check_name(name) }
  Product(@products.size() + position)
}

fn parse_quantity(digits: [u8]) -> Quantity fails Problem {
  number = digits.parse_digits(10) else fail :bad_quantity
  Quantity.of(number) else fail :bad_quantity
}

fn check_name(bytes: [u8]) fails Problem {
  if bytes.is_empty() { fail :no_name }
  name = bytes.utf8() else fail :bad_name
  if not is_name(name) { fail :bad_name }
}
