// Reads baskets as text. Each line is a basket, such as `pasta*2, tomato sauce`.
import masks
import parallel
import ./baskets { Baskets, Numbering, Stored }
import ./batch { Batch, Product, Quantity }
import ./dictionary { Dictionary, Key }

pub table Problem | message: Str {
  no_name         | "an item has no name"
  bad_name        | "a name has to be UTF-8, with no control characters"
  bad_quantity    | "a quantity has to be a whole number from 1 to 4,294,967,295"
  too_many_of_one | "one product's quantities add up to more than 4,294,967,295"
}

pub data BadLine { line: Int, problem: Problem }

BadLine is Shown {
  fn text(self) -> Text { "line {@line}: {@problem.message}" }
}

const byte_order_mark = "\u{feff}"

// How many bytes a thread parses at a time.
pub const default_piece_size = 256 << 10

// Collects baskets from text that arrives in parts. Until `finish`, products are numbered in the
// order that they first appear.
pub type Parser {
  products: Dictionary = Dictionary.new(),
  batches: List<Stored> = [],
  numberings: List<Numbering> = [],
  line_count: Int = 0,
}

pub fn Parser.new() -> Parser { Parser {} }

// Adds whole lines. Only the last line of the last part may lack its newline.
pub fn Parser.add(edit self, text: [u8], piece_size: Size = default_piece_size) fails BadLine {
  lines = if @line_count == 0 { text.strip_prefix(byte_order_mark) else text } else { text }
  @add_pieces(parallel.map(split_at_lines(lines, piece_size), part => @parse_piece(part)))
}

pub fn Parser.add_pieces(edit self, take pieces: List<Piece>) fails BadLine {
  for piece in take pieces {
    @line_count += piece.baskets.count
    if piece.problem is some(problem) { fail BadLine { line: @line_count + 1, problem } }

    others = piece.new_names.map(name => @products.add(name))
    @numberings.push(Numbering { known: piece.known, others })
    @batches.push(take piece.baskets)
  }
}

pub fn Parser.finish(take self) -> Baskets {
  Parser { products, batches, numberings, .. } = take self
  names = products.names().map(name => "{name.utf8() else panic("each name was checked")}")
  Baskets.of(names, batches, numberings)
}

pub fn parse(text: [u8]) -> Baskets fails BadLine {
  var parser = Parser.new()
  parser.add(text)
  parser.finish()
}

// Whether a name can be written in a basket's line, and would be read back unchanged.
pub fn is_name(name: Str) -> Bool {
  not name.is_empty()
    and name == name.trim()
    and not name.contains(byte_order_mark)
    and name.chars.all(c => c is not ',' | '*' | '\u{0}'..='\u{1f}' | '\u{7f}'..='\u{9f}')
}

// Cuts the text after the first newline that's at least `size` bytes into each piece.
fn split_at_lines(text: [u8], size: Size) -> List<[u8]> {
  var pieces = List<[u8]>(), start = 0
  while start < text.size {
    from = min(start + size, text.size)
    end = min(from + text[from..].find_or_end('\n') + 1, text.size)
    pieces.push(text[start..end])
    start = end
  }

  pieces
}

// The baskets in some lines, as they were scanned. The parser had `known` products, and the new
// names are numbered from there.
pub type Piece {
  baskets: Stored,
  known: Size,
  new_names: List<List<u8>>,
  problem: Problem?,  // What's wrong with the line after those in `baskets`.
}

// A piece while it's being read.
data Reading { batch: Batch = Batch {}, new_names: Map<List<u8>, ()> = Map() }

// Parses whole lines from after the first, to be added once those before them have been.
pub fn Parser.parse_piece(self, text: [u8]) -> Piece {
  @parse_quickly(text) catch _ { none } else @parse_plainly(text)
}

fn Parser.piece_of(self, reading: Reading, problem: Problem?) -> Piece {
  baskets = Stored.of(reading.batch)
  Piece { baskets, known: @products.size(), new_names: reading.new_names.keys(), problem }
}

fn Parser.parse_plainly(self, text: [u8]) -> Piece {
  var reading = Reading {}
  for line in (text.strip_suffix("\n") else text).split('\n') {
    @read_line(line, edit reading) catch problem { return @piece_of(reading, problem) }
  }

  @piece_of(reading, none)
}

fn Parser.read_line(self, line: [u8], edit reading: Reading) fails Problem {
  var totals = Map<Product, Int>()
  if not line.trim().is_empty() {
    for field in line.split(',') {
      (product, quantity) = @read_field(field, edit reading)
      edit total = totals.get_or_insert(product, 0)
      total += quantity
      if Quantity.of(total) is none { fail :too_many_of_one }
      reading.batch.add_item(product, quantity)
    }
  }

  reading.batch.end_basket()
}

fn Parser.read_field(self, field: [u8], edit reading: Reading) -> (Product, Quantity)
    fails Problem {
  (name, digits) = field.cut('*')
  quantity: Quantity = if digits is some(text) { parse_quantity(text.trim()) } else { 1 }
  (@product_named(name.trim(), edit reading), quantity)
}

// Takes no branch for an ordinary item, which is a short name that's known, perhaps with a space
// before it and a quantity of one digit. It leaves a piece to `parse_plainly` if there's anything
// wrong with it, or if a line's quantities are large enough that they might add up to too many.
simd fn Parser.parse_quickly(self, text: [u8]) -> Piece? fails Problem {
  if text.size > u32.max_value() / 9 { return none }
  ends = field_ends(text)
  var products = List.filled(ends.size, Product(0)), quantities = List.filled(ends.size, u32(0))
  var starts = List.filled(ends.size + 1, 0), reading = Reading {}
  var next: Size = 0, items: Size = 0, lines: Size = 0, large = 0, large_line = 0
  var guesses = [Guess {}; block_size]
  for block in ends.chunks(block_size) {
    var after = next
    for i, end in block {
      guesses[i] = guess(text, replace(edit after, Int(end) + 1), end)
    }

    for found in guesses[..block.size] { @products.prefetch(found.key) }

    for i, end in block {
      start = replace(edit next, Int(end) + 1)
      is_last = end == text.size or text[end] == '\n'
      if @products.find_quickly(guesses[i].key) is some(product) {
        (products[items], quantities[items]) = (product, guesses[i].quantity)
        items += 1
      } else if not (is_last and starts[lines] == items and text[start..end].trim().is_empty()) {
        (product, quantity) = @read_field(text[start..end], edit reading)
        if replace(edit large_line, lines) != lines { large = 0 }
        large += quantity
        if large + 9 * ends.size > u32.max_value() { return none }
        (products[items], quantities[items]) = (product, quantity)
        items += 1
      }

      starts[lines + 1] = items
      lines += Int(is_last)
    }
  }

  starts.truncate(lines + 1)
  products.truncate(items)
  reading.batch = Batch { starts, products, multiples: batch.multiples_in(quantities[..items]) }
  @piece_of(reading, none)
}

// How many items are looked up together, so that their trips to memory overlap.
const block_size = 128

// What an item is if it's an ordinary one. That's so if its key is a known name's.
data Guess { key: Key = dictionary.no_key, quantity: u32 = 0 }

inline fn guess(text: [u8], start: Size, end: Size) -> Guess {
  if end - start < 2 or start > text.size - 17 { return Guess {} }
  first = start + Int(text[start] == ' ')
  has_quantity = text[end - 2] == '*'
  quantity = if has_quantity { text[end - 1] -% '0' } else { 1 }
  size = end - 2 * Int(has_quantity) - first
  if not (1 <= quantity <= 9 and 0 < size <= dictionary.longest_short) { return Guess {} }
  Guess { key: Key.of(text[first..first + 16], size), quantity }
}

// Returns where each comma and each line's end is.
inline fn field_ends(text: [u8]) -> List<u32> {
  var ends = List<u32>(), count: Size = 0, at: Size = 0
  while at + 64 <= text.size {
    var found = masks.bitmask_x64(k => (text[at + k] == ',') | (text[at + k] == '\n'))
    if ends.size < count + 64 { ends.grow_to(count + 4096, 0) }
    var next = count
    count += found.count_ones()

    // Eight are written at a time, whether or not there are as many, to save a branch for each.
    loop {
      for edit end in ends[next..next + 8] {
        end = u32(at + masks.first_set_bit(found))
        found = masks.clear_first_set_bit(found)
      }

      if found == 0 { break }
      next += 8
    }

    at += 64
  }

  ends.truncate(count)
  for i in at..text.size {
    if text[i] is ',' | '\n' { ends.push(u32(i)) }
  }

  if not text.ends_with("\n") { ends.push(u32(text.size)) }
  ends
}

fn Parser.product_named(self, name: [u8], edit reading: Reading) -> Product fails Problem {
  if @products.find(name) is some(product) { return product }
  count = reading.new_names.size
  position = reading.new_names.position_or_insert(name, ())
  if position == count { check_name(name) }
  Product(@products.size() + position)
}

fn parse_quantity(digits: [u8]) -> Quantity fails Problem {
  number = digits.parse_digits(10) else fail :bad_quantity
  Quantity.of(number) else fail :bad_quantity
}

fn check_name(bytes: [u8]) fails Problem {
  if bytes.is_empty() { fail :no_name }
  name = bytes.utf8() else fail :bad_name
  if not is_name(name) { fail :bad_name }
}
