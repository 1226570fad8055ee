// Reads baskets as text. Each line is a basket, such as `pasta*2, tomato sauce`.
import parallel
import ./baskets { Baskets, Stored }
import ./batch { Batch, Product, Quantity }

pub table Problem | message: Str {
  no_name         | "an item has no name"
  bad_name        | "a name has to be UTF-8, with no control characters"
  bad_quantity    | "a quantity has to be a whole number from 1 to 4,294,967,295"
  too_many_of_one | "one product's quantities add up to more than 4,294,967,295"
}

pub data BadLine { line: Int, problem: Problem }

BadLine is Shown {
  fn text(self) -> Text { "line {@line}: {@problem.message}" }
}

const byte_order_mark = "\u{feff}"

// How many bytes a thread parses at a time.
pub const default_piece_size = 256 << 10

// Collects baskets from text that arrives in parts. Until `finish`, products are numbered in the
// order that they first appear.
pub type Parser {
  products: Map<List<u8>, Product> = Map(),
  batches: List<Stored> = [],
  numberings: List<Numbering> = [],
  line_count: Int = 0,
}

// In a batch, the products from `known` up stand for those in `others`.
data Numbering { known: Size, others: List<Product> }

pub fn Parser.new() -> Parser { Parser {} }

// Adds whole lines. Only the last line of the last part may lack its newline.
pub fn Parser.add(edit self, text: [u8], piece_size: Size = default_piece_size) fails BadLine {
  lines = if @line_count == 0 { text.strip_prefix(byte_order_mark) else text } else { text }
  for piece in take parallel.map(split_at_lines(lines, piece_size), part => @parse_piece(part)) {
    @line_count += piece.baskets.count
    if piece.problem is some(problem) { fail BadLine { line: @line_count + 1, problem } }

    others = piece.new_names.map(name => @products.get_or_insert(name, Product(@products.size)))
    @numberings.push(Numbering { known: piece.known, others })
    @batches.push(take piece.baskets)
  }
}

pub fn Parser.finish(take self) -> Baskets {
  Parser { products, batches, numberings, .. } = take self
  names = products.map((name, _) => "{name.utf8() else panic("each name was checked")}")
  Baskets.of(names, batches, (number, product) => {
    known = numberings[number].known
    if product < known { product } else { numberings[number].others[product - known] }
  })
}

pub fn parse(text: [u8]) -> Baskets fails BadLine {
  var parser = Parser.new()
  parser.add(text)
  parser.finish()
}

// Whether a name can be written in a basket's line, and would be read back unchanged.
pub fn is_name(name: Str) -> Bool {
  not name.is_empty()
    and name == name.trim()
    and not name.contains(byte_order_mark)
    and name.chars.all(c => c is not ',' | '*' | '\u{0}'..='\u{1f}' | '\u{7f}'..='\u{9f}')
}

// Cuts the text after the first newline that's at least `size` bytes into each piece.
fn split_at_lines(text: [u8], size: Size) -> List<[u8]> {
  var pieces = List<[u8]>(), start = 0
  while start < text.size {
    from = min(start + size, text.size)
    end = min(from + text[from..].find_or_end('\n') + 1, text.size)
    pieces.push(text[start..end])
    start = end
  }

  pieces
}

// The baskets in some lines, as they were scanned. The parser had `known` products, and the new
// names are numbered from there.
data Piece {
  baskets: Stored,
  known: Size,
  new_names: List<List<u8>>,
  problem: Problem?,  // What's wrong with the line after those in `baskets`.
}

// A piece while it's being read.
data Reading { batch: Batch = Batch {}, new_names: Map<List<u8>, ()> = Map() }

fn Parser.parse_piece(self, text: [u8]) -> Piece {
  var reading = Reading {}, problem: Problem? = none
  for line in (text.strip_suffix("\n") else text).split('\n') {
    @read_line(line, edit reading) catch found {
      problem = found
      break
    }
  }

  baskets = Stored.of(reading.batch)
  Piece { baskets, known: @products.size, new_names: reading.new_names.keys(), problem }
}

fn Parser.read_line(self, line: [u8], edit reading: Reading) fails Problem {
  var totals = Map<Product, Int>()
  if not line.trim().is_empty() {
    for field in line.split(',') {
      (name, digits) = field.cut('*')
      quantity: Quantity = if digits is some(text) { parse_quantity(text.trim()) } else { 1 }
      product = @product_named(name.trim(), edit reading)
      edit total = totals.get_or_insert(product, 0)
      total += quantity
      if Quantity.of(total) is none { fail :too_many_of_one }
      reading.batch.add_item(product, quantity)
    }
  }

  reading.batch.end_basket()
}

fn Parser.product_named(self, name: [u8], edit reading: Reading) -> Product fails Problem {
  if @products.get(name) is some(product) { return product }
  count = reading.new_names.size
  position = reading.new_names.position_or_insert(name, ())
  if position == count { check_name(name) }
  Product(@products.size + position)
}

fn parse_quantity(digits: [u8]) -> Quantity fails Problem {
  number = digits.parse_digits(10) else fail :bad_quantity
  Quantity.of(number) else fail :bad_quantity
}

fn check_name(bytes: [u8]) fails Problem {
  if bytes.is_empty() { fail :no_name }
  name = bytes.utf8() else fail :bad_name
  if not is_name(name) { fail :bad_name }
}
