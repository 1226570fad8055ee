// Reads baskets as text. Each line is a basket, such as `pasta*2, tomato sauce`.
import parallel
import ./baskets { Baskets, Item }
import ./batch { Product, Quantity }

pub table Problem | message: Str {
  no_name         | "an item has no name"
  bad_name        | "a name has to be UTF-8, with no control characters"
  bad_quantity    | "a quantity has to be a whole number from 1 to 4,294,967,295"
  too_many_of_one | "one product's quantities add up to more than 4,294,967,295"
}

pub data BadLine { line: Int, problem: Problem }

BadLine is Shown {
  fn text(self) -> Text { "line {@line}: {@problem.message}" }
}

const byte_order_mark = "\u{feff}"

// How many bytes a thread parses at a time.
const default_piece_size = 1 << 20

// Collects baskets from text that arrives in parts. Until `finish`, products are numbered in the
// order that they first appear.
pub type Parser {
  products: Map<Text, Product> = Map(),
  starts: List<Int> = [0],
  items: List<Item> = [],
}

pub fn Parser.new() -> Parser { Parser {} }

// Adds whole lines. Only the last line of the last part may lack its newline.
pub fn Parser.add(edit self, text: [u8], piece_size: Size = default_piece_size) fails BadLine {
  lines = if @starts.size == 1 { text.strip_prefix(byte_order_mark) else text } else { text }
  for piece in parallel.map(split_at_lines(lines, piece_size), part => parse_piece(part)) {
    if piece.problem is some(problem) {
      fail BadLine { line: @starts.size + piece.ends.size, problem }
    }

    products = piece.names.map(name => @products.get_or_insert(name, Product(@products.size)))
    for end in piece.ends { @starts.push(@items.size + end) }
    for item in piece.items {
      @items.push(Item { ..item, product: products[item.product] })
    }
  }
}

pub fn Parser.finish(take self) -> Baskets {
  Parser { products, starts, items } = take self
  var parsed = Baskets { names: products.keys(), starts, items }
  parsed.renumber(parsed.names.sorted())
  parsed
}

pub fn parse(text: [u8]) -> Baskets fails BadLine {
  var parser = Parser.new()
  parser.add(text)
  parser.finish()
}

// Whether a name can be written in a basket's line, and would be read back unchanged.
pub fn is_name(name: Str) -> Bool {
  not name.is_empty()
    and name == name.trim()
    and not name.contains(byte_order_mark)
    and name.chars.all(c => c is not ',' | '*' | '\u{0}'..='\u{1f}' | '\u{7f}'..='\u{9f}')
}

// Cuts the text after the first newline that's at least `size` bytes into each piece.
fn split_at_lines(text: [u8], size: Size) -> List<[u8]> {
  var pieces = List<[u8]>(), start = 0
  while start < text.size {
    from = min(start + size, text.size)
    end = min(from + text[from..].find_or_end('\n') + 1, text.size)
    pieces.push(text[start..end])
    start = end
  }

  pieces
}

// The baskets in some lines, with products that are numbered for those lines alone.
type Piece {
  names: List<Text> = [],
  latest: Map<List<u8>, Int> = Map(),  // For each name, where it was last seen in `items`.
  items: List<Item> = [],
  ends: List<Int> = [],
  problem: Problem? = none,  // What's wrong with the line after those in `ends`.
}

fn parse_piece(text: [u8]) -> Piece {
  var piece = Piece {}
  for line in (text.strip_suffix("\n") else text).split('\n') {
    piece.add_line(line) catch problem {
      piece.problem = problem
      break
    }
  }

  piece
}

fn Piece.add_line(edit self, line: [u8]) fails Problem {
  start = @items.size
  if not line.trim().is_empty() {
    for field in line.split(',') {
      (name, digits) = field.cut('*')
      quantity: Quantity = if digits is some(text) { parse_quantity(text.trim()) } else { 1 }
      @add_item(name.trim(), quantity, start)
    }
  }

  @ends.push(@items.size)
}

fn parse_quantity(digits: [u8]) -> Quantity fails Problem {
  number = digits.parse_digits(10) else fail :bad_quantity
  Quantity.of(number) else fail :bad_quantity
}

// A product that's already in the basket has its quantity raised, as when a till scans it twice.
fn Piece.add_item(edit self, name: [u8], quantity: Quantity, basket_start: Int) fails Problem {
  product = @latest.position_or_insert(name, -1)
  if product == @names.size { @names.push(parse_name(name)) }

  latest = @latest.value_at(product)
  if latest >= basket_start {
    edit item = @items[latest]
    item.quantity = Quantity.of(Int(item.quantity) + quantity) else fail :too_many_of_one
  } else {
    @latest.value_at(product) = @items.size
    @items.push(Item { product: Product(product), quantity })
  }
}

fn parse_name(bytes: [u8]) -> Text fails Problem {
  if bytes.is_empty() { fail :no_name }
  name = bytes.utf8() else fail :bad_name
  if not is_name(name) { fail :bad_name }
  name
}
