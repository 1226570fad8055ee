// Reads a till's export, which has a row for each item, and gathers the rows into baskets by their
// receipt numbers. Pieces of it are parsed on any thread, and then added in order.
import ./basket_text { byte_order_mark }
import ./baskets { Baskets, Numbering }
import ./batch { Product }
import ./csv_line { Values }
import ./scans { Scan, Scans }
import ./till_numbers { Numbers }
import ./till_rows { Header, Problem, Row, is_name }

pub type BadExport = line(number: Int, Problem) | total(receipt: Text, product: Text, total: Int)

BadExport is Shown {
  fn text(self) -> Text {
    match self {
      :line(number, problem) => "line {number}: {problem.message}"
      :total(receipt, product, total) => {
        limit = if total < 0 { "less than 0" } else { "more than 4,294,967,295" }
        "receipt {receipt}: the quantities of {product} add up to {limit}"
      }
    }
  }
}

// Products and receipts are numbered by their positions, in the order that they first appear.
pub type Parser {
  header: Header? = none,
  products: Map<List<u8>, ()> = Map(),
  receipts: Map<List<u8>, List<u8>> = Map(),  // Each one's card.
  scans: Scans = Scans.new(),
  line_count: Int = 0,
}

// The rows in some lines. Products and receipts that the parser didn't have are numbered from the
// counts that it had.
pub type Piece {
  known_products: Size,
  known_receipts: Size,
  new_products: Map<List<u8>, ()> = Map(),
  new_receipts: Map<List<u8>, FirstRow> = Map(),
  scans: List<Scan> = [],
  line_count: Int = 0,
  problem: Problem? = none,  // What's wrong with the last line that was counted.
}

// A receipt's first row in a piece. Lines count from the piece's start.
data FirstRow { line: Int, card: List<u8> }

pub fn Parser.new() -> Parser { Parser {} }

pub fn Parser.has_header(self) -> Bool { @header is not none }

// Adds whole lines. Only the last line of the last part may lack its newline.
pub fn Parser.add(edit self, text: [u8]) fails BadExport {
  var rest = if @line_count == 0 { text.strip_prefix(byte_order_mark) else text } else { text }
  while @header is none and not rest.is_empty() {
    (line, after) = rest.cut('\n')
    rest = after else rest[..0]
    @line_count += 1
    if line.trim().is_empty() { continue }
    @header = Header.of(line) catch problem { fail :line(@line_count, problem) }
  }

  if not rest.is_empty() { @add_piece(@parse_piece(rest)) }
}

// Parses whole lines from after the header, to be added once those before them have been.
pub fn Parser.parse_piece(self, text: [u8]) -> Piece {
  header = @header else panic("the header is added first")
  var piece = Piece { known_products: @products.size, known_receipts: @receipts.size }
  var values = Values.new()
  for line in (text.strip_suffix("\n") else text).split('\n') {
    piece.line_count += 1
    if line.trim().is_empty() { continue }
    {
      header.split_row(line, edit values)
      @read_row(header.row(values), edit piece)
    } catch problem {
      piece.problem = problem
      break
    }
  }

  piece
}

inline fn Parser.read_row(self, row: Row, edit piece: Piece) fails Problem {
  basket = u32(@basket_of(row, edit piece))
  if row.product.is_empty() { return }
  product = Product(@product_named(row.product, edit piece))
  piece.scans.push(Scan { basket, product, quantity: row.quantity })
}

// Most rows are of a receipt that's new in their piece, so that small map is asked first.
inline fn Parser.basket_of(self, row: Row, edit piece: Piece) -> Int fails Problem {
  if piece.new_receipts.position(row.receipt) is some(position) {
    if piece.new_receipts.value_at(position).card != row.card { fail :other_card }
    return piece.known_receipts + position
  }

  if @receipts.position(row.receipt) is some(basket) {
    if @receipts.value_at(basket) != row.card { fail :other_card }
    return basket
  }

  if not is_name(row.receipt) or not (row.card.is_empty() or is_name(row.card)) { fail :bad_number }
  first_row = FirstRow { line: piece.line_count, card: row.card }
  piece.known_receipts + piece.new_receipts.position_or_insert(row.receipt, first_row)
}

inline fn Parser.product_named(self, name: [u8], edit piece: Piece) -> Int fails Problem {
  if @products.position(name) is some(product) { return product }
  if not is_name(name) { fail :bad_name }
  piece.known_products + piece.new_products.position_or_insert(name, ())
}

pub fn Parser.add_piece(edit self, piece: Piece) fails BadExport {
  // A piece that was added meanwhile may have had one of these receipts, with another card. That
  // row is no later than the piece's own problem, at which its parsing stopped.
  var receipts = Numbering { known: piece.known_receipts }
  for receipt, first in piece.new_receipts {
    count = @receipts.size
    basket = @receipts.position_or_insert(receipt, first.card)
    if basket == count { @scans.add_basket() }
    if @receipts.value_at(basket) != first.card {
      fail :line(@line_count + first.line, :other_card)
    }

    receipts.others.push(u32(basket))
  }

  @line_count += piece.line_count
  if piece.problem is some(problem) { fail :line(@line_count, problem) }

  others = piece.new_products.map((name, _) => Product(@products.position_or_insert(name, ())))
  products = Numbering { known: piece.known_products, others }
  for scan in piece.scans {
    (basket, product) = (receipts.position(scan.basket), products.position(scan.product))
    @scans.add(Scan { ..scan, basket, product })
  }
}

// Returns the baskets, and the names of the columns that were skipped.
pub fn Parser.finish(take self) -> (Baskets, List<Text>) fails BadExport {
  Parser { header, products, receipts, scans: rows, .. } = take self
  skipped = header?.skipped else fail :line(1, :no_header)
  names = products.map((name, _) => as_text(name))
  var all = rows.finish(names) catch bad {
    Scan { basket, product, quantity } = bad.total
    fail :total(as_text(receipts.key_at(basket)), names[product], quantity)
  }

  all.set_numbers(receipts.map((receipt, card) => {
    Numbers { receipt: as_text(receipt), card: as_text(card) }
  }))

  (all, skipped)
}

fn as_text(name: [u8]) -> Text { name.utf8() else panic("each name and number was checked") }
