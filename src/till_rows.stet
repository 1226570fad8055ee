// What the header and the rows of a till's export mean, a line at a time.
import printf
import unicode
import ./basket_text { byte_order_mark }
import ./csv_line { Values }

pub table Problem  | message: Str {
  no_header        | "there's no header to name the columns"
  missing_column   | "the header has to name a receipt column and a product column"
  repeated_column  | "the header names receipt, card, product or quantity twice"
  repeated_header  | "the header is repeated"
  lone_return      | "a line has to end with LF or CR LF"
  too_few_fields   | "the row has fewer fields than the header"
  too_many_fields  | "the row has more fields than the header"
  unclosed_quote   | "a quote isn't closed"
  text_after_quote | "there's text after a closing quote"
  no_receipt       | "the receipt is blank"
  no_name          | "an item has no name"
  bad_name         | "a name has to be UTF-8, with no control characters"
  bad_number       | "a receipt or card number has to be UTF-8, with no control characters"
  bad_quantity     | "a quantity has to be a whole number from -4,294,967,295 to 4,294,967,295"
  other_card       | "the card isn't the one on the receipt's first row"
}

// Where each column is among the `width` fields of a row.
pub type Header {
  width: Size,
  receipt: Int,
  product: Int,
  card: Int?,
  quantity: Int?,
  pub readonly skipped: List<Text>,  // The names of the others, made safe to print.
  names: List<List<u8>>?,            // All of them, as `names_in` gives them.
}

const column_names = ["receipt", "card", "product", "quantity"]

pub fn Header.of(line: [u8]) -> Header fails Problem {
  var values = Values.new(), columns = Map<Text, Int>(), skipped = List<Text>()
  split(line, edit values)
  for column in 0..values.count() {
    name = values.at(column)
    if column_names.first_where(known => name.equals_no_case_ascii(known)) is some(known) {
      if columns.put(known, column) is not none { fail :repeated_column }
    } else if name.has('\r') {
      fail :lone_return  // Or else all of the rows would be skipped, as the names of columns.
    } else {
      skipped.push(printf.replace_control_chars(name.utf8_lossy()))
    }
  }

  Header {
    width: values.count(),
    receipt: columns.get("receipt") else fail :missing_column,
    product: columns.get("product") else fail :missing_column,
    card: columns.get("card"),
    quantity: columns.get("quantity"),
    skipped,
    names: names_in(line),
  }
}

// Returns a line's values, in a form that their order, their case and a byte-order mark don't
// change. It's none if its quotes are wrong.
fn names_in(line: [u8]) -> List<List<u8>>? {
  var values = Values.new()
  values.read(line.strip_prefix(byte_order_mark) else line) catch _ { return none }
  List.filled_by(values.count(), column => folded(values.at(column))).sorted()
}

fn folded(name: [u8]) -> List<u8> {
  if name.utf8() is some(text) { unicode.fold_full(text).into_bytes() } else { name.lower_ascii() }
}

// Splits a line from after the header. Another header would pass for a row, and may have its
// columns in another order, so it's refused. Few lines could be one, and only those are compared.
pub inline fn Header.split_row(self, line: [u8], edit values: Values) fails Problem {
  if line.starts_with(byte_order_mark) { @refuse_repeat(line) }
  split(line, edit values)
  if any column in 0..values.count() { values.at(column).equals_no_case_ascii("product") } {
    @refuse_repeat(line)
  }
}

fn Header.refuse_repeat(self, line: [u8]) fails Problem {
  if names_in(line) is some(names) and names == @names { fail :repeated_header }
}

// The product is empty if the row adds no item. The three texts still need `is_name`, which the
// caller can save for the first time that it sees each.
pub data Row { receipt: [u8], card: [u8], product: [u8], quantity: Int }

pub inline fn Header.row(self, values: Values) -> Row fails Problem {
  if values.count() < @width { fail :too_few_fields }
  if values.count() > @width { fail :too_many_fields }

  (receipt, product) = (values.at(@receipt), values.at(@product))
  quantity = value_or_blank(values, @quantity)
  if receipt.is_empty() { fail :no_receipt }
  if product.is_empty() and not quantity.is_empty() { fail :no_name }
  Row { receipt, card: value_or_blank(values, @card), product, quantity: parse_quantity(quantity) }
}

inline fn value_or_blank(values: Values, column: Int?) -> [u8] {
  if column is some(at) { values.at(at) } else { "".bytes }
}

inline fn parse_quantity(text: [u8]) -> Int fails Problem {
  if text.is_empty() { return 1 }
  is_void = text[0] == '-'
  size = text[Int(is_void)..].parse_digits_max(10, u32.max_value()) else fail :bad_quantity
  if is_void { -size } else { size }
}

inline fn split(line: [u8], edit values: Values) fails Problem {
  values.read(line) catch bad {
    match bad {
      :unclosed => fail :unclosed_quote
      :text_after => fail :text_after_quote
    }
  }
}

pub fn is_name(bytes: [u8]) -> Bool { bytes.utf8() is some(name) and basket_text.is_name(name) }
