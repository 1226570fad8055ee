fn read_row(header: Str, line: Str) -> Text {
  var values = Values.new()
  split(line, edit values)
  columns = Header.of(header)
  row = columns.row(values)
  concat([row.receipt, "|", row.card, "|", row.product, "|{row.quantity}"]).utf8_lossy()
}

const usual = "receipt,card,product,quantity"

test "columns come in any order or case, and two of them may be missing" {
  expect read_row("time,Product, \"Quantity\",RECEIPT,card\r", "9,tea,2,007,9001\r")
    == "007|9001|tea|2"
  expect read_row("product,receipt", "tea,7") == "7||tea|1"
}

test "other columns are skipped, whatever they're called" {
  expect Header.of(usual).skipped.is_empty()
  expect Header.of(concat(["Time,receipt,,Time, \"a,b\" ,product,\u{1b}", [0xff]])).skipped
    == ["Time", "", "Time", "a,b", "\u{fffd}\u{fffd}"]
}

test "a bad header is refused" {
  expect Header.of(
    each("receipt,card", "product", "R1,tea", "receipt;product")
  ) fails :missing_column
  expect Header.of(
    "{usual},{each("Receipt", "card", "product", "QUANTITY")}"
  ) fails :repeated_column
  expect Header.of("receipt,product,\"time") fails :unclosed_quote
  expect Header.of("receipt,product,time\rR1,tea,9\r") fails :lone_return
}

test "a quantity is a whole number within 32 bits of 0, and 1 if it's blank" {
  (text, quantity) = each(
    ("", 1),
    ("\" \"", 1),
    ("-0", 0),
    ("007", 7),
    ("4294967295", 4_294_967_295),
    ("\"-4294967295\"", -4_294_967_295),
  )
  expect read_row(usual, "R,,tea,{text}") == "R||tea|{quantity}"

  for bad in ["4294967296", "-4294967296", "-", "--1", "- 1", "+1", "1.0", "two", "9".repeat(20)] {
    expect read_row(usual, "R,,tea,{bad}") fails :bad_quantity
  }
}

test "a bad row is refused" {
  expect read_row(usual, "R,,tea") fails :too_few_fields
  expect read_row(usual, "R,,Milk 1,5%,1") fails :too_many_fields
  expect read_row(usual, "R,,\"tea,1") fails :unclosed_quote
  expect read_row(usual, "R,,\"tea\"s,1") fails :text_after_quote
  expect read_row(usual, each(",,,", "\" \",9001,tea,1")) fails :no_receipt
  expect read_row(usual, each("R,,,1", "R,,,0")) fails :no_name
  expect read_row(usual, "R,,,") succeeds
}
