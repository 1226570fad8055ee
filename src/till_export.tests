import random
import unicode
import ./csv_line
import ./samples

// Reads as main does, but in pieces of this many lines, and rounds of this many pieces.
fn parse(text: [u8], piece_lines: Size = 2, round: Size = 2) -> Baskets {
  var lines = text.split('\n').map(line => concat([line, "\n"])), parser = Parser.new()
  lines[lines.size - 1].pop()
  lines.retain(line => not line.is_empty())
  var parts = lines.chunks(piece_lines).map(chunk => chunk.flatten())
  while not parser.has_header() and not parts.is_empty() { parser.add(parts.remove(0)) }
  for chunk in parts.chunks(round) {
    for piece in chunk.map(part => parser.parse_piece(part)) { parser.add_piece(piece) }
  }

  parser.finish().0
}

// Returns a line for each basket, or else the error.
fn outcome(text: [u8], piece_lines: Size = 2, round: Size = 2) -> List<Text> {
  all = parse(text, piece_lines, round) catch bad { return [bad.text()] }
  numbers = all.numbers else panic("an export has numbers")
  items = samples.text_of(all)
  List.filled_by(all.count(), i => "{numbers[i].receipt}|{numbers[i].card}|{items.lines()[i]}")
}

test "a receipt's rows make one basket, in the order of the first rows" {
  text = "\u{feff}\r\n \n\nreceipt,card,product\r\n7,,tea\n007,1,\n\nb,1,\n007,1,jam\n7,,tea"
  expect outcome(text, each(1, 2, 99), each(1, 99)) == ["7||tea*2", "007|1|jam", "b|1|"]
  expect outcome(each("receipt,product", "receipt,product\n\n")).is_empty()
}

test "a missing or bad header is refused with its line" {
  expect parse(each("", "\u{feff}", "\n \r\n\n")) fails :line(1, :no_header)
  expect parse("\n\n\nR1,tea\n") fails :line(4, :missing_column)
}

test "names and numbers follow the same rules, and a skipped field follows none" {
  bad: List<u8> = each([0xff], concat(["a\tb"]), concat(["\u{feff}a"]), concat(["\u{85}"]))
  start = "receipt,card,product,note\nR,,tea,\n"
  expect parse(concat([start, bad, ",,tea,"])) fails :line(3, :bad_number)
  expect parse(concat([start, "S,", bad, ",,"])) fails :line(3, :bad_number)
  expect parse(concat([start, "R,,", bad, ","])) fails :line(3, :bad_name)
  expect parse(concat([start, "R,,tea,", bad])) succeeds
}

test "another card is the first bad line, wherever the pieces and rounds end" {
  text = "receipt,card,product\nR0,,\nR1,9001,tea\n\nR2,,jam\nR1,,milk\nR1,9001,tea\nR3,9002\n"
  expect parse(text, each(1..=8), each(1..=4)) fails :line(6, :other_card)
}

test "a bad total names the first such receipt, but only if every line is good" {
  text = "receipt,product,quantity\nB,jam,4294967295\nA,tea,-1\nB,jam,1\n"
  expect outcome(text) == ["receipt B: the quantities of jam add up to more than 4,294,967,295"]
  expect parse(text + "C") fails :line(5, :too_few_fields)
}

data Sale { receipt: Text, card: Text, product: Text, quantity: Int }

// The rules as the ticket words them, with no thought for speed. It doesn't say which of a
// receipt's bad totals to name, and that's the product that came first in the export.
fn plain_outcome(sales: [Sale]) -> List<Text> {
  var firsts = List<Sale>(), lines = List<Text>()
  for i, sale in sales {
    if firsts.first_where(first => first.receipt == sale.receipt) is some(first) {
      if first.card != sale.card { return [BadExport.line(i + 2, :other_card).text()] }
    } else {
      firsts.push(sale)
    }
  }

  for first in firsts {
    var items = List<Text>()
    for name in Set.of(sales.map(sale => sale.product)).keys().filter(name => name != "") {
      own = sales.filter(sale => sale.receipt == first.receipt and sale.product == name)
      total = own.sum(sale => sale.quantity)
      if not 0 <= total <= 4_294_967_295 {
        return [BadExport.total(first.receipt, name, total).text()]
      }

      if total == 1 { items.push(name) } else if total > 1 { items.push("{name}*{total}") }
    }

    lines.push("{first.receipt}|{first.card}|{items.sorted().join(", ")}")
  }

  lines
}

test "any rows give what the plain rules do" (picks: List<[u8; 4]>, piece_lines: u8, round: u8) {
  sales = picks.map(pick => Sale {
    receipt: ["7", "007", "A-1", "A-2", "b"][pick[0] % 5],
    card: ["", "9001", "90010"][(pick[0] % 5 + u8(pick[1] % 64 == 9)) % 3],
    product: ["wine", "tea", "", "jam"][pick[2] % 4],
    quantity: if pick[3] == 77 { 4_294_967_295 } else { [1, 2, 1, -1, 0, 3, 1][pick[3] % 7] },
  })

  var text = "quantity,receipt,product,card\n"
  for sale in sales {
    if sale.product != "" { text.add_int(sale.quantity) }
    text.add(",{sale.receipt},{sale.product},{sale.card}\n")
  }

  expect outcome(text, piece_lines % 6 + 1, round % 4 + 1) == plain_outcome(sales)
}

// Writes a header as some till might, with its names in any order, case and quoting.
fn any_header(names: [Text], edit rng: random.Rng) -> Text {
  var fields = names.map(name => {
    cased = if rng.chance(0.5) { unicode.upper(name) } else { unicode.lower(name) }
    field = if rng.chance(0.5) { csv_line.quoted(cased) } else { csv_line.field(cased) }
    " ".repeat(rng.below(2)) + field + " ".repeat(rng.below(2))
  })

  rng.shuffle(edit fields)
  "\u{feff}".repeat(rng.below(2)) + fields.join(",") + "\r".repeat(rng.below(2)) + "\n"
}

test "however two exports are headed, joining them gives no baskets but an error" (seed: Int) {
  var rng = random.new(seed)
  others: List<Text> = ["card", "quantity", "time", "time", "", "Prix unité", "a,b", `5"`]
  names = others.filter(_ => rng.chance(0.4)) + ["receipt", "product"]
  row = names.map(_ => "7").join(",") + "\n"
  first = any_header(names, edit rng) + row.repeat(rng.below(5)) + "\n".repeat(rng.below(2))
  second = any_header(names, edit rng) + row.repeat(rng.below(3))
  expect parse(first) succeeds and parse(second) succeeds
  expect outcome(first + second, rng.between(1, 4), rng.between(1, 3))
    == ["line {first.count("\n") + 1}: the header is repeated"]
}

test "a row of the header's words is a sale, unless it has each as often as the header does" {
  words = ["receipt", "product", "note"]
  row = List.filled_by(4, _ => each(words))
  lines = outcome("receipt,product,note,note\n{row.join(",")}\n")
  if row.sorted() == ["note", "note", "product", "receipt"] {
    expect lines == ["line 2: the header is repeated"]
  } else {
    expect lines == ["{row[0]}||{row[1]}"]
  }
}
