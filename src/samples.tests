// Small baskets for tests, and a plain model of their standard order.
import ./baskets { Baskets }
import ./batch { Batch, Product }
import ./printer { Lines, Printer }

// With few products, generated baskets often share some.
pub table Good | text: Str {
  pasta        | "pasta"
  sauce        | "tomato sauce"
  basil        | "basil"
  milk         | "milk"
  tea          | "Tea"
  cream        | "crème fraîche"
}

pub type Amount = Int where 1 <= it <= 40
pub type Receipt = List<(Good, Amount)>

// Writes each scan as it comes, with repeats and in no order.
pub fn as_scanned(receipts: [Receipt]) -> Text {
  lines = receipts.map(receipt => receipt.map(((good, amount)) => "{good.text} * {amount}"))
  lines.map(line => line.join(",") + "\n").join("")
}

pub fn in_standard_order(receipts: [Receipt]) -> Text {
  var text = ""
  for receipt in receipts {
    var fields = List<Text>()
    for name in ["Tea", "basil", "crème fraîche", "milk", "pasta", "tomato sauce"] {
      total = receipt.sum(((good, amount)) => if good.text == name { Int(amount) } else { 0 })
      if total == 1 { fields.push(name) } else if total > 1 { fields.push("{name}*{total}") }
    }

    text.add(fields.join(", ") + "\n")
  }

  text
}

pub fn text_of(all: Baskets) -> Text {
  lines_of(all.names, List.filled_by(all.batch_count(), number => all.batch(number)))
}

pub fn lines_of(names: [Text], batches: [Batch]) -> Text {
  var text = "", lines = Lines.new()
  for batch in batches {
    Printer.new(names).print(batch, edit lines)
    text.add(lines.bytes().utf8_lossy())
  }

  text
}

// Returns each basket's products.
pub fn products_of(all: Baskets) -> List<List<Product>> {
  List
    .filled_by(all.batch_count(), number => all.batch(number))
    .flat_map(batch => List.filled_by(batch.count(), basket => batch.at(basket).list()))
}
