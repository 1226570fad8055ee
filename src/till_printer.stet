// Writes baskets and their numbers as CSV, in the form that till_export.stet reads.
import ./batch { Batch }
import ./csv_line { field }
import ./till_numbers { Numbers }

pub const header = "receipt,card,product,quantity\n"

// Which baskets to print. With neither number, it's all of them.
pub data Lookup { receipt: Text? = none, card: Text? = none }

fn Lookup.matches(self, numbers: Numbers) -> Bool {
  if @receipt is some(receipt) and receipt != numbers.receipt { return false }
  if @card is some(card) and card != numbers.card { return false }
  true
}

// `fields` has each product's name, quoted if it has to be.
pub type RowPrinter { fields: List<Text> }

pub fn RowPrinter.new(names: [Text]) -> RowPrinter {
  RowPrinter { fields: names.map(name => field(name)) }
}

// Replaces `out` with the rows of the baskets that match. `numbers` has those of each in the batch.
pub fn RowPrinter.print(
  self,
  batch: Batch,
  numbers: [Numbers],
  lookup: Lookup,
  edit out: List<u8>,
) {
  require numbers.size == batch.count()

  out.clear()
  quantities = batch.quantities()
  for basket, own in numbers {
    if not lookup.matches(own) { continue }
    opening = "{field(own.receipt)},{field(own.card)},"
    (start, end) = (batch.starts[basket], batch.starts[basket + 1])
    for i in start..end {
      out.extend(opening)
      out.extend(@fields[batch.products[i]])
      out.push(',')
      out.extend_number(quantities[i], 10)
      out.push('\n')
    }

    if start == end {
      out.extend(opening)
      out.extend(",\n")
    }
  }
}
