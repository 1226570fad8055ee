// Writes baskets and their numbers as CSV, in the form that till_export.stet reads.
import ./batch { Batch }
import ./csv_line { field }
import ./till_numbers { Numbers }

pub const header = "receipt,card,product,quantity\n"

// `fields` has each product's name, quoted if it has to be.
pub type RowPrinter { fields: List<Text> }

pub fn RowPrinter.new(names: [Text]) -> RowPrinter {
  RowPrinter { fields: names.map(name => field(name)) }
}

// Replaces `out` with the batch's rows. `numbers` has those of each of its baskets.
pub fn RowPrinter.print(self, batch: Batch, numbers: [Numbers], edit out: List<u8>) {
  require numbers.size == batch.count()

  out.clear()
  quantities = batch.quantities()
  for basket, own in numbers {
    opening = "{field(own.receipt)},{field(own.card)},"
    (start, end) = (batch.starts[basket], batch.starts[basket + 1])
    for i in start..end {
      out.extend(opening)
      out.extend(@fields[batch.products[i]])
      out.push(',')
      out.extend_number(quantities[i], 10)
      out.push('\n')
    }

    if start == end {
      out.extend(opening)
      out.extend(",\n")
    }
  }
}
