// Writes baskets and their numbers as CSV, in the form that till_export.stet reads.
import ./batch { Batch, quantity_at }
import ./csv_line { as_field, field }
import ./printer { Lines }
import ./till_numbers { Numbers }

pub const header = "receipt,card,product,quantity\n"

// Which baskets to print. With neither number, it's all of them.
pub data Lookup { receipt: Text? = none, card: Text? = none }

pub spec fn is_wanted(numbers: Numbers, lookup: Lookup) -> Bool {
  (lookup.receipt is none or lookup.receipt == numbers.receipt)
    and (lookup.card is none or lookup.card == numbers.card)
}

// The rows of the wanted baskets among a batch's first `count`. A basket's rows don't depend on the
// lookup, so they're the ones that a full unpacking has.
spec fn rows_text(
  batch: Batch,
  fields: [Text],
  numbers: [Numbers],
  lookup: Lookup,
  count: Int,
) -> [u8] {
  // So output.stet loses nothing when it skips a batch that has no wanted basket.
  claim result.is_empty() or any own in numbers { is_wanted(own, lookup) }

  if not 0 < count < batch.starts.size or count > numbers.size { return [] }
  earlier = rows_text(batch, fields, numbers, lookup, count - 1)
  own = numbers[count - 1]
  if not is_wanted(own, lookup) { return earlier }

  opening = as_field(own.receipt) + ",".bytes + as_field(own.card) + ",".bytes
  (start, end) = (batch.starts[count - 1], batch.starts[count])
  earlier
    + if start == end {
      opening + ",\n".bytes
    } else {
      items_text(batch, fields, opening, start, end)
    }
}

spec fn items_text(batch: Batch, fields: [Text], opening: [u8], start: Int, end: Int) -> [u8] {
  decreases end - start

  if not 0 <= start < end <= batch.products.size or batch.products[end - 1] >= fields.size {
    return []
  }

  last = row_text(opening, fields[batch.products[end - 1]], quantity_at(batch.multiples, end - 1))
  items_text(batch, fields, opening, start, end - 1) + last
}

spec fn row_text(opening: [u8], product: [u8], quantity: u32) -> [u8] {
  opaque

  opening + product + ",".bytes + decimal(quantity) + "\n".bytes
}

pub fn Lookup.matches(self, numbers: Numbers) -> Bool {
  claim result == is_wanted(numbers, self)

  if @receipt is some(receipt) and receipt != numbers.receipt { return false }
  if @card is some(card) and card != numbers.card { return false }
  true
}

pub fn Lookup.matches_any(self, numbers: [Numbers]) -> Bool {
  claim result == any own in numbers { is_wanted(own, self) }

  numbers.any(own => @matches(own))
}

// `fields` has each product's name, quoted if it has to be.
pub type RowPrinter { fields: List<Text> }

pub fn RowPrinter.new(names: [Text]) -> RowPrinter {
  claim result.fields.size == names.size
    and every i, name in names { result.fields[i].bytes == as_field(name) }

  RowPrinter { fields: names.map(name => field(name)) }
}

// Replaces `lines` with the rows of the baskets that match. `numbers` has those of each in the
// batch.
pub fn RowPrinter.print(self, batch: Batch, numbers: [Numbers], lookup: Lookup, edit lines: Lines) {
  require numbers.size == batch.count()
  claim lines.bytes() == rows_text(batch, @fields, numbers, lookup, numbers.size)

  quantities = batch.quantities()
  lines.overwrite((edit out) => {
    out.clear()
    for basket, own in numbers {
      if not lookup.matches(own) { continue }
      opening = "{field(own.receipt)},{field(own.card)},"
      (start, end) = (batch.starts[basket], batch.starts[basket + 1])
      spec earlier = out
      for i in start..end {
        invariant i == start or start >= 0
        invariant out == earlier + items_text(batch, @fields, opening, start, i)

        add_row(opening, @fields[batch.products[i]], quantities[i], edit out)
      }

      if start == end {
        out.extend(opening)
        out.extend(",\n")
      }
    }

    out.size
  })
}

inline fn add_row(opening: [u8], product: [u8], quantity: u32, edit out: List<u8>) {
  claim out == old out + row_text(opening, product, quantity)

  out.extend(opening)
  out.extend(product)
  out.push(',')
  out.extend_number(quantity, 10)
  out.push('\n')
}
