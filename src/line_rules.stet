// What a text of baskets means, for claims. None of this runs.
import ./batch { Batch, Product, named_amount, quantity_at }

pub spec fn without_last_newline(text: [u8]) -> [u8] {
  if text.last() == '\n' { text[..text.size - 1] } else { text }
}

pub spec fn lines_in(text: [u8]) -> [[u8]] { without_last_newline(text).parts('\n') }

pub spec fn fields_in(line: [u8]) -> [[u8]] {
  if line.trim().is_empty() { [] } else { line.parts(',') }
}

pub spec fn name_in(field: [u8]) -> [u8] { field.cut('*').0.trim() }

pub spec fn quantity_in(field: [u8]) -> Int? {
  if field.cut('*').1 is some(digits) { digits.trim().parse_digits(10) } else { 1 }
}

// The fields of all the lines, one after another.
pub spec fn all_fields(lines: [[u8]]) -> [[u8]] {
  last = lines.last() else return []
  all_fields(lines[..lines.size - 1]) + fields_in(last)
}

// Where each line's fields start among those, and then where the last one's end.
pub spec fn starts_of(lines: [[u8]]) -> [Int] {
  claim result.size == lines.size + 1 and result[lines.size] == all_fields(lines).size

  if lines.is_empty() {
    [0]
  } else {
    starts_of(lines[..lines.size - 1]) + [all_fields(lines).size]
  }
}

pub spec fn is_item(field: [u8], product: Product, quantity: u32, names: [List<u8>]) -> Bool {
  opaque

  product < names.size
    and names[product] == name_in(field)
    and quantity_in(field) == Int(quantity)
    and quantity > 0
}

// The batch has an item for each field, with its name and its quantity.
pub spec fn has_items(batch: Batch, fields: [[u8]], names: [List<u8>]) -> Bool {
  batch.products.size == fields.size and every i, field in fields {
    is_item(field, batch.products[i], quantity_at(batch.multiples, i), names)
  }
}

// The batch has a basket for each line, with just that line's items.
pub spec fn has_lines(batch: Batch, lines: [[u8]], names: [List<u8>]) -> Bool {
  batch.starts == starts_of(lines) and has_items(batch, all_fields(lines), names)
}

// How many of a name some fields add up to.
pub spec fn total_in(name: [u8], fields: [[u8]]) -> Int {
  last = fields.last() else return 0
  total_in(name, fields[..fields.size - 1])
    + if name_in(last) == name { quantity_in(last) else 0 } else { 0 }
}

// The batch has a basket for each line, with as many of every name as that line has.
pub spec fn has_totals(batch: Batch, labels: [[u8]?], lines: [[u8]]) -> Bool {
  batch.starts.size == lines.size + 1 and every basket, line in lines {
    every name: List<u8> {
      named_amount(name, labels, batch.multiples, batch.starts[basket], batch.starts[basket + 1])
        == total_in(name, fields_in(line))
    }
  }
}
