// Terms and lemmas for the proof that the quick parser reads what line_rules.stet says.
part of basket_text

// A name that's like this can be told from its field without trimming or searching.
spec fn is_tidy(name: [u8]) -> Bool {
  not name.has('*')
    and (name.is_empty() or not (name[0].is_space() or name[name.size - 1].is_space()))
}

spec fn are_tidy(names: [List<u8>]) -> Bool {
  every name in names { is_tidy(name) }
}

// The field has this name and this quantity.
spec fn is_field(field: [u8], name: [u8], quantity: u32) -> Bool {
  name_in(field) == name
    and quantity_in(field) == Int(quantity)
    and quantity > 0
    and not field.trim().is_empty()
}

// The field is perhaps a space, then the name from `first` to `end`, and perhaps `*` and a digit.
proof fn ordinary_field(field: [u8], first: Int, end: Int, quantity: u32) {
  require 0 <= first < end <= field.size and is_tidy(field[first..end]) and 1 <= quantity <= 9
  require first == 0 or first == 1 and field[0] == ' '
  require end == field.size and quantity == 1
    or end == field.size - 2 and field[end] == '*' and field[end + 1] == '0' + quantity
  claim is_field(field, field[first..end], quantity)
}

spec fn is_separator(byte: u8) -> Bool { byte == ',' or byte == '\n' }

spec fn has_no_separator(text: [u8], start: Int, end: Int) -> Bool {
  0 <= start <= end <= text.size and every at in start..end { not is_separator(text[at]) }
}

spec fn start_of(ends: [u32], field: Int) -> Int {
  if 0 < field <= ends.size { ends[field - 1] + 1 } else { 0 }
}

// The first `count` ends are those of the text's first fields.
spec fn are_first_ends(text: [u8], ends: [u32], count: Int) -> Bool {
  0 <= count <= ends.size and every i in 0..count {
    has_no_separator(text, start_of(ends, i), ends[i])
      and ends[i] < start_of(ends, count)
      and (ends[i] == text.size or is_separator(text[ends[i]]))
  }
}

// They're all of the ends before `at`.
spec fn are_ends_before(text: [u8], ends: [u32], count: Int, at: Int) -> Bool {
  are_first_ends(text, ends, count) and has_no_separator(text, start_of(ends, count), at)
}

spec fn are_field_ends(text: [u8], ends: [u32]) -> Bool {
  are_first_ends(text, ends, ends.size)
    and start_of(ends, ends.size) == without_last_newline(text).size + 1
}

proof fn one_bit_fewer(mask: u64) {
  claim if mask != 0 {
    masks.clear_first_set_bit(mask).count_ones() == mask.count_ones() - 1
  } by bits
}

// The text before `next` has been cut into `lines`, and into the `open` fields of a line that
// starts at `line_start`.
spec fn is_scanned(body: [u8], next: Int, line_start: Int, lines: [[u8]], open: [[u8]]) -> Bool {
  opaque

  if next > body.size { return lines == body.parts('\n') and open.is_empty() }
  0 <= line_start <= next
    and body.parts('\n') == lines + body[line_start..].parts('\n')
    and not body[line_start..next].has('\n')
    and if next == line_start {
      open.is_empty()
    } else {
      body[next - 1] == ',' and open == body[line_start..next - 1].parts(',')
    }
}

proof fn one_more_field(
  body: [u8],
  next: Int,
  end: Int,
  line_start: Int,
  lines: [[u8]],
  open: [[u8]],
) {
  require is_scanned(body, next, line_start, lines, open) and has_no_separator(body, next, end)
  require end == body.size or is_separator(body[end])
  claim 0 <= line_start <= next
  claim if end < body.size and body[end] == ',' {
    is_scanned(body, end + 1, line_start, lines, open + [body[next..end]])
  } else {
    is_scanned(body, end + 1, end + 1, lines + [body[line_start..end]], [])
      and fields_in(body[line_start..end])
        == if open.is_empty() and body[next..end].trim().is_empty() {
          []
        } else {
          open + [body[next..end]]
        }
  }

  (field, line) = (body[next..end], body[line_start..end])
  if next > line_start { prove line == body[line_start..next - 1] + [','] + field }
}

// The first items are these fields'.
spec fn are_items(
  fields: [[u8]],
  products: [Product],
  quantities: [u32],
  names: [List<u8>],
) -> Bool {
  fields.size <= min(products.size, quantities.size)
    and every i, field in fields { is_item(field, products[i], quantities[i], names) }
}

// No multiple is for an item that hasn't been added yet.
spec fn has_no_later_multiple(batch: Batch) -> Bool {
  every multiple in batch.multiples { multiple.at < batch.products.size }
}

proof fn unlisted_is_one(multiples: [Multiple], at: Int) {
  require every multiple in multiples { multiple.at != at }
  claim quantity_at(multiples, at) == 1
}

// A piece's text, and the names that its products stand for.
spec data Source { text: List<u8>, names: List<List<u8>> }

// The numbering leads from each of the source's names to the same one in `names`.
spec fn Source.is_numbered(self, numbering: Numbering, names: [List<u8>]) -> Bool {
  @names.size == numbering.known + numbering.others.size
    and numbering.known <= names.size
    and (every i in 0..numbering.known { names[i] == @names[i] })
    and every i, other in numbering.others {
      other < names.size and names[other] == @names[numbering.known + i]
    }
}

proof fn line_has_its_fields(lines: [[u8]], line: Int) {
  require 0 <= line < lines.size
  claim 0 <= starts_of(lines)[line] <= starts_of(lines)[line + 1] <= all_fields(lines).size
  claim all_fields(lines)[starts_of(lines)[line]..starts_of(lines)[line + 1]]
    == fields_in(lines[line])

  if line < lines.size - 1 { line_has_its_fields(lines[..lines.size - 1], line) }
}

proof fn lines_have_totals(
  batch: Batch,
  source: Source,
  numbering: Numbering,
  listed: [List<u8>],
  names: [Text],
) {
  require has_lines(batch, lines_in(source.text), source.names)
    and source.is_numbered(numbering, listed)
  require names.size == listed.size and every i, name in names { name.bytes == listed[i] }
  claim has_totals(batch, numbering.labels(batch, names), lines_in(source.text))

  (lines, labels) = (lines_in(source.text), numbering.labels(batch, names))
  prove every i, field in all_fields(lines) {
    labels[i] == name_in(field) and quantity_in(field) == Int(quantity_at(batch.multiples, i))
  }

  prove every basket, line in lines {
    every name: List<u8> {
      named_amount(name, labels, batch.multiples, batch.starts[basket], batch.starts[basket + 1])
        == total_in(name, fields_in(line))
    }
  } by {
    line_has_its_fields(lines, basket)
  }
}
