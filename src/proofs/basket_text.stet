// Terms and lemmas for the proof that the quick parser reads what line_rules.stet says.
part of basket_text

// A name that's like this can be told from its field without trimming or searching.
spec fn is_tidy(name: [u8]) -> Bool {
  not name.has('*')
    and (name.is_empty() or not (name[0].is_space() or name[name.size - 1].is_space()))
}

spec fn are_tidy(names: [List<u8>]) -> Bool {
  every name in names { is_tidy(name) }
}

// The field has this name and this quantity.
spec fn is_field(field: [u8], name: [u8], quantity: u32) -> Bool {
  name_in(field) == name
    and quantity_in(field) == Int(quantity)
    and quantity > 0
    and not field.trim().is_empty()
}

// The field is perhaps a space, then the name from `first` to `end`, and perhaps `*` and a digit.
proof fn ordinary_field(field: [u8], first: Int, end: Int, quantity: u32) {
  require 0 <= first < end <= field.size and is_tidy(field[first..end]) and 1 <= quantity <= 9
  require first == 0 or first == 1 and field[0] == ' '
  require end == field.size and quantity == 1
    or end == field.size - 2 and field[end] == '*' and field[end + 1] == '0' + quantity
  claim is_field(field, field[first..end], quantity)
}

spec fn is_separator(byte: u8) -> Bool { byte == ',' or byte == '\n' }

spec fn has_no_separator(text: [u8], start: Int, end: Int) -> Bool {
  0 <= start <= end <= text.size and every at in start..end { not is_separator(text[at]) }
}

spec fn start_of(ends: [u32], field: Int) -> Int {
  if 0 < field <= ends.size { ends[field - 1] + 1 } else { 0 }
}

// The first `count` ends are those of the text's first fields.
spec fn are_first_ends(text: [u8], ends: [u32], count: Int) -> Bool {
  0 <= count <= ends.size and every i in 0..count {
    has_no_separator(text, start_of(ends, i), ends[i])
      and ends[i] < start_of(ends, count)
      and (ends[i] == text.size or is_separator(text[ends[i]]))
  }
}

// They're all of the ends before `at`.
spec fn are_ends_before(text: [u8], ends: [u32], count: Int, at: Int) -> Bool {
  are_first_ends(text, ends, count) and has_no_separator(text, start_of(ends, count), at)
}

spec fn are_field_ends(text: [u8], ends: [u32]) -> Bool {
  are_first_ends(text, ends, ends.size)
    and start_of(ends, ends.size) == without_last_newline(text).size + 1
}

proof fn one_bit_fewer(mask: u64) {
  claim if mask != 0 {
    masks.clear_first_set_bit(mask).count_ones() == mask.count_ones() - 1
  } by bits
}

// The text before `next` has been cut into `lines`, and into the `open` fields of a line that
// starts at `line_start`.
spec fn is_scanned(body: [u8], next: Int, line_start: Int, lines: [[u8]], open: [[u8]]) -> Bool {
  opaque

  if next > body.size { return lines == body.parts('\n') and open.is_empty() }
  0 <= line_start <= next
    and body.parts('\n') == lines + body[line_start..].parts('\n')
    and not body[line_start..next].has('\n')
    and if next == line_start {
      open.is_empty()
    } else {
      body[next - 1] == ',' and open == body[line_start..next - 1].parts(',')
    }
}

proof fn one_more_field(
  body: [u8],
  next: Int,
  end: Int,
  line_start: Int,
  lines: [[u8]],
  open: [[u8]],
) {
  require is_scanned(body, next, line_start, lines, open) and has_no_separator(body, next, end)
  require end == body.size or is_separator(body[end])
  claim 0 <= line_start <= next
  claim if end < body.size and body[end] == ',' {
    is_scanned(body, end + 1, line_start, lines, open + [body[next..end]])
  } else {
    is_scanned(body, end + 1, end + 1, lines + [body[line_start..end]], [])
      and fields_in(body[line_start..end])
        == if open.is_empty() and body[next..end].trim().is_empty() {
          []
        } else {
          open + [body[next..end]]
        }
  }

  (field, line) = (body[next..end], body[line_start..end])
  if next > line_start { prove line == body[line_start..next - 1] + [','] + field }
}

// The first items are these fields'.
spec fn are_items(
  fields: [[u8]],
  products: [Product],
  quantities: [u32],
  names: [List<u8>],
) -> Bool {
  fields.size <= min(products.size, quantities.size)
    and every i, field in fields { is_item(field, products[i], quantities[i], names) }
}

// The text has been cut into the `done` lines, and the `open` fields of one that starts at
// `line_start`.
spec data Cut { line_start: Int, done: List<List<u8>>, open: List<List<u8>> }

spec fn Cut.fields(self) -> [[u8]] { all_fields(@done) + @open }

// Cuts off one more field, and its line if that ends there too.
spec fn Cut.after(self, text: [u8], start: Int, end: Int) -> Cut {
  opaque

  if not 0 <= @line_start <= start <= end <= text.size { return self }
  if end < text.size and text[end] == ',' {
    return Cut { ..self, open: @open + [text[start..end]] }
  }

  Cut { line_start: end + 1, done: @done + [text[@line_start..end]], open: [] }
}

proof fn one_more_cut(cut: Cut, text: [u8], start: Int, end: Int) {
  require is_scanned(without_last_newline(text), start, cut.line_start, cut.done, cut.open)
  require is_one_field(text, start, end)

  spec (later, field) = (cut.after(text, start, end), text[start..end])
  spec is_last = end == text.size or text[end] == '\n'
  claim is_scanned(without_last_newline(text), end + 1, later.line_start, later.done, later.open)
  claim later.fields()
    == if is_last and cut.open.is_empty() and field.trim().is_empty() {
      cut.fields()
    } else {
      cut.fields() + [field]
    }

  claim starts_of(later.done)
    == if is_last { starts_of(cut.done) + [later.fields().size] } else { starts_of(cut.done) }

  body = without_last_newline(text)
  one_more_field(body, start, end, cut.line_start, cut.done, cut.open)
}

// The sheet has a basket for each line that's done, and an item for each field so far.
spec fn Sheet.has_its_fields(self, names: [List<u8>]) -> Bool {
  @lines == @cut.done.size
    and @lines < @starts.size
    and @starts[..@lines + 1] == starts_of(@cut.done)
    and @items == @cut.fields().size
    and are_items(@cut.fields(), @products, @quantities, names)
}

// The sheet has just what the text says before `next`.
spec fn Sheet.is_true_to(self, text: [u8], names: [List<u8>]) -> Bool {
  @has_its_fields(names)
    and is_scanned(without_last_newline(text), @next, @cut.line_start, @cut.done, @cut.open)
}

// It has read the text's first `count` fields.
spec fn Sheet.has_read(self, text: [u8], ends: [u32], count: Int, names: [List<u8>]) -> Bool {
  count <= ends.size and @next == start_of(ends, count) and @is_true_to(text, names)
}

proof fn sheet_has_lines(sheet: Sheet, text: [u8], made: Batch, names: [List<u8>]) {
  require sheet.is_true_to(text, names) and sheet.next > without_last_newline(text).size
  require made.starts == sheet.starts[..sheet.lines + 1]
    and made.products == sheet.products[..sheet.items]
  require batch.lists_multiples(made.multiples, sheet.quantities[..sheet.items], sheet.items)
  claim has_lines(made, lines_in(text), names)
}

spec fn is_one_field(text: [u8], start: Int, end: Int) -> Bool {
  has_no_separator(text, start, end)
    and end <= without_last_newline(text).size
    and (end == text.size or is_separator(text[end]))
}

// The first `count` guesses are fair to the fields that begin at `start`, and have these ends.
spec fn are_fair(guesses: [Guess], text: [u8], start: Int, ends: [u32], count: Int) -> Bool {
  count <= min(guesses.size, ends.size) and every i in 0..count {
    guesses[i].is_fair(text, if i == 0 { start } else { ends[i - 1] + 1 }, ends[i])
  }
}

// No multiple is for an item that hasn't been added yet.
spec fn has_no_later_multiple(batch: Batch) -> Bool {
  every multiple in batch.multiples { multiple.at < batch.products.size }
}

proof fn unlisted_is_one(multiples: [Multiple], at: Int) {
  require every multiple in multiples { multiple.at != at }
  claim quantity_at(multiples, at) == 1
}

// A piece's text, and the names that its products stand for.
spec data Source { text: List<u8>, names: List<List<u8>> }

// The numbering leads from each of the source's names to the same one in `names`.
spec fn Source.is_numbered(self, numbering: Numbering, names: [List<u8>]) -> Bool {
  @names.size == numbering.known + numbering.others.size
    and numbering.known <= names.size
    and (every i in 0..numbering.known { names[i] == @names[i] })
    and every i, other in numbering.others {
      other < names.size and names[other] == @names[numbering.known + i]
    }
}

proof fn line_has_its_fields(lines: [[u8]], line: Int) {
  require 0 <= line < lines.size
  claim 0 <= starts_of(lines)[line] <= starts_of(lines)[line + 1] <= all_fields(lines).size
  claim all_fields(lines)[starts_of(lines)[line]..starts_of(lines)[line + 1]]
    == fields_in(lines[line])

  if line < lines.size - 1 { line_has_its_fields(lines[..lines.size - 1], line) }
}

proof fn lines_have_totals(
  batch: Batch,
  source: Source,
  numbering: Numbering,
  listed: [List<u8>],
  names: [Text],
) {
  require has_lines(batch, lines_in(source.text), source.names)
    and source.is_numbered(numbering, listed)
  require names.size == listed.size and every i, name in names { name.bytes == listed[i] }
  claim has_totals(batch, numbering.labels(batch, names), lines_in(source.text))

  (lines, labels) = (lines_in(source.text), numbering.labels(batch, names))
  prove every i, field in all_fields(lines) {
    labels[i] == name_in(field) and quantity_in(field) == Int(quantity_at(batch.multiples, i))
  }

  prove every basket, line in lines {
    every name: List<u8> {
      named_amount(name, labels, batch.multiples, batch.starts[basket], batch.starts[basket + 1])
        == total_in(name, fields_in(line))
    }
  } by {
    line_has_its_fields(lines, basket)
  }
}
