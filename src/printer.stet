// Writes baskets as text, in the form that basket_text.stet reads.
import ./batch { Batch, Product, quantity_at }

// The text of a batch's first `count` baskets.
pub spec fn lines_text(batch: Batch, names: [Text], count: Int) -> [u8] {
  if not 0 < count < batch.starts.size { return [] }
  lines_text(batch, names, count - 1) + line_text(batch, names, count - 1)
}

pub spec fn line_text(batch: Batch, names: [Text], basket: Int) -> [u8] {
  if not 0 <= basket < batch.starts.size - 1 { return [] }
  items_text(batch, names, batch.starts[basket], batch.starts[basket + 1]) + "\n".bytes
}

spec fn items_text(batch: Batch, names: [Text], start: Int, end: Int) -> [u8] {
  decreases end - start

  if not 0 <= start < end <= batch.products.size or batch.products[end - 1] >= names.size {
    return []
  }

  last = item_text(names[batch.products[end - 1]], quantity_at(batch.multiples, end - 1))
  if end == start + 1 { last } else { items_text(batch, names, start, end - 1) + ", ".bytes + last }
}

spec fn item_text(name: [u8], quantity: u32) -> [u8] {
  if quantity > 1 { name + "*".bytes + decimal(quantity) } else { name }
}

// A name that's short enough is kept in a cell, whose last byte is its size, and is written by
// copying the whole cell.
const cell_size = 16
const too_long = u8(cell_size)

// The most that follows a name: `*4294967295, `.
const longest_ending = 13

// What follows a name, for each quantity of one digit.
const endings = List.filled_by(10, quantity => {
  (if quantity < 2 { ", " } else { "*{quantity}, " }).bytes.load_le64_padded()
})

pub type Printer { pub readonly names: [Text], cells: List<[u8; cell_size]> }
  claim @cells.size == @names.size and every i, cell in @cells { is_cell_of(cell, @names[i]) }

spec fn is_cell_of(cell: [u8; cell_size], name: [u8]) -> Bool {
  size = cell[cell_size - 1]
  size == too_long or size < cell_size and cell[..size] == name
}

pub fn Printer.new(names: [Text]) -> Printer {
  claim result.names == names

  Printer { names, cells: names.map(name => cell_of(name)) }
}

fn cell_of(name: Str) -> [u8; cell_size] {
  claim is_cell_of(result, name)

  var cell = [too_long; cell_size]
  if name.size < cell_size {
    cell[..name.size].copy_from(name)
    cell[cell_size - 1] = u8(name.size)
  }

  cell
}

// Some text, in a buffer that can be used again.
pub type Lines { buffer: List<u8> = [], size: Size = 0 }
  claim @size <= @buffer.size

pub fn Lines.new() -> Lines { Lines {} }

pub fn Lines.bytes(self) -> [u8] { @buffer[..@size] }

pub fn Lines.clear(edit self) { @size = 0 }

// Replaces the text with the start of the buffer, up to where `write` says that it ends. Each core
// has its Lines next to another's, so storing the size after every line would slow them both.
pub inline fn Lines.overwrite(edit self, write: fn(edit List<u8>) -> Size) {
  @size = write(edit @buffer)
}

// Replaces `lines` with the batch's.
pub fn Printer.print(self, batch: Batch, edit lines: Lines) {
  claim lines.bytes() == lines_text(batch, @names, batch.starts.size - 1)

  quantities = batch.quantities()
  lines.overwrite((edit out) => {
    var at: Size = 0
    for basket in 0..batch.count() { at = @write_line(batch, quantities, basket, edit out, at) }

    at
  })
}

// Writes one basket's line, and returns where it ends. `quantities` has those of all the batch's
// items.
pub inline fn Printer.write_line(
  self,
  batch: Batch,
  quantities: [u32],
  basket: Size,
  edit out: List<u8>,
  from: Size,
) -> Size {
  proved require quantities == batch.quantity_list() and from <= out.size
  claim result <= out.size
  claim out[..result] == (old out)[..from] + line_text(batch, @names, basket)

  (start, end) = (batch.starts[basket], batch.starts[basket + 1])
  room = (end - start) * (cell_size + longest_ending) + 1
  spec earlier = out[..from]
  var at = from
  if out.size < at + room { out.grow_to(at + room + 4096, 0) }
  for i in start..end {
    invariant at <= out.size and (i == start or start >= 0)
    invariant out[..at]
      == if i == start {
        earlier
      } else {
        earlier + items_text(batch, @names, start, i) + ", ".bytes
      }

    at = @write_item(batch.products[i], quantities[i], edit out, at, room)
  }

  at -= 2 * Int(end > start)
  out[at] = '\n'
  at + 1
}

// Writes an item and a separator, and returns where they end.
inline fn Printer.write_item(
  self,
  product: Product,
  quantity: u32,
  edit out: List<u8>,
  start: Size,
  room: Size,
) -> Size {
  proved require start <= out.size
  claim product < @names.size and result <= out.size
  claim out[..result] == (old out)[..start] + item_text(@names[product], quantity) + ", ".bytes

  cell = @cells[product]
  if cell[cell_size - 1] == too_long or quantity >= endings.size {
    return write_slowly(@names[product], quantity, edit out, start, room)
  }

  out[start..start + cell_size].copy_from(cell)
  at = start + cell[cell_size - 1]
  out.store_le64(at, endings[quantity])

  at + 2 + 2 * Int(quantity > 1)
}

// It leaves `room` after the item, for the rest of its basket.
fn write_slowly(name: Str, quantity: u32, edit out: List<u8>, start: Size, room: Size) -> Size {
  proved require start <= out.size
  claim result <= out.size
  claim out[..result] == (old out)[..start] + item_text(name, quantity) + ", ".bytes

  needed = start + name.size + longest_ending + room
  if out.size < needed { out.grow_to(needed + 4096, 0) }
  var at = start + name.size
  out[start..at].copy_from(name)
  if quantity > 1 {
    out[at] = '*'
    at += 1
    digits = digit_count(quantity)
    write_digits(quantity, edit out[at..at + digits])
    at += digits
  }

  out[at..at + 2].copy_from(", ")
  at + 2
}

inline fn digit_count(number: u32) -> Size {
  claim result == decimal(number).size

  var count: Size = 1, left = number
  while left >= 10 {
    left /= 10
    count += 1
  }

  count
}

inline fn write_digits(number: u32, edit digits: [u8]) {
  proved require digits.size == decimal(number).size
  claim digits == decimal(number)

  var left = number
  for i in reverse 0..digits.size {
    invariant if i == 0 {
      digits == decimal(number)
    } else {
      decimal(left).size == i and decimal(number) == decimal(left) + digits[i..]
    }

    digits[i] = '0' + u8(left % 10)
    left /= 10
  }
}
