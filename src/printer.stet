// Writes baskets as text, in the form that basket_text.stet reads.
import ./batch { Batch }

// A name that's short enough is kept in a cell, whose last byte is its size, and is written by
// copying the whole cell.
const cell_size = 16
const too_long = u8(cell_size)

// The most that follows a name: `*4294967295, `.
const longest_ending = 13

// What follows a name, for each quantity of one digit.
const endings = List.filled_by(10, quantity => {
  (if quantity < 2 { ", " } else { "*{quantity}, " }).bytes.load_le64_padded()
})

pub type Printer { names: [Text], cells: List<[u8; cell_size]> }

pub fn Printer.new(names: [Text]) -> Printer {
  Printer {
    names,
    cells: names.map(name => {
      var cell = [too_long; cell_size]
      if name.size < cell_size {
        cell[..name.size].copy_from(name)
        cell[cell_size - 1] = u8(name.size)
      }

      cell
    }),
  }
}

// Some text, in a buffer that can be used again.
pub type Lines { buffer: List<u8> = [], size: Size = 0 }

pub fn Lines.new() -> Lines { Lines {} }

pub fn Lines.bytes(self) -> [u8] { @buffer[..@size] }

// Replaces `lines` with the batch's.
pub fn Printer.print(self, batch: Batch, edit lines: Lines) {
  quantities = batch.quantities()
  edit out = lines.buffer
  var at: Size = 0
  for basket in 0..batch.count() {
    (start, end) = (batch.starts[basket], batch.starts[basket + 1])
    room = (end - start) * (cell_size + longest_ending) + 1
    if out.size < at + room { out.grow_to(at + room + 4096, 0) }
    for i in start..end {
      cell = @cells[batch.products[i]]
      quantity = quantities[i]
      if cell[cell_size - 1] == too_long or quantity >= endings.size {
        at = write_slowly(@names[batch.products[i]], quantity, edit out, at, room)
        continue
      }

      out[at..at + cell_size].copy_from(cell)
      at += cell[cell_size - 1]
      out.store_le64(at, endings[quantity])
      at += 2 + 2 * Int(quantity > 1)
    }

    at -= 2 * Int(end > start)
    out[at] = '\n'
    at += 1
  }

  lines.size = at
}

// Returns where the item ends, and leaves `room` after it for the rest of its basket.
fn write_slowly(name: Str, quantity: u32, edit out: List<u8>, start: Size, room: Size) -> Size {
  needed = start + name.size + longest_ending + room
  if out.size < needed { out.grow_to(needed + 4096, 0) }
  var at = start + name.size
  out[start..at].copy_from(name)
  if quantity > 1 {
    digits = u64(quantity).ilog10() + 1
    var left = quantity
    out[at] = '*'
    for i in reverse 1..=digits {
      out[at + i] = '0' + u8(left % 10)
      left /= 10
    }

    at += 1 + digits
  }

  out[at..at + 2].copy_from(", ")
  at + 2
}
