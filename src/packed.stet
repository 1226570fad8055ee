// The packed file. Between a 5-byte header and a CRC-32 of all before it is one stream of bits:
//
//   table       see code_table.stet
//   sizes       a number list, with how many products each basket has
//   codes       each basket's bundles and single products, in order of their first products
//   quantities  two number lists, about the items whose quantity isn't 1. The first has how many
//               items come between each and the one before, and the second its quantity less 2
//
// Only the table and the codes depend on which bundles were chosen.
import crc
import cursor/bits { Reader, Writer }
import ./baskets { Baskets, Item, Quantity }
import ./code_table { CodeTable }
import ./fields { Malformed }
import ./number_list

const magic = "BSKT"
const version = u8(1)
const header_size = magic.size + 1
const checksum_size = 4

pub table Refusal | message: Str {
  not_packed      | "it isn't a file of packed baskets"
  other_version   | "it was packed by another version of this program"
  damaged         | "it's damaged"
}

pub fn pack(all: Baskets, table: CodeTable) -> List<u8> {
  // Nothing is handed over until it's been unpacked again and compared.
  claim unpacks_to(result, all)

  var out = Writer.append_to(concat([magic, [version]]))
  table.write(edit out)
  write_products(edit out, all, table)
  write_quantities(edit out, all.items)

  file = with_checksum(out.finish())
  if not unpacks_to(file, all) {
    panic("the packed baskets differ from the ones that were given")
  }

  file
}

fn unpacks_to(file: [u8], all: Baskets) -> Bool {
  unpacked = unpack(file) catch _ { return false }
  unpacked == all
}

pub fn unpack(file: [u8]) -> Baskets fails Refusal {
  var input = bits.reader(checked_body(file))
  read_baskets(edit input) catch _ { fail :damaged }
}

fn with_checksum(take bytes: List<u8>) -> List<u8> {
  bytes.put_le32(crc.crc32(0, bytes))
  bytes
}

// Returns what's between the header and the checksum.
fn checked_body(file: [u8]) -> [u8] fails Refusal {
  if not file.starts_with(magic) { fail :not_packed }
  end = file.size - checksum_size
  if end < header_size { fail :damaged }
  if file[magic.size] != version { fail :other_version }
  if file.load_le32(end) != crc.crc32(0, file[..end]) { fail :damaged }
  file[header_size..end]
}

fn read_baskets(edit input: Reader) -> Baskets fails Malformed {
  table = code_table.read(edit input)
  var all = read_products(edit input, table)
  read_quantities(edit input, edit all.items)
  if input.align() != 0 or input.remaining() > 0 { fail Malformed {} }
  all
}

fn write_products(edit out: Writer, all: Baskets, table: CodeTable) {
  number_list.write(edit out, List.filled_by(all.count(), basket => all.at(basket).size))
  for slot in table.bundles.cover_all(all) {
    if table.bundles.is_first(slot) { table.code.write(edit out, slot.symbol) }
  }
}

fn read_products(edit input: Reader, table: CodeTable) -> Baskets fails Malformed {
  var all = Baskets { names: table.names }
  for size in number_list.read(edit input) {
    end = all.items.size + size
    if size > table.names.size { fail Malformed {} }
    while all.items.size < end {
      for product in table.bundles.members(table.code.read(edit input)) {
        all.items.push(Item { product })
      }
    }

    if all.items.size > end { fail Malformed {} }
    all.starts.push(end)
  }

  baskets.edit_each(all.starts, edit all.items, (_, edit basket) => {
    baskets.sort_items(edit basket)
    for i in 1..basket.size {
      if basket[i - 1].product == basket[i].product { fail Malformed {} }
    }
  })

  all
}

fn write_quantities(edit out: Writer, items: [Item]) {
  var gaps = List<Size>(), excesses = List<Size>(), next = 0
  for at, item in items {
    if item.quantity > 1 {
      gaps.push(at - next)
      excesses.push(item.quantity - 2)
      next = at + 1
    }
  }

  number_list.write(edit out, gaps)
  number_list.write(edit out, excesses)
}

fn read_quantities(edit input: Reader, edit items: [Item]) fails Malformed {
  gaps = number_list.read(edit input)
  excesses = number_list.read(edit input)
  if gaps.size != excesses.size { fail Malformed {} }

  var next = 0
  for i, gap in gaps {
    edit item = items.get(next + gap) else fail Malformed {}
    item.quantity = Quantity.of(excesses[i] + 2) else fail Malformed {}
    next += gap + 1
  }
}
