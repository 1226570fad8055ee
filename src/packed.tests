import codec
import ./basket_text
import ./bit_string { BitString }
import ./number_list
import ./plain
import ./samples { Receipt, as_scanned, in_standard_order, lines_of }

fn text_of(unpacked: Unpacked) -> Text {
  lines_of(unpacked.names(), List.filled_by(unpacked.batch_count(), i => unpacked.batch(i)))
}

// Fits a table whose bundles are the products of the first few baskets.
fn table_for(all: Baskets) -> CodeTable {
  chosen = samples.products_of(all).first_items(3).list()
  plain.fitted_table(all, chosen.filter(members => members.size >= 2))
}

fn pack_text(text: Str) -> List<u8> {
  all = basket_text.parse(text)
  pack(all, table_for(all))
}

// Gives the baskets receipts from two tills, and cards to most of them.
fn numbered(text: Str) -> Baskets {
  var all = basket_text.parse(text)
  all.set_numbers(List.filled_by(all.count(), i => {
    Numbers { receipt: "T{i % 2}-0{8 + i}", card: ["9001", "", "007"][i % 3] }
  }))

  all
}

fn pack_numbered(text: Str) -> List<u8> { pack(numbered(text), table_for(numbered(text))) }

const sample = "ham, egg*2\nham, jam, tea\n\negg, ham, jam*70, tea\ntea\n"

test "every basket comes back" (receipts: List<Receipt>) {
  expect text_of(unpack(pack_text(as_scanned(receipts)))) == in_standard_order(receipts)
}

test "no baskets, empty ones, one product and the largest quantity come back" {
  text = each("", "\n\n\n", "a\na\n", "a*4294967295, b\n")
  expect text_of(unpack(pack_text(text))) == text
}

test "every basket comes back with its numbers, with any table" (receipts: List<Receipt>) {
  all = numbered(as_scanned(receipts))
  file = each(pack(all, table_for(all)), pack_with(all, sample_table))
  unpacked = unpack(file, sample_table)
  expect unpacked.contents.numbers == all.numbers
  expect text_of(unpacked) == in_standard_order(receipts)
}

test "a bundle comes back if its size doesn't fit in a byte" {
  line = List.filled_by(each(255, 256, 300), i => "p{i.zero_pad(3)}").join(", ")
  text = "{line}\na\n{line}, z*2\n"
  expect text_of(unpack(pack_text(text))) == text
}

test "a file is refused if any bit is flipped, or it's cut short or added to" {
  file = each(pack_text(sample), pack_numbered(sample))
  for bit in 0..8 * file.size {
    var flipped = copy file
    flipped[bit / 8] ^= u8(1) << (bit % 8)
    refusal: Refusal = if bit < 32 {
      :not_packed
    } else if bit < 40 {
      :other_version
    } else {
      :damaged
    }

    expect refusal_of(flipped) == refusal
    expect table_refusal_of(flipped) == refusal
  }

  for size in 0..4 { expect unpack(file[..size]) fails :not_packed }
  for size in 4..file.size { expect unpack(file[..size]) fails :damaged }
  expect unpack(file + [u8(0)]) fails :damaged
}

fn refusal_of(file: [u8]) -> Refusal? {
  _ = unpack(file) catch refusal { return refusal }
  none
}

fn table_refusal_of(file: [u8]) -> Refusal? {
  _ = table_in(file) catch refusal { return refusal }
  none
}

test "a table from other baskets stores any basket" (
  training: List<Receipt>,
  later: List<Receipt>,
) {
  trained = table_in(pack_text(as_scanned(training)))
  file = pack_with(basket_text.parse(as_scanned(later)), trained)
  expect text_of(unpack(file, trained)) == in_standard_order(later)
}

test "any range of baskets can be read by itself" (
  training: List<Receipt>,
  later: List<Receipt>,
  cuts: [u8; 2],
) {
  trained = table_in(pack_text(as_scanned(training)))
  file = pack_with(basket_text.parse(as_scanned(later)), trained)
  contents = open(file, trained, Spacing { step: 4, run_up: 8 })
  first = Int(cuts[0]) % (later.size + 1)
  end = first + Int(cuts[1]) % (later.size - first + 1)
  expect lines_of(contents.table.names, [contents.batch(first, end)])
    == in_standard_order(later[first..end])
}

// Egg is only ever seen in bundles, so it has no code. The new names fall before, among and after
// the known ones.
const later_sample = "apple*3, egg, ham, zest\n\negg\nham, ice, jam, tea*2\nzest\n"

test "products that training never saw, or never saw alone, come back" {
  trained = table_in(pack_text(each(sample, "")))
  expect text_of(unpack(pack_with(basket_text.parse(later_sample), trained), trained))
    == later_sample
}

// Learning never leaves such a bundle, but the format allows one, so --table accepts it.
test "a table whose bundle has no code stores a basket that holds the bundle" {
  training = basket_text.parse("a\nb\n")
  trained = table_in(pack(training, plain.fitted_table(training, [[0, 1]])))
  text = each("a, b\n", "a, b, c\n")
  expect text_of(unpack(pack_with(basket_text.parse(text), trained), trained)) == text
}

// A table of these products and bundles. Only the symbols whose bits are set in `coded` have codes.
fn any_table(known: Receipt, sets: [u8], coded: u16) -> CodeTable {
  names = basket_text.parse(as_scanned([known])).names
  products = List.filled_by(names.size, product => u32(product))
  chosen = sets
    .map(set => products.filter(product => (set >> product) & 1 != 0))
    .filter(members => members.size >= 2)
  usages = List.filled_by(names.size + chosen.size, symbol => Int((coded >> (symbol % 16)) & 1))
  CodeTable.new(names, chosen, usages)
}

test "any table stores any basket" (
  known: Receipt,
  sets: List<u8>,
  coded: u16,
  later: List<Receipt>,
) {
  trained = any_table(known, sets, coded)
  file = pack_with(basket_text.parse(as_scanned(later)), trained)
  expect text_of(unpack(file, trained)) == in_standard_order(later)
}

test "a file that's packed with a trained table needs that very table" {
  file = pack_with(basket_text.parse(later_sample), table_in(pack_text(sample)))
  expect unpack(file) fails :no_table
  expect table_in(file) fails :no_table
  expect unpack(file, table_in(pack_text(sample + "jam\n"))) fails :wrong_table
}

test "a table that differs in just a name, a bundle or a code's length is refused" {
  names: List<Text> = ["a", "b", "c"]
  trained = CodeTable.new(names, [[0, 1]], [1, 1, 2, 4])
  file = pack_with(basket_text.parse("a, b\nc\n"), trained)
  other = each(
    CodeTable.new(["a", "b", "d"], [[0, 1]], [1, 1, 2, 4]),
    CodeTable.new(names, [[0, 2]], [1, 1, 2, 4]),
    CodeTable.new(names, [[0, 1]], [1, 1, 4, 2]),
  )
  expect unpack(file, other) fails :wrong_table
}

test "the check of a packed file notices any difference" {
  file = pack_text("a, b*2\nc\n")
  expect unpacks_to(file, none, basket_text.parse("a, b*2\nc\n"))
  other = each("a, b\nc\n", "a, b*2\nd\n", "a\nb*2, c\n", "a, b*2\nc\n\n", "a, b*2\n")
  expect not unpacks_to(file, none, basket_text.parse(other))
}

test "the check of a packed file notices any difference in the numbers" {
  file = pack_numbered("a\n")
  var other = basket_text.parse("a\n")
  expect not unpacks_to(file, none, other)
  other.set_numbers([Numbers { receipt: "T0-08", card: "9001" }])
  expect unpacks_to(file, none, other) and not unpacks_to(pack_text("a\n"), none, other)

  (receipt, card) = each(("T0-8", "9001"), ("T0-08", ""))
  other.set_numbers([Numbers { receipt, card }])
  expect not unpacks_to(file, none, other)
}

const sample_table = table_for(basket_text.parse(sample))

fn sample_file(has_table: Bool) -> List<u8> {
  if has_table {
    pack_text(sample)
  } else {
    pack_with(basket_text.parse(later_sample), sample_table)
  }
}

fn names_another_table(file: [u8]) -> Bool {
  start = bits.peek_at(file, 8 * header_size + 1)
  file[header_size] >= 128 and Int(start >> 7) != sample_table.fingerprint()
}

// The checksum stops accidents, so this puts it right again to reach the checks behind it.
fn expect_refused_or_standard(take forged: List<u8>) {
  all = unpack(with_checksum(forged), sample_table) catch refusal {
    expect refusal == if names_another_table(forged) { :wrong_table } else { :damaged }
    return
  }

  expect samples.text_of(basket_text.parse(text_of(all))) == text_of(all)
}

test "a forged file is refused, or gives baskets in the standard order" (
  has_table: Bool,
  changes: List<(u8, u8)>,
) {
  var forged = sample_file(has_table)
  forged.truncate(forged.size - checksum_size)
  for (at, byte) in changes {
    forged[header_size + Int(at) % (forged.size - header_size)] = byte
  }

  expect_refused_or_standard(forged)
}

test "each file that's forged by one bit is refused, or gives baskets in the standard order" {
  file = sample_file(has_table: each(true, false))
  for bit in 8 * header_size..8 * (file.size - checksum_size) {
    var forged = copy file[..file.size - checksum_size]
    forged[bit / 8] ^= u8(1) << (bit % 8)
    expect_refused_or_standard(forged)
  }
}

test "a file with numbers that's forged by one bit is refused, or has them for each basket" {
  file = pack_numbered(sample)
  for bit in 8 * header_size..8 * (file.size - checksum_size) {
    var forged = copy file[..file.size - checksum_size]
    forged[bit / 8] ^= u8(1) << (bit % 8)
    sealed = with_checksum(forged)
    unpacked = unpack(sealed) catch refusal {
      expect refusal == if names_another_table(sealed) { :no_table } else { :damaged }
      continue
    }

    all = unpacked.numbers() else panic("the version is as it was")
    expect all.size == unpacked.count()
    expect all.all(numbers => basket_text.is_name(numbers.receipt))
    expect all.all(numbers => numbers.card == "" or basket_text.is_name(numbers.card))
  }
}

// The sections of a file whose table has two products and their bundle, which is symbol 2.
data Sections {
  names: List<Text> = ["a", "b"],
  stray_gaps: List<Size> = [],
  strays: List<Size> = [],
  sizes: List<Size> = [],
  symbols: List<u32> = [],
  quantity_gaps: List<Size> = [],
  excesses: List<Size> = [],
  numbers: List<Numbers>? = none,
}

fn Sections.file(self) -> List<u8> {
  table = CodeTable.new(@names, [[0, 1]], [1, 1, 1])
  var out = start_file(has_table: true, has_numbers: @numbers is not none), codes = BitString.new()
  table.write(edit out)
  for list in [@stray_gaps, @strays, @sizes] { number_list.write(edit out, 1, _ => list) }
  _ = table.code.write_all(@symbols, edit codes)
  codes.add_to(edit out)
  for list in [@quantity_gaps, @excesses] { number_list.write(edit out, 1, _ => list) }
  if @numbers is some(numbers) { till_numbers.write(edit out, numbers) }
  with_checksum(out.finish())
}

test "sections that don't fit together are refused, even with the right checksum" {
  fair = Sections { sizes: [2, 1], symbols: [2, 0], quantity_gaps: [2], excesses: [0xffff_fffd] }
  all = basket_text.parse("a, b\na*4294967295\n")
  expect unpacks_to(fair.file(), none, all)

  forged = each(
    Sections { ..fair, sizes: [1, 2] },                      // A bundle spans two baskets.
    Sections { ..fair, sizes: [3, 0] },                      // A basket is larger than the shop.
    Sections { ..fair, symbols: [0, 0, 0] },                 // A product has two codes.
    Sections { ..fair, stray_gaps: [0], strays: [1] },       // A bundle's product is a stray too.
    Sections { ..fair, stray_gaps: [1], strays: [2] },       // A stray has no name.
    Sections { ..fair, stray_gaps: [2], strays: [1] },       // A stray has no basket.
    Sections { ..fair, quantity_gaps: [3] },                 // A quantity has no item.
    Sections { ..fair, excesses: [0xffff_fffe] },            // A quantity is too large.
    Sections { ..fair, numbers: numbered("\n").numbers },    // A basket has no receipt.
    Sections { ..fair, numbers: numbered(sample).numbers },  // A receipt has no basket.
  )
  expect unpack(forged.file()) fails :damaged
  expect not unpacks_to(forged.file(), none, all)
}

test "a basket whose line would name other products is refused, though a table may have the name" {
  names: List<Text> = ["a", each("b,c", "b*2")]
  expect text_of(unpack(Sections { names, sizes: [1], symbols: [0] }.file())) == "a\n"
  forged = each(
    Sections { names, sizes: [1], symbols: [1] },
    Sections { names, sizes: [2], symbols: [2] },
    Sections { names, sizes: [0], stray_gaps: [0], strays: [1] },
  )
  expect unpack(forged.file()) fails :damaged
}

test "a bundle that spans two batches is refused" {
  sizes = List.filled(batch_size - 1, Size(0)) + [Size(1), Size(1)]
  expect unpack(Sections { sizes, symbols: [0, 1] }.file()) succeeds
  expect unpack(Sections { sizes, symbols: [2] }.file()) fails :damaged
}

// If this fails, the format has changed, and files that people already have need the old reader.
test "files from version 1 still unpack" {
  own = codec.from_hex(
    "42534b540112465676791a185b6474656143000041f08100041fffdfff87b00100007a0400009c772cfd"
  ) else panic("it's hex")
  expect text_of(unpack(own)) == "egg, ham*2\n".repeat(14) + "tea\n"

  later = codec.from_hex("42534b5401884ae2b2b6b2f8148ccd2ce9024c004880000a9800930010e604f790")
    else panic("it's hex")
  expect text_of(unpack(later, table_in(own))) == "egg, fig*3, ham\n"
}

test "files from version 2 still unpack" {
  file = codec.from_hex(
    "42534b5402391959d9e4746561820f99820ddbcb32a181698181918229896981819181"
      + "830000000180000000000000000180100100171b13ae4303030223060ac00000000000"
      + "000000000010000000000000000000000000000000000000000519498600c040405f"
  ) else panic("it's hex")
  expect unpacks_to(file, none, numbered("egg\n\ntea\ntea\negg\n"))
}

test "the check notices a difference in any basket, however the baskets are cut into batches" {
  lines = List.filled_by(2 * batch_size + 3, i => ["a, b*2", "", "b, c", "c*3"][i % 4])
  file = pack_text(lines.join("\n") + "\n")
  piece_size = each(1000, 12_000)
  expect unpacks_to(file, none, in_pieces(lines, piece_size))

  var changed = copy lines
  changed[each(0, batch_size - 2, batch_size, lines.size - 1)] = each("a, b", "a, c*2", "b", "b, d")
  expect not unpacks_to(file, none, in_pieces(changed, piece_size))
}

fn in_pieces(lines: [Str], piece_size: Size) -> Baskets {
  var parser = basket_text.Parser.new()
  parser.add(lines.join("\n") + "\n", piece_size)
  parser.finish()
}
