import ./basket_text
import ./samples { Receipt, as_scanned, in_standard_order, text_of }

// Fits a table whose bundles are the products of the first few baskets.
fn table_for(all: Baskets) -> CodeTable {
  chosen = List.filled_by(min(all.count(), 3), basket => all.at(basket).map(item => item.product))
  CodeTable.fit(all, chosen.filter(members => members.size >= 2))
}

fn pack_text(text: Str) -> List<u8> {
  all = basket_text.parse(text)
  pack(all, table_for(all))
}

const sample = "ham, egg*2\nham, jam, tea\n\negg, ham, jam*70, tea\ntea\n"

test "every basket comes back" (receipts: List<Receipt>) {
  expect text_of(unpack(pack_text(as_scanned(receipts)))) == in_standard_order(receipts)
}

test "no baskets, empty ones, one product and the largest quantity come back" {
  text = each("", "\n\n\n", "a\na\n", "a*4294967295, b\n")
  expect text_of(unpack(pack_text(text))) == text
}

test "a file is refused if any bit is flipped, or it's cut short or added to" {
  file = pack_text(sample)
  for bit in 0..8 * file.size {
    var flipped = copy file
    flipped[bit / 8] ^= u8(1) << (bit % 8)
    refusal: Refusal = if bit < 32 {
      :not_packed
    } else if bit < 40 {
      :other_version
    } else {
      :damaged
    }

    expect refusal_of(flipped) == refusal
  }

  for size in 0..4 { expect unpack(file[..size]) fails :not_packed }
  for size in 4..file.size { expect unpack(file[..size]) fails :damaged }
  expect unpack(file + [u8(0)]) fails :damaged
}

fn refusal_of(file: [u8]) -> Refusal? {
  _ = unpack(file) catch refusal { return refusal }
  none
}

// The checksum stops accidents, so this puts it right again to reach the checks behind it.
fn expect_refused_or_standard(take forged: List<u8>) {
  all = unpack(with_checksum(forged)) catch refusal {
    expect refusal == :damaged
    return
  }

  expect text_of(basket_text.parse(text_of(all))) == text_of(all)
}

test "a forged file is refused, or gives baskets in the standard order" (changes: List<(u8, u8)>) {
  var forged = pack_text(sample)
  forged.truncate(forged.size - checksum_size)
  for (at, byte) in changes {
    forged[header_size + Int(at) % (forged.size - header_size)] = byte
  }

  expect_refused_or_standard(forged)
}

test "so does each file that's forged by one bit" {
  file = pack_text(sample)
  for bit in 8 * header_size..8 * (file.size - checksum_size) {
    var forged = copy file[..file.size - checksum_size]
    forged[bit / 8] ^= u8(1) << (bit % 8)
    expect_refused_or_standard(forged)
  }
}
