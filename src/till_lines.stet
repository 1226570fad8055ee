// Writes a till export's baskets one to a line, without their numbers.
import parallel
import ./basket_text
import ./batch { Batch }
import ./csv_line
import ./packed { Unpacked }
import ./printer { Lines, Printer, line_text }
import ./till_numbers { Numbers }
import ./till_printer { Lookup, is_wanted }

// The lines of the wanted baskets among a batch's first `count`. They're the baskets that CSV would
// have rows for.
spec fn wanted_text(
  batch: Batch,
  names: [Text],
  numbers: [Numbers],
  lookup: Lookup,
  count: Int,
) -> [u8] {
  // So output.stet loses nothing when it skips a batch that has no wanted basket.
  claim result.is_empty() or any own in numbers { is_wanted(own, lookup) }

  if not 0 < count <= numbers.size { return [] }
  earlier = wanted_text(batch, names, numbers, lookup, count - 1)
  if not is_wanted(numbers[count - 1], lookup) { return earlier }
  earlier + line_text(batch, names, count - 1)
}

// Replaces `lines` with those of the baskets that match. `numbers` has those of each in the batch.
pub fn print(
  printer: Printer,
  batch: Batch,
  numbers: [Numbers],
  lookup: Lookup,
  edit lines: Lines,
) {
  require numbers.size == batch.count()
  claim lines.bytes() == wanted_text(batch, printer.names, numbers, lookup, numbers.size)

  quantities = batch.quantities()
  lines.overwrite((edit out) => {
    var at: Size = 0
    for basket, own in numbers {
      if lookup.matches(own) {
        at = printer.write_line(batch, quantities, basket, edit out, at)
      }
    }

    at
  })
}

// A product that its basket's line would misstate, as two products or with another quantity.
pub data Misfit { receipt: Text, name: Text }

Misfit is Shown {
  fn text(self) -> Text {
    "receipt {@receipt}: a line can't hold the comma or * in {csv_line.quoted(@name)}, so leave out --lines"
  }
}

// No wanted basket has a name with a comma or a star, which mean something else in a line.
spec fn has_plain_names(batch: Batch, names: [Text], numbers: [Numbers], lookup: Lookup) -> Bool {
  every basket, own in numbers {
    if is_wanted(own, lookup) and basket + 1 < batch.starts.size {
      every i, product in batch.products {
        if batch.starts[basket] <= i < batch.starts[basket + 1] and product < names.size {
          is_plain(names[product])
        }
      }
    }
  }
}

spec fn is_plain(name: [u8]) -> Bool { not name.has(',') and not name.has('*') }

// Fails with the first misfit in the baskets that match. Others in the file or its table do no
// harm.
pub fn refuse_misfits(unpacked: Unpacked, lookup: Lookup) fails Misfit {
  claim succeeds == every i in 0..unpacked.batch_count() {
    numbers = unpacked.batch_numbers(i)
    if any own in numbers { is_wanted(own, lookup) } {
      has_plain_names(unpacked.batch(i), unpacked.names(), numbers, lookup)
    }
  }

  names = unpacked.names()
  fits = names.map(name => basket_text.fits_in_line(name))
  if not fits.has(false) { return }

  // This gives the failure of the earliest batch, on any number of cores.
  _ = parallel.filled_by(unpacked.batch_count(), i => {
    numbers = unpacked.batch_numbers(i)
    if lookup.matches_any(numbers) {
      refuse_in_batch(unpacked.batch(i), names, fits, numbers, lookup)
    }
  })
}

fn refuse_in_batch(batch: Batch, names: [Text], fits: [Bool], numbers: [Numbers], lookup: Lookup)
    fails Misfit {
  require numbers.size == batch.count()
  proved require fits.size == names.size and every i, name in names { fits[i] == is_plain(name) }
  claim succeeds == has_plain_names(batch, names, numbers, lookup)

  for basket, own in numbers {
    if not lookup.matches(own) { continue }
    for i in batch.starts[basket]..batch.starts[basket + 1] {
      product = batch.products[i]
      if not fits[product] { fail Misfit { receipt: own.receipt, name: names[product] } }
    }
  }
}
