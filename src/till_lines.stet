// Writes a till export's baskets one to a line, without their numbers.
import ./batch { Batch }
import ./printer { Lines, Printer, line_text }
import ./till_numbers { Numbers }
import ./till_printer { Lookup, is_wanted }

// The lines of the wanted baskets among a batch's first `count`. They're the baskets that CSV would
// have rows for.
spec fn wanted_text(
  batch: Batch,
  names: [Text],
  numbers: [Numbers],
  lookup: Lookup,
  count: Int,
) -> [u8] {
  if not 0 < count <= numbers.size { return [] }
  earlier = wanted_text(batch, names, numbers, lookup, count - 1)
  if not is_wanted(numbers[count - 1], lookup) { return earlier }
  earlier + line_text(batch, names, count - 1)
}

// Replaces `lines` with those of the baskets that match. `numbers` has those of each in the batch.
pub fn print(
  printer: Printer,
  batch: Batch,
  numbers: [Numbers],
  lookup: Lookup,
  edit lines: Lines,
) {
  require numbers.size == batch.count()
  claim lines.bytes() == wanted_text(batch, printer.names, numbers, lookup, numbers.size)

  quantities = batch.quantities()
  lines.clear()
  for basket, own in numbers {
    invariant lines.bytes() == wanted_text(batch, printer.names, numbers, lookup, basket)

    if lookup.matches(own) { printer.add_line(batch, quantities, basket, edit lines) }
  }
}
