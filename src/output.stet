// Prints baskets on standard output, a batch at a time.
import io
import ./batch { Batch }
import ./packed { Unpacked }
import ./printer { Lines, Printer }
import ./till_lines
import ./till_numbers { Numbers }
import ./till_printer { Lookup, RowPrinter }

// Prints `count` batches, with one basket to a line.
pub inline fn print_lines(names: [Text], count: Size, batch_at: pure fn(Int) -> Batch) {
  printer = Printer.new(names)
  print_batches(count, (i, edit lines) => printer.print(batch_at(i), edit lines))
}

// Prints as CSV the baskets of a till export that the lookup picks.
pub fn print_rows(unpacked: Unpacked, lookup: Lookup) {
  Stdout.write(till_printer.header)
  flush()
  printer = RowPrinter.new(unpacked.names())
  print_picked(unpacked, lookup, (batch, numbers, edit lines) => {
    printer.print(batch, numbers, lookup, edit lines)
  })
}

// Prints the same baskets with one to a line.
pub fn print_export_lines(unpacked: Unpacked, lookup: Lookup) {
  printer = Printer.new(unpacked.names())
  print_picked(unpacked, lookup, (batch, numbers, edit lines) => {
    till_lines.print(printer, batch, numbers, lookup, edit lines)
  })
}

// A batch isn't even read if the lookup picks none of its baskets.
inline fn print_picked(
  unpacked: Unpacked,
  lookup: Lookup,
  print: pure fn(Batch, [Numbers], edit Lines),
) {
  print_batches(unpacked.batch_count(), (i, edit lines) => {
    numbers = unpacked.batch_numbers(i)
    if not lookup.matches_any(numbers) { return lines.clear() }
    print(unpacked.batch(i), numbers, edit lines)
  })
}

// How many batches are turned into text while the ones before them are written.
const print_round = 12

inline fn print_batches(count: Size, print: pure fn(Int, edit Lines)) {
  var rounds = List.filled(2, List.filled(print_round, Lines.new()))
  _ = rounds.pipeline(
    count.ceil_div(print_round),
    (number, edit round) => {
      first = number * print_round
      round.truncate(count - first)
      round.parallel_each((i, edit lines) => print(first + i, edit lines))
      true
    },
    (_, edit round) => {
      for lines in round { Stdout.write(lines.bytes()) }
      flush()
    },
  )
}

fn flush() {
  if Stdout.flush() is :failed(reason) { fail io.Error { path: "standard output", reason } }
}
