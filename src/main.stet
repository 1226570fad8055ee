// The command line, and its four commands.
import cli
import cores
import file_changes { Writer, save_by_writer }
import io
import system
import ./audit { Audited }
import ./basket_text
import ./baskets { Baskets }
import ./code_table { CodeTable }
import ./input { read_baskets }
import ./made_up
import ./output { print_export_lines, print_lines, print_rows }
import ./packed
import ./report
import ./till_export
import ./till_lines
import ./till_printer { Lookup }

// Compresses shopping baskets, by learning which products are bought together.
type Command =
  | generate(count: Size, Generate)         // print some made-up baskets
  | pack(baskets: cli.FileOrDash, Pack)     // compress baskets, and list the best bundles
  | unpack(packed: cli.FileOrDash, Unpack)  // print the baskets in a packed file
  | train(baskets: cli.FileOrDash, Train)   // save just the table, to pack other baskets with

data Generate {
  products: made_up.ProductCount = 5000,  // how many products the shop sells
  seed: Int = 1,                          // another seed gives another shop
}

data Pack {
  out: cli.File,     // where to save the packed baskets
  table: cli.File?,  // use the table in this file, and don't learn or list any bundles
  top: Size = 10,    // how many bundles to list
  csv: Bool,         // read a till's export, with a row for each item
  quiet: Bool,       // print no report
}

data Unpack {
  table: cli.File?,  // the table that the baskets were packed with, if any
  receipt: Text?,    // print just the basket with this receipt number
  card: Text?,       // print just the baskets with this card number
  lines: Bool,       // print a till's export with one basket to a line, and no numbers
}

data Train {
  out: cli.File,   // where to save the table
  top: Size = 10,  // how many bundles to list
  csv: Bool,       // read a till's export, with a row for each item
  quiet: Bool,     // print no report
}

Command is cli.Cli
Generate is cli.Cli
Pack is cli.Cli { out as "-o --out FILE" }
Unpack is cli.Cli { receipt as "--receipt NUMBER", card as "--card NUMBER" }
Train is cli.Cli { out as "-o --out FILE" }

// Something is wrong with what's in a file, or with the files that were named.
type Failure = bad_input(Text) | bad_usage(Text)

// Returns the file that the baskets come from, which for `-` may be behind standard input. A socket
// or a terminal there can be written to as well, and loses nothing.
fn source_of(file: cli.FileOrDash) -> Path? {
  if file.path() is some(named) { return named }
  stdin: Path = "/dev/stdin"
  if io.stat(stdin)?.kind == :file { stdin } else { none }
}

fn refuse_to_overwrite(input: Path?, out: cli.File) {
  if input is some(path) and io.is_same_file(path, out.path()) {
    fail Failure.bad_usage("--out would overwrite an input")
  }
}

type Abandoned {}

// Fails as a save would, but leaves the files as they were. It starts a real save, and abandons it.
fn refuse_unsavable(out: cli.File) {
  claim before io.save(_, bytes) { bytes.is_empty() }

  io.save_with(out.path(), _ => fail Abandoned {}) catch e {
    match e {
      Abandoned(_) => {}
      io.Error { reason: :invalid, .. } => try_saving_nothing(out)
      io.Error { reason, .. } => fail io.error(out.path(), reason)
    }
  }
}

// A path in /dev or /sys is written in place, so its save can't be abandoned. Saving nothing is as
// good a test where there's nothing to lose: a missing file, a folder or the pipe of `>(command)`.
fn try_saving_nothing(out: cli.File) {
  claim before io.remove(_, _) { io.exists returned false }

  (name, kind) = (out.text(), io.stat(out.path())?.kind)
  if not io.exists(out.path()) {
    io.save(out.path(), [])
    io.remove(out.path())
  } else if kind == :folder
      or name.ends_with("/")
      or kind == :pipe and name.starts_with("/dev/fd/") {
    io.save(out.path(), [])
  }
}

// The report goes to standard error if it would otherwise end up inside the saved file. Its reader
// may stop early, as `head` does.
fn print_report(out: cli.File, summary: Str) {
  if summary.is_empty() { return }
  if io.is_same_file(out.path(), "/dev/stdout") { return io.print_error(summary.trim_end()) }
  io.write_stdout(summary) catch io.Error { reason: :closed, .. } {}
}

// The file takes its place last of all, so a run that fails leaves the old one. A device has no
// old one, and is written in place.
fn save_and_report(out: cli.File, bytes: [u8], summary: Str) {
  claim never uses files except [files.read, save_by_writer, Writer.add, Writer.sync, io.save]
  claim before io.save(_, saved) { saved == bytes }
  claim before Writer.add(_, added) { added == bytes }
  claim if succeeds {
    io.save returned _ or save_by_writer returned _ and Writer.add.calls.size == 1
  }

  save_by_writer(out.path(), (edit writer) => {
    writer.add(bytes)
    writer.sync()
    print_report(out, summary)
  }) catch io.Error { reason: :invalid, .. } {
    io.save(out.path(), bytes)
    print_report(out, summary)
  }
}

fn read_table(file: cli.File) -> CodeTable {
  bytes = io.reader(file.path()).read_all()
  packed.table_in(bytes) catch refusal {
    fail Failure.bad_input("can't use {file.text()} as a table: {refusal.message}")
  }
}

fn generate(count: Size, shop: Generate) {
  all = made_up.generate(count, shop.products, shop.seed)
  print_lines(all.names, all.batch_count(), i => all.batch(i))
}

fn learn_from(training: Baskets) -> Audited {
  claim packed.restores(result.file, none, training)

  cores.use_huge_pages()  // Learning reads large tables at random.
  audit.learn_and_pack(training)
}

fn pack(file: cli.FileOrDash, options: Pack) {
  // The only thing that's saved is a file that unpacks to the baskets that were read.
  claim never uses files except [files.read, refuse_unsavable, save_and_report]
  claim before save_and_report(_, bytes, _) {
    last read_baskets returned (all, _)
      and if options.table is none {
        packed.restores(bytes, none, all)
      } else {
        last read_table returned table and packed.restores(bytes, table, all)
      }
  }

  claim if succeeds { save_and_report returned _ }
  claim before read_baskets(_, _) { refuse_unsavable returned _ }

  refuse_unsavable(options.out)
  refuse_to_overwrite(source_of(file), options.out)
  refuse_to_overwrite(options.table?.path(), options.out)
  trained = options.table.map(named => read_table(named))
  (all, skipped) = read_baskets(file, options.csv)
  (bytes, details) = if trained is some(table) {
    (packed.pack_with(all, table), report.unseen(packed.unseen_names(all, table).size))
  } else {
    Audited { file: learned_file, learned } = learn_from(all)
    (learned_file, report.savings(all.names, learned, options.top))
  }

  // Either way, the file has been read back and compared with the baskets.
  prove packed.restores(bytes, trained, all)
  summary = report.packing(all, bytes.size) + report.skipped(skipped) + details
  save_and_report(options.out, bytes, if options.quiet { "" } else { summary })
}

// A table's file is a packed file with no baskets.
fn train(file: cli.FileOrDash, options: Train) {
  // It saves only after what it learned has been checked, and succeeds only if it has saved.
  claim never uses files except [files.read, refuse_unsavable, save_and_report]
  claim before save_and_report(_, _, _) { audit.learn_and_pack returned _ }
  claim if succeeds { save_and_report returned _ }
  claim before read_baskets(_, _) { refuse_unsavable returned _ }

  refuse_unsavable(options.out)
  refuse_to_overwrite(source_of(file), options.out)
  (all, skipped) = read_baskets(file, options.csv)
  learned = learn_from(all).learned
  bytes = packed.pack(all.emptied(), learned.table(all.names))
  details = report.savings(all.names, learned, options.top)
  summary = report.training(all, bytes.size) + report.skipped(skipped) + details
  save_and_report(options.out, bytes, if options.quiet { "" } else { summary })
}

fn unpack(file: cli.FileOrDash, options: Unpack) {
  // Even a lookup prints no baskets until the whole file and its table have been accepted.
  claim before print_rows(_, _) { packed.unpack returned _ }
  claim before print_export_lines(_, _) { packed.unpack returned _ }
  claim if succeeds { packed.unpack returned _ }

  // A misfit is refused before any line is printed, so some baskets can't be taken for all of them.
  claim before print_export_lines(all, wanted) { till_lines.refuse_misfits(all, wanted) returned _ }

  trained = options.table.map(named => read_table(named))
  bytes = io.reader_or_stdin(file.path()).read_all()
  lookup = Lookup { receipt: options.receipt, card: options.card }
  if lookup != Lookup {} and packed.lacks_numbers(bytes) {
    reason = if packed.is_bare_table(bytes) {
      "has no baskets to look up, and may be a table from train"
    } else {
      "was packed without --csv, so it has no numbers to look up"
    }

    fail Failure.bad_usage("{file.text()} {reason}")
  }

  unpacked = packed.unpack(bytes, trained) catch refusal {
    hint = if refusal is :no_table { ", so name that with --table" } else { "" }
    fail Failure.bad_input("can't unpack {file.text()}: {refusal.message}{hint}")
  }

  if unpacked.numbers() is none {
    print_lines(unpacked.names(), unpacked.batch_count(), i => unpacked.batch(i))
  } else if options.lines {
    till_lines.refuse_misfits(unpacked, lookup)
    print_export_lines(unpacked, lookup)
  } else {
    print_rows(unpacked, lookup)
  }
}

fn run(command: Command) {
  match command {
    :generate(count, shop) => generate(count, shop)
    :pack(file, options) => pack(file, options)
    :unpack(file, options) => unpack(file, options)
    :train(file, options) => train(file, options)
  }
}

fn report_error(exit_code: u8, message: Str) -> u8 {
  io.report(exit_code, "baskets: {system.unquoted_line(message)}")
}

fn main() -> u8 {
  command = cli.read<Command>("baskets") catch e { return cli.report(e) }
  run(command) catch e {
    return match e {
      basket_text.BadLine(bad) => report_error(1, bad.text())
      till_export.BadExport(bad) => report_error(1, bad.text())
      till_lines.Misfit(misfit) => report_error(1, misfit.text())
      Failure(:bad_input(message)) => report_error(1, message)
      Failure(:bad_usage(message)) => report_error(2, message)
      io.Error(error) => report_error(2, "{error}")
    }
  }

  0
}
