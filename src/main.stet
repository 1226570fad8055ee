// The command line, and its four commands.
import cli
import cores
import io
import system
import ./audit { Audited }
import ./basket_text
import ./baskets { Baskets }
import ./code_table { CodeTable }
import ./input { read_baskets }
import ./made_up
import ./output { print_export_lines, print_lines, print_rows }
import ./packed
import ./report
import ./saving { refuse_bad_out, refuse_unsavable, save_and_report }
import ./till_export
import ./till_lines
import ./till_printer { Lookup }

// Compresses shopping baskets, by learning which products are bought together.
type Command =
  | generate(count: Size, Generate)         // print some made-up baskets
  | pack(baskets: cli.FileOrDash, Pack)     // compress baskets, and list the best bundles
  | unpack(packed: cli.FileOrDash, Unpack)  // print the baskets in a packed file
  | train(baskets: cli.FileOrDash, Train)   // save just the table, to pack other baskets with

data Generate {
  products: made_up.ProductCount = 5000,  // how many products the shop sells
  seed: Int = 1,                          // another seed gives another shop
}

data Pack {
  out: cli.File,     // where to save the packed baskets
  table: cli.File?,  // use the table in this file, and don't learn or list any bundles
  top: Size = 10,    // how many bundles to list
  csv: Bool,         // read a till's export, with a row for each item
  quiet: Bool,       // print no report
}

data Unpack {
  table: cli.File?,  // the table that the baskets were packed with, if any
  receipt: Text?,    // print just the basket with this receipt number
  card: Text?,       // print just the baskets with this card number
  lines: Bool,       // print a till's export with one basket to a line, and no numbers
}

data Train {
  out: cli.File,   // where to save the table
  top: Size = 10,  // how many bundles to list
  csv: Bool,       // read a till's export, with a row for each item
  quiet: Bool,     // print no report
}

Command is cli.Cli
Generate is cli.Cli
Pack is cli.Cli { out as "-o --out FILE" }
Unpack is cli.Cli { receipt as "--receipt NUMBER", card as "--card NUMBER" }
Train is cli.Cli { out as "-o --out FILE" }

// Something is wrong with what's in a file, or with the files that were named.
type Failure = bad_input(Text) | bad_usage(Text)

fn read_table(file: cli.File) -> CodeTable {
  bytes = io.reader(file.path()).read_all()
  packed.table_in(bytes) catch refusal {
    fail Failure.bad_input("can't use {file.text()} as a table: {refusal.message}")
  }
}

fn generate(count: Size, shop: Generate) {
  all = made_up.generate(count, shop.products, shop.seed)
  print_lines(all.names, all.batch_count(), i => all.batch(i))
}

fn learn_from(training: Baskets) -> Audited {
  claim packed.restores(result.file, none, training)

  cores.use_huge_pages()  // Learning reads large tables at random.
  audit.learn_and_pack(training)
}

fn pack(file: cli.FileOrDash, options: Pack) {
  // The only thing that's saved is a file that unpacks to the baskets that were read.
  claim never uses files except [files.read, refuse_unsavable, save_and_report]
  claim before save_and_report(_, bytes, _, _) {
    last read_baskets returned (all, _)
      and if options.table is none {
        packed.restores(bytes, none, all)
      } else {
        last read_table returned table and packed.restores(bytes, table, all)
      }
  }

  claim if succeeds { save_and_report returned _ }
  claim before read_baskets(_, _) { refuse_unsavable returned _ }

  refuse_bad_out(options.out, file, options.table)
  trained = options.table.map(named => read_table(named))
  (all, skipped) = read_baskets(file, options.csv)
  (bytes, details) = if trained is some(table) {
    (packed.pack_with(all, table), report.unseen(packed.unseen_names(all, table).size))
  } else {
    Audited { file: learned_file, learned } = learn_from(all)
    (learned_file, report.savings(all.names, learned, options.top))
  }

  // Either way, the file has been read back and compared with the baskets.
  prove packed.restores(bytes, trained, all)
  summary = report.packing(all, bytes.size, skipped) + details
  save_and_report(options.out, bytes, summary, options.quiet)
}

// A table's file is a packed file with no baskets.
fn train(file: cli.FileOrDash, options: Train) {
  // It saves only after what it learned has been checked, and succeeds only if it has saved.
  claim never uses files except [files.read, refuse_unsavable, save_and_report]
  claim before save_and_report(_, _, _, _) { audit.learn_and_pack returned _ }
  claim if succeeds { save_and_report returned _ }
  claim before read_baskets(_, _) { refuse_unsavable returned _ }

  refuse_bad_out(options.out, file, table: none)
  (all, skipped) = read_baskets(file, options.csv)
  learned = learn_from(all).learned
  bytes = packed.pack(all.emptied(), learned.table(all.names))
  summary =
    report.training(all, bytes.size, skipped) + report.savings(all.names, learned, options.top)
  save_and_report(options.out, bytes, summary, options.quiet)
}

fn unpack(file: cli.FileOrDash, options: Unpack) {
  // Even a lookup prints no baskets until the whole file and its table have been accepted.
  claim before print_rows(_, _) { packed.unpack returned _ }
  claim before print_export_lines(_, _) { packed.unpack returned _ }
  claim if succeeds { packed.unpack returned _ }

  // A misfit is refused before any line is printed, so some baskets can't be taken for all of them.
  claim before print_export_lines(all, wanted) { till_lines.refuse_misfits(all, wanted) returned _ }

  trained = options.table.map(named => read_table(named))
  bytes = io.reader_or_stdin(file.path()).read_all()
  lookup = Lookup { receipt: options.receipt, card: options.card }
  if lookup != Lookup {} and packed.lacks_numbers(bytes) {
    reason = if packed.is_bare_table(bytes) {
      "has no baskets to look up, and may be a table from train"
    } else {
      "was packed without --csv, so it has no numbers to look up"
    }

    fail Failure.bad_usage("{file.text()} {reason}")
  }

  unpacked = packed.unpack(bytes, trained) catch refusal {
    hint = if refusal is :no_table { ", so name that with --table" } else { "" }
    fail Failure.bad_input("can't unpack {file.text()}: {refusal.message}{hint}")
  }

  if unpacked.numbers() is none {
    print_lines(unpacked.names(), unpacked.batch_count(), i => unpacked.batch(i))
  } else if options.lines {
    till_lines.refuse_misfits(unpacked, lookup)
    print_export_lines(unpacked, lookup)
  } else {
    print_rows(unpacked, lookup)
  }
}

fn run(command: Command) {
  match command {
    :generate(count, shop) => generate(count, shop)
    :pack(file, options) => pack(file, options)
    :unpack(file, options) => unpack(file, options)
    :train(file, options) => train(file, options)
  }
}

fn report_error(exit_code: u8, message: Str) -> u8 {
  io.report(exit_code, "baskets: {system.unquoted_line(message)}")
}

fn main() -> u8 {
  command = cli.read<Command>("baskets") catch e { return cli.report(e) }
  run(command) catch e {
    return match e {
      basket_text.BadLine(bad) => report_error(1, bad.text())
      till_export.BadExport(bad) => report_error(1, bad.text())
      till_lines.Misfit(misfit) => report_error(1, misfit.text())
      saving.OutIsInput(_) => report_error(2, "--out would overwrite an input")
      Failure(:bad_input(message)) => report_error(1, message)
      Failure(:bad_usage(message)) => report_error(2, message)
      io.Error(error) => report_error(2, "{error}")
    }
  }

  0
}
