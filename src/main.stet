// The command line. This is the only module that reads or writes files.
import cli
import io
import system
import ./basket_text
import ./baskets { Baskets }
import ./made_up

// Compresses shopping baskets, by learning which products are bought together.
type Command =
  | generate(count: Size, Generate)  // print some made-up baskets
  | tidy(baskets: cli.FileOrDash)    // print baskets in the standard order

data Generate {
  products: made_up.ProductCount = 5000,  // how many products the shop sells
  seed: Int = 1,                          // another seed gives another shop
}

Command is cli.Cli
Generate is cli.Cli

// How many bytes of text are read before they're parsed.
const read_size = 16 << 20

fn read_baskets(file: cli.FileOrDash) -> Baskets {
  var input = io.reader_or_stdin(file.path()), parser = basket_text.Parser.new()
  var wanted = read_size
  while input.fill(wanted) >= wanted {
    if input.buffered().find_last('\n') is some(end) {
      parser.add(input.buffered()[..end + 1])
      input.skip(end + 1)
    }

    wanted = input.buffered().size + read_size
  }

  parser.add(input.buffered())
  parser.finish()
}

fn print_baskets(all: Baskets) { io.with_stdout(add => basket_text.write(all, add)) }

fn run(command: Command) {
  match command {
    :generate(count, shop) => print_baskets(made_up.generate(count, shop.products, shop.seed))
    :tidy(file) => print_baskets(read_baskets(file))
  }
}

fn report_error(exit_code: u8, message: Str) -> u8 {
  io.report(exit_code, "baskets: {system.unquoted_line(message)}")
}

fn main() -> u8 {
  command = cli.read<Command>("baskets") catch e { return cli.report(e) }
  run(command) catch e {
    return match e {
      basket_text.BadLine(bad) => report_error(1, bad.text())
      io.Error(error) => report_error(2, "{error}")
    }
  }

  0
}
