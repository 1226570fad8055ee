// The command line. This is the only module that reads or writes files.
import cli
import io
import system
import ./basket_text
import ./baskets { Baskets }

// Prints shopping baskets in their standard order.
data Options { file: cli.FileOrDash }

Options is cli.Cli { file as "BASKETS" }

// How many bytes of text are read before they're parsed.
const read_size = 16 << 20

fn read_baskets(file: cli.FileOrDash) -> Baskets {
  var input = io.reader_or_stdin(file.path()), parser = basket_text.Parser.new()
  var wanted = read_size
  while input.fill(wanted) >= wanted {
    if input.buffered().find_last('\n') is some(end) {
      parser.add(input.buffered()[..end + 1])
      input.skip(end + 1)
    }

    wanted = input.buffered().size + read_size
  }

  parser.add(input.buffered())
  parser.finish()
}

fn run(options: Options) {
  all = read_baskets(options.file)
  io.with_stdout(add => basket_text.write(all, add))
}

fn report_error(exit_code: u8, message: Str) -> u8 {
  io.report(exit_code, "baskets: {system.unquoted_line(message)}")
}

fn main() -> u8 {
  options = cli.read<Options>("baskets") catch e { return cli.report(e) }
  run(options) catch e {
    return match e {
      basket_text.BadLine(bad) => report_error(1, bad.text())
      io.Error(error) => report_error(2, "{error}")
    }
  }

  0
}
