// Reads baskets from a file or standard input, in pieces of whole lines that the cores parse.
import cli
import cores
import io
import ./basket_text
import ./baskets { Baskets }
import ./till_export

// Also returns the names of any columns that were skipped.
pub fn read_baskets(file: cli.FileOrDash, is_csv: Bool) -> (Baskets, List<Text>) {
  input = Input { reader: io.reader_or_stdin(file.path()) }
  if is_csv { read_export(input) } else { (read_lines(input), []) }
}

// `allowed` is how many more pieces may be read in this round.
type Input { reader: io.Reader, allowed: Int = 1, is_done: Bool = false }

// Returns some whole lines, or what's left after the last newline.
fn Input.next(edit self) -> List<u8>? {
  // A line that was cut in two would make two baskets, and an empty piece would make one.
  claim if succeeds and result is some(lines) {
    lines.size > 0 and (lines.last() == '\n' or @is_done)
  }

  if @allowed == 0 or @is_done { return none }
  @allowed -= 1

  var searched = 0, wanted = basket_text.default_piece_size
  while @reader.fill(wanted) >= wanted {
    if @reader.buffered()[searched..].find_last('\n') is some(last) {
      lines = copy @reader.buffered()[..searched + last + 1]
      @reader.skip(lines.size)
      return lines
    }

    searched = @reader.buffered().size
    wanted = searched + basket_text.default_piece_size
  }

  @is_done = true
  if @reader.buffered().is_empty() { none } else { copy @reader.buffered() }
}

// The threads of a round only know the names from earlier ones, so the first rounds are short.
const longest_round = 256

// Parses the rest of the input on all cores, and adds the pieces of each round in order.
inline fn parse_rounds<T: Any, P: Copy + Owned, E>(
  take input: Input,
  edit parser: T,
  parse: pure fn(T, [u8]) -> P,
  add: fn(edit T, take List<P>) fails E,
) {
  var round = 2
  while not input.is_done {
    round = min(2 * round, longest_round)
    input.allowed = round
    (pieces, rest) = cores.fold_stream(
      input,
      Input.next,
      :in_order,
      List<P>(),
      lines => parse(parser, lines),
      (edit all, take piece) => all.push(piece),
    )

    input = rest
    add(edit parser, pieces)
  }
}

fn read_lines(take input: Input) -> Baskets {
  var parser = basket_text.Parser.new()
  parser.add(input.next() else [])
  parse_rounds(
    input,
    edit parser,
    (known, lines) => known.parse_piece(lines),
    (edit known, take pieces) => known.add_pieces(pieces),
  )

  parser.finish()
}

fn read_export(take input: Input) -> (Baskets, List<Text>) {
  var parser = till_export.Parser.new()
  while not parser.has_header() and not input.is_done {
    input.allowed = 1
    parser.add(input.next() else [])
  }

  parse_rounds(
    input,
    edit parser,
    (known, lines) => known.parse_piece(lines),
    (edit known, take pieces) => {
      for piece in take pieces { known.add_piece(piece) }
    },
  )

  parser.finish()
}
