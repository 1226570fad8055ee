// Stores a list of texts that mostly count up, such as `T042-0001873`.
//
// A text's counter is its last digits, and its pattern is the text with zeros in their place. So
// each till has a pattern, and its counter moves in small steps however the tills are interleaved.
//
//   patterns  in order, as a table's names are written
//   steps     a number list, with how far each counter is from the last one of its pattern, or from
//             0. A step up is doubled, and a step down is doubled less one
//   choices   which pattern each text has, at a fixed width
import cursor/bits { Reader, Writer }
import ./code_table
import ./fields { Malformed }
import ./marks { Spacing }
import ./number_list { NumberList }

// A step between counters of this many digits fits in a Size. Any others stay in the pattern.
const most_digits = 16

// How many steps a thread writes at a time.
const part_size = 1 << 16

// Returns where a text's counter starts and ends. It's empty if the text has no digit.
fn counter_span(text: [u8]) -> (Int, Int) {
  end = (text.find_last_where(byte => byte.is_digit()) else -1) + 1
  var start = end
  while start > max(end - most_digits, 0) and text[start - 1].is_digit() { start -= 1 }
  (start, end)
}

fn pattern_of(text: Str) -> Text {
  (start, end) = counter_span(text)
  "{text[..start]}{"0".repeat(end - start)}{text[end..]}"
}

fn counter_of(text: Str) -> Int {
  (start, end) = counter_span(text)
  if start == end {
    0
  } else {
    text[start..end].parse_digits(10) else panic("they're digits")
  }
}

fn with_counter(pattern: Str, counter: Int) -> Text fails Malformed {
  (start, end) = counter_span(pattern)
  if not 0 <= counter < 10.pow(end - start) { fail Malformed {} }
  if start == end { return pattern }
  "{pattern[..start]}{counter.zero_pad(end - start)}{pattern[end..]}"
}

// A list of texts, as the different ones in order, and each item's position among those.
pub data Choices { options: List<Text>, chosen: List<u32> }

pub inline fn Choices.of(count: Size, text_at: fn(Int) -> Text) -> Choices {
  var ranks = Map<Text, u32>()
  var chosen = List.filled_by(count, i => u32(ranks.position_or_insert(text_at(i), 0)))
  options = ranks.keys().sorted()
  for rank, option in options { ranks[option] = u32(rank) }
  for edit choice in chosen { choice = ranks.value_at(choice) }
  Choices { options, chosen }
}

// Writes just which option each item is.
pub fn Choices.write(self, edit out: Writer) {
  for choice in @chosen {
    fields.write_fixed(edit out, choice, fields.width_for(@options.size))
  }
}

pub fn read_choice(edit input: Reader, option_count: Size) -> Int fails Malformed {
  choice = fields.read_fixed(edit input, fields.width_for(option_count))
  if choice >= option_count { fail Malformed {} }
  choice
}

// Each text has to follow the rules for a name.
pub fn write(edit out: Writer, texts: [Str]) {
  patterns = Choices.of(texts.size, i => pattern_of(texts[i]))
  var counters = List.filled(patterns.options.size, 0)
  steps = List.filled_by(texts.size, i => {
    counter = counter_of(texts[i])
    step = counter - replace(edit counters[patterns.chosen[i]], counter)
    Size(if step >= 0 { 2 * step } else { -2 * step - 1 })
  })

  code_table.write_names(edit out, patterns.options)
  number_list.write(edit out, steps.size.ceil_div(part_size), i => {
    steps.chunk_up_to(i, part_size).list()
  })

  patterns.write(edit out)
}

// `input` is reading `bytes`.
pub fn read(bytes: [u8], edit input: Reader) -> List<Text> fails Malformed {
  patterns = code_table.read_names(edit input)
  steps = NumberList.new(bytes, input.position, Spacing {})
  input.skip(steps.end().position - input.position) catch _ { fail Malformed {} }

  var counters = List.filled(patterns.size, 0), mark = steps.mark_at(bytes, 0)
  List.filled_by(steps.end().count, _ => {
    choice = read_choice(edit input, patterns.size)
    step = steps.read(bytes, edit mark)
    counters[choice] += if step % 2 == 0 { step / 2 } else { -(step + 1) / 2 }
    with_counter(patterns[choice], counters[choice])
  })
}
