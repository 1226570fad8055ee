// Stores a list of numbers that are mostly small, with a prefix code of its own.
//
// Each number is in a class. A small one has a class to itself, and the others have one for each
// bit width. The list is written as its size, the number of classes, their code's lengths, and then
// each number's class, followed for a large number by its bits below the highest.
import parallel
import cursor/bits { Writer }
import ./bit_string { BitString }
import ./fields { Malformed }
import ./marks { Mark, Spacing }
import ./prefix_code { Code }

const small_width = 5
const small_count = 1 << small_width
const class_count = small_count + fields.max_width - small_width

fn class_of(number: Size) -> Int {
  if number < small_count {
    number
  } else {
    small_count + u64(number >> small_width).bit_width() - 1
  }
}

fn low_width(class: Int) -> fields.Width { class - small_count + small_width }

// Writes the numbers of some parts as one list. Each part is asked for twice, on any thread.
pub inline fn write(edit out: Writer, part_count: Size, part: pure fn(Int) -> List<Size>) {
  code = write_head(edit out, parallel.filled_by(part_count, i => class_usages(part(i))))
  for string in take parallel.filled_by(part_count, i => encode_part(part(i), code)) {
    string.add_to(edit out)
  }
}

fn class_usages(numbers: [Size]) -> [Int; class_count] {
  var usages = [0; class_count]
  for number in numbers { usages[class_of(number)] += 1 }
  usages
}

fn write_head(edit out: Writer, parts: [[Int; class_count]]) -> Code {
  var usages = List.filled_by(class_count, class => parts.sum(part => part[class]))
  while usages.last() == 0 { usages.pop() }

  code = Code.for_usages(usages)
  fields.write_count(edit out, usages.sum())
  fields.write_count(edit out, usages.size)
  code.write_lengths(edit out)
  code
}

fn encode_part(numbers: [Size], code: Code) -> BitString {
  var string = BitString.new()
  string.reserve(2 * fields.max_width * numbers.size)
  for number in numbers {
    class = class_of(number)
    code.write(edit string, class)
    if class >= small_count {
      string.put(u64(number - (1 << low_width(class))), low_width(class))
    }
  }

  string.trimmed()
}

// A list in a file, with marks from which it can be read.
pub type NumberList { code: Code, marks: List<Mark> }

// Checks the list that starts at a bit's position.
pub fn NumberList.new(bytes: [u8], start: Int, spacing: Spacing) -> NumberList fails Malformed {
  var input = bits.reader(bytes)
  input.skip(start) catch _ { fail Malformed {} }
  size = fields.read_list_size(edit input)
  classes = fields.read_count(edit input)
  if classes > class_count { fail Malformed {} }

  code = prefix_code.read_lengths(edit input, classes)
  found = marks.survey(
    input.position,
    8 * bytes.size,
    spacing,
    mark => mark.count >= size,
    (edit position) => read_number(code, bytes, edit position),
  )
  NumberList { code, marks: found }
}

inline fn read_number(code: Code, bytes: [u8], edit position: Int) -> Size fails Malformed {
  class = code.read(bytes, edit position)
  if class < small_count { return class }
  width = low_width(class)
  low = Int(bits.peek_at(bytes, position) >> (64 - width))
  position += width
  Size.of((1 << width) + low) else fail Malformed {}
}

// Returns the mark after the last number.
pub inline fn NumberList.end(self) -> Mark { @marks[@marks.size - 1] }

pub inline fn NumberList.read(self, bytes: [u8], edit mark: Mark) -> ignorable Size
    fails Malformed {
  mark.advance((edit position) => read_number(@code, bytes, edit position))
}

pub inline fn NumberList.last_mark_where(self, is_before: fn(Mark) -> Bool) -> Mark {
  marks.last_where(@marks, is_before)
}

// Returns the mark that has `count` numbers before it.
pub fn NumberList.mark_at(self, bytes: [u8], count: Int) -> Mark fails Malformed {
  var mark = @last_mark_where(earlier => earlier.count <= count)
  while mark.count < count { @read(bytes, edit mark) }
  mark
}
