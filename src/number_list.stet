// Stores a list of numbers that are mostly small, with a prefix code of its own.
//
// Each number is in a class. A small one has a class to itself, and the others have one for each
// bit width. The list is written as its size, the number of classes, their code's lengths, and then
// each number's class, followed for a large number by its bits below the highest.
import cursor/bits { Reader, Writer }
import ./fields { Malformed }
import ./prefix_code { Code }

const small_width = 5
const small_count = 1 << small_width
const class_count = small_count + fields.max_width - small_width

fn class_of(number: Size) -> Int {
  if number < small_count {
    number
  } else {
    small_count + u64(number >> small_width).bit_width() - 1
  }
}

fn low_width(class: Int) -> fields.Width { class - small_count + small_width }

pub fn write(edit out: Writer, numbers: [Size]) {
  var usages = List<Int>()
  for number in numbers {
    class = class_of(number)
    usages.grow_to(class + 1, 0)
    usages[class] += 1
  }

  code = Code.for_usages(usages)
  fields.write_count(edit out, numbers.size)
  fields.write_count(edit out, usages.size)
  code.write_lengths(edit out)
  for number in numbers {
    class = class_of(number)
    code.write(edit out, class)
    if class >= small_count { fields.write_fixed(edit out, number, low_width(class)) }
  }
}

pub fn read(edit input: Reader) -> List<Size> fails Malformed {
  size = fields.read_list_size(edit input)
  classes = fields.read_count(edit input)
  if classes > class_count { fail Malformed {} }

  code = prefix_code.read_lengths(edit input, classes)
  List.filled_by(size, _ => {
    class = code.read(edit input)
    if class < small_count { return class }
    width = low_width(class)
    Size.of((1 << width) + fields.read_fixed(edit input, width)) else fail Malformed {}
  })
}
