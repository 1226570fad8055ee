// Finds places from which a long run of prefix codes can be read, so that threads can share it.
//
// Nothing in a file says where a code starts. But a reader that starts at a wrong bit soon falls
// into step with the real codes. So each thread starts a little before its part, and its marks are
// kept only if its first is just where the part before it ended.
import parallel
import ./fields { Malformed }

// The start of a code, with how many came before it and the sum of their values.
pub data Mark { position: Int, count: Int = 0, total: i128 = 0 }

// In bits: how far apart the marks are, and how far before its part a thread starts.
pub data Spacing { step: Int = 8192, run_up: Int = 4096 }

const steps_per_part = 32
const parts_per_round = 32

// Returns marks from `start` to the first code at which `is_end` holds, which is the last of them.
// Once it holds, it has to hold from there on. `read` returns a code's value, and moves past it.
pub inline fn survey(
  start: Int,
  bit_count: Int,
  spacing: Spacing,
  is_end: fn(Mark) -> Bool,
  read: pure fn(edit Int) -> Int fails Malformed,
) -> List<Mark> fails Malformed {
  var marks: List<Mark> = [Mark { position: start }], mark = marks[0], part_count = 1
  while not is_end(mark) {
    from = mark.position
    part_size = steps_per_part * spacing.step
    guesses = parallel.filled_by(part_count, part => {
      first = from + part * part_size
      guess_marks(max(first - spacing.run_up, from), first, bit_count, spacing.step, read)
    })

    for part, guess in guesses {
      if guess.first()?.position == mark.position {
        base = mark
        for later in guess[1..] {
          next = Mark { ..later, count: base.count + later.count, total: base.total + later.total }
          if is_end(next) { break }
          marks.push(next)
          mark = next
        }
      }

      // This reads the last few codes, or a part that was guessed wrongly.
      part_end = from + (part + 1) * part_size
      while mark.position < part_end and not is_end(mark) {
        step_end = min(mark.position + spacing.step, part_end)
        while mark.position < step_end and not is_end(mark) { mark.advance(read) }
        if mark.position > bit_count { fail Malformed {} }
        marks.push(mark)
      }
    }

    part_count = min(4 * part_count, parts_per_round)
  }

  marks
}

pub inline fn Mark.advance(edit self, read: fn(edit Int) -> Int fails Malformed) -> ignorable Int
    fails Malformed {
  value = read(edit @position)
  @count += 1
  @total += value
  value
}

// Returns a part's marks, counting from its first code. They stop early at bits that aren't codes.
inline fn guess_marks(
  run_up_start: Int,
  first: Int,
  bit_count: Int,
  step: Int,
  read: pure fn(edit Int) -> Int fails Malformed,
) -> List<Mark> {
  var marks = List<Mark>(), mark = Mark { position: run_up_start }
  for number in 0..=steps_per_part {
    while mark.position < first + number * step {
      mark.advance(read) catch _ { return marks }
    }

    if mark.position > bit_count { break }
    if number == 0 { mark = Mark { position: mark.position } }
    marks.push(mark)
  }

  marks
}

// Returns the last mark that `is_before` holds for, or else the first.
pub inline fn last_where(marks: [Mark], is_before: fn(Mark) -> Bool) -> Mark {
  marks[max(marks.partition_point(is_before) - 1, 0)]
}
