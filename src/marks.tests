// Each item stands for a bit, and gives the length of the code that would start there. 0 isn't one.
fn read_length(lengths: [u8], edit position: Int) -> Int fails Malformed {
  length = lengths.get(position) else 1
  if length == 0 { fail Malformed {} }
  position += length
  length * length
}

// Returns a mark for every code, or none if there are fewer than `count`.
fn plain_marks(lengths: [u8], count: Int) -> List<Mark>? {
  var mark = Mark { position: 0 }, marks: List<Mark> = [mark]
  for _ in 0..count {
    mark.advance((edit position) => read_length(lengths, edit position)) catch _ { return none }
    if mark.position > lengths.size { return none }
    marks.push(mark)
  }

  marks
}

test "the marks are some of a plain reader's, however the guesses turn out" (
  pattern: List<u8>,
  count: u8,
  step: u8,
  run_up: u8,
) {
  lengths = pattern.map(byte => if byte == 255 { 0 } else { 1 + byte % 5 }).repeat(40)
  spacing = Spacing { step: 1 + step % 4, run_up: run_up % 16 }
  expected = plain_marks(lengths, count)
  found = survey(
    0,
    lengths.size,
    spacing,
    mark => mark.count >= count,
    (edit position) => { read_length(lengths, edit position) },
  ) catch _ {
    expect expected is none
    return
  }

  every_mark = expected else panic("a run that's cut short is refused")
  expect found.all(mark => mark == every_mark[mark.count])
  expect found.is_sorted_by(mark => mark.count)
  expect found[0].count == 0 and found.last()?.count == Int(count)
}
