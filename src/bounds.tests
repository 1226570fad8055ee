import random
import ./prefix_code

fn code_bits(usages: [Int]) -> Int {
  var total = 0
  for symbol, length in prefix_code.best_lengths(usages) { total += usages[symbol] * length }
  total
}

fn bounds_for(usages: [Int]) -> Bounds {
  var runs = usages.map(weight => Run { weight, count: 1 })
  huffman.sort_edits(edit runs)
  Bounds.new(huffman.with_edits([], runs))
}

test "the real change is between the bounds" (seed: Int, count: u8, scale: u8) {
  var rng = random.new(seed)
  scales = 1 + Int(scale) % 16
  var before = List.filled_by(2 + count % 40, _ => rng.below(2 << rng.below(scales)))
  (before[0], before[1]) = (before[0] + 1, before[1] + 1)
  var after = before.map(usage => max(usage + rng.between(-4, 4) * rng.below(2), 0))
  after[0] = 0

  shifts =
    List.filled_by(before.size, i => Shift { usage: before[i], change: after[i] - before[i] })
  change = code_bits(after) - code_bits(before)
  expect bounds_for(before).least(shifts) <= F64(change)
  expect change <= bounds_for(before).most(shifts, before[0])
}

test "among many symbols, the lower bound is close" {
  before = List.filled_by(2000, i => 10 + i % 200)
  after = [0, 21, 22].list() + before[3..]
  shifts = List.filled_by(3, i => Shift { usage: before[i], change: after[i] - before[i] })
  expect bounds_for(before).least(shifts) > F64(code_bits(after) - code_bits(before) - 2)
}
