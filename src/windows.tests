import random
import ./prefix_code

fn code_bits(usages: [Int]) -> Int {
  var total = 0
  for symbol, length in prefix_code.best_lengths(usages) { total += usages[symbol] * length }
  total
}

// Changes a few usages at a time, and returns how many of the changes the windows could price.
fn expect_exact_prices(take usages: List<Int>, steps: Size, step_size: Int, seed: Int) -> Int {
  var rng = random.new(seed), start = usages.map(weight => Run { weight, count: 1 }), priced = 0
  huffman.sort_edits(edit start)
  leaves = huffman.with_edits([], start)
  var windows = Windows.new(leaves, huffman.nodes_up_to(leaves))
  for _ in 0..steps {
    var edits = List<Run>()
    for _ in 0..3 {
      edit usage = usages[rng.below(usages.size)]
      edits.push(Run { weight: usage, count: -1 })
      usage = max(usage + rng.between(-step_size, step_size), 0)
      edits.push(Run { weight: usage, count: 1 })
    }

    huffman.sort_edits(edit edits)
    if windows.bits_after(edits) is some(bits) {
      expect bits == code_bits(usages)
      priced += 1
    }

    windows.apply(edits)
  }

  priced
}

// The usages are spread evenly over `scales` powers of two.
fn any_usages(count: Size, scales: Int, seed: Int) -> List<Int> {
  var rng = random.new(seed)
  List.filled_by(count, _ => rng.below(2 << rng.below(scales)))
}

test "a price from the windows is that of the real codes" (seed: Int, count: u8, scale: u8) {
  usages = any_usages(1 + count % 60, 1 + scale % 16, seed)
  _ = expect_exact_prices(usages, 20, 1 << (scale / 32), seed)
}

test "small changes among many symbols stay inside the windows" {
  seed = each(0..4)
  expect expect_exact_prices(any_usages(600, 14, seed), 50, 5, seed) == 50
}

// The first few bundles are far lighter than any product.
test "a few light leaves don't widen the windows among the heavy ones" {
  var rng = random.new(each(0..4))
  usages = List.filled_by(5000, _ => rng.between(2000, 4000) << rng.below(6))
    + List.filled_by(each(1, 3, 20, 100), _ => rng.between(30, 70))
  var edits = usages.map(weight => Run { weight, count: 1 })
  huffman.sort_edits(edit edits)
  leaves = huffman.with_edits([], edits)
  windows = Windows.new(leaves, huffman.nodes_up_to(leaves))
  expect windows.bits_after([]) == code_bits(usages)
  expect windows.size() < leaves.size / 10
}
