import ./prefix_code

// Small usages often tie, and large ones make deep trees.
type Usage = tiny(Tiny) | large(u16)
type Tiny = Int where 0 <= it <= 4

fn Usage.value(self) -> Int {
  match self {
    :tiny(n) => n
    :large(n) => n
  }
}

fn code_bits(usages: [Int]) -> Int {
  var total = 0
  for symbol, length in prefix_code.best_lengths(usages) { total += usages[symbol] * length }
  total
}

test "the ledger's size is that of the real codes" (drawn: List<Usage>) {
  usages = drawn.map(usage => usage.value())
  expect Ledger.new(usages).bits == code_bits(usages)
}

test "changes are priced exactly, and made only if they save enough" (
  start: [Usage; 4],
  steps: List<([Usage; 5], Bool)>,
) {
  var bundles = Bundles.new(4), usages = start.map(usage => usage.value())
  var ledger = Ledger.new(usages)
  bundles.add([0, 1])
  usages.push(0)
  for (drawn, must_shrink) in steps {
    next = drawn.map(usage => usage.value())
    changes = List.filled_by(5, i => Change { symbol: Symbol(i), by: next[i] - usages[i] })

    // The bundle takes 3 bits for its size, 2 for each product and 6 for its code's length.
    size = code_bits(next) + if next[4] > 0 { 13 } else { 0 }
    before = ledger.bits
    expect ledger.saving(changes, bundles) == before - size

    is_accepted = if must_shrink { size < before } else { size <= before }
    expect ledger.accept(changes, bundles, Int(must_shrink)) == is_accepted
    if is_accepted { usages = next }
    expect ledger.bits == if is_accepted { size } else { before }
    expect List.filled_by(5, symbol => ledger.usage(symbol)) == usages
  }
}
