// Learns bundles, by merging and pruning for as long as the file shrinks. Merging may end sooner,
// as effort.stet decides, but pruning always goes on until every bundle pays its way.
import parallel
import ./baskets { Baskets }
import ./batch { Product, are_in_order }
import ./bundles { Symbol }
import ./code_table { CodeTable }
import ./draft { Draft }
import ./effort { Effort, budget_for }
import ./merging { merge_lists, merge_round }
import ./pairs { Proposer }
import ./pruning { prune_all }
import ./scales { Scales, Verdict }

// `worth` is how many bits larger the packed file would be without this bundle.
pub data Bundle { members: List<Product>, usage: Int, worth: Int }

// The bundles are oldest first, and `alone` has how often each product is in none of them.
// `saved_bits` compares the packed file with one that has no bundles.
pub data Learned { bundles: List<Bundle>, alone: List<Int>, saved_bits: Int }

pub fn Learned.table(self, names: [Text]) -> CodeTable {
  proved require are_in_order(names)

  usages = @alone + @bundles.map(bundle => bundle.usage)
  CodeTable.new(names.list(), @bundles.map(bundle => bundle.members), usages)
}

pub fn learn(training: Baskets) -> Learned {
  claim result.saved_bits >= 0

  learn_with(training, Effort.new(budget: budget_for(training.item_count())), merging.default_pace)
}

// The pace only affects the speed.
fn learn_with(training: Baskets, allowed: Effort, pace: Int) -> Learned {
  claim result.saved_bits >= 0

  var draft = Draft.new(training), proposer = Proposer.new(), scales = Scales.new(draft)
  var effort = allowed
  effort.review(draft.load())
  plain_bits = draft.ledger.bits

  // The bundles that aren't weighed again until everything else has settled.
  var safe = Set<Symbol>()

  // The symbols that may have a partner worth trying.
  var active = List.filled_by(training.names.size, product => Symbol(product))
  active.append(merge_lists(edit draft, edit proposer, edit effort, pace))
  loop {
    while effort.may_merge and not active.is_empty() {
      active = merge_round(edit draft, active, edit proposer, edit effort, pace)
    }

    is_full_sweep = safe.is_empty()
    symbols = draft.chosen().filter(symbol => not safe.has(symbol))
    verdicts = scales.weigh(edit draft, symbols)
    active = prune(edit draft, symbols, verdicts)
    if not active.is_empty() {
      for i, verdict in verdicts {
        if verdict is :safe { safe.add(symbols[i]) }
      }
    } else if is_full_sweep {
      bundles = describe(draft, scales, symbols)
      alone = List.filled_by(training.names.size, product => draft.ledger.usage(product))
      return Learned { bundles, alone, saved_bits: plain_bits - draft.ledger.bits }
    } else {
      safe.clear()
    }
  }
}

fn describe(draft: Draft, scales: Scales, symbols: [Symbol]) -> List<Bundle> {
  parallel.map(symbols, symbol => Bundle {
    members: draft.bundles.members(symbol).list(),
    usage: draft.ledger.usage(symbol),
    worth: scales.worth(draft, symbol),
  })
}

// Removes the bundles that were weighed as worthless, and still are when their turn comes. Returns
// their products, which are free to find other partners.
fn prune(edit draft: Draft, symbols: [Symbol], verdicts: [Verdict]) -> List<Symbol> {
  var worthless = List<Symbol>(), freed = Set<Symbol>()
  for i, symbol in symbols {
    if verdicts[i] is :worthless { worthless.push(symbol) }
  }

  for symbol in prune_all(edit draft, worthless) { freed.extend(draft.bundles.members(symbol)) }
  freed.keys()
}
