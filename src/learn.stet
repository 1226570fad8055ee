// Learns bundles, by merging and pruning for as long as the file shrinks.
import parallel
import ./baskets { Baskets, Product }
import ./bundles { Symbol }
import ./draft { Draft }
import ./proposals { Rejections }

// `worth` is how many bits larger the packed file would be without this bundle.
pub data Bundle { members: List<Product>, usage: Int, worth: Int }

// The bundles are oldest first. `saved_bits` compares the packed file with one that has no bundles.
pub data Learned { bundles: List<Bundle>, saved_bits: Int }

pub fn learn(training: Baskets) -> Learned {
  claim result.saved_bits >= 0

  var draft = Draft.new(training), rejections = Rejections()
  plain_bits = draft.ledger.bits
  loop {
    before = draft.ledger.bits
    merge_all(edit draft, edit rejections)

    chosen = draft.chosen()
    worths = parallel.map(chosen, bundle => draft.worth(bundle))
    if draft.ledger.bits == before and worths.all(worth => worth > 0) {
      bundles = List.filled_by(chosen.size, i => Bundle {
        members: draft.bundles.members(chosen[i]).list(),
        usage: draft.ledger.usage(chosen[i]),
        worth: worths[i],
      })

      return Learned { bundles, saved_bits: plain_bits - draft.ledger.bits }
    }

    for i, bundle in chosen {
      if worths[i] <= 0 and draft.ledger.usage(bundle) > 0 { _ = draft.try_prune(bundle) }
    }
  }
}

// The first round looks for partners for every symbol, and each later one just for the symbols that
// the round before made or merged.
fn merge_all(edit draft: Draft, edit rejections: Rejections) {
  var active = List.filled_by(draft.bundles.symbol_count(), symbol => Symbol(symbol))
  while not active.is_empty() { active = merge_round(edit draft, active, edit rejections) }
}

// Returns the symbols that were made or merged.
fn merge_round(edit draft: Draft, active: [Symbol], edit rejections: Rejections) -> List<Symbol> {
  var changed = Set<Symbol>()
  for proposal in proposals.propose(draft, active, rejections) {
    (first, second) = proposal.pair

    // An earlier merge in this round has taken many of their baskets, so they need counting again.
    if 2 * min(draft.ledger.usage(first), draft.ledger.usage(second)) < proposal.together {
      changed.extend([first, second])
      continue
    }

    if draft.try_merge(first, second) is some(merged) {
      changed.extend([first, second, merged])
      for half in [first, second] {
        is_bundle = half >= draft.bundles.product_count
        if is_bundle and 0 < draft.ledger.usage(half) < proposal.together {
          _ = draft.try_prune(half)
        }
      }
    } else {
      rejections[proposal.pair] = proposal.together
    }
  }

  changed.keys()
}
