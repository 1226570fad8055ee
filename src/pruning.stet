// Tries to prune some bundles. Like merges, they're decided one after another, but several are
// recounted at once, on all cores.
import parallel
import ./basket_set { BasketSet }
import ./bundles { Symbol }
import ./draft { Draft, Removal }
import ./recount { Scratch }

// How many bundles are recounted at a time, and how many of those by one thread.
const group_size = 512
const share_size = 16

// Tries each bundle once, in order, and returns those that were pruned.
pub fn prune_all(edit draft: Draft, symbols: [Symbol]) -> List<Symbol> {
  claim draft.ledger.bits <= old draft.ledger.bits

  var pruned = List<Symbol>()
  for group in symbols.chunks(group_size) {
    var removals = recount_early(draft, group), changed = BasketSet.new(draft.records.limit())
    for i, bundle in group {
      users = draft.users_of(bundle)
      is_pruned = if removals[i].take() is some(removal) {
        draft.try_removal(removal, changed)
      } else {
        draft.try_prune(bundle)
      }

      if not is_pruned { continue }
      pruned.push(bundle)
      for basket in users { changed.add(basket) }
    }
  }

  pruned
}

fn recount_early(draft: Draft, group: [Symbol]) -> List<Removal?> {
  shares = parallel.map(group.chunks(share_size).list(), share => {
    var scratch = Scratch.new(draft.bundles.product_count)
    share.map(bundle => draft.removal(bundle, edit scratch))
  })

  shares.flatten()
}
