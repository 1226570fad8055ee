// Tries a round's proposals. They have to be decided one after another, but most of them have few
// baskets in common. So several are recounted at once, on all cores, and only the baskets that an
// earlier one of those also holds have to wait for its decision.
import parallel
import ./basket_set { BasketSet }
import ./bundles { Symbol }
import ./draft { Draft, Trial }
import ./proposals { Proposal, Proposer }

// In baskets: about how many are found at a time, and how many are recounted at a time.
pub data Pace { found: Int = 1 << 18, recounted: Int = 1 << 14 }

// Even a proposal with few baskets takes as long as this many would.
const least_work = 32

// Tries each proposal once, in order, and returns the symbols to look at again.
pub fn merge_round(
  edit draft: Draft,
  active: [Symbol],
  edit proposer: Proposer,
  pace: Pace,
) -> List<Symbol> {
  proposals = proposer.propose(edit draft, active)
  var next = try_all(edit draft, proposals, edit proposer, pace)
  for proposal in proposals { next.extend([proposal.pair.0, proposal.pair.1]) }
  draft.settle()
  next.sort_by_int(symbol => symbol)
  next.dedup()
  next
}

// Returns the bundles that were accepted.
fn try_all(
  edit draft: Draft,
  proposals: [Proposal],
  edit proposer: Proposer,
  pace: Pace,
) -> List<Symbol> {
  var accepted = List<Symbol>(), done = 0
  for count in run_sizes(proposals.map(proposal => proposal.together), pace.found) {
    for group in take find_baskets(draft, proposals[done..done + count], pace.recounted) {
      var is_spoiled = false
      for early in take draft.recount_early(group) {
        proposal = proposals[done]
        done += 1
        if is_outdated(proposal, draft) { continue }

        // A proposal that seemed outdated has claimed no baskets, so it may change any of those
        // that the rest of the group has recounted.
        is_spoiled |= early is none
        var trial = early else draft.trial(proposal.pair.0, proposal.pair.1)
        if is_spoiled { trial.start_over() }
        if draft.try_merge(trial) is some(merged) {
          accepted.push(merged)
        } else {
          proposer.reject(proposal)
        }
      }
    }
  }

  accepted
}

// An earlier merge in this round has taken most of their baskets, so they need counting again.
fn is_outdated(proposal: Proposal, draft: Draft) -> Bool {
  2 * min(draft.ledger.usage(proposal.pair.0), draft.ledger.usage(proposal.pair.1))
    < proposal.together
}

// Cuts a list into runs that have about `limit` baskets each, and returns their sizes.
fn run_sizes(basket_counts: [Int], limit: Int) -> List<Int> {
  var sizes = List<Int>(), room = 0
  for count in basket_counts {
    if room <= 0 {
      sizes.push(0)
      room = limit
    }

    sizes[sizes.size - 1] += 1
    room -= least_work + count
  }

  sizes
}

// Starts a trial of each proposal that isn't outdated, in groups that can be recounted together.
fn find_baskets(draft: Draft, proposals: [Proposal], group_size: Int) -> List<List<Trial?>> {
  var trials = parallel.map(proposals, proposal => {
    if is_outdated(proposal, draft) {
      none
    } else {
      some(draft.trial(proposal.pair.0, proposal.pair.1))
    }
  })

  var groups = List<List<Trial?>>()
  for size in reverse run_sizes(trials.map(trial => trial?.rest.size else 0), group_size) {
    groups.push(trials.split_off(trials.size - size))
  }

  groups.reverse()
  groups.parallel_each((_, edit group) => {
    var claimed = BasketSet.new(draft.covers.limit())
    for edit trial in group {
      if edit trial is some(started) { started.claim_baskets(edit claimed) }
    }
  })

  groups
}
