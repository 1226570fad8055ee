// Tries a round's proposals. They have to be decided one after another, but most of them have few
// baskets in common. So several are recounted at once, on all cores, and only the baskets that an
// earlier one of those also holds have to wait for its decision.
import parallel
import ./basket_set { BasketSet }
import ./bundles { Symbol }
import ./draft { Draft, Trial }
import ./effort { Effort, Manner }
import ./holders { Holders }
import ./pairs { Proposer }
import ./proposals { Proposal }
import ./recount { Merge }
import ./regulars

// About how many baskets are recounted at a time.
pub const default_pace = 1 << 14

// Even a proposal with few baskets takes as long as this many would.
const least_work = 32

// Tries the bundles on the regulars' lists, before any others, and returns those that were
// accepted.
pub fn merge_lists(
  edit draft: Draft,
  edit proposer: Proposer,
  edit effort: Effort,
  pace: Int,
) -> List<Symbol> {
  claim draft.ledger.bits <= old draft.ledger.bits

  proposals = regulars.propose(draft)
  effort.start_lists()
  accepted = try_all(edit draft, proposals, edit proposer, edit effort, pace)
  effort.end_lists()
  draft.settle()
  accepted
}

// Tries each proposal once, in order, while the budget lasts. Returns the symbols to look at again.
pub fn merge_round(
  edit draft: Draft,
  active: [Symbol],
  edit proposer: Proposer,
  edit effort: Effort,
  pace: Int,
) -> List<Symbol> {
  claim draft.ledger.bits <= old draft.ledger.bits

  before = draft.ledger.bits
  prospects = proposer.propose(edit draft, active, edit effort)
  proposals = prospects.map(prospect => prospect.proposal())
  var next = try_all(edit draft, proposals, edit proposer, edit effort, pace)
  effort.end_round(before, draft.ledger.bits)
  for prospect in prospects { next.extend([prospect.pair.0, prospect.pair.1]) }
  draft.settle()
  next.sort_by_int(symbol => symbol)
  next.dedup()
  next
}

// Some proposals that are tried together, from `first` on. A trial is none if it seemed outdated.
data Group { first: Int = 0, trials: List<Trial?> = [] }

// Returns the bundles that were accepted. While one group is decided, the other cores find the next
// one's baskets and free the last one's memory.
fn try_all(
  edit draft: Draft,
  proposals: [Proposal],
  edit proposer: Proposer,
  edit effort: Effort,
  pace: Int,
) -> List<Symbol> {
  claim draft.ledger.bits <= old draft.ledger.bits

  holders = copy draft.holders
  limit = draft.records.limit()
  var accepted = List<Symbol>(), group = Group {}, finished = Group {}
  while group.first < proposals.size and effort.may_merge {
    draft.recount_early(edit group.trials)
    first = group.first + group.trials.size
    count = group_size(proposals[first..], holders_per_user(group, proposals), pace)
    merges = proposals[first..first + count].map(proposal => {
      if is_outdated(proposal, draft, effort.manner) {
        none
      } else {
        some(draft.merge_of(proposal.parts))
      }
    })

    (_, trials) = parallel.both_complete(
      () => decide(
        edit draft,
        proposals[group.first..first],
        edit group.trials,
        edit proposer,
        edit effort,
        edit accepted,
      ),
      () => {
        finished.trials.clear()
        start_trials(merges, holders, limit)
      },
    )

    finished = replace(edit group, Group { first, trials })
  }

  accepted
}

fn decide(
  edit draft: Draft,
  proposals: [Proposal],
  edit trials: [Trial?],
  edit proposer: Proposer,
  edit effort: Effort,
  edit accepted: List<Symbol>,
) {
  claim draft.ledger.bits <= old draft.ledger.bits

  var is_spoiled = false
  for i, proposal in proposals {
    if not effort.may_merge { return }
    if is_outdated(proposal, draft, effort.manner) { continue }

    // A proposal that seemed outdated has claimed no baskets, so it may change any of those that
    // the rest of the group has recounted.
    if trials[i] is none {
      trials[i] = draft.trial(proposal.parts)
      is_spoiled = true
    }

    edit trial = trials[i] else panic("it has started")
    if is_spoiled { trial.start_over() }
    if draft.try_merge(edit trial, effort.manner.margin) is some(merged) {
      accepted.push(merged)
    } else {
      turn_down(proposal, edit proposer)
    }

    if effort.needs_review() { effort.review(draft.load()) }
    effort.count_trial(draft.tried(trial))
  }
}

// Whether an earlier merge in this round has taken too many of a proposal's baskets, so that they
// need counting again.
fn is_outdated(proposal: Proposal, draft: Draft, manner: Manner) -> Bool {
  match proposal.parts {
    :pair((first, second)) => {
      left = min(draft.ledger.usage(first), draft.ledger.usage(second))
      100 * left < manner.least_left * proposal.together
    }
    // It gets no second chance, and can take its products back from smaller bundles.
    :list(_) => false
  }
}

fn turn_down(proposal: Proposal, edit proposer: Proposer) {
  match proposal.parts {
    :pair(pair) => proposer.reject(pair, proposal.together)
    :list(_) => {}  // It's only proposed once, so there's nothing to remember.
  }
}

// Returns about how many baskets held a group's products, for each that had all of their parts.
fn holders_per_user(group: Group, proposals: [Proposal]) -> Int {
  var held = 1, together = 1
  for i, trial in group.trials {
    held += trial?.holder_count() else continue
    together += proposals[group.first + i].together
  }

  held.ceil_div(together)
}

fn group_size(proposals: [Proposal], holders_per_user: Int, pace: Int) -> Int {
  var work = 0
  for i, proposal in proposals {
    work += least_work + holders_per_user * proposal.together
    if work >= pace { return i + 1 }
  }

  proposals.size
}

fn start_trials(merges: [Merge?], holders: Holders, limit: Size) -> List<Trial?> {
  var trials = parallel.map(merges, wanted => wanted.map(merge => Trial.new(merge, holders)))
  var claimed = BasketSet.new(limit)
  for edit trial in trials {
    if edit trial is some(started) { started.claim_baskets(edit claimed) }
  }

  trials
}
