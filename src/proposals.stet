// Finds pairs of symbols that look worth merging. These are only estimates, and a Draft decides.
import parallel
import ./bundles { Symbol }
import ./code_table
import ./covers { position_of }
import ./draft { Draft }
import ./fields

// The lower symbol comes first.
pub type Pair = (Symbol, Symbol)

// `together` is how many baskets use both symbols, and `gain` is about how many bits a merge saves.
pub data Proposal { pair: Pair, together: Int, gain: F64 }

// The pairs that were turned down, and how many baskets used each at the time.
pub type Rejections = Map<Pair, Int>

// How many partners one symbol proposes in a round.
const partners_per_round = 4

// Any two products that meet often enough save a little as a bundle, even if they meet by chance,
// since one code says nothing about their order. Such pairs are many and slow to try. So a pair has
// to meet clearly more often than chance would have it, or else promise a large share of the file.
const least_lift = 2.0
const least_surprise = 30.0
const large_gain_share = 0.001

// A symbol looks this many products to each side of itself, which covers any ordinary basket, and
// keeps a huge one from taking the square of its size.
const reach = 128

// How many shares the symbols are dealt into, for the threads.
const share_count = 64

// Returns the best partners of each of these symbols, with the most promising first.
pub fn propose(draft: Draft, symbols: [Symbol], rejections: Rejections) -> List<Proposal> {
  total_usage = draft.ledger.total_usage()
  shares = parallel.filled_by(min(share_count, symbols.size), share => {
    var tally = Tally.new(draft.bundles.symbol_count()), found = List<Proposal>()
    for i in share..symbols.size by share_count {
      if draft.ledger.usage(symbols[i]) < 2 { continue }
      tally.count_partners(draft, symbols[i])
      found.append(best_partners(draft, symbols[i], tally, total_usage, rejections))
    }

    found
  })

  var proposals = shares.flatten()
  proposals.sort_by(proposal => (-proposal.gain, proposal.pair))
  proposals.dedup_by(proposal => proposal.pair)
  proposals
}

// For one symbol, how many of its baskets use each of the others. `total` adds those up.
type Tally { counts: List<Count>, seen: List<Symbol> = [], total: Int = 0 }

// `latest` is the last visit that was counted, so that a bundle's several slots count only once.
data Count { together: u32 = 0, latest: u32 = 0 }

fn Tally.new(symbol_count: Size) -> Tally { Tally { counts: List.filled(symbol_count, Count {}) } }

fn Tally.count_partners(edit self, draft: Draft, symbol: Symbol) {
  for other in @seen { @counts[other] = Count {} }
  @seen.clear()

  members = draft.bundles.members(symbol)
  var visit = u32(0)
  baskets = if members.size == 1 { draft.holders.of_all(members) } else { draft.users_of(symbol) }
  for basket in baskets {
    slots = draft.slots(basket)
    at = position_of(slots, members[0])
    if slots[at].symbol != symbol { continue }

    visit += 1
    for slot in slots[max(at - reach, 0)..min(at + reach, slots.size)] {
      edit count = @counts[slot.symbol]
      if count.together == 0 { @seen.push(slot.symbol) }
      count.together += u32(count.latest != visit)
      count.latest = visit
    }
  }

  @total = @seen.sum(other => Int(@counts[other].together)) - visit
}

fn best_partners(
  draft: Draft,
  symbol: Symbol,
  tally: Tally,
  total_usage: Int,
  rejections: Rejections,
) -> List<Proposal> {
  large_gain = large_gain_share * F64(draft.ledger.bits)
  other_usage = F64(total_usage - draft.ledger.usage(symbol))
  var best = List<Proposal>()
  for other in tally.seen {
    together = Int(tally.counts[other].together)
    if other == symbol or together < 2 { continue }

    // A merge saves about one code in each basket at most, so most pairs need no estimate.
    by_chance = F64(tally.total) * F64(draft.ledger.usage(other)) / other_usage
    is_habit = is_beyond_chance(F64(together), by_chance)
    if not is_habit and F64(together * fields.max_width) < large_gain { continue }

    pair = (min(symbol, other), max(symbol, other))
    gain = estimated_gain(draft, pair, together, total_usage)
    least_gain = if is_habit { 0.0 } else { large_gain }
    if gain > least_gain and together > (rejections.get(pair) else 0) {
      best.push(Proposal { pair, together, gain })
    }
  }

  best.sort_by(proposal => -proposal.gain)
  best.truncate(partners_per_round)
  best
}

// The surprise is how many bits it would waste to expect `by_chance` meetings, and see `together`.
fn is_beyond_chance(together: F64, by_chance: F64) -> Bool {
  together > least_lift * by_chance
    and together * (together / by_chance).log2() - (together - by_chance) / F64(2).ln()
      > least_surprise
}

// Supposes that every code has its ideal length, and that no other symbol's usage changes.
fn estimated_gain(draft: Draft, pair: Pair, together: Int, total_usage: Int) -> F64 {
  product_count = draft.bundles.product_count
  var gain =
    weighted_log(total_usage) - weighted_log(total_usage - together) + weighted_log(together)
  var merged_size = 0
  for symbol in [pair.0, pair.1] {
    (usage, size) = (draft.ledger.usage(symbol), draft.bundles.size_of(symbol))
    gain -= weighted_log(usage) - weighted_log(usage - together)
    if usage == together and size > 1 { gain += F64(code_table.bundle_bits(size, product_count)) }
    merged_size += size
  }

  gain - F64(code_table.bundle_bits(merged_size, product_count))
}

fn weighted_log(count: Int) -> F64 {
  if count == 0 { 0.0 } else { F64(count) * F64(count).log2() }
}
