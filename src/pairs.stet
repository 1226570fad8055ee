// Finds pairs of symbols that look worth merging. These are only estimates, and a Draft decides.
import parallel
import ./bundles { Symbol }
import ./census { Census, Counter, plan_search, visit_counts }
import ./draft { Draft }
import ./effort { Effort, Manner }
import ./gains { Ceiling, estimated_gain }
import ./leaders { Leaders }
import ./proposals { Pair, Prospect }
import ./rows { Rows, default_least_popular }
import ./screen { Screen }
import ./tally { Partner, Tally }

// The pairs that were turned down, and how many baskets used each at the time.
type Rejections = Map<Pair, Int>

// How many partners one product proposes in a round.
const product_partners = 4

// About how many baskets a thread visits at a time.
const share_size = 1 << 15

pub type Proposer { rejections: Rejections = Map(), rows: Rows }

pub fn Proposer.new(least_popular: Int = default_least_popular) -> Proposer {
  Proposer { rows: Rows.new(least_popular) }
}

// The pair isn't proposed again until more baskets use it.
pub fn Proposer.reject(edit self, pair: Pair, together: Int) { @rejections[pair] = together }

// Returns the best partners of each of these symbols, with the most promising first.
pub fn Proposer.propose(
  edit self,
  edit draft: Draft,
  symbols: [Symbol],
  edit effort: Effort,
) -> List<Prospect> {
  total_usage = draft.ledger.total_usage()
  @rows.catch_up(edit draft)
  sample_size = plan_search(visit_counts(symbols, @rows.kept, draft), edit effort)
  if sample_size is none { @rows.add_popular(symbols, draft, total_usage) }
  if not @rows.kept.is_empty() { draft.start_journal() }

  screen = Screen.of(draft, total_usage)
  counter = Counter { draft, screen, rows: @rows.kept, sample_size }
  round = Round { draft, screen, rejections: @rejections, manner: effort.manner }
  var prospects = parallel
    .map(shares(draft, symbols), share => {
      var tally = Tally.new(draft.bundles.symbol_count())
      share.flat_map(symbol => round.best_partners(symbol, counter.census_of(symbol, edit tally)))
    })
    .flatten()

  prospects.sort_by(prospect => (-prospect.gain, prospect.pair))
  prospects.dedup_by(prospect => prospect.pair)
  prospects
}

// Deals out the symbols that could have a partner, so that each share is worth its own Tally.
fn shares(draft: Draft, symbols: [Symbol]) -> List<List<Symbol>> {
  var dealt = List<List<Symbol>>(), room = 0
  for symbol in symbols {
    usage = draft.ledger.usage(symbol)
    if usage < 2 { continue }
    if room <= 0 or usage >= share_size {
      dealt.push([])
      room = max(share_size, draft.bundles.symbol_count() / 4)
    }

    dealt[dealt.size - 1].push(symbol)
    room -= usage
  }

  dealt
}

// What the choice of every symbol's partners needs to know.
data Round { draft: read Draft, screen: read Screen, rejections: read Rejections, manner: Manner }

fn Round.best_partners(self, symbol: Symbol, census: Census) -> List<Prospect> {
  is_product = symbol < @draft.bundles.product_count
  count = if is_product { product_partners } else { @manner.bundle_partners }
  (margin, total_usage) = (F64(@manner.margin), @screen.total_usage)
  ceiling = Ceiling.of(symbol, @draft, total_usage)
  var leaders = Leaders.new(count, margin)
  for Partner { symbol: other, together: seen } in census.partners {
    if other == symbol { continue }
    other_usage = @draft.ledger.usage(other)
    together = census.scaled_up(seen, other_usage)
    if leaders.rule_out(ceiling.most_gain(together, @screen.usages[other])) { continue }

    by_chance = census.by_chance(other_usage, total_usage)
    least_gain = @screen.least_gain(seen, by_chance, together) else continue
    pair = (min(symbol, other), max(symbol, other))
    gain = estimated_gain(@draft, pair, together, total_usage)
    if gain <= max(least_gain, margin) or leaders.rule_out(gain) { continue }
    if together > (@rejections.get(pair) else 0) { leaders.add(Prospect { pair, together, gain }) }
  }

  leaders.finish(symbol, @draft)
}
