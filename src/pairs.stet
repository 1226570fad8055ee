// Finds pairs of symbols that look worth merging. These are only estimates, and a Draft decides.
import parallel
import ./bundles { Symbol }
import ./census { Census, Counter, plan_search, visit_counts }
import ./draft { Draft }
import ./effort { Effort, Manner }
import ./gains { Ceiling, estimated_gain }
import ./proposals { Pair, Proposal }
import ./records { Basket }
import ./rows { Rows, default_least_popular }
import ./screen { Screen }
import ./tally { Partner, Tally }

// A pair that looks worth merging. `together` is how many baskets use both symbols, and `gain` is
// about how many bits a merge saves.
pub data Prospect { pair: Pair, together: Int, gain: F64 }

pub fn Prospect.proposal(self) -> Proposal { Proposal { parts: :pair(@pair), together: @together } }

// The pairs that were turned down, and how many baskets used each at the time.
type Rejections = Map<Pair, Int>

// How many partners one product proposes in a round.
const product_partners = 4

// About how many baskets a thread visits at a time.
const share_size = 1 << 15

pub type Proposer { rejections: Rejections = Map(), rows: Rows }

pub fn Proposer.new(least_popular: Int = default_least_popular) -> Proposer {
  Proposer { rows: Rows.new(least_popular) }
}

// The pair isn't proposed again until more baskets use it.
pub fn Proposer.reject(edit self, pair: Pair, together: Int) { @rejections[pair] = together }

// Returns the best partners of each of these symbols, with the most promising first.
pub fn Proposer.propose(
  edit self,
  edit draft: Draft,
  symbols: [Symbol],
  edit effort: Effort,
) -> List<Prospect> {
  total_usage = draft.ledger.total_usage()
  @rows.catch_up(edit draft)
  sample_size = plan_search(visit_counts(symbols, @rows.kept, draft), edit effort)
  if sample_size is none { @rows.add_popular(symbols, draft, total_usage) }
  if not @rows.kept.is_empty() { draft.start_journal() }

  screen = Screen.of(draft, total_usage)
  counter = Counter { draft, screen, rows: @rows.kept, sample_size }
  round = Round { draft, screen, rejections: @rejections, manner: effort.manner }
  var prospects = parallel
    .map(shares(draft, symbols), share => {
      var tally = Tally.new(draft.bundles.symbol_count())
      share.flat_map(symbol => round.best_partners(symbol, counter.census_of(symbol, edit tally)))
    })
    .flatten()

  prospects.sort_by(prospect => (-prospect.gain, prospect.pair))
  prospects.dedup_by(prospect => prospect.pair)
  prospects
}

// Deals out the symbols that could have a partner, so that each share is worth its own Tally.
fn shares(draft: Draft, symbols: [Symbol]) -> List<List<Symbol>> {
  var dealt = List<List<Symbol>>(), room = 0
  for symbol in symbols {
    usage = draft.ledger.usage(symbol)
    if usage < 2 { continue }
    if room <= 0 or usage >= share_size {
      dealt.push([])
      room = max(share_size, draft.bundles.symbol_count() / 4)
    }

    dealt[dealt.size - 1].push(symbol)
    room -= usage
  }

  dealt
}

// What the choice of every symbol's partners needs to know.
data Round { draft: read Draft, screen: read Screen, rejections: read Rejections, manner: Manner }

fn Round.best_partners(self, symbol: Symbol, census: Census) -> List<Prospect> {
  ceiling = Ceiling.of(symbol, @draft, @screen.total_usage)
  margin = F64(@manner.margin)
  count = if symbol < @draft.bundles.product_count {
    product_partners
  } else {
    @manner.bundle_partners
  }

  // `leaders` has the highest few gains so far, and a partner has to match the first to be kept.
  var best = List<Prospect>(), leaders = List.filled(count, margin)
  for Partner { symbol: other, together: seen } in census.partners {
    other_usage = @draft.ledger.usage(other)
    together = census.scaled_up(seen, other_usage)
    if other == symbol or ceiling.most_gain(together, @screen.usages[other]) < leaders[0] {
      continue
    }

    by_chance = census.by_chance(other_usage, @screen.total_usage)
    least_gain = max(@screen.least_gain(seen, by_chance, together) else continue, margin)
    pair = (min(symbol, other), max(symbol, other))
    gain = estimated_gain(@draft, pair, together, @screen.total_usage)
    if gain > least_gain and gain >= leaders[0] and together > (@rejections.get(pair) else 0) {
      best.push(Prospect { pair, together, gain })
      leaders[0] = gain
      leaders.sort_by(leader => leader)
    }
  }

  best.sort_by(prospect => -prospect.gain)
  if best.size > count { @keep_first_few(symbol, count, edit best) }
  best
}

// A record of more words than this is likely to have a tied partner, and slow to search for one.
const most_words_to_sift = 256

// If all of a basket's products tied and chose its first few, a round would merge few of them. In a
// basket of more than this many, that would take seconds, so each looks on from its own place.
const most_products_from_start = 128

// Cuts a sorted list of prospects to `count`. Of partners that tie for the last place, it keeps
// those that the symbol meets first.
fn Round.keep_first_few(self, symbol: Symbol, count: Size, edit best: List<Prospect>) {
  gain = best[count].gain
  var tied = Map<Symbol, Prospect>()
  for prospect in best {
    (low, high) = prospect.pair
    if prospect.gain == gain {
      tied[if low == symbol { high } else { low }] = prospect
    }
  }

  best.retain(prospect => prospect.gain > gain)
  if best.size == count { return }
  records = @draft.records
  var meetings = List<Basket>(), stage = List<u16>()
  records.visit_each(@draft.likely_users(symbol), edit stage, (basket, record) => {
    if not record.is_oversized()
        and record.has(symbol, records.narrow_count)
        and (record.size() > most_words_to_sift or record.has_any(other => tied.has(other))) {
      meetings.push(basket)
    }
  })

  for basket in meetings.sorted_by(basket => records.place_of(basket)) {
    slots = @draft.slots(basket)
    own = slots.find_where(slot => slot.symbol == symbol) else panic("the basket uses it")
    start = if slots.size > most_products_from_start { own } else { 0 }
    for i in 0..slots.size {
      best.push(tied.swap_remove(slots[(start + i) % slots.size].symbol) else continue)
      if best.size == count { return }
    }
  }
}
