// Finds pairs of symbols that look worth merging. These are only estimates, and a Draft decides.
import parallel
import ./bundles { Symbol }
import ./draft { Draft }
import ./effort { Effort, Manner }
import ./gains { Ceiling, estimated_gain }
import ./proposals { Pair, Proposal }
import ./records { Basket }
import ./rows { Row }
import ./screen { Screen }
import ./tally { Partner, Tally, most_baskets, sift_totals }

// A pair that looks worth merging. `together` is how many baskets use both symbols, and `gain` is
// about how many bits a merge saves.
pub data Prospect { pair: Pair, together: Int, gain: F64 }

pub fn Prospect.proposal(self) -> Proposal { Proposal { parts: :pair(@pair), together: @together } }

// The pairs that were turned down, and how many baskets used each at the time.
type Rejections = Map<Pair, Int>

// How many partners one product proposes in a round.
const product_partners = 4

// About how many baskets a thread visits at a time.
const share_size = 1 << 15

// What every symbol's search needs to know.
data Round {
  draft: read Draft,
  rejections: read Rejections,
  manner: Manner,
  sample_size: Size? = none,
  screen: Screen,
  rows: [Row],
}

// A symbol is popular if it has this share of all the usage, and enough baskets to be worth a row.
const popular_share = 1024
const default_least_popular = 8192

pub type Proposer { rejections: Rejections = Map(), rows: List<Row> = [], least_popular: Int }

pub fn Proposer.new(least_popular: Int = default_least_popular) -> Proposer {
  Proposer { least_popular }
}

// The pair isn't proposed again until more baskets use it.
pub fn Proposer.reject(edit self, pair: Pair, together: Int) { @rejections[pair] = together }

// Returns the best partners of each of these symbols, with the most promising first.
pub fn Proposer.propose(
  edit self,
  edit draft: Draft,
  symbols: [Symbol],
  edit effort: Effort,
) -> List<Prospect> {
  total_usage = draft.ledger.total_usage()
  @follow_rows(edit draft)
  sample_size = plan_search(@visit_counts(draft, symbols), edit effort)
  if sample_size is none { @add_rows(draft, symbols, total_usage) }
  if not @rows.is_empty() { draft.start_journal() }

  round = Round {
    draft,
    rejections: @rejections,
    manner: effort.manner,
    sample_size,
    screen: Screen.of(draft, total_usage),
    rows: @rows,
  }

  var prospects = parallel
    .map(shares(draft, symbols), share => {
      var tally = Tally.new(draft.bundles.symbol_count())
      share.flat_map(symbol => round.best_partners(symbol, edit tally))
    })
    .flatten()

  prospects.sort_by(prospect => (-prospect.gain, prospect.pair))
  prospects.dedup_by(prospect => prospect.pair)
  prospects
}

// Returns how many baskets each symbol's search would visit, leaving out those that need none.
fn Proposer.visit_counts(self, draft: Draft, symbols: [Symbol]) -> List<Int> {
  counted = Set.of(@rows.map(row => row.symbol))
  symbols
    .filter(symbol => draft.ledger.usage(symbol) >= 2 and not counted.has(symbol))
    .map(symbol => draft.likely_user_count(symbol))
}

// A pair that saves much still shows in this many of a symbol's baskets.
const least_sample = 64

// Counts a search's work. If that would be too much, no symbol is passed over, but each looks at a
// sample of its baskets, whose largest size is returned.
fn plan_search(visit_counts: [Int], edit effort: Effort) -> Size? {
  most = try visit_counts.max()
  var size = most, visits = visit_counts.sum()
  while size > least_sample and not effort.allows_search(visit_counts.size, visits) {
    size = max(size / 2, least_sample)
    visits = visit_counts.sum(count => min(count, size))
  }

  effort.count_search(visit_counts.size, visits)
  if size < most { size } else { none }
}

fn Proposer.follow_rows(edit self, edit draft: Draft) {
  size = draft.bundles.symbol_count().round_up(32)
  if draft.take_journal() is some(journal) {
    @rows.parallel_each((_, edit row) => row.follow(journal, draft.records.narrow_count, size))
  } else {
    @rows.clear()
  }
}

// While most symbols are still active, too many baskets change for a row to be worth keeping.
fn Proposer.add_rows(edit self, draft: Draft, active: [Symbol], total_usage: Int) {
  if 2 * active.sum(symbol => draft.ledger.usage(symbol)) < total_usage {
    least = max(total_usage / popular_share, @least_popular)
    popular = active.filter(
      symbol => draft.ledger.usage(symbol) >= least and @rows.all(row => row.symbol != symbol)
    )
    @rows.append(parallel.map(popular, symbol => {
      var tally = Tally.new(draft.bundles.symbol_count())
      counted_row(draft, symbol, draft.likely_users(symbol), edit tally)
    }))
  }
}

fn counted_row(draft: Draft, symbol: Symbol, baskets: [Basket], edit tally: Tally) -> Row {
  var row = Row { symbol, counts: List.filled(draft.bundles.symbol_count().round_up(32), u32(0)) }
  for some_baskets in baskets.chunks(most_baskets) {
    tally.add(symbol, some_baskets, draft.records, draft.bundles)
    row.total += tally.total
    tally.move_to(edit row.counts)
  }

  row
}

// Deals out the symbols that could have a partner, so that each share is worth its own Tally.
fn shares(draft: Draft, symbols: [Symbol]) -> List<List<Symbol>> {
  var dealt = List<List<Symbol>>(), room = 0
  for symbol in symbols {
    usage = draft.ledger.usage(symbol)
    if usage < 2 { continue }
    if room <= 0 or usage >= share_size {
      dealt.push([])
      room = max(share_size, draft.bundles.symbol_count() / 4)
    }

    dealt[dealt.size - 1].push(symbol)
    room -= usage
  }

  dealt
}

fn Round.best_partners(self, symbol: Symbol, edit tally: Tally) -> List<Prospect> {
  Census { partners, met, scale } = @count_partners(symbol, edit tally)
  usage = @draft.ledger.usage(symbol)
  other_usage = F64(@screen.total_usage - usage)
  ceiling = Ceiling.of(symbol, @draft, @screen.total_usage)
  margin = F64(@manner.margin)
  count = if symbol < @draft.bundles.product_count {
    product_partners
  } else {
    @manner.bundle_partners
  }

  // `leaders` has the highest few gains so far, and a partner has to match the first to be kept.
  var best = List<Prospect>(), leaders = List.filled(count, margin)
  for partner in partners {
    // Scaling up a sample can overshoot.
    Partner { symbol: other, together: seen } = partner
    together = if scale == 1 {
      seen
    } else {
      min(scale * seen, min(usage, @draft.ledger.usage(other)))
    }

    if other == symbol or ceiling.most_gain(together, @screen.usages[other]) < leaders[0] {
      continue
    }

    by_chance = F64(met) * F64(@draft.ledger.usage(other)) / other_usage
    least_gain = max(@screen.least_gain(seen, by_chance, together) else continue, margin)
    pair = (min(symbol, other), max(symbol, other))
    gain = estimated_gain(@draft, pair, together, @screen.total_usage)
    if gain > least_gain and gain >= leaders[0] and together > (@rejections.get(pair) else 0) {
      best.push(Prospect { pair, together, gain })
      leaders[0] = gain
      leaders.sort_by(leader => leader)
    }
  }

  best.sort_by(prospect => -prospect.gain)
  if best.size > count { @keep_first_few(symbol, count, edit best) }
  best
}

// The partners that could be worth proposing, and the sum of all the partners' counts, in one of
// every `scale` baskets.
data Census { partners: List<Partner>, met: Int, scale: Int }

fn Round.count_partners(self, symbol: Symbol, edit tally: Tally) -> Census {
  if @rows.first_where(row => row.symbol == symbol) is some(kept) { return @sift_row(kept, 1) }

  var baskets = @draft.likely_users(symbol)
  scale = if @sample_size is some(size) { baskets.size.ceil_div(size) } else { 1 }
  if scale > 1 { baskets = one_in(scale, baskets) }
  if baskets.size > most_baskets {
    return @sift_row(counted_row(@draft, symbol, baskets, edit tally), scale)
  }

  tally.add(symbol, baskets, @draft.records, @draft.bundles)
  met = tally.total - tally.count_of(symbol)
  Census {
    partners: tally.sift(@screen.sieve(@draft.ledger.usage(symbol), met, scale)),
    met,
    scale,
  }
}

// The place in each run varies, in case the baskets come in a cycle.
fn one_in(scale: Size, baskets: [Basket]) -> List<Basket> {
  List.filled_by(baskets.size / scale, run => baskets[run * scale + run % scale])
}

fn Round.sift_row(self, row: Row, scale: Int) -> Census {
  met = row.total - row.counts[row.symbol]
  Census {
    partners: sift_totals(row.counts, @screen.sieve(@draft.ledger.usage(row.symbol), met, scale)),
    met,
    scale,
  }
}

// A record of more words than this is likely to have a tied partner, and slow to search for one.
const most_words_to_sift = 256

// If all of a basket's products tied and chose its first few, a round would merge few of them. In a
// basket of more than this many, that would take seconds, so each looks on from its own place.
const most_products_from_start = 128

// Cuts a sorted list of prospects to `count`. Of partners that tie for the last place, it keeps
// those that the symbol meets first.
fn Round.keep_first_few(self, symbol: Symbol, count: Size, edit best: List<Prospect>) {
  gain = best[count].gain
  var tied = Map<Symbol, Prospect>()
  for prospect in best {
    (low, high) = prospect.pair
    if prospect.gain == gain {
      tied[if low == symbol { high } else { low }] = prospect
    }
  }

  best.retain(prospect => prospect.gain > gain)
  if best.size == count { return }
  records = @draft.records
  var meetings = List<Basket>(), stage = List<u16>()
  records.visit_each(@draft.likely_users(symbol), edit stage, (basket, record) => {
    if not record.is_oversized()
        and record.has(symbol, records.narrow_count)
        and (record.size() > most_words_to_sift or record.has_any(other => tied.has(other))) {
      meetings.push(basket)
    }
  })

  for basket in meetings.sorted_by(basket => records.place_of(basket)) {
    slots = @draft.slots(basket)
    own = slots.find_where(slot => slot.symbol == symbol) else panic("the basket uses it")
    start = if slots.size > most_products_from_start { own } else { 0 }
    for i in 0..slots.size {
      best.push(tied.swap_remove(slots[(start + i) % slots.size].symbol) else continue)
      if best.size == count { return }
    }
  }
}
