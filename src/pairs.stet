// Finds pairs of symbols that look worth merging. These are only estimates, and a Draft decides.
import parallel
import ./bundles { Symbol }
import ./code_table
import ./draft { Draft }
import ./effort { Effort, Manner }
import ./fields
import ./proposals { Pair, Proposal }
import ./records { Basket }
import ./rows { Row }
import ./tally { Partner, Sieve, Tally, most_baskets, sift_totals }

// A pair that looks worth merging. `together` is how many baskets use both symbols, and `gain` is
// about how many bits a merge saves.
pub data Prospect { pair: Pair, together: Int, gain: F64 }

pub fn Prospect.proposal(self) -> Proposal { Proposal { parts: :pair(@pair), together: @together } }

// The pairs that were turned down, and how many baskets used each at the time.
type Rejections = Map<Pair, Int>

// How many partners one product proposes in a round.
const product_partners = 4

// Any two products that meet often enough save a little as a bundle, even if they meet by chance,
// since one code says nothing about their order. Such pairs are many and slow to try. So a pair has
// to meet clearly more often than chance would have it, or else promise a large share of the file.
pub const least_lift = 2.0
const least_surprise = 30.0
const large_gain_share = 0.001

// Where baskets have many products, even a pair that's in all of them is a small share. So this
// many bits a basket are a large gain too.
const large_gain_per_basket = 2.0

// About how many baskets a thread visits at a time.
const share_size = 1 << 15

// What every symbol's search needs to know. `usages` is padded for a Sieve.
data Round {
  draft: read Draft,
  rejections: read Rejections,
  manner: Manner,
  sample_size: Size? = none,
  total_usage: Int,
  large_gain: F64,
  usages: List<F32>,
  rows: [Row],
}

// A symbol is popular if it has this share of all the usage, and enough baskets to be worth a row.
const popular_share = 1024
const default_least_popular = 8192

pub type Proposer { rejections: Rejections = Map(), rows: List<Row> = [], least_popular: Int }

pub fn Proposer.new(least_popular: Int = default_least_popular) -> Proposer {
  Proposer { least_popular }
}

// The pair isn't proposed again until more baskets use it.
pub fn Proposer.reject(edit self, pair: Pair, together: Int) { @rejections[pair] = together }

// Returns the best partners of each of these symbols, with the most promising first.
pub fn Proposer.propose(
  edit self,
  edit draft: Draft,
  symbols: [Symbol],
  edit effort: Effort,
) -> List<Prospect> {
  total_usage = draft.ledger.total_usage()
  @follow_rows(edit draft)
  sample_size = plan_search(@visit_counts(draft, symbols), edit effort)
  if sample_size is none { @add_rows(draft, symbols, total_usage) }
  if not @rows.is_empty() { draft.start_journal() }

  symbol_count = draft.bundles.symbol_count()
  round = Round {
    draft,
    rejections: @rejections,
    manner: effort.manner,
    sample_size,
    total_usage,
    large_gain: min(
      large_gain_share * F64(draft.ledger.bits),
      large_gain_per_basket * F64(draft.records.count()),
    ),
    usages: List.filled_by(symbol_count.round_up(32), symbol => F32(draft.ledger.usage(symbol))),
    rows: @rows,
  }

  var prospects = parallel
    .map(shares(draft, symbols), share => {
      var tally = Tally.new(symbol_count)
      share.flat_map(symbol => round.best_partners(symbol, edit tally))
    })
    .flatten()

  prospects.sort_by(prospect => (-prospect.gain, prospect.pair))
  prospects.dedup_by(prospect => prospect.pair)
  prospects
}

// Returns how many baskets each symbol's search would visit, leaving out those that need none.
fn Proposer.visit_counts(self, draft: Draft, symbols: [Symbol]) -> List<Int> {
  counted = Set.of(@rows.map(row => row.symbol))
  symbols
    .filter(symbol => draft.ledger.usage(symbol) >= 2 and not counted.has(symbol))
    .map(symbol => draft.likely_user_count(symbol))
}

// A pair that saves much still shows in this many of a symbol's baskets.
const least_sample = 64

// Counts a search's work. If that would be too much, no symbol is passed over, but each looks at a
// sample of its baskets, whose largest size is returned.
fn plan_search(visit_counts: [Int], edit effort: Effort) -> Size? {
  most = try visit_counts.max()
  var size = most, visits = visit_counts.sum()
  while size > least_sample and not effort.allows_search(visit_counts.size, visits) {
    size = max(size / 2, least_sample)
    visits = visit_counts.sum(count => min(count, size))
  }

  effort.count_search(visit_counts.size, visits)
  if size < most { size } else { none }
}

fn Proposer.follow_rows(edit self, edit draft: Draft) {
  size = draft.bundles.symbol_count().round_up(32)
  if draft.take_journal() is some(journal) {
    @rows.parallel_each((_, edit row) => row.follow(journal, draft.records.narrow_count, size))
  } else {
    @rows.clear()
  }
}

// While most symbols are still active, too many baskets change for a row to be worth keeping.
fn Proposer.add_rows(edit self, draft: Draft, active: [Symbol], total_usage: Int) {
  if 2 * active.sum(symbol => draft.ledger.usage(symbol)) < total_usage {
    least = max(total_usage / popular_share, @least_popular)
    popular = active.filter(
      symbol => draft.ledger.usage(symbol) >= least and @rows.all(row => row.symbol != symbol)
    )
    @rows.append(parallel.map(popular, symbol => {
      var tally = Tally.new(draft.bundles.symbol_count())
      counted_row(draft, symbol, draft.likely_users(symbol), edit tally)
    }))
  }
}

fn counted_row(draft: Draft, symbol: Symbol, baskets: [Basket], edit tally: Tally) -> Row {
  var row = Row { symbol, counts: List.filled(draft.bundles.symbol_count().round_up(32), u32(0)) }
  for some_baskets in baskets.chunks(most_baskets) {
    tally.add(symbol, some_baskets, draft.records, draft.bundles)
    row.total += tally.total
    tally.move_to(edit row.counts)
  }

  row
}

// Deals out the symbols that could have a partner, so that each share is worth its own Tally.
fn shares(draft: Draft, symbols: [Symbol]) -> List<List<Symbol>> {
  var dealt = List<List<Symbol>>(), room = 0
  for symbol in symbols {
    usage = draft.ledger.usage(symbol)
    if usage < 2 { continue }
    if room <= 0 or usage >= share_size {
      dealt.push([])
      room = max(share_size, draft.bundles.symbol_count() / 4)
    }

    dealt[dealt.size - 1].push(symbol)
    room -= usage
  }

  dealt
}

fn Round.best_partners(self, symbol: Symbol, edit tally: Tally) -> List<Prospect> {
  Census { partners, met, scale } = @count_partners(symbol, edit tally)
  usage = @draft.ledger.usage(symbol)
  other_usage = F64(@total_usage - usage)
  ceiling = @ceiling(symbol)
  margin = F64(@manner.margin)
  count = if symbol < @draft.bundles.product_count {
    product_partners
  } else {
    @manner.bundle_partners
  }

  // `leaders` has the highest few gains so far, and a partner has to match the first to be kept.
  var best = List<Prospect>(), leaders = List.filled(count, margin)
  for partner in partners {
    // Scaling up a sample can overshoot.
    Partner { symbol: other, together: seen } = partner
    together = if scale == 1 {
      seen
    } else {
      min(scale * seen, min(usage, @draft.ledger.usage(other)))
    }

    if other == symbol or ceiling.most_gain(together, @usages[other]) < leaders[0] { continue }

    // A merge saves about one code in each basket at most, so most pairs need no estimate.
    by_chance = F64(met) * F64(@draft.ledger.usage(other)) / other_usage
    is_habit = is_beyond_chance(F64(seen), by_chance)
    if not is_habit and F64(together * fields.max_width) < @large_gain { continue }

    pair = (min(symbol, other), max(symbol, other))
    gain = estimated_gain(@draft, pair, together, @total_usage)
    least_gain = if is_habit { margin } else { max(@large_gain, margin) }
    if gain > least_gain and gain >= leaders[0] and together > (@rejections.get(pair) else 0) {
      best.push(Prospect { pair, together, gain })
      leaders[0] = gain
      leaders.sort_by(leader => leader)
    }
  }

  best.sort_by(prospect => -prospect.gain)
  if best.size > count { @keep_first_few(symbol, count, edit best) }
  best
}

// The partners that could be worth proposing, and the sum of all the partners' counts, in one of
// every `scale` baskets.
data Census { partners: List<Partner>, met: Int, scale: Int }

fn Round.count_partners(self, symbol: Symbol, edit tally: Tally) -> Census {
  if @rows.first_where(row => row.symbol == symbol) is some(kept) { return @sift_row(kept, 1) }

  var baskets = @draft.likely_users(symbol)
  scale = if @sample_size is some(size) { baskets.size.ceil_div(size) } else { 1 }
  if scale > 1 { baskets = one_in(scale, baskets) }
  if baskets.size > most_baskets {
    return @sift_row(counted_row(@draft, symbol, baskets, edit tally), scale)
  }

  tally.add(symbol, baskets, @draft.records, @draft.bundles)
  met = tally.total - tally.count_of(symbol)
  Census { partners: tally.sift(@sieve(symbol, met, scale)), met, scale }
}

// The place in each run varies, in case the baskets come in a cycle.
fn one_in(scale: Size, baskets: [Basket]) -> List<Basket> {
  List.filled_by(baskets.size / scale, run => baskets[run * scale + run % scale])
}

fn Round.sift_row(self, row: Row, scale: Int) -> Census {
  met = row.total - row.counts[row.symbol]
  Census { partners: sift_totals(row.counts, @sieve(row.symbol, met, scale)), met, scale }
}

// The sieve's figures are rough, so they're loosened by this much.
const slack = 0.99

// Returns a sieve that passes every partner that `best_partners` could keep. A surprise is at most
// the square of the excess, over twice what's expected. It's also at most `together` times the log
// of the lift, which is greatest for a partner that's never used without this symbol.
fn Round.sieve(self, symbol: Symbol, met: Int, scale: Int) -> Sieve {
  rate = slack * F64(met) / F64(max(@total_usage - @draft.ledger.usage(symbol), 1))
  plenty = slack * @large_gain / F64(scale * fields.max_width)
  least = min(plenty, least_surprise / max(-rate.log2(), 1.0))
  Sieve {
    least: max(least.ceil().to_int() else panic("it's at most least_surprise"), 2),
    plenty: F32(plenty),
    rate: F32(rate),
    spread: F32(2.0 * F64(2).ln() * least_surprise),
    usages: @usages,
  }
}

// A record of more words than this is likely to have a tied partner, and slow to search for one.
const most_words_to_sift = 256

// If all of a basket's products tied and chose its first few, a round would merge few of them. In a
// basket of more than this many, that would take seconds, so each looks on from its own place.
const most_products_from_start = 128

// Cuts a sorted list of prospects to `count`. Of partners that tie for the last place, it keeps
// those that the symbol meets first.
fn Round.keep_first_few(self, symbol: Symbol, count: Size, edit best: List<Prospect>) {
  gain = best[count].gain
  var tied = Map<Symbol, Prospect>()
  for prospect in best {
    (low, high) = prospect.pair
    if prospect.gain == gain {
      tied[if low == symbol { high } else { low }] = prospect
    }
  }

  best.retain(prospect => prospect.gain > gain)
  if best.size == count { return }
  records = @draft.records
  var meetings = List<Basket>(), stage = List<u16>()
  records.visit_each(@draft.likely_users(symbol), edit stage, (basket, record) => {
    if not record.is_oversized()
        and record.has(symbol, records.narrow_count)
        and (record.size() > most_words_to_sift or record.has_any(other => tied.has(other))) {
      meetings.push(basket)
    }
  })

  for basket in meetings.sorted_by(basket => records.place_of(basket)) {
    slots = @draft.slots(basket)
    own = slots.find_where(slot => slot.symbol == symbol) else panic("the basket uses it")
    start = if slots.size > most_products_from_start { own } else { 0 }
    for i in 0..slots.size {
      best.push(tied.swap_remove(slots[(start + i) % slots.size].symbol) else continue)
      if best.size == count { return }
    }
  }
}

// The surprise is how many bits it would waste to expect `by_chance` meetings, and see `together`.
fn is_beyond_chance(together: F64, by_chance: F64) -> Bool {
  together > least_lift * by_chance
    and together * (together / by_chance).log2() - (together - by_chance) / F64(2).ln()
      > least_surprise
}

// Supposes that every code has its ideal length, and that no other symbol's usage changes.
fn estimated_gain(draft: Draft, pair: Pair, together: Int, total_usage: Int) -> F64 {
  product_count = draft.bundles.product_count
  var gain =
    weighted_log(total_usage) - weighted_log(total_usage - together) + weighted_log(together)
  var merged_size = 0
  for symbol in [pair.0, pair.1] {
    (usage, size) = (draft.ledger.usage(symbol), draft.bundles.size_of(symbol))
    gain -= weighted_log(usage) - weighted_log(usage - together)
    if usage == together and size > 1 { gain += F64(code_table.bundle_bits(size, product_count)) }
    merged_size += size
  }

  gain - F64(code_table.bundle_bits(merged_size, product_count))
}

// A quick bound on the estimated gains of one symbol's merges.
data Ceiling { usage: Int, scale: F64, table_bits: F64 }

// This is Euler's number, with a little more for rounding.
const over_e = 2.72

fn Round.ceiling(self, symbol: Symbol) -> Ceiling {
  (usage, size) = (@draft.ledger.usage(symbol), @draft.bundles.size_of(symbol))
  table_bits = code_table.bundle_bits(size + 1, @draft.bundles.product_count)
  Ceiling { usage, scale: over_e * F64(@total_usage) / F64(usage), table_bits: F64(table_bits) }
}

// Each basket saves at most the log of e times the pair's lift. But a half that's used up may give
// back its place in the table too.
inline fn Ceiling.most_gain(self, together: Int, other_usage: F32) -> F64 {
  if together == @usage or F32(together) == other_usage { return F64.infinity() }
  F64(together) * (@scale * F64(together) / F64(other_usage)).log2() - @table_bits
}

fn weighted_log(count: Int) -> F64 {
  if count == 0 { 0.0 } else { F64(count) * F64(count).log2() }
}
