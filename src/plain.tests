// The learner as plainly as it can be written, for the fast one to be compared with. It keeps no
// index or cache, and builds a whole Huffman code to price each change. Only the proposals from
// the regulars' lists are the fast one's.
import ./baskets { Baskets }
import ./batch { Product }
import ./code_table { CodeTable }
import ./draft { Draft }
import ./learn { Bundle, Learned }
import ./prefix_code
import ./regulars
import ./samples

// `members` has each symbol's products, and `order` the bundles in use, as the cover tries them.
// `covers` has a symbol for each product of each basket.
data Model {
  product_count: Size,
  bought: List<List<Product>>,
  members: List<List<Product>>,
  order: List<Int> = [],
  covers: List<List<Int>>,
  usages: List<Int>,
  bits: Int = 0,
  is_hurried: Bool = false,
}

data Proposal { first: Int, second: Int, together: Int, gain: F64 }

// If it `hurries`, only the first round is thorough.
pub fn learned(training: Baskets, hurries: Bool = false) -> Learned {
  var model = Model.of(training), rejections = Map<(Int, Int), Int>(), safe = Set<Int>()
  plain_bits = model.bits
  var active = List.filled_by(model.product_count, product => product), may_merge = true
  for listed in regulars.propose(Draft.new(training)) {
    merged = match listed.parts {
      :pair((first, second)) => {
        proposal = Proposal { first, second, together: listed.together, gain: 0.0 }
        model.try_pair(proposal, edit rejections)
      }
      :list(products) => model.try_bundle(products)
    }

    if merged is some(bundle) { active.push(bundle) }
  }

  loop {
    while may_merge and not active.is_empty() {
      before = model.bits
      active = model.merge_round(active, edit rejections)
      may_merge = not model.is_hurried or before - model.bits >= before / 300
      model.is_hurried = hurries
    }

    active.clear()
    is_full_sweep = safe.is_empty()
    symbols = model.order.sorted().filter(symbol => not safe.has(symbol))
    bundles = symbols.map(symbol => Bundle {
      members: model.members[symbol],
      usage: model.usages[symbol],
      worth: model.without(symbol).bits - model.bits,
    })

    for i, bundle in bundles {
      if bundle.worth > 0 { continue }
      pruned = model.without(symbols[i])
      if pruned.bits > model.bits { continue }
      model = pruned
      for product in bundle.members { active.push_unique(product) }
    }

    if not active.is_empty() {
      for i, bundle in bundles {
        if bundle.worth >= 256 { safe.add(symbols[i]) }
      }
    } else if is_full_sweep {
      alone = model.usages[..model.product_count].list()
      return Learned { bundles, alone, saved_bits: plain_bits - model.bits }
    } else {
      safe.clear()
    }
  }
}

// Returns the symbol of each product of each basket, with these bundles, oldest first.
pub fn covers(training: Baskets, chosen: [List<Product>]) -> List<List<Int>> {
  var model = Model.of(training)
  model.members.extend(chosen)
  model.order = List
    .filled_by(chosen.size, i => model.product_count + i)
    .sorted_by(symbol => -model.members[symbol].size)
  model.bought.map(products => model.cover(products))
}

// Makes the table that has these bundles, with codes that suit these baskets.
pub fn fitted_table(training: Baskets, chosen: [List<Product>]) -> CodeTable {
  var usages = List.filled(training.names.size + chosen.size, 0)
  for cover in covers(training, chosen) {
    for symbol in Set.of(cover) { usages[symbol] += 1 }
  }

  CodeTable.new(training.names, chosen, usages)
}

fn Model.of(training: Baskets) -> Model {
  bought = samples.products_of(training)
  var model = Model {
    product_count: training.names.size,
    members: List.filled_by(training.names.size, product => [Product(product)].list()),
    covers: bought.map(_ => List<Int>()),
    usages: List.filled(training.names.size, 0),
    bought,
  }

  model.recount([])
  model
}

fn Model.with_bundle(self, members: [Product]) -> Model {
  var next = copy self
  place = @order.count(symbol => @members[symbol].size >= members.size)
  next.order.insert(place, @members.size)
  next.members.push(members.list())
  next.usages.push(0)
  next.recount(members)
  next
}

fn Model.without(self, bundle: Int) -> Model {
  var next = copy self
  next.order.retain(symbol => symbol != bundle)
  next.recount(@members[bundle])
  next
}

// Covers the baskets that hold these products from the start, and drops the bundles left unused.
fn Model.recount(edit self, held: [Product]) {
  for basket in 0..@bought.size {
    if not held.all(product => @bought[basket].has(product)) { continue }
    for symbol in Set.of(@covers[basket]) { @usages[symbol] -= 1 }
    @covers[basket] = @cover(@bought[basket])
    for symbol in Set.of(@covers[basket]) { @usages[symbol] += 1 }
  }

  @order = @order.filter(symbol => @usages[symbol] > 0)
  @bits = @order.sum(symbol => @table_bits(@members[symbol].size))
  for symbol, length in prefix_code.best_lengths(@usages) { @bits += @usages[symbol] * length }
}

fn Model.cover(self, products: [Product]) -> List<Int> {
  var free = Set.of(products), symbols = products.map(product => Int(product))
  for symbol in @order {
    if not @members[symbol].all(product => free.has(product)) { continue }
    for product in @members[symbol] {
      free.swap_remove(product)
      symbols[products.partition_point(other => other < product)] = symbol
    }
  }

  symbols
}

fn Model.table_bits(self, size: Size) -> Int { code_table.bundle_bits(size, @product_count) }

fn Model.merge_round(edit self, active: [Int], edit rejections: Map<(Int, Int), Int>) -> List<Int> {
  var proposals = active.flat_map(symbol => @best_partners(symbol, rejections)), next = List<Int>()
  proposals.sort_by(proposal => (-proposal.gain, proposal.first, proposal.second))
  proposals.dedup_by(proposal => (proposal.first, proposal.second))
  for proposal in proposals {
    next.push_unique(proposal.first)
    next.push_unique(proposal.second)
    if @try_pair(proposal, edit rejections) is some(merged) { next.push(merged) }
  }

  next
}

fn Model.try_pair(edit self, proposal: Proposal, edit rejections: Map<(Int, Int), Int>) -> Int? {
  Proposal { first, second, together, .. } = proposal
  left = min(@usages[first], @usages[second])
  if 2 * left < together or @is_hurried and 10 * left < 9 * together { return none }

  merged = @try_bundle((@members[first] + @members[second]).sorted())
  if merged is none { rejections[(first, second)] = together }
  merged
}

fn Model.try_bundle(edit self, members: [Product]) -> Int? {
  merged = @with_bundle(members)
  if @bits - merged.bits <= @margin() { return none }
  self = merged
  @members.size - 1
}

fn Model.best_partners(self, symbol: Int, rejections: Map<(Int, Int), Int>) -> List<Proposal> {
  var tally = Map<Int, Int>()
  for cover in @covers {
    if cover.size > 1000 { continue }
    own = cover.find(symbol) else continue
    start = if cover.size > 128 { own } else { 0 }
    for other in Set.of(cover[start..].list() + cover[..start]) {
      if other != symbol { tally.increment(other) }
    }
  }

  (met, total_usage) = (tally.values().sum(), @usages.sum())
  var best = List<Proposal>()
  for other, together in tally {
    by_chance = F64(met) * F64(@usages[other]) / F64(total_usage - @usages[symbol])
    surprise =
      F64(together) * (F64(together) / by_chance).log2() - (F64(together) - by_chance) / F64(2).ln()
    is_habit = F64(together) > 2.0 * by_chance and surprise > 30.0
    (first, second) = (min(symbol, other), max(symbol, other))
    gain = @estimated_gain(first, second, together, total_usage)
    large_gain = min(0.001 * F64(@bits), 2.0 * F64(@covers.size))
    is_promising = if is_habit {
      gain > 0.0
    } else {
      gain > large_gain and F64(57 * together) >= large_gain
    }

    if is_promising
        and gain > F64(@margin())
        and together >= 2
        and together > (rejections.get((first, second)) else 0) {
      best.push(Proposal { first, second, together, gain })
    }
  }

  count = if @is_hurried and symbol >= @product_count { 1 } else { 4 }
  best.sorted_by(proposal => -proposal.gain).first_items(count).list()
}

fn Model.margin(self) -> Int {
  if @is_hurried { 44 } else { 0 }
}

fn Model.estimated_gain(self, first: Int, second: Int, together: Int, total: Int) -> F64 {
  var gain = weighted_log(total) - weighted_log(total - together) + weighted_log(together)
  for symbol in [first, second] {
    (usage, size) = (@usages[symbol], @members[symbol].size)
    gain -= weighted_log(usage) - weighted_log(usage - together)
    if usage == together and size > 1 { gain += F64(@table_bits(size)) }
  }

  gain - F64(@table_bits(@members[first].size + @members[second].size))
}

fn weighted_log(count: Int) -> F64 {
  if count == 0 { 0.0 } else { F64(count) * F64(count).log2() }
}
