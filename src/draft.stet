// A code table while it's being learned, with the cover of every training basket. A bundle is tried
// by recounting only the baskets that hold it, and kept only if the ledger accepts the result.
import parallel
import ./basket_set { BasketSet }
import ./baskets { Baskets }
import ./batch { Product }
import ./bundles { Bundles, Symbol }
import ./holders { Holders }
import ./index { Index }
import ./ledger { Change, Ledger }
import ./moves { Moves }
import ./proposals { Parts }
import ./records { Basket, Journal, Records, Rewrite, Slot, set_slots }
import ./recount { Merge, Outcome, Recounter, Scratch }
import ./ripple { Memberships }
import ./users { Users }
import ./work { Load, Tried }

// `records` always has what the bundles in `index` would cover the baskets with, and `ledger` and
// `users` count those. Every bundle in `index` is used.
pub type Draft {
  pub readonly bundles: Bundles,
  pub readonly ledger: Ledger,
  pub readonly holders: Frozen<Holders>,
  pub readonly records: Records,
  index: Index,
  memberships: Memberships = Memberships.new(),  // Only oversized baskets need these.
  users: List<Users> = [],                       // For each bundle.
  // The baskets whose covers have changed, or that may hold a new bundle, once anyone has asked.
  touched: BasketSet? = none,
  scratch: Scratch,
  basket_size: Int,
}

// A merge, and the baskets that may hold its products. Those in `early` can be recounted before its
// turn, which gives `outcomes`, and those in `rest` can't.
pub type Trial {
  merge: Merge,
  early: List<Basket> = [],
  outcomes: List<Outcome> = [],
  rest: List<Basket>,
}

pub fn Trial.new(take merge: Merge, holders: Holders) -> Trial {
  Trial { rest: holders.candidates(merge.members), merge }
}

pub fn Trial.holder_count(self) -> Size { @early.size + @rest.size }

// Takes for an early recount the baskets that no earlier trial has claimed.
pub fn Trial.claim_baskets(edit self, edit claimed: BasketSet) {
  @early = @rest.take()
  var kept = 0
  for i in 0..@early.size {
    basket = @early[i]
    if claimed.has(basket) {
      @rest.push(basket)
    } else {
      claimed.add(basket)
      @early[kept] = basket
      kept += 1
    }
  }

  @early.truncate(kept)
}

// Forgets the early recount.
pub fn Trial.start_over(edit self) {
  @outcomes.clear()
  @rest.append(@early.take())
  @rest.sort()
}

// How many baskets a thread recounts at a time.
const batch_size = 128

pub fn Draft.new(training: Baskets) -> Draft {
  records = Records.new(training)
  holders = Holders.of(records, training.product_counts())
  Draft {
    bundles: Bundles.new(training.names.size),
    ledger: Ledger.new(holders.counts),
    index: Index.new(holders.counts),
    scratch: Scratch.new(training.names.size),
    holders: Frozen.of(holders),
    records,
    basket_size: typical_size(training),
  }
}

// Returns the size of the basket that an item is in, on average. An oversized basket is never
// recounted whole, so it counts as the largest that is.
fn typical_size(training: Baskets) -> Int {
  totals = parallel.filled_by(training.batch_count(), number => {
    training.sizes(number).sum(size => Int(size) * min(Int(size), records.teaching_limit))
  })

  totals.sum() / max(training.item_count(), 1)
}

pub fn Draft.load(self) -> Load {
  chosen = @chosen()
  Load {
    basket_size: @basket_size,
    crowding: @index.crowding() / max(@records.count(), 1),
    bundle_count: chosen.size,
    bundle_uses: chosen.sum(bundle => @ledger.usage(bundle)),
  }
}

// The trial has to be finished. What it did doesn't depend on how much was recounted early.
pub fn Draft.tried(self, trial: Trial) -> Tried {
  members = trial.merge.members
  rarest = members.map(product => @holders.counts[product]).min() else panic("it has products")
  Tried {
    words: members.size * min(rarest, @records.limit() / 64),
    holders: trial.holder_count(),
    changes: trial.outcomes.sum(outcome => outcome.count()),
    moves: trial.outcomes.sum(outcome => outcome.moves.count()),
    weights: @ledger.window_size(),
  }
}

pub fn Draft.recounter(self) -> Recounter {
  Recounter.new(@records, @bundles, @index, @memberships)
}

// Returns the bundles that are in use, oldest first.
pub fn Draft.chosen(self) -> List<Symbol> {
  var symbols = List<Symbol>()
  for symbol in @bundles.product_count..@bundles.symbol_count() {
    if @ledger.usage(symbol) > 0 { symbols.push(Symbol(symbol)) }
  }

  symbols
}

// Returns the baskets that use a bundle, in order.
pub fn Draft.users_of(self, bundle: Symbol) -> List<Basket> {
  @users[bundle - @bundles.product_count].list()
}

pub inline fn Draft.prefetch_users(self, bundle: Symbol) {
  @users[bundle - @bundles.product_count].prefetch()
}

pub fn Draft.may_have_user_in(self, bundle: Symbol, baskets: BasketSet) -> Bool {
  @users[bundle - @bundles.product_count].may_have(basket => baskets.has(basket))
}

// Returns the baskets that have been touched since the last call. The first call returns none of
// them.
pub fn Draft.take_touched(edit self) -> BasketSet {
  replace(edit @touched, BasketSet.new(@records.limit())) else BasketSet.new(@records.limit())
}

fn Draft.touch(edit self, baskets: [Basket]) {
  edit touched = @touched else return
  for basket in baskets { touched.add(basket) }
}

pub fn Draft.start_journal(edit self) { @records.start_journal() }

pub fn Draft.take_journal(edit self) -> Journal? { @records.take_journal() }

// Returns a bundle's users, or the baskets that hold a product, which include its users.
pub fn Draft.likely_users(self, symbol: Symbol) -> List<Basket> {
  if symbol < @bundles.product_count { @holders.of_all([symbol]) } else { @users_of(symbol) }
}

pub fn Draft.likely_user_count(self, symbol: Symbol) -> Int {
  if symbol < @bundles.product_count { @holders.counts[symbol] } else { @ledger.usage(symbol) }
}

// Returns a basket's products in order, each with the symbol that covers it.
pub fn Draft.slots(self, basket: Basket) -> List<Slot> {
  record = @records.record(basket)
  if record.is_oversized() { return @records.slots(record).list() }

  wide = List.filled_by(record.wide_count, i => record.wide(i))
  products = record.narrow().map(word => u32(word))
    + wide.flat_map(symbol => @bundles.members(symbol).list())
  var slots = products.sorted().map(product => Slot { product, symbol: product })
  for symbol in wide { set_slots(edit slots, @bundles.members(symbol), symbol) }
  slots
}

// Makes `users_of` quicker, after many changes.
pub fn Draft.settle(edit self) {
  @users.parallel_chunks(1024, (_, edit some_users) => {
    for edit users in some_users { users.settle() }
  })
}

// A pair's symbols can't overlap.
pub fn Draft.merge_of(self, parts: Parts) -> Merge {
  match parts {
    :pair((first, second)) => Merge {
      members: (@bundles.members(first).list() + @bundles.members(second)).sorted(),
      halves: [first, second],
    }
    :list(products) => Merge { members: products, halves: none }
  }
}

pub fn Draft.trial(self, parts: Parts) -> Trial { Trial.new(@merge_of(parts), @holders) }

// A part of one trial's early baskets.
data Task { trial: Int, start: Int, end: Int }

// Recounts the trials' early baskets. Only these trials may change the draft until they're
// finished.
pub fn Draft.recount_early(self, edit trials: [Trial?]) {
  size = 2 * batch_size_for(@bundles.product_count)
  var shares = List<List<Task>>(), room = 0
  for trial, started in trials {
    count = started?.early.size else 0
    for start in 0..count by size {
      if room <= 0 {
        shares.push([])
        room = size
      }

      end = min(start + size, count)
      shares[shares.size - 1].push(Task { trial, start, end })
      room -= end - start
    }
  }

  recounter = @recounter()
  results = parallel.map(shares, tasks => {
    var scratch = Scratch.new(@bundles.product_count)
    tasks.map(task => {
      trial = trials[task.trial] else panic("a task's trial has started")
      (task.trial, recounter.merge(trial.merge, trial.early[task.start..task.end], edit scratch))
    })
  })

  for outcomes in take results {
    for (number, outcome) in take outcomes {
      edit trial = trials[number] else panic("a task's trial has started")
      trial.outcomes.push(outcome)
    }
  }
}

// An early recount may have counted on a bundle that has been withdrawn since.
fn Draft.uses_withdrawn(self, outcome: Outcome) -> Bool {
  outcome.changes.any((bundle, _) => @ledger.usage(bundle) == 0)
}

// Finishes a trial, and adds its bundle if that makes the file smaller, by more than `margin` bits.
pub fn Draft.try_merge(edit self, edit trial: Trial, margin: Size = 0) -> Symbol? {
  claim if result is none {
    identical(@ledger, old @ledger)
  } else {
    @ledger.bits < old @ledger.bits - margin
  }

  if trial.outcomes.any(outcome => @uses_withdrawn(outcome)) { trial.start_over() }

  merge = trial.merge
  trial.outcomes.append(@recount(trial.rest, (recounter, batch, edit scratch) => {
    recounter.merge(merge, batch, edit scratch)
  }))

  outcomes = trial.outcomes[..]
  for outcome in outcomes.first_items(1) { @records.fetch_first(outcome.rewrite.baskets) }

  merged = @bundles.add(merge.members)
  changes = @changes(outcomes, merged, 1)
  if not @ledger.accept(changes, @bundles, margin + 1) {
    @bundles.remove_last()
    return none
  }

  @index.add(merged, merge.members)
  if @records.has_oversized() { @memberships.add(merged, merge.members) }
  @users.push(Users.new())
  @touch(trial.early)
  @touch(trial.rest)
  @apply(outcomes, merged, merge, changes)
  merged
}

// Removes a bundle, unless that would make the file larger.
pub fn Draft.try_prune(edit self, bundle: Symbol) -> Bool {
  claim if result { @ledger.bits <= old @ledger.bits } else { identical(@ledger, old @ledger) }

  (users, product_count) = (@users_of(bundle), @bundles.product_count)
  outcomes = @recount(users, (recounter, batch, edit scratch) => {
    var outcome = recounter.prune(bundle, batch, edit scratch)
    outcome.add_up(product_count)
    outcome
  })

  @finish_prune(bundle, users, outcomes)
}

// A prune that has been recounted before its turn.
pub type Removal { bundle: Symbol, users: List<Basket>, outcome: Outcome }

// Returns none if the bundle has enough users to keep all the cores busy by itself.
pub fn Draft.removal(self, bundle: Symbol, edit scratch: Scratch) -> Removal? {
  if @ledger.usage(bundle) > batch_size_for(@bundles.product_count) { return none }
  users = @users_of(bundle)
  var outcome = @recounter().prune(bundle, users, edit scratch)
  outcome.add_up(@bundles.product_count)
  Removal { bundle, users, outcome }
}

// Like `try_prune`. `changed` has to have the baskets whose covers have changed since the recount.
pub fn Draft.try_removal(edit self, take removal: Removal, changed: BasketSet) -> Bool {
  claim if result { @ledger.bits <= old @ledger.bits } else { identical(@ledger, old @ledger) }

  Removal { bundle, users, outcome } = take removal
  if @ledger.usage(bundle) != users.size
      or users.any(basket => changed.has(basket))
      or @uses_withdrawn(outcome) {
    return @try_prune(bundle)
  }

  @finish_prune(bundle, users, [outcome])
}

fn Draft.finish_prune(edit self, bundle: Symbol, users: [Basket], outcomes: [Outcome]) -> Bool {
  claim if result { @ledger.bits <= old @ledger.bits } else { identical(@ledger, old @ledger) }

  changes = @changes(outcomes, bundle, -1)
  if not @ledger.accept(changes, @bundles, 0) { return false }
  @touch(users)
  @apply(outcomes, bundle, none, changes)
  true
}

// Returns the other bundles that some of a bundle's users would start or stop using without it.
// `scratch` is made when it's first needed.
pub fn Draft.moves_without(
  self,
  bundle: Symbol,
  users: [Basket],
  edit scratch: Scratch?,
) -> List<Moves> {
  size = 16 * batch_size_for(@bundles.product_count)
  if users.size > size {
    return parallel.map(users.chunks(size).list(), batch => {
      var own = Scratch.new(@bundles.product_count)
      @recounter().prune(bundle, batch, edit own).moves
    })
  }

  if scratch is none { scratch = Scratch.new(@bundles.product_count) }
  edit made = scratch else panic("it was just made")
  [@recounter().prune(bundle, users, edit made).moves]
}

// A thread has to clear a byte for each product before it starts.
fn batch_size_for(product_count: Size) -> Size { max(batch_size, product_count / 512) }

// Recounts some baskets, on all cores if there are enough.
inline fn Draft.recount(
  edit self,
  baskets: [Basket],
  count: pure fn(Recounter, [Basket], edit Scratch) -> Outcome,
) -> List<Outcome> {
  if baskets.is_empty() { return [] }
  recounter = Recounter.new(@records, @bundles, @index, @memberships)
  size = batch_size_for(@bundles.product_count)
  if baskets.size <= size { return [count(recounter, baskets, edit @scratch)] }
  product_count = @bundles.product_count
  parallel.filled_by(baskets.size.ceil_div(size), i => {
    var scratch = Scratch.new(product_count)
    count(recounter, baskets.chunk_up_to(i, size), edit scratch)
  })
}

// Adds up the outcomes for a bundle that's gained, or if `sign` is -1, lost.
fn Draft.changes(self, outcomes: [Outcome], bundle: Symbol, sign: Int) -> List<Change> {
  var changes = Map<Symbol, Int>()
  for outcome in outcomes {
    changes.get_or_insert(bundle, 0) += sign * outcome.count()
    for symbol, change in outcome.changes { changes.get_or_insert(symbol, 0) += change }
  }

  @with_products(changes)
}

// Completes the changes of some bundles. A product is used by itself as much less as the bundles
// that have it are used more.
pub fn Draft.with_products(self, take changes: Map<Symbol, Int>) -> List<Change> {
  for i in 0..changes.size {
    change = changes.value_at(i)
    if change == 0 { continue }
    for product in @bundles.members(changes.key_at(i)) {
      changes.get_or_insert(product, 0) -= change
    }
  }

  changes.map((symbol, by) => Change { symbol, by })
}

// Follows the ledger, which has accepted the changes. `merge` is none for a prune. Withdrawing an
// unused bundle changes no cover.
fn Draft.apply(
  edit self,
  outcomes: [Outcome],
  bundle: Symbol,
  merge: read Merge?,
  changes: [Change],
) {
  var rewrites = List<read Rewrite>()
  for outcome in outcomes {
    if not outcome.rewrite.baskets.is_empty() { rewrites.push(outcome.rewrite) }
  }

  @records.replace(rewrites, merge.map(_ => bundle))
  first_bundle = @bundles.product_count
  for outcome in outcomes {
    for (basket, used) in outcome.slot_edits {
      symbol = if used == recount.newcomer { bundle } else { used }
      @records.set_slots(basket, @bundles.members(symbol), symbol)
    }

    @users[bundle - first_bundle].toggle_all(outcome.rewrite.baskets)
    @users[bundle - first_bundle].toggle_all(outcome.oversized)
    outcome.moves.each(move => @users[move.bundle - first_bundle].toggle(move.basket))
    for i, half in merge?.halves else continue {
      if half >= first_bundle { @users[half - first_bundle].toggle_all(outcome.losers[i]) }
    }
  }

  for Change { symbol, by } in changes {
    if symbol >= first_bundle and by < 0 and @ledger.usage(symbol) == 0 {
      @index.withdraw(symbol, @bundles.members(symbol))
      @users[symbol - first_bundle] = Users.new()
    }
  }
}
