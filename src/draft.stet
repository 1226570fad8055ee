// A code table while it's being learned, with the cover of every training basket. A bundle is tried
// by recounting only the baskets that hold it, and kept only if the ledger accepts the result.
import parallel
import ./baskets { Basket, Baskets }
import ./batch { Product }
import ./bundles { Bundles, Rank, Slot, Symbol, position_of }
import ./holders { Holders }
import ./ledger { Changes, Ledger }

// `slots` is always what `bundles` would cover the baskets with, and `ledger` counts those slots.
// Every bundle that hasn't been withdrawn is used.
pub type Draft {
  pub readonly bundles: Bundles,
  pub readonly ledger: Ledger,
  pub readonly holders: Holders,
  starts: List<Int>,
  slots: List<Slot>,
}

// What would change if a bundle were added or removed. Each edit is a slot's position and new
// symbol.
data Trial { changes: Changes = Map(), edits: List<(Int, Symbol)> = [] }

// How many baskets a thread recounts at a time.
const batch_size = 512

pub fn Draft.new(training: Baskets) -> Draft {
  bundles = Bundles.new(training.names.size)
  slots = bundles.cover_all(training)
  var starts: List<Int> = [0]
  for number in 0..training.batch_count() {
    for size in training.sizes(number) { starts.push(starts[starts.size - 1] + size) }
  }

  Draft {
    ledger: Ledger.new(bundles.usages(slots)),
    holders: Holders.of(training),
    starts,
    bundles,
    slots,
  }
}

pub inline fn Draft.basket(self, basket: Int) -> [Slot] {
  @slots[@starts[basket]..@starts[basket + 1]]
}

// Returns the bundles that are in use, oldest first.
pub fn Draft.chosen(self) -> List<Symbol> {
  var symbols = List<Symbol>()
  for symbol in @bundles.product_count..@bundles.symbol_count() {
    if @ledger.usage(symbol) > 0 { symbols.push(Symbol(symbol)) }
  }

  symbols
}

// Adds the bundle of two symbols' products, which can't overlap, if that makes the file smaller.
pub fn Draft.try_merge(edit self, first: Symbol, second: Symbol) -> Symbol? {
  claim if result is none {
    identical(@ledger, old @ledger)
  } else {
    @ledger.bits < old @ledger.bits
  }

  members = (@bundles.members(first).list() + @bundles.members(second)).sorted()
  merged = @bundles.add(members)
  trial = @run_trial(members, batch => @merge_in(batch, first, second, merged))
  if not @ledger.accept(trial.changes, @bundles, 1) {
    @bundles.withdraw(merged)
    return none
  }

  @apply(trial)
  merged
}

// Removes a bundle, unless that would make the file larger.
pub fn Draft.try_prune(edit self, bundle: Symbol) -> Bool {
  claim if result { @ledger.bits <= old @ledger.bits } else { identical(@ledger, old @ledger) }

  trial = @trial_without(bundle)
  if not @ledger.accept(trial.changes, @bundles, 0) { return false }
  @apply(trial)
  true
}

// Returns how many bits larger the file would be without this bundle.
pub fn Draft.worth(self, bundle: Symbol) -> Int {
  -@ledger.saving(@trial_without(bundle).changes, @bundles)
}

// Calls `visit` with each of these baskets. They're far apart, so each is fetched ahead of its
// turn.
pub inline fn Draft.visit_each(self, batch: [Basket], visit: fn(Basket)) {
  for i, basket in batch {
    if batch.get(i + 16) is some(later) { @starts.prefetch(later) }
    if batch.get(i + 8) is some(later) {
      @slots.prefetch(@starts[later])
      @slots.prefetch(@starts[later] + 8)
    }

    visit(basket)
  }
}

// Recounts the baskets that hold all of `members`, on all cores.
fn Draft.run_trial(self, members: [Product], recount: pure fn([Basket]) -> Trial) -> Trial {
  found = @holders.of_all(members)
  parts = parallel.filled_by(found.size.ceil_div(batch_size), i => {
    recount(found.chunk_up_to(i, batch_size))
  })

  var whole = Trial {}
  for part in parts {
    for symbol, change in part.changes { whole.changes.get_or_insert(symbol, 0) += change }
    whole.edits.extend(part.edits)
  }

  whole
}

fn Draft.merge_in(self, batch: [Basket], first: Symbol, second: Symbol, merged: Symbol) -> Trial {
  members = @bundles.members(merged)
  var trial = Trial {}, scratch = Scratch {}, swaps = 0
  @visit_each(batch, basket => {
    slots = @basket(basket)
    var is_blocked = false, uses_both = true
    for product in members {
      symbol = slots[position_of(slots, product)].symbol
      is_blocked |= @bundles.size_of(symbol) >= members.size
      uses_both &= symbol == first or symbol == second
    }

    // The new bundle comes after all that are as large, so one of those keeps it out. And if it
    // takes the place of just its two halves, nothing is freed for other bundles to use.
    if is_blocked { return }
    if uses_both {
      swaps += 1
      for product in members {
        trial.edits.push((@starts[basket] + position_of(slots, product), merged))
      }
    } else {
      @cover_again(basket, none, edit trial, edit scratch)
    }
  })

  for (symbol, change) in [(first, -swaps), (second, -swaps), (merged, swaps)] {
    trial.changes.get_or_insert(symbol, 0) += change
  }

  trial
}

fn Draft.trial_without(self, bundle: Symbol) -> Trial {
  members = @bundles.members(bundle)
  @run_trial(members, batch => {
    var trial = Trial {}, scratch = Scratch {}
    @visit_each(batch, basket => {
      slots = @basket(basket)
      if slots[position_of(slots, members[0])].symbol == bundle {
        @cover_again(basket, bundle, edit trial, edit scratch)
      }
    })

    trial
  })
}

data Scratch { slots: List<Slot> = [], matches: List<Rank> = [] }

// Covers a basket from the start, and adds the differences to `trial`.
fn Draft.cover_again(
  self,
  basket: Basket,
  without: Symbol?,
  edit trial: Trial,
  edit scratch: Scratch,
) {
  scratch.slots.clear()
  scratch.slots.extend(@basket(basket))
  @bundles.cover(edit scratch.slots, edit scratch.matches, without)
  for i, before in @basket(basket) {
    after = scratch.slots[i]
    if after.symbol == before.symbol { continue }
    trial.edits.push((@starts[basket] + i, after.symbol))
    if @bundles.is_first(before) { trial.changes.get_or_insert(before.symbol, 0) -= 1 }
    if @bundles.is_first(after) { trial.changes.get_or_insert(after.symbol, 0) += 1 }
  }
}

// Follows the ledger, which has accepted the trial. Withdrawing an unused bundle changes no cover.
fn Draft.apply(edit self, trial: Trial) {
  for (at, symbol) in trial.edits { @slots[at].symbol = symbol }
  for symbol, _ in trial.changes {
    if symbol >= @bundles.product_count and @ledger.usage(symbol) == 0 { @bundles.withdraw(symbol) }
  }
}
