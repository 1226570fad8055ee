// Weighs bundles: how much larger would the file be without each? Most baskets haven't changed
// since the last time, so what they would do without a bundle is remembered.
import ./basket_set { BasketSet }
import ./bounds { Bounds, Shift }
import ./bundles { Symbol, holds }
import ./draft { Draft }
import ./ledger { Change }
import ./moves { Moves }
import ./records { Basket }
import ./recount { Scratch }

// A bundle that's worth this many bits seldom stops paying its way.
pub const safe_worth = 256

pub type Verdict = worthless | doubtful | safe

// What would happen without a bundle, as of some sweep. `changes` adds up the moves.
data Weighing {
  sweep: Int = -1,
  usage: Int = 0,
  moves: Moves = Moves {},
  changes: List<Change> = [],
  verdict: Verdict = :doubtful,
}

pub type Scales {
  weighings: List<Weighing> = [],  // For each bundle.
  sweep: Int = 0,
  touched: BasketSet,  // Since the last time that every bundle was weighed.
}

pub fn Scales.new(draft: Draft) -> Scales {
  Scales { touched: BasketSet.new(draft.records.limit()) }
}

// How many bundles a thread weighs at a time.
const share_size = 64

// Weighs some of the bundles in use, which are in order.
pub fn Scales.weigh(edit self, edit draft: Draft, symbols: [Symbol]) -> List<Verdict> {
  recent = draft.take_touched()
  @touched.add_all(recent)
  @sweep += 1

  (sweep, touched, first_bundle) = (@sweep, @touched, draft.bundles.product_count)
  bounds = draft.ledger.bounds()
  @weighings.grow_to(draft.bundles.symbol_count() - first_bundle, Weighing {})
  @weighings.parallel_chunks(share_size, (first, edit weighings) => {
    var scratch: Scratch? = none, shifts = List<Shift>()
    from = symbols.partition_point(symbol => symbol < first_bundle + first)
    own = symbols[
      from..symbols.partition_point(symbol => symbol < first_bundle + first + weighings.size)
    ]

    // There's little to do for most bundles but wait for memory, so it's all asked for first.
    for symbol in own {
      weighings[symbol - first_bundle - first].changes.prefetch(0)
      weighings[symbol - first_bundle - first].changes.prefetch(4)
      draft.prefetch_users(symbol)
    }

    for symbol in own {
      for change in weighings[symbol - first_bundle - first].changes {
        draft.ledger.prefetch(change.symbol)
      }
    }

    for symbol in own {
      edit weighing = weighings[symbol - first_bundle - first]
      weighing.update(
        draft,
        symbol,
        if weighing.sweep == sweep - 1 { recent } else { touched },
        edit scratch,
      )
      weighing.sweep = sweep
      weighing.verdict = verdict_on(weighing, draft, bounds, edit shifts)
    }
  })

  if symbols.size == draft.chosen().size { @touched.clear() }
  symbols.map(symbol => @weighings[symbol - first_bundle].verdict)
}

// Returns the exact worth of a bundle that has been weighed since the draft last changed.
pub fn Scales.worth(self, draft: Draft, bundle: Symbol) -> Int {
  -draft.ledger.saving(@weighings[bundle - draft.bundles.product_count].changes, draft.bundles)
}

// Recounts the users that have been touched, or that would have turned to a bundle that's gone.
fn Weighing.update(
  edit self,
  draft: Draft,
  bundle: Symbol,
  touched: BasketSet,
  edit scratch: Scratch?,
) {
  usage = draft.ledger.usage(bundle)
  has_orphans = @changes.any(change => is_gone(change.symbol, draft))
  if usage == @usage and not has_orphans and not draft.may_have_user_in(bundle, touched) { return }

  var orphans = List<Basket>()
  if has_orphans {
    orphans =
      @moves.gains.filter(move => is_gone(move.bundle, draft)).map(move => move.basket).sorted()
  }

  var stale = draft.users_of(bundle)
  if @usage > 0 {
    stale.retain(basket => touched.has(basket) or holds(orphans, basket))
  }

  @moves.retain(move => not touched.has(move.basket) and not holds(orphans, move.basket))
  for moves in draft.moves_without(bundle, stale, edit scratch) { @moves.extend(moves) }
  @moves.gains.shrink_to_fit()

  var changes = Map.of_pairs([(bundle, -usage)])
  @moves.add_to(edit changes)
  @changes = draft.with_products(changes)
  @usage = usage
}

inline fn is_gone(symbol: Symbol, draft: Draft) -> Bool {
  symbol >= draft.bundles.product_count and draft.ledger.usage(symbol) == 0
}

// The bounds usually settle it, without the exact worth.
fn verdict_on(
  weighing: Weighing,
  draft: Draft,
  bounds: Bounds?,
  edit shifts: List<Shift>,
) -> Verdict {
  if bounds is some(quick) {
    shifts.clear()
    for change in weighing.changes {
      shifts.push(Shift { usage: draft.ledger.usage(change.symbol), change: change.by })
    }

    table_bits = draft.ledger.table_bits_added(weighing.changes, draft.bundles)
    least = (F64(table_bits) + quick.least(shifts)).ceil()
    if least >= F64(safe_worth) { return :safe }
    most = table_bits + quick.most(shifts, weighing.usage)
    if most <= 0 { return :worthless }
    if least > 0.0 and most < safe_worth { return :doubtful }
  }

  worth = -draft.ledger.saving(weighing.changes, draft.bundles)
  if worth <= 0 { :worthless } else if worth < safe_worth { :doubtful } else { :safe }
}
