// Says which pairs are worth trying, from how often they meet.
import ./draft { Draft }
import ./fields
import ./tally { Sieve }

// Any two products that meet often enough save a little as a bundle, even if they meet by chance,
// since one code says nothing about their order. Such pairs are many and slow to try. So a pair has
// to meet clearly more often than chance would have it, or else promise a large share of the file.
pub const least_lift = 2.0
const least_surprise = 30.0
const large_gain_share = 0.001

// Where baskets have many products, even a pair that's in all of them is a small share. So this
// many bits a basket are a large gain too.
const large_gain_per_basket = 2.0

// A draft's figures, as a round begins. `usages` is padded for a Sieve.
pub type Screen { pub readonly total_usage: Int, pub readonly usages: List<F32>, large_gain: F64 }

pub fn Screen.of(draft: Draft, total_usage: Int) -> Screen {
  size = draft.bundles.symbol_count().round_up(32)
  Screen {
    total_usage,
    usages: List.filled_by(size, symbol => F32(draft.ledger.usage(symbol))),
    large_gain: min(
      large_gain_share * F64(draft.ledger.bits),
      large_gain_per_basket * F64(draft.records.count()),
    ),
  }
}

// Returns what a pair has to promise, or none if it surely can't. It was `seen` in some baskets
// where it would meet `by_chance` times, and is `together` in that many of them all.
pub inline fn Screen.least_gain(self, seen: Int, by_chance: F64, together: Int) -> F64? {
  if is_beyond_chance(F64(seen), by_chance) { return 0.0 }

  // A merge saves about one code in each basket at most, so most pairs need no estimate.
  if F64(together * fields.max_width) < @large_gain { none } else { @large_gain }
}

// The surprise is how many bits it would waste to expect `by_chance` meetings, and see `together`.
fn is_beyond_chance(together: F64, by_chance: F64) -> Bool {
  together > least_lift * by_chance
    and together * (together / by_chance).log2() - (together - by_chance) / F64(2).ln()
      > least_surprise
}

// The sieve's figures are rough, so they're loosened by this much.
const slack = 0.99

// Returns a sieve that passes every partner that `least_gain` could let through. A surprise is at
// most the square of the excess, over twice what's expected. It's also at most `together` times the
// log of the lift, which is greatest for a partner that's never used without this symbol.
pub fn Screen.sieve(self, usage: Int, met: Int, scale: Int) -> Sieve {
  rate = slack * F64(met) / F64(max(@total_usage - usage, 1))
  plenty = slack * @large_gain / F64(scale * fields.max_width)
  least = min(plenty, least_surprise / max(-rate.log2(), 1.0))
  Sieve {
    least: max(least.ceil().to_int() else panic("it's at most least_surprise"), 2),
    plenty: F32(plenty),
    rate: F32(rate),
    spread: F32(2.0 * F64(2).ln() * least_surprise),
    usages: @usages,
  }
}
