// Keeps a symbol's few best partners, and breaks the ties among them.
import ./bundles { Symbol }
import ./draft { Draft }
import ./proposals { Prospect }
import ./records { Basket }

// `gains` has the highest few so far, lowest first. `offered` has all that were among them.
pub type Leaders { gains: List<F64>, offered: List<Prospect> = [] }

pub fn Leaders.new(count: Size, least_gain: F64) -> Leaders {
  Leaders { gains: List.filled(count, least_gain) }
}

// A partner that ties with the last of them is still in the running.
pub inline fn Leaders.rule_out(self, gain: F64) -> Bool { gain < @gains[0] }

pub inline fn Leaders.add(edit self, prospect: Prospect) {
  @offered.push(prospect)
  @gains[0] = prospect.gain
  @gains.sort_by(gain => gain)
}

// Returns the best few, with the very best first.
pub fn Leaders.finish(take self, symbol: Symbol, draft: Draft) -> List<Prospect> {
  count = @gains.size
  var best = take @offered
  best.sort_by(prospect => -prospect.gain)
  if best.size > count { keep_first_few(symbol, count, draft, edit best) }
  best
}

// A record of more words than this is likely to have a tied partner, and slow to search for one.
const most_words_to_sift = 256

// If all of a basket's products tied and chose its first few, a round would merge few of them. In a
// basket of more than this many, that would take seconds, so each looks on from its own place.
const most_products_from_start = 128

// Cuts a sorted list of prospects to `count`. Of partners that tie for the last place, it keeps
// those that the symbol meets first.
fn keep_first_few(symbol: Symbol, count: Size, draft: Draft, edit best: List<Prospect>) {
  gain = best[count].gain
  var tied = Map<Symbol, Prospect>()
  for prospect in best {
    (low, high) = prospect.pair
    if prospect.gain == gain {
      tied[if low == symbol { high } else { low }] = prospect
    }
  }

  best.retain(prospect => prospect.gain > gain)
  if best.size == count { return }
  records = draft.records
  var meetings = List<Basket>(), stage = List<u16>()
  records.visit_each(draft.likely_users(symbol), edit stage, (basket, record) => {
    if not record.is_oversized()
        and record.has(symbol, records.narrow_count)
        and (record.size() > most_words_to_sift or record.has_any(other => tied.has(other))) {
      meetings.push(basket)
    }
  })

  for basket in meetings.sorted_by(basket => records.place_of(basket)) {
    slots = draft.slots(basket)
    own = slots.find_where(slot => slot.symbol == symbol) else panic("the basket uses it")
    start = if slots.size > most_products_from_start { own } else { 0 }
    for i in 0..slots.size {
      best.push(tied.swap_remove(slots[(start + i) % slots.size].symbol) else continue)
      if best.size == count { return }
    }
  }
}
