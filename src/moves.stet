// The other bundles that baskets would start or stop using, if one were added or removed.
import ./bundles { Symbol }
import ./records { Basket }

pub data Move { basket: Basket, bundle: Symbol }

pub data Moves { gains: List<Move> = [], losses: List<Move> = [] }

pub fn Moves.count(self) -> Size { @gains.size + @losses.size }

pub inline fn Moves.each(self, visit: fn(Move)) {
  for move in @gains { visit(move) }
  for move in @losses { visit(move) }
}

pub inline fn Moves.retain(edit self, is_kept: fn(Move) -> Bool) {
  @gains.retain(move => is_kept(move))
  @losses.retain(move => is_kept(move))
}

pub fn Moves.extend(edit self, more: Moves) {
  @gains.extend(more.gains)
  @losses.extend(more.losses)
}

// Adds how much they change each bundle's usage.
pub fn Moves.add_to(self, edit changes: Map<Symbol, Int>) {
  for move in @gains { changes.get_or_insert(move.bundle, 0) += 1 }
  for move in @losses { changes.get_or_insert(move.bundle, 0) -= 1 }
}

// It's quicker to search a list than to make a set, if it's no longer than this.
pub const most_to_search = 128

// Adds the moves of a basket that has released some bundles and chosen others. One that was
// released and then chosen again hasn't moved. Few are released, unless the change runs along a
// chain of bundles that overlap.
pub inline fn Moves.note(edit self, basket: Basket, chosen: [Symbol], edit released: List<Symbol>) {
  if released.size > most_to_search {
    (gained, lost) = (Set.of(chosen), Set.of(released))
    for bundle in gained.difference(lost) { @gains.push(Move { basket, bundle }) }
    for bundle in lost.difference(gained) { @losses.push(Move { basket, bundle }) }
    return
  }

  for bundle in chosen {
    if released.find(bundle) is some(at) {
      released.swap_remove(at)
    } else {
      @gains.push(Move { basket, bundle })
    }
  }

  for bundle in released { @losses.push(Move { basket, bundle }) }
}
