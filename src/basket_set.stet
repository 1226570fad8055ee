// A set of baskets, with a bit for each.
import ./records { Basket }

pub type BasketSet { words: List<u64> }

pub fn BasketSet.new(limit: Size) -> BasketSet {
  BasketSet { words: List.filled(limit.ceil_div(64), u64(0)) }
}

pub inline fn BasketSet.has(self, basket: Basket) -> Bool {
  (@words[basket / 64] >> (basket % 64)) & 1 != 0
}

pub inline fn BasketSet.add(edit self, basket: Basket) {
  @words[basket / 64] |= u64(1) << (basket % 64)
}

pub fn BasketSet.add_all(edit self, other: BasketSet) {
  for i, word in other.words { @words[i] |= word }
}

pub fn BasketSet.clear(edit self) { @words.fill(0) }
