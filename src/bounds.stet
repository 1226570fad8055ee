// Quick bounds on how much a change of usages would add to the size of the data.
//
// The lower bound puts a price on the room that a code takes up, and lets each symbol choose its
// own length at that price. No real prefix code can do better. The upper bound keeps the present
// codes.
import ./huffman { Boundary, Run }

pub type Bounds {
  price: F64,  // Of all the room. A code of n bits takes 2^-n of it.
  // How far the present size is above its lower bound, and a little more for rounding.
  excess: F64,
  boundaries: List<Boundary>,
}

// There have to be at least two leaves.
pub fn Bounds.new(leaves: [Run]) -> Bounds {
  // The best price is the one at which the chosen lengths just fill the room.
  total = F64(leaves.sum(run => run.count * run.weight))
  var low = total, high = 2.0 * total
  for _ in 0..24 {
    middle = (low + high) / 2.0
    room = leaves.sum(run => F64(run.count) * room_for(chosen_length(run.weight, middle)))
    if room > 1.0 { low = middle } else { high = middle }
  }

  nodes = huffman.nodes_up_to(leaves)
  bits = F64(huffman.tree_bits(nodes))
  least = leaves.sum(run => F64(run.count) * cost_at(run.weight, high)) - high
  Bounds { price: high, excess: bits - least + 1e-10 * bits, boundaries: huffman.boundaries(nodes) }
}

// This is the whole part of log2(price / usage), which is the float's exponent.
inline fn chosen_length(usage: Int, price: F64) -> Int {
  max(Int((price / F64(usage)).bits() >> 52) - 1023, 0)
}

inline fn room_for(length: Int) -> F64 { F64.from_bits(u64(1023 - length) << 52) }

inline fn cost_at(usage: Int, price: F64) -> F64 {
  if usage == 0 { return 0.0 }
  length = chosen_length(usage, price)
  F64(usage * length) + price * room_for(length)
}

// A symbol's usage now, and how much it would rise.
pub data Shift { usage: Int, change: Int }

// Returns the least that the shifts could add.
pub fn Bounds.least(self, shifts: [Shift]) -> F64 {
  shifts.sum(shift => cost_at(shift.usage + shift.change, @price) - cost_at(shift.usage, @price))
    - @excess
}

// Returns the most that they could add. One symbol, whose usage is `vacated`, has to be falling
// to 0. Those that are rising from 0 can then share its code.
pub fn Bounds.most(self, shifts: [Shift], vacated: Int) -> Int {
  var total = 0, new_count = 0, new_usage = 0
  for shift in shifts {
    if shift.usage == 0 {
      new_count += 1
      new_usage += shift.change
    } else if shift.change > 0 {
      total += shift.change * @longest(shift.usage)
    } else {
      total += shift.change * @boundaries.partition_point(boundary => boundary.above > shift.usage)
    }
  }

  total + new_usage * (@longest(vacated) + u64(new_count).bit_width())
}

// Symbols that tie may have different lengths.
inline fn Bounds.longest(self, usage: Int) -> Int {
  @boundaries.partition_point(boundary => boundary.below >= usage)
}
