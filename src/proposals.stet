// The two kinds of bundle that are proposed. merging.stet has how each is treated.
import ./batch { Product }
import ./bundles { Symbol }

// The lower symbol comes first.
pub type Pair = (Symbol, Symbol)

// The products are in order.
type Listed = List<Product> where it.size > 2

// What a bundle would be made of.
pub type Parts =
  | pair(Pair)    // Two symbols that often meet, which are products or bundles (pairs.stet).
  | list(Listed)  // Some products from a regular's list (regulars.stet).

// Two products are a pair like any other, even if they come from a list.
pub fn Parts.of(products: [Product]) -> Parts {
  if products is [first, second] { :pair((first, second)) } else { :list(products.list()) }
}

// `together` is about how many baskets have all of the parts.
pub data Proposal { parts: Parts, together: Int }

// A pair that looks worth merging. `together` is how many baskets use both symbols, and `gain` is
// about how many bits a merge saves.
pub data Prospect { pair: Pair, together: Int, gain: F64 }

pub fn Prospect.proposal(self) -> Proposal { Proposal { parts: :pair(@pair), together: @together } }
