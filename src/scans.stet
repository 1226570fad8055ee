// Adds up a till's scans and voids, which may come in any order, into baskets.
import parallel
import ./baskets { Baskets, Numbering, Stored }
import ./batch { Batch, Product, Quantity }

// The quantity is negative for a voided item.
pub data Scan { basket: u32, product: Product, quantity: Int }

// A product's total in a basket is below 0, or too large for a Quantity.
pub data BadTotal { total: Scan }

// How many baskets a thread adds up at a time.
const batch_size = 2048

// Each batch has the scans of `batch_size` baskets, in the order that they came.
pub type Scans { batches: List<List<Scan>> = [], basket_count: Size = 0 }

pub fn Scans.new() -> Scans { Scans {} }

// Baskets are numbered from 0, in the order that they're added.
pub fn Scans.add_basket(edit self) {
  if @basket_count % batch_size == 0 { @batches.push([]) }
  @basket_count += 1
}

pub inline fn Scans.add(edit self, scan: Scan) {
  require scan.basket < @basket_count

  @batches[scan.basket / batch_size].push(scan)
}

// A product that nobody bought is left out of the names. A failure is for the first bad basket.
pub fn Scans.finish(take self, names: [Text]) -> Baskets fails BadTotal {
  @batches.parallel_each((_, edit scans) => { scans = totals_of(replace(edit scans, [])) })

  var bought = List<Text>(), positions = List<Product?>.filled(names.size, none)
  for edit totals in @batches {
    for edit total in totals {
      if Quantity.of(total.quantity) is none { fail BadTotal { total } }
      edit position = positions[total.product]
      if position is none { bought.push(names[total.product]) }
      total.product = position else Product(bought.size - 1)
      position = total.product
    }
  }

  stored = parallel.filled_by(@batches.size, number => {
    first = number * batch_size
    Stored.of(batch_of(@batches[number], first, min(first + batch_size, @basket_count)))
  })

  Baskets.of(bought, stored, List.filled(@batches.size, Numbering { known: bought.size }))
}

// How many of a product some scans add up to, in one basket.
spec fn total_in(scans: [Scan], basket: Int, product: Int) -> Int {
  scans.sum(scan => if scan.basket == basket and scan.product == product {
    scan.quantity
  } else {
    0
  })
}

// Orders scans by basket, and then by product. It starts from the lowest Int, so that any two fit.
inline fn Scan.key(self) -> Int { (Int(@basket) - (1 << 31)) * (1 << 32) + @product }

// Returns one scan for each product whose total in a basket isn't 0, in order of basket.
fn totals_of(take scans: List<Scan>) -> List<Scan> {
  claim every total in result {
    total.quantity != 0 and total.quantity == total_in(old scans, total.basket, total.product)
  }

  // Nothing is lost, counted twice, or moved to another basket or product.
  claim every basket: u32 {
    every product: Product {
      total_in(result, basket, product) == total_in(old scans, basket, product)
    }
  }

  scans.sort_by_int(scan => scan.key())
  var totals = List<Scan>()
  totals.reserve(scans.size)
  for at, scan in scans {
    invariant keys_rise(totals)
    invariant if totals.size > 0 {
      at > 0 and totals[totals.size - 1].key() == scans[at - 1].key()
    }

    invariant every basket: u32 {
      every product: Product {
        total_in(totals, basket, product) == total_in(scans[..at], basket, product)
      }
    }

    if totals.last()?.key() == scan.key() {
      totals[totals.size - 1].quantity += scan.quantity
    } else {
      totals.push(scan)
    }
  }

  prove every i, total in totals {
    total.quantity == total_in(totals, total.basket, total.product)
  } by {
    stands_alone(totals, i)
  }

  totals.retain(total => total.quantity != 0)
  totals
}

spec fn keys_rise(scans: [Scan]) -> Bool {
  every j in 0..scans.size {
    every i in 0..j { scans[i].key() < scans[j].key() }
  }
}

proof fn stands_alone(totals: [Scan], at: Int) {
  require keys_rise(totals), 0 <= at < totals.size
  claim total_in(totals, totals[at].basket, totals[at].product) == totals[at].quantity
}

// Returns the baskets from `first` up to `end`, whose totals these are.
fn batch_of(totals: [Scan], first: Int, end: Int) -> Batch {
  var batch = Batch {}
  for basket in first..end {
    while totals.get(batch.products.size) is some(total) and total.basket == basket {
      batch.add_item(total.product, Quantity(total.quantity))
    }

    batch.end_basket()
  }

  batch
}
