import ./basket_text
import ./batch { Product }
import ./made_up
import ./plain
import ./records
import ./samples { Receipt, as_scanned }
import ./shops { Patterned }

fn real_bits(all: Baskets, chosen: [List<Product>]) -> Int {
  packed.description_bits(packed.pack(all, plain.fitted_table(all, chosen)))
    else panic("a fitted table has a code for every product")
}

test "the size with no bundles is that of a real file" (receipts: List<Receipt>) {
  all = basket_text.parse(as_scanned(receipts))
  expect unbundled_bits(all) == real_bits(all, [])
}

test "bundles change nothing in a file's size but its description" (
  receipts: List<Receipt>,
  count: u8,
) {
  all = basket_text.parse(as_scanned(receipts))
  chosen = samples.products_of(all).filter(members => members.size >= 2).first_items(count).list()
  (bundled, unbundled) = (plain.fitted_table(all, chosen), plain.fitted_table(all, []))
  added = 8 * (packed.pack(all, bundled).size - packed.pack(all, unbundled).size)
  expect (added - (real_bits(all, chosen) - real_bits(all, []))).abs() < 8
}

test "a count that's off by one bit is noticed, and so is a product that was left with no code" {
  all = basket_text.parse("a, b\n".repeat(100) + "c\n")
  Audited { file, learned } = learn_and_pack(all)
  expect is_as_counted(file, all, learned)
  miscounted = Learned { ..learned, saved_bits: learned.saved_bits + each(-1, 1) }
  expect not is_as_counted(file, all, miscounted)

  forgetful = Learned { ..learned, alone: [0, 0, 0] }
  expect packed.description_bits(packed.pack(all, forgetful.table(all.names))) is none
}

// Leaves out some of the bundles in turn, and packs a real file without it.
fn expect_real_worths(all: Baskets, least_bundles: Size, tried: Size) {
  bundles = learn_and_pack(all).learned.bundles
  expect bundles.size >= least_bundles

  chosen = bundles.map(bundle => bundle.members)
  size = real_bits(all, chosen)
  for i in 0..bundles.size by bundles.size.ceil_div(tried) {
    var others = copy chosen
    others.remove(i)
    expect bundles[i].worth == real_bits(all, in_use(all, others)) - size
  }
}

// A bundle that no basket uses is dropped from the table.
fn in_use(all: Baskets, chosen: [List<Product>]) -> List<List<Product>> {
  used = Set.of(plain.covers(all, chosen).flatten())
  List.filled_by(chosen.size, i => i).filter(i => used.has(all.names.size + i)).map(i => chosen[i])
}

test "a bundle's listed bits are how much larger the real file is without it" {
  set_time_limit(120s)
  expect_real_worths(made_up.generate(1500, 100, 3), least_bundles: 15, tried: 40)
}

const small_shop = Patterned { shelf_size: 24, pattern_count: 12, patterns_each: (2, 2) }

test "listed bits are right where some products' numbers don't fit in 16 bits" {
  set_time_limit(120s)
  shop = Patterned { ..small_shop, first_product: 0x1_0000 - 12 }
  expect_real_worths(shop.baskets(600, seed: 1), least_bundles: 10, tried: 4)
}

test "listed bits are right where each basket uses dozens of bundles" {
  set_time_limit(120s)
  shop = Patterned { shelf_size: 600, pattern_count: 300, patterns_each: (50, 50) }
  expect_real_worths(shop.baskets(300, seed: 1), least_bundles: 10, tried: 4)
}

// Those teach nothing, so the bundles come from the ordinary baskets.
test "listed bits are right where some of a bundle's baskets are oversized" {
  set_time_limit(120s)
  padding = List.filled_by(records.teaching_limit, i => ", z{i}").join("")
  var text = ""
  for i, line in samples.text_of(small_shop.baskets(600, seed: 1)).lines() {
    text.add(if i % 15 == 0 and not line.is_empty() { "{line}{padding}\n" } else { "{line}\n" })
  }

  all = basket_text.parse(text)
  oversized = samples.products_of(all).filter(products => products.size > records.teaching_limit)
  bundles = learn_and_pack(all).learned.bundles
  expect bundles.count(
    bundle => oversized.any(products => Set.of(products).has_all(Set.of(bundle.members)))
  ) >= 10
  expect_real_worths(all, least_bundles: 10, tried: 10)
}

test "listed bits are right where a bundle has too many users for one thread to weigh" {
  set_time_limit(120s)
  all = basket_text.parse("a, b, c\n".repeat(2100) + "a, b\nb, c\nd\n".repeat(300))
  expect_real_worths(all, least_bundles: 3, tried: 3)
}
