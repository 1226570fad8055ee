// What the commands tell their user.
import unicode
import ./baskets { Baskets }
import ./csv_line
import ./learn { Learned }

pub fn packing(all: Baskets, file_size: Size, skipped_columns: [Text]) -> Text {
  "Packed {contents(all)} into {file_size.with_commas()} bytes.\n" + skipped(skipped_columns)
}

pub fn training(all: Baskets, file_size: Size, skipped_columns: [Text]) -> Text {
  "Learned a table of {file_size.with_commas()} bytes from {contents(all)}.\n"
    + skipped(skipped_columns)
}

fn contents(all: Baskets) -> Text {
  count = all.count().with_noun("basket", "baskets")
  items = all.item_count().with_noun("item", "items")
  "{count} with {items}"
}

fn skipped(columns: [Text]) -> Text {
  if columns.is_empty() { return "" }
  count = columns.size.with_noun("column", "columns")
  "Skipped {count}: {columns.map(name => listed(name)).join(", ")}.\n"
}

pub fn unseen(count: Size) -> Text {
  products = count.with_noun("product", "products")
  if count == 0 { "" } else { "Stored {products} that training never saw.\n" }
}

// Lists the `top` bundles that saved the most. Of two that tie, the older comes first.
pub fn savings(names: [Text], learned: Learned, top: Size) -> Text {
  if learned.bundles.is_empty() {
    return "No bundle was found that would make the file smaller.\n"
  }

  count = learned.bundles.size.with_noun("bundle", "bundles")
  total = "{count} saved {learned.saved_bits.with_commas()} bits.\n"
  if top == 0 { return total }

  var rows: List<List<Text>> = [["bits saved", "baskets", "bundle"]]
  for bundle in learned.bundles.sorted_by(bundle => -bundle.worth).first_items(top) {
    products = bundle.members.map(product => listed(names[product])).join(", ")
    rows.push([bundle.worth.with_commas(), bundle.usage.with_commas(), products])
  }

  "{total}\n{unicode.format_table(rows, [:right, :right, :left])}"
}

// Returns a name as it's shown among others, with commas between them.
fn listed(name: Str) -> Text {
  if name.is_empty() or name.has(',') { csv_line.quoted(name) } else { name }
}
