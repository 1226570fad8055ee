// Writes the baskets of a packed file, a batch on each thread. packed.stet describes the format.
import parallel
import cursor/bits { Writer }
import ./baskets { Baskets }
import ./batch { Batch, Product, rises }
import ./bit_string { BitString }
import ./code_table { CodeTable }
import ./cover { Covered }
import ./index { Index, are_sound }
import ./number_list
import ./till_numbers

// A product that has no code, and the number of its basket.
data Stray { basket: Int, product: Product }

// A batch's codes, and how many of each basket's products they stand for.
data Coded { codes: BitString, sizes: List<u32>, strays: List<Stray> }

pub fn write_baskets(edit out: Writer, all: Baskets, table: CodeTable) {
  proved require every name in all.names { table.names.has(name) }

  positions = baskets.positions_in(table.names, all.names)

  index = table.index()
  parts = parallel.filled_by(all.batch_count(), number => {
    var batch = all.without_quantities(number)
    if table.names.size > all.names.size { renumber(edit batch, positions) }
    code_batch(batch, all.first_of(number), table, index)
  })

  write_gaps(edit out, parts.size, 0, i => parts[i].strays.map(stray => stray.basket))
  number_list.write(edit out, parts.size, i => parts[i].strays.map(stray => Size(stray.product)))
  number_list.write(edit out, parts.size, i => parts[i].sizes.map(size => Size(size)))
  for part in take parts { part.codes.add_to(edit out) }

  write_gaps(edit out, all.batch_count(), 1, i => {
    all.multiples(i).map(multiple => all.items_before(i) + multiple.at)
  })

  number_list.write(edit out, all.batch_count(), i => {
    all.multiples(i).map(multiple => Size(multiple.quantity - 2))
  })

  if all.numbers is some(numbers) { till_numbers.write(edit out, numbers) }
}

// Writes how far each of some rising numbers is past the one before, less `least`.
inline fn write_gaps(
  edit out: Writer,
  part_count: Size,
  least: Int,
  part: pure fn(Int) -> List<Int>,
) {
  var floors: List<Int> = [0]
  for last in parallel.filled_by(part_count, i => part(i).last().map(number => number + least)) {
    floors.push(last else floors[floors.size - 1])
  }

  number_list.write(edit out, part_count, i => {
    var floor = floors[i]
    part(i).map(number => Size(number - replace(edit floor, number + least)))
  })
}

inline fn renumber(edit batch: Batch, positions: [Product]) {
  proved require batch.is_standard() and rises(positions, 0, positions.size)
  claim batch.is_standard()

  for i, edit product in batch.products {
    invariant every k, given in old batch.products {
      if k < i {
        given < positions.size and batch.products[k] == positions[given]
      } else {
        batch.products[k] == given
      }
    }

    product = positions[product]
  }
}

fn code_batch(batch: Batch, first_basket: Int, table: CodeTable, index: Index) -> Coded {
  proved require batch.is_standard()
  proved require are_sound(index.entries, table.bundles) and table.has_codes_for(index.entries)

  // Whatever has no code is a product that the table names, and never a bundle.
  claim every stray in result.strays { stray.product < table.names.size }

  Covered { symbols, ends } = cover.cover(batch, index, table.bundles)
  sizes = List.filled_by(batch.count(), basket => u32(batch.at(basket).size))
  var coded = Coded { codes: BitString.new(), sizes, strays: [] }
  for at in table.code.write_all(symbols, edit coded.codes) {
    basket = ends.partition_point(earlier => earlier <= at)
    coded.sizes[basket] -= 1
    coded.strays.push(Stray { basket: first_basket + basket, product: symbols[at] })
  }

  coded
}
