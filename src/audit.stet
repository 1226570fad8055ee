// Learns a table and packs with it, and holds the learner's count of bits against the real file.
import cursor/bits { Writer }
import ./baskets { Baskets }
import ./code_table { CodeTable }
import ./learn { Learned }
import ./packed

pub data Audited { file: List<u8>, learned: Learned }

pub fn learn_and_pack(all: Baskets) -> Audited {
  // The bundles save just the bits that the report says, and never make the file larger.
  claim packed.description_bits(result.file) == unbundled_bits(all) - result.learned.saved_bits
  claim result.learned.saved_bits >= 0
  claim packed.restores(result.file, none, all)

  learned = learn.learn(all)
  Audited { file: pack_as_counted(all, learned), learned }
}

fn pack_as_counted(all: Baskets, learned: Learned) -> List<u8> {
  file = packed.pack(all, learned.table(all.names))
  if not is_as_counted(file, all, learned) {
    panic("the packed file isn't the size that the learner counted")
  }

  file
}

fn is_as_counted(file: [u8], all: Baskets, learned: Learned) -> Bool {
  packed.description_bits(file) == unbundled_bits(all) - learned.saved_bits
}

// Returns the description's size if there were no bundles. It takes nothing from the learner.
fn unbundled_bits(all: Baskets) -> Int {
  counts = all.product_counts()
  table = CodeTable.new(all.names, [], counts)
  var out = Writer.new()
  table.write(edit out)

  padding = (-out.pending).floor_mod(8)
  var total = 8 * out.finish().size - padding
  for product, count in counts { total += count * table.code.lengths[product] }
  total
}
