// The packed file. Between a 5-byte header and a CRC-32 of all before it is one stream of bits:
//
//   table       a 0 and the table (code_table.stet). Or a 1, the fingerprint of a table that's kept
//               elsewhere, and the names of the products that it doesn't have
//   strays      two number lists, about the products that the table has no code for. The first has
//               how many baskets on from the last stray each is, and the second its product
//   sizes       a number list, with how many other products each basket has
//   codes       each basket's bundles and single products, in order of their first products
//   quantities  two number lists, about the items whose quantity isn't 1. The first has how many
//               items come between each and the one before, and the second its quantity less 2
//   numbers     only in version 2, each basket's receipt and card (till_numbers.stet)
//
// Only the table and the codes depend on which bundles were chosen.
import crc
import parallel
import cursor/bits { Reader, Writer }
import ./baskets { Baskets }
import ./batch { Batch }
import ./code_table { CodeTable }
import ./compare
import ./fields { Malformed }
import ./marks { Spacing }
import ./reading { Contents }
import ./till_numbers { Numbers }
import ./writing

const magic = "BSKT"
const plain_version = u8(1)
const numbered_version = u8(2)
const header_size = magic.size + 1
const checksum_size = 4

pub table Refusal | message: Str {
  not_packed      | "it isn't a file of packed baskets"
  other_version   | "it was packed by another version of this program"
  damaged         | "it's damaged"
  no_table        | "it doesn't hold the table that it was packed with"
  wrong_table     | "it was packed with another table"
}

// The file holds these baskets, so `unpack` will give them back, as its claim says.
pub spec fn restores(file: [u8], trained: CodeTable?, all: Baskets) -> Bool {
  open(file, trained) returns contents
    and gives_back(Unpacked { contents }, all)
    and every number in 0..contents.count().ceil_div(batch_size) {
      Unpacked { contents }.can_read(number)
    }
}

// The unpacked batches have just these baskets, in order, with the same names, quantities and
// numbers.
pub spec fn gives_back(unpacked: Unpacked, all: Baskets) -> Bool {
  unpacked.contents.count() == all.firsts[all.batches.size]
    and unpacked.contents.numbers == all.numbers
    and every number in 0..unpacked.contents.count().ceil_div(batch_size) {
      read = unpacked.batch(number)
      read.starts.size - 1 == min(batch_size, unpacked.contents.count() - number * batch_size)
        and compare.has_run(all, number * batch_size, read, unpacked.contents.table.names)
    }
}

// Returns a file that holds the table as well as the baskets.
pub fn pack(all: Baskets, table: CodeTable) -> List<u8> {
  require all.names == table.names
  claim restores(result, none, all)

  var out = start_file(has_table: true, has_numbers: all.numbers is not none)
  table.write(edit out)
  writing.write_baskets(edit out, all, table)
  finish_file(out, none, all)
}

// Returns a file that needs `trained` to be unpacked. The baskets may have any products.
pub fn pack_with(all: Baskets, trained: CodeTable) -> List<u8> {
  claim restores(result, trained, all)

  unseen = unseen_names(all, trained)
  table = trained.with_products(unseen)

  var out = start_file(has_table: false, has_numbers: all.numbers is not none)
  fields.write_fixed(edit out, trained.fingerprint(), fields.max_width)
  code_table.write_names(edit out, unseen)
  writing.write_baskets(edit out, all, table)
  finish_file(out, trained, all)
}

pub fn unseen_names(all: Baskets, trained: CodeTable) -> List<Text> {
  claim every name in all.names { result.has(name) != trained.names.has(name) }

  known = Set.of(trained.names)
  all.names.filter(name => not known.has(name))
}

// A packed file, all of whose baskets have been checked.
pub type Unpacked { contents: Contents }

// How many baskets a thread unpacks at a time.
const batch_size = 2048

// `trained` is only used if the file has no table of its own.
pub fn unpack(file: [u8], trained: CodeTable? = none) -> Unpacked fails Refusal {
  claim if succeeds { is_sealed(file) and has_its_table(file, trained) }
  claim every all: Baskets {
    if restores(file, trained, all) { succeeds and gives_back(result, all) }
  }

  unpacked = Unpacked { contents: open(file, trained) }
  if not unpacked.is_whole() { fail :damaged }
  unpacked
}

fn Unpacked.is_whole(self) -> Bool {
  claim result == every number in 0..@batch_count() { @can_read(number) }

  parallel.filled_by(@batch_count(), number => @can_read(number)).all(is_read => is_read)
}

fn Unpacked.can_read(self, number: Int) -> Bool {
  claim result == (@checked_batch(number) succeeds)

  _ = @checked_batch(number) catch _ { return false }
  true
}

pub fn Unpacked.names(self) -> [Text] {
  claim batch.are_in_order(result)

  @contents.table.names
}

// Returns each basket's numbers, if the file was packed from a till export.
pub fn Unpacked.numbers(self) -> [Numbers]? { (try @contents.numbers)[..] }

pub fn Unpacked.count(self) -> Size { @contents.count() }

pub fn Unpacked.batch_count(self) -> Size { @count().ceil_div(batch_size) }

// Reading a batch a second time takes less than keeping them all would.
pub fn Unpacked.batch(self, number: Int) -> Batch {
  claim result.is_standard()

  @checked_batch(number) catch _ { panic("every batch was checked") }
}

// Returns the numbers of a batch's baskets.
pub fn Unpacked.batch_numbers(self, number: Int) -> [Numbers] {
  all = @numbers() else panic("only a till export has numbers")
  all[number * batch_size..min((number + 1) * batch_size, @count())]
}

fn Unpacked.checked_batch(self, number: Int) -> Batch fails Malformed {
  @contents.batch(number * batch_size, min((number + 1) * batch_size, @contents.count()))
}

fn open(file: [u8], trained: CodeTable?, spacing: Spacing = Spacing {}) -> Contents fails Refusal {
  claim if succeeds { is_sealed(file) and has_its_table(file, trained) }

  body = checked_body(file)
  var input = bits.reader(body)
  {
    table = read_table(edit input, trained)
    Contents.new(body, input.position, table, file[magic.size] == numbered_version, spacing)
  } catch Malformed(_) {
    fail :damaged
  }
}

// Returns the size of a file's table and codes, which are all that its bundles change. It's none
// unless the file has its own table, with a code for every product that stands alone.
pub fn description_bits(file: [u8]) -> Int? {
  contents = open(file, none) catch _ { return none }
  if contents.stray_count() > 0 { none } else { contents.start - 1 + contents.code_bits() }
}

// Whether a file is undamaged, and wasn't packed from a till export. That doesn't need its table.
pub fn lacks_numbers(file: [u8]) -> Bool {
  _ = checked_body(file) catch _ { return false }
  file[magic.size] == plain_version
}

// Whether a file has its own table and no baskets, as those that `train` saves do.
pub fn is_bare_table(file: [u8]) -> Bool {
  contents = open(file, none) catch _ { return false }
  contents.count() == 0
}

// Returns the table that a file holds.
pub fn table_in(file: [u8]) -> CodeTable fails Refusal {
  claim if succeeds { is_sealed(file) and has_its_table(file, none) }

  var input = bits.reader(checked_body(file))
  read_table(edit input, none) catch Malformed(_) { fail :damaged }
}

fn start_file(has_table: Bool, has_numbers: Bool) -> Writer {
  version = if has_numbers { numbered_version } else { plain_version }
  var out = Writer.append_to(concat([magic, [version]]))
  out.put(Int(not has_table), 1)
  out
}

// No file is handed over until it's been unpacked again and compared.
fn finish_file(take out: Writer, trained: CodeTable?, all: Baskets) -> List<u8> {
  file = with_checksum(out.finish())
  if not unpacks_to(file, trained, all) {
    panic("the packed baskets differ from the ones that were given")
  }

  file
}

// Reads the very batches that `unpack` would, but only once.
fn unpacks_to(file: [u8], trained: CodeTable?, all: Baskets) -> Bool {
  claim if result { restores(file, trained, all) }

  unpacked = Unpacked { contents: open(file, trained) catch _ { return false } }
  if unpacked.count() != all.count() or unpacked.contents.numbers != all.numbers { return false }

  ours = compare.positions_among(all.names, unpacked.names())
  verdicts =
    parallel.filled_by(unpacked.batch_count(), number => unpacked.is_batch_right(number, all, ours))
  if not verdicts.all(is_same => is_same) { return false }

  prove gives_back(unpacked, all)
  prove every number in 0..unpacked.batch_count() { unpacked.can_read(number) }
  true
}

fn Unpacked.is_batch_right(self, number: Size, all: Baskets, ours: [Int]) -> Bool {
  proved require compare.are_positions_or_missing(ours, all.names, @contents.table.names)
  claim if result {
    @checked_batch(number) returns read
      and read.starts.size - 1 == min(batch_size, @contents.count() - number * batch_size)
      and compare.has_run(all, number * batch_size, read, @contents.table.names)
  }

  read = @checked_batch(number) catch _ { return false }
  compare.is_run_of(all, number * batch_size, read, @names(), ours)
}

fn with_checksum(take bytes: List<u8>) -> List<u8> {
  bytes.put_le32(crc.crc32(0, bytes))
  bytes
}

// The file is of a known version, and ends with the checksum of all the rest.
spec fn is_sealed(file: [u8]) -> Bool {
  end = file.size - 4
  end >= 5
    and file[..4] == "BSKT".bytes
    and 1 <= file[4] <= 2
    and little_endian(file[end..]) == crc.crc32(0, file[..end])
}

// The file holds its own table, or else names one with the fingerprint of `trained`.
spec fn has_its_table(file: [u8], trained: CodeTable?) -> Bool {
  file.size >= 9
    and (bits.number_at(file[5..file.size - 4], 0, 1) == 0
      or trained is some(table)
        and bits.number_at(file[5..file.size - 4], 1, 57) == table.fingerprint())
}

// Returns what's between the header and the checksum.
fn checked_body(file: [u8]) -> [u8] fails Refusal {
  if not file.starts_with(magic) { fail :not_packed }
  end = file.size - checksum_size
  if end < header_size { fail :damaged }
  version = file[magic.size]
  if version != plain_version and version != numbered_version { fail :other_version }
  if file.load_le32(end) != crc.crc32(0, file[..end]) { fail :damaged }
  file[header_size..end]
}

fn read_table(edit input: Reader, trained: CodeTable?) -> CodeTable fails Malformed | Refusal {
  if fields.read_fixed(edit input, 1) == 0 { return code_table.read(edit input) }

  table = trained else fail Refusal.no_table
  if fields.read_fixed(edit input, fields.max_width) != table.fingerprint() {
    fail Refusal.wrong_table
  }

  table.with_products(code_table.read_names(edit input))
}
