# baskets
`baskets` compresses shopping baskets, such as a month of a supermarket's sales. It learns which
products are bought together, and stores each basket as a few shared bundles plus the remaining
items. It also lists the bundles that saved the most. Every basket comes back with exactly its
products and quantities.

## Getting started
Build the program from the top of this project, and move to an empty folder to try it in. For a
build to ship, use `stet release` in place of `stet build`, which also runs the proofs and tests.

    $ stet build -o out/baskets
    $ export PATH="$PWD/out:$PATH"
    $ cd "$(mktemp -d)"

This makes up a million baskets, packs them, and checks that they come back.

    $ baskets generate 1000000 > january.txt
    $ baskets pack january.txt -o january.bsk --top 3
    Packed 1,000,000 baskets with 10,080,070 items into 10,563,824 bytes.
    4,055 bundles saved 31,091,030 bits.

    bits saved  baskets  bundle
       333,340   49,942  parmesan, pasta, tomato sauce
       253,719   45,331  cereal, milk
       229,111   32,933  bread, butter, jam
    $ baskets unpack january.bsk | cmp - january.txt

Each line of text is a basket, with commas between its products and `*` before a quantity, as in
`pasta*2, tomato sauce`. Baskets come back in the order that they went in, each with its products
sorted by the bytes of their names.

A bundle's "bits saved" is how much larger the file would be without that one bundle. Others would
partly stand in for it, so the column doesn't add up to the total. `--quiet` leaves out the report,
and `baskets --help` lists the commands.

### Keeping a table
A packed file holds its own table of bundles and codes. You can also train a table once, and pack
later baskets with it, even if they have new products. Those files need that table to be unpacked.

    $ baskets train january.txt -o shop.table --quiet
    $ echo 'pasta*2, dragon fruit, tomato sauce' | baskets pack - -o today.bsk --table shop.table
    Packed 1 basket with 3 items into 72 bytes.
    Stored 1 product that training never saw.
    $ baskets unpack today.bsk --table shop.table
    dragon fruit, pasta*2, tomato sauce

### Till exports
With `--csv`, `pack` and `train` read a till's export, which has a row for each item. `pack` keeps
the receipt and card numbers, and the file unpacks as CSV that packs to the same file again.
`--receipt` and `--card` print just the baskets with those numbers, and `--lines` prints one basket
to a line, with no numbers.

    $ cat > day.csv << 'END'
    time,receipt,card,product,quantity
    09:01,007,9001,"Milk 1,5%",2
    09:01,7,,tea,
    09:02,A-3,9001,wine,1
    09:02,007,9001,jam,1
    09:03,A-3,9001,wine,-1
    END
    $ baskets pack day.csv --csv --quiet -o day.bsk
    $ baskets unpack day.bsk --card 9001
    receipt,card,product,quantity
    007,9001,"Milk 1,5%",2
    007,9001,jam,1
    A-3,9001,,
    $ baskets unpack day.bsk --lines --receipt 7
    tea

- The header names `receipt` and `product`, and perhaps `card` and `quantity`, in any order or case.
  Other columns are skipped.
- All the rows with one receipt number make one basket, and have to have the same card, which may
  be blank. Baskets are in the order of their first rows. Numbers are text, so `007` isn't `7`.
- A blank quantity is 1, and a negative one is a void. A product whose total is 0 wasn't bought. An
  empty basket is a row with no product or quantity, and `--lines` prints it as a blank line.
- A field in double quotes may hold commas, and `""` for a quote, but can't span lines. Spaces
  around a value are dropped, and blank lines are skipped.
- A table from either form of input packs both.

### When a run fails
A run that fails leaves no new file, and an old one as it was. It exits with one of these codes.

| Code | Cause |
|-:|-|
| 1 | A line or a total is bad, a file is damaged, the table is wrong, or `--lines` can't print a name. |
| 2 | The command line is wrong, or a file can't be read or written. |
| 101 | The program panicked, which is a bug. |
| 102 | Memory ran out. |
| 141 | Whatever reads the printed baskets stopped early, as `head` does. |

## Take care
- `--out` replaces a file without asking, even if no baskets were read. In
  `baskets unpack mistyped.bsk | baskets pack - -o old.bsk`, old.bsk ends up empty.
- `--out` also replaces a table that older archives need, and they can't be unpacked without it. So
  give each table a new name.
- Only a column named `quantity` gives quantities and voids. One named `qty` is skipped, so each of
  its rows counts as one sale, even a void. The report lists the skipped columns.
- A receipt number that's used again, by another till or on another day, joins its baskets into one
  for good, unless their cards differ, which is refused. Make the numbers unique first.
- Exports can't be joined with their headers. A repeated header is a bad line, but a second header
  with any other name isn't noticed, and may be read as a sale. So leave it out, as in
  `(cat monday; tail -n +2 tuesday)`, and check that the columns are in the same order.
- Without `--csv`, an export is read as lines. Its header becomes a basket, and each field a
  product.
- `unpack --lines` refuses a name with a comma or `*`, since lines have no quoting. If a basket
  that's picked has such a name, no basket is printed.

## Limits
- A quantity in a line is a whole number from 1 to 4,294,967,295. In an export, a product's total
  in a receipt has to be from 0 to that.
- A basket of over 1,000 products, such as a stock order, teaches no bundles. It's stored exactly,
  with any bundles that the other baskets have taught.
- Baskets and products are numbered in 32 bits. Memory is the nearer limit, since `pack` and `train`
  hold all the baskets at once.
- `unpack` has no limit on its memory, and refuses no file for its size. It holds the packed file,
  its table, any receipt and card numbers, and the text of about 50,000 baskets at once. So a file
  of 69 KB whose baskets have 1,000 products each takes 600 MB.
- Receipt and card numbers add about 4 bytes to a basket. Numbers that neither count up nor repeat,
  such as UUIDs, take about as much room as their text.
- `generate` needs a shop of at least 100 products. It holds the shop and all its baskets in memory,
  at about 130 bytes for a product and 30 for a basket.

## Speed
These times are all from one machine with four cores. `train` takes as long as `pack`.

| Baskets | Text | Packed | `pack` | `unpack` |
|-|-:|-:|-:|-:|
| 1 million from `generate` | 129 MB | 10.6 MB | 2 s, 140 MB | 0.2 s, 30 MB |
| A chain's month of 3 million | 512 MB | 49.6 MB | 15 s, 520 MB | 1 s, 80 MB |
| That month as a till export | 1.8 GB | 60.8 MB | 23 s, 1.1 GB | 2 s, 440 MB |
| 2 million of households that rebuy 90% of 25 products | 358 MB | 34.3 MB | 26 s, 770 MB | 1 s, 90 MB |
| 2 million of households that rebuy 90% of 100 products | 1.5 GB | 184.1 MB | 34 s, 1.6 GB | 4 s, 280 MB |

For comparison, gzip makes 23.6 MB of the first. With a table, the month is packed in 2 s.

After a set amount of work, learning hurries. It passes over merges that save little, and may stop
while some would still help. That keeps millions of ordinary baskets under a minute, at some cost in
size, and the report doesn't say when it has happened. These inputs can still be slow:
- Pruning takes longest where many bundles compete for each basket. Two million baskets of only 400
  households take about 35 s, and so do 4 million that are each 12 of the 40 products of one of 20
  kinds of shopper. A million that are each a random half of 30 products take 52 s. On busy cores,
  any of these can pass a minute.
- A pair gains at most four partners in a round. So if one pair goes with each of tens of
  thousands of rare products, the time can grow faster than the input.
- No input of more than 280 million items has been timed, nor more than 5 million ordinary baskets.

## What's proved and what's only tested
Each proof is about runs that finish, and none rules out a panic. The program reads its input in
pieces and prints baskets in batches, and the proofs of reading and printing are about one piece or
one batch. It's only tested that each is handed on once, in order and with your options, that each
basket is printed under its own receipt and card, and that the exit codes are right.

### Proved
- Without `--csv`, each line that's accepted becomes one basket, with just that line's products and
  quantities, and no line is cut in two. Which lines are accepted is only tested.
- In an export, scans and voids add up to each product's exact total in each basket, and only totals
  of 0 are left out. Parsing the rows, finding their receipts and cards, refusing a bad total and
  making baskets of the totals are only tested, against a plain model and against Python.
- Baskets that are read or unpacked have their products in the order of their names, each product
  once. That holds for any file that `unpack` accepts, even a forged one.
- Each basket that's printed as a line has just its names and quantities.
- A lookup prints just the baskets that have exactly the numbers asked for, in order, with the same
  rows as a full unpacking. None is printed until the file and its table have been accepted. That a
  quoted field reads back as it was is only tested.
- `--lines` prints the same baskets as CSV would, in the same order. It prints none until the names
  have been accepted too, and refuses them just when a picked basket has one with a comma or `*`.
  Which name the error gives, and that `pack` reads the lines back, are only tested.
- When a basket is packed, with any table, each of its products is in just one bundle or stands
  alone, and no other product is added. Only bundles that have a code are used.
- When learning chooses new bundles for part of a basket, that part keeps each of its products once,
  and gains none. That supposes that it had no overlaps before, and that the learner's index of
  bundles is right, which are only tested. So is finding the part that could change.
- By the learner's own count of bits, a bundle is accepted only if the table and data together get
  smaller, a prune never makes them larger, and learning never ends above where it began. That the
  count is the real size after each step is only tested.
- `unpack` and `--table` accept a file only if its header and its CRC-32 are right. A file with no
  table of its own is unpacked only with a table whose fingerprint it holds.
- `pack` and `train` succeed only if the file was saved, and read no baskets until they've tried
  whether `--out` can be saved. That this trial refuses the right paths and changes no file is only
  tested.

### Checked on every run
If one of these checks fails, the program panics and saves nothing.
- `pack` unpacks its file and compares it with the baskets that were read. It's proved that only a
  file that has passed is saved, and that with the same table, such a file opens and holds the same
  baskets, receipts and cards. That the check always passes is only tested.
- After learning, `pack` and `train` measure the table and the codes in a real packed file. Those
  have to be smaller than with no bundles by just the total that's reported, which is proved not to
  be negative. The measuring itself is only tested.
- Whenever the learner builds a whole Huffman tree, it compares its latest quick price with that.

### Only tested
- Any basket can be stored with any table, even if it has a product that training never saw.
- Cut or altered files are refused, and another table has another fingerprint.
- Each bundle's "bits saved" is what a real file without it shows.
- The learner finds the same bundles as a plain version, which has no budget and is given the
  proposals from the regulars' lists. It finds a common pair wherever its names sort, and stores a
  repeat of a fixed list in about one code.
- Files and reports are the same on 1, 2, 3 and 7 cores, and `train` saves the table that `pack`
  would learn.
- A save is all or nothing, a run that fails changes no file, and `--out` never replaces an input.
- A repeated header is refused, and other rows of a header's words aren't.
- Millions of baskets are packed in under a minute. The scripts in test/ time some such inputs, and
  limit the work and the size of others. Those in slow/ time households and till exports.

## Working on the code
`stet prove --thorough` runs the proofs, and `stet test --thorough --scripts` runs the tests and the
scripts in test/, which need `python3` and GNU `time`. Run each script in slow/ by hand, in an empty
folder, with the program's path in `PROGRAM` and the cores to itself. NOTES.md has the rules that
this page leaves out.

The code is in src/, and most of its lemmas are in src/proofs/.
1. main.stet runs the commands. input.stet reads baskets, output.stet prints them, and saving.stet
   guards and saves `--out`.
2. regulars.stet proposes bundles from the lists that many baskets share, and pairs.stet proposes
   the most promising partners of each product or bundle.
3. merging.stet and draft.stet try each proposal. holders.stet finds its baskets by intersecting
   bitsets, recount.stet covers just those again, and ledger.stet prices the change in exact bits.
4. learn.stet has merging and pruning take turns until neither shrinks the file, or until
   effort.stet says to stop. plain.tests has the same method with none of the speed.
5. cover.stet covers each basket with the largest bundles first, and packed.stet describes the file
   and writes it.

src/main.counts is a profile that the build uses to run about 5% faster. After renaming or rewriting
busy code, take it again with `sh bench/profile.sh`. `sh bench/time.sh` times a chain's month.
