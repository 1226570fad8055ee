# baskets
A compressor for shopping baskets. It learns which products are bought together, and stores each
basket as a few shared bundles plus the remaining items.

Build it with `stet release -o out/baskets`, and put out/ on your PATH.

    $ baskets generate 1000000 > january.txt
    $ baskets pack january.txt -o january.bsk --top 3
    Packed 1,000,000 baskets with 10,080,070 items into 10,563,824 bytes.
    4,055 bundles saved 31,091,030 bits.

    bits saved  baskets  bundle
       333,340   49,942  parmesan, pasta, tomato sauce
       253,719   45,331  cereal, milk
       229,111   32,933  bread, butter, jam
    $ baskets unpack january.bsk | cmp - january.txt

Each line of text is a basket, with commas between its products and `*` before a quantity. Baskets
come back in the order that they went in, each with its products sorted by the bytes of their names.
A bundle's "bits saved" is how much larger the file would be without that one bundle. Others would
partly stand in for it, so the column doesn't add up to the total.

A basket of over 1,000 products, such as a stock order, teaches it no bundles. It's stored exactly,
with any bundles that the other baskets have taught.

A packed file holds its own code table. You can also train a table once and keep it apart, to pack
later baskets with, even if they have new products.

    $ baskets train january.txt -o shop.table --top 0
    Learned a table of 40,060 bytes from 1,000,000 baskets with 10,080,070 items.
    4,055 bundles saved 31,091,030 bits.
    $ echo 'pasta*2, dragon fruit, tomato sauce' | baskets pack - -o today.bsk --table shop.table
    Packed 1 basket with 3 items into 72 bytes.
    Stored 1 product that training never saw.
    $ baskets unpack today.bsk --table shop.table
    dragon fruit, pasta*2, tomato sauce

`--quiet` leaves out the report of `pack` or `train`.

It exits with 1 for a bad line or total, a damaged file, the wrong table or a name that `--lines`
can't print, and with 2 for a wrong command line or a file that can't be read or written. If memory
runs out it exits with 102, and if whatever reads the printed baskets stops early, as `head` does,
with 141. An `--out` that can't be saved is refused before any baskets are read, and a run that
fails leaves the files as they were.

## Take care
- `--out` replaces a file without asking, even if no baskets were read. In
  `baskets unpack mistyped.bsk | baskets pack - -o old.bsk`, old.bsk ends up empty.
- `--out` also replaces a table that older archives need, and they can't be unpacked without it. So
  give each table a new name.
- Only a column named `quantity` gives quantities and voids. One named `qty` is skipped, so each of
  its rows counts as one sale, even a void. The report lists the skipped columns.
- A receipt number that's used again, by another till or on another day, joins its baskets into one
  for good, unless their cards differ, which is refused. Make the numbers unique first.
- Without `--csv`, an export is read as lines. Its header becomes a basket, and each field a
  product.
- `unpack --lines` refuses a name with a comma or `*`, since lines have no quoting.

## Till exports
With `--csv`, `pack` and `train` read a row for each item, and `pack` keeps the receipt and card
numbers. The header names `receipt` and `product`, and perhaps `card` and `quantity`, in any order
or case. Other columns are skipped.

    $ cat day.csv
    time,receipt,card,product,quantity
    09:01,007,9001,"Milk 1,5%",2
    09:01,7,,tea,
    09:02,A-3,9001,wine,1
    09:02,007,9001,jam,1
    09:03,A-3,9001,wine,-1
    $ baskets pack day.csv --csv --quiet -o day.bsk
    $ baskets unpack day.bsk --card 9001
    receipt,card,product,quantity
    007,9001,"Milk 1,5%",2
    007,9001,jam,1
    A-3,9001,,

- All the rows with one receipt number make one basket, and have to have the same card, which may
  be blank. Baskets are in the order of their first rows. Numbers are text, so `007` isn't `7`.
- A field in double quotes may hold commas, and `""` for a quote, but can't span lines. Spaces
  around a value are dropped, and blank lines are skipped.
- Exports can't be joined with their headers. A later line that has just the header's names, in any
  order or case, with or without a byte-order mark, is a bad line. A second header with any other
  name isn't noticed, and may be read as a sale, so leave it out:
  `(cat monday; tail -n +2 tuesday)`. Check that the columns are in the same order.
- A blank quantity is 1, and a negative one is a void. A product's total in a receipt has to be
  from 0 to 4,294,967,295, and at 0 it wasn't bought. An empty basket is a row with no product or
  quantity.
- The file unpacks as CSV, which packs to the same file again. `--receipt` and `--card` print just
  the baskets with those numbers, and exit with 2 on a file that was packed without `--csv`, or
  on a table from `train`.
- Learning ignores the numbers, and `train` saves none. A table from either form packs both.

`unpack --lines` prints an export with one basket to a line, in the form that `pack` reads without
`--csv`. There's no header and no numbers, and an empty basket is a blank line. `--receipt`,
`--card` and `--table` work as they do without it. On a file that was packed without `--csv`, it
changes nothing.

A line has no quoting, so `Milk 1,5%` would read as two products, and `eggs*6` as six eggs. If a
basket that's picked has a name with a comma or `*`, no basket is printed, and the exit is 1.

    $ baskets unpack day.bsk --lines --receipt 7
    tea
    $ baskets unpack day.bsk --lines
    baskets: receipt 007: a line can't hold the comma or * in "Milk 1,5%", so leave out --lines

## How it works
1. Baskets that share a long list are grouped, and the list is cut into bundles (src/regulars.stet).
   Then the most promising partners of each product or bundle are proposed for a merge
   (src/pairs.stet). Intersecting the products' bitsets finds the baskets that hold one
   (src/holders.stet).
2. A basket is covered by the largest bundles first, with no overlaps (src/cover.stet). Each bundle
   is filed under its rarest product, so a basket looks at few of them (src/index.stet).
3. A proposal is tried by recounting just the baskets that hold it (src/draft.stet), and in those
   just the products that it frees (src/recount.stet, src/repair.stet, src/ripple.stet). Several are
   recounted at once, and then decided in order (src/merging.stet).
4. It's priced in exact bits, for its place in the table and for the Huffman codes of the data
   (src/ledger.stet, src/windows.stet).
5. Merging and pruning take turns until neither shrinks the file (src/learn.stet, src/pruning.stet).
   A bundle is weighed again only on the baskets that have changed (src/scales.stet). If that takes
   much work, merging hurries, and then stops (src/effort.stet, src/work.stet).
6. The packed file is read back, and held against the baskets and the learner's count
   (src/compare.stet, src/audit.stet).

A till export is parsed on all cores (src/till_export.stet), and its rows are added up into the same
baskets (src/scans.stet). A receipt is stored as its till's pattern and a step from that till's last
number (src/serials.stet), and a card as its place in a sorted list (src/till_numbers.stet).

The file format is at the top of src/packed.stet. For the same method with none of the speed, read
src/plain.tests.

## Speed
| On four cores | Text | Packed | `pack` | `unpack` |
|-|-:|-:|-:|-:|
| 1 million baskets, 5,000 products | 129 MB | 10.6 MB | 0.8 s, 140 MB | 0.1 s, 30 MB |
| 5 million baskets, 50,000 products | 702 MB | 62.5 MB | 5.5 s, 620 MB | 0.5 s, 90 MB |
| A chain's month: 3 million baskets, 30,000 products | 512 MB | 49.6 MB | 6.5 s, 520 MB | 0.3 s, 80 MB |
| That month as a till export of 37 million rows | 1.8 GB | 60.8 MB | 11 s, 1.1 GB | 0.9 s, 440 MB |

The first takes 14.5 MB with no bundles, 16.7 MB with xz and 23.6 MB with gzip. The month has 62,000
bundles, and the next month is packed with its table in 0.85 s and 200 MB. `sh bench/time.sh` makes
both months and times what `stet build` made.

The export has 300 tills and 200,000 cards, and its numbers add 3.7 bytes a basket. A lookup checks
the whole file, and takes 0.7 s. slow/tills.sh times such exports. Numbers that neither count up nor
repeat, such as UUIDs, take about as much room as their text.

`--lines` prints that export in 0.7 s. If any name in the file or its table has a comma or `*`, the
baskets are searched for it first, and then it takes about as long as CSV does.

`unpack` has no limit on its memory. It holds the packed file, its table, any receipt and card
numbers, and the text of about 50,000 baskets at once. So its memory depends on how long the baskets
are as text, and not just on the size of the file: 69 KB of baskets with 1,000 products each takes
600 MB.

Households that rebuy their shopping have hundreds of thousands of bundles, so learning hurries. It
passes over merges that save little, and stops merging when a round gains little or its budget is
spent. That goes by counted work, and never by the clock or the cores. The minute comes before the
size, and the report doesn't say when learning stopped early. The times below are from four slower
cores, on which the month takes 15 s. The shop has 30,000 products, unless the row says otherwise.

| Baskets | Households | Each rebuys | `pack` | Packed |
|-|-:|-|-:|-:|
| 2 million | 40,000 | 90% of 25 | 25 s, 760 MB | 34.3 MB |
| 2 million | 40,000 | 75% of 25, and 2 others | 26 s, 740 MB | 48.0 MB |
| 3 million | 60,000 | 85% of 25, and 1 other | 27 s, 960 MB | 66.2 MB |
| 5 million | 40,000 | 80% of 25, and 2 others | 24 s, 1.3 GB | 121.9 MB |
| 5 million | 40,000 | 90% of 40, and 2 others | 27 s, 1.9 GB | 187.5 MB |
| 2 million | 20,000 | 90% of 100, and 2 others | 29 s, 1.6 GB | 183.7 MB |
| 2 million | 1,000 | 90% of 100, and 2 others | 19 s, 1.5 GB | 153.7 MB |
| 2 million | 400 | 90% of 25 | 43 s, 580 MB | 14.3 MB |
| 2 million | 400 | All of 60 | 5 s, 900 MB | 3.7 MB |
| 3 million, of 200 products | 1,000 | 70% of 25, and 1 other | 28 s, 630 MB | 42.2 MB |
| 3 million, of 100 products | 300 | 60% of 25, and 1 other | 31 s, 620 MB | 31.0 MB |
| 100,000 | 100 | 95% of 400 | 14 s, 380 MB | 22.6 MB |
| 2,000 | 1 | 95% of 1,000 | 8 s, 90 MB | 0.3 MB |

`train` takes as long. Nothing larger than 5 million baskets or 280 million items has been timed. To
time such households, run slow/households.sh in an empty folder, with the program's path in PROGRAM.

None of the slow inputs in REVIEWS.md takes over a minute. These are from the same cores.

| Baskets | `pack` | Packed |
|-|-:|-:|
| 100,000 ordinary ones, and 52 stock orders of 10,000 products | 1.0 s | 2.33 MB |
| The same, with 100 orders | 1.7 s | 3.18 MB |
| 5,000 orders of 150 lamps, each with its own shade | 1.7 s | 1.13 MB |
| 4 million, each 12 of the 40 products of one of 20 kinds of shopper | 38 s | 38.7 MB |
| 20,000, all of the same 300 products | 0.3 s | 26 KB |
| 1 million, each a random half of 30 products | 53 s | 5.79 MB |
| 8 million, where one pair goes with each of 32,000 rare products | 3 s | 18.1 MB |

The last two aren't ordinary. Thousands of bundles compete for each random half, so pruning takes
longer than the budget allows for, and on busy cores the run can pass a minute. The pair gains only
four of its rarest partners in a round, so there the time can grow faster than the input.

src/main.counts is a profile that saves about 5%. After rewriting busy code, take it again with
`stet build --profile`, on `pack`, `pack --table` and `unpack`, with households among the inputs.
Use small ones and STET_CORES=1, since counting is many times slower.

## What's proved, checked and tested
Each proof is about runs that finish. None rules out a panic, which exits with 101.

The program reads its input in pieces, and prints baskets in batches. The proofs of reading and
printing are about one piece or one batch. It's only tested that each is handed on once, in order
and with your options, that each basket is printed under its own receipt and card, and that the exit
codes are right.

**Proved**
- *Reading lines.* Without `--csv`, each line that's accepted becomes one basket, with just that
  line's products and quantities. No line is cut in two. src/line_rules.stet says what a line means.
  Which lines are accepted and which are refused is only tested.
- *Adding up an export.* Scans and voids add up to each product's exact total in each basket, and
  only totals of 0 are left out. The rest of reading an export is only tested, against a plain model
  and against Python: parsing its rows, finding their receipts and cards, refusing a bad total, and
  making baskets of the totals.
- *The standard order.* Baskets that are read or unpacked have their products in the order of their
  names, each product once. That holds for any file that `unpack` accepts, even a forged one.
- *Printing lines.* Each basket is printed as one line, with just its names and quantities.
- *Lookups.* A lookup prints just the baskets that have exactly the numbers asked for, in order, with
  the same rows as a full unpacking. None is printed until the file and its table have been accepted.
  That a quoted field reads back as it was is only tested.
- *An export as lines.* `--lines` prints the same baskets as CSV would, in the same order. None is
  printed until the file, its table and the names have been accepted. The names are refused just when
  a picked basket has one with a comma or `*`. Which name the error gives, and that `pack` reads the
  lines back as the same baskets, are only tested.
- *Bundles don't overlap.* When a basket is packed, with any table, each of its products is in just
  one bundle or stands alone, and no other product is added. Only bundles that have a code are used.
- *Recounting.* When learning chooses new bundles for part of a basket, that part keeps each of its
  products once, and gains none. That supposes that it had no overlaps before, and that the
  learner's index of bundles is right, which are only tested. So is finding the part that could
  change.
- *Learning.* By the learner's own count of bits, a bundle is accepted only if the table and data
  together get smaller, a prune never makes them larger, and learning never ends above where it
  began. That holds however learning ends. That the count is the real size after *each* step is only
  tested.
- *Damage.* `unpack` and `--table` accept a file only if its header and its CRC-32 are right. A file
  with no table of its own is unpacked only with a table whose fingerprint it holds.
- *Saving.* `pack` and `train` succeed only if the file was saved, and read no baskets until they've
  tried whether `--out` can be saved. That this trial refuses the right paths and changes no file is
  only tested.

**Checked on every run.** If one of these checks fails, the program panics and saves nothing.
- Before `pack` saves a file, it unpacks it and compares it with the baskets that were read. It's
  proved that only a file that has passed is saved, and that with the same table, such a file opens
  and holds the same baskets and the same list of receipts and cards. That the check always passes
  is only tested. So it's proved that a basket with an unseen product is never stored wrongly, but
  not that it can always be stored.
- After learning, `pack` and `train` measure the table and the codes in a real packed file. Those
  have to be smaller than with no bundles by just the total that's reported, which is proved not to
  be negative. The measuring itself is only tested. For this, `train` does all the work of `pack`.
- Whenever the learner builds a whole Huffman tree, its latest quick price is compared with that.

**Only tested**
- Each bundle's "bits saved", against real files without it, and that any bundles are found.
- That any basket can be stored with any table, that another table has another fingerprint, and that
  cut or altered files and sections that don't fit together are refused.
- That the fast cover and learner choose the same bundles as plain versions, in a hurry or not. The
  plain learner has no budget, and is given the proposals from the regulars' lists. On up to two
  million baskets from `generate`, the files have the same checksums as those that the program wrote
  before it was tuned.
- That files and reports are the same on 1, 2, 3 and 7 cores, that a save is all or nothing,
  and that a run that fails changes no file.
- That `--out` never replaces an input, and that `train` saves the table that `pack` would learn.
- That two million baskets are packed in under a minute, whether from `generate` or from a chain
  with 35,000 bundles. For the chain, learning also has to take less than 15 times the work of
  packing with a table, where it takes about 7. In twelve shapes of shop, eight times the input has
  to take at most 24 times the work.
- That two million baskets of loyal households take less than 18 times the work of packing with a
  table, and come out at most 5% larger. The minute itself, for two to five million, is tested only
  by slow/households.sh, which needs the cores to itself and so isn't run by `stet test --scripts`.
- That two million weekly shops of 100 products take less than 8 times the work of packing with a
  table. That's in slow/weekly.sh, which isn't run by `stet test --scripts` either.
- That fixed lists of 60 to 1,000 products take about one code for each repeat.
- That a pair in a quarter or more of the baskets is found, in baskets of 2 to 1,000 products,
  wherever its names sort. That orders of up to 25,000 products, with half as many items as the
  ordinary baskets, take less than 15 times the work of those.
- That a repeated header is refused, and that other rows of a header's words aren't.
- That an export of three million receipts gives the same table and bundle list as its lines, in
  less than four times the work, and with at most 6 bytes more for a basket. Its minute is tested
  only by slow/tills.sh. With `--lines` it prints what its plain file does, in no more work than as
  CSV. That's on a month with no comma or `*` in its names.

Most of the lemmas are in src/proofs/. The scripts in test/ need `python3` and GNU `time`.
