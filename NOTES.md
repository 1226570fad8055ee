# Notes

## Open questions
- Should it merge products that only meet by chance? Such a pair can save a few bits too. Trying them all made a million baskets 2% smaller and took 14 times as long. So a pair is tried only if it meets at least twice as often as chance would have it, and too often for luck, or if it promises a thousandth of the file. Learning stops when no such pair is left to try, and not when no possible bundle would help.
- Should learning stop early, and settle for a larger file? It doesn't, so the slow kinds of baskets in README.md can take minutes. One of them, where households nearly repeat their shopping, may well count as ordinary under rule 6. A limit on the work, or more merges in a round, would change which bundles are found.
- Should `unpack` limit its memory? It doesn't. It holds the text of about 50,000 baskets at once, so a 69 KB file of baskets with 1,000 products each takes 600 MB, and a stranger's file could take all there is. A limit would refuse some real files too.
- Must every count come from bitsets? Intersecting them finds the baskets that hold a product or a proposal, and a rare product's bitset is kept as the distances between its ones. But an accepted bundle keeps a list of the baskets that use it. And a symbol's partners are counted in one pass over its baskets, since an intersection for every pair grows with the square of the catalogue.
- Should a packed file carry its code table? The spec doesn't say. It does here, unless it was packed with a table that was trained earlier, and then it needs that table to be unpacked.
- Is a quantity part of a bundle? It isn't here, so two packs of pasta with one sauce use the same bundle as one of each.

## Rules that must always hold
1. Every basket comes back with exactly the products and quantities that I put in, in a standard order.
2. No product in my basket is covered by two bundles, and no bundle adds a product that I didn't buy.
3. A bundle is accepted only when the table and the data together get smaller, so learning never makes my file larger.
4. I can store a basket with a product that training never saw.
5. A damaged file, or the wrong table, is refused. I never get other baskets from it.
6. Packing millions of ordinary baskets takes under a minute, since trying a bundle recounts only the baskets that hold it.

## Other rules
- A name is UTF-8, with no comma, `*`, control character or byte-order mark. Spaces around it are dropped, and names that differ in case or in any byte are different products.
- A quantity is a whole number from 1 to 4,294,967,295. A product that's listed twice in a basket has its quantities added.
- A blank line is an empty basket, and is kept. CR LF, and a byte-order mark at the start, are accepted and aren't kept.
- The first bad line stops the run, and nothing is saved.
- Baskets and products are numbered in 32 bits. Memory is the nearer limit, since packing holds all the baskets at once.
- Sizes are compared in bits, and the file is then padded to a whole byte. A bundle that saves exactly nothing is pruned.
- The same baskets always give the same file, on any number of cores.
- `--table` takes any file that holds a table, whether from `train` or from `pack`. `unpack` only uses it for a file that has no table of its own, but refuses a bad one either way. If a bundle in the table has no code, it isn't used.
- `--out` replaces a file, but not one that's an input, whether by name or as `- < file`. If it's standard output, the report goes to standard error.
- `pack` and `train` refuse an `--out` that can't be saved before they read any baskets or table: a folder, a named pipe, `>(command)`, or a name whose folder is missing, isn't one or can't be written to. They exit with 2, and name the path. `-o /dev/stdout` can be piped.
- A run that fails leaves no new file behind, and an old one as it was. So the report is printed just before the file takes its place, and if it can't be, nothing is saved. A reader that stops early, as `head` does, doesn't fail the run.
- `generate` needs a shop of at least 100 products. It holds the shop and all its baskets in memory, at about 130 bytes for a product and 30 for a basket.
