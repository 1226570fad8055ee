# Notes

## Rules that must always hold
1. However learning ends, every basket comes back with exactly the products and quantities that I put in, in a standard order.
2. No product in my basket is covered by two bundles, and no bundle adds a product that I didn't buy.
3. However learning ends, a bundle was accepted only if the table and the data together got smaller, so learning never makes my file larger.
4. I can store a basket with a product that training never saw.
5. A damaged file, or the wrong table, is refused. I never get other baskets from it.
6. `pack` and `train` take under a minute for millions of ordinary baskets, including those of households that rebuy their shopping. That comes before the size of the file.
7. The same baskets give the same file, on any number of cores. What learning does never depends on the clock.

## Other rules
- A name is UTF-8, with no comma, `*`, control character or byte-order mark. Spaces around it are dropped, and names that differ in case or in any byte are different products.
- A quantity is a whole number from 1 to 4,294,967,295. A product that's listed twice in a basket has its quantities added.
- A blank line is an empty basket, and is kept. CR LF, and a byte-order mark at the start, are accepted and aren't kept.
- The first bad line stops the run, and nothing is saved.
- Baskets and products are numbered in 32 bits. Memory is the nearer limit, since packing holds all the baskets at once.
- Sizes are compared in bits, and the file is then padded to a whole byte. A bundle that saves exactly nothing is pruned.
- Pairs that only meet by chance needn't be tried. A pair is tried only if it meets at least twice as often as chance would have it, and too often for luck, or if it promises a thousandth of the file.
- After a set amount of work, learning hurries: it passes over merges that save little, and may stop merging while some would still help. It always prunes to the end, so every bundle that's listed saves something.
- Counts needn't all come from bitsets. Those find the baskets that may hold a product or a proposal, but a bundle keeps a list of its baskets, and a symbol's partners are counted in one pass over them.
- A quantity isn't part of a bundle, so two packs of pasta with one sauce use the same bundle as one of each.
- A packed file carries its own table, unless it was packed with `--table`. Then it needs that table to be unpacked.
- `unpack` has no memory limit, and refuses no file for its size.
- `--table` takes any file that holds a table, whether from `train` or from `pack`. `unpack` only uses it for a file that has no table of its own, but refuses a bad one either way. If a bundle in the table has no code, it isn't used.
- `--out` replaces a file, but not one that's an input, whether by name or as `- < file`. If it's standard output, the report goes to standard error.
- `pack` and `train` refuse an `--out` that can't be saved before they read any baskets or table: a folder, a named pipe, `>(command)`, or a name whose folder is missing, isn't one or can't be written to. They exit with 2, and name the path. `-o /dev/stdout` can be piped.
- A run that fails leaves no new file behind, and an old one as it was. So the report is printed just before the file takes its place, and if it can't be, nothing is saved. A reader that stops early, as `head` does, doesn't fail the run.
- `generate` needs a shop of at least 100 products. It holds the shop and all its baskets in memory, at about 130 bytes for a product and 30 for a basket.
