# Notes

## Rules that must always hold
1. However learning ends, every basket comes back with exactly the products and quantities that I put in, in a standard order, and under its own receipt and card number if it came from a till export. I never get a basket that nobody bought.
2. No product in my basket is covered by two bundles, and no bundle adds a product that I didn't buy.
3. However learning ends, a bundle was accepted only if the table and the data together got smaller, so learning never makes my file larger.
4. I can store a basket with a product that training never saw.
5. A damaged file, or the wrong table, is refused, even by a lookup. I never get other baskets from it.
6. `pack` and `train` take under a minute for millions of ordinary baskets, including large weekly shops and those of households that rebuy their shopping. That comes before the size of the file.
7. The same baskets give the same file, on any number of cores. What learning does never depends on the clock.
8. A lookup gives just the rows that a full unpacking has for that number. `--lines` picks the same baskets, in the same order, as the same command without it, and never leaves one out.
9. In baskets of up to 1,000 products, a pair that would save much is never missed because of its names.

## Other rules

### Reading baskets
- A name is UTF-8, with no control character or byte-order mark. Only with `--csv` may it hold a comma or `*`. Spaces around it are dropped, and names that differ in case or in any byte are different products.
- Without `--csv`, a product that's listed twice in a basket has its quantities added, and a blank line is an empty basket, which is kept.
- In either form, CR LF, and a byte-order mark at the start, are accepted and aren't kept. The first bad line stops the run.

### Reading a till export
- A line of nothing but spaces or tabs is blank, and a line of commas isn't. Blank lines may come before the header, and they count in a bad line's number.
- An export with no header at all is refused at line 1. A header with a CR inside a name is refused too, since an export whose lines end in CR alone would otherwise pass for a header with no baskets.
- A line repeats the header if it has each of its names as often as the header does, including those of skipped columns. Case is ignored in any alphabet, and so are the order and a byte-order mark.
- A row's quantity is digits, with `-` before them for a void. `0` and `007` are accepted, and `+1` and `1.0` aren't. A quantity with no product is a bad line, even if it's 0.
- Only a product's final total has to be in range, so a void may come before its sale. Of several receipts with a bad total, the one whose first row comes first is named.
- A skipped column may be unnamed or repeated, and may hold any bytes, but its quotes have to be right. The report quotes its name if that's blank or holds a comma, and shows what can't be printed as U+FFFD.

### Learning
- Sizes are compared in bits, and the file is then padded to a whole byte. Pruning always goes on to the end, and removes a bundle that saves exactly nothing, so every bundle that's listed saves something.
- A quantity isn't part of a bundle, so two packs of pasta with one sauce use the same bundle as one of each. Learning ignores receipt and card numbers too.
- A pair is tried only if it meets at least twice as often as chance would have it, and too often for luck, or if it promises a thousandth of the file or two bits for every basket.
- If 8 or more baskets share most of a list of 16 or more products, bundles may be cut straight from it, before any pair is tried. Each is accepted by the same rule as a pair. Lists are found by hashing, so the names can change which are noticed. One that isn't is left to the pairs.
- A basket of over 1,000 products counts toward what its bundles save, though it teaches none.
- Learning's budget allows for the sizes of the baskets and for the pruning to come, and can run out in the middle of a round. When counting every product's partners would take too much of it, each is counted in a sample of its baskets.
- Counts needn't all come from bitsets. Those find the baskets that may hold a product or a proposal, but a bundle keeps a list of its baskets, and a symbol's partners are counted in one pass over them.

### Tables
- `--table` takes any file that holds a table, whether from `train` or from `pack`. `unpack` only uses it for a file that has no table of its own, but refuses a bad one either way. If a bundle in the table has no code, it isn't used.
- A table's file is the same from either form and has no numbers, so `unpack` prints nothing for one from `train --csv`, not even a header.

### Saving
- `--out` never replaces an input, whether that's given by name or as `- < file`.
- An `--out` can't be saved if it's a folder, a named pipe, `>(command)`, or a name whose folder is missing, isn't one or can't be written to. It's refused before any baskets or table are read, with exit code 2 and the path's name.
- `-o /dev/stdout` can be piped, and then the report goes to standard error.
- The report is printed just before the file takes its place, and if it can't be, nothing is saved. A reader of the report that stops early, as `head` does, doesn't fail the run.
- `--quiet` still prints errors.

### Lookups and `--lines`
- A lookup takes its number as it's given, with no spaces dropped. `--card ''` gives the baskets that have no card.
- On a sound file that has no numbers, a lookup exits with 2, even if the file's table wasn't named. It can't tell a table from a packed file of no lines, and says of both that they may be a table.
- When `--lines` refuses a name, the error gives the first such receipt and product. Such a name does no harm in a basket that isn't picked, or only in the table.
- On a file that was packed without `--csv`, `--lines` prints what `unpack` does without it.
