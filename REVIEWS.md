# Reviews

## 2027-01-08, at 6d27d76
Two bugs, both of speed. I found no wrong basket, no lost file and no panic.

**Tried.** About 3,700 random inputs against a model in Python, as lines and as CSV, with odd names
and numbers, voids, shuffled rows, another input's table, lookups, `--lines`, repacking on other
numbers of cores, and files cut short. Also links, full and closed outputs, piping the program into
itself, exports of 3 million receipts with UUIDs or the till last, 3 million different products, one
basket of 3 million, and about 30 shapes of shop.

The times are from four idle cores, on which README.md's first row of households takes 27 s where it
says 39 s. The inputs come from this `shop.py`:

    import itertools, random, sys
    baskets, households, usual, keep, others = map(int, sys.argv[1:])
    random.seed(1)
    weights = list(itertools.accumulate(1 / (n + 8) for n in range(30000)))
    names = [f"p{n}" for n in range(30000)]
    def draw(k): return random.choices(names, cum_weights=weights, k=k)
    lists = [list(dict.fromkeys(draw(4 * usual)))[:usual] for _ in range(households)]
    for _ in range(baskets):
        kept = [p for p in random.choice(lists) if random.random() * 100 < keep]
        print(",".join(kept + draw(others)))

### Bug 1: households with a large usual shop take nearly three minutes
- **Input.** `python3 shop.py 2000000 20000 100 90 2 > in`, then `baskets pack in -o out`. That's 2
  million baskets from 20,000 households, each of which rebuys 90% of its 100 products (966 MB).
- **Right answer.** Under a minute. Rule 6 in NOTES.md covers households that rebuy their shopping,
  sets no size of basket, and puts the minute before the size of the file.
- **What it did.** `pack` took 166 s. With 1,000 households, `pack` took 154 s and `train` 179 s,
  though packing those baskets with a table takes 5 s.
- **Where it starts.** Ninety items is a big weekly shop. With a like generator, 2 million baskets of
  about 60 items took 27 to 66 s, 5 million of 38 items took 62 s, and 1 million of 92 items from 200
  households took 95 s.

### Bug 2: 11 MB of long, similar orders takes nearly two minutes
- **Input.** `python3 shop.py 2000 1 1000 95 0 > in`, then `baskets pack in -o out`. That's 2,000
  orders, each 95% of one list of 1,000 products, as when a chain's branches restock.
- **Right answer.** Seconds. NOTES.md says that learning hurries after a set amount of work, and
  this isn't one of the three slow kinds that README.md lists.
- **What it did.** It took 106 s, against 0.2 s with a table. The first 500 orders take 7 s, and the
  first 1,000 take 37 s. With a like generator, 100,000 orders from 100 lists of 400 products hadn't
  finished when I stopped it at 130 s.

### For the owner to decide
1. **Stopping early can cost 30 times the size, with no word in the report.**
   `shop.py 2000000 400 60 100 0` gives 2 million repeats of 400 fixed baskets. They pack into
   113.5 MB, in 22 s. With the table from their first 50,000 lines (learned in 2 s, and under
   0.2 MB), they take 3.7 MB. NOTES.md lets learning stop early, but the worst loss that README.md
   shows is 23%.
2. **Two exports joined by `cat` gain a basket that nobody bought,** if they have no quantity column.
   The second header is read as a row, so `unpack` gives `receipt,card,product,1`, and `--lines` gives
   `product`. `pack` exits with 0. Should a repeated header be refused or skipped?
3. **Empty input replaces an archive.** In `baskets unpack mistyped.bsk | baskets pack - -o old.bsk`,
   the first command fails, and the second saves 0 baskets over old.bsk and exits with 0. Its report
   does say "Packed 0 baskets".
4. **One name with a comma or `*` stops `--lines` for a whole archive.** That's the open question in
   NOTES.md, and it works as described there.
