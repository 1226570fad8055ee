# Reviews

## 2027-01-08, at 6d27d76
Two bugs, both of speed. I found no wrong basket, no lost file and no panic.

**Tried.** About 3,700 random inputs against a model in Python, as lines and as CSV, with odd names
and numbers, voids, shuffled rows, another input's table, lookups, `--lines`, repacking on other
numbers of cores, and files cut short. Also links, full and closed outputs, piping the program into
itself, exports of 3 million receipts with UUIDs or the till last, 3 million different products, one
basket of 3 million, and about 30 shapes of shop.

The times are from four idle cores, on which README.md's first row of households takes 27 s where it
says 39 s. The inputs come from this `shop.py`:

    import itertools, random, sys
    baskets, households, usual, keep, others = map(int, sys.argv[1:])
    random.seed(1)
    weights = list(itertools.accumulate(1 / (n + 8) for n in range(30000)))
    names = [f"p{n}" for n in range(30000)]
    def draw(k): return random.choices(names, cum_weights=weights, k=k)
    lists = [list(dict.fromkeys(draw(4 * usual)))[:usual] for _ in range(households)]
    for _ in range(baskets):
        kept = [p for p in random.choice(lists) if random.random() * 100 < keep]
        print(",".join(kept + draw(others)))

### Bug 1: households with a large usual shop take nearly three minutes
- **Input.** `python3 shop.py 2000000 20000 100 90 2 > in`, then `baskets pack in -o out`. That's 2
  million baskets from 20,000 households, each of which rebuys 90% of its 100 products (966 MB).
- **Right answer.** Under a minute. Rule 6 in NOTES.md covers households that rebuy their shopping,
  sets no size of basket, and puts the minute before the size of the file.
- **What it did.** `pack` took 166 s. With 1,000 households, `pack` took 154 s and `train` 179 s,
  though packing those baskets with a table takes 5 s.
- **Where it starts.** Ninety items is a big weekly shop. With a like generator, 2 million baskets of
  about 60 items took 27 to 66 s, 5 million of 38 items took 62 s, and 1 million of 92 items from 200
  households took 95 s.

### Bug 2: 11 MB of long, similar orders takes nearly two minutes
- **Input.** `python3 shop.py 2000 1 1000 95 0 > in`, then `baskets pack in -o out`. That's 2,000
  orders, each 95% of one list of 1,000 products, as when a chain's branches restock.
- **Right answer.** Seconds. NOTES.md says that learning hurries after a set amount of work, and
  this isn't one of the three slow kinds that README.md lists.
- **What it did.** It took 106 s, against 0.2 s with a table. The first 500 orders take 7 s, and the
  first 1,000 take 37 s. With a like generator, 100,000 orders from 100 lists of 400 products hadn't
  finished when I stopped it at 130 s.

### For the owner to decide
1. **Stopping early can cost 30 times the size, with no word in the report.**
   `shop.py 2000000 400 60 100 0` gives 2 million repeats of 400 fixed baskets. They pack into
   113.5 MB, in 22 s. With the table from their first 50,000 lines (learned in 2 s, and under
   0.2 MB), they take 3.7 MB. NOTES.md lets learning stop early, but the worst loss that README.md
   shows is 23%.
2. **Two exports joined by `cat` gain a basket that nobody bought,** if they have no quantity column.
   The second header is read as a row, so `unpack` gives `receipt,card,product,1`, and `--lines` gives
   `product`. `pack` exits with 0. Should a repeated header be refused or skipped?
3. **Empty input replaces an archive.** In `baskets unpack mistyped.bsk | baskets pack - -o old.bsk`,
   the first command fails, and the second saves 0 baskets over old.bsk and exits with 0. Its report
   does say "Packed 0 baskets".
4. **One name with a comma or `*` stops `--lines` for a whole archive.** That's the open question in
   NOTES.md, and it works as described there.

## 2027-01-08, a second look, at 8cd199f
Three bugs, all in learning: two of speed, and one of missed bundles. I found no wrong basket and no
panic. The code is the same as at the review above, so its bugs are still open.

**Tried.** About 3,300 random shops with overlapping bundles of hundreds of products, baskets on both
sides of 128 items, and catalogues on both sides of 65,536 products. Each came back exactly, packed
the same on other numbers of cores, listed only bundles that save something, and gave a table that
stored another shop's baskets. Also signals while learning, a limit on file size, two saves at once,
an archive emptied while it's printed, joined archives, closed and non-blocking streams, odd file
names and lookup numbers, and about 30 more shapes of input, such as meal kits, small shops and a
catalogue of 2 million.

The times are from four cores whose speed varied. README.md's first row of households took 31 to
49 s on them, where it says 39 s.

### Bug 1: a few dozen very long baskets turn a quarter of a second into minutes
- **Input.** `baskets generate 100000 --products 30000 | python3 stock.py 52 10000 > in`, then
  `baskets pack in -o out`. That's 100,000 ordinary baskets and a year of weekly stock orders, each
  a different 10,000 of the products (22 MB). This is `stock.py`:

      import random, sys
      count, size = map(int, sys.argv[1:])
      random.seed(1)
      text = sys.stdin.read()
      names = sorted({item.split("*")[0] for line in text.splitlines() for item in line.split(", ")})
      print(text + "\n".join(", ".join(random.sample(names, size)) for _ in range(count)))

- **Right answer.** Seconds. The orders add only half as many items again, NOTES.md says that
  learning hurries after a set amount of work, and README.md doesn't list this as a slow kind.
- **What it did.** `pack` took 93 s and `train` 86 s, against 0.24 s without the orders. With 30
  orders `pack` took 28 s. With 100 it hadn't finished when I stopped it at 250 s, though that input
  packs with a table in 0.23 s.
- **Where it starts.** With a like generator, about 500 orders of 1,000 products added 1 s to a
  million baskets. Unlike in the first review's bug 2, the long baskets are few, and are alike only
  by chance.

### Bug 2: in long baskets, the products' names decide whether a bundle is found
- **Input.** `python3 pairs.py 150 'lamp {}' 'shade {}' > in`, then `baskets pack in -o out`. That's
  5,000 wholesale orders of 150 lamps each, in which every lamp comes with its own shade. This is
  `pairs.py`:

      import random, sys
      size, *forms = sys.argv[1:]
      random.seed(1)
      for _ in range(5000):
          picked = random.sample(range(3000), int(size))
          print(",".join(form.format(n) for n in picked for form in forms))

- **Right answer.** About 3,000 bundles and 1.15 MB, which is what the same baskets give with the
  names `'{} lamp' '{} shade'`. SPEC.md says that merging goes on while the description shrinks, and
  that the list has the bundles that saved the most. NOTES.md excuses only pairs that meet by chance,
  and hurrying. These pairs always meet, and the run takes under a second.
- **What it did.** It found 154 bundles and wrote 2.38 MB, with no warning. The best bundle in its
  list is two unrelated lamps with their shades, in 32 baskets, while each real pair is in about 250.
- **Where it starts.** With 120 lamps to an order it finds all 3,000. In 20,000 baskets of 130 random
  products `p0` to `p29999`, half of which also have `apples, yoghurt`, it says "No bundle was found
  that would make the file smaller". With `apples, bananas`, or with 120 others, it finds the pair,
  which saves over 90,000 bits.

### Bug 3: a small shop's regulars take over a minute, even with short baskets
- **Input.** In the first review's `shop.py`, change both `30000`s to `200`. Then run
  `python3 shop.py 3000000 1000 25 70 1 > in` and `baskets pack in -o out`. That's 3 million baskets
  of about 18 items, from 1,000 households that each rebuy 70% of their 25 products.
- **Right answer.** Under a minute, by rule 6. These households are of the size that README.md
  times, and unlike its "random half of 30 products", they have real habits.
- **What it did.** Three runs took 87, 82 and 67 s. With 30,000 products, it took 43 s.
- **Others like it.** With 100 products and `3000000 300 25 60 1`, it took 75 s. Four million baskets
  that are each 12 of the 40 products of one of 20 kinds of shopper took 83 s. The margin is small,
  so faster cores may pass.

### For the owner to decide
1. **Training again can make every archive unreadable.** Pack January with `--table shop.table`, and
   later run `baskets train february.txt -o shop.table`. That replaces the table and exits with 0,
   and January is then refused for good, unless the old table or its training baskets were kept.
   NOTES.md allows both halves. Should replacing a table need a flag, or README.md warn of it?
2. **A quantity column with another name turns voids into sales.** With the header
   `receipt,product,qty`, the rows `1,tea,5`, `1,wine,1` and `1,wine,-1` are stored as one tea and
   two wines. The only sign is "Skipped 1 column: qty", which `--quiet` leaves out.
3. **Tills that reuse receipt numbers have their baskets joined.** With the header
   `date,till,receipt,product`, receipt `0001` from two tills and two days becomes one basket, if the
   cards are blank or the same. README.md gives that rule, but the baskets can't be parted again.
4. **An export packed without `--csv` is accepted, and scrambled.** The row `2,9001,jam,2` comes
   back as `2*2, 9001, jam`, and the header becomes a basket. Should a first line that names
   `receipt` and `product` be refused without `--csv`?
