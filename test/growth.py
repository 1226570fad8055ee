#!/usr/bin/env python3
# Runs the built program, $PROGRAM, on shops of many shapes, at two sizes. Eight times the baskets
# and products should take about eight times the work, and far less than 64 times.
import itertools
from packing import work_of_packing

GROWTH = 8
MOST_GROWTH_OF_WORK = 24


# Every group of products is bought with the same staples, in one of `spread` numbers of baskets.
def shop(group_count, staple_count, group_size, spread):
    staples = [f"staple {i}" for i in range(staple_count)]
    for group in range(group_count):
        basket = staples + [f"p{group}.{i}" for i in range(group_size)]
        copies = 40 + group % spread
        yield (", ".join(basket) + "\n") * copies + "tea\n" * (5 * copies)


too_slow = 0
for shape in itertools.product([0, 1, 2], [1, 2], [1, 5]):
    large, small = (work_of_packing("".join(shop(n, *shape))) for n in [GROWTH * 2000, 2000])
    growth = large / small
    print(f"staples, group size and spread of {shape}: {growth:.0f} times the work")
    too_slow += growth > MOST_GROWTH_OF_WORK

assert too_slow == 0
