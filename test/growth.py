#!/usr/bin/env python3
# Runs the built program, $PROGRAM, on shops of many shapes, at two sizes. Eight times the baskets
# and products should take about eight times the work, and far less than 64 times.
import itertools, os, resource, subprocess

GROWTH = 8
MOST_GROWTH_OF_WORK = 24


# Every group of products is bought with the same staples, in one of `spread` numbers of baskets.
def shop(group_count, staple_count, group_size, spread):
    staples = [f"staple {i}" for i in range(staple_count)]
    for group in range(group_count):
        basket = staples + [f"p{group}.{i}" for i in range(group_size)]
        copies = 40 + group % spread
        yield (", ".join(basket) + "\n") * copies + "tea\n" * (5 * copies)


# It's the processor's time on one core, which depends little on what else the machine is doing.
def work_of(lines):
    with open("baskets", "w") as file:
        file.writelines(lines)

    before = resource.getrusage(resource.RUSAGE_CHILDREN).ru_utime
    subprocess.run(
        [os.environ["PROGRAM"], "pack", "baskets", "-o", "packed"],
        env={**os.environ, "STET_CORES": "1"},
        stdout=subprocess.DEVNULL,
        check=True,
    )

    return resource.getrusage(resource.RUSAGE_CHILDREN).ru_utime - before


too_slow = 0
for shape in itertools.product([0, 1, 2], [1, 2], [1, 5]):
    growth = work_of(shop(GROWTH * 2000, *shape)) / work_of(shop(2000, *shape))
    print(f"staples, group size and spread of {shape}: {growth:.0f} times the work")
    too_slow += growth > MOST_GROWTH_OF_WORK

assert too_slow == 0
