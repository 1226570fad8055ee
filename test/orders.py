#!/usr/bin/env python3
# Runs the built program, $PROGRAM, on long orders among ordinary baskets.
import random
from packing import as_text, output_of, pack


def with_orders(text, count, size):
    random.seed(1)
    names = sorted({item.split("*")[0] for line in text.splitlines() for item in line.split(", ")})
    return text + as_text(random.sample(names, size) for _ in range(count))


# A year or two of weekly stock orders. The first file had 2.13 MB when it took minutes.
ordinary = output_of("generate", "100000", "--products", "30000")
seconds, size = pack(with_orders(ordinary, 52, 10_000))
assert seconds < 10 and size <= 2_343_000, (seconds, size)
seconds, _ = pack(with_orders(ordinary, 100, 10_000))
assert seconds < 10, seconds

# However half as many items again are dealt into orders, and however much of the shop each has,
# they take a few times the work and not hundreds.
for product_count in [3_000, 30_000, 100_000]:
    ordinary = output_of("generate", "100000", "--products", str(product_count))
    alone, _ = pack(ordinary)
    for size in [300, 1_001, 2_500, 10_000, 25_000]:
        if size > product_count:
            continue

        seconds, _ = pack(with_orders(ordinary, 500_000 // size, size))
        print(f"orders of {size} among {product_count} products: {seconds / alone:.0f}x the work")
        assert seconds < 15 * alone
