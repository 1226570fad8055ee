#!/usr/bin/env python3
# Runs the built program, $PROGRAM, on long orders, by themselves and among ordinary baskets.
import os, random, resource, subprocess

PROGRAM = os.environ["PROGRAM"]


def output_of(*args):
    return subprocess.run([PROGRAM, *args], stdout=subprocess.PIPE, check=True, text=True).stdout


# Returns the processor's seconds on one core, which depend little on what else the machine is
# doing, and the size of the file. The lines have to be in the standard order.
def pack(text):
    with open("baskets", "w") as file:
        file.write(text)

    before = resource.getrusage(resource.RUSAGE_CHILDREN).ru_utime
    subprocess.run(
        [PROGRAM, "pack", "baskets", "-o", "packed", "--quiet"],
        env={**os.environ, "STET_CORES": "1"},
        check=True,
        timeout=60,
    )

    seconds = resource.getrusage(resource.RUSAGE_CHILDREN).ru_utime - before
    assert output_of("unpack", "packed") == text
    return seconds, os.path.getsize("packed")


def as_text(baskets):
    return "".join(", ".join(sorted(basket)) + "\n" for basket in baskets)


def with_orders(text, count, size):
    random.seed(1)
    names = sorted({item.split("*")[0] for line in text.splitlines() for item in line.split(", ")})
    return text + as_text(random.sample(names, size) for _ in range(count))


# A year or two of weekly stock orders. The first file had 2.13 MB when it took minutes.
ordinary = output_of("generate", "100000", "--products", "30000")
seconds, size = pack(with_orders(ordinary, 52, 10_000))
assert seconds < 10 and size <= 2_343_000, (seconds, size)
seconds, _ = pack(with_orders(ordinary, 100, 10_000))
assert seconds < 10, seconds

# However half as many items again are dealt into orders, and however much of the shop each has,
# they take a few times the work and not hundreds.
for product_count in [3_000, 30_000, 100_000]:
    ordinary = output_of("generate", "100000", "--products", str(product_count))
    alone, _ = pack(ordinary)
    for size in [300, 1_001, 2_500, 10_000, 25_000]:
        if size > product_count:
            continue

        seconds, _ = pack(with_orders(ordinary, 500_000 // size, size))
        print(f"orders of {size} among {product_count} products: {seconds / alone:.0f}x the work")
        assert seconds < 15 * alone

# Too few repeats to show a list, so they're left to the pairs, which all tie.
seconds, _ = pack(as_text([[f"p{n}" for n in range(1000)]] * 7))
assert seconds < 3, seconds

# Each lamp comes with its own shade, whose name may sort beside it or far away.
for forms in [("lamp {}", "shade {}"), ("{} lamp", "{} shade")]:
    random.seed(1)
    orders = [random.sample(range(3000), 150) for _ in range(5000)]
    _, size = pack(as_text([form.format(n) for n in order for form in forms] for order in orders))
    assert size < 1_200_000, (forms, size)

for pair in [["apples", "yoghurt"], ["apples", "bananas"]]:
    random.seed(1)
    orders = [[f"p{n}" for n in random.sample(range(30_000), 130)] for _ in range(20_000)]
    pack(as_text(order + pair * (i % 2) for i, order in enumerate(orders)))
    report = output_of("train", "baskets", "-o", "table", "--top", "1")
    assert report.endswith(f"10,000  {', '.join(pair)}\n"), report
