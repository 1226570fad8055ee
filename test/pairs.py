#!/usr/bin/env python3
# Runs the built program, $PROGRAM, on long baskets that have pairs to find.
import random
from packing import as_text, output_of, pack

# Too few repeats to show a list, so they're left to the pairs, which all tie.
seconds, _ = pack(as_text([[f"p{n}" for n in range(1000)]] * 7))
assert seconds < 3, seconds

# Each lamp comes with its own shade, whose name may sort beside it or far away.
for forms in [("lamp {}", "shade {}"), ("{} lamp", "{} shade")]:
    random.seed(1)
    orders = [random.sample(range(3000), 150) for _ in range(5000)]
    _, size = pack(as_text([form.format(n) for n in order for form in forms] for order in orders))
    assert size < 1_200_000, (forms, size)

for pair in [["apples", "yoghurt"], ["apples", "bananas"]]:
    random.seed(1)
    orders = [[f"p{n}" for n in random.sample(range(30_000), 130)] for _ in range(20_000)]
    pack(as_text(order + pair * (i % 2) for i, order in enumerate(orders)))
    report = output_of("train", "baskets", "-o", "table", "--top", "1")
    assert report.endswith(f"10,000  {', '.join(pair)}\n"), report
