#!/usr/bin/env python3
# Runs the built program, $PROGRAM, on ordinary baskets with some very long orders among them.
import os, random, resource, subprocess

PROGRAM = os.environ["PROGRAM"]


def output_of(*args):
    return subprocess.run([PROGRAM, *args], stdout=subprocess.PIPE, check=True, text=True).stdout


# Returns the processor's seconds on one core, which depend little on what else the machine is
# doing, and the size of the file. The lines have to be in the standard order.
def pack(text):
    with open("baskets", "w") as file:
        file.write(text)

    before = resource.getrusage(resource.RUSAGE_CHILDREN).ru_utime
    subprocess.run(
        [PROGRAM, "pack", "baskets", "-o", "packed", "--quiet"],
        env={**os.environ, "STET_CORES": "1"},
        check=True,
        timeout=60,
    )

    seconds = resource.getrusage(resource.RUSAGE_CHILDREN).ru_utime - before
    assert output_of("unpack", "packed") == text
    return seconds, os.path.getsize("packed")


def with_orders(text, count, size):
    random.seed(1)
    names = sorted({item.split("*")[0] for line in text.splitlines() for item in line.split(", ")})
    return text + "".join(", ".join(sorted(random.sample(names, size))) + "\n" for _ in range(count))


# A year or two of weekly stock orders. The first file had 2.13 MB when it took minutes.
ordinary = output_of("generate", "100000", "--products", "30000")
seconds, size = pack(with_orders(ordinary, 52, 10_000))
assert seconds < 10 and size <= 2_343_000, (seconds, size)
seconds, _ = pack(with_orders(ordinary, 100, 10_000))
assert seconds < 10, seconds
