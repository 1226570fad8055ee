# What the Python scripts share.
import os, resource, subprocess

PROGRAM = os.environ["PROGRAM"]


def output_of(*args):
    return subprocess.run([PROGRAM, *args], stdout=subprocess.PIPE, check=True, text=True).stdout


# Returns the processor's seconds on one core, which depend little on what else the machine is
# doing.
def work_of_packing(text):
    with open("baskets", "w") as file:
        file.write(text)

    before = resource.getrusage(resource.RUSAGE_CHILDREN).ru_utime
    subprocess.run(
        [PROGRAM, "pack", "baskets", "-o", "packed", "--quiet"],
        env={**os.environ, "STET_CORES": "1"},
        check=True,
        timeout=60,
    )

    return resource.getrusage(resource.RUSAGE_CHILDREN).ru_utime - before


# Returns the work and the size of the file, which has to unpack to the same text. So the lines have
# to be in the standard order.
def pack(text):
    seconds = work_of_packing(text)
    assert output_of("unpack", "packed") == text
    return seconds, os.path.getsize("packed")


def as_text(baskets):
    return "".join(", ".join(sorted(basket)) + "\n" for basket in baskets)
