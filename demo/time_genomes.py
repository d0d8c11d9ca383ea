#!/usr/bin/env python3
"""Times builds of the program on three whole horse genomes, each from a file and from a pipe.

usage: time_genomes.py FOLDER PROGRAM...

The tables take 3.5 GB, and are written to FOLDER unless they're there already. The programs take
turns, and all have to print the same report. Each time is the median of seven runs, in seconds.
"""
import os
import random
import statistics
import subprocess
import sys
import time

DIGITS = {"six": 6, "fifteen": 15, "binary": 1}
MISSING = (0.05, 0.15, 0.25, 0.35)
CHROMOSOMES = 31
SITES_PER_CHROMOSOME = 1_000_000
ROUNDS = 7


def observe(rng, frequency, missing, name):
    if rng.random() < missing:
        return "NA"
    copies = 1 if name == "binary" else rng.randint(1, 24)
    return f"{sum(rng.random() < frequency for _ in range(copies)) / copies:.{DIGITS[name]}g}"


def write_table(path, name):
    """Every chromosome has the same sites, which is quicker to make and no quicker to read."""
    rng, lines, position = random.Random(1), [], 0
    for _ in range(SITES_PER_CHROMOSOME):
        position += rng.randint(1, 149)
        frequency = rng.betavariate(0.8, 0.8)
        observed = "\t".join(observe(rng, frequency, missing, name) for missing in MISSING)
        lines.append(f"@\t{position}\t{int(rng.random() < 2 / 3)}\t{observed}\n")

    chromosome = "".join(lines).encode()
    with open(path, "wb") as table:
        table.write(b"chrom\tpos\tdamage\tA\tB\tC\tD\n")
        for number in range(1, CHROMOSOMES + 1):
            table.write(chromosome.replace(b"@", b"chr%d" % number))


def run(program, path, source):
    command = '"$0" -t "$1" "$2"' if source == "file" else 'cat "$2" | "$0" -t "$1"'
    start = time.perf_counter()
    report = subprocess.check_output(["sh", "-c", command, program, "((A,B),(C,D))", path])
    return time.perf_counter() - start, report


def main(folder, *programs):
    os.makedirs(folder, exist_ok=True)
    paths = {name: os.path.join(folder, f"{name}.tsv") for name in DIGITS}
    for name, path in paths.items():
        if not os.path.exists(path):
            write_table(path, name)

    loads = [(source, name) for source in ("file", "pipe") for name in DIGITS]
    times, reports = {}, {}
    for _ in range(ROUNDS):
        for source, name in loads:
            for program in programs:
                seconds, report = run(program, paths[name], source)
                assert report == reports.setdefault(name, report), (program, source, name)
                times.setdefault((program, source, name), []).append(seconds)

    for program in programs:
        medians = [statistics.median(times[program, *load]) for load in loads]
        each = ", ".join(f"{source} {name} {median:.3f}" for (source, name), median in zip(loads, medians))
        print(f"{program}: {sum(medians):.2f} ({each})")


if __name__ == "__main__":
    if len(sys.argv) < 3:
        sys.exit(__doc__)
    main(*sys.argv[1:])
