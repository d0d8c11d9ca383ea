#!/usr/bin/env python3
"""Gives the built program one table of several pieces, from every kind of source. A table that's
rewritten so that no line is ordinary goes to the slower readers, and has to give the same report."""
import os
import random
import subprocess

rng = random.Random(1)
HEADER = "chrom\tpos\tdamage\tA\tB\tC\tD\n"
SOURCES = [
    '"$PROGRAM" -t "$0" "$@" table',
    'STET_CORES=1 "$PROGRAM" -t "$0" "$@" table',
    '"$PROGRAM" -t "$0" "$@" < table',
    'cat table | "$PROGRAM" -t "$0" "$@"',
    'rm -f fifo; mkfifo fifo; cat table > fifo & "$PROGRAM" -t "$0" "$@" fifo',
]


def frequency():
    copies = rng.randint(1, 24)
    return "NA" if rng.random() < 0.2 else f"{rng.randint(0, copies) / copies:.{rng.choice([1, 6, 15])}g}"


def outcomes(lines, ending="\n", options=()):
    with open("table", "w") as table:
        table.write(HEADER + "\n".join(lines) + ending)
    arguments = ["((A,B),(C,D))", *options]
    runs = [subprocess.run(["sh", "-c", source, *arguments], capture_output=True, text=True) for source in SOURCES]
    return {(run.returncode, run.stdout, run.stderr) for run in runs}


sites = [
    [f"chr{chromosome}", str(position), str(rng.randint(0, 1)), *(frequency() for _ in range(4))]
    for chromosome in (9, 10)
    for position in range(1, 120_000_000, 800)
]
lines = ["\t".join(site) for site in sites]

# A position with a leading zero isn't ordinary.
expected = outcomes(["\t".join([chromosome, "0" + position, *rest]) for chromosome, position, *rest in sites])
[(code, report, _)] = expected
assert code == 0 and "Read 300,000 sites" in report, expected
assert outcomes(lines) == expected
assert outcomes(rng.sample(lines, len(lines))) == expected

# Skipping a chromosome gives the report of the other lines, with one line more.
SKIP = ["--skip", "chr10,chr1"]
[(_, alone, _)] = outcomes(lines[:150_000])
skipped = {(0, alone.replace("long.\n", "long.\nSkipped: chr10 (150,000 sites), chr1 (0 sites).\n"), "")}
assert outcomes(lines, options=SKIP) == skipped
assert outcomes(rng.sample(lines, len(lines)), options=SKIP) == skipped

# A table that's cut short is refused, however many pieces come before the cut.
CUT_SHORT = "no newline at the end, so the table may be cut short (if it's whole, add one)"
assert outcomes(lines, ending="") == {(1, "", f"herdmix: line 300001: {CUT_SHORT}\n")}

# Sites that no sum would use are still checked, and the first bad one is named.
lines[250_000] = lines[290_000] = "chr10\t5\t0\tNA\t0\t0.12345678901x\t1"
first_bad = {(1, "", "herdmix: line 250002: field 6 has to be a frequency from 0 to 1, or NA\n")}
assert outcomes(lines) == outcomes(lines, ending="") == outcomes(lines, options=SKIP) == first_bad
