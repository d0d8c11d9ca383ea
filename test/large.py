#!/usr/bin/env python3
"""Pipes a whole genome's worth of sites, 31 million, through the built program. The products are so
large that their total doesn't fit in 64 bits."""
import os
import subprocess

# Each chromosome has 10 blocks of 100,000 sites. In each five sites, one is incomplete, and the
# other four have products of 1, 1, 1 and 0.5. The last of those is damage-prone.
PATTERN = ["0\t1\t0\t1\t0", "0\t0\t1\t0\t1", "0\t1\tNA\t0\t1", "0\t1.0\t0.0\t1\t0", "1\t0.75\t0.25\t1\t0"]
chromosome = "".join(f"@\t{50 * site + 1}\t{PATTERN[site % 5]}\n" for site in range(1_000_000)).encode()


def report_with(*options):
    program = subprocess.Popen(
        [os.environ["PROGRAM"], "--tree", "((A,B),(C,D))", *options], stdin=subprocess.PIPE, stdout=subprocess.PIPE
    )
    program.stdin.write(b"chrom\tpos\tdamage\tA\tB\tC\tD\n")
    for number in range(1, 32):
        program.stdin.write(chromosome.replace(b"@", b"chr%d" % number))
    report = program.communicate()[0].decode()
    assert program.returncode == 0
    return report


report = report_with()
for expected in [
    "Read 31,000,000 sites",
    "Present in all four groups: 24,800,000 sites in 310 blocks",
    "((A,B),(C,D))   0.87500000  0.00000000",
    "Without damage-prone sites: 18,600,000 sites in 310 blocks",
    "((A,B),(C,D))   1.00000000  0.00000000",
]:
    assert expected in report, (expected, report)

# A list may name thousands of scaffolds.
report = report_with("--skip", "chr1,chr31", "--skip", ",".join(f"chrUn_{number}" for number in range(5000)))
for expected in [
    "Read 29,000,000 sites",
    "Skipped: chr1 (1,000,000 sites), chr31 (1,000,000 sites), chrUn_0 (0 sites), ",
    "Present in all four groups: 23,200,000 sites in 290 blocks",
    "Without damage-prone sites: 17,400,000 sites in 290 blocks",
]:
    assert expected in report, (expected, report)
