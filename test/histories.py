#!/usr/bin/env python3
"""Runs the built program on herds with a known history. Checks each verdict against that history,
and every figure against a plain version that shares nothing with the program."""
import math
import os
import re
import subprocess
import sys

sys.dont_write_bytecode = True
sys.path.insert(0, os.path.join(os.path.dirname(os.path.abspath(__file__)), "..", "demo"))
from simulate import simulate

TRUE_TREE = "((Lena,Yana),(Iberia,Botai))"


def plain_test(lines, tree, skips_damage):
    """Returns the numbers of sites and blocks, f4 and its standard error."""
    columns = [lines[0].split().index(name) for name in re.findall(r"\w+", tree)]
    blocks = {}
    for line in lines[1:]:
        fields = line.split()
        if "NA" in fields or (skips_damage and fields[2] == "1"):
            continue
        a, b, c, d = (float(fields[column]) for column in columns)
        blocks.setdefault((fields[0], (int(fields[1]) - 1) // 5_000_000), []).append((a - b) * (c - d))

    n, g = sum(map(len, blocks.values())), len(blocks)
    total = sum(map(sum, blocks.values()))
    f4 = total / n
    left_out = [(total - sum(block)) / (n - len(block)) for block in blocks.values()]
    variance = (g - 1) / g * sum((without - f4) ** 2 for without in left_out)
    return n, g, f4, math.sqrt(variance)


def check(lines, proposed, expected_verdict):
    report = subprocess.run(
        [os.environ["PROGRAM"], "--tree", proposed],
        input="".join(lines), text=True, stdout=subprocess.PIPE, check=True,
    ).stdout
    assert expected_verdict in report, report

    for section, skips_damage in zip(report.split("\n\n")[1:3], (False, True)):
        title, _, *rows, _ = section.splitlines()
        assert len(rows) == 3, report
        for row in rows:
            tree, f4, error, z, _ = row.split()
            sites, blocks, plain_f4, plain_error = plain_test(lines, tree, skips_damage)
            assert title.endswith(f": {sites:,} sites in {blocks} blocks"), (title, sites, blocks)
            assert abs(float(f4) - plain_f4) < 1e-8, (row, plain_f4)
            assert abs(float(error) - plain_error) < 1e-8, (row, plain_error)
            assert abs(float(z) - plain_f4 / plain_error) < 0.006, row


apart, mixed, damaged = (list(simulate(name, 100_000)) for name in ("apart", "mixed", "damaged"))
check(apart, TRUE_TREE, "not supported.\nThe proposed tree fits")
check(apart, "((Lena,Iberia),(Yana,Botai))", f"not supported.\nThe proposed tree is rejected, but {TRUE_TREE}")
check(damaged, TRUE_TREE, "not supported.\nThe result changes when the damage-prone sites are removed")
check(mixed, TRUE_TREE, "Verdict: mixing is supported.")
check(mixed, "((Yana,Lena),(Iberia,Botai))", "between Yana and Iberia, or Lena and Botai")

# With an outgroup, one tree only fits without the damage-prone sites because the rest are so few.
with_outgroup = [line[:-1] + ("\t0\n" if number else "\tOut\n") for number, line in enumerate(mixed)]
survey = subprocess.check_output(
    [os.environ["PROGRAM"], "--tree", "((Lena,Yana),(Iberia,Botai),Out)"], input="".join(with_outgroup), text=True
)
assert "  try ((Lena,Iberia),(Yana,Out)) (rejected with all sites)\n" in survey, survey
