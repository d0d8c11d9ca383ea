#!/usr/bin/env python3
"""Surveys simulated herds with the built program. Checks the verdicts against their history, and
each set against a run on its four columns alone. Then pipes in ten million sites of twelve groups."""
import os
import random
import re
import subprocess

PROGRAM = os.environ["PROGRAM"]
rng = random.Random(1)


def herds(node, frequency):
    """Lets a variant drift down a tree, and yields each herd's frequency."""
    frequency = min(max(frequency, 0.001), 0.999)
    frequency = rng.betavariate(15 * frequency, 15 * (1 - frequency))
    if isinstance(node, str):
        yield node, frequency
    else:
        for part in node:
            yield from herds(part, frequency)


def simulate(tree, columns, count, mixing=0):
    """Returns the fields of each site. `mixing` is how much of B's ancestry came from E."""
    sites = []
    for site in range(count):
        found = dict(herds(tree, rng.uniform(0.05, 0.95)))
        found["B"] += mixing * (found["E"] - found["B"])
        observed = ["NA" if rng.random() < 0.1 else f"{found.get(name, 0.5):.4f}" for name in columns]
        sites.append([f"chr{site * 20 // count}", str(rng.randint(1, 15_000_000)), str(rng.randint(0, 1)), *observed])
    return sites


def newick(node):
    return node if isinstance(node, str) else f"({','.join(map(newick, node))})"


def header(columns):
    return "chrom pos damage " + " ".join(columns) + "\n"


def run(tree, columns, sites, command='"$0" -t "$1" table'):
    with open("table", "w") as table:
        table.write(header(columns) + "".join(" ".join(site) + "\n" for site in sites))
    return subprocess.check_output(["sh", "-c", command, PROGRAM, tree], text=True)


def rows_of(report):
    return [line.split(maxsplit=7) for line in report.splitlines() if line.startswith("  ((")]


SIX, COLUMNS = ((("A", "B"), "C"), (("D", "E"), "F")), "FXDBECAY"
apart, mixed = simulate(SIX, COLUMNS, 30_000), simulate(SIX, COLUMNS, 90_000, mixing=0.3)
assert [row[7] for row in rows_of(run(newick(SIX), COLUMNS, apart))] == ["fits"] * 15
wrong = run("(((A,D),C),((B,E),F))", COLUMNS, apart)
assert "try ((A,B),(D,C))" in wrong and wrong.endswith("not supported in any of the 15 sets.\n"), wrong

# The table has two pieces, and each block has several runs of sites.
report = run(newick(SIX), COLUMNS, mixed)
assert report.endswith("In every such set: B.\n"), report
assert run(newick(SIX), COLUMNS, mixed, 'STET_CORES=1 "$0" -t "$1" table') == report
assert run(newick(SIX), COLUMNS, rng.sample(mixed, len(mixed)), 'cat table | "$0" -t "$1"') == report
for tree, sites, f4, z, undamaged, undamaged_f4, undamaged_z, result in rows_of(report):
    groups = re.findall(r"\w", tree)
    fields = [0, 1, 2] + [3 + COLUMNS.index(group) for group in groups]
    alone = run(tree, groups, [[site[field] for field in fields] for site in mixed])
    assert re.findall(r": ([\d,]+) sites in", alone) == [sites, undamaged], (tree, alone)
    assert [(row[1], row[3]) for row in rows_of(alone)[::3]] == [(f4, z), (undamaged_f4, undamaged_z)], (tree, alone)
    assert result != "mixing" or "Verdict: mixing is supported." in alone, (tree, alone)


def survey_copies(tree, lines, copies):
    """Pipes in the same lines many times."""
    program = subprocess.Popen([PROGRAM, "-t", tree], stdin=subprocess.PIPE, stdout=subprocess.PIPE)
    program.stdin.write(header("ABCDEFGHIJKL").encode())
    for _ in range(copies):
        program.stdin.write(lines)
    report = program.communicate()[0].decode()
    assert program.returncode == 0
    return report


# Copies of the same sites multiply the counts, and leave each f4 and Z as it was.
TWELVE = (SIX, (("G", "H"), "I"), (("J", "K"), "L"))
sites = simulate(TWELVE, "ABCDEFGHIJKL", 20_000)
lines = "".join(" ".join(site) + "\n" for site in rng.sample(sites, len(sites))).encode()
small = survey_copies(newick(TWELVE), lines, 50)
large = survey_copies(newick(TWELVE), lines, 500)
assert "Read 10,000,000 sites" in large and large.endswith("not supported in any of the 495 sets.\n"), large
for row, large_row in zip(rows_of(small), rows_of(large), strict=True):
    for count in (1, 4):
        row[count] = f"{10 * int(row[count].replace(',', '')):,}"
    assert row == large_row, (row, large_row)
