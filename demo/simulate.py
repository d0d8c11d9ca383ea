#!/usr/bin/env python3
"""Prints made-up frequencies for four herds whose true tree is ((Lena,Yana),(Iberia,Botai)).

usage: simulate.py HISTORY [SITES]

HISTORY is one of:
  apart    the herds never met again
  mixed    a quarter of Yana's ancestry came from Iberia
  damaged  they never met again, but decay makes Yana and Iberia look alike at damage-prone sites
"""
import random
import sys

CHROMOSOMES = 31
CHROMOSOME_BASES = 75_000_000
SAMPLED_COPIES = 12


def drift(rng, frequency):
    frequency = min(max(frequency, 0.001), 0.999)
    return rng.betavariate(15 * frequency, 15 * (1 - frequency))


def observe(rng, frequency):
    if rng.random() < 0.12:
        return "NA"
    copies = rng.randint(2, SAMPLED_COPIES)
    return f"{sum(rng.random() < frequency for _ in range(copies)) / copies:.6g}"


def simulate(history, sites):
    rng = random.Random(1)
    yield "chrom\tpos\tdamage\tLena\tYana\tIberia\tBotai\n"
    for site in range(sites):
        chromosome, offset = divmod(site * CHROMOSOMES * CHROMOSOME_BASES // sites, CHROMOSOME_BASES)
        is_damage_prone = rng.random() < 0.6
        root = rng.uniform(0.05, 0.95)
        east, west = drift(rng, root), drift(rng, root)
        lena, yana, iberia, botai = (drift(rng, parent) for parent in (east, east, west, west))
        if history == "mixed":
            yana = 0.75 * yana + 0.25 * iberia
        if history == "damaged" and is_damage_prone:
            yana, iberia = (frequency + 0.12 * (1 - frequency) for frequency in (yana, iberia))
        observed = "\t".join(observe(rng, frequency) for frequency in (lena, yana, iberia, botai))
        yield f"chr{chromosome + 1}\t{offset + 1}\t{int(is_damage_prone)}\t{observed}\n"


if __name__ == "__main__":
    if len(sys.argv) not in (2, 3) or sys.argv[1] not in ("apart", "mixed", "damaged"):
        sys.exit(__doc__)
    sys.stdout.writelines(simulate(sys.argv[1], int(sys.argv[2]) if len(sys.argv) == 3 else 100_000))
