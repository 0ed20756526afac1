#!/usr/bin/env python3
# Runs large groups through the built program, and checks what it prints with Python's own fractions.
import itertools
import os
import random
import re
import subprocess
from fractions import Fraction

LIES = ["stubborn:", "forger:", "two-faced:", "silent:"]


def random_mix(rng, whole):
    low, high = sorted(rng.randint(0, whole) for _ in range(2))
    return [Fraction(part, whole) for part in (low, high - low, whole - high)]


def read_mix(text):
    return [Fraction(share) for share in text.split(", ")]


def turn(a, b, c):
    return (b[0] - a[0]) * (c[1] - a[1]) - (b[1] - a[1]) * (c[0] - a[0])


def check(size, liars, tolerance, whole=100):
    rng = random.Random(size)
    mixes = [random_mix(rng, whole) for _ in range(size)]
    prefixes = LIES[:liars] + [""] * (size - liars)
    proposals = [prefix + ",".join(map(str, mix)) for prefix, mix in zip(prefixes, mixes)]
    options = ["--exact", "--liars", str(liars), "--tolerance", str(tolerance)]
    printed = subprocess.check_output([os.environ["PROGRAM"], *options, *proposals], text=True)

    honest = mixes[liars:]
    sides = [
        (a, b)
        for a, b in itertools.permutations(honest, 2)
        if all(turn(a, b, c) >= 0 for c in honest)
    ]
    moves = [read_mix(text) for text in re.findall(r"new mix +\((.*)\)", printed)]
    finals = [read_mix(text) for text in re.findall(r"= \((.*)\)", printed)]
    assert moves and len(finals) == len(honest)
    for mix in moves + finals:
        assert sum(mix) == 1 and min(mix) >= 0, mix
        assert all(turn(a, b, mix) >= 0 for a, b in sides), mix
    for shares in zip(*finals):
        assert max(shares) - min(shares) <= tolerance, shares


check(size=17, liars=4, tolerance=Fraction(1, 100))
check(size=40, liars=1, tolerance=Fraction(1, 100))
check(size=9, liars=2, tolerance=Fraction(1, 10**30), whole=10**40)
