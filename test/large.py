#!/usr/bin/env python3
# Runs large groups through the built program, and checks what it prints with Python's own fractions.
import itertools
import random
from fractions import Fraction

from geometry import turn
from harness import draw_council, rows, run

LIES = ["stubborn", "forger", "two-faced", "silent"]


def check(size, liars, tolerance, whole=100):
    council = draw_council(random.Random(size), size, LIES[:liars], whole, liars_first=True)
    printed = run(["--tolerance", str(tolerance), *council.arguments()])

    honest = council.honest().values()
    sides = [
        (a, b)
        for a, b in itertools.permutations(honest, 2)
        if all(turn(a, b, c) >= 0 for c in honest)
    ]
    moves = [mix for _, [mix] in rows("new mix", printed)]
    finals = [mix for _, [mix] in rows("node.*=", printed)]
    assert moves and len(finals) == len(honest)
    for mix in moves + finals:
        assert sum(mix) == 1 and min(mix) >= 0, mix
        assert all(turn(a, b, mix) >= 0 for a, b in sides), mix
    for shares in zip(*finals):
        assert max(shares) - min(shares) <= tolerance, shares


check(size=17, liars=4, tolerance=Fraction(1, 100))
check(size=40, liars=1, tolerance=Fraction(1, 100))
check(size=9, liars=2, tolerance=Fraction(1, 10**30), whole=10**40)
