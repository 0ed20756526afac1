#!/usr/bin/env python3
# Works out the plan and its blends from the rules in README.md and NOTES.md, and compares what the
# built program prints. The liars are silent or stubborn, so that every record is known.
import collections
import functools
import itertools
import math
import os
import random
import statistics
import subprocess
import time
from fractions import Fraction

from geometry import clip, hull, intersect, read_mixes, read_nodes, rows, turn


def run(arguments):
    return subprocess.check_output([os.environ["PROGRAM"], "--exact", *arguments], text=True)


def written(mix):
    return ",".join(map(str, mix))


def shown(mix):
    return f"({', '.join(map(str, mix))})"


def numbered(nodes):
    return ",".join(map(str, nodes))


def gap(mix, aim):
    return max(abs(share - wanted) for share, wanted in zip(mix, aim))


def in_steps(area, steps):
    xs, ys, _ = (
        range(math.ceil(min(shares) * steps), math.floor(max(shares) * steps) + 1)
        for shares in zip(*area)
    )
    mixes = (tuple(Fraction(n, steps) for n in (x, y, steps - x - y)) for x in xs for y in ys)
    return [mix for mix in mixes if intersect([mix], area)]


@functools.cache
def backed_area(proposals, omissions):
    area = hull(mix for _, mix in proposals)
    for omitted in omissions:
        area = intersect(area, hull(mix for node, mix in proposals if node not in omitted))
    return area


def best(mixes, aim):
    return min(mixes, key=lambda mix: (gap(mix, aim), mix[2], mix[1]))


def nearest(area, aim):
    """Where one miss is the largest, the gap is linear, so it's least at a corner of that part."""
    def miss(point, at, sign):
        return sign * (point[at] - aim[at])

    ways = list(itertools.product(range(3), [1, -1]))
    corners = []
    for way in ways:
        part = area
        for other in ways:
            part = clip(part, lambda point: miss(point, *way) - miss(point, *other))
        corners += part
    return best(corners, aim)


@functools.cache
def choose(area, aim, steps):
    exact = nearest(list(area), aim)
    allowed = gap(exact, aim) + Fraction(2, steps)
    near = list(area)
    for at, wanted in enumerate(aim):
        near = clip(near, lambda point: allowed + (point[at] - wanted))
        near = clip(near, lambda point: allowed - (point[at] - wanted))
    return best(in_steps(near, steps) or [exact], aim)


def fate(current, choice, area, steps):
    if gap(current, choice) > Fraction(1, steps):
        return "too far"
    return "kept" if intersect([current], area) else "not backed"


def change(current, plan):
    changes = [new - old for old, new in zip(current, plan)]
    return shown(f"+{by}" if by > 0 else by for by in changes) if any(changes) else "none"


def mixes_near(plan, steps):
    """Each is up to a step and a half away, in half steps."""
    moves = (move for move in itertools.product(range(-3, 4), repeat=3) if sum(move) == 0)
    moved = (tuple(old + Fraction(by, 2 * steps) for old, by in zip(plan, move)) for move in moves)
    return [mix for mix in moved if min(mix) >= 0]


def weights(mixes, plan):
    if len(mixes) == 3:
        a, b, c = mixes
        parts = (turn(plan, b, c), turn(a, plan, c), turn(a, b, plan))
        return [part / turn(a, b, c) for part in parts]
    if len(mixes) == 2:
        return [gap(plan, other) / gap(*mixes) for other in reversed(mixes)]
    return [1]


def expected_rows(first, last, size, liars, steps, current):
    missing = [node for node in range(1, size + 1) if node not in first]
    omissions = tuple(itertools.combinations(first, liars - len(missing)))
    area = backed_area(tuple(first.items()), omissions)
    aim = tuple(statistics.median(shares) for shares in zip(*last))
    plan = choose(tuple(area), aim, steps)

    for mix in dict.fromkeys(first.values()):
        yield f"from {numbered(node for node in first if first[node] == mix)}", shown(mix)
    if missing:
        yield "missing", numbered(missing)
    yield "backed area", " ".join(map(shown, area))
    if current:
        yield "current", shown(current) + ("" if intersect([current], area) else "  not backed")
        outcome = fate(current, plan, area, steps)
        fates[outcome] += 1
        plan = current if outcome == "kept" else plan
    yield "adopt", shown(plan) + ("" if in_steps([plan], steps) else "  not in steps")
    if current:
        yield "change", change(current, plan)
    yield "off the aim by", str(gap(plan, aim))

    sets = [nodes for count in (1, 2, 3) for nodes in itertools.combinations(first, count)]
    blends = [nodes for nodes in sets if intersect([plan], hull(map(first.get, nodes)))]
    taken = {next(nodes for nodes in blends if not set(nodes) & set(out)) for out in omissions}
    for nodes in sorted(taken, key=blends.index):
        portions = zip(weights([first[node] for node in nodes], plan), nodes)
        yield "blend", " + ".join(f"{weight} of node {node}" for weight, node in portions)


def check(rng, size, lies, whole, steps):
    cuts = [sorted(rng.randint(0, whole) for _ in range(2)) for _ in range(size)]
    plans = [tuple(Fraction(part, whole) for part in (a, b - a, whole - b)) for a, b in cuts]
    prefixes = lies + [""] * (size - len(lies))
    rng.shuffle(prefixes)
    command = ["--liars", str(len(lies)), "--tolerance", rng.choice(["0.7", "0.5", "0.25"])]
    command += ["--network", rng.choice(["steady", "jittery", "hostile"])]
    command += [prefix + written(plan) for prefix, plan in zip(prefixes, plans)]

    title, opening, *rounds, closing = run(command).split("\n\n")
    first = {at + 1: plan for at, plan in enumerate(plans) if prefixes[at] != "silent:"}
    last = dict(first)
    for text in rounds[:-1]:
        for paragraph in text.split("  As ")[1:]:
            [(_, [mix])] = rows("new mix", paragraph)
            last.update((node, mix) for node in read_nodes(paragraph.splitlines()[0]))

    command += ["--plan", f"1/{steps}"]
    [(_, [usual])] = rows("adopt.*=", run(command))
    for current in [None, *current_rng.choices(mixes_near(usual, steps), k=3)]:
        arguments = command + (["--current", written(current)] if current else [])
        *before, printed = run(arguments).split("\n\n")
        assert before == [title, opening, closing.rstrip("\n")], arguments

        # Python's fractions don't say how to round the percentages, so those are left out.
        heading, *lines = printed.splitlines()
        [adopted] = [line.split(" = ")[1] for line in lines if " = " in line]
        lines = [line[:18] + adopted if " = " in line else line for line in lines]
        expected = expected_rows(first, last.values(), size, len(lies), steps, current)
        assert heading == f"Plan in steps of {Fraction(1, steps)}"
        assert lines == [f"  {label:15} {value}" for label, value in expected], arguments


def seconds(arguments):
    start = time.monotonic()
    run(arguments)
    return time.monotonic() - start


current_rng = random.Random(2)
fates = collections.Counter()

# Quarters often coincide or fall in line, and hundredths seldom do.
rng = random.Random(1)
for whole, steps, liars in itertools.product([4, 100, 10**30], [1, 4, 7, 100, 10_000], range(3)):
    lies = rng.choices(["silent:", "stubborn:", "stubborn:", ""], k=liars)
    check(rng, 4 * liars + rng.randint(1, 4), lies, whole, steps)
check(rng, 13, ["stubborn:", "stubborn:", "silent:"], 100, 10_000)
assert all(fates[outcome] >= 10 for outcome in ["kept", "too far", "not backed"]), fates

# The finest step, in an area that spans nearly every row, with fractions of 100 digits.
corners = [(1, 0, 0), (0, 1, 0), (0, 0, 1), (1, 1, 0), (0, 1, 1)]
ratios = [[part * 10**100 + rng.randrange(10**97) for part in corner] for corner in corners]
wide = [written(Fraction(part, sum(ratio)) for part in ratio) for ratio in ratios]
wide += ["--liars", "0"]
assert seconds([*wide, "--plan", "1/10000"]) - seconds(wide) < 1
