#!/usr/bin/env python3
# Works out the plan and its blends from the rules in README.md and NOTES.md, and compares what the
# built program prints. The liars are silent or stubborn, so that every record is known.
import collections
import itertools
import math
import random
import statistics
import time
from dataclasses import dataclass
from fractions import Fraction

from geometry import clip, hull, intersect, turn
from harness import draw_council, read_nodes, rows, run, written


def shown(mix):
    return f"({', '.join(map(str, mix))})"


def numbered(nodes):
    return ",".join(map(str, nodes))


def gap(mix, aim):
    return max(abs(share - wanted) for share, wanted in zip(mix, aim))


def in_steps(area, steps):
    xs, ys, _ = (
        range(math.ceil(min(shares) * steps), math.floor(max(shares) * steps) + 1)
        for shares in zip(*area)
    )
    mixes = (tuple(Fraction(n, steps) for n in (x, y, steps - x - y)) for x in xs for y in ys)
    return [mix for mix in mixes if intersect([mix], area)]


def backed_area(proposals, omissions):
    area = hull(mix for mix in proposals.values())
    for omitted in omissions:
        area = intersect(area, hull(mix for node, mix in proposals.items() if node not in omitted))
    return area


def best(mixes, aim):
    return min(mixes, key=lambda mix: (gap(mix, aim), mix[2], mix[1]))


def nearest(area, aim):
    """Where one miss is the largest, the gap is linear, so it's least at a corner of that part."""
    def miss(point, at, sign):
        return sign * (point[at] - aim[at])

    ways = list(itertools.product(range(3), [1, -1]))
    corners = []
    for way in ways:
        part = area
        for other in ways:
            part = clip(part, lambda point: miss(point, *way) - miss(point, *other))
        corners += part
    return best(corners, aim)


def choose(area, aim, steps):
    exact = nearest(area, aim)
    allowed = gap(exact, aim) + Fraction(2, steps)
    near = area
    for at, wanted in enumerate(aim):
        near = clip(near, lambda point: allowed + (point[at] - wanted))
        near = clip(near, lambda point: allowed - (point[at] - wanted))
    return best(in_steps(near, steps) or [exact], aim)


def change(current, plan):
    changes = [new - old for old, new in zip(current, plan)]
    return shown(f"+{by}" if by > 0 else by for by in changes) if any(changes) else "none"


def mixes_near(plan, steps):
    """Each is up to a step and a half away, in half steps."""
    moves = (move for move in itertools.product(range(-3, 4), repeat=3) if sum(move) == 0)
    moved = (tuple(old + Fraction(by, 2 * steps) for old, by in zip(plan, move)) for move in moves)
    return [mix for mix in moved if min(mix) >= 0]


def weights(mixes, plan):
    if len(mixes) == 3:
        a, b, c = mixes
        parts = (turn(plan, b, c), turn(a, plan, c), turn(a, b, plan))
        return [part / turn(a, b, c) for part in parts]
    if len(mixes) == 2:
        return [gap(plan, other) / gap(*mixes) for other in reversed(mixes)]
    return [1]


@dataclass
class Model:
    """What the nodes work out before they look at a current mix."""
    steps: int
    first: dict  # round 1's record
    missing: list
    omissions: list
    area: list
    aim: tuple
    usual: tuple


def model_of(council, rounds, steps):
    """`rounds` has the text of each round, which shows the mixes that go into the last."""
    first = {node: mix for node, mix in council.proposals.items() if council.lies[node] != "silent"}
    last = dict(first)
    for text in rounds[:-1]:
        for paragraph in text.split("  As ")[1:]:
            [(_, [mix])] = rows("new mix", paragraph)
            last.update((node, mix) for node in read_nodes(paragraph.splitlines()[0]))

    missing = [node for node in council.proposals if node not in first]
    omissions = list(itertools.combinations(first, council.liars - len(missing)))
    area = backed_area(first, omissions)
    aim = tuple(statistics.median(shares) for shares in zip(*last.values()))
    return Model(steps, first, missing, omissions, area, aim, choose(area, aim, steps))


def fate(model, current):
    if gap(current, model.usual) > Fraction(1, model.steps):
        return "too far"
    return "kept" if intersect([current], model.area) else "not backed"


def expected_rows(model, current):
    first, area = model.first, model.area
    plan = current if current and fate(model, current) == "kept" else model.usual

    for mix in dict.fromkeys(first.values()):
        yield f"from {numbered(node for node in first if first[node] == mix)}", shown(mix)
    if model.missing:
        yield "missing", numbered(model.missing)
    yield "backed area", " ".join(map(shown, area))
    if current:
        yield "current", shown(current) + ("" if intersect([current], area) else "  not backed")
    yield "adopt", shown(plan) + ("" if in_steps([plan], model.steps) else "  not in steps")
    if current:
        yield "change", change(current, plan)
    yield "off the aim by", str(gap(plan, model.aim))

    sets = [nodes for count in (1, 2, 3) for nodes in itertools.combinations(first, count)]
    blends = [nodes for nodes in sets if intersect([plan], hull(map(first.get, nodes)))]
    taken = {next(nodes for nodes in blends if not set(nodes) & set(out)) for out in model.omissions}
    for nodes in sorted(taken, key=blends.index):
        portions = zip(weights([first[node] for node in nodes], plan), nodes)
        yield "blend", " + ".join(f"{weight} of node {node}" for weight, node in portions)


def check(council, steps, rng, current_rng):
    """Checks the usual plan and three current mixes near it, and returns those mixes' fates."""
    command = ["--tolerance", rng.choice(["0.7", "0.5", "0.25"])]
    command += ["--network", rng.choice(["steady", "jittery", "hostile"]), *council.arguments()]
    title, opening, *rounds, closing = run(command).split("\n\n")
    model = model_of(council, rounds, steps)

    command += ["--plan", f"1/{steps}"]
    currents = current_rng.choices(mixes_near(model.usual, steps), k=3)
    for current in [None, *currents]:
        arguments = command + (["--current", written(current)] if current else [])
        *before, printed = run(arguments).split("\n\n")
        assert before == [title, opening, closing.rstrip("\n")], arguments

        # Python's fractions don't say how to round the percentages, so those are left out.
        heading, *lines = printed.splitlines()
        [adopted] = [line.split(" = ")[1] for line in lines if " = " in line]
        lines = [line[:18] + adopted if " = " in line else line for line in lines]
        expected = expected_rows(model, current)
        assert heading == f"Plan in steps of {Fraction(1, steps)}"
        assert lines == [f"  {label:15} {value}" for label, value in expected], arguments

    return [fate(model, current) for current in currents]


def check_drawn_councils(rng, current_rng):
    fates = collections.Counter()

    # Quarters often coincide or fall in line, and hundredths seldom do.
    for whole, steps, liars in itertools.product([4, 100, 10**30], [1, 4, 7, 100, 10_000], range(3)):
        lies = rng.choices(["silent", "stubborn", "stubborn", None], k=liars)
        council = draw_council(rng, 4 * liars + rng.randint(1, 4), lies, whole)
        fates.update(check(council, steps, rng, current_rng))

    council = draw_council(rng, 13, ["stubborn", "stubborn", "silent"], 100)
    fates.update(check(council, 10_000, rng, current_rng))
    assert all(fates[outcome] >= 10 for outcome in ["kept", "too far", "not backed"]), fates


def seconds(arguments):
    start = time.monotonic()
    run(arguments)
    return time.monotonic() - start


def check_finest_step(rng):
    """Times it in an area that spans nearly every row, with fractions of 100 digits."""
    corners = [(1, 0, 0), (0, 1, 0), (0, 0, 1), (1, 1, 0), (0, 1, 1)]
    ratios = [[part * 10**100 + rng.randrange(10**97) for part in corner] for corner in corners]
    wide = [written(Fraction(part, sum(ratio)) for part in ratio) for ratio in ratios]
    wide += ["--liars", "0"]
    assert seconds([*wide, "--plan", "1/10000"]) - seconds(wide) < 1


def main():
    rng = random.Random(1)
    check_drawn_councils(rng, current_rng=random.Random(2))
    check_finest_step(rng)


main()
