#!/usr/bin/env python3
# Works out every polygon that the built program prints, by other means than the program's, and
# follows each honest node's mix from its proposal through the rounds to the final list.
import itertools
import random
import re
from fractions import Fraction

from geometry import clip, hull, intersect
from harness import draw_council, read_mixes, read_nodes, rows, run


def spread(mixes):
    return max(max(shares) - min(shares) for shares in zip(*mixes))


def check_paragraph(text, liars, proposed, histories, leeway):
    """Returns the new mix. Notes what the liars proposed, so that the next paragraph has to agree."""
    view = {node: mix for nodes, [mix] in rows("from", text) for node in nodes}
    for node, mix in view.items():
        assert proposed.setdefault(node, mix) == mix, text

    polygons = [
        (omitted, hull(mix for node, mix in view.items() if node not in omitted))
        for omitted in itertools.combinations(sorted(view), liars)
    ]
    assert rows("without", text) == (polygons if liars else []), text

    area = hull(view.values())
    for _, corners in polygons:
        area = intersect(area, corners)
    assert rows("common area", text) == [((), area)], text

    [(_, [mix])] = rows("new mix", text)
    if "shortened" in text:
        for at, share in enumerate(mix):
            area = clip(area, lambda point: leeway + (point[at] - share))
            area = clip(area, lambda point: leeway - (point[at] - share))
        assert area, text
        for held in histories:
            assert intersect([mix], hull(held + area)) == [mix], text
    else:
        assert intersect([mix], area) == [mix], text
    return mix


def check(size, lies, network, whole, round_count=2):
    """Returns what the program printed."""
    tolerance = Fraction(7, 10) ** round_count
    council = draw_council(random.Random(size), size, lies, whole)
    command = ["--tolerance", str(tolerance), "--network", network, *council.arguments()]
    printed = run(command)
    assert run(command) == printed

    _, opening, *rounds, closing = printed.split("\n\n")
    mixes = council.honest()
    assert rows("node", opening) == [((node,), [mix]) for node, mix in council.proposals.items()]
    assert rows("honest polygon", opening) == [((), hull(mixes.values()))]
    assert len(rounds) == round_count

    held = {node: [mix] for node, mix in mixes.items()}
    for at, text in enumerate(rounds):
        leeway = Fraction(1, 10**9 * 2**at)
        proposed, moved = dict(mixes), []
        for paragraph in text.split("  As ")[1:]:
            nodes = read_nodes(paragraph.splitlines()[0])
            histories = [held[node] for node in nodes]
            mix = check_paragraph(paragraph, len(lies), proposed, histories, leeway)
            moved += [(node, mix) for node in nodes]
        assert sorted(node for node, _ in moved) == sorted(mixes), text

        # The proof that the nodes converge takes this for granted.
        for (_, one), (_, other) in itertools.combinations(rows("common area", text), 2):
            assert intersect(one, other), text

        mixes = dict(moved)
        for node, mix in moved:
            held[node].append(mix)
        assert text.endswith(f"now differ by {spread(mixes.values())}"), text

    finals = re.findall(r"node (\d+) .* = (.*)", closing)
    assert [(int(node), *read_mixes(mix)) for node, mix in finals] == sorted(mixes.items())
    assert re.search(r"differ by .* = (.*)", closing)[1] == str(spread(mixes.values()))
    return printed


# Quarters often coincide or fall in line, and hundredths seldom do.
for network, whole in itertools.product(["steady", "jittery", "hostile"], [4, 100]):
    check(3, [], network, whole)
    check(8, ["two-faced"], network, whole)
    check(9, ["stubborn", "forger"], network, whole)
    check(11, ["two-faced", "silent"], network, whole)
check(13, ["stubborn", "forger", "two-faced"], "hostile", 100)
check(9, ["stubborn", "stubborn"], "hostile", 10**12, round_count=6)
assert "shortened" in check(5, ["stubborn"], "hostile", 10**30, round_count=6)
