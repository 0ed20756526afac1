# Draws councils, runs the built program, and reads what it prints. Nodes are numbered from 1.
import os
import re
import subprocess
from dataclasses import dataclass
from fractions import Fraction


@dataclass
class Council:
    liars: int  # how many the nodes allow for
    proposals: dict  # each node's mix
    lies: dict  # each node's kind of lie, or None if it's honest

    def honest(self):
        return {node: mix for node, mix in self.proposals.items() if not self.lies[node]}

    def arguments(self):
        prefixes = [f"{lie}:" if lie else "" for lie in self.lies.values()]
        proposals = [prefix + written(mix) for prefix, mix in zip(prefixes, self.proposals.values())]
        return ["--liars", str(self.liars), *proposals]


def draw_council(rng, size, lies, whole, liars_first=False):
    """Each share is some number over `whole`. A lie of None is a liar that's only allowed for."""
    cuts = [sorted(rng.randint(0, whole) for _ in range(2)) for _ in range(size)]
    mixes = [tuple(Fraction(part, whole) for part in (a, b - a, whole - b)) for a, b in cuts]
    seats = lies + [None] * (size - len(lies))
    if not liars_first:
        rng.shuffle(seats)
    return Council(len(lies), dict(enumerate(mixes, 1)), dict(enumerate(seats, 1)))


def written(mix):
    return ",".join(map(str, mix))


def run(arguments):
    return subprocess.check_output([os.environ["PROGRAM"], "--exact", *arguments], text=True)


def read_mixes(text):
    return [tuple(map(Fraction, mix.split(", "))) for mix in re.findall(r"\((.*?)\)", text)]


def rows(label, text):
    """Returns the nodes that each such row names, and the mixes that follow them."""
    found = re.findall(rf"^ +{label} ?([\d,]*) +(\(.*)", text, re.MULTILINE)
    return [(read_nodes(nodes), read_mixes(mixes)) for nodes, mixes in found]


def read_nodes(text):
    return tuple(map(int, re.findall(r"\d+", text)))
