"""Reads a design file, without any of the program's own code. It expects one that has no mistakes."""
from typing import NamedTuple


class Patch(NamedTuple):
    name: str
    color: str
    cells: list[tuple[int, int]]


class Turn(NamedTuple):
    """A design's patches, and their indexes in the order in which they're sewn."""
    patches: list[Patch]
    order: list[int]

    def sewn(self):
        return [self.patches[index] for index in self.order]


def in_own_order(patches):
    return Turn(patches, list(range(len(patches))))


def read_patches(text):
    patches = []
    for words in map(str.split, text.splitlines()):
        if words and words[0] == "patch":
            _, name, color, _, left, top = words
            left, y = int(left), int(top)
            patches.append(Patch(name, color, []))
        elif words and words[0] != "//":
            patches[-1].cells.extend((left + x, y) for x, mark in enumerate(words[0]) if mark == "#")
            y += 1
    return patches
