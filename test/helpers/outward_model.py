"""A slow, plain model of --outward."""
from fractions import Fraction
from itertools import groupby

from .patches import Turn


def outward(turn):
    """Returns the turn with the same steps, each always going on to the nearest patch that's free."""
    patches, order = turn
    xs, ys = zip(*(cell for patch in patches for cell in patch.cells))
    middle_x, middle_y = Fraction(min(xs) + max(xs), 2), Fraction(min(ys) + max(ys), 2)
    distances = [min((x - middle_x) ** 2 + (y - middle_y) ** 2 for x, y in patch.cells) for patch in patches]
    shapes = [set(patch.cells) for patch in patches]

    sewn = []
    for _, step in groupby(order, lambda index: patches[index].color):
        left = sorted(step, key=lambda index: (distances[index], index))
        while left:
            free = (index for index in left if not any(lower < index and shapes[lower] & shapes[index] for lower in left))
            sewn.append(next(free))
            left.remove(sewn[-1])
    return Turn(patches, sewn)
