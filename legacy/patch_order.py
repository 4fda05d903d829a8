"""The class's old way of ordering a design: keep its order, and join neighbors of one color."""
from itertools import groupby


def find_overlaps(shapes):
    """Returns, for each shape, the earlier shapes that lie directly beneath one of its cells.

    A shape is a collection of (x, y) pairs. Where three shapes share a cell, the third lists only
    the second, which lists the first.
    """
    top = {}
    overlaps = []
    for index, shape in enumerate(shapes):
        overlaps.append(sorted({top[cell] for cell in shape if cell in top}))
        top.update(dict.fromkeys(shape, index))
    return overlaps


def merge_neighbors(colors):
    """Returns a (color, indexes) pair for each stretch of consecutive patches of one color."""
    return [(color, list(indexes)) for color, indexes in groupby(range(len(colors)), colors.__getitem__)]
