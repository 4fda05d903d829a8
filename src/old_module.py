"""The Python side of old_module.stet."""
import gc
import struct
from functools import reduce

import patch_order
from stet import Step

# Each cell is a tuple, and by default Python would look for garbage after every 700 of them.
gc.set_threshold(1_000_000)


def overlaps_in(piece):
    return patch_order.find_overlaps(list(struct.iter_unpack("<qq", shape)) for shape in piece)


def joined(overlaps, more):
    return [sorted({*first, *second}) for first, second in zip(overlaps, more, strict=True)]


def find_overlaps(pieces: list[list[bytes]]) -> list[list[int]]:
    return reduce(joined, map(overlaps_in, pieces))


def merge_neighbors(colors: list[str]) -> list[Step]:
    return [Step(color, indexes) for color, indexes in patch_order.merge_neighbors(colors)]
