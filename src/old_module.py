"""The Python side of old_module.stet."""
import gc
import struct

import patch_order
from stet import Run

# Each cell is a tuple, and by default Python would look for garbage after every 700 of them.
gc.set_threshold(1_000_000)


def find_overlaps(shapes: list[bytes]) -> list[list[int]]:
    return patch_order.find_overlaps(list(struct.iter_unpack("<qq", shape)) for shape in shapes)


def merge_neighbors(colors: list[str]) -> list[Run]:
    return [Run(color, indexes) for color, indexes in patch_order.merge_neighbors(colors)]
