"""The Python side of old_module.stet."""
import patch_order
from stet import Patch, Run


def find_overlaps(patches: list[Patch]) -> list[list[int]]:
    return patch_order.find_overlaps([(cell.x, cell.y) for cell in patch.cells] for patch in patches)


def merge_neighbors(patches: list[Patch]) -> list[Run]:
    colors = [patch.color for patch in patches]
    return [Run(color, indexes) for color, indexes in patch_order.merge_neighbors(colors)]
