"""Makes designs for the scripts. A design is a list of Shapes, until `text_of` writes it out."""
import random
from typing import NamedTuple

# The design of 40 patches in 8 colors that's the slowest to search, of those that were found. Each
# word is a stack of patches, from the bottom up, with a digit for each color.
SLOWEST_STACKS = "5435 1614 6050 046271 107 5153 25276 303572 4 75 2".split()


class Shape(NamedTuple):
    """A patch as a design file gives it. Its color is a number."""
    color: int
    x: int
    y: int
    rows: list[str]
    name: str = "p"


def text_of(shapes):
    lines = []
    for shape in shapes:
        lines += [f"patch {shape.name} c{shape.color} at {shape.x} {shape.y}", *shape.rows]
    return "\n".join(lines) + "\n"


def square(side):
    return ["#" * side] * side


def scattered(count, colors, room, side, seed=0):
    rng = random.Random(count + seed)
    return [
        Shape(rng.randrange(colors), rng.randrange(room), rng.randrange(room) - 9, square(side), f"p{number}")
        for number in range(count)
    ]


def slowest_stacks(side):
    """Returns those stacks side by side, made of squares."""
    return [Shape(int(digit), side * at, 0, square(side)) for at, stack in enumerate(SLOWEST_STACKS) for digit in stack]


def recolored(shapes, colors):
    return [shape._replace(color=colors[shape.color]) for shape in shapes]


def class_of(layout):
    """Returns thirty designs that `layout` draws, each in its own place and its own order of colors."""
    designs = []
    for pupil in range(30):
        rng = random.Random(pupil)
        colors, left, top = rng.sample(range(8), 8), rng.randrange(-9999, 9999), rng.randrange(-9999, 9999)
        shapes = recolored(layout(rng), colors)
        designs.append([shape._replace(x=left + shape.x, y=top + shape.y) for shape in shapes])
    return designs
