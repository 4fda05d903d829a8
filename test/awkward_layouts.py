#!/usr/bin/env python3
"""Checks that no layout takes the built program much longer than as many dots scattered at random."""
import math
import os
import random
import resource
import subprocess


def seconds_for(dots):
    """Returns the processor time for a design of (color, x, y) dots."""
    design = "".join(f"patch dot {color} at {x} {y}\n#\n" for color, x, y in dots)
    before = resource.getrusage(resource.RUSAGE_CHILDREN).ru_utime
    subprocess.run([os.environ["PROGRAM"], "-"], input=design, text=True, stdout=subprocess.DEVNULL, check=True)
    return resource.getrusage(resource.RUSAGE_CHILDREN).ru_utime - before


def check_time(arrange, count, layouts):
    usual = seconds_for(arrange(scattered(count)))
    for layout in layouts:
        seconds = seconds_for(arrange(layout(count)))
        print(f"{layout.__name__} {arrange.__name__}: {seconds:.2f} s against {usual:.2f} s", flush=True)
        assert seconds < 3 * usual + 1


def scattered(count):
    rng = random.Random(count)
    return [(rng.randrange(300), rng.randrange(300)) for _ in range(count)]


def shrinking_gaps(count):
    return [(number * (number + 1) // 2, 0) for number in range(count, 0, -1)]


def line_with_a_stray(count):
    return [(2 * number, 0) for number in range(count)] + [(0, 0), (2 * count, 0)]


def growing_gaps(count):
    return shrinking_gaps(count)[::-1]


def spiral(count):
    turns = range(count, 0, -1)
    return [(round(9 * turn * math.cos(turn / 5)), round(9 * turn * math.sin(turn / 5))) for turn in turns]


def rows(count):
    return [(number % 40, number // 40) for number in range(count)]


def shuffled_line(count):
    return [(x, 0) for x in random.Random(count).sample(range(count), count)]


def in_one_step(places):
    return [("red", x, y) for x, y in places]


def between_two_steps(places):
    """Red is threaded twice, once at each end of the dots, and any dot may go in either step."""
    (first, y), (last, last_y) = places[0], places[-1]
    start, end = (first + len(places) + 1, y), (last - 1, last_y)
    return [("red", *start), ("blue", *start), *in_one_step(places), ("blue", *end), ("red", *end)]


layouts = [shrinking_gaps, line_with_a_stray, growing_gaps, spiral, rows, shuffled_line]
check_time(between_two_steps, 800, layouts)
check_time(in_one_step, 5000, layouts)
