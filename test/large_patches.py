#!/usr/bin/env python3
"""Checks that a class's queue of large patches takes the built program under 10 seconds."""
from helpers.large_class import check_large_class
from helpers.layouts import Shape, class_of, square


def target(width):
    return [Shape(n % 8, 2 * n, 2 * n, square(width - 4 * n)) for n in range(40)]


assert "(1,200,000 cells)" in check_large_class("targets that are alike", [target(200)] * 30)
check_large_class("targets that differ", class_of(lambda rng: target(rng.randint(196, 201))))
