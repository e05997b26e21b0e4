#!/usr/bin/env python3
"""Follows the built program's hints as a reader would, and the examples in their guide."""
import re
from pathlib import Path

from support.hint_checks import check_pages
from support.hint_model import Puzzle
from support.program import make
from support.shapes import GRIDS, SIDES
from support.steps import KINDS, read_marks, read_steps


def check(grid, columns, rows, options, checks_simplest=True):
    folder = Path(f"{grid}-{columns}x{rows}")
    listing = make(folder, f"-g {grid} -s {columns}x{rows} --hints {options}")
    check_pages(grid, columns, rows, folder, listing, checks_simplest)


def check_guide(grid, situations):
    """Each situation has the numbers and the marks that one example supposes in its words."""
    guide = next(Path(f"{grid}-4x4").glob("*.txt")).read_text().split("No. ")[0]
    examples = re.findall(rf"^    ((?:{'|'.join(KINDS)})\b.*(?:\n {{8}}.*)*)", guide, re.M)
    for kind, example, (numbers, marks) in zip(KINDS, examples, situations, strict=True):
        puzzle = Puzzle(grid, 5, 5)
        puzzle.numbers = numbers
        [step] = read_steps(puzzle, f"1. {example}".splitlines())
        assert step.kind == kind and puzzle.follows(step, read_marks(puzzle, marks) if marks else {})


def all_but_left(grid):
    return ", ".join(f"line r2c2 {side}" for side in SIDES[grid] if side != "left")


for grid in GRIDS:
    check(grid, 4, 4, "-n 60 --seed 1")
    check(grid, 7, 7, "-n 16 --seed 1")
    check(grid, 4, 13, "-n 4 --seed 1")
    check(grid, 7, 7, "-n 4 --seed 1 --numbers 80")
    check(grid, 5, 5, "-l medium -n 4 --seed 1 --numbers 100")
check("honeycomb", 4, 4, "-l expert -n 7 --seed 1")
check("square", 30, 4, "-l hard -n 1 --seed 5")
check("square", 10, 10, "-l easy -n 2 --seed 5 --numbers 55")

check_guide("square", [
    ({}, "line r1c1 top"),
    ({"r2c2": 1}, "line r2c2 top"),
    ({}, all_but_left("square") + ", line r5c5 left"),
    ({"r1c1": 3}, ""),
    ({"r2c2": 1, "r3c3": 1}, "cross r2c2 top, cross r2c2 left"),
    ({"r2c2": 3, "r2c3": 3}, ""),
])
check_guide("honeycomb", [
    ({}, "line r1c2 upper-left"),
    ({"r2c2": 4}, "cross r2c2 left, cross r2c2 right"),
    ({}, all_but_left("honeycomb") + ", line r5c5 left"),
    ({"r1c2": 5}, ""),
    ({"r2c2": 5, "r2c3": 1}, ""),
    ({"r2c2": 5, "r2c3": 5}, ""),
])

# This is the slowest puzzle that the limits allow.
check("honeycomb", 30, 30, "-l expert -n 1 --seed 1", checks_simplest=False)
