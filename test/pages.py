#!/usr/bin/env python3
"""Checks the built program's puzzles and keys as a reader would.

All that this knows about a puzzle comes from the picture: it finds the edges and the cells from
where the dots are, and counts the answers by a search of the tests' own.
"""
import os
from collections import Counter

from support.loop_counter import count_loops
from support.program import make
from support.shapes import GRIDS, corners_around, edges_around
from support.svg import SVG, groups, read_guides, read_numbers, read_points

LEVELS = ["easy", "medium", "hard", "expert"]


class Figure:
    """One board on a page."""

    def __init__(self, caption, group, grid):
        self.caption = [text.text for text in caption.iter(SVG + "text")]
        self.dots = {(int(dot.get("cx")), int(dot.get("cy"))) for dot in group.iter(SVG + "circle")}
        self.numbers = read_numbers(group)
        self.polygons = list(group.iter(SVG + "polygon"))

        self.sides = {}
        right, down = corners_around(grid, (0, 0))[0]
        for x, y in self.dots:
            center = x - right, y - down
            corners = corners_around(grid, center)
            if self.dots.issuperset(corners):
                self.sides[center] = set(edges_around(corners))
        self.edges = set().union(*self.sides.values())
        assert set().union(*self.edges) == self.dots, "a dot belongs to no cell"
        assert self.numbers.keys() <= self.sides.keys(), "a number is in no cell"

        # Guides along only some of the edges would mislead, or give the answer away.
        guides = Counter(map(frozenset, read_guides(group)))
        assert guides == Counter(self.edges if grid == "honeycomb" else [])

    def row_lengths(self):
        return [length for _, length in sorted(Counter(y for _, y in self.sides).items())]

    def fence(self):
        """Returns the edges of a key's polygon, and checks that they're one shaded loop."""
        [polygon] = self.polygons
        assert polygon.get("fill") not in (None, "none")
        points = read_points(polygon.get("points"))
        assert len(set(points)) == len(points) >= 4, "the loop touches itself"
        fence = set(edges_around(points))
        assert fence <= self.edges, "the loop leaves the grid"
        return fence


def check_the_counter():
    """Compares it with OEIS A140517, the number of cycles in a square grid."""
    for size, loops in [(1, 1), (2, 13), (4, 9349), (6, 487150371)]:
        cells = [
            set(edges_around([(x, y), (x + 1, y), (x + 1, y + 1), (x, y + 1)]))
            for x in range(size)
            for y in range(size)
        ]
        edges = set().union(*cells)
        assert count_loops(edges, []) == loops
        assert sum(count_loops(edges, [(number, cells[-1])]) for number in range(5)) == loops


def read_figures(path, grid):
    captions, boards = groups(path, "caption"), groups(path, "board")
    return [Figure(caption, board, grid) for caption, board in zip(captions, boards, strict=True)]


def check(grid, columns, rows, levels, counts_answers=True, share=None):
    folder = f"{grid}-{columns}x{rows}-{share}"
    options = f"-g {grid} -s {columns}x{rows} -n {len(levels)} --seed 1"
    if len(set(levels)) == 1:
        options += f" --level {levels[0]}"
    if share:
        options += f" --numbers {share}"
    printed = make(folder, options)

    puzzles, keys, listing = [], [], []
    names = sorted(os.listdir(folder))
    for keys_name, name in zip(names[::2], names[1::2], strict=True):
        assert keys_name == name.replace("-puzzles.svg", "-keys.svg")
        listing += [name, keys_name]
        keys += read_figures(f"{folder}/{keys_name}", grid)
        for puzzle in read_figures(f"{folder}/{name}", grid):
            puzzles.append(puzzle)
            title, grade = puzzle.caption
            counts = f"{len(puzzle.numbers)} numbers in {len(puzzle.sides)} cells"
            listing.append(f"  {title}: {grade}, {counts}")
        assert len(puzzles) == len(keys), "a key is on another page than its puzzle"
    assert printed.splitlines() == listing, "what's printed isn't what's on the pages"

    row_lengths = [columns - (row % 2 if grid == "honeycomb" else 0) for row in range(rows)]
    for index, (level, puzzle, key) in enumerate(zip(levels, puzzles, keys, strict=True)):
        assert puzzle.caption == key.caption == [f"No. {index + 1}", level]
        assert puzzle.row_lengths() == row_lengths, f"{folder} has another size"
        assert puzzle.dots == key.dots and puzzle.numbers == key.numbers
        assert not puzzle.polygons, "the puzzle shows its answer"
        assert not share or 100 * len(puzzle.numbers) >= share * len(puzzle.sides), "too few numbers"
        fence = key.fence()
        for center, number in puzzle.numbers.items():
            assert number == sum(side in fence for side in puzzle.sides[center])
        if counts_answers:
            numbered = [(number, puzzle.sides[center]) for center, number in puzzle.numbers.items()]
            answers = count_loops(puzzle.edges, numbered)
            assert answers == 1, f"{folder}: No. {index + 1} has {answers} answers"


check_the_counter()
for grid in GRIDS:
    check(grid, 6, 6, LEVELS * 4)
    check(grid, 7, 7, LEVELS * 4)
    check(grid, 8, 11, LEVELS)
    check(grid, 4, 30, LEVELS)
    check(grid, 30, 4, LEVELS)
    check(grid, 7, 7, LEVELS * 2, share=55)
    check(grid, 7, 7, LEVELS * 2, share=80)
    check(grid, 6, 6, ["medium"] * 4, share=100)

# This is the slowest puzzle that the limits allow.
check("honeycomb", 30, 30, ["expert"], counts_answers=False)
check("square", 30, 30, ["easy"], counts_answers=False)
check("square", 30, 30, ["easy"], counts_answers=False, share=100)
