#!/usr/bin/env python3
"""Runs the built program, $PROGRAM, and checks its SVG pages as a reader would.

All that this knows about a puzzle comes from the picture: it finds the edges and the cells from
where the dots are, and counts the answers by a search of its own.
"""
import os
import subprocess
import xml.etree.ElementTree as xml
from collections import Counter

SVG = "{http://www.w3.org/2000/svg}"
LEVELS = ["easy", "medium", "hard", "expert"]

# Where a cell's corners are, clockwise around its center.
CORNERS = {
    "square": [(-50, -50), (50, -50), (50, 50), (-50, 50)],
    "honeycomb": [(0, -58), (50, -29), (50, 29), (0, 58), (-50, 29), (-50, -29)],
}


def edges_around(points):
    return {frozenset(pair) for pair in zip(points, points[1:] + points[:1])}


class Figure:
    """One board on a page."""

    def __init__(self, caption, group, grid):
        self.caption = [text.text for text in caption.iter(SVG + "text")]
        self.dots = {(int(dot.get("cx")), int(dot.get("cy"))) for dot in group.iter(SVG + "circle")}
        self.numbers = {
            (int(text.get("x")), int(text.get("y")) - 18): int(text.text)
            for text in group.iter(SVG + "text")
        }
        self.polygons = list(group.iter(SVG + "polygon"))

        self.sides = {}
        for x, y in self.dots:
            center = (x - CORNERS[grid][0][0], y - CORNERS[grid][0][1])
            corners = [(center[0] + right, center[1] + down) for right, down in CORNERS[grid]]
            if self.dots.issuperset(corners):
                self.sides[center] = edges_around(corners)
        self.edges = set().union(*self.sides.values())
        assert set().union(*self.edges) == self.dots, "a dot belongs to no cell"
        assert self.numbers.keys() <= self.sides.keys(), "a number is in no cell"

    def row_lengths(self):
        return [length for _, length in sorted(Counter(y for _, y in self.sides).items())]

    def fence(self):
        """Returns the edges of a key's polygon, and checks that they're one shaded loop."""
        [polygon] = self.polygons
        assert polygon.get("fill") not in (None, "none")
        points = [tuple(map(int, point.split(","))) for point in polygon.get("points").split()]
        assert len(set(points)) == len(points) >= 4, "the loop touches itself"
        fence = edges_around(points)
        assert fence <= self.edges, "the loop leaves the grid"
        return fence

    def answers(self):
        """Returns every loop that fits the numbers, by trying each edge both ways."""
        rules = [([edge for edge in self.edges if dot in edge], (0, 2)) for dot in self.dots]
        rules += [(self.sides[center], (number,)) for center, number in self.numbers.items()]
        rules_of = {edge: [rule for rule in rules if edge in rule[0]] for edge in self.edges}

        def can_hold(marks, edges, counts):
            fenced = sum(marks.get(edge, False) for edge in edges)
            undecided = sum(edge not in marks for edge in edges)
            return any(fenced <= count <= fenced + undecided for count in counts)

        def choices(marks, edge):
            allowed = []
            for marks[edge] in (False, True):
                if all(can_hold(marks, *rule) for rule in rules_of[edge]):
                    allowed.append(marks[edge])
            del marks[edge]
            return allowed

        def search(marks, changed):
            while changed:
                for edge in {edge for edges, _ in rules_of[changed.pop()] for edge in edges}:
                    if edge not in marks and len(allowed := choices(marks, edge)) < 2:
                        if not allowed:
                            return []
                        marks[edge] = allowed[0]
                        changed.append(edge)

            for edge in sorted(self.edges, key=sorted):
                if edge not in marks:
                    branches = [marks | {edge: choice} for choice in choices(marks, edge)]
                    return [fence for branch in branches for fence in search(branch, [edge])]

            fence = {edge for edge in marks if marks[edge]}
            return [fence] if is_connected(fence) else []

        return search({}, list(self.edges))


def is_connected(edges):
    if not edges:
        return False
    reached = set(next(iter(edges)))
    while more := [edge for edge in edges if len(edge & reached) == 1]:
        reached.update(*more)
    return all(edge <= reached for edge in edges)


def read_figures(path, grid):
    groups = xml.parse(path).getroot().findall(SVG + "g")
    captions = [group for group in groups if group.get("class") == "caption"]
    boards = [group for group in groups if group.get("class") == "board"]
    return [Figure(caption, board, grid) for caption, board in zip(captions, boards, strict=True)]


def check(grid, columns, rows, levels, counts_answers):
    folder = f"{grid}-{columns}x{rows}"
    options = f"-g {grid} -s {columns}x{rows} -n {len(levels)} --seed 1".split()
    if len(set(levels)) == 1:
        options += ["--level", levels[0]]
    printed = subprocess.check_output([os.environ["PROGRAM"], folder, *options], text=True)

    puzzles, keys, listing = [], [], []
    names = sorted(os.listdir(folder))
    for keys_name, name in zip(names[::2], names[1::2], strict=True):
        assert keys_name == name.replace("-puzzles.svg", "-keys.svg")
        listing += [name, keys_name]
        keys += read_figures(f"{folder}/{keys_name}", grid)
        for puzzle in read_figures(f"{folder}/{name}", grid):
            puzzles.append(puzzle)
            title, grade = puzzle.caption
            counts = f"{len(puzzle.numbers)} numbers in {len(puzzle.sides)} cells"
            listing.append(f"  {title}: {grade}, {counts}")
        assert len(puzzles) == len(keys), "a key is on another page than its puzzle"
    assert printed.splitlines() == listing, "what's printed isn't what's on the pages"

    row_lengths = [columns - (row % 2 if grid == "honeycomb" else 0) for row in range(rows)]
    for index, (level, puzzle, key) in enumerate(zip(levels, puzzles, keys, strict=True)):
        assert puzzle.caption == key.caption == [f"No. {index + 1}", level]
        assert puzzle.row_lengths() == row_lengths, f"{folder} has another size"
        assert puzzle.dots == key.dots and puzzle.numbers == key.numbers
        assert not puzzle.polygons, "the puzzle shows its answer"
        fence = key.fence()
        for center, number in puzzle.numbers.items():
            assert number == sum(side in fence for side in puzzle.sides[center])
        if counts_answers:
            assert puzzle.answers() == [fence], f"{folder}: No. {index + 1} has another answer"


for grid in ("square", "honeycomb"):
    check(grid, 6, 6, LEVELS * 4, counts_answers=True)
    check(grid, 4, 30, LEVELS, counts_answers=False)
    check(grid, 30, 4, LEVELS, counts_answers=False)

# This is the slowest puzzle that the limits allow.
check("honeycomb", 30, 30, ["expert"], counts_answers=False)
check("square", 30, 30, ["easy"], counts_answers=False)
