#!/usr/bin/env python3
"""Runs the built program, $PROGRAM, and checks its SVG pages as a reader would.

All that this knows about a puzzle comes from the picture: it finds the edges and the cells from
where the dots are, and counts the answers by a search of its own.
"""
import math
import os
import subprocess
import xml.etree.ElementTree as xml

SVG = "{http://www.w3.org/2000/svg}"


class Figure:
    """One board on a page."""

    def __init__(self, caption, group, grid):
        self.caption = [text.text for text in caption.iter(SVG + "text")]
        self.dots = {(int(dot.get("cx")), int(dot.get("cy"))) for dot in group.iter(SVG + "circle")}
        self.numbers = {
            (int(text.get("x")), int(text.get("y")) - 18): int(text.text)
            for text in group.iter(SVG + "text")
        }
        self.polygons = list(group.iter(SVG + "polygon"))

        steps = [(100, 0), (0, 100)] if grid == "square" else [(0, 58), (50, 29), (-50, 29)]
        self.edges = [
            frozenset([(x, y), (x + right, y + down)])
            for y, x in sorted((y, x) for x, y in self.dots)
            for right, down in steps
            if (x + right, y + down) in self.dots
        ]
        self.sides = {}
        for center in self.numbers:
            corners = {dot for dot in self.dots if math.dist(dot, center) < 75}
            self.sides[center] = [edge for edge in self.edges if edge <= corners]
            assert len(self.sides[center]) == (4 if grid == "square" else 6)

    def fence(self):
        """Returns the edges of a key's polygon, and checks that they're one shaded loop."""
        [polygon] = self.polygons
        assert polygon.get("fill") not in (None, "none")
        points = [tuple(map(int, point.split(","))) for point in polygon.get("points").split()]
        assert len(set(points)) == len(points) >= 4, "the loop touches itself"
        fence = {frozenset(pair) for pair in zip(points, points[1:] + points[:1])}
        assert fence <= set(self.edges), "the loop leaves the grid"
        return fence

    def answers(self):
        """Returns every loop that fits the numbers, by trying each edge both ways."""
        rules = [([edge for edge in self.edges if dot in edge], (0, 2)) for dot in self.dots]
        rules += [(self.sides[center], (number,)) for center, number in self.numbers.items()]
        rules_of = {edge: [rule for rule in rules if edge in rule[0]] for edge in self.edges}

        def can_hold(marks, edges, counts):
            fenced = sum(marks.get(edge, False) for edge in edges)
            undecided = sum(edge not in marks for edge in edges)
            return any(fenced <= count <= fenced + undecided for count in counts)

        def choices(marks, edge):
            allowed = []
            for marks[edge] in (False, True):
                if all(can_hold(marks, *rule) for rule in rules_of[edge]):
                    allowed.append(marks[edge])
            del marks[edge]
            return allowed

        def search(marks, changed):
            while changed:
                for edge in {edge for edges, _ in rules_of[changed.pop()] for edge in edges}:
                    if edge not in marks and len(allowed := choices(marks, edge)) < 2:
                        if not allowed:
                            return []
                        marks[edge] = allowed[0]
                        changed.append(edge)

            for edge in self.edges:
                if edge not in marks:
                    branches = [marks | {edge: choice} for choice in choices(marks, edge)]
                    return [fence for branch in branches for fence in search(branch, [edge])]

            fence = {edge for edge in marks if marks[edge]}
            return [fence] if is_connected(fence) else []

        return search({}, list(self.edges))


def is_connected(edges):
    if not edges:
        return False
    reached = set(next(iter(edges)))
    while more := [edge for edge in edges if len(edge & reached) == 1]:
        reached.update(*more)
    return all(edge <= reached for edge in edges)


def read_figures(path, grid):
    groups = xml.parse(path).getroot().findall(SVG + "g")
    captions = [group for group in groups if group.get("class") == "caption"]
    boards = [group for group in groups if group.get("class") == "board"]
    return [Figure(caption, board, grid) for caption, board in zip(captions, boards, strict=True)]


def check(grid, size, levels, counts_answers):
    folder = f"{grid}-{size}"
    command = [os.environ["PROGRAM"], folder, "-g", grid, "-s", size, "-n", str(len(levels))]
    if len(set(levels)) == 1:
        command += ["--level", levels[0]]
    subprocess.run(command + ["--seed", "1"], check=True, stdout=subprocess.DEVNULL)

    puzzles, keys = [], []
    for name in sorted(os.listdir(folder)):
        figures = keys if name.endswith("-keys.svg") else puzzles
        figures += read_figures(f"{folder}/{name}", grid)

    for index, (level, puzzle, key) in enumerate(zip(levels, puzzles, keys, strict=True)):
        assert puzzle.caption == key.caption == [f"No. {index + 1}", level]
        assert puzzle.dots == key.dots and puzzle.numbers == key.numbers
        assert not puzzle.polygons, "the puzzle shows its answer"
        fence = key.fence()
        for center, number in puzzle.numbers.items():
            assert number == sum(side in fence for side in puzzle.sides[center])
        if counts_answers:
            assert puzzle.answers() == [fence], f"{folder}: No. {index + 1} has another answer"


for grid in ("square", "honeycomb"):
    check(grid, "6", ["easy", "medium", "hard", "expert"] * 4, counts_answers=True)
    check(grid, "4x30", ["easy", "medium", "hard", "expert"], counts_answers=False)

# This is the slowest puzzle that the limits allow.
check("honeycomb", "30", ["expert"], counts_answers=False)
check("square", "30", ["easy"], counts_answers=False)
