#!/usr/bin/env python3
"""Runs the built program, $PROGRAM, with --hints, and follows its steps as a reader would.

The puzzle, its key and its map come from the pages. The kinds of step are worked slowly here, from
the words of README.md.
"""
import itertools
import re
import xml.etree.ElementTree as xml
from collections import defaultdict, namedtuple
from pathlib import Path

from support.program import make
from support.shapes import GRIDS, SIDES, corners_around, edges_around
from support.svg import SVG, groups, read_guides, read_numbers, read_points, read_texts

KINDS = ["dots", "count", "loop", "corners", "chain", "what if"]
HARDEST = {"easy": "corners", "medium": "chain", "hard": "what if", "expert": "what if"}
LONGEST_TRIAL = {"hard": 8 + 6, "expert": 32 + 6}  # A trial finishes the dot or cell that it's at.
IMPOSSIBLE = "impossible"

# `marks` maps edges to whether they're lines, in the order given, or is IMPOSSIBLE.
Step = namedtuple("Step", "kind cells marks supposed trial")


class Puzzle:
    def __init__(self, grid, columns, rows):
        self.centers, self.sides, self.edge_named, self.numbers = {}, {}, {}, {}
        for row in range(rows):
            indent = row % 2 if grid == "honeycomb" else 0
            for column in range(columns - indent):
                cell = f"r{row + 1}c{column + 1}"
                x, y = 100 * column + 50 + 50 * indent, 100 * row + 50 if grid == "square" else 87 * row + 58
                self.centers[cell] = x, y
                self.sides[cell] = edges_around(corners_around(grid, (x, y)))
                for side, edge in zip(SIDES[grid], self.sides[cell]):
                    self.edge_named[f"{cell} {side}"] = edge
        self.edges = set(self.edge_named.values())
        self.edges_at = defaultdict(list)
        for edge in self.edges:
            for dot in edge:
                self.edges_at[dot].append(edge)

    def read_marks(self, text):
        marks = {}
        for words in text.split(", "):
            sign, name = words.split(" ", 1)
            assert self.edge_named[name] not in marks, f"{name} comes twice"
            marks[self.edge_named[name]] = {"line": True, "cross": False}[sign]
        return marks

    def read_steps(self, lines):
        steps = []
        for line in lines:
            form = rf"(?:(\d+)\. | +)({'|'.join(KINDS)})((?: r\d+c\d+)*)(?: (.+))?: (.+)"
            number, kind, cells, supposed, found = re.fullmatch(form, line).groups()
            marks = IMPOSSIBLE if found.startswith(IMPOSSIBLE) else self.read_marks(found)
            assert bool(supposed) == (kind == "what if"), line
            step = Step(kind, cells.split(), marks, supposed and self.read_marks(supposed), [])
            assert len(set(step.cells) & self.numbers.keys()) == len(step.cells), line
            assert number is None or int(number) == len(steps) + 1, line
            (steps if number else steps[-1].trial).append(step)
        return steps

    def decided_by(self, known, dots, cells, reads_corners=False, carries_corners=False):
        """Returns each (edge, is_line) that these dots and numbers decide, without marking anything
        as it goes. In a trial, that may have an edge both ways."""
        def choices(edges, counts):
            return [
                set(lines) for count in counts for lines in itertools.combinations(edges, count)
                if all(known[edge] == (edge in lines) for edge in edges if edge in known)
            ]

        corners = [(cell, dot) for cell in cells for dot in set().union(*self.sides[cell]) if reads_corners]
        edges = {dot: self.edges_at[dot] for dot in [*dots, *(dot for _, dot in corners)]}
        left = {dot: choices(edges[dot], (0, 2)) for dot in edges}
        for cell in cells:
            edges[cell], left[cell] = self.sides[cell], choices(self.sides[cell], [self.numbers[cell]])

        links = corners + [(dot, cell) for cell, dot in corners if carries_corners]
        doubt = None
        while doubt != (doubt := sum(map(len, left.values()))):
            for site, other in links:
                shared = set(edges[site]) & set(edges[other])
                left[site] = [a for a in left[site] if any(a & shared == b & shared for b in left[other])]

        sites = left if carries_corners else [*dots, *cells]
        if not all(left[site] for site in sites):
            return IMPOSSIBLE
        return {
            (edge, edge in left[site][0]) for site in sites for edge in edges[site]
            if edge not in known and len({edge in lines for lines in left[site]}) == 1
        }

    def decided_by_loop(self, known, cells):
        def is_answer(loop):
            meets = (len(loop & set(self.sides[cell])) == self.numbers[cell] for cell in cells)
            return loop >= lines and all(meets)

        lines, found = {edge for edge in known if known[edge]}, set()
        unseen = set(lines)
        while unseen:
            strand, ends = set(), set(next(iter(unseen)))
            while more := {edge for dot in ends for edge in self.edges_at[dot]} & unseen:
                unseen -= more
                strand |= more
                ends = set().union(*more)
            ends = frozenset(
                dot for dot in set().union(*strand) if len(strand.intersection(self.edges_at[dot])) == 1
            )
            if not ends:
                return {(edge, False) for edge in self.edges - known.keys()} if is_answer(strand) else IMPOSSIBLE
            if ends in self.edges and ends not in known and not is_answer(strand | {ends}):
                found.add((ends, False))
        return found

    def finding(self, kind, cells, known):
        if kind == "dots":
            assert not cells
            return self.decided_by(known, self.edges_at, [])
        if kind == "loop":
            return self.decided_by_loop(known, cells)
        assert len(cells) == 1 or kind == "chain"
        return self.decided_by(known, [], cells, kind != "count", kind == "chain")

    def findings(self, kind, known):
        """Yields all that a kind can find, with any of the numbers."""
        alone, together = [[cell] for cell in self.numbers], [list(self.numbers)]
        for cells in {"dots": [[]], "count": alone, "corners": alone}.get(kind, together):
            yield self.finding(kind, cells, known)

    def follows(self, step, known):
        if step.kind == "what if":
            [(edge, is_line)] = step.supposed.items()
            return step.marks == {edge: not is_line} and self.refutes(step.trial, known | step.supposed)
        if step.marks == IMPOSSIBLE:
            return self.finding(step.kind, step.cells, known) == IMPOSSIBLE
        if step.kind != "dots":
            found = self.finding(step.kind, step.cells, known)
            return found != IMPOSSIBLE and step.marks.items() <= found

        known = dict(known)
        for edge, is_line in step.marks.items():
            found = [self.decided_by(known, [dot], []) for dot in edge]
            if not any(marks != IMPOSSIBLE and (edge, is_line) in marks for marks in found):
                return False
            known[edge] = is_line
        return True

    def refutes(self, trial, known, without=None):
        for step in trial[:-1]:
            marks = {edge: is_line for edge, is_line in step.marks.items() if edge != without}
            if not self.follows(step._replace(marks=marks), known):
                return False
            known = known | marks
        return trial[-1].marks == IMPOSSIBLE and self.follows(trial[-1], known)

    def check_is_simplest(self, step, known, is_in_trial=False):
        """A trial passes over what it doesn't need, so there only the step's own edges count."""
        def spoils(found):
            if not is_in_trial or found == IMPOSSIBLE:
                return bool(found)
            return step.marks != IMPOSSIBLE and any(edge in step.marks for edge, _ in found)

        for kind in KINDS[: KINDS.index(step.kind)]:
            assert not any(map(spoils, self.findings(kind, known))), f"{kind} is simpler than {step}"
        for spare in step.cells if step.kind in ("loop", "chain") else []:
            fewer = [cell for cell in step.cells if cell != spare]
            found = self.finding(step.kind, fewer, known)
            assert not spoils(found), f"{step} can do without {spare}"
        if step.kind == "dots" and not is_in_trial:
            assert not self.finding("dots", [], known | step.marks), f"{step} stops early"

        if step.kind == "what if":
            known = known | step.supposed
            for edge in (edge for inner in step.trial[:-1] for edge in inner.marks):
                assert not self.refutes(step.trial, known, without=edge), f"{step} has a spare edge"
            for inner in step.trial:
                self.check_is_simplest(inner, known, is_in_trial=True)
                known = known if inner.marks == IMPOSSIBLE else known | inner.marks


def check_steps(puzzle, steps, grade, key, checks_simplest):
    known = {}
    for step in steps:
        assert step.marks.keys().isdisjoint(known), f"{step} decides an edge again"
        assert puzzle.follows(step, known), f"{step} doesn't follow"
        if step.kind == "what if":
            assert all(inner.kind != "what if" for inner in step.trial)
            assert sum(len(inner.marks) for inner in step.trial[:-1]) <= LONGEST_TRIAL[grade]
        else:
            assert not step.trial
        if checks_simplest:
            puzzle.check_is_simplest(step, known)
        known |= step.marks
    assert known == {edge: edge in key for edge in puzzle.edges}, "the steps don't end at the key"
    hardest = max(KINDS.index(step.kind) for step in steps)
    assert hardest == KINDS.index(HARDEST[grade]) or grade == "easy" and hardest < KINDS.index("chain")


def check_map(puzzle, steps, board):
    _, guides, _, _, tags, numbers, labels = board
    strokes = read_guides(guides)
    assert len(strokes) == len(puzzle.edges)
    assert set(map(frozenset, strokes)) == puzzle.edges

    # The tags come in the guides' order, and nothing but its step and its slant sets one apart.
    step_of = {edge: number for number, step in enumerate(steps, 1) for edge in step.marks}
    looks = defaultdict(set)
    for ends, tag, (x, y, text) in zip(strokes, tags, read_texts(numbers), strict=True):
        (ax, ay), (bx, by) = ends
        assert int(text.text) == step_of[frozenset(ends)], "the map doesn't match the steps"
        assert x == (ax + bx) / 2 and 0 < y - (ay + by) / 2 < 10, "a step is off its edge"
        for shape in (tag, text):
            look = {name: value for name, value in shape.items() if name not in ("x", "y")}
            look["transform"] = look["transform"].split()[0]
            looks[shape.tag, len(text.text), (bx - ax) * (by - ay)].add(frozenset(look.items()))
    assert all(len(kinds) == 1 for kinds in looks.values()), "an edge stands out"

    places = {text.text: (x, y) for x, y, text in read_texts(labels)}
    assert places.keys() == {name for cell in puzzle.centers for name in re.findall(r"\D\d+", cell)}
    for name, (x, y) in places.items():
        if name[0] == "r":
            assert x < 0 and abs(y - puzzle.centers[f"{name}c1"][1]) < 20, f"{name} is off its row"
        else:
            assert y < 0 and x == puzzle.centers[f"r1{name}"][0], f"{name} is off its column"


def check(grid, columns, rows, options, checks_simplest=True):
    folder = Path(f"{grid}-{columns}x{rows}")
    listing = make(folder, f"-g {grid} -s {columns}x{rows} --hints {options}")
    check_pages(grid, columns, rows, folder, listing, checks_simplest)


def check_pages(grid, columns, rows, folder, listing, checks_simplest):
    headings = []
    for name in re.findall(r"(.*)-puzzles.svg", listing):
        blank, keys, hints = (folder / f"{name}-{kind}.svg" for kind in ("puzzles", "keys", "hints"))
        _, *sections = re.split(r"\n\n(?=No\. )", (folder / f"{name}-steps.txt").read_text())
        for a, b in zip(groups(blank, "caption"), groups(hints, "caption"), strict=True):
            assert xml.tostring(a) == xml.tostring(b), "the map has another caption"

        boards = (groups(path, "board") for path in (blank, keys, hints))
        for section, board, key, hint in zip(sections, *boards, strict=True):
            assert board.attrib == hint.attrib, "the map has another layout"
            assert list(map(xml.tostring, board[-2:])) == list(map(xml.tostring, hint[2:4]))

            puzzle = Puzzle(grid, columns, rows)
            shown = read_numbers(board)
            puzzle.numbers = {cell: shown[at] for cell, at in puzzle.centers.items() if at in shown}
            loop = set(edges_around(read_points(key.find(SVG + "polygon").get("points"))))

            heading, *lines = section.splitlines()
            headings.append(heading)
            steps = puzzle.read_steps(lines)
            check_steps(puzzle, steps, heading.split()[-1], loop, checks_simplest)
            check_map(puzzle, steps, hint)
    assert headings == re.findall(r"No\. \d+: \w+", listing) != []


def check_guide(grid, situations):
    """Each situation has the numbers and the marks that one example supposes in its words."""
    guide = next(Path(f"{grid}-4x4").glob("*.txt")).read_text().split("No. ")[0]
    examples = re.findall(rf"^    ((?:{'|'.join(KINDS)})\b.*(?:\n {{8}}.*)*)", guide, re.M)
    for kind, example, (numbers, marks) in zip(KINDS, examples, situations, strict=True):
        puzzle = Puzzle(grid, 5, 5)
        puzzle.numbers = numbers
        [step] = puzzle.read_steps(f"1. {example}".splitlines())
        assert step.kind == kind and puzzle.follows(step, puzzle.read_marks(marks) if marks else {})


def all_but_left(grid):
    return ", ".join(f"line r2c2 {side}" for side in SIDES[grid] if side != "left")


if __name__ == "__main__":
    for grid in GRIDS:
        check(grid, 4, 4, "-n 60 --seed 1")
        check(grid, 7, 7, "-n 16 --seed 1")
        check(grid, 4, 13, "-n 4 --seed 1")
        check(grid, 7, 7, "-n 4 --seed 1 --numbers 80")
        check(grid, 5, 5, "-l medium -n 4 --seed 1 --numbers 100")
    check("honeycomb", 4, 4, "-l expert -n 7 --seed 1")
    check("square", 30, 4, "-l hard -n 1 --seed 5")
    check("square", 10, 10, "-l easy -n 2 --seed 5 --numbers 55")

    check_guide("square", [
        ({}, "line r1c1 top"),
        ({"r2c2": 1}, "line r2c2 top"),
        ({}, all_but_left("square") + ", line r5c5 left"),
        ({"r1c1": 3}, ""),
        ({"r2c2": 1, "r3c3": 1}, "cross r2c2 top, cross r2c2 left"),
        ({"r2c2": 3, "r2c3": 3}, ""),
    ])
    check_guide("honeycomb", [
        ({}, "line r1c2 upper-left"),
        ({"r2c2": 4}, "cross r2c2 left, cross r2c2 right"),
        ({}, all_but_left("honeycomb") + ", line r5c5 left"),
        ({"r1c2": 5}, ""),
        ({"r2c2": 5, "r2c3": 1}, ""),
        ({"r2c2": 5, "r2c3": 5}, ""),
    ])

    # This is the slowest puzzle that the limits allow.
    check("honeycomb", 30, 30, "-l expert -n 1 --seed 1", checks_simplest=False)
