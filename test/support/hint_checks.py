"""What has to hold of any page's steps and map. The puzzle and its key come from the saved pages."""
import re
import xml.etree.ElementTree as xml
from collections import defaultdict

from .hint_model import Puzzle
from .shapes import edges_around
from .steps import KINDS, read_steps
from .svg import SVG, groups, read_guides, read_numbers, read_points, read_texts

HARDEST = {"easy": "corners", "medium": "chain", "hard": "what if", "expert": "what if"}
OVERSHOOT = 6  # A trial finishes the dot or the cell that it's at.
LONGEST_TRIAL = {"hard": 8 + OVERSHOOT, "expert": 32 + OVERSHOOT}


def check_steps(puzzle, steps, grade, key, checks_simplest):
    known = {}
    for step in steps:
        assert step.marks.keys().isdisjoint(known), f"{step} decides an edge again"
        assert puzzle.follows(step, known), f"{step} doesn't follow"
        if step.kind == "what if":
            assert all(inner.kind != "what if" for inner in step.trial)
            assert sum(len(inner.marks) for inner in step.trial[:-1]) <= LONGEST_TRIAL[grade]
        else:
            assert not step.trial
        if checks_simplest:
            puzzle.check_is_simplest(step, known)
        known |= step.marks
    assert known == {edge: edge in key for edge in puzzle.edges}, "the steps don't end at the key"
    hardest = max(KINDS.index(step.kind) for step in steps)
    assert hardest == KINDS.index(HARDEST[grade]) or grade == "easy" and hardest < KINDS.index("chain")


def check_map(puzzle, steps, board):
    _, guides, _, _, tags, numbers, labels = board
    strokes = read_guides(guides)
    assert len(strokes) == len(puzzle.edges)
    assert set(map(frozenset, strokes)) == puzzle.edges

    # The tags come in the guides' order, and nothing but its step and its slant sets one apart.
    step_of = {edge: number for number, step in enumerate(steps, 1) for edge in step.marks}
    looks = defaultdict(set)
    for ends, tag, (x, y, text) in zip(strokes, tags, read_texts(numbers), strict=True):
        (ax, ay), (bx, by) = ends
        assert int(text.text) == step_of[frozenset(ends)], "the map doesn't match the steps"
        assert x == (ax + bx) / 2 and 0 < y - (ay + by) / 2 < 10, "a step is off its edge"
        for shape in (tag, text):
            look = {name: value for name, value in shape.items() if name not in ("x", "y")}
            look["transform"] = look["transform"].split()[0]
            looks[shape.tag, len(text.text), (bx - ax) * (by - ay)].add(frozenset(look.items()))
    assert all(len(kinds) == 1 for kinds in looks.values()), "an edge stands out"

    places = {text.text: (x, y) for x, y, text in read_texts(labels)}
    assert places.keys() == {name for cell in puzzle.centers for name in re.findall(r"\D\d+", cell)}
    for name, (x, y) in places.items():
        if name[0] == "r":
            assert x < 0 and abs(y - puzzle.centers[f"{name}c1"][1]) < 20, f"{name} is off its row"
        else:
            assert y < 0 and x == puzzle.centers[f"r1{name}"][0], f"{name} is off its column"


def check_pages(grid, columns, rows, folder, listing, checks_simplest):
    """Checks the steps and the map of each page in `listing`, which is what the program printed."""
    headings = []
    for name in re.findall(r"(.*)-puzzles.svg", listing):
        blank, keys, hints = (folder / f"{name}-{kind}.svg" for kind in ("puzzles", "keys", "hints"))
        _, *sections = re.split(r"\n\n(?=No\. )", (folder / f"{name}-steps.txt").read_text())
        for a, b in zip(groups(blank, "caption"), groups(hints, "caption"), strict=True):
            assert xml.tostring(a) == xml.tostring(b), "the map has another caption"

        boards = (groups(path, "board") for path in (blank, keys, hints))
        for section, board, key, hint in zip(sections, *boards, strict=True):
            assert board.attrib == hint.attrib, "the map has another layout"
            assert list(map(xml.tostring, board[-2:])) == list(map(xml.tostring, hint[2:4]))

            puzzle = Puzzle(grid, columns, rows)
            shown = read_numbers(board)
            puzzle.numbers = {cell: shown[at] for cell, at in puzzle.centers.items() if at in shown}
            loop = set(edges_around(read_points(key.find(SVG + "polygon").get("points"))))

            heading, *lines = section.splitlines()
            headings.append(heading)
            steps = read_steps(puzzle, lines)
            check_steps(puzzle, steps, heading.split()[-1], loop, checks_simplest)
            check_map(puzzle, steps, hint)
    assert headings == re.findall(r"No\. \d+: \w+", listing) != []
