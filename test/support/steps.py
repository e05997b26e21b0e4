"""Reads the steps in a saved -steps.txt. A `puzzle` is a hint_model.Puzzle, which names the edges."""
import re
from collections import namedtuple

KINDS = ["dots", "count", "loop", "corners", "chain", "what if"]
IMPOSSIBLE = "impossible"

# `marks` maps edges to whether they're lines, in the order given, or is IMPOSSIBLE.
Step = namedtuple("Step", "kind cells marks supposed trial")


def read_marks(puzzle, text):
    marks = {}
    for words in text.split(", "):
        sign, name = words.split(" ", 1)
        assert puzzle.edge_named[name] not in marks, f"{name} comes twice"
        marks[puzzle.edge_named[name]] = {"line": True, "cross": False}[sign]
    return marks


def read_steps(puzzle, lines):
    steps = []
    for line in lines:
        form = rf"(?:(\d+)\. | +)({'|'.join(KINDS)})((?: r\d+c\d+)*)(?: (.+))?: (.+)"
        number, kind, cells, supposed, found = re.fullmatch(form, line).groups()
        marks = IMPOSSIBLE if found.startswith(IMPOSSIBLE) else read_marks(puzzle, found)
        assert bool(supposed) == (kind == "what if"), line
        step = Step(kind, cells.split(), marks, supposed and read_marks(puzzle, supposed), [])
        assert len(set(step.cells) & puzzle.numbers.keys()) == len(step.cells), line
        assert number is None or int(number) == len(steps) + 1, line
        (steps if number else steps[-1].trial).append(step)
    return steps
