"""Reads the boards on a saved SVG page."""
import re
import xml.etree.ElementTree as xml

SVG = "{http://www.w3.org/2000/svg}"


def groups(path, kind):
    """Returns each "caption" or each "board" of a page."""
    return [group for group in xml.parse(path).findall(SVG + "g") if group.get("class") == kind]


def read_points(text):
    return [(int(x), int(y)) for x, y in re.findall(r"(-?\d+),(-?\d+)", text)]


def read_texts(group):
    return [(float(text.get("x")), float(text.get("y")), text) for text in group.iter(SVG + "text")]


def read_numbers(board):
    """Returns the numbers of a puzzle or a key by their cells' centers, which are above the baselines."""
    return {(x, y - 18): int(text.text) for x, y, text in read_texts(board)}


def read_guides(board):
    """Returns the two ends of each faint guide, in the order that they're drawn."""
    strokes = "".join(path.get("d") for path in board.iter(SVG + "path"))
    return [read_points(stroke) for stroke in strokes.split("M") if stroke]
