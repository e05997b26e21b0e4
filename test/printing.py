#!/usr/bin/env python3
"""Checks how the built program's pages would look on paper.

Lengths are in millimeters, and come from the pages alone.
"""
import glob
import itertools
import math
import re
import xml.etree.ElementTree as xml
from collections import defaultdict, namedtuple

from support.program import make
from support.shapes import GRIDS
from support.svg import SVG, read_points

PIPS = {"easy": "*---", "medium": "**--", "hard": "***-", "expert": "****"}
PAINT = {"fill", "stroke", "stroke-width", "font-size", "font-style", "text-anchor"}

# Any other attribute, such as an opacity, could hide a shape without this script's noticing.
KNOWN = PAINT | set(
    "class cx cy d font-family font-style font-weight height points r rx stroke-linejoin transform viewBox "
    "width x x1 x2 y y1 y2".split()
)


class Box(namedtuple("Box", "left top right bottom")):
    @staticmethod
    def around(boxes):
        lefts, tops, rights, bottoms = zip(*boxes)
        return Box(min(lefts), min(tops), max(rights), max(bottoms))

    def holds(self, other):
        return Box.around([self, other]) == self

    def overlaps(self, other):
        across = self.left < other.right and other.left < self.right
        return across and self.top < other.bottom and other.top < self.bottom

    def middle(self):
        return (self.left + self.right) / 2


Shape = namedtuple("Shape", "tag text paint box scale corners")


def outline(tag, element, paint):
    """Returns points that span a shape, in its own units."""
    def lengths(names):
        return [float(element.get(name, 0)) for name in names.split()]

    if tag == "rect":
        x, y, width, height = lengths("x y width height")
        return [(x, y), (x + width, y + height)]
    if tag == "circle":
        x, y, radius = lengths("cx cy r")
        return [(x - radius, y - radius), (x + radius, y + radius)]
    if tag == "line":
        return [lengths("x1 y1"), lengths("x2 y2")]
    if tag == "text":
        # This is an estimate, by the width of a digit in Helvetica.
        (x, y), size = lengths("x y"), float(paint["font-size"])
        width = 0.56 * size * len(element.text)
        x -= width * {"start": 0, "middle": 0.5, "end": 1}[paint.get("text-anchor", "start")]
        return [(x, y - 0.72 * size), (x + width, y)]
    return read_points(element.get("points") or element.get("d"))


def shapes(element, inherited, left, top, scale):
    """Returns the shapes in an element, in the order that they're painted."""
    assert element.attrib.keys() <= KNOWN, element.attrib
    paint = inherited | {name: value for name, value in element.items() if name in PAINT}
    transform = element.get("transform")
    turn = transform and re.fullmatch(r"rotate\((\S+) (\S+) (\S+)\)", transform)
    if transform and not turn:
        moves = re.fullmatch(r"translate\((\S+) (\S+)\) scale\((\S+)\)", transform)
        right, down, factor = map(float, moves.groups())
        left, top, scale = left + right * scale, top + down * scale, scale * factor

    tag = element.tag.removeprefix(SVG)
    if tag == "g":
        assert not turn
        return [shape for child in element for shape in shapes(child, paint, left, top, scale)]

    # Corners are complex numbers, which turn by multiplying.
    box = Box.around((x, y, x, y) for x, y in outline(tag, element, paint))
    corners = [complex(box[x], box[y]) for x, y in [(0, 1), (2, 1), (2, 3), (0, 3)]]
    if turn:
        degrees, x, y = map(float, turn.groups())
        corners = [complex(x, y) + (at - complex(x, y)) * 1j ** (degrees / 90) for at in corners]
    corners = [complex(left, top) + at * scale for at in corners]
    box = Box.around((at.real, at.imag) * 2 for at in corners)
    return [Shape(tag, element.text, paint, box, scale, corners)]


def gaps(shape, points):
    """Returns, for each side of a shape, how far beyond it each of the points is."""
    sides = zip(shape.corners, shape.corners[1:] + shape.corners[:1])
    return [[-((at - a) * abs(b - a) / (b - a)).imag for at in points] for a, b in sides]


def are_apart(a, b):
    if a.tag == "circle":
        center, radius = sum(a.corners) / 4, (a.box.right - a.box.left) / 2
        return math.hypot(*(max(gap, 0) for [gap] in gaps(b, [center]))) > radius
    return any(min(side) > 0 for side in gaps(a, b.corners) + gaps(b, a.corners))


def contrast(dark, light):
    """Returns WCAG's ratio, which is 21 for black on white, and at most 1 unless `dark` is darker."""
    def luminance(color):
        digits = color[1:] if len(color) == 7 else "".join(2 * digit for digit in color[1:])
        red, green, blue = (((byte / 255 + 0.055) / 1.055) ** 2.4 for byte in bytes.fromhex(digits))
        return 0.2126 * red + 0.7152 * green + 0.0722 * blue

    return (luminance(light) + 0.05) / (luminance(dark) + 0.05)


def check_board(board, grid, is_key):
    layers = [tag for tag, _ in itertools.groupby(shape.tag for shape in board)]
    guides = ["path"] if grid == "honeycomb" else []
    answer = ["polygon"] if is_key else []
    assert layers == ["rect", *guides, "circle", *answer, "text"], f"it's painted as {layers}"

    panel, *marks = board
    assert all(panel.box.holds(shape.box) and shape.scale == panel.scale for shape in marks)
    grounds = [shape.paint["fill"] for shape in board if shape.tag in ("rect", "polygon")]
    for tag, _, paint, box, scale, _ in marks:
        if tag == "text":
            assert all(contrast(paint["fill"], ground) >= 7 for ground in grounds), "a pale number"
            assert 2 <= box.bottom - box.top <= 50 * scale, "a number is tiny, or fills its cell"
        elif tag == "circle":
            assert 1.5 <= contrast(paint["fill"], grounds[0]) <= 4.5, "a dot isn't faint but visible"
            assert box.right - box.left >= 0.4, "a dot is too small to print"
        elif tag == "polygon":
            assert contrast(paint["fill"], grounds[0]) >= 1.2, "the shading doesn't show"
            assert all(contrast(paint["stroke"], ground) >= 3 for ground in grounds), "a pale loop"
            assert float(paint["stroke-width"]) * scale >= 0.4, "the loop is too thin"
        else:
            assert paint["fill"] == "none" and 1.1 <= contrast(paint["stroke"], grounds[0]) <= 2


def check_map(board, is_small):
    layers = [list(layer) for _, layer in itertools.groupby(board, lambda shape: shape.tag)]
    assert [layer[0].tag for layer in layers] == ["rect", "path", "circle", "text", "rect", "text"]
    [panel], [guides], dots, numbers, tags, texts = layers
    steps, labels = texts[: len(tags)], texts[len(tags) :]
    assert all(panel.box.holds(shape.box) for shape in board)
    assert 1.1 <= contrast(guides.paint["stroke"], panel.paint["fill"]) <= 2
    assert all(contrast(label.paint["fill"], panel.paint["fill"]) >= 4.5 for label in labels)

    def type_size(text):
        return float(text.paint["font-size"]) * text.scale

    for tag, step in zip(tags, steps):
        assert max(map(max, gaps(tag, step.corners))) < 0, "a step doesn't fit its tag"
        assert contrast(step.paint["fill"], tag.paint["fill"]) >= 7, "a pale step"
        assert contrast(tag.paint["fill"], panel.paint["fill"]) >= 1.15, "a tag is lost in gray"
        assert step.paint["font-style"] == "italic" and "font-style" not in numbers[0].paint
        assert 2 * type_size(step) <= type_size(numbers[0]), "a step looks like a number"
    assert min(map(type_size, steps + labels)) >= (2 if is_small else 1.1), "tiny type"

    # Each shape is compared with those that reach into the same centimeter of the page.
    nearby = defaultdict(list)
    for shape in dots + numbers + tags + labels:
        left, top, right, bottom = (int(length / 10) for length in shape.box)
        for square in itertools.product(range(left, right + 1), range(top, bottom + 1)):
            for other in nearby[square]:
                assert not shape.box.overlaps(other.box) or are_apart(other, shape), (other, shape)
            nearby[square].append(shape)


def check_caption(caption, panel):
    title, grade, *pips = caption
    inks = [contrast(pip.paint["fill"], "#fff") for pip in pips]
    assert "".join("*" if ink >= 7 else "-" if ink == 1 else "?" for ink in inks) == PIPS[grade.text]
    assert all(contrast(pip.paint["stroke"], "#fff") >= 7 for pip in pips)
    assert all(contrast(words.paint["fill"], "#fff") >= 7 for words in (title, grade))
    for before, after in zip(caption, caption[1:]):
        assert before.box.right < after.box.left < after.box.right, "a caption runs together"

    box = Box.around(shape.box for shape in caption)
    assert 0 < panel.top - box.bottom < 5, "a caption isn't just above its board"
    assert abs(panel.middle() - box.middle()) < 0.5, "a caption isn't centered on its board"


def check_page(path, check_one_board):
    """Returns the box of each board."""
    root = xml.parse(path).getroot()
    assert (root.get("width"), root.get("height")) == ("210mm", "279mm"), "it fits A4 and Letter"
    left, top, width, height = map(float, root.get("viewBox").split())
    assert (left, top) == (0, 0) and 279 * width == 210 * height
    style, *drawing = root
    assert style.text == "@page { margin: 0 }", "any other rule could hide a shape"
    (_, [paper]), *parts = [
        (part.get("class"), shapes(part, root.attrib, 0, 0, 210 / width)) for part in drawing
    ]
    assert paper.paint["fill"] == "#fff"

    boxes = [Box.around(shape.box for shape in part) for _, part in parts]
    assert Box(10, 10, 200, 269).holds(Box.around(boxes)), "a printer could cut something off"
    assert not any(a.overlaps(b) for a, b in itertools.combinations(boxes, 2)), "parts overlap"

    boards = [part for kind, part in parts if kind == "board"]
    captions = [part for kind, part in parts if kind == "caption"]
    assert 1 <= len(boards) <= 6
    for caption, board in zip(captions, boards, strict=True):
        check_one_board(board)
        check_caption(caption, board[0].box)
        assert round(100 * board[0].scale, 6) >= (6 if len(boards) == 1 else 8), "cramped cells"

    panels = [board[0].box for board in boards]
    assert panels == sorted(panels, key=lambda box: (box.top, box.left)), "not in reading order"
    return panels


def check(grid, size, count, options=""):
    folder = f"{grid}-{size}-{count}"
    make(folder, f"-g {grid} -s {size} -n {count} --seed {2**63 - 1} --hints {options}")

    boards = 0
    for path in glob.glob(f"{folder}/*-puzzles.svg"):
        keys, hints = (path.replace("-puzzles", kind) for kind in ("-keys", "-hints"))
        panels = check_page(path, lambda board: check_board(board, grid, is_key=False))
        assert panels == check_page(keys, lambda board: check_board(board, grid, is_key=True))
        is_small = max(map(int, size.split("x"))) <= 10
        assert len(panels) == len(check_page(hints, lambda board: check_map(board, is_small)))
        boards += len(panels)
    assert boards == count


# These have every layout, the largest and the smallest cells, and a last page that isn't full.
for grid in GRIDS:
    for size, count in [
        ("4", 1), ("4", 4), ("4", 13), ("4x7", 6), ("7", 4), ("7", 7), ("8", 6), ("10", 4),
        ("11", 3), ("18x10", 2), ("4x20", 4), ("4x30", 4), ("30x4", 2), ("30", 1),
        ("12", 1), ("10x7", 6),
    ]:
        check(grid, size, count)
    check(grid, "10", 2, "-l easy --numbers 100")

# Only a puzzle like this has steps of four digits.
check("honeycomb", "30x30", 1, "-l expert")
assert ">1000<" in open(*glob.glob("honeycomb-30x30-1/*-hints.svg")).read()
