"""The shapes of cells, in a board's own units. A dot is an (x, y), and an edge is a set of two."""

# Each side, clockwise, and the corner that it starts from, measured from the cell's center.
SIDES = {
    "square": {"top": (-50, -50), "right": (50, -50), "bottom": (50, 50), "left": (-50, 50)},
    "honeycomb": {
        "upper-right": (0, -58), "right": (50, -29), "lower-right": (50, 29),
        "lower-left": (0, 58), "left": (-50, 29), "upper-left": (-50, -29),
    },
}
GRIDS = list(SIDES)


def corners_around(grid, center):
    x, y = center
    return [(x + right, y + down) for right, down in SIDES[grid].values()]


def edges_around(points):
    return [frozenset(pair) for pair in zip(points, points[1:] + points[:1])]
