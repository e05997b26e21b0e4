"""A slow model of what an answer is, which shares nothing with the program's solver."""
from collections import Counter


def count_loops(edges, numbered_sides):
    """Counts the loops along `edges` that fit each (number, sides), with no deductions.

    It sweeps along the board and tries each edge both ways. Drawings that leave the same loose ends
    and the same unmet numbers have the same futures, so they're counted together.
    """
    dots = set().union(*edges)
    is_wide = max(x for x, _ in dots) > max(y for _, y in dots)
    order = sorted(edges, key=lambda edge: sorted(dot if is_wide else dot[::-1] for dot in edge))

    loops, ahead = 0, set(edges)
    drawings = Counter([(frozenset(), bytes(number for number, _ in numbered_sides))])
    for edge in order:
        ahead.remove(edge)
        a, b = edge
        passed_dots = edge.difference(*ahead)
        room = {i: len(sides & ahead) for i, (_, sides) in enumerate(numbered_sides) if edge in sides}
        extended = Counter()

        def keep(far_ends, unmet, count):
            if passed_dots.isdisjoint(far_ends) and all(unmet[i] <= room[i] for i in room):
                extended[frozenset(far_ends.items()), bytes(unmet)] += count

        for (ends, numbers), count in drawings.items():
            # A loose end maps to its strand's other end. A dot with two lines is its own far end.
            far_ends, unmet = dict(ends), bytearray(numbers)
            keep(without_full(far_ends, passed_dots), unmet, count)
            if far_ends.get(a) == a or far_ends.get(b) == b or not all(unmet[i] for i in room):
                continue

            for i in room:
                unmet[i] -= 1
            head, tail = far_ends.get(a, a), far_ends.get(b, b)
            far_ends |= {a: a, b: b}
            if head != b:
                keep(without_full(far_ends | {head: tail, tail: head}, passed_dots), unmet, count)
            elif not any(unmet) and not without_full(far_ends, dots):
                loops += count

        drawings = extended

    return loops


def without_full(far_ends, dots):
    """Forgets those of `dots` that have two lines."""
    return {dot: end for dot, end in far_ends.items() if dot != end or dot not in dots}
