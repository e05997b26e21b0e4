"""A slow model of the kinds of step, worked from the words of README.md and none of the program's code."""
import itertools
from collections import defaultdict

from .shapes import SIDES, corners_around, edges_around
from .steps import IMPOSSIBLE, KINDS


class Puzzle:
    def __init__(self, grid, columns, rows):
        self.centers, self.sides, self.edge_named, self.numbers = {}, {}, {}, {}
        for row in range(rows):
            indent = row % 2 if grid == "honeycomb" else 0
            for column in range(columns - indent):
                cell = f"r{row + 1}c{column + 1}"
                x, y = 100 * column + 50 + 50 * indent, 100 * row + 50 if grid == "square" else 87 * row + 58
                self.centers[cell] = x, y
                self.sides[cell] = edges_around(corners_around(grid, (x, y)))
                for side, edge in zip(SIDES[grid], self.sides[cell]):
                    self.edge_named[f"{cell} {side}"] = edge
        self.edges = set(self.edge_named.values())
        self.edges_at = defaultdict(list)
        for edge in self.edges:
            for dot in edge:
                self.edges_at[dot].append(edge)

    def decided_by(self, known, dots, cells, reads_corners=False, carries_corners=False):
        """Returns each (edge, is_line) that these dots and numbers decide, without marking anything
        as it goes. In a trial, that may have an edge both ways."""
        def choices(edges, counts):
            return [
                set(lines) for count in counts for lines in itertools.combinations(edges, count)
                if all(known[edge] == (edge in lines) for edge in edges if edge in known)
            ]

        corners = [(cell, dot) for cell in cells for dot in set().union(*self.sides[cell]) if reads_corners]
        edges = {dot: self.edges_at[dot] for dot in [*dots, *(dot for _, dot in corners)]}
        left = {dot: choices(edges[dot], (0, 2)) for dot in edges}
        for cell in cells:
            edges[cell], left[cell] = self.sides[cell], choices(self.sides[cell], [self.numbers[cell]])

        links = corners + [(dot, cell) for cell, dot in corners if carries_corners]
        doubt = None
        while doubt != (doubt := sum(map(len, left.values()))):
            for site, other in links:
                shared = set(edges[site]) & set(edges[other])
                left[site] = [a for a in left[site] if any(a & shared == b & shared for b in left[other])]

        sites = left if carries_corners else [*dots, *cells]
        if not all(left[site] for site in sites):
            return IMPOSSIBLE
        return {
            (edge, edge in left[site][0]) for site in sites for edge in edges[site]
            if edge not in known and len({edge in lines for lines in left[site]}) == 1
        }

    def decided_by_loop(self, known, cells):
        def is_answer(loop):
            meets = (len(loop & set(self.sides[cell])) == self.numbers[cell] for cell in cells)
            return loop >= lines and all(meets)

        lines, found = {edge for edge in known if known[edge]}, set()
        unseen = set(lines)
        while unseen:
            strand, ends = set(), set(next(iter(unseen)))
            while more := {edge for dot in ends for edge in self.edges_at[dot]} & unseen:
                unseen -= more
                strand |= more
                ends = set().union(*more)
            ends = frozenset(
                dot for dot in set().union(*strand) if len(strand.intersection(self.edges_at[dot])) == 1
            )
            if not ends:
                return {(edge, False) for edge in self.edges - known.keys()} if is_answer(strand) else IMPOSSIBLE
            if ends in self.edges and ends not in known and not is_answer(strand | {ends}):
                found.add((ends, False))
        return found

    def finding(self, kind, cells, known):
        if kind == "dots":
            assert not cells
            return self.decided_by(known, self.edges_at, [])
        if kind == "loop":
            return self.decided_by_loop(known, cells)
        assert len(cells) == 1 or kind == "chain"
        return self.decided_by(known, [], cells, kind != "count", kind == "chain")

    def findings(self, kind, known):
        """Yields all that a kind can find, with any of the numbers."""
        alone, together = [[cell] for cell in self.numbers], [list(self.numbers)]
        for cells in {"dots": [[]], "count": alone, "corners": alone}.get(kind, together):
            yield self.finding(kind, cells, known)

    def follows(self, step, known):
        if step.kind == "what if":
            [(edge, is_line)] = step.supposed.items()
            return step.marks == {edge: not is_line} and self.refutes(step.trial, known | step.supposed)
        if step.marks == IMPOSSIBLE:
            return self.finding(step.kind, step.cells, known) == IMPOSSIBLE
        if step.kind != "dots":
            found = self.finding(step.kind, step.cells, known)
            return found != IMPOSSIBLE and step.marks.items() <= found

        known = dict(known)
        for edge, is_line in step.marks.items():
            found = [self.decided_by(known, [dot], []) for dot in edge]
            if not any(marks != IMPOSSIBLE and (edge, is_line) in marks for marks in found):
                return False
            known[edge] = is_line
        return True

    def refutes(self, trial, known, without=None):
        for step in trial[:-1]:
            marks = {edge: is_line for edge, is_line in step.marks.items() if edge != without}
            if not self.follows(step._replace(marks=marks), known):
                return False
            known = known | marks
        return trial[-1].marks == IMPOSSIBLE and self.follows(trial[-1], known)

    def check_is_simplest(self, step, known, is_in_trial=False):
        """A trial passes over what it doesn't need, so there only the step's own edges count."""
        def spoils(found):
            if not is_in_trial or found == IMPOSSIBLE:
                return bool(found)
            return step.marks != IMPOSSIBLE and any(edge in step.marks for edge, _ in found)

        for kind in KINDS[: KINDS.index(step.kind)]:
            assert not any(map(spoils, self.findings(kind, known))), f"{kind} is simpler than {step}"
        for spare in step.cells if step.kind in ("loop", "chain") else []:
            fewer = [cell for cell in step.cells if cell != spare]
            found = self.finding(step.kind, fewer, known)
            assert not spoils(found), f"{step} can do without {spare}"
        if step.kind == "dots" and not is_in_trial:
            assert not self.finding("dots", [], known | step.marks), f"{step} stops early"

        if step.kind == "what if":
            known = known | step.supposed
            for edge in (edge for inner in step.trial[:-1] for edge in inner.marks):
                assert not self.refutes(step.trial, known, without=edge), f"{step} has a spare edge"
            for inner in step.trial:
                self.check_is_simplest(inner, known, is_in_trial=True)
                known = known if inner.marks == IMPOSSIBLE else known | inner.marks
