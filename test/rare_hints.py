#!/usr/bin/env python3
"""Runs the built program with and without --hints, on puzzles that have a rare step."""
import re
from pathlib import Path

from support.hint_checks import check_pages
from support.program import make


def check_with_and_without(grid, columns, rows, options, last_counts):
    """Hints change no puzzle or key. The last page, which has these counts, is read in full."""
    options = f"-g {grid} -s {columns}x{rows} {options}"
    plain, listing = make("without", options), make("with", f"{options} --hints")
    assert listing == re.sub(r"(.*)-keys.svg\n", r"\g<0>\1-hints.svg\n\1-steps.txt\n", plain)
    for name in re.findall(r".*\.svg", plain):
        assert Path("with", name).read_bytes() == Path("without", name).read_bytes(), name

    last_page = listing[listing.rindex(re.findall(r".*-puzzles.svg", listing)[-1]) :]
    assert [int(count) for count in re.findall(r"(\d+) numbers", last_page)] == last_counts
    check_pages(grid, columns, rows, Path("with"), last_page, checks_simplest=True)


# In a trial of each of these, a chain finds both that an edge is a line and that it's a cross.
check_with_and_without("honeycomb", 7, 7, "-l expert -n 1 --seed 8583", [21])
check_with_and_without("honeycomb", 7, 7, "-l expert -n 1 --seed 24629", [21])
check_with_and_without("honeycomb", 9, 14, "-l expert -n 5 --seed 2379", [48])
check_with_and_without("honeycomb", 18, 18, "-l expert -n 1 --seed 242", [136])
check_with_and_without("square", 9, 9, "-l expert -n 440 --seed 77", [33, 33, 33, 31])
