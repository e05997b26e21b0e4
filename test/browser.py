#!/usr/bin/env python3
"""Prints the built program's pages from Chromium with its default settings."""
import math
import os
import re
import shutil
import subprocess
import sys
import zlib
from pathlib import Path

from support.program import make


def print_to_pdf(svg):
    Path("page.svg").write_text(svg)
    Path("page.pdf").unlink(missing_ok=True)
    options = "--headless --no-sandbox --disable-background-networking --user-data-dir=profile"
    command = ["chromium", *options.split(), "--print-to-pdf=page.pdf", "page.svg"]
    subprocess.run(command, check=True, capture_output=True, timeout=120)
    return Path("page.pdf").read_bytes()


def printed_size(pdf):
    """Returns the millimeters across and down of the first shape, which is the page's background."""
    drawing = zlib.decompress(re.search(rb"stream\n(.*?)\nendstream", pdf, re.S)[1]).decode()
    background = re.search(r"(\S+) (\S+) re\nf", drawing)
    scales = re.findall(r"(\S+) 0 0 (\S+) \S+ \S+ cm", drawing[: background.start()])
    points = (math.prod(map(float, factors)) for factors in zip(background.groups(), *scales))
    return tuple(round(abs(length) * 25.4 / 72) for length in points)


def check(path, paper):
    # Chromium has no option for the paper, so a rule that says nothing else chooses it.
    svg = path.read_text().replace("</svg>", f"<style>@page {{ size: {paper} }}</style></svg>")
    pdf = print_to_pdf(svg)
    sheets, size = pdf.count(b"/MediaBox"), printed_size(pdf)
    assert (sheets, size) == (1, (210, 279)), f"{path} is {size} mm, on {sheets} of {paper}"


if not shutil.which("chromium"):
    Path(os.environ["SKIP_FILE"]).write_text("Chromium isn't installed")
    sys.exit()

make("pages", "--seed 1 --hints")
make("pages", "--seed 1 -g honeycomb -s 30 -n 1 --hints")

paths = sorted(Path("pages").glob("*.svg"))
assert len(paths) == 6
for path in paths:
    for paper in ("A4", "letter"):
        check(path, paper)
