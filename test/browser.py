#!/usr/bin/env python3
"""Prints pages of the built program, $PROGRAM, from Chromium with its default settings."""
import os
import re
import shutil
import subprocess
import sys
from pathlib import Path


def print_to_pdf(svg):
    Path("page.svg").write_text(svg)
    Path("page.pdf").unlink(missing_ok=True)
    options = "--headless --no-sandbox --disable-background-networking --user-data-dir=profile"
    command = ["chromium", *options.split(), "--print-to-pdf=page.pdf", "page.svg"]
    subprocess.run(command, check=True, capture_output=True, timeout=120)
    return Path("page.pdf").read_bytes()


if not shutil.which("chromium"):
    Path(os.environ["SKIP_FILE"]).write_text("Chromium isn't installed")
    sys.exit()

subprocess.run([os.environ["PROGRAM"], "pages", "--seed", "1"], check=True, stdout=subprocess.DEVNULL)
[path] = Path("pages").glob("*-puzzles.svg")
sheets = re.findall(rb"/MediaBox", print_to_pdf(path.read_text()))
assert len(sheets) == 1, f"it takes {len(sheets)} sheets"
