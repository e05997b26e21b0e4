#!/usr/bin/env python3
"""Runs the built program, $PROGRAM, with --numbers on the largest boards that the limits allow."""
import os
import subprocess


def run(options):
    command = [os.environ["PROGRAM"], "pages", *f"-s 30 -n 1 --seed 1 {options}".split()]
    return subprocess.run(command, capture_output=True, text=True)


# The search ends by itself, and saves no puzzle of a lower grade in its place.
refused = run("-l medium --numbers 100")
assert (refused.returncode, refused.stdout, os.listdir("pages")) == (1, "", [])
assert "still medium with 900 numbers" in refused.stderr

made = run("-g honeycomb -l expert --numbers 99 --hints")
assert made.returncode == 0 and made.stdout.endswith("  No. 1: expert, 877 numbers in 885 cells\n")
