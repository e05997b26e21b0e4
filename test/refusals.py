#!/usr/bin/env python3
"""Runs the built program, $PROGRAM, near the limit of --numbers, where success depends on luck."""
import os
import subprocess


def run(options, seed):
    command = [os.environ["PROGRAM"], "pages", *f"{options} --seed {seed}".split()]
    return subprocess.run(command, capture_output=True, text=True)


FULL = "--size 9 --level medium --numbers 100 --count 1"
refused, made = run(FULL, 1), run(FULL, 2)
assert (refused.returncode, refused.stdout) == (1, "")
assert "found no puzzle" in refused.stderr and "another --seed" in refused.stderr, refused.stderr
assert made.returncode == 0 and made.stdout.splitlines() == [
    "square-9x9-medium-numbers100-count1-seed2-page001-puzzles.svg",
    "square-9x9-medium-numbers100-count1-seed2-page001-keys.svg",
    "  No. 1: medium, 81 numbers in 81 cells",
]


def check_advice(options):
    """If some seeds give what was asked for, then each refusal suggests another, whatever it is."""
    runs = [run(options, seed) for seed in range(1, 6)]
    assert {result.returncode for result in runs} == {0, 1}, f"{options} doesn't depend on luck"
    for result in runs:
        assert result.returncode == 0 or "another --seed" in result.stderr, result.stderr


check_advice("-g honeycomb -s 4 -l medium --numbers 100 -n 18")
check_advice("-g honeycomb -s 4 -l hard --numbers 80 -n 1")
