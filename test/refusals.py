#!/usr/bin/env python3
"""Checks the batches that the built program refuses: what it says, and what it leaves behind."""
from pathlib import Path

from support.program import make, run


def check_saves_nothing(options, exit_code, *phrases):
    result = run("refused", options)
    assert (result.returncode, result.stdout) == (exit_code, ""), options
    assert all(phrase in result.stderr for phrase in phrases), result.stderr
    assert not any(Path("refused").glob("*")), f"{options} saved a file"


def check_advice(options):
    """If some seeds give what was asked for, then each refusal suggests another, whatever it is."""
    runs = [run("pages", f"{options} --seed {seed}") for seed in range(1, 6)]
    assert {result.returncode for result in runs} == {0, 1}, f"{options} doesn't depend on luck"
    for result in runs:
        assert result.returncode == 0 or "another --seed" in result.stderr, result.stderr


check_saves_nothing("--size 7x31 --seed 1", 2, "--size")
check_saves_nothing("--count 0 --seed 1", 2, "--count")

# The easy and medium puzzles are found, but their page isn't finished.
check_saves_nothing("--seed 1 --numbers 100", 1, "still hard with 49 numbers")

# Even on the largest board, the search ends by itself, and saves no puzzle of a lower grade instead.
check_saves_nothing("-s 30 -l medium -n 1 --seed 1 --numbers 100", 1, "still medium with 900 numbers")

# Near the limit of --numbers, success depends on luck.
FULL = "--size 9 --level medium --numbers 100 --count 1"
check_saves_nothing(f"{FULL} --seed 1", 1, "found no puzzle", "another --seed")
assert make("pages", f"{FULL} --seed 2").splitlines() == [
    "square-9x9-medium-numbers100-count1-seed2-page001-puzzles.svg",
    "square-9x9-medium-numbers100-count1-seed2-page001-keys.svg",
    "  No. 1: medium, 81 numbers in 81 cells",
]

check_advice("-g honeycomb -s 4 -l medium --numbers 100 -n 18")
check_advice("-g honeycomb -s 4 -l hard --numbers 80 -n 1")
