#!/usr/bin/env python3
"""Fills the largest board that the limits allow, at the hardest level."""
from support.program import make

listing = make("pages", "-g honeycomb -s 30 -l expert -n 1 --seed 1 --numbers 99 --hints")
assert listing.endswith("  No. 1: expert, 877 numbers in 885 cells\n")
