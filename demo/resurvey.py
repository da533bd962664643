#!/usr/bin/env python3
"""Prints a survey from floodplain.py as it might be a year on, with 120 rows measured anew.

usage: resurvey.py FIRST_ROW < OLD > NEW
"""
import random
import sys

NO_DATA = -9999
HEADER_LINES = 6
NEW_ROWS = 120


def main():
    first_row = int(sys.argv[1])
    rng, lines = random.Random(1), sys.stdin.readlines()
    print(*lines[:HEADER_LINES], sep="", end="")
    for y, line in enumerate(lines[HEADER_LINES:]):
        cells = list(map(int, line.split()))
        is_new = first_row <= y < first_row + NEW_ROWS
        changes = [rng.randint(-15, 15) if is_new else 0 for _ in cells]
        print(*(cell if cell == NO_DATA else cell + change for cell, change in zip(cells, changes)))


main()
