#!/usr/bin/env python3
"""Prints a made-up survey of a floodplain as an ESRI ASCII grid, in millimeters.

usage: floodplain.py [COLUMNS ROWS]
"""
import math
import random
import sys

NO_DATA = -9999
WATER_LEVEL = 41_400


def ramp(distance, start, width):
    """Rises smoothly from 0 to 1."""
    t = min(max((distance - start) / width, 0), 1)
    return t * t * (3 - 2 * t)


def height(x, y, rng):
    swell = math.sin(x / 23 + 2 * math.sin(y / 31)) * math.sin(y / 19 + math.sin(x / 41))
    if math.sin(x / 47) * math.sin(y / 53) + swell / 8 > 0.95:
        return NO_DATA  # Trees hid the ground.

    bend = 110 * math.sin(x / 90) + 35 * math.sin(x / 37 + 1)
    from_river = abs((y - bend) % 600 - 300) + 3 * swell
    bank, terrace = ramp(from_river, 14, 14), ramp(from_river, 130, 20)
    ground = 41_000 + 2200 * bank + 1500 * terrace + 3 * from_river + 120 * swell
    roughness = 3 + 5 * bank + 12 * terrace
    return max(round(ground + roughness * (rng.random() + rng.random() - 1) * 2), WATER_LEVEL)


def main():
    columns, rows = map(int, sys.argv[1:] or (800, 600))
    rng = random.Random(1)
    print(f"ncols {columns}\nnrows {rows}\nxllcorner 402000\nyllcorner 310000\ncellsize 0.5")
    print(f"NODATA_value {NO_DATA}")
    for y in range(rows):
        print(*(height(x, y, rng) for x in range(columns)))


main()
