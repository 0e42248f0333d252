"""Prints a made-up scan of 400,000 points, whose bottom end is barely seen.

The section is 2,000 mm long and tapers from 4,300 to 4,200 mm. It has 150 points in its first 20 mm,
and then a shadow up to 200 mm. A floor that's 170 mm below it has 250,000 points by the cone.
"""
import random
from math import cos, sin, tau


def line(height, deviation):
    radius, angle = 2150 - height / 40 + deviation, random.uniform(0, tau)
    return "%.2f %.2f %.2f" % (radius * cos(angle), radius * sin(angle), height)


random.seed(1)
lines = [line(random.uniform(0, 20), 0) for _ in range(150)]
lines += [line(random.uniform(200, 2000), 0) for _ in range(149850)]
lines += [line(random.gauss(-170, 0.5), random.uniform(-95, 95)) for _ in range(250000)]
random.shuffle(lines)
print("\n".join(lines))
