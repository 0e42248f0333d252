"""Prints a made-up scan of a tower section: python3 make_scan.py POINTS [good|dented]

The section is 24,000 mm long and tapers from 4,300 to 3,900 mm. It leans by 3 mm/m toward 60
degrees, the scanner's noise is 0.5 mm, and one point in fifty is clutter. A good one has no faults.
A dented one has a smooth dent, 10 mm deep and 500 mm across, at 1,000 mm and 90 degrees. Otherwise
it's 36 mm oval at the top, and has a dent 9 mm deep at 7,125 mm and 202.5 degrees.
"""
import random
import sys
from math import atan, cos, exp, hypot, pi, radians, sin, tau

LENGTH, BOTTOM, TOP = 24000, 4300, 3900
TILT, TOWARD = atan(0.003), radians(60)


def faults(height, angle):
    oval = 9 * (height / LENGTH) ** 4 * cos(2 * (angle - radians(30)))
    away = ((height - 7125) / 600) ** 2 + ((angle - radians(202.5)) / 0.3) ** 2
    return oval - 9 * exp(-away * away)


def small_dent(height, angle):
    to_rim = hypot(height - 1000, (angle - radians(90)) * BOTTOM / 2) / 250
    return -5 * (1 + cos(pi * to_rim)) if to_rim < 1 else 0


WALLS = {"": faults, "good": lambda height, angle: 0, "dented": small_dent}


def wall_point(wall):
    height, angle = random.uniform(0, LENGTH), random.uniform(0, tau)
    radius = (BOTTOM + (TOP - BOTTOM) * height / LENGTH) / 2 + random.gauss(0, 0.5)
    radius += wall(height, angle)

    ahead, aside = radius * cos(angle - TOWARD), radius * sin(angle - TOWARD)
    ahead, z = ahead * cos(TILT) + height * sin(TILT), height * cos(TILT) - ahead * sin(TILT)
    x, y = ahead * cos(TOWARD) - aside * sin(TOWARD), ahead * sin(TOWARD) + aside * cos(TOWARD)
    return 5000 + x, -3000 + y, z


def hall_point():
    return random.uniform(8000, 20000), random.uniform(-9000, 9000), random.uniform(0, LENGTH)


random.seed(1)
count, wall = int(sys.argv[1]), WALLS["".join(sys.argv[2:])]
sys.stdout.writelines(
    "%.2f %.2f %.2f\n" % (hall_point() if i % 50 == 0 else wall_point(wall)) for i in range(count)
)
