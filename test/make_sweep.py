"""Prints a made-up scan as a scanner writes one: python3 make_sweep.py POINTS [up|around|shuffled]

The section is that of make_scan.py, but 12 mm oval and slightly wavy, with three dents, and a door
at 500..2800,340..20. The beam sweeps up the wall or around it. Lines are in meters, with an
intensity and a color. The noise is 0.5 mm, and one point in ten is clutter.
"""
import random
import sys
from math import cos, hypot, isqrt, pi, radians, sin, tau

LENGTH, BOTTOM, TOP = 24000, 4300, 3900

# A height, a direction, a radius and a depth.
DENTS = [(7125, radians(202), 600, 9), (13000, radians(90), 300, 6), (19500, radians(300), 450, 12)]


def wall_point(height, angle):
    radius = (BOTTOM + (TOP - BOTTOM) * height / LENGTH) / 2 + random.gauss(0, 0.5)
    radius += 3 * cos(2 * angle - 1) + 0.8 * sin(height / 300) * cos(7 * angle)
    for up, around, reach, depth in DENTS:
        to_rim = hypot(height - up, (angle - around) * radius) / reach
        if to_rim < 1:
            radius -= depth * (1 + cos(pi * to_rim)) / 2

    x, y = radius * cos(angle), radius * sin(angle)
    return 5000 + x + 0.0015 * height, -1000 + y + 0.0026 * height, height - 0.0015 * x - 0.0026 * y


def hall_point():
    return random.uniform(-3000, 13000), random.uniform(-9000, 7000), random.uniform(-200, 25000)


def line(index):
    sweep, step = divmod(index, steps)
    slow, fast = (sweep + random.random()) * steps / count % 1, (step + random.random()) / steps
    height, angle = (slow * LENGTH, fast * tau) if order == "around" else (fast * LENGTH, slow * tau)
    is_door = 550 < height < 2750 and cos(angle) > cos(radians(19))
    x, y, z = hall_point() if is_door or random.random() < 0.1 else wall_point(height, angle)
    gray = random.randrange(80, 200)
    columns = (x / 1000, y / 1000, z / 1000, random.randrange(4096), gray, gray + 3, gray + 9)
    return "%.4f %.4f %.4f %d %d %d %d\n" % columns


random.seed(1)
count, order = int(sys.argv[1]), "".join(sys.argv[2:])
steps = isqrt(count)
indexes = random.sample(range(count), count) if order == "shuffled" else range(count)
sys.stdout.writelines(map(line, indexes))
