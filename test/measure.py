#!/usr/bin/env python3
"""Measures what the built program prints against a plain model, on walls of many sizes."""
import csv
import math
import os
import random
import subprocess
from dataclasses import dataclass


@dataclass
class Site:
    base_radius: float
    top_radius: float
    height: float
    at_height: float
    azimuth: float = 0
    rotate: float = 0
    inside: bool = False

    def run(self, corners, tolerance):
        options = [f"--{name.replace('_', '-')}={value}"
                   for name, value in vars(self).items() if name != "inside"]
        options += [f"--tolerance={tolerance}"] + ["--inside"] * self.inside
        drawing = "outline A\n" + "".join(f"{x} {y}\n" for x, y in corners)
        return subprocess.run([os.environ["PROGRAM"], *options], input=drawing,
                              capture_output=True, text=True, timeout=100)

    def roll(self, x, y):
        """Takes polar coordinates about the apex. The point has to be in front of it."""
        apex_z = self.height * self.base_radius / (self.base_radius - self.top_radius)
        half_angle = math.atan(abs(self.base_radius - self.top_radius) / self.height)
        side = 1 if self.base_radius > self.top_radius else -1
        turned = complex(x, y) * complex(math.cos(math.radians(self.rotate)),
                                         math.sin(math.radians(self.rotate)))
        depth = abs(apex_z - self.at_height) / math.cos(half_angle) - side * turned.imag
        slant = math.hypot(turned.real, depth)
        around = math.atan2(turned.real, depth) / math.sin(half_angle)
        azimuth = math.radians(self.azimuth) + (-around if self.inside else around)
        radius = slant * math.sin(half_angle)
        return (radius * math.cos(azimuth), radius * math.sin(azimuth),
                apex_z - side * slant * math.cos(half_angle))


def distance_to_chord(point, start, end):
    chord = [b - a for a, b in zip(start, end)]
    along = sum(c * (p - a) for c, p, a in zip(chord, point, start))
    share = min(max(along / (sum(c * c for c in chord) or 1), 0), 1)
    return math.dist(point, [a + share * c for a, c in zip(start, chord)])


def measure(site, corners, tolerance):
    run = site.run(corners, tolerance)
    assert run.returncode == 0, (site, corners, run.stderr)
    rows = [[float(cell) for cell in row[1:]] for row in csv.reader(run.stdout.splitlines()[1:])]
    perimeter = math.fsum(map(math.dist, corners, corners[1:] + corners[:1]))
    assert abs(rows[-1][3] - perimeter) < 1e-5, (site, corners)
    assert rows[0][:3] == rows[-1][:3], (site, corners)
    assert set(corners) <= {tuple(row[4:]) for row in rows}, (site, corners)
    for start, end in zip(rows, rows[1:]):
        assert math.dist(site.roll(*start[4:]), start[:3]) < 2e-6, (site, start)
        assert abs(math.dist(start[4:], end[4:]) - (end[3] - start[3])) < 3e-6, (site, start)
        for share in (0.1, 0.3, 0.5, 0.7, 0.9):
            flat = [a + share * (b - a) for a, b in zip(start[4:], end[4:])]
            error = distance_to_chord(site.roll(*flat), start[:3], end[:3])
            assert error <= tolerance, (site, corners, tolerance, error)


def random_walls():
    rng = random.Random(1)
    for _ in range(150):
        size = 10 ** rng.uniform(0, 6)
        radii = [size * rng.uniform(0.01, 1), size * rng.choice([0, rng.uniform(0.01, 1)])]
        rng.shuffle(radii)
        height = size * rng.uniform(0.05, 1)
        site = Site(*radii, height, height / 2, rng.uniform(-360, 360), rng.uniform(-360, 360),
                    rng.random() < 0.5)
        reach = 0.35 * math.hypot(height, radii[0] - radii[1])
        corners = [tuple(round(rng.uniform(-reach, reach), 6) for _ in "xy") for _ in range(4)]
        measure(site, corners, max(size * 10 ** rng.uniform(-7, -1), 1e-5))


def close_to_the_apex():
    for miss in (3e-6, 1e-3, 1):
        corners = [(-100, round(250 - miss, 6)), (70, round(250 - miss, 6)), (0, 100)]
        measure(Site(300, 0, 400, 200), corners, 1e-5)


def largest_wall_at_the_finest_tolerance():
    measure(Site(1e6, 0, 1e6, 5e5), [(-3e5, 0), (3e5, 0)], 1e-5)


def many_corners():
    turns = [2 * math.pi * i / 100_000 for i in range(100_000)]
    circle = [(round(900 * math.cos(turn), 6), round(900 * math.sin(turn), 6)) for turn in turns]
    measure(Site(3000, 1000, 4000, 2000), circle, 0.01)


random_walls()
close_to_the_apex()
largest_wall_at_the_finest_tolerance()
many_corners()
