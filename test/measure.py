#!/usr/bin/env python3
"""Measures what the built program prints against a plain model, on walls of many sizes."""
import bisect
import cmath
import csv
import itertools
import math
import random
import re
from dataclasses import dataclass

import program


@dataclass
class Outline:
    corners: list
    # Each of its points is within half a turn of this angle about the apex.
    angle: float = 0


@dataclass
class Site:
    base_radius: float
    top_radius: float
    height: float
    at_height: float
    azimuth: float = 0
    rotate: float = 0
    inside: bool = False

    def run(self, outlines, tolerance, *more_options):
        options = [f"--{name.replace('_', '-')}={value}"
                   for name, value in vars(self).items() if name != "inside"]
        options += [f"--tolerance={tolerance}"] + ["--inside"] * self.inside
        return program.run([*options, *more_options], [outline.corners for outline in outlines],
                           timeout=100)

    def cone(self):
        """Returns the apex's height, the wall's angle to its axis, and 1 if it narrows or -1."""
        apex_z = self.height * self.base_radius / (self.base_radius - self.top_radius)
        half_angle = math.atan(abs(self.base_radius - self.top_radius) / self.height)
        return apex_z, half_angle, 1 if self.base_radius > self.top_radius else -1

    def slant_at(self, z):
        apex_z, half_angle, _ = self.cone()
        return abs(apex_z - z) / math.cos(half_angle)

    def draw(self, slant, angle):
        """Returns the point of the drawing that has these polar coordinates about the apex."""
        side = self.cone()[2]
        turned = complex(slant * math.sin(angle),
                         side * (self.slant_at(self.at_height) - slant * math.cos(angle)))
        flat = turned * cmath.rect(1, -math.radians(self.rotate))
        return round(flat.real, 6), round(flat.imag, 6)

    def roll(self, x, y, near_angle):
        """Takes polar coordinates about the apex, within half a turn of `near_angle`."""
        apex_z, half_angle, side = self.cone()
        turned = complex(x, y) * cmath.rect(1, math.radians(self.rotate))
        depth = self.slant_at(self.at_height) - side * turned.imag
        slant = math.hypot(turned.real, depth)
        angle = near_angle + math.remainder(math.atan2(turned.real, depth) - near_angle, math.tau)
        around = angle / math.sin(half_angle)
        azimuth = math.radians(self.azimuth) + (-around if self.inside else around)
        radius = slant * math.sin(half_angle)
        return (radius * math.cos(azimuth), radius * math.sin(azimuth),
                apex_z - side * slant * math.cos(half_angle))


def distance_to_chord(point, start, end):
    chord = [b - a for a, b in zip(start, end)]
    along = sum(c * (p - a) for c, p, a in zip(chord, point, start))
    share = min(max(along / (sum(c * c for c in chord) or 1), 0), 1)
    return math.dist(point, [a + share * c for a, c in zip(start, chord)])


def measure(site, outlines, tolerance):
    run = site.run(outlines, tolerance)
    assert run.returncode == 0, (site, outlines, run.stderr)
    written = [(name, [[float(cell) for cell in row[1:]] for row in rows]) for name, rows
               in itertools.groupby(csv.reader(run.stdout.splitlines()[1:]), lambda row: row[0])]
    assert [name for name, _ in written] == [str(i) for i in range(len(outlines))], site
    for outline, (_, rows) in zip(outlines, written):
        measure_outline(site, outline, rows, tolerance)


def measure_outline(site, outline, rows, tolerance):
    corners = outline.corners
    perimeter = math.fsum(map(math.dist, corners, corners[1:] + corners[:1]))
    assert abs(rows[-1][3] - perimeter) < 1e-5, (site, corners)
    assert rows[0][:3] == rows[-1][:3], (site, corners)
    assert set(corners) <= {tuple(row[4:]) for row in rows}, (site, corners)
    for start, end in zip(rows, rows[1:]):
        assert math.dist(site.roll(*start[4:], outline.angle), start[:3]) < 2e-6, (site, start)
        assert abs(math.dist(start[4:], end[4:]) - (end[3] - start[3])) < 3e-6, (site, start)
        for share in (0.1, 0.3, 0.5, 0.7, 0.9):
            flat = [a + share * (b - a) for a, b in zip(start[4:], end[4:])]
            error = distance_to_chord(site.roll(*flat, outline.angle), start[:3], end[:3])
            assert error <= tolerance, (site, corners, tolerance, error)


def random_outlines(rng, count):
    """Yields a wall's size, the wall, and four corners on it."""
    for _ in range(count):
        size = 10 ** rng.uniform(0, 6)
        radii = [size * rng.uniform(0.01, 1), size * rng.choice([0, rng.uniform(0.01, 1)])]
        rng.shuffle(radii)
        height = size * rng.uniform(0.05, 1)
        site = Site(*radii, height, height / 2, rng.uniform(-360, 360), rng.uniform(-360, 360),
                    rng.random() < 0.5)
        reach = 0.35 * math.hypot(height, radii[0] - radii[1])
        corners = [tuple(round(rng.uniform(-reach, reach), 6) for _ in "xy") for _ in range(4)]
        yield size, site, corners


def random_walls():
    rng = random.Random(1)
    for size, site, corners in random_outlines(rng, 150):
        measure(site, [Outline(corners)], max(size * 10 ** rng.uniform(-7, -1), 1e-5))


def fewer_decimals():
    """The tolerances are near a last place, where rounding takes up most of them, or more."""
    rng = random.Random(4)
    outcomes = set()
    for size, site, corners in random_outlines(rng, 300):
        decimals = rng.choice([n for n in range(6) if size * 10 ** n <= 1e6])
        places = rng.uniform(0.5, 3)
        tolerance = max(places / 10 ** decimals, 1e-5)
        run = site.run([Outline(corners)], tolerance, f"--decimals={decimals}")
        has_room = tolerance >= [1, 0.1, 0.01, 0.001, 0.0001, 0.00002][decimals]
        outcomes.add((has_room, run.returncode))
        if run.returncode == 0:
            measure_rounded(site, corners, run.stdout, tolerance, decimals)
        else:
            assert run.stdout == "" and "--decimals" in run.stderr, (site, run.stderr)
    assert outcomes == {(True, 0), (False, 2)}, outcomes


def measure_rounded(site, corners, points, tolerance, decimals):
    """The flat columns are rounded too, so this follows the drawing itself along the chords."""
    cells = [line.split(",")[1:] for line in points.splitlines()[1:]]
    form = r"-?(0|[1-9]\d*)" + (rf"\.\d{{{decimals}}}" if decimals else "")
    for cell in itertools.chain(*cells):
        assert re.fullmatch(form, cell) and not re.fullmatch(r"-[0.]*", cell), cell
    rows = [[float(cell) for cell in row] for row in cells]
    distances = [row[3] for row in rows]
    place = 10 ** -decimals
    traveled = 0
    for start, end in zip(corners, corners[1:] + corners[:1]):
        length = math.dist(start, end)
        for share in (i / 200 for i in range(201)):
            point = site.roll(*(a + share * (b - a) for a, b in zip(start, end)), 0)
            distance = traveled + share * length
            near = rows[max(bisect.bisect_left(distances, distance - place) - 1, 0):
                        bisect.bisect_right(distances, distance + place) + 1]
            error = min(distance_to_chord(point, a[:3], b[:3]) for a, b in zip(near, near[1:]))
            assert error <= tolerance, (site, corners, tolerance, decimals, error)
        traveled += length


def words_around_the_apex():
    """Sets letters with holes along an arc about the apex, so each one's angle is known."""
    rng = random.Random(2)
    for _ in range(150):
        size = 10 ** rng.uniform(0, 5)
        radii = [size, size * rng.choice([0, rng.uniform(0.01, 0.6)])]
        rng.shuffle(radii)
        height = size * rng.uniform(0.02, 1.5)
        site = Site(*radii, height, height * rng.choice([0, 1, rng.random()]),
                    rng.uniform(-360, 360), rng.uniform(-360, 360), rng.random() < 0.5)

        # The word begins on either side of the origin, and may end up to 350 degrees past it. More
        # is left empty beyond its end than anywhere else, so that's where it's slit.
        start = rng.uniform(-170, 160)
        end = rng.uniform(start + 20, min(350 + start, 350 - max(start, 0)))
        count = math.ceil((end - start) / 15)
        pitch = math.radians(end - start) / count
        way = rng.choice([1, -1])
        middles = [way * (math.radians(start) + pitch * (i + 0.5)) for i in range(count)]

        # Each letter goes the short way, though, if the word then fits in one turn of the wall.
        short_way = [math.remainder(middle, math.tau) for middle in middles]
        if max(short_way) - min(short_way) + 0.9 * pitch <= math.tau * math.sin(site.cone()[1]):
            middles = short_way
        outlines = []
        for middle in middles:
            outlines += [box(site, middle, 0.45 * pitch, 0.3), box(site, middle, 0.2 * pitch, 0.1)]
        for outline in outlines:
            first = rng.randrange(4)
            outline.corners = (outline.corners * 2)[first:first + 4][::rng.choice([1, -1])]
        rng.shuffle(outlines)
        measure(site, outlines, max(size * 10 ** rng.uniform(-5, -1), 1e-5))


def box(site, middle, half_width, half_height):
    """Its half width is an angle about the apex, and its half height a share of the wall's."""
    corners = [site.draw(site.slant_at(site.height * (0.5 + up * half_height)),
                         middle + across * half_width)
               for across, up in [(-1, -1), (1, -1), (1, 1), (-1, 1)]]
    return Outline(corners, middle)


def words_on_nearly_a_cylinder():
    strokes = [Outline([(x, -50), (x + 80, 0), (x, 50)]) for x in range(-900, 900, 100)]
    for radii in itertools.permutations([300, 299.998]):
        measure(Site(*radii, 1000, 500, 30, 10), strokes, 0.01)


def close_to_the_apex():
    for miss in (3e-6, 1e-3, 1):
        corners = [(-100, round(250 - miss, 6)), (70, round(250 - miss, 6)), (0, 100)]
        measure(Site(300, 0, 400, 200), [Outline(corners)], 1e-5)


def largest_wall_at_the_finest_tolerance():
    measure(Site(1e6, 0, 1e6, 5e5), [Outline([(-3e5, 0), (3e5, 0)])], 1e-5)


def many_corners():
    turns = [2 * math.pi * i / 100_000 for i in range(100_000)]
    circle = [(round(900 * math.cos(turn), 6), round(900 * math.sin(turn), 6)) for turn in turns]
    measure(Site(3000, 1000, 4000, 2000), [Outline(circle)], 0.01)


def many_outlines():
    """They go 320 degrees around the apex in no order, so the empty wedge has to be found."""
    site = Site(400, 0, 300, 0)
    outlines = [box(site, math.radians(i / 100 - 100), 0.001, 0.01) for i in range(32_000)]
    random.Random(3).shuffle(outlines)
    measure(site, outlines, 1)


random_walls()
fewer_decimals()
words_around_the_apex()
words_on_nearly_a_cylinder()
close_to_the_apex()
largest_wall_at_the_finest_tolerance()
many_corners()
many_outlines()
