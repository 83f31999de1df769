#!/usr/bin/env python3
"""Sets large signs level with the built program, and measures them against a plain model."""
import math
import re

import program

# The wall's sine is 0.6. The origin is 10000 from the apex, where the radius is 6000.
WALL = "--base-radius 9000 --top-radius 3000 --height 8000 --at-height 4000".split()


def run(outlines):
    return program.run([*WALL, "--tolerance=0.1", "--level"], outlines, timeout=60)


def land(x, y, foot):
    reach = math.hypot(x - foot, 10000 - y)
    azimuth = foot / 6000 + math.atan2(x - foot, 10000 - y) / 0.6
    return 0.6 * reach * math.cos(azimuth), 0.6 * reach * math.sin(azimuth), 12000 - 0.8 * reach


def measure(outlines, feet):
    result = run(outlines)
    assert (result.returncode, result.stderr) == (0, ""), result.stderr
    rows = result.stdout.splitlines()[1:]
    assert len(rows) >= sum(len(corners) + 1 for corners in outlines)
    for row in rows:
        name, x, y, z, _, flat_x, flat_y = map(float, row.split(","))
        assert math.dist((x, y, z), land(flat_x, flat_y, feet[int(name)])) < 2e-6, row


def slanted_oval(foot, size):
    turns = [math.tau * i / 2500 for i in range(2500)]
    return [(round(foot + size * (40 * math.cos(turn) + 120 * math.sin(turn)), 6),
             round(150 + size * 150 * math.sin(turn), 6)) for turn in turns]


def traced_letters(feet):
    """Each has 5,000 corners, half of them in its hole, and slants far over its neighbors."""
    return [slanted_oval(foot, size) for foot in feet for size in (1, 0.99)]


def traced_sign():
    feet = [90 * (i - 100) for i in range(200)]
    measure(traced_letters(feet), [foot for foot in feet for _ in range(2)])

    # This one is still apart from the one before it in the drawing.
    feet[150] -= 9.9
    result = run(traced_letters(feet))
    assert (result.returncode, result.stdout) == (1, "")
    assert re.findall(r'"(.*)" would collide', result.stderr) == ["298", "300"], result.stderr


def many_letters():
    strokes = [[(x, y), (x, y + 2)] for x in range(0, 100, 10) for y in range(-4000, 4000, 3)]
    measure(strokes, [corners[0][0] for corners in strokes])
    border = [(-10, -4010), (110, -4010), (110, 4010), (-10, 4010)]
    measure(strokes + [border], [50] * (len(strokes) + 1))


traced_sign()
many_letters()
