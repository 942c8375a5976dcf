#!/usr/bin/env python3
"""Checks the built program's errors, orders and blow-ups against textbook differences."""
import math
import os
import subprocess

CELLS, STEPS = 45, 60

# Each takes u(j), the value j cells to the right, and the time step.
SCHEMES = {
    "upwind": lambda u, c: u(0) - c * (u(0) - u(-1)),
    "downwind": lambda u, c: u(0) - c * (u(1) - u(0)),
    "centered": lambda u, c: u(0) - c / 2 * (u(1) - u(-1)),
    "lax-friedrichs": lambda u, c: (u(1) + u(-1)) / 2 - c / 2 * (u(1) - u(-1)),
    "lax-wendroff": lambda u, c: (
        u(0) - c / 2 * (u(1) - u(-1)) + c * c / 2 * (u(1) - 2 * u(0) + u(-1))
    ),
    "beam-warming": lambda u, c: (
        u(0) - c / 2 * (3 * u(0) - 4 * u(-1) + u(-2)) + c * c / 2 * (u(0) - 2 * u(-1) + u(-2))
    ),
    "fromm": lambda u, c: (
        u(0) - c * (u(0) - u(-1)) - c * (1 - c) / 4 * (u(1) - u(0) - u(-1) + u(-2))
    ),
}

# When c is below 0, the one-sided differences are taken on the other side.
LEFTWARD = {
    **SCHEMES,
    "upwind": SCHEMES["downwind"],
    "downwind": SCHEMES["upwind"],
    "beam-warming": lambda u, c: (
        u(0) - c / 2 * (-3 * u(0) + 4 * u(1) - u(2)) + c * c / 2 * (u(0) - 2 * u(1) + u(2))
    ),
    "fromm": lambda u, c: (
        u(0) - c * (u(1) - u(0)) + c * (1 + c) / 4 * (u(2) - u(1) - u(0) + u(-1))
    ),
}


def triangle(cells, distance):
    gaps = [(cell - cells // 2 - distance) % cells for cell in range(cells)]
    return [max(1 - min(gap, cells - gap) / (cells / 4), 0) for gap in gaps]


def report(name, c, more=""):
    arguments = f"--brief --shape triangle --cells {CELLS} --steps {STEPS} -c {c} {name} {more}"
    command = [os.environ["PROGRAM"], *arguments.split()]
    return subprocess.check_output(command, text=True).splitlines()


def check(name, c, cells, steps, row):
    """Returns the run's error, or None if it blew up."""
    scheme = (SCHEMES if c > 0 else LEFTWARD)[name]
    values = triangle(cells, 0)
    for step in range(1, steps + 1):
        values = [scheme(lambda j: values[(i + j) % cells], c) for i in range(cells)]
        if max(map(abs, values)) > 10:
            assert row.endswith(f"stopped at step {step}"), (c, step, row)
            return None

    exact = triangle(cells, c * steps)
    error = 100 * math.dist(values, exact) / math.hypot(*exact)
    assert abs(float(row.split()[2].rstrip("%")) - error) <= 0.0501, (c, error, row)
    return error


def check_plain(name, c):
    row = report(name, c)[-1]
    if check(name, c, CELLS, STEPS, row) is None:
        assert row.split()[0] == "-", (c, row)


def check_refined(name, c):
    lines = report(name, c, "--refine 2")
    rows = lines[lines.index(f"== {name} ==") + 2 :]
    above = None
    for scale, row in zip([1, 2, 4], rows):
        error = check(name, c, scale * CELLS, scale * STEPS, row)
        if error is None or error <= 1e-13 * scale * STEPS or "UNSTABLE" in row or "LOST" in row:
            error = None
        if above and error:
            assert abs(float(row.split()[3]) - math.log2(above / error)) <= 0.00501, (c, row)
        else:
            assert row.split()[3] == "-", (c, row)
        above = error


for name in SCHEMES:
    for size in [0.13, 0.5, 0.87, 1, 1.04, 1.6, 2.3]:
        for c in [size, -size]:
            check_plain(name, c)
            check_refined(name, c)
