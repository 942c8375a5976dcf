#!/usr/bin/env python3
"""Checks the built program's errors and blow-ups against the schemes' textbook differences."""
import math
import os
import subprocess

CELLS, STEPS = 45, 60

# Each takes u(j), the value j cells to the right, and the time step.
SCHEMES = {
    "upwind": lambda u, c: u(0) - c * (u(0) - u(-1)),
    "downwind": lambda u, c: u(0) - c * (u(1) - u(0)),
    "centered": lambda u, c: u(0) - c / 2 * (u(1) - u(-1)),
    "lax-friedrichs": lambda u, c: (u(1) + u(-1)) / 2 - c / 2 * (u(1) - u(-1)),
    "lax-wendroff": lambda u, c: (
        u(0) - c / 2 * (u(1) - u(-1)) + c * c / 2 * (u(1) - 2 * u(0) + u(-1))
    ),
    "beam-warming": lambda u, c: (
        u(0) - c / 2 * (3 * u(0) - 4 * u(-1) + u(-2)) + c * c / 2 * (u(0) - 2 * u(-1) + u(-2))
    ),
    "fromm": lambda u, c: (
        u(0) - c * (u(0) - u(-1)) - c * (1 - c) / 4 * (u(1) - u(0) - u(-1) + u(-2))
    ),
}


def triangle(distance):
    gaps = [(cell - CELLS // 2 - distance) % CELLS for cell in range(CELLS)]
    return [max(1 - min(gap, CELLS - gap) / (CELLS / 4), 0) for gap in gaps]


def check(name, c):
    arguments = f"--brief --shape triangle --cells {CELLS} --steps {STEPS} -c {c} {name}".split()
    row = subprocess.check_output([os.environ["PROGRAM"], *arguments], text=True).splitlines()[-1]

    values = triangle(0)
    for step in range(1, STEPS + 1):
        values = [SCHEMES[name](lambda j: values[(i + j) % CELLS], c) for i in range(CELLS)]
        if max(map(abs, values)) > 10:
            assert row.split()[0] == "-" and row.endswith(f"stopped at step {step}"), (c, step, row)
            return

    exact = triangle(c * STEPS)
    error = 100 * math.dist(values, exact) / math.hypot(*exact)
    assert abs(float(row.split()[2].rstrip("%")) - error) <= 0.0501, (c, error, row)


for name in SCHEMES:
    for c in [0.13, 0.5, 0.87, 1, 1.04, 1.6, 2.3]:
        check(name, c)
