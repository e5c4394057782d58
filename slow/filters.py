#!/usr/bin/env python3
"""Runs filters and mixers at the sizes where Rader's rule applies. It takes about ten minutes.

    stet build -o tmp/fftgen && PROGRAM=tmp/fftgen slow/filters.py
"""
import os
import re
import subprocess

INVERSE = "transform Inverse(n) = perm([-j % n for j in 0..n - 1]) * F(n) / n"


def check(formula, most_operations, passed_over=()):
    print(formula, flush=True)
    command = [os.environ["PROGRAM"], formula, "--rules", "/dev/stdin"]
    source = subprocess.check_output(command, input=INVERSE, text=True, timeout=300)
    assert "// Check: equals the direct matrix" in source
    assert int(re.search(r"Cost: ([\d,]+)", source)[1].replace(",", "")) <= most_operations
    assert re.findall(r"passed over for (.*)", source) == list(passed_over)
    assert not (passed_over and "none left to try" in source)


def delay(size):
    return f"Inverse({size}) * diag([w(1000, j) for j in 0..{size - 1}]) * F({size})"


check(delay(43), 7730, ["F(43): rule rader"])
for size, operations in [(29, 2538), (31, 2530), (37, 3210), (41, 3322)]:
    check(delay(size), operations)

check("Inverse(43) * diag(1..43) * F(43)", 4202)
for size, operations in [(43, 2016), (86, 4204), (129, 6736)]:
    check(f"F({size})", operations)

# These are the costs by the symmetry rule alone.
for size, operations in [(19, 828), (29, 1848), (31, 2100), (37, 2952), (41, 3600), (43, 3948)]:
    mixer = f"F({size}) * diag([w(2^24, 12347 * j) for j in 0..{size - 1}])"
    check(mixer, operations, [f"F({size}): rule rader"])
