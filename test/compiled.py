#!/usr/bin/env python3
"""Compiles the printed C, and compares its answers with a separately computed transform.

A fixed-point routine has to give exactly the model's answers, and an in-place routine exactly
those of the same command without --in-place.
"""
import ctypes
import itertools
import os
import pathlib
import random
import shutil
import subprocess
import sys

from cases import CASES, FIXED_CASES, IN_PLACE_CASES, fixed_options
from fixed_model import Model

library_numbers = itertools.count()


def compiled(source, *options):
    path = f"./routine{next(library_numbers)}.so"
    flags = "-std=c99 -pedantic -Wall -Werror -ftrapv -shared -fPIC -x c -".split()
    subprocess.run(["cc", *options, *flags, "-o", path], input=source, text=True, check=True)
    return ctypes.CDLL(path).transform


def check_values(source, size, channels, is_real, entry):
    transform = compiled(source)
    units = [1] if is_real else [1, 1j]
    for sample, (part, unit) in itertools.product(range(size), enumerate(units)):
        inputs = [(ctypes.c_double * size)() for _ in units]
        inputs[part][sample] = 1
        y_re, y_im = [(ctypes.c_double * len(channels))() for _ in range(2)]
        transform(*inputs, y_re, y_im)
        for at, channel in enumerate(channels):
            error = abs(complex(y_re[at], y_im[at]) - unit * entry(channel, sample))
            assert error < 1e-14, f"sample {sample}, channel {channel} is off by {error}"


def check_fixed_point(case, sample_bits, fraction_bits):
    run = case.run(*fixed_options(sample_bits, fraction_bits))
    if run.returncode == 1:
        return  # fixed.py judges the refusals.

    transform = compiled(run.stdout)
    model = Model(case, case.source(), sample_bits, fraction_bits)
    storage = min(bits for bits in [8, 16, 32] if bits >= sample_bits)
    array = getattr(ctypes, f"c_int{storage}") * case.size
    parts = ["re"] if case.is_real else ["re", "im"]
    least, greatest = model.sample_range
    for choices in [[least], [greatest], *5 * [[least, greatest], range(least, greatest + 1)]]:
        inputs = {part: array(*random.choices(choices, k=case.size)) for part in parts}
        y_re, y_im = [(ctypes.c_int32 * len(case.channels))() for _ in range(2)]
        transform(*inputs.values(), y_re, y_im)
        samples = {f"x_{part}[{at}]": x for part in parts for at, x in enumerate(inputs[part])}
        assert [y for pair in zip(y_re, y_im) for y in pair] == model.run(samples), samples


def check_in_place(case, item, *options):
    separate = compiled(case.source(*options))
    # An optimizer is what would take advantage of `restrict`.
    in_place = compiled(case.source(*options, "--in-place"), "-O2")
    count = len(case.channels)
    room = max(case.size, count) + 2  # The last two show a store beyond the arrays' room.
    x_re, x_im = [(item * room)(*random.sample(range(-(2**16), 2**16), room)) for _ in range(2)]
    y_re, y_im = [(item * room)(*x) for x in [x_re, x_im]]
    separate(*([x_re] if case.is_real else [x_re, x_im]), y_re, y_im)
    in_place(x_re, x_im)
    assert (bytes(x_re), bytes(x_im)) == (bytes(y_re), bytes(y_im))


if not shutil.which("cc"):
    pathlib.Path(os.environ["SKIP_FILE"]).write_text("there's no C compiler")
    sys.exit(0)

for case in CASES:
    check_values(case.source(), case.size, case.channels, case.is_real, case.entry)

random.seed(0)
for fixed_case in FIXED_CASES:
    check_fixed_point(*fixed_case)

for case in IN_PLACE_CASES:
    check_in_place(case, ctypes.c_double)
    check_in_place(case, ctypes.c_int32, *fixed_options(17, 15))
