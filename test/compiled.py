#!/usr/bin/env python3
"""Compiles the printed C, and compares its answers with a separately computed transform."""
import ctypes
import itertools
import os
import pathlib
import shutil
import subprocess
import sys

from cases import CASES

library_numbers = itertools.count()


def check_values(source, size, channels, is_real, entry):
    path = f"./routine{next(library_numbers)}.so"
    flags = "-std=c99 -pedantic -Wall -Werror -shared -fPIC -x c -".split()
    subprocess.run(["cc", *flags, "-o", path], input=source, text=True, check=True)
    transform = ctypes.CDLL(path).transform

    units = [1] if is_real else [1, 1j]
    for sample, (part, unit) in itertools.product(range(size), enumerate(units)):
        inputs = [(ctypes.c_double * size)() for _ in units]
        inputs[part][sample] = 1
        y_re, y_im = [(ctypes.c_double * len(channels))() for _ in range(2)]
        transform(*inputs, y_re, y_im)
        for at, channel in enumerate(channels):
            error = abs(complex(y_re[at], y_im[at]) - unit * entry(channel, sample))
            assert error < 1e-14, f"sample {sample}, channel {channel} is off by {error}"


if not shutil.which("cc"):
    pathlib.Path(os.environ["SKIP_FILE"]).write_text("there's no C compiler")
    sys.exit(0)

for case in CASES:
    check_values(case.source(), case.size, case.channels, case.is_real, case.entry)
