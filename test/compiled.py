#!/usr/bin/env python3
"""Holds the printed C to the rules in NOTES.md, by reading its text and by compiling and running it."""
import cmath
import ctypes
import itertools
import math
import os
import pathlib
import re
import shutil
import subprocess
import sys

OPERAND = r"(?:t\d+|x_(?:re|im)\[\d+\])"
KINDS = {
    "addition": rf"{OPERAND} [-+] {OPERAND}",
    "multiplication": rf"(?!-?[01]\.0 )[-+.e\d]+ \* {OPERAND}",
    "negation": rf"-{OPERAND}",
}
STORE = rf"  y_re\[\d+\] = ({OPERAND}|0\.0); y_im\[\d+\] = ({OPERAND}|0\.0);  // channel \d+"
library_numbers = itertools.count()


def check_text(source):
    assigned, used, counts = set(), set(), dict.fromkeys(KINDS, 0)
    lines = source.splitlines()
    for line in lines[lines.index("{") + 1 : -1]:
        step = re.fullmatch(r"  const double (t\d+) = (.*);", line)
        assert step or re.fullmatch(STORE, line), line
        operands = set(re.findall(r"t\d+", step[2] if step else line))
        assert operands <= assigned, f"used before it's assigned: {line}"
        used |= operands
        if step:
            assert step[1] not in assigned, f"assigned twice: {line}"
            assigned.add(step[1])
            [kind] = [kind for kind, pattern in KINDS.items() if re.fullmatch(pattern, step[2])]
            counts[kind] += 1

    assert used == assigned, f"never used: {assigned - used}"
    reported = re.findall(r"(\d[\d,]*) (\w+ion)", lines[1])
    assert {kind: int(count.replace(",", "")) for count, kind in reported} == {
        "operation": len(assigned),
        **counts,
    }


def check_values(source, size, channels, is_real, entry):
    path = f"./routine{next(library_numbers)}.so"
    flags = "-std=c99 -pedantic -Wall -Werror -shared -fPIC -x c -".split()
    subprocess.run(["cc", *flags, "-o", path], input=source, text=True, check=True)
    transform = ctypes.CDLL(path).transform

    units = [1] if is_real else [1, 1j]
    for sample, (part, unit) in itertools.product(range(size), enumerate(units)):
        inputs = [(ctypes.c_double * size)() for _ in units]
        inputs[part][sample] = 1
        y_re, y_im = [(ctypes.c_double * len(channels))() for _ in range(2)]
        transform(*inputs, y_re, y_im)
        for at, channel in enumerate(channels):
            error = abs(complex(y_re[at], y_im[at]) - unit * entry(channel, sample))
            assert error < 1e-14, f"sample {sample}, channel {channel} is off by {error}"


def check(
    size, formula=None, channels=None, is_real=False, window=lambda sample: 1, period=None, options=()
):
    command = [os.environ["PROGRAM"], formula or f"F({size})", "--tries", "60", *options]
    if channels:
        command += ["--channels", ",".join(map(str, channels))]
    if is_real:
        command += ["--real"]
    print(*command[1:], flush=True)

    def entry(channel, sample):
        n = period or size
        return window(sample) * cmath.exp(-1j * math.tau * (channel * sample % n) / n)

    source = subprocess.run(command, stdout=subprocess.PIPE, text=True, check=True).stdout
    check_text(source)
    check_values(source, size, channels or range(size), is_real, entry)


if not shutil.which("cc"):
    pathlib.Path(os.environ["SKIP_FILE"]).write_text("there's no C compiler")
    sys.exit(0)

for size in [*range(1, 22), 32, 60, 64]:
    check(size)
    check(size, channels=range(size // 2 + 1), is_real=True)
    check(size, channels=range(size - 1, -1, -5))

check(256)
check(12, "F(12) / sqrt(12)", window=lambda sample: 12**-0.5)
check(
    16,
    "F(16) # with a Hann window \\\n * diag([(1 - re(w(16, j))) / 2 for j in 0..15])",
    window=lambda sample: math.sin(math.pi * sample / 16) ** 2,
)
example = pathlib.Path(__file__).parent.parent / "examples/filter_bank.rules"
check(
    64,
    "Bank(16, 4)",
    channels=range(2, 6),
    is_real=True,
    window=lambda sample: math.sin(math.pi * sample / 64) ** 2,
    period=16,
    options=["--rules", example, "--no-standard-rules"],
)
