"""The routines that the scripts read and run, each with the matrix that it should have."""
import cmath
import itertools
import math
import os
import pathlib
import subprocess


class Case:
    def __init__(
        self, size, formula=None, channels=None, is_real=False, window=None, period=None, options=()
    ):
        self.size, self.is_real = size, is_real
        self.channels = channels or range(size)
        self.window = window or (lambda sample: 1)
        self.period = period or size
        self.arguments = [formula or f"F({size})", "--tries", "60", *options]
        if channels:
            self.arguments += ["--channels", ",".join(map(str, channels))]
        if is_real:
            self.arguments += ["--real"]

    def entry(self, channel, sample):
        steps = channel * sample % self.period
        return self.window(sample) * cmath.exp(-1j * math.tau * steps / self.period)

    def run(self, *options):
        print(*self.arguments, *options, flush=True)
        command = [os.environ["PROGRAM"], *self.arguments, *options]
        return subprocess.run(command, capture_output=True, text=True)

    def source(self, *options):
        run = self.run(*options)
        assert run.returncode == 0, run.stderr
        return run.stdout


def fixed_options(sample_bits, fraction_bits):
    return f"--fixed={sample_bits}", f"--fraction-bits={fraction_bits}"


SIZES = [*range(1, 22), 32, 60, 64]
EXAMPLE = pathlib.Path(__file__).parent.parent / "examples/filter_bank.rules"
CASES = [
    *(Case(size) for size in SIZES),
    *(Case(size, channels=range(size // 2 + 1), is_real=True) for size in SIZES),
    *(Case(size, channels=range(size - 1, -1, -5)) for size in SIZES),
    Case(256),
    Case(12, "F(12) / sqrt(12)", window=lambda sample: 12**-0.5),
    Case(
        16,
        "F(16) # with a Hann window \\\n * diag([(1 - re(w(16, j))) / 2 for j in 0..15])",
        window=lambda sample: math.sin(math.pi * sample / 16) ** 2,
    ),
    Case(
        64,
        "Bank(16, 4)",
        channels=range(2, 6),
        is_real=True,
        window=lambda sample: math.sin(math.pi * sample / 64) ** 2,
        period=16,
        options=["--rules", EXAMPLE, "--no-standard-rules"],
    ),
]

# Each has its sample bits and fraction bits, and some are too wide. The model is slow, so few are
# large.
PRECISIONS = [(8, 15), (2, 1), (16, 30), (27, 9), (9, 4), (29, 30), (32, 2)]
FIXED_CASES = [
    *((case, *bits) for case, bits in zip(CASES, itertools.cycle(PRECISIONS)) if case.size <= 32),
    *((case, 12, 15) for case in CASES[-4:]),
    (Case(1, "diag(-2)", window=lambda sample: -2), 30, 30),
    (Case(1, "diag(2)", window=lambda sample: 2), 30, 30),
    (Case(1, "diag(2^-30 - 1)", window=lambda sample: 2**-30 - 1), 32, 30),
]

# These are only compared with the same command without --in-place, so their matrices aren't given.
IN_PLACE_CASES = [
    Case(64),
    Case(15, channels=[14, 0, 3]),
    Case(16, channels=range(9), is_real=True),
    Case(256, "L(256, 16)"),
    Case(4, "I(4)", channels=[3, 0]),
    Case(1, "diag(i)"),
    Case(3, "diag(i, 1, -i) * perm(0, 2, 1)", is_real=True),
    Case(2, "blocks([[F(2)], [I(2)], [i * I(2)]])", channels=range(6)),
    Case(2, "blocks([[O(1, 2)], [I(2)], [F(2) / 3]])", channels=range(5), is_real=True),
]
