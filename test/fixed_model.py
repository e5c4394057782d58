"""A slow, plain model of fixed point. It starts from the routine that's printed in doubles."""
import functools
import math
import re
from fractions import Fraction

HALF = Fraction(1, 2)


def nearest(number):
    return math.floor(number + HALF) if number >= 0 else -nearest(-number)


def bits_for(least, greatest):
    bits = 1
    while math.ceil(least) < -(2 ** (bits - 1)) or math.floor(greatest) >= 2 ** (bits - 1):
        bits += 1
    return bits


def added(left, factor, right):
    return {name: left.get(name, 0) + factor * right.get(name, 0) for name in {*left, *right}}


class Model:
    def __init__(self, case, source, sample_bits, fraction_bits):
        self.case, self.one = case, 2**fraction_bits
        self.sample_range = (-(2 ** (sample_bits - 1)), 2 ** (sample_bits - 1) - 1)
        self.stores = re.findall(r"y_(re|im)\[(\d+)\] = (.*?);", source.replace("= 0.0;", "= 0;"))
        self.steps = []  # A negation has no left operand, and a multiplication has its K there.
        for name, value in re.findall(r"const double (t\d+) = (.*);", source):
            left, operator, right = value.split() if " " in value else ("", "-", value[1:])
            if operator == "*":
                left = nearest(Fraction(left) * self.one)
            self.steps.append((name, left, operator, right))

    @functools.cached_property
    def sums(self):
        inputs = [f"x_{part}[{at}]" for part in ["re", "im"] for at in range(self.case.size)]
        sums = {"": {}, "0": {}, **{name: {name: 1} for name in inputs}}
        for name, left, operator, right in self.steps:
            if operator == "*":
                start, factor = {name: 1} if left % self.one else {}, Fraction(left, self.one)
            else:
                start, factor = sums[left], 1 if operator == "+" else -1
            sums[name] = added(start, factor, sums[right])
        return sums

    def extremes(self, weights):
        ends = [
            [weight * end for end in (self.sample_range if name[0] == "x" else (-HALF, HALF))]
            for name, weight in weights.items()
        ]
        return sum(map(min, ends)), sum(map(max, ends))

    def width(self, name):
        return bits_for(*self.extremes(self.sums[name]))

    def error(self):
        """This is a float, since the case's matrix is."""
        units = {"re": 1} if self.case.is_real else {"re": 1, "im": 1j}
        worst = 0
        for part, at, operand in self.stores:
            answer = {}
            for sample in range(self.case.size):
                for name, unit in units.items():
                    entry = unit * self.case.entry(self.case.channels[int(at)], sample)
                    answer[f"x_{name}[{sample}]"] = entry.real if part == "re" else entry.imag
            worst = max(worst, *map(abs, self.extremes(added(self.sums[operand], -1, answer))))
        return worst

    def run(self, samples):
        """Returns the outputs in the order that they're stored. Nothing here can overflow."""
        values = {"": 0, "0": 0, **samples}
        for name, left, operator, right in self.steps:
            if operator == "*":
                values[name] = nearest(Fraction(left * values[right], self.one))
            else:
                values[name] = values[left] + (1 if operator == "+" else -1) * values[right]
        return [values[operand] for _, _, operand in self.stores]
