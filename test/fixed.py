#!/usr/bin/env python3
"""Compares each fixed-point routine's lines, widths, error or refusal with the model's."""
import re

from cases import FIXED_CASES, fixed_options
from fixed_model import Model, bits_for


def check_case(case, sample_bits, fraction_bits):
    model = Model(case, case.source(), sample_bits, fraction_bits)
    run = case.run(*fixed_options(sample_bits, fraction_bits))

    lines, widest = [], sample_bits
    for name, left, operator, right in model.steps:
        width = model.width(name)
        k_bits = bits_for(left, left) if operator == "*" else 0
        if max(k_bits, width) > 32:
            what, bits = ("K for", k_bits) if k_bits > 32 else ("temporary", width)
            assert (run.returncode, run.stdout) == (1, "")
            assert f"{what} {name} needs {bits} bits" in run.stderr, run.stderr
            return

        if operator == "*":
            value = f"transform_times({left}, {right})"
        else:
            value = f"{left} {operator} {right}" if left else f"-{right}"
        lines.append(f"  const int32_t {name} = {value};  // {width}-bit")
        widest = max(widest, width)

    assert run.returncode == 0, run.stderr
    assert re.findall(r"  const int32_t t.*", run.stdout) == lines
    assert re.findall(r"y_(re|im)\[(\d+)\] = (.*?);", run.stdout) == model.stores
    assert f"{fraction_bits}-bit fractions, {widest}-bit values\n" in run.stdout

    reported = float(re.search(r"at most (.*)", run.stdout)[1])
    model_error = 1e-15 * case.size * 2**sample_bits
    assert -model_error <= reported - model.error() < 0.01 + model_error


for fixed_case in FIXED_CASES:
    check_case(*fixed_case)
