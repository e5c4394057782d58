#!/usr/bin/env python3
"""Recounts the operations in the printed C and checks its temporaries. It needs no C compiler."""
import re

from cases import CASES

OPERAND = r"(?:t\d+|x_(?:re|im)\[\d+\])"
KINDS = {
    "addition": rf"{OPERAND} [-+] {OPERAND}",
    "multiplication": rf"(?!-?[01]\.0 )[-+.e\d]+ \* {OPERAND}",
    "negation": rf"-{OPERAND}",
}
STORE = rf"  y_re\[\d+\] = ({OPERAND}|0\.0); y_im\[\d+\] = ({OPERAND}|0\.0);  // channel \d+"


def check_text(source):
    assigned, used, counts = set(), set(), dict.fromkeys(KINDS, 0)
    lines = source.splitlines()
    for line in lines[lines.index("{") + 1 : -1]:
        step = re.fullmatch(r"  const double (t\d+) = (.*);", line)
        assert step or re.fullmatch(STORE, line), line
        operands = set(re.findall(r"t\d+", step[2] if step else line))
        assert operands <= assigned, f"used before it's assigned: {line}"
        used |= operands
        if step:
            assert step[1] not in assigned, f"assigned twice: {line}"
            assigned.add(step[1])
            [kind] = [kind for kind, pattern in KINDS.items() if re.fullmatch(pattern, step[2])]
            counts[kind] += 1

    assert used == assigned, f"never used: {assigned - used}"
    reported = re.findall(r"(\d[\d,]*) (\w+ion)", lines[1])
    assert {kind: int(count.replace(",", "")) for count, kind in reported} == {
        "operation": len(assigned),
        **counts,
    }


for case in CASES:
    check_text(case.source())
