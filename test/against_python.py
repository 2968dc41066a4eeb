#!/usr/bin/env python3
"""Audits random billing code with $PROGRAM, and also runs that code on real Decimals.

Whatever goes wrong in a run has to be in the report, and places that the report counts through sums
and products have to be the ones that Decimal gives.
"""
import dataclasses
import decimal
import json
import operator
import os
import random
import re
import subprocess
import sys
from pathlib import Path

rng = random.Random(int(sys.argv[1]) if len(sys.argv) > 1 else 1)
decimal.getcontext().prec = 500
BINARY, TWICE, UNROUNDED = "binary fraction", "rounded twice", "unrounded"


@dataclasses.dataclass(frozen=True)
class Watched:
    """A real Decimal, with what has really happened to it."""
    number: decimal.Decimal
    was_float: bool = False
    roundings: int = 0

    def apply(self, operation, other):
        return Watched(operation(self.number, other.number), self.was_float or other.was_float,
                       max(self.roundings, other.roundings))

    def __add__(self, other): return self.apply(operator.add, other)
    def __sub__(self, other): return self.apply(operator.sub, other)
    def __mul__(self, other): return self.apply(operator.mul, other)
    def __truediv__(self, other): return self.apply(operator.truediv, other)
    def __lt__(self, other): return self.number < other.number
    def __round__(self, places): return self.quantize(watched(f"1e-{places}"))

    def places(self):
        return -self.number.as_tuple().exponent

    def quantize(self, step):
        return Watched(self.number.quantize(step.number), self.was_float,
                       self.roundings + (self.places() > step.places()))


def watched(value):
    return value if isinstance(value, Watched) else Watched(decimal.Decimal(value))


PREAMBLE = """\
def same(x): return x
def cents(x): return x.quantize(Decimal("0.01"))
def pick(x, y=Decimal("1")): return pick(y, x) if flip() else x
def both(x, y):
    yield x
    yield y
def passed_on(f): return lambda *args, **named: f(*args, **named)
@passed_on
def second(x, y): return y
class Box:
    def __init__(self, x): self.x = x
    def put(self, x): self.x = x
Box(tuition()).put(tuition())  # A method that nothing calls could be given anything.
"""
VARIABLES = ["a", "b", "c"]
EXACT = ["(E + E)", "(E - E)", "(E * E)", "same(E)", "second(E, E)", "Box(E).x", "(E, E)[1]", "round(E, 3)"]
ANY = EXACT + ["cents(E)"] * 4 + [
    "(E / Decimal(7))", "Decimal(str(float(E)))", "(E if flip() else E)", "max(E, E)", "pick(E)", "pick(E, E)",
    "sum(items, E)", "min(x + E for x in items)", "max(both(E, E))", "box.x", "table['k']", "(lambda: E)()"]
SIMPLE = ["V = E"] * 4 + ["V += E", "V, V = E, E", "items.append(E)", "box.put(E)", "table.update(k=E)", "post(E)"]
COMPOUND = [["if flip():", "B"], ["if flip():", "B", "else:", "B"], ["while flip():", "B"],
            ["for _ in range(2):", "B", " if flip(): continue", "B", " if flip(): break", "else:", "B"],
            ["try:", "B", " if flip(): raise KeyError", "B", "except KeyError:", "B", "finally:", "B"],
            ["def change():", " nonlocal a, b, c", "B", "if flip(): change()"]]


def filled(template, forms, depth):
    def expand(found):
        if found[0] == "V":
            return rng.choice(VARIABLES)
        if depth == 0 or rng.random() < 0.3:
            return rng.choice(VARIABLES + ["tuition()", "tuition()", "Decimal(3)", "Decimal('0.5')", "rate()"])
        return filled(rng.choice(forms), forms, depth - 1)
    return re.sub(r"\b[EV]\b", expand, template)


def block(depth):
    lines = []
    for _ in range(rng.randint(1, 2)):
        for line in rng.choice(COMPOUND) if depth and rng.random() < 0.5 else [rng.choice(SIMPLE)]:
            lines += [" " + inner for inner in block(depth - 1)] if line == "B" else [filled(line, ANY, 2)]
    return lines


def program(lines):
    start = ["a = b = c = tuition()", "items, box, table = [a], Box(a), {'k': a}"]
    return PREAMBLE + "def bill():\n" + "".join(f" {line}\n" for line in start + lines + ["post(a)", "post(b)"])


def run(code):
    """Returns each charge's line and amount, over many random routes."""
    posted = []
    names = {"Decimal": watched, "str": watched, "float": lambda x: dataclasses.replace(x, was_float=True),
             "tuition": lambda: watched("1.23"), "rate": lambda: watched("0.0725"),
             "flip": lambda: rng.random() < 0.4, "post": lambda x: posted.append((sys._getframe(1).f_lineno, x))}
    exec("\n" + code, names)  # The blank line stands for the import.
    for _ in range(60):
        try:
            names["bill"]()
        except (decimal.InvalidOperation, decimal.Overflow):
            pass  # A loop of products outgrew Decimal. The charges before that still count.
    return posted


def audit(folder, programs, places):
    """Returns the report's section on each failed charge, by its program's number and its line."""
    Path(folder).mkdir()
    for number, code in enumerate(programs):
        Path(folder, f"p{number}.py").write_text("from decimal import Decimal\n" + code)
    sources = [{"function": "tuition", "kind": "decimal", "places": 2},
               {"function": "rate", "kind": "decimal", "places": 4}]
    policy = {"places": places, "sources": sources, "charges": [{"function": "post", "position": 1}]}
    Path("policy.json").write_text(json.dumps(policy))
    done = subprocess.run([os.environ["PROGRAM"], "--policy", "policy.json", folder], capture_output=True, text=True)
    assert done.returncode == 1, done.stderr
    return {(int(found[1]), int(found[2])): found[0]
            for found in re.finditer(r"FAIL \w+/p(\d+)\.py:(\d+):.*?\n\n", done.stdout, re.DOTALL)}


def check_nothing_is_missed():
    programs = [program(block(2)) for _ in range(400)]
    report, seen, passed = audit("any", programs, 2), set(), set()
    for number, code in enumerate(programs):
        for line, amount in run(code):
            section = report.get((number, line), "")
            assert "can't be traced" not in section, f"{code}\n{section}"
            if not section:
                passed.add((number, line))
            faults = {BINARY: amount.was_float, TWICE: amount.roundings > 1, UNROUNDED: amount.places() > 2}
            for fault in filter(faults.get, faults):
                assert fault in section, f"missed '{fault}' at line {line - 1} of\n{code}\n{section}"
                seen.add(fault)
    assert seen == {BINARY, TWICE, UNROUNDED} and len(passed) > 300


def check_places_are_exact():
    programs = [program([filled("V = E", EXACT, 2) for _ in range(3)]) for _ in range(200)]
    report = audit("exact", programs, 0)
    for number, code in enumerate(programs):
        for line, amount in run(code):
            counted = re.findall(r"charged +decimal, (\w+) place", report.get((number, line), ""))
            assert (counted or ["0"]) == [str(amount.places())], f"{counted} for {amount} at line {line - 1} of\n{code}"


check_nothing_is_missed()
check_places_are_exact()
