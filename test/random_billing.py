"""Draws random billing code, runs it on watched numbers, and compares the faults in those runs with a report's.

The script's first argument, if it has one, is the seed.
"""
import decimal
import functools
import random
import re
import sys

from auditing import UNTRACED
from watched import BINARY, TWICE, UNROUNDED, WRONG_MODE, Watched, load, watched

rng = random.Random(int(sys.argv[1]) if len(sys.argv) > 1 else 1)
FAULTS = {BINARY, TWICE, UNROUNDED, WRONG_MODE}
MODES = {"half_up": decimal.ROUND_HALF_UP, "half_even": decimal.ROUND_HALF_EVEN, "half_down": decimal.ROUND_HALF_DOWN,
         "up": decimal.ROUND_UP, "down": decimal.ROUND_DOWN, "ceiling": decimal.ROUND_CEILING,
         "floor": decimal.ROUND_FLOOR, "zero_five_up": decimal.ROUND_05UP}

HEADER = "from decimal import Decimal\nimport decimal, math\n"
HELPERS = """\
def same(x): return x
def cents(x): return x.quantize(Decimal('0.01'))
def cents_by(x, mode): return x.quantize(Decimal('0.01'), rounding=mode)
def pick(x, y=Decimal("1")): return pick(y, x) if flip() else x
def both(x, y):
    yield x
    yield y
def passed_on(f): return lambda *args, **named: f(*args, **named)
@passed_on
def second(x, y): return y
class Box:
    def __init__(self, x): self.x = x
    def put(self, x): self.x = x
Box(tuition()).put(tuition())  # A method that nothing calls could be given anything.
"""
HELPER_NAMES = ["same", "cents", "cents_by", "pick", "both", "second", "Box"]

# Ways for package P to get the helpers, each with what then goes before a helper's name.
IMPORTS = [(HELPERS, ""), ("from .money import *", ""), ("from P.money import " + ", ".join(HELPER_NAMES), ""),
           ("from . import money", "money."), ("import P.money", "P.money."), ("import P.money as m", "m."),
           ("import P", "P.")]

# In a template, E is a Decimal, N an int, F a float, T a number as text, M a mode, V a variable and B a block.
LEAVES = {"E": ["a", "b", "c", "tuition()", "tuition()", "Decimal(3)", "Decimal('0.5')", "rate()"],
          "N": ["n", "hours()"], "F": ["legacy_fee()"], "T": ["quoted_fee()"], "V": ["a", "b", "c"],
          "M": [spelling % mode for mode in MODES.values() for spelling in ["decimal.%s", "'%s'"]]}
EXACT = {
    "E": ["(E + E)", "(E - E)", "(E * E)", "same(E)", "second(E, E)", "Box(E).x", "(E, E)[1]", "round(E, 3)",
          "(N * E)", "(-E)", "abs(E)", "(E % tuition())", "(rate() ** 2)", "E.scaleb(-2)", "Decimal(N)", "Decimal(T)",
          "Decimal(T)", "(E // 7)", "cents_by(E, M)", "E.quantize(Decimal(10) ** -1, M)", "E.to_integral_value(M)",
          "(E * 100)", "(Decimal('10.0') * E)"],
    "N": ["(N + N)", "(N * 3)", "(N // 7)", "(N % hours())", "(N ** 2)", "int(E)", "int(N)", "round(E)", "round(N, 2)",
          "math.floor(E)", "math.ceil(E)", "math.trunc(E)", "(N * 10)", "int(E * 100)"],
    "T": ["str(E)", "str(N)", 'f"{E}"', 'f"{E:.2f}"', 'f"{N:.3f}"', '"{:.1f}".format(E)', "format(E, '.3f')"],
}
ANY = {
    "E": EXACT["E"] + ["cents(E)"] * 6 + [
        "(E / Decimal(7))", "Decimal(str(float(E)))", "(E if flip() else E)", "max(E, E)", "pick(E)", "pick(E, E)",
        "sum(items, E)", "min(x + E for x in items)", "max(both(E, E))", "box.x", "table['k']", "(lambda: E)()",
        "(E ** -1)", "Decimal(F)", "Decimal(str(F))"],
    "N": EXACT["N"] + ["int(F)", "round(F)"],
    "F": ["float(E)", "float(N)", "float(T)", "(N / 7)", "(N ** -1)", "(F * 1.1)", "(F + N)", "round(F, 2)"],
    "T": EXACT["T"] + ['("%.2f" % E)', 'f"{F:.2f}"'],
}
SIMPLE = ["V = E"] * 4 + ["V += E", "V, V = E, E", "items.append(E)", "box.put(E)", "table.update(k=E)", "post(E)",
                          "n = N", "post(N)", "post(F)", "post(T)"]
COMPOUND = [["if flip():", "B"], ["if flip():", "B", "else:", "B"], ["while flip():", "B"],
            ["for _ in range(2):", "B", " if flip(): continue", "B", " if flip(): break", "else:", "B"],
            ["try:", "B", " if flip(): raise KeyError", "B", "except KeyError:", "B", "finally:", "B"],
            ["def change():", " nonlocal a, b, c, n", "B", "if flip(): change()"]]

# The audit pairs each route of one operand with each of the other, and lets a field hold all that it
# ever held. So that every route can be taken, these use one variable, once, and store nothing.
# Their amounts stay large, since a zero would divide exactly.
SIDES = ["tuition()", "rate()", "hours()", "Decimal(quoted_fee())", "cents(rate())", "(hours() // 7)",
         "(tuition() if flip() else rate() / 7)", "(cents_by(rate(), M) if flip() else hours() ** 2)"]
STEPS = ["a + S", "a - S", "a * S", "a * S", "a / 7", "a // 7", "a % tuition()", "-a", "same(a)", "second(S, a)",
         "(S, a)[1]", "cents(a)", "cents(a)", "cents_by(a, M)", "round(a, 1)", "round(a, 3)", "a.to_integral_value(M)",
         "Decimal(int(a))", "Decimal(round(a))", "Decimal(math.floor(a))", "Decimal(math.ceil(a))", "Decimal(str(a))",
         'Decimal(f"{a:.2f}")', 'Decimal("%.2f" % a)', "a + Decimal(hours() / 7)", "a if flip() else tuition()",
         "a * 100", "Decimal('10') * a", "Decimal(int(a * 100))", "round(a * 1000 + S, 1)", "round(round(a, 5), 2)"]
CHOICES = [["if flip():", "B"], ["if flip():", "B", "else:", "B"], ["if flip():", "B", " return"]]


def filled(template, forms, depth, leaves=LEAVES):
    if 'f"{' in template:  # Python 3.11 can't nest double quotes.
        forms = {kind: [form for form in options if '"' not in form] for kind, options in forms.items()}

    def expand(found):
        if found[0] not in forms or depth == 0 or rng.random() < 0.3:
            return rng.choice(leaves[found[0]])
        return filled(rng.choice(forms[found[0]]), forms, depth - 1, leaves)
    return re.sub(r"\b[ENFTMV]\b", expand, template)


def block(depth, simple, compound):
    lines = []
    for _ in range(rng.randint(1, 2)):
        for line in rng.choice(compound) if depth and rng.random() < 0.5 else [simple()]:
            lines += [" " + inner for inner in block(depth - 1, simple, compound)] if line == "B" else [line]
    return lines


class Program:
    """A package in which the function `bill` has these lines."""

    def __init__(self, package, lines):
        start = ["a = b = c = tuition()", "n, items, box, table = hours(), [a], Box(a), {'k': a}"]
        body = "".join(f" {line}\n" for line in start + lines + ["post(a)", "post(b)"])
        imports, prefix = rng.choice(IMPORTS)
        body = re.sub(rf"\b({'|'.join(HELPER_NAMES)})\(", rf"{prefix}\1(", body)
        self.package, self.path = package, f"{package}/term.py"
        self.code = HEADER + re.sub(r"\bP\b", package, f"{imports}\ndef bill():\n{body}")
        self.files = {self.path: self.code, f"{package}/money.py": HEADER + HELPERS,
                      f"{package}/__init__.py": "from .money import *"}

    def __str__(self):
        return self.code

    def run(self, times=60, **more_names):
        """Yields each charge's line and amount, over many random routes."""
        posted = []
        names = {"tuition": lambda: Watched(drawn(2)), "rate": lambda: Watched(drawn(4)),
                 "hours": lambda: Watched(int(drawn(0))), "quoted_fee": lambda: Watched(str(drawn(2))),
                 "legacy_fee": lambda: Watched(float(drawn(2))), "flip": lambda: rng.random() < 0.4,
                 "post": lambda x: posted.append((sys._getframe(1).f_lineno, watched(x)))}
        term = load(f"{self.package}.term", self.files, names | more_names)
        for _ in range(times):
            try:
                term.bill()
            except ArithmeticError:
                pass  # It divided by zero, or its products outgrew Decimal. The charges before that still count.
            yield from posted
            posted.clear()


def drawn(places):
    return decimal.Decimal(rng.randrange(10**6, 10**8)).scaleb(-places)


def step():
    return "post(a)" if rng.random() < 0.15 else filled("a = " + rng.choice(STEPS).replace("S", rng.choice(SIDES)), {}, 0)


@functools.cache
def headings(section):
    return "".join(re.findall(r"  Route .*\n", section))


def certain(faults):
    """The audit only bounds a float's places, so after one, no other fault is sure to happen."""
    return frozenset({BINARY} if BINARY in faults else faults)


def check_faults_are_reported(program, runs, failed, mode):
    """`failed` has the report's sections. Returns the faults that the runs had, and the lines of theirs that passed."""
    seen, passed = set(), set()
    for line, amount in runs:
        section = failed.get((program.path, line), "")
        assert UNTRACED not in section, f"{program}\n{section}"
        if not section:
            passed.add(line)
        for fault in amount.faults(MODES.get(mode)):
            assert fault in headings(section), f"under {mode}, missed '{fault}' at line {line} of\n{program}\n{section}"
            seen.add(fault)
    return seen, passed


def check_reported_faults_happen(program, runs, failed, mode):
    """For a program whose routes can all be taken. Returns the faults that were reported."""
    unseen = set()
    for (path, line), section in failed.items():
        if path == program.path:
            for heading in headings(section).splitlines():
                assert UNTRACED not in heading, str(program)
                unseen.add((line, certain({fault for fault in FAULTS if fault in heading})))
    reported = {fault for _, faults in unseen for fault in faults}
    for line, amount in runs:
        unseen.discard((line, certain(amount.faults(MODES.get(mode)))))
        if not unseen:
            break
    assert not unseen, f"under {mode}, no run has these lines' faults: {unseen}\n{program}"
    return reported
