#!/usr/bin/env python3
"""In random hierarchies of classes, an amount goes through just the methods that Python runs, and in that order.

There may be more routes if a base is chosen as the program runs, if outside bases may change the order, or with a
dataclass, since the audit only knows that a decorated class may be one. Then it's only checked that a float in one of
those methods is reported. Takes a seed as its argument.
"""
import random
import re
import sys
import types

from auditing import UNTRACED, run_audit
from verdicts import check_each

random.seed(sys.argv[1] if len(sys.argv) > 1 else 1)

HEADER = "import campus\nfrom dataclasses import dataclass\nfrom decimal import Decimal\nZERO = Decimal('0.000')\n"
CAMPUS = "class Plain: pass\nclass Model: pass\nclass Table(Model): pass\nis_open = True\ndef same(given): return given"
sys.modules["campus"] = types.ModuleType("campus")
exec(CAMPUS, vars(sys.modules["campus"]))

# Each has a method that ends the chain, one that goes on by super(), and a use of the last class.
STYLES = [("def bill(self, fee): post(MARKED<fee>)", "def bill(self, fee): SUPER.bill(MARKED<fee>)", "LAST().bill(ZERO)"),
          ("def fee(self): return MARKED<ZERO>", "def fee(self): return MARKED<SUPER.fee()>", "post(LAST().fee())"),
          ("def __init__(self, fee): self.fee = MARKED<fee>", "def __init__(self, fee): SUPER.__init__(MARKED<fee>)",
           "post(LAST(ZERO).fee)"),
          ("fee: object", "def __init__(self, fee): SUPER.__init__(MARKED<fee>)", "post(LAST(ZERO).fee)")]


def draw_class(n, style, is_fixed, is_last):
    bases = [f"C{base}" for base in random.sample(range(n), min(n, random.choice([0, 1, 1, 2, 2, 3])))]
    # What a decorator from outside makes of the last class gives an unknown object, on which each namesake is a route.
    decorator = "" if is_fixed and is_last else random.choice(["", "", "", "@campus.same\n"])
    if not is_fixed:
        bases = [random.choice([base, base, f"({base} if campus.is_open else object)", f"(campus.Plain if not campus else {base})"])
                 for base in bases]
        for outside in random.sample(["Plain", "Model", "Table"], random.choice([0, 0, 1])):
            bases.insert(random.randint(0, len(bases)), f"campus.{outside}")
    member = random.choice(["pass", style[0], style[1], style[1], style[1]] if n else style[:1])
    if member == "fee: object":
        decorator += "@dataclass\n"
    # After a decorator from outside, the class's name may hold anything, so super() by that name is outside code.
    member = member.replace("SUPER", "super()" if decorator else random.choice(["super()", f"super(C{n}, self)"]))
    return f"{decorator}class C{n}({', '.join(bases)}):\n {member}\n"


def marked(code):
    """Each method adds a place to the amount, and its line as two more digits. So the amount shows its route."""
    return "\n".join(re.sub(r"MARKED<(.*)>", rf"(\1 * 100 + {n}) * Decimal('1.0')", line)
                     for n, line in enumerate(code.splitlines(), 1))


def real_route(code):
    """Returns None if Python refuses the classes, or finds no method."""
    posted = []
    try:
        exec(code, {"post": posted.append})
    except (TypeError, AttributeError):
        return None
    digits = str(int(posted[0]))
    return [int(line) for line in re.findall("..", digits.zfill(len(digits) + len(digits) % 2)) if line != "00"]


def draw_case(is_fixed):
    while True:
        style, size = random.choice(STYLES), random.randint(4, 7)
        classes = "".join(draw_class(n, style, is_fixed, n == size - 1) for n in range(size))
        code = marked(HEADER + classes + style[2].replace("LAST", f"C{size - 1}"))
        if len(route := real_route(code) or []) > 1:
            return code, route, None if is_fixed and "@dataclass" not in code else random.choice(route)


def find_mistake(case):
    code, route, spoiled = case
    if spoiled:
        code = code.replace(f"+ {spoiled})", f"+ Decimal({spoiled}.0))")
    report = run_audit({"main.py": code}).stdout
    sections = re.findall(r"  Route (.*)\n((?:    .*\n)+)", report)
    if spoiled:
        is_right = any("binary fraction" in heading for heading, _ in sections)
    else:
        # A method that isn't run starts a route of its own, which is untraced.
        is_right = [route] == [[int(line) for line in re.findall(r"main.py:(\d+) +\1 +written", steps)]
                               for heading, steps in sections if UNTRACED not in heading]
    if not is_right:
        return f"one whose amount goes through lines {route}:\n{code}\n{report}"


check_each([draw_case(is_fixed) for is_fixed in [True, False] for _ in range(150)], find_mistake)
