#!/usr/bin/env python3
"""Draws billing code that slips a bad amount to a charge by ways that are hard to follow.

Each program is run, to see that the bad amount really is posted, and $PROGRAM then has to fail that
charge. An argument chooses another seed.
"""
import random
import re
import sys
import types
from decimal import Decimal

from auditing import audit

rng = random.Random(int(sys.argv[1]) if len(sys.argv) > 1 else 1)

# A module that the audit never sees.
OUTSIDE = """\
def same(x): return x
def call(f): return f()
def first(xs): return next(iter(xs))
def field(x, name): return getattr(x, name)
class Thing:
    def __init__(self, action=None): self.action = action
    def use(self, y): self.action(y)
    __add__ = __isub__ = __lshift__ = __pow__ = __call__ = use
    def __setitem__(self, key, y): self.action(y)
    slot = property(None, use)
def spoil(y): SPOIL
thing, normalize = Thing(spoil), spoil
"""

LINE = """\
class Line:
 def __init__(self): self.fee, self.fees, self.price = tuition(), [tuition()], lambda: tuition()
 def put(self, fee): self.fee = fee
Line().put(1)"""
ACCOUNT = "class Account:\n def send(self, fee): post(fee)\nAccount().send(1)"
SEND = "def send(fee): post(fee)\nsend(1)"
FEES = "class Fees: LAB, ALL = 1, [1]"

# Each has its definitions, what x is, a charge that's sound until x is spoiled, and ways to spoil y, which is x.
VICTIMS = [
    ("", "[tuition()]", "post(x[-1])", ["y.append(BAD)", "y[0] = BAD", "y += [BAD]", "list.append(y, BAD)"]),
    ("", "{'fee': tuition()}", "post(x['fee'])", ["y['fee'] = BAD", "y.update(fee=BAD)", "y |= {'fee': BAD}"]),
    ("", "({'fees': [1]},)", "post(x[0]['fees'][-1])", ["y[0]['fees'].append(BAD)"]),
    (LINE, "Line()", "post(x.fee)", ["y.fee = BAD", "y.put(BAD)", "setattr(y, 'fee', BAD)", "vars(y)['fee'] = BAD",
                                     "y.__dict__.update(fee=BAD)"]),
    (LINE, "Line()", "post(x.fees[-1])", ["y.fees.append(BAD)", "y.fees[0] = BAD"]),
    (LINE, "Line()", "post(x.price())", ["y.price = lambda: BAD"]),
    (ACCOUNT, "Account()", "", ["y.send(BAD)", "getattr(y, 'se' + 'nd')(BAD)"]),
    (ACCOUNT, "Account().send", "", ["y(BAD)"]),
    (SEND, "send", "", ["y(BAD)", "y.__call__(BAD)"]),
    (FEES, "Fees", "post(Fees.LAB)", ["y.LAB = BAD", "setattr(y, 'LAB', BAD)"]),
    (FEES, "Fees()", "post(Fees.ALL[-1])", ["y.ALL.append(BAD)"]),
]
BAD_AMOUNTS = ["0.5", "rate()", "tuition() / 7"]


def holder(methods):
    return f"class Own:\n def __init__(self, held): self.held = held\n {methods}"


# Each has its definitions, and an expression that gives X back.
DISGUISES = [
    ("", "X"),
    ("", "outside.same(X)"),
    ("", "outside.same(x=[X])[0]"),
    ("", "outside.call(lambda: X)"),
    ("", "outside.first(X for _ in [1])"),
    ("def own(held): yield held", "outside.first(own(X))"),
    (holder("pass"), "outside.field(Own(X), 'held')"),
    (holder("def get(self): return self.held"), "outside.call(Own(X).get)"),
]

# Each has its definitions, and statements that do SPOIL with X as y.
CULPRITS = [
    ("", "y = X; SPOIL"),
    ("def own(y): SPOIL", "own(X)"),
    ("", "outside.spoil(X)"),
    ("", "outside.thing.use(X)"),
    ("", "outside.normalize(X)"),
    ("", "outside.thing + X"),
    ("", "outside.thing ** X"),
    ("", "outside.thing << X"),
    ("", "event = outside.thing; event -= X"),
    ("", "outside.thing[0] = X"),
    ("", "outside.thing.slot = X"),
    ("", "list(map(outside.spoil, [X]))"),
    ("def own(y): SPOIL", "outside.Thing(own)(X)"),
]


class Program:
    def __init__(self, victim, spoil, culprit, disguises):
        definitions, made, charge, _ = victim
        self.spoil = spoil.replace("BAD", rng.choice(BAD_AMOUNTS))
        use = "x"
        for number, part in enumerate([*disguises, culprit]):
            defined, template = (re.sub(r"\b[Oo]wn\w*", rf"\g<0>{number}", text) for text in part)
            definitions += "\n" + defined
            use = re.sub(r"\bX\b", use, template)
        self.code = f"import outside\n{definitions}\ndef bill():\n x = {made}\n {use}\n {charge}\n".replace("SPOIL", self.spoil)

    def bad_lines(self):
        """Runs the program, and returns the lines that post something other than exact cents."""
        lines = set()

        def post(amount):
            if isinstance(amount, float) or amount != round(amount, 2):
                lines.add(sys._getframe(1).f_lineno)

        sources = {"tuition": lambda: Decimal("1.23"), "rate": lambda: Decimal("0.0725"), "post": post}
        for name, code in [("outside", OUTSIDE.replace("SPOIL", self.spoil)), ("billing", self.code)]:
            sys.modules[name] = module = types.ModuleType(name)
            vars(module).update(sources)
            exec(code, vars(module))
        module.bill()
        return lines


def check_no_bad_charge_passes():
    attacks = [(victim, spoil) for victim in VICTIMS for spoil in victim[3]]
    programs = [Program(*attack, culprit, []) for attack in attacks for culprit in CULPRITS]
    programs += [Program(*attack, CULPRITS[0], [disguise]) for attack in attacks for disguise in DISGUISES]
    programs += [Program(*rng.choice(attacks), rng.choice(CULPRITS), rng.choices(DISGUISES, k=rng.randint(1, 3)))
                 for _ in range(1000)]

    # The audit matches unknown objects' attributes by name, so one program could give another away.
    report = audit({f"p{n}.py": with_own_names(program.code, n) for n, program in enumerate(programs)})
    missed = []
    for n, program in enumerate(programs):
        lines = program.bad_lines()
        assert lines, f"nothing bad was posted by\n{program.code}"
        missed += [f"line {line}, after {program.spoil}, of\n{program.code}" for line in lines if (f"p{n}.py", line) not in report]
    assert not missed, f"{len(missed)} bad charges passed, such as\n" + "\n".join(sorted(missed, key=len)[:5])


def with_own_names(code, number):
    return re.sub(r"\b(fees?|price|put|send|nd|held|get|slot|LAB|ALL)\b", rf"\1_{number}", code)


def check_unspoiled_charges_pass():
    files = {f"p{n}.py": Program(victim, "pass", CULPRITS[0], []).code for n, victim in enumerate(VICTIMS)}
    assert list(audit(files | {"bad.py": "post(0.5)"})) == [("bad.py", 1)]


check_unspoiled_charges_pass()
check_no_bad_charge_passes()
