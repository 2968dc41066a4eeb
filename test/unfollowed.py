#!/usr/bin/env python3
"""Draws billing code that slips a bad amount to a charge by ways that are hard to follow.

Each program is run, to see that the bad amount really is posted, and $PROGRAM then has to fail that
charge. An argument chooses another seed.
"""
import random
import re
import sys
import types
from decimal import Decimal

from auditing import audit

rng = random.Random(int(sys.argv[1]) if len(sys.argv) > 1 else 1)

# A module that the audit never sees.
OUTSIDE = """\
def same(x): return x
def call(f): return f()
def first(xs): return next(iter(xs))
def field(x, name): return getattr(x, name)
class Thing:
    def __init__(self, action=None): self.action = action
    def use(self, y): self.action(y)
    __add__ = __isub__ = __lshift__ = __pow__ = __call__ = use
    def __setitem__(self, key, y): self.action(y)
    slot = property(None, use)
def spoil(y): SPOIL
thing, normalize = Thing(spoil), spoil
"""

LINE = """\
class Line:
 def __init__(self): self.fee, self.fees, self.price = tuition(), [tuition()], lambda: tuition()
 def put(self, fee): self.fee = fee
Line().put(1)"""
ACCOUNT = "class Account:\n def send(self, fee): post(fee)\nAccount().send(1)"
SEND = "def send(fee): post(fee)\nsend(1)"
TILL = """\
class Till:
 def __add__(self, fee): post(fee)
 def __lt__(self, fee): post(fee)
 def __gt__(self, fee): post(fee)
 def __getitem__(self, fee): post(fee)
 def __call__(self, fee): post(fee)
 def send(self, fee): post(fee)
 __rsub__ = send
 @property
 def fee(self): return 1
 @fee.setter
 def fee(self, fee): post(fee)
t = Till(); t.__add__(1); t.__lt__(1); t.__gt__(1); t.__getitem__(1); t.__call__(1); t.send(1); t.fee = 1"""
FEES = "class Fees: LAB, ALL = 1, [1]"

# Each has its definitions, what x is, a charge that's sound until x is spoiled, and ways to spoil y, which is x.
VICTIMS = [
    ("", "[tuition()]", "post(x[-1])", ["y.append(BAD)", "y[0] = BAD", "y += [BAD]", "list.append(y, BAD)"]),
    ("", "{'fee': tuition()}", "post(x['fee'])", ["y['fee'] = BAD", "y.update(fee=BAD)", "y |= {'fee': BAD}"]),
    ("", "({'fees': [1]},)", "post(x[0]['fees'][-1])", ["y[0]['fees'].append(BAD)"]),
    (LINE, "Line()", "post(x.fee)", ["y.fee = BAD", "y.put(BAD)", "setattr(y, 'fee', BAD)", "vars(y)['fee'] = BAD",
                                     "y.__dict__.update(fee=BAD)", "y.__dict__ = {'fee': BAD}"]),
    (LINE, "Line()", "post(x.fees[-1])", ["y.fees.append(BAD)", "y.fees[0] = BAD"]),
    (LINE, "Line()", "post(x.price())", ["y.price = lambda: BAD"]),
    ("class Vault:\n def __init__(self): self.__fee = 1\n def send(self): post(self.__fee)", "Vault()", "x.send()",
     ["y._Vault__fee = BAD"]),
    ("def send(fee=1): post(fee)", "send", "x()", ["y.__defaults__ = (BAD,)"]),
    (ACCOUNT, "Account()", "", ["y.send(BAD)", "getattr(y, 'se' + 'nd')(BAD)"]),
    (ACCOUNT, "Account().send", "", ["y(BAD)"]),
    (SEND, "send", "", ["y(BAD)", "y.__call__(BAD)"]),
    ("class Bill:\n def __init__(self, fee): post(fee)", "Bill(1)", "", ["type(y)(BAD)", "y.__class__(BAD)"]),
    (TILL, "Till()", "", ["y + BAD", "y += BAD", "BAD - y", "y < BAD", "max(BAD, y)", "y[BAD]", "y(BAD)", "y.fee = BAD"]),
    (FEES, "Fees", "post(Fees.LAB)", ["y.LAB = BAD", "setattr(y, 'LAB', BAD)"]),
    (FEES, "Fees()", "post(Fees.ALL[-1])", ["y.ALL.append(BAD)"]),
]
BAD_AMOUNTS = ["0.5", "rate()", "tuition() / 7"]


def holder(methods):
    return f"class Own:\n def __init__(self, held): self.held = held\n {methods}"


# Each has its definitions, and an expression that gives X back.
DISGUISES = [
    ("", "X"),
    ("", "outside.same(X)"),
    ("", "outside.same(x=[X])[0]"),
    ("", "outside.call(lambda: X)"),
    ("", "outside.first(X for _ in [1])"),
    ("def own(held): yield held", "outside.first(own(X))"),
    (holder("pass"), "outside.field(Own(X), 'held')"),
    (holder("def get(self): return self.held"), "outside.call(Own(X).get)"),
    (holder("def __add__(self, other): return self.held"), "(Own(X) + 1)"),
    (holder("def __rtruediv__(self, other): return self.held"), "(1 / Own(X))"),
    (holder("def __radd__(self, other): return self.held"), "sum([Own(X)])"),
    (holder("def __pow__(self, other): return other"), "(Own(1) ** X)"),
    (holder("def __or__(self, other): return other"), "(Own(1) | X)"),
    (holder("def __neg__(self): return self.held"), "(-Own(X))"),
    (holder("def __abs__(self): return self.held"), "abs(Own(X))"),
    (holder("def __lt__(self, other): return self.held"), "(Own(X) < 1)"),
    (holder("def __call__(self): return self.held"), "Own(X)()"),
    (holder("def __getitem__(self, key): return self.held"), "Own(X)[0]"),
    (holder("def __getitem__(self, key): return self.held"), "Own(X)[1:]"),
    (holder("def __iter__(self): yield self.held"), "list(Own(X))[0]"),
    (holder("def __next__(self): return self.held"), "next(Own(X))"),
    (holder("def __getattr__(self, name): return self.held"), "Own(X).slot"),
    (holder("slot = property(lambda self: self.held)"), "Own(X).slot"),
    ("class OwnField:\n def __get__(self, at, kind): return at.held\n" + holder("slot = OwnField()"), "Own(X).slot"),
    ("class Own:\n def __new__(cls, held): return held", "Own(X)"),
    ("from typing import NamedTuple\nclass Own(NamedTuple): held: object", "Own(X)[0]"),
    ("class Own(list): pass", "Own([X])[0]"),
    ("class Own(Exception): pass", "Own(X).args[0]"),
    (holder("def __rdivmod__(self, other): return other, 0"), "divmod(X, Own(1))[0]"),
    ("def own(held): return locals()", "own(X)['held']"),
    ("", "sum([[X]], [])[0]"),
]

# Each has its definitions, and statements that do SPOIL with X as y.
CULPRITS = [
    ("", "y = X; SPOIL"),
    ("def own(y): SPOIL", "own(X)"),
    ("", "outside.spoil(X)"),
    ("", "outside.thing.use(X)"),
    ("", "outside.normalize(X)"),
    ("", "outside.thing + X"),
    ("", "outside.thing ** X"),
    ("", "outside.thing << X"),
    ("", "event = outside.thing; event -= X"),
    ("", "outside.thing[0] = X"),
    ("", "outside.thing.slot = X"),
    ("", "list(map(outside.spoil, [X]))"),
    ("def own(y): SPOIL", "outside.Thing(own)(X)"),
    ("class Own(outside.Thing): pass", "Own(outside.spoil) + X"),
    ("class Own:\n def __call__(self, f): return lambda y: f(y) or outside.spoil(y)\n@Own()\ndef own(y): pass", "own(X)"),
    ("class Own:\n def __mul__(self, y): SPOIL", "Own() * X"),
    ("class Own:\n def __isub__(self, y): SPOIL", "own = Own(); own -= X"),
    ("class Own:\n def __eq__(self, y): SPOIL", "Own() == X"),
    ("class Own:\n def __contains__(self, y): SPOIL", "X in Own()"),
    ("class Own:\n def __round__(self, y): SPOIL", "round(Own(), X)"),
    ("class Own:\n def __getitem__(self, y): SPOIL", "Own()[X]"),
    ("class Own:\n def __delitem__(self, y): SPOIL", "del Own()[X]"),
    ("class Own:\n def __setitem__(self, y, item): SPOIL", "Own()[X] = 1"),
    ("class Own:\n def __setitem__(self, key, y): SPOIL", "Own()[0] = X"),
    ("class Own:\n def __setattr__(self, name, y): SPOIL", "Own().slot = X"),
    ("class Own:\n @property\n def slot(self): pass\n @slot.setter\n def slot(self, y): SPOIL", "Own().slot = X"),
    ("class Own:\n def own(self, y): SPOIL\n slot = property(None, own)", "Own().slot = X"),
    ("class OwnField:\n def __set__(self, at, y): SPOIL\nclass Own: slot = OwnField()", "Own().slot = X"),
    (holder("def __enter__(self): return self.held\n def __exit__(self, *error): pass"), "with Own(X) as y: SPOIL"),
    (holder("pass").replace("Own", "Own(Exception)"), "try: raise Own(X)\n except Own as error: y = error.held; SPOIL"),
    ("", "try: assert False, X\n except AssertionError as error: y = error.args[0]; SPOIL"),
    ("def own_end(y): yield; return y\ndef own(z): y = yield from own_end(z); SPOIL", "list(own(X))"),
    (holder("pass"), "for key in {**{Own(X): 1}}: y = key.held; SPOIL"),
    ("", "match [X]:\n  case [y]: SPOIL"),
]


class Program:
    def __init__(self, victim, spoil, culprit, disguises):
        definitions, made, charge, _ = victim
        self.spoil = spoil.replace("BAD", rng.choice(BAD_AMOUNTS))
        use = "x"
        for number, part in enumerate([*disguises, culprit]):
            defined, template = (re.sub(r"\b[Oo]wn\w*", rf"\g<0>{number}", text) for text in part)
            definitions += "\n" + defined
            use = re.sub(r"\bX\b", use, template)
        self.code = f"import outside\n{definitions}\ndef bill():\n x = {made}\n {use}\n {charge}\n".replace("SPOIL", self.spoil)

    def bad_lines(self):
        """Runs the program, and returns the lines that post something other than exact cents."""
        lines = set()

        def post(amount):
            if isinstance(amount, float) or amount != round(amount, 2):
                lines.add(sys._getframe(1).f_lineno)

        sources = {"tuition": lambda: Decimal("1.23"), "rate": lambda: Decimal("0.0725"), "post": post}
        for name, code in [("outside", OUTSIDE.replace("SPOIL", self.spoil)), ("billing", self.code)]:
            sys.modules[name] = module = types.ModuleType(name)
            vars(module).update(sources)
            exec(code, vars(module))
        module.bill()
        return lines


def check_no_bad_charge_passes():
    attacks = [(victim, spoil) for victim in VICTIMS for spoil in victim[3]]
    programs = [Program(*attack, culprit, []) for attack in attacks for culprit in CULPRITS]
    programs += [Program(*attack, CULPRITS[0], [disguise]) for attack in attacks for disguise in DISGUISES]
    programs += [Program(*rng.choice(attacks), rng.choice(CULPRITS), rng.choices(DISGUISES, k=rng.randint(1, 3)))
                 for _ in range(1000)]

    # The audit matches unknown objects' attributes by name, so one program could give another away.
    report = audit({f"p{n}.py": with_own_names(program.code, n) for n, program in enumerate(programs)})
    missed = []
    for n, program in enumerate(programs):
        lines = program.bad_lines()
        assert lines, f"nothing bad was posted by\n{program.code}"
        missed += [f"line {line}, after {program.spoil}, of\n{program.code}" for line in lines if (f"p{n}.py", line) not in report]
    assert not missed, f"{len(missed)} bad charges passed, such as\n" + "\n".join(sorted(missed, key=len)[:5])


def with_own_names(code, number):
    return re.sub(r"\b(fees?|\w*__fee|price|put|send|nd|held|get|slot|LAB|ALL)\b", rf"\1_{number}", code)


def check_unspoiled_charges_pass():
    files = {f"p{n}.py": Program(victim, "pass", CULPRITS[0], []).code for n, victim in enumerate(VICTIMS)}

    # Python may call each of Till's methods from anywhere, so a charge of its parameter never passes.
    special = {(path, number) for path, code in files.items() if TILL in code
               for number, line in enumerate(code.splitlines(), 1) if "post(fee)" in line}
    assert len(special) == 7 and set(audit(files)) == special


check_unspoiled_charges_pass()
check_no_bad_charge_passes()
