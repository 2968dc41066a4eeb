#!/usr/bin/env python3
"""A decorated method is judged by what it's really given, whether or not the audit can tell whose method it is.

Where that's the only route, the report is the one from naming the object's class. Each decorator is in use
on a second method too, so that its wrapper doesn't start a route of its own.
"""
from auditing import run_audit
from verdicts import LOGGED, check_each, posted

# Each is a decorator `own` for a method of (self, fee), which passes on CHANGE in place of x.
FOLLOWED = [
    "def own(f): return lambda self, x: f(self, CHANGE)",
    "def own(f):\n @functools.wraps(f)\n def wrapper(self, x): return f(self, fee=CHANGE)\n return wrapper",
    "def by(n):\n def own(f): return lambda self, x: f(self, CHANGE)\n return own\nown = by(1)",
    "def own(f):\n def wrapper(*given): x = given[1]; return f(given[0], CHANGE)\n return wrapper",
]

# Python may call a special method where the audit can't see, so these also pass on something untraced.
OBJECTS = [
    "class own:\n def __init__(self, f): self.f = f\n def __call__(self, x): return self.f(None, CHANGE)",
    "class own:\n def __init__(self, f): self.f = f\n def __get__(self, at, kind): return lambda x: self.f(at, CHANGE)",
]
HEADER = "import functools\n" + LOGGED
QUOTE = " @own\n def quote(self, fee): return fee\n"
BILL = " def bill(self, fee): post(fee)\n"
PLAIN_BILLERS = [f"class Biller:\n{QUOTE} @own\n{BILL}", f"class Base:\n{QUOTE} @own\n{BILL}class Biller(Base): pass\n"]
STACKED_BILLERS = [f"class Biller:\n{QUOTE} @logged\n @own\n @logged\n{BILL}", f"class Biller:\n{QUOTE} @classmethod\n @own\n{BILL}"]

# The undecorated method is a route here too, since an unknown object's name holds all that it ever did.
REBOUND_BILLERS = [f"class Biller:\n{QUOTE}{BILL} bill = own(bill)\n", f"class Biller:\n{QUOTE}{BILL}Biller.bill = own(Biller.bill)\n",
                   f"class Base:\n{QUOTE}{BILL}class Biller(Base): bill = own(Base.bill)\n"]
CALLS = ["biller.bill(AMOUNT)", "send = biller.bill; send(AMOUNT)", "getattr(biller, 'bill')(AMOUNT)"]
CHANGES = [("x", "tuition()"), ("float(x)", "tuition()"), ("round(x, 2)", "tuition() / 7")]


def find_mistake(case):
    decorator, biller, call, (change, amount) = case
    code = (f"{HEADER}{decorator.replace('CHANGE', change)}\n{biller}Biller().quote(tuition())\n"
            f"def handle(biller): {call.replace('AMOUNT', amount)}\n")
    known = {"main.py": code + "handle(Biller())"}
    is_sound = posted(known)[0].startswith("Decimal")
    is_exact = decorator in FOLLOWED and biller not in REBOUND_BILLERS

    report = run_audit({"main.py": code}).stdout
    if ("binary fraction" in report) == is_sound or (is_exact and report != run_audit(known).stdout):
        return f"one that gets this report:\n{code}\n{report}"
    if is_exact and ("1 passed" in report) != is_sound:
        return f"one whose verdict is wrong even if the object is known:\n{code}\n{report}"


cases = [(decorator, biller, call, change) for decorator in FOLLOWED + OBJECTS
         for biller in PLAIN_BILLERS + (STACKED_BILLERS + REBOUND_BILLERS if decorator in FOLLOWED else [])
         for call in CALLS for change in CHANGES]

# A property's decorator may add an argument of its own.
cases += [(decorator, f"class Biller:\n{QUOTE} @property\n @given\n def bill(self, fee=1): post(fee)\n", "biller.bill", change)
          for decorator in ["def own(f): return f\ndef given(f): return lambda self, x=tuition(): f(self, CHANGE)\ngiven(lambda *_: 0)(1)"]
          for change in CHANGES]
check_each(cases, find_mistake)
