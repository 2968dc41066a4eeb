#!/usr/bin/env python3
"""Each call of a decorated charge function is one charge, which is judged by what that call really posts.

A decorated source is believed, unless it really gives an amount that was a float.
"""
import re
from decimal import Decimal

from auditing import run_audit
from verdicts import LOGGED, check, check_each, posted

HEADER = """\
import erp, functools
from decimal import Decimal
""" + LOGGED

# Each is a decorator `own` for a function of (payer, amount), which passes on CHANGE in place of x.
FOLLOWED = [
    "def own(f): return lambda payer, amount: f(payer, (lambda x: CHANGE)(amount))",
    "def own(f):\n @functools.wraps(f)\n def wrapper(payer, amount):\n  x = amount; f(payer, amount=CHANGE)\n return wrapper",
    "def by(n):\n def own(f): return lambda payer, amount: [f(payer, CHANGE) for x in [amount]]\n return own\nown = by(1)",
    "def relay(f, payer, x): f(payer, CHANGE)\ndef own(f): return lambda payer, amount: relay(f, payer, amount)",
    "def own(f):\n def wrapper(payer, amount):\n  x = amount\n  try: f(payer, CHANGE)\n  except KeyError: f(payer, 0)\n return wrapper",
]
UNFOLLOWED = [
    "def own(f): return functools.wraps(f)(lambda payer, amount: [f(payer, CHANGE) for x in [amount]])",
    "def own(f): return lambda payer, amount: [functools.partial(f, payer)(CHANGE) for x in [amount]]",
    "def own(f): return lambda payer, amount: [erp.submit(CHANGE) for x in [amount]]",
    "class Own:\n def __call__(self, f): return lambda payer, amount: [f(payer, CHANGE) for x in [amount]]\nown = Own()",
    "class own:\n def __init__(self, f): self.f = f\n def __get__(self, at, kind): return functools.partial(self, at or kind)\n"
    " def __call__(self, payer, amount): x = amount; self.f(payer, CHANGE)",
]
CHANGES = ["x", "x * Decimal('1.03')", "float(x)", "round(x, 2)"]
STACKS = [["own"], ["logged", "own", "logged"], ["functools.singledispatch", "own"]]

# Each defines the charge function under DECORATORS, and has a call of it with AMOUNT.
BODY = "(payer, amount): erp.submit(amount)"
TARGETS = [(f"DECORATORS\ndef post{BODY}", "post('Ann', AMOUNT)"),
           (f"DECORATORS\ndef send{BODY}\npost = send", "post('Ann', amount=AMOUNT)"),
           (f"class Ledger:\n DECORATORS\n def post{BODY}", "Ledger().post(amount=AMOUNT)"),
           (f"class Ledger:\n @classmethod\n DECORATORS\n def post{BODY}", "Ledger.post(AMOUNT)")]
AMOUNTS = ["tuition()", "tuition() * Decimal('0.333')"]


def decorated(code, stack):
    return re.sub(r"( *)DECORATORS", lambda found: "\n".join(f"{found[1]}@{name}" for name in stack), code)


def is_billable(amount):
    return amount.startswith("Decimal") and eval(amount).as_tuple().exponent >= -2


def find_mistake(case):
    decorator, change, stack, (target, call) = case
    start = f"{HEADER}{decorator.replace('CHANGE', change)}\n{decorated(target, stack)}\ndef bill():\n"
    calls = "".join(f" {call.replace('AMOUNT', amount)}\n" for amount in AMOUNTS)
    files = {"main.py": start + calls + "bill()"}

    expected = [start.count("\n") + 1 + n for n, amount in enumerate(posted(files))
                if decorator in UNFOLLOWED or not is_billable(amount)]
    report = run_audit(files).stdout
    failed = [int(line) for line in re.findall(r"FAIL \S+:(\d+)", report)]
    if failed != expected or f"{len(AMOUNTS)} charges checked" not in report:
        return f"one where just lines {expected} should fail:\n{files['main.py']}\n{report}"


check_each([(decorator, change, stack, target) for decorator in FOLLOWED + UNFOLLOWED for change in CHANGES
            for stack in (STACKS if decorator in FOLLOWED else STACKS[:2]) for target in TARGETS], find_mistake)

# Each is a decorator `own`, which gives AMOUNT in place of the source's.
REPLACING = [
    "def own(f): return lambda *given: f(*given) and AMOUNT",
    "def own(f):\n @functools.wraps(f)\n def wrapper(*given): return AMOUNT\n return wrapper",
    "def own(f): return functools.update_wrapper(lambda *given: AMOUNT, f)",
    "def own(f): return functools.lru_cache()(lambda *given: AMOUNT)",
    "def own(f):\n kept = {}\n return lambda *given: kept.setdefault(given, AMOUNT)",
    "def own(f): return lambda *given: functools.reduce(lambda a, b: AMOUNT, [1, 2])",
    "def by(f, n): return lambda *given: AMOUNT\ndef own(f): return functools.partial(by, n=1)(f)",
    "class Own:\n def __call__(self, f): return lambda *given: AMOUNT\nown = Own()",
    "class own:\n def __init__(self, f): pass\n def __call__(self, *given): return AMOUNT",
]
SOURCE = "class Student:\n DECORATORS\n def hours(self): return 1\n"
SOURCES = ["DECORATORS\ndef hours(): return 1\npost(hours())", SOURCE + "post(Student().hours())",
           SOURCE + "def bill(student): post(student.hours())\nhost = 'bill(Student())'",
           SOURCE.replace("DECORATORS", "@property\n DECORATORS") + "post(Student().hours)"]

check([f"{HEADER}{decorator}\n{decorated(source, stack)}" for decorator in REPLACING for source in SOURCES
       for stack in [["own"], ["logged", "own", "logged"], ["functools.cache", "own"]]])
