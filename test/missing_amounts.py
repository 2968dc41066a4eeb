#!/usr/bin/env python3
"""A route on which an amount isn't found fails its call, whatever other routes the call has.

Each pair of routes through a call is audited together, with and without an approval that's needed on one of them.
"""
import itertools

from auditing import run_audit
from verdicts import LOGGED, check_each

NO_AMOUNT = "No amount was found"
HEADER = f"import erp\n{LOGGED}def share(): return round(tuition() / 3, 2)\n"
FEES = {"tuition()": [], "round(share() / 2, 2)": [{"function": "share", "reason": "Rule"}]}
BY_NAME, TAX = {"function": "Ledger.post"}, {"function": "Ledger.post", "argument": "tax"}
BY_POSITION = {"function": "Ledger.post", "position": 2}

LEDGERS = """\
class Ledger:
 def post(self, student, amount, tax=0): pass
class Untaxed(Ledger):
 def post(self, student, amount): pass
class Renamed(Ledger):
 DECORATOR
 def post(self, student, amt): pass
class Relay(Ledger):
 def post(self, *given): pass
def charge(ledger, fee): ledger.post('Ann', fee)
"""
FORWARDERS = ["def send(*given, **named): erp.post(*given, **named)\n",
              "def relay(*given, **named): erp.post(*given, **named)\ndef send(*given, **named): relay(*given, **named)\n"]

# Each has the policy's charges, code with one call of them, routes to it that have every amount, and those that don't.
CALLS = [(charges, LEDGERS.replace("DECORATOR", decorator), [f"charge({ledger}(), FEE)" for ledger in found],
          [f"charge({ledger}(), FEE)" for ledger in missing]) for decorator in ["", "@logged"]
         for charges, found, missing in [([BY_NAME], ["Ledger", "Untaxed"], ["Renamed", "Relay", "erp.Ledger"]),
                                         ([BY_POSITION], ["Ledger", "Renamed", "Relay", "erp.Ledger"], []),
                                         ([BY_POSITION, TAX], ["Ledger"], ["Untaxed", "Renamed"])]]
CALLS += [([BY_NAME], code, ["send(amount=FEE)", "send(amount=FEE, term=1)"], ["send('Ann', FEE)", "send('Ann', FEE, term=1)"])
          for code in FORWARDERS]
CALLS += [([BY_NAME], FORWARDERS[0], ["send('Ann', amount=FEE)"], ["send(amt=FEE)", "send()"]),
          ([BY_POSITION], FORWARDERS[0], ["send('Ann', FEE)", "send('Ann', amount=FEE)", "send(*[1, FEE])"],
           ["send(FEE)", "send(FEE, term=1)", "send('Ann', amt=FEE)"])]


def find_mistake(case):
    charges, code, routes, is_missing, fee = case
    program = HEADER + code + "\n".join(routes).replace("FEE", fee) + "\nround(share(), 2)"
    done = run_audit({"main.py": program}, charges=charges, approvals=FEES[fee])
    if (done.returncode, done.stdout.count(NO_AMOUNT)) != (is_missing, is_missing) or "Route" in done.stdout:
        return f"one whose amount is {'missing' if is_missing else 'found'} under {charges}:\n{program}\n{done.stdout}"


def with_nothing(routes):
    """An amount of None is found, though it's no route."""
    return routes + [routes[0].replace("FEE", "None")]


check_each([(charges, code, routes, any(route in missing for route in routes), fee)
            for charges, code, found, missing in CALLS for fee in FEES
            for routes in itertools.permutations(with_nothing(found) + missing, 2)], find_mistake)
