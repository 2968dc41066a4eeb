#!/usr/bin/env python3
"""A name may mean whatever Python finds for it, however near a harmless namesake is."""
from verdicts import check

# None of these runs its LINE.
SKIPS = ["if not tuition(): LINE", "for _ in []: LINE", "while not tuition(): LINE",
         "try: import missing; LINE\nexcept ImportError: pass"]

# Each has code in which SKIP may hide a name, and the line that would.
HIDDEN = [("class Plan: FEE = AMOUNT\nclass Staff(Plan):\n SKIP\npost(Staff.FEE)", "FEE = 0"),
          ("class Plan:\n def fee(self): return AMOUNT\nclass Staff(Plan):\n SKIP\npost(Staff().fee())", "fee = lambda self: 0"),
          ("FEE = AMOUNT\nclass Staff:\n SKIP\n post(FEE)", "FEE = 0"),
          ("SKIP\npost(abs(AMOUNT))", "abs = lambda fee: 0"),
          ("SKIP\ndef bill(): post(abs(AMOUNT))\nbill()", "abs = lambda fee: 0")]

skipped = [code.replace("SKIP", skip.replace("\n", "\n " if " SKIP" in code else "\n")).replace("LINE", line)
           for code, line in HIDDEN for skip in SKIPS]

in_classes = ["fee = AMOUNT\ndef bill():\n fee = 0\n class Staff: fee = fee\n post(Staff.fee)\nbill()",
              "fee = AMOUNT\nclass Staff:\n fee = 0\n post([fee for _ in [1]][0])",
              "fee = 0\nclass Staff:\n fee = AMOUNT\n post(next(iter(x for x in [fee])))"]

CHAIN = """\
class A:
 def fee(self): return {}
class B(A):
 def fee(self): return {}
class C(B):
 def fee(self): return super({}).fee()
post(C().fee())"""
supers = [CHAIN.format(0.25, "AMOUNT", ""), CHAIN.format(0.25, "AMOUNT", "C, self"), CHAIN.format("AMOUNT", 0.25, "B, self")]

# Each keeps a generator G for later.
KEEPERS = ["G", "iter(G)", "map(abs, G)", "filter(None, G)", "(lambda kept: kept)(G)"]
generators = [code.replace("KEPT", keeper.replace("G", generator)) for keeper in KEEPERS for code, generator in [
    ("fee = 1; fees = KEPT; fee = AMOUNT; post(next(fees))", "(fee for _ in [1])"),
    ("def bill():\n fee = 1; next(KEPT); post(fee)\nbill()", "((fee := AMOUNT) for _ in [1])"),
    ("def fees():\n yield 1\n print([(yield AMOUNT)])\nfor fee in KEPT: post(fee)", "fees()")]]

check(skipped + in_classes + supers + generators)
