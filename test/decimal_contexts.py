#!/usr/bin/env python3
"""A charge fails if a change to decimal's context changes what it posts."""
from verdicts import check_each, files_of, posted, verdict

IMPORTS = [("import decimal", "decimal."), ("from decimal import *", "")]
CONTEXTS = ["D.Context(prec=4)", "D.Context(4)", "D.Context(**{'prec': 4})", "D.BasicContext", "D.ExtendedContext.copy()"]
PRECISIONS = [use % context for use in ["D.setcontext(%s)\n", "with D.localcontext(%s): "] for context in CONTEXTS] + [
    "D.getcontext().prec = 4\n", "with D.localcontext() as ours: ours.prec = 4; ", "with D.localcontext(prec=4): ",
    "with D.localcontext(**{'prec': 4}): "]
MODES = ["D.getcontext().rounding = D.ROUND_UP\n", "D.setcontext(D.Context(rounding=D.ROUND_UP))\n",
         "D.setcontext(D.Context(28, D.ROUND_UP))\n", "with D.localcontext(rounding=D.ROUND_UP): "]

PRODUCTS = ["tuition() * 3", "str(tuition() * 3)", "f'{tuition() * 3:.2f}'", "int(D.Decimal(1234567891) * 3)",
            "round(D.Decimal(1234567891) * 3)"]
SHARES = ["round(tuition() / 8, 2)", "(tuition() / 8).quantize(D.Decimal('.01'))", "f'{tuition() / 8:.2f}'"]


def find_mistake(case):
    (imports, prefix), change, amount = case
    before, after = (files_of(f"{imports}\n{line}post({amount})".replace("D.", prefix)) for line in ["", change])
    assert posted(before) != posted(after), after
    if [verdict(files, rounding="half_even") for files in [before, after]] != ["passes", "fails"]:
        return after["main.py"]


check_each([(spelling, change, amount) for spelling in IMPORTS
            for changes, amounts in [(PRECISIONS, PRODUCTS), (MODES, SHARES)]
            for change in changes for amount in amounts], find_mistake)
