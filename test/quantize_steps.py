#!/usr/bin/env python3
"""A second quantize that really changes a fee is reported, whatever its step has been through."""
from verdicts import check_each, posted, verdict

HEADER = "from decimal import Decimal\ndef same(x): return x\nfee = round(tuition() * Decimal('1.07'), 2)\n"
KEEPING = ["X", "same(X)", "abs(-X)", "[X][0]", "(X * 1)", "(X + 0)", "(X ** 1)", "Decimal(str(X))", "X.scaleb(0)"]
TRIMMING = ["X.normalize()", "Decimal(str(float(X)))", "Decimal(str(round(float(str(X)), 2)))"]


def find_mistake(case):
    first, second = case
    step = second.replace("X", first.replace("X", "Decimal('1.00')"))
    files = {"main.py": f"{HEADER}post(fee)\npost(fee.quantize({step}))"}
    before, after = posted(files)
    if verdict(files) != ("passes" if before == after else "fails"):
        return files["main.py"]


check_each([(first, second) for first in KEEPING + TRIMMING for second in KEEPING + TRIMMING], find_mistake)
