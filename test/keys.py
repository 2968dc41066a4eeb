#!/usr/bin/env python3
"""A dict gives back what's stored under any equal key, and each key that it has gained."""
from verdicts import check

HEADER = "from collections import defaultdict\nfrom decimal import Decimal\n"
ONES = ["1", "True", "Decimal(1)", "Decimal('1')", "Decimal('1.0')"]
GAINS = ["owing[AMOUNT] = []", "owing[AMOUNT].append(7)", "owing[AMOUNT] += [7]", "owing.setdefault(AMOUNT, [])",
         "owing.update({AMOUNT: []})", "owing = owing.copy(); owing[AMOUNT]"]

check([f"{HEADER}fees = {{{stored}: AMOUNT}}; post(fees.get({wanted}, 0))" for stored in ONES for wanted in ONES]
      + [f"{HEADER}owing = defaultdict(list); owing[1] = []; {gain}\nfor fee in owing: post(fee)" for gain in GAINS])
