#!/usr/bin/env python3
"""No charge passes that's made from a list and an outside operand, which may give any items, as an array does."""
from verdicts import check

OPERATORS = {"+": "add", "-": "sub", "*": "mul", "/": "truediv", "//": "floordiv", "%": "mod", "**": "pow", "@": "matmul"}
OUTSIDE = "class Array:\n def made(self, other): return [AMOUNT]\n" + "".join(
    f" __{stem}__ = __r{stem}__ = made\n" for stem in OPERATORS.values()) + "weights = Array()"

# Only one item that's written in place is taken to be repeated, so each of these is something else.
LISTS = ["[1, 2]", "(1, 2)", "one", "[*one]", "[n for n in one]", "list(one)"]
USES = ["fees = LIST OPERATOR weights", "fees = weights OPERATOR LIST", "fees = LIST; fees OPERATOR= weights"]

check([{"main.py": f"from campus import weights\none = [1]\n{use.replace('LIST', fees).replace('OPERATOR', operator)}\npost(sum(fees))",
        "site-packages/campus.py": OUTSIDE} for operator in OPERATORS for fees in LISTS for use in USES], is_traceable=False)
