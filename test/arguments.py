#!/usr/bin/env python3
"""An argument goes where Python puts it, and nowhere else."""
from verdicts import LOGGED, check

HEADER = """\
from dataclasses import KW_ONLY, InitVar, dataclass, field
from typing import ClassVar
""" + LOGGED

# Each has Line's bases, its line before `fee`, and the arguments before the fee, which are floats.
LAYOUTS = [("", "other: float = 0", "0.25, "), ("", "other: int = field(init=False, default=0)", ""),
           ("", "other: int = field(kw_only=True, default=0)", ""), ("", "other: ClassVar[int] = 0", ""),
           ("", "other = 0", ""), ("Plain", "pass", ""), ("Named", "pass", ""), ("Marked", "pass", "0.25, "),
           ("Built", "pass", ""), ("Second", "pass", "0.25, 0.25, "), ("Priced", "other: float = 0", ""),
           ("Second, Priced", "pass", ""), ("Priced, Second", "pass", "0.25, 0.25, ")]
BASES = """\
class Plain: id: int = 0
class Built:
 def __init__(self, id=0): pass
@dataclass(kw_only=True)
class Named: id: int = 0
@dataclass
class Marked: first: float = 0; _: KW_ONLY; id: int = 0
@dataclass
class First: first: float = 0
@dataclass
class Second(First): second: float = 0
@dataclass
class Priced: fee: object = 0
"""
CONSTRUCTIONS = ["line = Line(ARGUMENTS)", "class Own(Line): pass\nline = Own(ARGUMENTS)",
                 "class Own(Line):\n def __init__(self): super().__init__(ARGUMENTS)\nline = Own()",
                 "class Own(Line):\n def __init__(self): Line.__init__(self, ARGUMENTS)\nline = Own()"]

dataclasses = [f"{BASES}@dataclass\nclass Line({bases}):\n {before}\n fee: object = 0\n"
               f"{construction.replace('ARGUMENTS', others + 'AMOUNT')}\npost(line.fee)"
               for bases, before, others in LAYOUTS for construction in CONSTRUCTIONS]

BINDINGS = [("", "self, ", "Fees()"), (" @classmethod\n", "cls, ", "Fees"), (" @classmethod\n", "cls, ", "Fees()"),
            (" @staticmethod\n", "", "Fees"), (" @staticmethod\n", "", "Fees()")]
methods = [f"class Fees:\n{binding}{wrappers} def bill({first}before, fee, after): post(fee)\n{owner}.bill(0.25, AMOUNT, 0.25)"
           for binding, first, owner in BINDINGS for wrappers in ["", " @logged\n", " @logged\n" * 2]]

SIGNATURES = ["fee, /, **named", "*fee, **named", "other, **named"]
functions = [f"def bill({signature}): post(named.get('fee', 0))\nbill(0.25, {given})"
             for signature in SIGNATURES for given in ["fee=AMOUNT", "**{'fee': AMOUNT}"]]

dicts = [f"{change.replace('ARGUMENTS', first + given)}; post(fees.get('fee', 0))"
         for change in ["fees = dict(ARGUMENTS)", "fees = {}; fees.update(ARGUMENTS)"]
         for first in ["{'fee': 1}, ", "[('fee', 1)], "] for given in ["fee=AMOUNT", "**{'fee': AMOUNT}"]]

check([HEADER + code for code in dataclasses + methods + functions + dicts])
check([HEADER + "@dataclass\nclass Line:\n fee: InitVar[object]\n def __post_init__(self, fee=0): post(fee)\nLine(AMOUNT)",
       "def bill(fee=AMOUNT): post(fee)\nbill(1); list(iter(bill, None))"], is_traceable=False)
