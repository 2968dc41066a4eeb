#!/usr/bin/env python3
"""The policy's position picks the argument that's really posted, however a charge method is bound and called.

The arguments on either side of it are sound in half of the programs, and floats in the rest. So judging
either of them gives a wrong verdict.
"""
from verdicts import LOGGED, check

HEADER = "import erp\n" + LOGGED
REST = "student, amt, term): erp.submit(amt)\n"

# Each defines Ledger, and has what a call through the class passes before the student.
LEDGERS = [(f"class Ledger:\n def post(self, {REST}", "SELF, "),
           (f"class Ledger:\n def post(this, {REST}", "SELF, "),
           ("class Ledger:\n def post(*given): erp.submit(given[2])\n", "SELF, "),
           (f"class Ledger:\n @logged\n def post(self, {REST}", "SELF, "),
           (f"class Base:\n def post(self, {REST}class Ledger(Base): pass\n", "SELF, "),
           (f"def send(self, {REST}class Ledger: post = send\n", "SELF, "),
           (f"@logged\ndef send(self, {REST}class Ledger: post = send\n", "SELF, "),
           (f"class Ledger:\n @classmethod\n def post(cls, {REST}", ""),
           (f"class Ledger:\n @classmethod\n @logged\n def post(cls, {REST}", ""),
           (f"class Ledger:\n @staticmethod\n def post({REST}", ""),
           (f"class Ledger:\n def post({REST}", "")]

# A method's calls through a class.
OWN_CALLS = ["Ledger.post(GIVEN)", "Card.post(GIVEN)", "Ledger.post(*(GIVEN))", "[Ledger.post(GIVEN) for _ in [1]]",
             "(lambda: Ledger.post(GIVEN))()"]
BY_NAME = "send = Ledger.post; send(GIVEN)"


def in_method(call, first):
    return f"class Card(Ledger):\n def bill(self): {call.replace('GIVEN', first.replace('SELF', 'self') + 'ARGUMENTS')}\nCard().bill()"


audited = [ledger + in_method(call, first) for ledger, first in LEDGERS for call in OWN_CALLS + [BY_NAME]]
audited += [f"{ledger}Ledger.post({first.replace('SELF', 'Ledger()')}ARGUMENTS)" for ledger, first in LEDGERS]

# Only its name shows that a first parameter takes the instance, if it's given an unknown object.
unknown = [f"{ledger}def bill(books): Ledger.post({first.replace('SELF', 'books')}ARGUMENTS)\nhost = 'bill(Ledger())'"
           for ledger, first in LEDGERS]
audited += [code for code in unknown if "(self" in code]

CAMPUS = (f"import erp\nclass Ledger:\n def post(self, {REST}class Desk:\n @staticmethod\n def post({REST}"
          "def model(): return Ledger\ndef desk(): return Desk()\n")
BASES = ["from campus import Ledger\n", "import campus\nLedger = campus.Ledger\n", "import campus\nLedger = campus.model()\n",
         "import campus\nclass Ledger(campus.Ledger): pass\n"]
outside = [base + in_method(call, "SELF, ") for base in BASES for call in OWN_CALLS]
outside += [BASES[0] + in_method(BY_NAME, "SELF, ")]
outside += [f"{base}class Card(Ledger):\n def post(self, student, amt, term): Ledger.post(self, student, amt, term)\n"
            "Card().post(ARGUMENTS)" for base in BASES]
outside += [f"{base}class Middle(Ledger): pass\nclass Card(Middle):\n def bill(this): Ledger.post(this, ARGUMENTS)\n"
            "Card().bill()" for base in BASES]

# Here `self` is the student, or isn't passed.
outside += [f"import campus\n{base}class Card(Ledger):\n def bill(self): {call}\nCard().bill()" for base in BASES
            for call in ["campus.Desk.post(self, AMOUNT, OTHER)", "campus.desk().post(self, AMOUNT, OTHER)",
                         "super().post(self, AMOUNT, OTHER)", "self.post(self, AMOUNT, OTHER)", "super().post(ARGUMENTS)"]]
outside += ["from campus import Desk\nclass Card(Desk):\n def bill(self): Desk.post(ARGUMENTS)\nCard().bill()"]


def programs(codes, others):
    return [{"main.py": HEADER + code.replace("ARGUMENTS", "OTHER, AMOUNT, OTHER").replace("OTHER", other),
             "site-packages/campus.py": CAMPUS} for code in codes for other in others]


check(programs(audited + outside, ["1001", "0.25"]) + programs(unknown, ["1001"]), charge="Ledger.post", position=2)
