#!/usr/bin/env python3
"""Code that changes an object gets the same verdict whether or not the audit can tell which object it is."""
from verdicts import check

# Each has a container, a way to put AMOUNT into it as X, and a way to get that out again.
CONTENTS = [("[1]", "X.append(AMOUNT)", "X[-1]"), ("[1]", "X[0] = AMOUNT", "X[0]"),
            ("[1]", "same = X; same.extend([AMOUNT])", "X[-1]"), ("{'lab': 1}", "X.update(lab=AMOUNT)", "X['lab']"),
            ("{'fall': [1]}", "X['fall'].append(AMOUNT)", "X['fall'][-1]"),
            ("[{'fee': 1}]", "for line in X: line['fee'] = AMOUNT", "X[0]['fee']")]

# Each has members of a class that keep X, and a way to reach it.
KEPT = "def __init__(self): self.kept = X\n "
HOLDERS = [("def __init__(self): self.lines = X", "lines"), ("lines = X", "lines"),
           ("lines: list = field(default_factory=lambda: X)", "lines"),
           (KEPT + "def lines(self): return self.kept", "lines()"),
           (KEPT + "@property\n def lines(self): return self.kept", "lines"),
           ("def __init__(self): kept = X; self.lines = lambda: kept", "lines()"),
           ("class Part: lines = X\n part = Part()", "part.lines")]


def program(contents, holder, start):
    (container, change, read), (members, path) = contents, holder
    return (f"from dataclasses import dataclass, field\n@dataclass\nclass Invoice:\n {members.replace('X', container)}\n"
            f" def bill(self): post({read.replace('X', 'self.' + path)})\n"
            f"def adjust(invoice):\n {change.replace('X', 'invoice.' + path)}\n invoice.bill()\n{start}")


def is_traceable(code):
    """Outside code may give a dataclass any lines, and an unknown object's method may change a list."""
    return "host" not in code or not ("default_factory" in code or "extend" in code)


programs = [program(contents, holder, start) for contents in CONTENTS for holder in HOLDERS
            for start in ["adjust(Invoice())", "host = 'adjust(Invoice())'"]]
for expected in [True, False]:
    check([code for code in programs if is_traceable(code) == expected], expected)
check([f"class Student:\n def hours(self): return AMOUNT\ndef bill(student): post(student.hours())\n{start}"
       for start in ["bill(Student())", "host = 'bill(Student())'"]])
