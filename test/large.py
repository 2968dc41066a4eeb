#!/usr/bin/env python3
"""Runs the built program, $PROGRAM, on about 50,000 lines, some of them very long or deep."""
from auditing import run_audit

SHARED = """\
from decimal import Decimal
def cents(x): return x.quantize(Decimal("0.01"))
class Invoice:
    def __init__(self): self.lines = []
    def add(self, fee): self.lines.append(cents(fee))
    def total(self): return sum(self.lines)
"""
BILL = """\
def bill{n}(student):
    invoice = Invoice()
    for course in student.courses:
        fee = tuition(course) * Decimal("1.5")
        if course.has_lab:
            fee += {extra}
        elif course.is_shared:
            fee /= 2
        invoice.add(fee)
    post(invoice.total())
"""

files = {"shared.py": SHARED}
for department in range(200):
    bills = [BILL.format(n=n, extra="25" if n else "Decimal(0.5)") for n in range(20)]
    files[f"department{department}.py"] = "from shared import *\n" + "".join(bills)

# Each of these has one float, at its far end.
awkward = {
    "chain": "def f0(): return 0.5\n" + "".join(f"def f{n + 1}(): return f{n}()\n" for n in range(900)) + "post(f900())",
    "terms": "post(0.5" + " + 1" * 2500 + ")",
    "elifs": "if x: fee = 1\n" + "elif x: fee = 2\n" * 900 + "else: fee = 0.5\npost(fee)",
    "table": "FEES = {\n" + "".join(f"'c{n}': {{'fee': {n}}},\n" for n in range(5000)) + "'z': {'fee': 0.5}}\npost(FEES[c]['fee'])",
}
for name, code in awkward.items():
    files[f"{name}.py"] = code

files["waiver.py"] = "from shared import *\ndef billed(): return cents(tuition() / 3)\npost(cents(billed() / 2))"


def expect_summary(summary, *options, **policy):
    done = run_audit(files, *options, **policy)
    assert done.returncode == 1, done.stderr[:2000]
    assert done.stdout.endswith(f"4,005 charges checked: {summary}.\n"), done.stdout[-200:]
    return done.stdout


expect_summary("3,800 passed, 205 failed")
approved = ["billed", "Invoice.total", *(f"department{department}.bill0" for department in range(200))]
expect_summary("3,800 passed, 1 approved, 204 failed", approvals=[{"function": name, "reason": "Rule"} for name in approved])

# Half of these drafts are only refused once their code has been translated.
for n in range(2000):
    files[f"department{n % 200}_draft{n}.py"] = BILL.format(n=n, extra="0.5") + ("yield" if n % 2 else "(")
report = expect_summary("3,800 unconfirmed, 205 failed", "--keep-going")
assert report.count("can't be parsed, and was left out.\n") == 2000
