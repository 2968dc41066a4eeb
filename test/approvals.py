#!/usr/bin/env python3
"""Audits random billing code under random approvals, and also runs it on real numbers.

Each program has a function `billed` and a variable `a` in `bill`, and either may be approved. An
argument chooses another seed.
"""
import re
import sys

from auditing import run_audit, sections
from random_billing import (ANY, CHOICES, COMPOUND, FAULTS, MODES, SIMPLE, Program, block, check_faults_are_reported,
                            check_reported_faults_happen, filled, rng, step)

FORMS = {**ANY, "E": ANY["E"] + ["billed(E)", "billed(cents(E))", "billed(cents_by(E, M))"] * 3}
STEPS = ["a = billed(a)", "a = billed(cents(a * rate()))", "a += cents(rate())", "a = cents(a / 7)"]


class ApprovedProgram(Program):
    def __init__(self, package, lines):
        super().__init__(package, lines)
        self.code += "def billed(x): return x\nbilled(tuition())\n"
        self.files[self.path] = self.code
        places = [{"function": f"{package}.term.billed"}, {"function": f"{package}.term.bill", "variable": "a"}]
        self.approvals = [{**place, "rounding": rng.choice([None, None, "half_even", "down"]),
                           "places": rng.choice([None, None, 0, 3]), "reason": "Drawn"}
                          for place in places for _ in range(rng.choice([0, 1, 1, 2]))]

    def __str__(self):
        return f"{self.code}\n{self.approvals}"

    def run_approved(self, mode, times=60):
        """Runs a copy of the code that applies the approvals at their places."""
        def approve(amount, variable=None):
            if sys._getframe(1).f_code.co_name not in ("bill", "billed"):
                return amount
            results = [amount.approved(MODES.get(each["rounding"] or mode), 2 if each["places"] is None else each["places"])
                       for each in self.approvals if each.get("variable") == variable]
            return next((result for result in results if result is not amount), amount)

        code = re.sub(r"(?m)^ +(\w, )?a(, \w)? \+?= .*", r"\g<0>; a = approve(a, 'a')", self.code)
        self.files[self.path] = code.replace("def billed(x): return x", "def billed(x): return approve(x)")
        return self.run(times, approve=approve)


def audit_approved(programs, mode):
    """Returns the sections on failed charges, and how many were approved."""
    files = {path: code for program in programs for path, code in program.files.items()}
    before = run_audit(files, rounding=mode).stdout
    after = run_audit(files, rounding=mode, approvals=[each for program in programs for each in program.approvals]).stdout
    failed, approved = sections(after, "FAIL"), sections(after, "APPROVED")
    assert sorted([*failed, *approved]) == sorted(sections(before, "FAIL")), "the approvals changed which charges are listed"
    return failed, len(approved)


def any_step():
    return rng.choice(STEPS) if rng.random() < 0.6 else step()


def any_statement():
    return any_step() if rng.random() < 0.7 else filled(rng.choice(SIMPLE), FORMS, 2)


def check_nothing_else_is_excused():
    seen, approved = set(), 0
    for mode in [None, "half_even", "half_up", "down"]:
        programs = [ApprovedProgram(f"any_{mode}{n}", block(2, any_statement, COMPOUND)) for n in range(150)]
        failed, count = audit_approved(programs, mode)
        approved += count
        for program in programs:
            faults, _ = check_faults_are_reported(program, program.run_approved(mode), failed, mode)
            seen |= faults
    assert seen == FAULTS and approved > 15, approved


def check_each_covered_rounding_is_excused():
    """Every route of these programs can be taken, so each fault that's still reported has to happen in some run."""
    approved = 0
    for mode in [None, "half_even", "half_up", "down"]:
        programs = [ApprovedProgram(f"free_{mode}{n}",
                                    [any_step(), *block(1, any_step, CHOICES), "while flip():", f" {any_step()}", any_step()])
                    for n in range(80)]
        failed, count = audit_approved(programs, mode)
        approved += count
        for program in programs:
            check_reported_faults_happen(program, program.run_approved(mode, 20_000), failed, mode)
    assert approved > 15, approved


check_nothing_else_is_excused()
check_each_covered_rounding_is_excused()
