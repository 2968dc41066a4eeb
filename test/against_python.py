#!/usr/bin/env python3
"""Audits random billing code with $PROGRAM, and also runs that code on real numbers.

Whatever goes wrong in a run has to be in the report, and places that the report counts have to be
the ones that Decimal gives. Where every route can be taken, each fault in the report has to happen in
some run, too. An argument chooses another seed.
"""
import re

from auditing import audit
from random_billing import (ANY, CHOICES, COMPOUND, EXACT, FAULTS, MODES, SIMPLE, Program, block,
                            check_faults_are_reported, check_reported_faults_happen, filled, rng, step)


def audit_all(programs, **policy):
    return audit({path: code for program in programs for path, code in program.files.items()}, **policy)


def check_nothing_is_missed():
    seen, passed = set(), 0
    for mode in [None, *MODES]:
        programs = [Program(f"any_{mode}{n}", block(2, lambda: filled(rng.choice(SIMPLE), ANY, 2), COMPOUND))
                    for n in range(80)]
        report = audit_all(programs, rounding=mode)
        for program in programs:
            faults, lines = check_faults_are_reported(program, program.run(), report, mode)
            seen |= faults
            passed += len(lines)
    assert seen == FAULTS and passed > 600


def check_places_are_exact():
    programs = [Program(f"exact{n}", [filled("V = E", EXACT, 3) for _ in range(3)]) for n in range(400)]
    report = audit_all(programs, places=0)
    for program in programs:
        for line, amount in program.run(5):
            counted = re.findall(r"charged +decimal, (\w+) place", report.get((program.path, line), ""))
            assert (counted or ["0"]) == [str(amount.places())], f"{counted} for {amount} at line {line} of\n{program.code}"


def check_nothing_is_invented():
    seen = set()
    for mode in [None, *MODES]:
        programs = [Program(f"free_{mode}{n}", [step(), *block(1, step, CHOICES), "while flip():", f" {step()}", step()])
                    for n in range(60)]
        report = audit_all(programs, rounding=mode)
        for program in programs:
            seen |= check_reported_faults_happen(program, program.run(20_000), report, mode)
    assert seen == FAULTS


check_nothing_is_missed()
check_places_are_exact()
check_nothing_is_invented()
