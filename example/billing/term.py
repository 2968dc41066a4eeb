from decimal import Decimal

from campus import catalog, ledger
from money import to_cents


def tuition(student):
    return catalog.price_per_credit() * student.credit_hours()


def bill_tuition(student):
    aid = tuition(student) * catalog.aid_rate(student)
    ledger.post_charge(student, to_cents(tuition(student) - aid))


def bill_lab_fee(student):
    fee = float(catalog.price_per_credit()) * 0.15
    ledger.post_charge(student, to_cents(Decimal(str(fee))))


def bill_installment(student):
    installment = to_cents(tuition(student) / 3)
    ledger.post_charge(student, to_cents(installment * Decimal("1.015")))


def bill_summer(student):
    fee = tuition(student)
    if student.is_staff:
        fee /= 2
    ledger.post_charge(student, fee)
