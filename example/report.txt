FAIL billing/term.py:18: ledger.post_charge(student, to_cents(Decimal(...
  Route 1 of 1 passes through a binary fraction:
    billing/term.py:17  catalog.price_per_credit()                        supplied             decimal, 2 places
    billing/term.py:17  float(catalog.price_per_credit())                 converted            float, 2 places
    billing/term.py:17  0.15                                              written in the code  float, 2 places
    billing/term.py:17  float(catalog.price_per_credit()) * 0.15          multiplied           float, unknown places
    billing/term.py:17  fee                                               assigned             float, unknown places
    billing/term.py:18  str(fee)                                          converted            text, unknown places, was a float
    billing/term.py:18  Decimal(str(fee))                                 converted            decimal, unknown places, was a float
    billing/money.py:6  amount                                            passed in            decimal, unknown places, was a float
    billing/money.py:7  amount.quantize(CENT, ROUND_HALF_UP)              rounded              decimal, 2 places, was a float, rounded once (ROUND_HALF_UP)
    billing/term.py:18  to_cents(Decimal(str(fee)))                       returned             decimal, 2 places, was a float, rounded once (ROUND_HALF_UP)
    billing/term.py:18  ledger.post_charge(student, to_cents(Decimal(...  charged              decimal, 2 places, was a float, rounded once (ROUND_HALF_UP)

FAIL billing/term.py:23: ledger.post_charge(student, to_cents(installm...
  Route 1 of 1 is rounded twice:
    billing/term.py:8   catalog.price_per_credit()                        supplied             decimal, 2 places
    billing/term.py:8   student.credit_hours()                            supplied             int
    billing/term.py:8   catalog.price_per_credit() * student.credit_h...  multiplied           decimal, 2 places
    billing/term.py:22  tuition(student)                                  returned             decimal, 2 places
    billing/term.py:22  3                                                 written in the code  int
    billing/term.py:22  tuition(student) / 3                              divided              decimal, unknown places
    billing/money.py:6  amount                                            passed in            decimal, unknown places
    billing/money.py:7  amount.quantize(CENT, ROUND_HALF_UP)              rounded              decimal, 2 places, rounded once (ROUND_HALF_UP)
    billing/term.py:22  to_cents(tuition(student) / 3)                    returned             decimal, 2 places, rounded once (ROUND_HALF_UP)
    billing/term.py:22  installment                                       assigned             decimal, 2 places, rounded once (ROUND_HALF_UP)
    billing/term.py:23  Decimal("1.015")                                  written in the code  decimal, 3 places
    billing/term.py:23  installment * Decimal("1.015")                    multiplied           decimal, 5 places, rounded once (ROUND_HALF_UP)
    billing/money.py:6  amount                                            passed in            decimal, 5 places, rounded once (ROUND_HALF_UP)
    billing/money.py:7  amount.quantize(CENT, ROUND_HALF_UP)              rounded              decimal, 2 places, rounded twice (ROUND_HALF_UP)
    billing/term.py:23  to_cents(installment * Decimal("1.015"))          returned             decimal, 2 places, rounded twice (ROUND_HALF_UP)
    billing/term.py:23  ledger.post_charge(student, to_cents(installm...  charged              decimal, 2 places, rounded twice (ROUND_HALF_UP)

FAIL billing/term.py:30: ledger.post_charge(student, fee)
  Route 1 of 2 reaches the bill unrounded:
    billing/term.py:8   catalog.price_per_credit()                        supplied             decimal, 2 places
    billing/term.py:8   student.credit_hours()                            supplied             int
    billing/term.py:8   catalog.price_per_credit() * student.credit_h...  multiplied           decimal, 2 places
    billing/term.py:27  tuition(student)                                  returned             decimal, 2 places
    billing/term.py:27  fee                                               assigned             decimal, 2 places
    billing/term.py:29  2                                                 written in the code  int
    billing/term.py:29  fee /= 2                                          divided              decimal, unknown places
    billing/term.py:29  fee                                               assigned             decimal, unknown places
    billing/term.py:30  ledger.post_charge(student, fee)                  charged              decimal, unknown places

4 charges checked: 1 passed, 3 failed.
