// Reports on which roundings count, and which may be skipped.
import server/scenarios { CommandResult }
import ./running { expect_audit, half_up }

test "whole cents aren't rounded again" with scenarios {
  code = """
    from decimal import Decimal, ROUND_HALF_UP
    from campus import price, rate, post
    def cents(x): return x.quantize(Decimal("0.01"), ROUND_HALF_UP)
    PER_DOLLAR = Decimal("100")
    fee = cents(price() * rate())
    post(int(fee * 100))
    post(int(PER_DOLLAR * fee))
    post(round(price() * 100 + fee * 100))
    post(cents(fee.quantize(Decimal("0.0001"))))
    """
  expect_audit(code, CommandResult { stdout: "4 charges checked: 4 passed, 0 failed.\n" }, half_up)
}

test "a rounding counts if it drops more than known zeros" with scenarios {
  code = """
    from campus import price, post
    post(int(price() * 100))
    post(int(price() * 100 + price()))
    """
  stdout = """
    FAIL bill.py:3: post(int(price() * 100 + price()))
      Route 1 of 1 isn't rounded in the policy's mode:
        bill.py:3  price()                             supplied             decimal, 2 places
        bill.py:3  100                                 written in the code  int
        bill.py:3  price() * 100                       multiplied           decimal, 2 places
        bill.py:3  price()                             supplied             decimal, 2 places
        bill.py:3  price() * 100 + price()             added                decimal, 2 places
        bill.py:3  int(price() * 100 + price())        converted            int, rounded once (ROUND_DOWN)
        bill.py:3  post(int(price() * 100 + price()))  charged              int, rounded once (ROUND_DOWN)

    2 charges checked: 1 passed, 1 failed.

    """
  expect_audit(code, CommandResult { exit_code: 1, stdout }, half_up)
}

test "a normalized step has unknown places" with scenarios {
  code = """
    from decimal import Decimal, ROUND_HALF_UP
    from campus import price, rate, post
    def cents(x): return x.quantize(Decimal("0.01"), ROUND_HALF_UP)
    step = Decimal("1.00").normalize()
    fee = cents(price() * rate())
    post(fee.quantize(step, ROUND_HALF_UP))
    post(fee.normalize())
    """
  stdout = """
    FAIL bill.py:6: post(fee.quantize(step, ROUND_HALF_UP))
      Route 1 of 1 is rounded twice and reaches the bill unrounded:
        bill.py:5  price()                                     supplied    decimal, 2 places
        bill.py:5  rate()                                      supplied    decimal, 4 places
        bill.py:5  price() * rate()                            multiplied  decimal, 6 places
        bill.py:3  x                                           passed in   decimal, 6 places
        bill.py:3  x.quantize(Decimal("0.01"), ROUND_HALF_UP)  rounded     decimal, 2 places, rounded once (ROUND_HALF_UP)
        bill.py:5  cents(price() * rate())                     returned    decimal, 2 places, rounded once (ROUND_HALF_UP)
        bill.py:5  fee                                         assigned    decimal, 2 places, rounded once (ROUND_HALF_UP)
        bill.py:6  fee.quantize(step, ROUND_HALF_UP)           rounded     decimal, unknown places, rounded twice (ROUND_HALF_UP)
        bill.py:6  post(fee.quantize(step, ROUND_HALF_UP))     charged     decimal, unknown places, rounded twice (ROUND_HALF_UP)

    2 charges checked: 1 passed, 1 failed.

    """
  expect_audit(code, CommandResult { exit_code: 1, stdout }, half_up)
}

test "an outside context manager may skip a rounding" with scenarios {
  code = """
    from decimal import Decimal, ROUND_HALF_UP
    from campus import price, rate, post, notify, ignore_errors
    def cents(x): return x.quantize(Decimal("0.01"), ROUND_HALF_UP)
    fee = price() * rate()
    with ignore_errors():
        notify()
        fee = cents(fee)
    post(fee)
    """
  stdout = """
    FAIL bill.py:8: post(fee)
      Route 2 of 2 reaches the bill unrounded:
        bill.py:4  price()           supplied    decimal, 2 places
        bill.py:4  rate()            supplied    decimal, 4 places
        bill.py:4  price() * rate()  multiplied  decimal, 6 places
        bill.py:4  fee               assigned    decimal, 6 places
        bill.py:8  post(fee)         charged     decimal, 6 places

    1 charge checked: 0 passed, 1 failed.

    """
  expect_audit(code, CommandResult { exit_code: 1, stdout }, half_up)
}

test "a rounding in a block counts where no exception can skip it" with scenarios {
  code = """
    from decimal import Decimal, ROUND_HALF_UP, localcontext
    from campus import price, rate, post, transaction
    def cents(x): return x.quantize(Decimal("0.01"), ROUND_HALF_UP)
    a = price() * rate()
    with localcontext():
        a = cents(a)
    post(a)
    b = price() * rate()
    with open("log.txt"):
        b = cents(b)
    post(b)
    c = price() * rate()
    with transaction():
        c = cents(c)
        post(c)
    with transaction():
        d = cents(price() * rate())
    post(d)
    """
  expect_audit(code, CommandResult { stdout: "4 charges checked: 4 passed, 0 failed.\n" }, half_up)
}

test "a lowered precision may cut a decimal short, but not an int" with scenarios {
  code = """
    from decimal import getcontext
    from office import price, hours, post
    getcontext().prec = 6
    post(hours())
    post(price())
    """
  stdout = """
    FAIL bill.py:5: post(price())
      Route 2 of 2 can't be traced to a source:
        bill.py:5  price()            supplied                        decimal, 2 places
        bill.py:3  6                  written in the code             int
        bill.py:3  getcontext().prec  assigned                        int
        bill.py:5  post(price())      may be cut to that many digits  decimal, 2 places, untraced
        bill.py:5  post(price())      charged                         decimal, 2 places, untraced

    2 charges checked: 1 passed, 1 failed.

    """
  expect_audit(code, CommandResult { exit_code: 1, stdout })
}
