// Reports on amounts that go through decorators.
import server/scenarios { CommandResult }
import ./running { expect_audit, half_up }

test "a charge is judged by what its decorator passes on" with scenarios {
  code = """
    from decimal import Decimal
    from campus import db, price, hours
    def card_fee(f):
        def wrapper(amount):
            return f(amount * Decimal("1.03"))
        return wrapper
    @card_fee
    def post(amount):
        db.insert(amount)
    post(price())
    post(hours())
    """
  stdout = """
    FAIL bill.py:10: post(price())
      Route 1 of 1 reaches the bill unrounded:
        bill.py:10  price()                   supplied             decimal, 2 places
        bill.py:4   amount                    passed in            decimal, 2 places
        bill.py:5   Decimal("1.03")           written in the code  decimal, 2 places
        bill.py:5   amount * Decimal("1.03")  multiplied           decimal, 4 places
        bill.py:10  post(price())             charged              decimal, 4 places

    2 charges checked: 1 passed, 1 failed.

    """
  expect_audit(code, CommandResult { exit_code: 1, stdout }, half_up)
}

test "a float that a source's decorator returns is reported" with scenarios {
  code = """
    from decimal import Decimal
    from campus import db, cache, post
    def via_float(f):
        def wrapper():
            return Decimal(str(float(f())))
        return wrapper
    @via_float
    def price():
        return db.price()
    post(price())
    def cached(f):
        def wrapper():
            return cache.get("hours") or f()
        return wrapper
    @cached
    def hours():
        return db.hours()
    post(hours())
    """
  stdout = """
    FAIL bill.py:10: post(price())
      Route 2 of 2 passes through a binary fraction:
        bill.py:5   f()                       supplied   decimal, 2 places
        bill.py:5   float(f())                converted  float, 2 places
        bill.py:5   str(float(f()))           converted  text, 2 places, was a float
        bill.py:5   Decimal(str(float(f())))  converted  decimal, 2 places, was a float
        bill.py:10  price()                   returned   decimal, 2 places, was a float
        bill.py:10  post(price())             charged    decimal, 2 places, was a float

    2 charges checked: 1 passed, 1 failed.

    """
  expect_audit(code, CommandResult { exit_code: 1, stdout }, half_up)
}

test "a method's decorator is followed on an unknown object" with scenarios {
  code = """
    from office import price, legacy, post
    def with_card_fee(f):
        def wrapper(self, fee):
            return f(self, float(fee))
        return wrapper
    class Biller:
        @with_card_fee
        def bill(self, fee):
            post(fee)
        @with_card_fee
        def quote(self, fee):
            return fee
    def handle(biller):
        biller.bill(price())
    Biller().quote(price())
    """
  stdout = """
    FAIL bill.py:9: post(fee)
      Route 1 of 1 passes through a binary fraction:
        bill.py:14  price()     supplied   decimal, 2 places
        bill.py:3   fee         passed in  decimal, 2 places
        bill.py:4   float(fee)  converted  float, 2 places
        bill.py:8   fee         passed in  float, 2 places
        bill.py:9   post(fee)   charged    float, 2 places

    1 charge checked: 0 passed, 1 failed.

    """
  expect_audit(code, CommandResult { exit_code: 1, stdout })
}

test "a float from a source's decorator is reported on an unknown object" with scenarios {
  code = """
    from office import post
    def halved(f):
        def wrapper(self):
            return f(self) / 2
        return wrapper
    class Student:
        @halved
        def hours(self):
            return 12
    def bill(student):
        post(student.hours())
    """
  stdout = """
    FAIL bill.py:11: post(student.hours())
      Route 2 of 2 passes through a binary fraction and reaches the bill unrounded:
        bill.py:4   f(self)                supplied             int
        bill.py:4   2                      written in the code  int
        bill.py:4   f(self) / 2            divided              float, unknown places
        bill.py:11  student.hours()        returned             float, unknown places
        bill.py:11  post(student.hours())  charged              float, unknown places

    1 charge checked: 0 passed, 1 failed.

    """
  expect_audit(code, CommandResult { exit_code: 1, stdout })
}

test "a property's decorator is followed on an unknown object" with scenarios {
  code = """
    from office import price, rate, post
    def taxed(f):
        def wrapper(self):
            return f(self, price() * rate())
        return wrapper
    class Account:
        @property
        @taxed
        def receipt(self, fee):
            post(fee)
        @taxed
        def quote(self, fee):
            return fee
    Account().quote()
    def show(account):
        print(account.receipt)
    """
  stdout = """
    FAIL bill.py:10: post(fee)
      Route 1 of 1 reaches the bill unrounded:
        bill.py:4   price()           supplied    decimal, 2 places
        bill.py:4   rate()            supplied    decimal, 4 places
        bill.py:4   price() * rate()  multiplied  decimal, 6 places
        bill.py:9   fee               passed in   decimal, 6 places
        bill.py:10  post(fee)         charged     decimal, 6 places

    1 charge checked: 0 passed, 1 failed.

    """
  expect_audit(code, CommandResult { exit_code: 1, stdout })
}

test "a call fails if its decorator later passes on no amount" with scenarios {
  code = """
    from office import price
    waiting = []
    def queued(f):
        def wrapper(amount):
            waiting.append((f, amount))
        return wrapper
    @queued
    def post(fee):
        print(fee)
    post(price())
    for send, each in waiting:
        send(each)
        send(fee=each)
    """
  stdout = """
    FAIL bill.py:10: post(price())
      No amount was found in this call. Check the charge's argument and position in the policy.

    1 charge checked: 0 passed, 1 failed.

    """
  expect_audit(code, CommandResult { exit_code: 1, stdout })
}
