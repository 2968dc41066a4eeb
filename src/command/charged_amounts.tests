// Reports on which argument of a call is its amount, and on calls that have none.
import server/scenarios { CommandResult }
import ./running { Office, expect_audit }

const ledger_by_position = Office { charges: [`{"function": "Ledger.post_charge", "position": 2}`] }
const ledger_by_name = Office { charges: [`{"function": "Ledger.post_charge"}`] }

test "a charge method's position doesn't count a self that's passed by hand" with scenarios {
  code = """
    from office import price, legacy, post
    class Ledger:
        def post_charge(self, student, amt):
            print(amt)
    class CardLedger(Ledger):
        def post_charge(self, student, amt):
            Ledger.post_charge(self, student, float(amt))
    CardLedger().post_charge(1001, price())
    """
  stdout = """
    FAIL bill.py:7: Ledger.post_charge(self, student, float(amt))
      Route 1 of 1 passes through a binary fraction:
        bill.py:8  price()                                        supplied   decimal, 2 places
        bill.py:6  amt                                            passed in  decimal, 2 places
        bill.py:7  float(amt)                                     converted  float, 2 places
        bill.py:7  Ledger.post_charge(self, student, float(amt))  charged    float, 2 places

    2 charges checked: 1 passed, 1 failed.

    """
  expect_audit(code, CommandResult { exit_code: 1, stdout }, ledger_by_position)
}

test "nor does it count a method's own self that's passed to an outside base" with scenarios {
  code = """
    from office import price, legacy, post
    import erp
    class CardLedger(erp.Ledger):
        def bill(self, fee):
            erp.Ledger.post_charge(self, 1001, float(fee))
            erp.Ledger.post_charge(self, "ann", fee)
    CardLedger().bill(price())
    """
  stdout = """
    FAIL bill.py:5: erp.Ledger.post_charge(self, 1001, float(fee))
      Route 1 of 1 passes through a binary fraction:
        bill.py:7  price()                                         supplied   decimal, 2 places
        bill.py:4  fee                                             passed in  decimal, 2 places
        bill.py:5  float(fee)                                      converted  float, 2 places
        bill.py:5  erp.Ledger.post_charge(self, 1001, float(fee))  charged    float, 2 places

    2 charges checked: 1 passed, 1 failed.

    """
  expect_audit(code, CommandResult { exit_code: 1, stdout }, ledger_by_position)
}

test "a call fails if its amount isn't found on one of its routes" with scenarios {
  code = """
    from office import price, legacy, post
    class Ledger:
        def post_charge(self, student, amount):
            print(amount)
    class OldLedger(Ledger):
        def post_charge(self, student, amt):
            print(amt)
    def charge(ledger, fee):
        ledger.post_charge("ann", fee)
    charge(Ledger(), price())
    charge(OldLedger(), legacy())
    """
  stdout = """
    FAIL bill.py:9: ledger.post_charge("ann", fee)
      No amount was found in this call. Check the charge's argument and position in the policy.

    1 charge checked: 0 passed, 1 failed.

    """
  expect_audit(code, CommandResult { exit_code: 1, stdout }, ledger_by_name)
}

test "an amount that isn't found comes before the broken routes, and isn't one" with scenarios {
  code = """
    from office import price, legacy, post
    class Ledger:
        def post_charge(self, student, amount):
            print(amount)
    class OldLedger(Ledger):
        def post_charge(self, student, amt):
            print(amt)
    def charge(ledger, fee):
        ledger.post_charge("ann", fee)
    charge(Ledger(), price() / 3)
    charge(OldLedger(), legacy())
    """
  stdout = """
    FAIL bill.py:9: ledger.post_charge("ann", fee)
      No amount was found in this call. Check the charge's argument and position in the policy.
      Route 1 of 1 reaches the bill unrounded:
        bill.py:10  price()                         supplied             decimal, 2 places
        bill.py:10  3                               written in the code  int
        bill.py:10  price() / 3                     divided              decimal, unknown places
        bill.py:8   fee                             passed in            decimal, unknown places
        bill.py:9   ledger.post_charge("ann", fee)  charged              decimal, unknown places

    1 charge checked: 0 passed, 1 failed.

    """
  expect_audit(code, CommandResult { exit_code: 1, stdout }, ledger_by_name)
}

test "a call fails if it lacks one of two amounts that the policy names" with scenarios {
  office = Office { charges: [`{"function": "bill"}`, `{"function": "bill", "argument": "taxes"}`] }
  code = """
    from office import price
    def bill(amount, tax):
        print(amount, tax)
    bill(price(), price())
    """
  stdout = """
    FAIL bill.py:4: bill(price(), price())
      No amount was found in this call. Check the charge's argument and position in the policy.

    1 charge checked: 0 passed, 1 failed.

    """
  expect_audit(code, CommandResult { exit_code: 1, stdout }, office)
}

test "a call needs only its own function's amount, and None alone isn't one" with scenarios {
  office = Office {
    charges: [
      `{"function": "erp.post", "position": 2}`,
      `{"function": "bank.post", "position": 1}`,
    ],
  }

  code = """
    import bank, erp
    from office import price
    bank.post(price())
    erp.post(1001, price())
    erp.post(price())
    bank.post(None)
    bank.post(price() if erp.is_due else None)
    """
  stdout = """
    FAIL bill.py:5: erp.post(price())
      No amount was found in this call. Check the charge's argument and position in the policy.

    FAIL bill.py:6: bank.post(None)
      No amount was found in this call. Check the charge's argument and position in the policy.

    5 charges checked: 3 passed, 2 failed.

    """
  expect_audit(code, CommandResult { exit_code: 1, stdout }, office)
}

test "an audited method finds the amount of a call on an unknown or unset ledger" with scenarios {
  code = """
    from office import price
    class Ledger:
        def post_charge(self, student, amount):
            print(amount)
    books = None
    def bill(ledger):
        ledger.post_charge("ann", price())
    def refund():
        books.post_charge("ann", price() / 2)
    """
  stdout = """
    FAIL bill.py:9: books.post_charge("ann", price() / 2)
      Route 1 of 1 reaches the bill unrounded:
        bill.py:9  price()                                supplied             decimal, 2 places
        bill.py:9  2                                      written in the code  int
        bill.py:9  price() / 2                            divided              decimal, unknown places
        bill.py:9  books.post_charge("ann", price() / 2)  charged              decimal, unknown places

    2 charges checked: 1 passed, 1 failed.

    """
  expect_audit(code, CommandResult { exit_code: 1, stdout }, ledger_by_name)
}
