// Reports on routes through classes, containers and modules.
import server/scenarios { CommandResult }
import ./running { expect_audit, half_up, run_audit, with_files }

test "super() passes an amount through both bases that share a base" with scenarios {
  code = """
    from office import price, legacy, post
    class Biller:
        def bill(self, fee):
            post(fee)
    class Logged(Biller):
        def bill(self, fee):
            super().bill(fee)
    class Checked(Biller):
        def bill(self, fee):
            super().bill(fee)
    class Office(Logged, Checked):
        pass
    Biller().bill(price())
    Office().bill(legacy())
    """
  stdout = """
    FAIL bill.py:4: post(fee)
      Route 2 of 2 passes through a binary fraction and reaches the bill unrounded:
        bill.py:14  legacy()   supplied   float, unknown places
        bill.py:6   fee        passed in  float, unknown places
        bill.py:9   fee        passed in  float, unknown places
        bill.py:3   fee        passed in  float, unknown places
        bill.py:4   post(fee)  charged    float, unknown places

    1 charge checked: 0 passed, 1 failed.

    """
  expect_audit(code, CommandResult { exit_code: 1, stdout })
}

test "super() returns an amount through both bases that share a base" with scenarios {
  code = """
    from office import price, legacy, post
    class Fee:
        def amount(self):
            return price()
    class Lab(Fee):
        def amount(self):
            return super().amount() + 25
    class Late(Fee):
        def amount(self):
            return super().amount() + 10
    class LateLab(Late, Lab):
        pass
    post(LateLab().amount())
    """
  expect_audit(code, CommandResult { stdout: "1 charge checked: 1 passed, 0 failed.\n" })
}

test "a list times an outside value can't be traced" with scenarios {
  code = """
    import numpy
    from campus import hours, price, post, plan
    fees = [hours(), hours()]
    weights = numpy.array([0.5, 0.25])
    post(sum(fees * weights))
    for each in [price()] * plan.count:
        post(each)
    """
  stdout = """
    FAIL bill.py:5: post(sum(fees * weights))
      Route 2 of 2 can't be traced to a source:
        bill.py:5  sum(fees * weights)        starts from a whole number  int
        bill.py:4  numpy.array([0.5, 0.25])   not traced further          unknown
        bill.py:4  weights                    assigned                    unknown
        bill.py:5  fees * weights             not traced further          unknown
        bill.py:5  sum(fees * weights)        added                       unknown
        bill.py:5  post(sum(fees * weights))  charged                     unknown

    2 charges checked: 1 passed, 1 failed.

    """
  expect_audit(code, CommandResult { exit_code: 1, stdout }, half_up)
}

test "sound amounts pass through a package's mixins and a compounding loop" with scenarios {
  lines = """
    from decimal import Decimal, ROUND_HALF_UP
    def cents(x):
        return x.quantize(Decimal("0.01"), ROUND_HALF_UP)
    class Logged:
        def __init__(self):
            super().__init__()
    class Priced:
        def __init__(self, fee):
            super().__init__()
            self.fee = cents(fee)
    class Line(Priced, Logged):
        pass
    """
  term = """
    from office import price, rate, months, post
    from .lines import Line, cents
    post(Line(price() * rate()).fee)
    balance = price()
    for month in months():
        balance += balance * rate()
    post(cents(balance))
    """
  files: List<(Str, Str)> = [
    ("billing/__init__.py", ""),
    ("billing/lines.py", lines),
    ("billing/term.py", term),
    ("billing/.old/term.py", "post(0.5)"),
    ("billing/env/site-packages/vendor.py", "post(0.5)"),
  ]
  with_files(files, half_up, () => {
    expect run_audit("billing")
      == CommandResult { stdout: "2 charges checked: 2 passed, 0 failed.\n" }
  })
}
