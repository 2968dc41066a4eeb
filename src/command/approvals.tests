// Approvals: what they excuse, and what the report says of them.
import server/scenarios { CommandResult }
import ./running { Office, expect_audit, half_up, refusal, run_audit, with_files, write_policy }

fn approving(approvals: [Text]) -> Office { Office { ..half_up, places: 2, approvals } }

// The code that follows this starts at line 6.
const preamble = """
  from decimal import Decimal, ROUND_DOWN, ROUND_HALF_UP
  from campus import price, rate, days, legacy, post, months, is_staff
  CENT = Decimal("0.01")
  def cents(x):
      return x.quantize(CENT, ROUND_HALF_UP)

  """

test "a charge that's only sound with an approval is approved" with scenarios {
  office = approving([`{"function": "tuition", "reason": "Fee schedule 4.2"}`])
  code = """
    def tuition():
        return cents(price() * rate())
    post(tuition())
    post(-cents(tuition() * rate()))
    """
  stdout = """
    APPROVED bill.py:9: post(-cents(tuition() * rate()))
    Approval of tuition: Fee schedule 4.2
    2 charges checked: 1 passed, 1 approved, 0 failed.

    """
  expect_audit(preamble + code, CommandResult { stdout }, office)
}

test "an approval doesn't excuse the helper that rounds, or too many places" with scenarios {
  office = approving([`{"function": "tuition", "reason": "Fee schedule 4.2"}`])
  code = """
    def tuition():
        return cents(price() / 3)
    post(tuition() * rate())
    post(cents(cents(price() / 3) / 2))
    post(cents(tuition() / 2))
    """
  stdout = """
    FAIL bill.py:8: post(tuition() * rate())
      Route 1 of 1 reaches the bill unrounded:
        bill.py:7  price()                          supplied             decimal, 2 places
        bill.py:7  3                                written in the code  int
        bill.py:7  price() / 3                      divided              decimal, unknown places
        bill.py:4  x                                passed in            decimal, unknown places
        bill.py:5  x.quantize(CENT, ROUND_HALF_UP)  rounded              decimal, 2 places, rounded once (ROUND_HALF_UP)
        bill.py:7  cents(price() / 3)               returned             decimal, 2 places, rounded once (ROUND_HALF_UP)
        bill.py:7  cents(price() / 3)               approved             decimal, 2 places
        bill.py:8  tuition()                        returned             decimal, 2 places
        bill.py:8  rate()                           supplied             decimal, 4 places
        bill.py:8  tuition() * rate()               multiplied           decimal, 6 places
        bill.py:8  post(tuition() * rate())         charged              decimal, 6 places

    FAIL bill.py:9: post(cents(cents(price() / 3) / 2))
      Route 1 of 1 is rounded twice:
        bill.py:9  price()                              supplied             decimal, 2 places
        bill.py:9  3                                    written in the code  int
        bill.py:9  price() / 3                          divided              decimal, unknown places
        bill.py:4  x                                    passed in            decimal, unknown places
        bill.py:5  x.quantize(CENT, ROUND_HALF_UP)      rounded              decimal, 2 places, rounded once (ROUND_HALF_UP)
        bill.py:9  cents(price() / 3)                   returned             decimal, 2 places, rounded once (ROUND_HALF_UP)
        bill.py:9  2                                    written in the code  int
        bill.py:9  cents(price() / 3) / 2               divided              decimal, unknown places, rounded once (ROUND_HALF_UP)
        bill.py:4  x                                    passed in            decimal, unknown places, rounded once (ROUND_HALF_UP)
        bill.py:5  x.quantize(CENT, ROUND_HALF_UP)      rounded              decimal, 2 places, rounded twice (ROUND_HALF_UP)
        bill.py:9  cents(cents(price() / 3) / 2)        returned             decimal, 2 places, rounded twice (ROUND_HALF_UP)
        bill.py:9  post(cents(cents(price() / 3) / 2))  charged              decimal, 2 places, rounded twice (ROUND_HALF_UP)

    APPROVED bill.py:10: post(cents(tuition() / 2))
    Approval of tuition: Fee schedule 4.2
    3 charges checked: 0 passed, 1 approved, 2 failed.

    """
  expect_audit(preamble + code, CommandResult { exit_code: 1, stdout }, office)
}

test "an approval that covers nothing spoils a clean audit" with scenarios {
  office = approving([
    `{"function": "meals", "rounding": "down", "reason": "Meal plans"}`,
    `{"function": "parking", "reason": "Permits"}`,
  ])
  code = """
    def meals():
        return cents(price() / 3)
    post(meals())
    """
  stdout = """
    The approval of meals covers no rounding.
    The approval of parking covers no rounding.
    1 charge checked: 1 passed, 0 approved, 0 failed.

    """
  expect_audit(preamble + code, CommandResult { exit_code: 1, stdout }, office)
}

test "an empty list of approvals leaves the report as it was" with scenarios {
  stdout = "1 charge checked: 1 passed, 0 failed.\n"
  expect_audit(preamble + "post(price())", CommandResult { stdout }, approving([]))
}

test "approvals come before the charge functions that are never called" with scenarios {
  stdout = """
    Approval of cents: Any fee
    The policy says that post posts charges, but no call of it was found.
    0 charges checked: 0 passed, 0 approved, 0 failed.

    """
  office = approving([`{"function": "cents", "reason": "Any fee"}`])
  expect_audit(preamble + "cents(rate())", CommandResult { exit_code: 1, stdout }, office)
}

test "an approval needs a reason" with scenarios {
  expected = refusal(`policy.json: "approvals[0].reason": is needed`)
  expect_audit(preamble + "post(price())", expected, approving([`{"function": "cents"}`]))
}

test "an approval that could mean either of two functions is refused" with scenarios {
  bill = preamble + "def tuition():\n    return cents(price() / 3)\npost(cents(tuition() / 2))"
  office = approving([`{"function": "tuition", "reason": "Fee schedule 4.2"}`])
  with_files([("bill.py", bill), ("summer.py", "def tuition():\n    return 0\n")], office, () => {
    expect run_audit("bill.py summer.py") == refusal(
      "policy.json: the approval of tuition matches more than one function: "
        + "here.bill.tuition, here.summer.tuition"
    )

    write_policy(approving([`{"function": "bill.tuition", "reason": "Fee schedule 4.2"}`]))
    expect run_audit("bill.py summer.py").exit_code == 0
  })
}

test "variables are approved in their own modes and places" with scenarios {
  office = approving([
    `{"function": "bill.plan", "variable": "each", "rounding": "down", "reason": "Payment plans"}`,
    `{"function": "late", "variable": "weeks", "rounding": "floor", "places": 0,`
      + `"reason": "Whole weeks only"}`,
    `{"function": "refund", "variable": "share", "rounding": "half_even", "places": 3,`
      + `"reason": "Refund table"}`,
    `{"function": "refund", "variable": "earned", "reason": "Refund worksheet"}`,
    `{"function": "interest", "variable": "balance", "reason": "Monthly statements"}`,
  ])
  code = """
    def plan():
        each = (price() / 4).quantize(CENT, ROUND_DOWN)
        post(each)
        post(price() - each * 3)
    def late():
        weeks = days() // 7
        post(cents(price() * rate() * weeks))
    def refund():
        earned = cents(price() / 3)
        share = round(Decimal(days()) / 112, 3)
        post(cents(earned * share))
    def interest():
        balance = price()
        for month in months():
            balance += cents(balance * rate())
        post(balance)
    """
  stdout = """
    APPROVED bill.py:8: post(each)
    APPROVED bill.py:9: post(price() - each * 3)
    APPROVED bill.py:12: post(cents(price() * rate() * weeks))
    APPROVED bill.py:16: post(cents(earned * share))
    APPROVED bill.py:21: post(balance)
    Approval of each in bill.plan: Payment plans
    Approval of weeks in late: Whole weeks only
    Approval of share in refund: Refund table
    Approval of earned in refund: Refund worksheet
    Approval of balance in interest: Monthly statements
    5 charges checked: 0 passed, 5 approved, 0 failed.

    """
  expect_audit(preamble + code, CommandResult { stdout }, office)
}

test "an approval doesn't excuse a float" with scenarios {
  office = approving([`{"function": "lab", "variable": "fee", "reason": "Lab fees"}`])
  code = """
    def lab():
        fee = cents(Decimal(legacy()))
        post(cents(fee / 2))
    """
  stdout = """
    FAIL bill.py:8: post(cents(fee / 2))
      Route 1 of 1 passes through a binary fraction:
        bill.py:7  legacy()                         supplied             float, unknown places
        bill.py:7  Decimal(legacy())                converted            decimal, unknown places, was a float
        bill.py:4  x                                passed in            decimal, unknown places, was a float
        bill.py:5  x.quantize(CENT, ROUND_HALF_UP)  rounded              decimal, 2 places, was a float, rounded once (ROUND_HALF_UP)
        bill.py:7  cents(Decimal(legacy()))         returned             decimal, 2 places, was a float, rounded once (ROUND_HALF_UP)
        bill.py:7  fee                              assigned             decimal, 2 places, was a float, rounded once (ROUND_HALF_UP)
        bill.py:7  fee                              approved             decimal, 2 places, was a float
        bill.py:8  2                                written in the code  int
        bill.py:8  fee / 2                          divided              decimal, unknown places, was a float
        bill.py:4  x                                passed in            decimal, unknown places, was a float
        bill.py:5  x.quantize(CENT, ROUND_HALF_UP)  rounded              decimal, 2 places, was a float, rounded once (ROUND_HALF_UP)
        bill.py:8  cents(fee / 2)                   returned             decimal, 2 places, was a float, rounded once (ROUND_HALF_UP)
        bill.py:8  post(cents(fee / 2))             charged              decimal, 2 places, was a float, rounded once (ROUND_HALF_UP)

    Approval of fee in lab: Lab fees
    1 charge checked: 0 passed, 0 approved, 1 failed.

    """
  expect_audit(preamble + code, CommandResult { exit_code: 1, stdout }, office)
}

test "an approval doesn't cover two roundings, or more than its places" with scenarios {
  office = approving([
    `{"function": "tuition", "reason": "Fee schedule 4.2"}`,
    `{"function": "housing", "variable": "night", "rounding": "half_even",`
      + `"reason": "Nightly rate"}`,
  ])
  code = """
    def tuition():
        if is_staff():
            return cents(price() / 2)
        return cents(round(price() * rate(), 3))
    post(tuition())
    def housing():
        night = round(price() / 112, 4)
        post(cents(night * days()))
    """
  stdout = """
    FAIL bill.py:10: post(tuition())
      Route 2 of 2 is rounded twice and isn't rounded in the policy's mode:
        bill.py:9   price()                            supplied    decimal, 2 places
        bill.py:9   rate()                             supplied    decimal, 4 places
        bill.py:9   price() * rate()                   multiplied  decimal, 6 places
        bill.py:9   round(price() * rate(), 3)         rounded     decimal, 3 places, rounded once (ROUND_HALF_EVEN)
        bill.py:4   x                                  passed in   decimal, 3 places, rounded once (ROUND_HALF_EVEN)
        bill.py:5   x.quantize(CENT, ROUND_HALF_UP)    rounded     decimal, 2 places, rounded twice (mixed or unknown modes)
        bill.py:9   cents(round(price() * rate(), 3))  returned    decimal, 2 places, rounded twice (mixed or unknown modes)
        bill.py:10  tuition()                          returned    decimal, 2 places, rounded twice (mixed or unknown modes)
        bill.py:10  post(tuition())                    charged     decimal, 2 places, rounded twice (mixed or unknown modes)

    FAIL bill.py:13: post(cents(night * days()))
      Route 1 of 1 is rounded twice and isn't rounded in the policy's mode:
        bill.py:12  price()                          supplied             decimal, 2 places
        bill.py:12  112                              written in the code  int
        bill.py:12  price() / 112                    divided              decimal, unknown places
        bill.py:12  round(price() / 112, 4)          rounded              decimal, 4 places, rounded once (ROUND_HALF_EVEN)
        bill.py:12  night                            assigned             decimal, 4 places, rounded once (ROUND_HALF_EVEN)
        bill.py:13  days()                           supplied             int
        bill.py:13  night * days()                   multiplied           decimal, 4 places, rounded once (ROUND_HALF_EVEN)
        bill.py:4   x                                passed in            decimal, 4 places, rounded once (ROUND_HALF_EVEN)
        bill.py:5   x.quantize(CENT, ROUND_HALF_UP)  rounded              decimal, 2 places, rounded twice (mixed or unknown modes)
        bill.py:13  cents(night * days())            returned             decimal, 2 places, rounded twice (mixed or unknown modes)
        bill.py:13  post(cents(night * days()))      charged              decimal, 2 places, rounded twice (mixed or unknown modes)

    Approval of tuition: Fee schedule 4.2
    The approval of night in housing covers no rounding.
    2 charges checked: 0 passed, 0 approved, 2 failed.

    """
  expect_audit(preamble + code, CommandResult { exit_code: 1, stdout }, office)
}

test "a route through := is shown as approved at the variable" with scenarios {
  office =
    approving([`{"function": "late", "variable": "weeks", "rounding": "floor", "reason": "Weeks"}`])
  code = """
    def late():
        if weeks := days() // 7:
            post(weeks * rate())
    """
  stdout = """
    FAIL bill.py:8: post(weeks * rate())
      Route 1 of 1 reaches the bill unrounded:
        bill.py:7  days()                supplied             int
        bill.py:7  7                     written in the code  int
        bill.py:7  days() // 7           divided              int, rounded once (ROUND_FLOOR)
        bill.py:7  weeks                 approved             int
        bill.py:8  rate()                supplied             decimal, 4 places
        bill.py:8  weeks * rate()        multiplied           decimal, 4 places
        bill.py:8  post(weeks * rate())  charged              decimal, 4 places

    Approval of weeks in late: Weeks
    1 charge checked: 0 passed, 0 approved, 1 failed.

    """
  expect_audit(preamble + code, CommandResult { exit_code: 1, stdout }, office)
}
