import server/scenarios { CommandResult, run_command, write_file }

const sources = `{"function": "price", "kind": "decimal", "places": 2},`
  + `{"function": "rate", "kind": "decimal", "places": 4},`
  + `{"function": "hours", "kind": "int"}, {"function": "days", "kind": "int"},`
  + `{"function": "legacy", "kind": "float"}`

const post = `{"function": "post", "position": 1}`

// What a test chooses of the policy. Each charge and approval is in JSON, as staff would write it.
data Office {
  places: Int? = none,
  rounding: Text? = none,
  charges: List<Text> = [post],
  approvals: List<Text>? = none,
}

const half_up = Office { rounding: "half_up" }

fn write_policy(office: Office) {
  var fields: List<Text> = [
    "\"sources\": [{sources}]",
    "\"charges\": [{office.charges.join(", ")}]",
  ]
  if office.places is some(places) { fields.push("\"places\": {places}") }
  if office.rounding is some(mode) { fields.push("\"rounding\": \"{mode}\"") }
  if office.approvals is some(approvals) { fields.push("\"approvals\": [{approvals.join(", ")}]") }
  write_file("policy.json", "\{{fields.join(", ")}}")
}

// Runs `scene` on a machine that has the command, the office's policy.json and these files.
fn with_files(files: [(Str, Str)], office: Office = Office {}, scene: fn()) {
  scenarios.run(main, autostart: false, () => {
    write_policy(office)
    for (name, contents) in files { write_file(name, contents) }
    scene()
  })
}

fn run_audit(arguments: Str) -> CommandResult { run_command("--policy policy.json {arguments}") }

// Audits the code as bill.py.
fn expect_audit(code: Str, expected: CommandResult, office: Office = Office {}) {
  with_files([("bill.py", code)], office, () => { expect run_audit("bill.py") == expected })
}

fn refusal(message: Str) -> CommandResult {
  CommandResult { exit_code: 2, stderr: "rounding-audit: {message}\n" }
}

test "clean code exits with 0" with scenarios {
  expect_audit("post(price())", CommandResult { stdout: "1 charge checked: 1 passed, 0 failed.\n" })
}

test "a broken charge is listed with each step of its broken routes" with scenarios {
  code = "post(5)\nhalf = price() / 2\npost(price() if whole else half)"
  stdout = """
    FAIL bill.py:3: post(price() if whole else half)
      Route 2 of 2 reaches the bill unrounded:
        bill.py:2  price()                           supplied             decimal, 2 places
        bill.py:2  2                                 written in the code  int
        bill.py:2  price() / 2                       divided              decimal, unknown places
        bill.py:2  half                              assigned             decimal, unknown places
        bill.py:3  post(price() if whole else half)  charged              decimal, unknown places

    2 charges checked: 1 passed, 1 failed.

    """
  expect_audit(code, CommandResult { exit_code: 1, stdout })
}

test "a policy that doesn't fit the code isn't a clean audit" with scenarios {
  with_files([("misspelled.py", "psot(1)"), ("no_amount.py", "post(fee=1)")], () => {
    misspelled = run_audit("misspelled.py")
    expect misspelled.exit_code == 1 and misspelled.stdout.contains("no call of it was found")
    no_amount = run_audit("no_amount.py")
    expect no_amount.exit_code == 1 and no_amount.stdout.contains("No amount was found")
  })
}

test "one charge function that's never called spoils an otherwise clean audit" with scenarios {
  stdout = """
    The policy says that refund posts charges, but no call of it was found.
    1 charge checked: 1 passed, 0 failed.

    """
  office = Office { charges: [post, `{"function": "refund"}`] }
  expect_audit("post(1)", CommandResult { exit_code: 1, stdout }, office)
}

test "a folder's own Python files are each read once" with scenarios {
  names = ["a.py", "deep/b.py", "notes.txt", ".git/c.py", "env/site-packages/d.py"]
  with_files([], () => {
    for name in names { write_file("code/{name}", "post(1)") }
    expect run_audit("code code/a.py").stdout.starts_with("2 charges checked")
  })
}

test "input that can't be read gets no verdict" with scenarios {
  with_files([("a.py", "post(1)\nx = = 1"), ("empty.py", ""), ("papers/notes.txt", "")], () => {
    expect run_audit("a.py") == refusal("a.py:2: invalid syntax")
    expect run_audit("b.py") == refusal(`"b.py": no such file or folder`)
    expect run_command("--policy policy.json").exit_code == 2
    expect run_audit("papers") == refusal("there are no Python files to audit")

    write_file("policy.json", `{"sources": [], "charges": []}`)
    expect run_audit("empty.py") == refusal("policy.json: must name a function that posts charges")
  })
}

test "a charge is judged by what its decorator passes on" with scenarios {
  code = """
    from decimal import Decimal
    from campus import db, price, hours
    def card_fee(f):
        def wrapper(amount):
            return f(amount * Decimal("1.03"))
        return wrapper
    @card_fee
    def post(amount):
        db.insert(amount)
    post(price())
    post(hours())
    """
  stdout = """
    FAIL bill.py:10: post(price())
      Route 1 of 1 reaches the bill unrounded:
        bill.py:10  price()                   supplied             decimal, 2 places
        bill.py:4   amount                    passed in            decimal, 2 places
        bill.py:5   Decimal("1.03")           written in the code  decimal, 2 places
        bill.py:5   amount * Decimal("1.03")  multiplied           decimal, 4 places
        bill.py:10  post(price())             charged              decimal, 4 places

    2 charges checked: 1 passed, 1 failed.

    """
  expect_audit(code, CommandResult { exit_code: 1, stdout }, half_up)
}

test "a float that a source's decorator returns is reported" with scenarios {
  code = """
    from decimal import Decimal
    from campus import db, cache, post
    def via_float(f):
        def wrapper():
            return Decimal(str(float(f())))
        return wrapper
    @via_float
    def price():
        return db.price()
    post(price())
    def cached(f):
        def wrapper():
            return cache.get("hours") or f()
        return wrapper
    @cached
    def hours():
        return db.hours()
    post(hours())
    """
  stdout = """
    FAIL bill.py:10: post(price())
      Route 2 of 2 passes through a binary fraction:
        bill.py:5   f()                       supplied   decimal, 2 places
        bill.py:5   float(f())                converted  float, 2 places
        bill.py:5   str(float(f()))           converted  text, 2 places, was a float
        bill.py:5   Decimal(str(float(f())))  converted  decimal, 2 places, was a float
        bill.py:10  price()                   returned   decimal, 2 places, was a float
        bill.py:10  post(price())             charged    decimal, 2 places, was a float

    2 charges checked: 1 passed, 1 failed.

    """
  expect_audit(code, CommandResult { exit_code: 1, stdout }, half_up)
}

test "an outside context manager may skip a rounding" with scenarios {
  code = """
    from decimal import Decimal, ROUND_HALF_UP
    from campus import price, rate, post, notify, ignore_errors
    def cents(x): return x.quantize(Decimal("0.01"), ROUND_HALF_UP)
    fee = price() * rate()
    with ignore_errors():
        notify()
        fee = cents(fee)
    post(fee)
    """
  stdout = """
    FAIL bill.py:8: post(fee)
      Route 2 of 2 reaches the bill unrounded:
        bill.py:4  price()           supplied    decimal, 2 places
        bill.py:4  rate()            supplied    decimal, 4 places
        bill.py:4  price() * rate()  multiplied  decimal, 6 places
        bill.py:4  fee               assigned    decimal, 6 places
        bill.py:8  post(fee)         charged     decimal, 6 places

    1 charge checked: 0 passed, 1 failed.

    """
  expect_audit(code, CommandResult { exit_code: 1, stdout }, half_up)
}

test "a rounding in a block counts where no exception can skip it" with scenarios {
  code = """
    from decimal import Decimal, ROUND_HALF_UP, localcontext
    from campus import price, rate, post, transaction
    def cents(x): return x.quantize(Decimal("0.01"), ROUND_HALF_UP)
    a = price() * rate()
    with localcontext():
        a = cents(a)
    post(a)
    b = price() * rate()
    with open("log.txt"):
        b = cents(b)
    post(b)
    c = price() * rate()
    with transaction():
        c = cents(c)
        post(c)
    with transaction():
        d = cents(price() * rate())
    post(d)
    """
  expect_audit(code, CommandResult { stdout: "4 charges checked: 4 passed, 0 failed.\n" }, half_up)
}

test "a list times an outside value can't be traced" with scenarios {
  code = """
    import numpy
    from campus import hours, price, post, plan
    fees = [hours(), hours()]
    weights = numpy.array([0.5, 0.25])
    post(sum(fees * weights))
    for each in [price()] * plan.count:
        post(each)
    """
  stdout = """
    FAIL bill.py:5: post(sum(fees * weights))
      Route 2 of 2 can't be traced to a source:
        bill.py:5  sum(fees * weights)        starts from a whole number  int
        bill.py:4  numpy.array([0.5, 0.25])   not traced further          unknown
        bill.py:4  weights                    assigned                    unknown
        bill.py:5  fees * weights             not traced further          unknown
        bill.py:5  sum(fees * weights)        added                       unknown
        bill.py:5  post(sum(fees * weights))  charged                     unknown

    2 charges checked: 1 passed, 1 failed.

    """
  expect_audit(code, CommandResult { exit_code: 1, stdout }, half_up)
}

test "a normalized step has unknown places" with scenarios {
  code = """
    from decimal import Decimal, ROUND_HALF_UP
    from campus import price, rate, post
    def cents(x): return x.quantize(Decimal("0.01"), ROUND_HALF_UP)
    step = Decimal("1.00").normalize()
    fee = cents(price() * rate())
    post(fee.quantize(step, ROUND_HALF_UP))
    post(fee.normalize())
    """
  stdout = """
    FAIL bill.py:6: post(fee.quantize(step, ROUND_HALF_UP))
      Route 1 of 1 is rounded twice and reaches the bill unrounded:
        bill.py:5  price()                                     supplied    decimal, 2 places
        bill.py:5  rate()                                      supplied    decimal, 4 places
        bill.py:5  price() * rate()                            multiplied  decimal, 6 places
        bill.py:3  x                                           passed in   decimal, 6 places
        bill.py:3  x.quantize(Decimal("0.01"), ROUND_HALF_UP)  rounded     decimal, 2 places, rounded once (ROUND_HALF_UP)
        bill.py:5  cents(price() * rate())                     returned    decimal, 2 places, rounded once (ROUND_HALF_UP)
        bill.py:5  fee                                         assigned    decimal, 2 places, rounded once (ROUND_HALF_UP)
        bill.py:6  fee.quantize(step, ROUND_HALF_UP)           rounded     decimal, unknown places, rounded twice (ROUND_HALF_UP)
        bill.py:6  post(fee.quantize(step, ROUND_HALF_UP))     charged     decimal, unknown places, rounded twice (ROUND_HALF_UP)

    2 charges checked: 1 passed, 1 failed.

    """
  expect_audit(code, CommandResult { exit_code: 1, stdout }, half_up)
}

test "whole cents aren't rounded again" with scenarios {
  code = """
    from decimal import Decimal, ROUND_HALF_UP
    from campus import price, rate, post
    def cents(x): return x.quantize(Decimal("0.01"), ROUND_HALF_UP)
    PER_DOLLAR = Decimal("100")
    fee = cents(price() * rate())
    post(int(fee * 100))
    post(int(PER_DOLLAR * fee))
    post(round(price() * 100 + fee * 100))
    post(cents(fee.quantize(Decimal("0.0001"))))
    """
  expect_audit(code, CommandResult { stdout: "4 charges checked: 4 passed, 0 failed.\n" }, half_up)
}

test "a rounding counts if it drops more than known zeros" with scenarios {
  code = """
    from campus import price, post
    post(int(price() * 100))
    post(int(price() * 100 + price()))
    """
  stdout = """
    FAIL bill.py:3: post(int(price() * 100 + price()))
      Route 1 of 1 isn't rounded in the policy's mode:
        bill.py:3  price()                             supplied             decimal, 2 places
        bill.py:3  100                                 written in the code  int
        bill.py:3  price() * 100                       multiplied           decimal, 2 places
        bill.py:3  price()                             supplied             decimal, 2 places
        bill.py:3  price() * 100 + price()             added                decimal, 2 places
        bill.py:3  int(price() * 100 + price())        converted            int, rounded once (ROUND_DOWN)
        bill.py:3  post(int(price() * 100 + price()))  charged              int, rounded once (ROUND_DOWN)

    2 charges checked: 1 passed, 1 failed.

    """
  expect_audit(code, CommandResult { exit_code: 1, stdout }, half_up)
}

fn approving(approvals: [Text]) -> Office { Office { ..half_up, places: 2, approvals } }

// The code that follows this starts at line 6.
const preamble = """
  from decimal import Decimal, ROUND_DOWN, ROUND_HALF_UP
  from campus import price, rate, days, legacy, post, months, is_staff
  CENT = Decimal("0.01")
  def cents(x):
      return x.quantize(CENT, ROUND_HALF_UP)

  """

test "a charge that's only sound with an approval is approved" with scenarios {
  office = approving([`{"function": "tuition", "reason": "Fee schedule 4.2"}`])
  code = """
    def tuition():
        return cents(price() * rate())
    post(tuition())
    post(-cents(tuition() * rate()))
    """
  stdout = """
    APPROVED bill.py:9: post(-cents(tuition() * rate()))
    Approval of tuition: Fee schedule 4.2
    2 charges checked: 1 passed, 1 approved, 0 failed.

    """
  expect_audit(preamble + code, CommandResult { stdout }, office)
}

test "an approval doesn't excuse the helper that rounds, or too many places" with scenarios {
  office = approving([`{"function": "tuition", "reason": "Fee schedule 4.2"}`])
  code = """
    def tuition():
        return cents(price() / 3)
    post(tuition() * rate())
    post(cents(cents(price() / 3) / 2))
    post(cents(tuition() / 2))
    """
  stdout = """
    FAIL bill.py:8: post(tuition() * rate())
      Route 1 of 1 reaches the bill unrounded:
        bill.py:7  price()                          supplied             decimal, 2 places
        bill.py:7  3                                written in the code  int
        bill.py:7  price() / 3                      divided              decimal, unknown places
        bill.py:4  x                                passed in            decimal, unknown places
        bill.py:5  x.quantize(CENT, ROUND_HALF_UP)  rounded              decimal, 2 places, rounded once (ROUND_HALF_UP)
        bill.py:7  cents(price() / 3)               returned             decimal, 2 places, rounded once (ROUND_HALF_UP)
        bill.py:7  cents(price() / 3)               approved             decimal, 2 places
        bill.py:8  tuition()                        returned             decimal, 2 places
        bill.py:8  rate()                           supplied             decimal, 4 places
        bill.py:8  tuition() * rate()               multiplied           decimal, 6 places
        bill.py:8  post(tuition() * rate())         charged              decimal, 6 places

    FAIL bill.py:9: post(cents(cents(price() / 3) / 2))
      Route 1 of 1 is rounded twice:
        bill.py:9  price()                              supplied             decimal, 2 places
        bill.py:9  3                                    written in the code  int
        bill.py:9  price() / 3                          divided              decimal, unknown places
        bill.py:4  x                                    passed in            decimal, unknown places
        bill.py:5  x.quantize(CENT, ROUND_HALF_UP)      rounded              decimal, 2 places, rounded once (ROUND_HALF_UP)
        bill.py:9  cents(price() / 3)                   returned             decimal, 2 places, rounded once (ROUND_HALF_UP)
        bill.py:9  2                                    written in the code  int
        bill.py:9  cents(price() / 3) / 2               divided              decimal, unknown places, rounded once (ROUND_HALF_UP)
        bill.py:4  x                                    passed in            decimal, unknown places, rounded once (ROUND_HALF_UP)
        bill.py:5  x.quantize(CENT, ROUND_HALF_UP)      rounded              decimal, 2 places, rounded twice (ROUND_HALF_UP)
        bill.py:9  cents(cents(price() / 3) / 2)        returned             decimal, 2 places, rounded twice (ROUND_HALF_UP)
        bill.py:9  post(cents(cents(price() / 3) / 2))  charged              decimal, 2 places, rounded twice (ROUND_HALF_UP)

    APPROVED bill.py:10: post(cents(tuition() / 2))
    Approval of tuition: Fee schedule 4.2
    3 charges checked: 0 passed, 1 approved, 2 failed.

    """
  expect_audit(preamble + code, CommandResult { exit_code: 1, stdout }, office)
}

test "an approval that covers nothing spoils a clean audit" with scenarios {
  office = approving([
    `{"function": "meals", "rounding": "down", "reason": "Meal plans"}`,
    `{"function": "parking", "reason": "Permits"}`,
  ])
  code = """
    def meals():
        return cents(price() / 3)
    post(meals())
    """
  stdout = """
    The approval of meals covers no rounding.
    The approval of parking covers no rounding.
    1 charge checked: 1 passed, 0 approved, 0 failed.

    """
  expect_audit(preamble + code, CommandResult { exit_code: 1, stdout }, office)
}

test "an empty list of approvals leaves the report as it was" with scenarios {
  stdout = "1 charge checked: 1 passed, 0 failed.\n"
  expect_audit(preamble + "post(price())", CommandResult { stdout }, approving([]))
}

test "approvals come before the charge functions that are never called" with scenarios {
  stdout = """
    Approval of cents: Any fee
    The policy says that post posts charges, but no call of it was found.
    0 charges checked: 0 passed, 0 approved, 0 failed.

    """
  office = approving([`{"function": "cents", "reason": "Any fee"}`])
  expect_audit(preamble + "cents(rate())", CommandResult { exit_code: 1, stdout }, office)
}

test "an approval needs a reason" with scenarios {
  expected = refusal(`policy.json: "approvals[0].reason": is needed`)
  expect_audit(preamble + "post(price())", expected, approving([`{"function": "cents"}`]))
}

test "an approval that could mean either of two functions is refused" with scenarios {
  bill = preamble + "def tuition():\n    return cents(price() / 3)\npost(cents(tuition() / 2))"
  office = approving([`{"function": "tuition", "reason": "Fee schedule 4.2"}`])
  with_files([("bill.py", bill), ("summer.py", "def tuition():\n    return 0\n")], office, () => {
    expect run_audit("bill.py summer.py") == refusal(
      "policy.json: the approval of tuition matches more than one function: "
        + "here.bill.tuition, here.summer.tuition"
    )

    write_policy(approving([`{"function": "bill.tuition", "reason": "Fee schedule 4.2"}`]))
    expect run_audit("bill.py summer.py").exit_code == 0
  })
}

test "variables are approved in their own modes and places" with scenarios {
  office = approving([
    `{"function": "bill.plan", "variable": "each", "rounding": "down", "reason": "Payment plans"}`,
    `{"function": "late", "variable": "weeks", "rounding": "floor", "places": 0,`
      + `"reason": "Whole weeks only"}`,
    `{"function": "refund", "variable": "share", "rounding": "half_even", "places": 3,`
      + `"reason": "Refund table"}`,
    `{"function": "refund", "variable": "earned", "reason": "Refund worksheet"}`,
    `{"function": "interest", "variable": "balance", "reason": "Monthly statements"}`,
  ])
  code = """
    def plan():
        each = (price() / 4).quantize(CENT, ROUND_DOWN)
        post(each)
        post(price() - each * 3)
    def late():
        weeks = days() // 7
        post(cents(price() * rate() * weeks))
    def refund():
        earned = cents(price() / 3)
        share = round(Decimal(days()) / 112, 3)
        post(cents(earned * share))
    def interest():
        balance = price()
        for month in months():
            balance += cents(balance * rate())
        post(balance)
    """
  stdout = """
    APPROVED bill.py:8: post(each)
    APPROVED bill.py:9: post(price() - each * 3)
    APPROVED bill.py:12: post(cents(price() * rate() * weeks))
    APPROVED bill.py:16: post(cents(earned * share))
    APPROVED bill.py:21: post(balance)
    Approval of each in bill.plan: Payment plans
    Approval of weeks in late: Whole weeks only
    Approval of share in refund: Refund table
    Approval of earned in refund: Refund worksheet
    Approval of balance in interest: Monthly statements
    5 charges checked: 0 passed, 5 approved, 0 failed.

    """
  expect_audit(preamble + code, CommandResult { stdout }, office)
}

test "an approval doesn't excuse a float" with scenarios {
  office = approving([`{"function": "lab", "variable": "fee", "reason": "Lab fees"}`])
  code = """
    def lab():
        fee = cents(Decimal(legacy()))
        post(cents(fee / 2))
    """
  stdout = """
    FAIL bill.py:8: post(cents(fee / 2))
      Route 1 of 1 passes through a binary fraction:
        bill.py:7  legacy()                         supplied             float, unknown places
        bill.py:7  Decimal(legacy())                converted            decimal, unknown places, was a float
        bill.py:4  x                                passed in            decimal, unknown places, was a float
        bill.py:5  x.quantize(CENT, ROUND_HALF_UP)  rounded              decimal, 2 places, was a float, rounded once (ROUND_HALF_UP)
        bill.py:7  cents(Decimal(legacy()))         returned             decimal, 2 places, was a float, rounded once (ROUND_HALF_UP)
        bill.py:7  fee                              assigned             decimal, 2 places, was a float, rounded once (ROUND_HALF_UP)
        bill.py:7  fee                              approved             decimal, 2 places, was a float
        bill.py:8  2                                written in the code  int
        bill.py:8  fee / 2                          divided              decimal, unknown places, was a float
        bill.py:4  x                                passed in            decimal, unknown places, was a float
        bill.py:5  x.quantize(CENT, ROUND_HALF_UP)  rounded              decimal, 2 places, was a float, rounded once (ROUND_HALF_UP)
        bill.py:8  cents(fee / 2)                   returned             decimal, 2 places, was a float, rounded once (ROUND_HALF_UP)
        bill.py:8  post(cents(fee / 2))             charged              decimal, 2 places, was a float, rounded once (ROUND_HALF_UP)

    Approval of fee in lab: Lab fees
    1 charge checked: 0 passed, 0 approved, 1 failed.

    """
  expect_audit(preamble + code, CommandResult { exit_code: 1, stdout }, office)
}

test "an approval doesn't cover two roundings, or more than its places" with scenarios {
  office = approving([
    `{"function": "tuition", "reason": "Fee schedule 4.2"}`,
    `{"function": "housing", "variable": "night", "rounding": "half_even",`
      + `"reason": "Nightly rate"}`,
  ])
  code = """
    def tuition():
        if is_staff():
            return cents(price() / 2)
        return cents(round(price() * rate(), 3))
    post(tuition())
    def housing():
        night = round(price() / 112, 4)
        post(cents(night * days()))
    """
  stdout = """
    FAIL bill.py:10: post(tuition())
      Route 2 of 2 is rounded twice and isn't rounded in the policy's mode:
        bill.py:9   price()                            supplied    decimal, 2 places
        bill.py:9   rate()                             supplied    decimal, 4 places
        bill.py:9   price() * rate()                   multiplied  decimal, 6 places
        bill.py:9   round(price() * rate(), 3)         rounded     decimal, 3 places, rounded once (ROUND_HALF_EVEN)
        bill.py:4   x                                  passed in   decimal, 3 places, rounded once (ROUND_HALF_EVEN)
        bill.py:5   x.quantize(CENT, ROUND_HALF_UP)    rounded     decimal, 2 places, rounded twice (mixed or unknown modes)
        bill.py:9   cents(round(price() * rate(), 3))  returned    decimal, 2 places, rounded twice (mixed or unknown modes)
        bill.py:10  tuition()                          returned    decimal, 2 places, rounded twice (mixed or unknown modes)
        bill.py:10  post(tuition())                    charged     decimal, 2 places, rounded twice (mixed or unknown modes)

    FAIL bill.py:13: post(cents(night * days()))
      Route 1 of 1 is rounded twice and isn't rounded in the policy's mode:
        bill.py:12  price()                          supplied             decimal, 2 places
        bill.py:12  112                              written in the code  int
        bill.py:12  price() / 112                    divided              decimal, unknown places
        bill.py:12  round(price() / 112, 4)          rounded              decimal, 4 places, rounded once (ROUND_HALF_EVEN)
        bill.py:12  night                            assigned             decimal, 4 places, rounded once (ROUND_HALF_EVEN)
        bill.py:13  days()                           supplied             int
        bill.py:13  night * days()                   multiplied           decimal, 4 places, rounded once (ROUND_HALF_EVEN)
        bill.py:4   x                                passed in            decimal, 4 places, rounded once (ROUND_HALF_EVEN)
        bill.py:5   x.quantize(CENT, ROUND_HALF_UP)  rounded              decimal, 2 places, rounded twice (mixed or unknown modes)
        bill.py:13  cents(night * days())            returned             decimal, 2 places, rounded twice (mixed or unknown modes)
        bill.py:13  post(cents(night * days()))      charged              decimal, 2 places, rounded twice (mixed or unknown modes)

    Approval of tuition: Fee schedule 4.2
    The approval of night in housing covers no rounding.
    2 charges checked: 0 passed, 0 approved, 2 failed.

    """
  expect_audit(preamble + code, CommandResult { exit_code: 1, stdout }, office)
}

test "a route through := is shown as approved at the variable" with scenarios {
  office =
    approving([`{"function": "late", "variable": "weeks", "rounding": "floor", "reason": "Weeks"}`])
  code = """
    def late():
        if weeks := days() // 7:
            post(weeks * rate())
    """
  stdout = """
    FAIL bill.py:8: post(weeks * rate())
      Route 1 of 1 reaches the bill unrounded:
        bill.py:7  days()                supplied             int
        bill.py:7  7                     written in the code  int
        bill.py:7  days() // 7           divided              int, rounded once (ROUND_FLOOR)
        bill.py:7  weeks                 approved             int
        bill.py:8  rate()                supplied             decimal, 4 places
        bill.py:8  weeks * rate()        multiplied           decimal, 4 places
        bill.py:8  post(weeks * rate())  charged              decimal, 4 places

    Approval of weeks in late: Weeks
    1 charge checked: 0 passed, 0 approved, 1 failed.

    """
  expect_audit(preamble + code, CommandResult { exit_code: 1, stdout }, office)
}

const sound_term = "from office import price, rate, post\npost(round(price() * rate(), 2))\n"
const old_export = "print \"exported\"\n"
const draft = "x = (1,\n"
const export_reason = "Missing parentheses in call to 'print'. Did you mean print(...)?"

fn keep_going(code: Str) -> CommandResult { run_audit("--keep-going {code}") }

test "the other files are audited past one that can't be parsed" with scenarios {
  term = sound_term + "post(price() * rate())\n"
  stdout = """
    FAIL billing/term.py:3: post(price() * rate())
      Route 1 of 1 reaches the bill unrounded:
        billing/term.py:3  price()                 supplied    decimal, 2 places
        billing/term.py:3  rate()                  supplied    decimal, 4 places
        billing/term.py:3  price() * rate()        multiplied  decimal, 6 places
        billing/term.py:3  post(price() * rate())  charged     decimal, 6 places

    billing/old/export.py can't be parsed, and was left out.
    2 charges checked: 1 unconfirmed, 1 failed.

    """
  stderr = "rounding-audit: billing/old/export.py:1: {export_reason}\n"
  with_files([("billing/term.py", term), ("billing/old/export.py", old_export)], () => {
    expect keep_going("billing") == CommandResult { exit_code: 1, stdout, stderr }
  })
}

test "files that are left out are each named once, in order, and spoil the audit" with scenarios {
  stdout = """
    scratch.py can't be parsed, and was left out.
    export.py can't be parsed, and was left out.
    1 charge checked: 1 unconfirmed, 0 failed.

    """
  stderr = """
    rounding-audit: scratch.py: source code string cannot contain null bytes
    rounding-audit: export.py:1: {export_reason}

    """
  with_files([("term.py", sound_term), ("export.py", old_export)], () => {
    write_file("scratch.py", concat(["x = 1", [0], "\n"]))
    expect keep_going(each("term.py scratch.py export.py scratch.py", "./scratch.py . export.py"))
      == CommandResult { exit_code: 1, stdout, stderr }
  })
}

test "a file that's left out comes after approvals and uncalled charge functions" with scenarios {
  office = Office {
    charges: [post, `{"function": "refund", "position": 1}`],
    approvals: [`{"function": "tuition", "reason": "Rule 2"}`],
  }

  term = """
    from office import price, rate, post
    def tuition():
        return round(price() * rate(), 2)
    post(round(tuition() * rate(), 2))
    """
  stdout = """
    APPROVED term.py:4: post(round(tuition() * rate(), 2))
    Approval of tuition: Rule 2
    The policy says that refund posts charges, but no call of it was found.
    draft.py can't be parsed, and was left out.
    1 charge checked: 1 unconfirmed, 0 failed.

    """
  stderr = "rounding-audit: draft.py:1: '(' was never closed\n"
  with_files([("draft.py", draft), ("term.py", term)], office, () => {
    expect keep_going("draft.py term.py") == CommandResult { exit_code: 1, stdout, stderr }
  })
}

test "a charge is unconfirmed if a file that may bring it a float is left out" with scenarios {
  bill = "from office import price, legacy, post\ndef bill(fee):\n    post(fee)\nbill(price())\n"
  caller = "from office import legacy\nfrom bill import bill\nbill(legacy())\nprint 'done'\n"
  stdout = """
    old.py can't be parsed, and was left out.
    1 charge checked: 1 unconfirmed, 0 failed.

    """
  stderr = "rounding-audit: old.py:4: {export_reason}\n"
  with_files([("bill.py", bill), ("old.py", caller)], () => {
    expect keep_going("bill.py old.py") == CommandResult { exit_code: 1, stdout, stderr }
  })
}

test "keeping going changes nothing if every file parses" with scenarios {
  with_files([("billing/term.py", sound_term)], () => {
    expect keep_going("billing")
      == CommandResult { stdout: "1 charge checked: 1 passed, 0 failed.\n" }
  })
}

test "without the option, a file that can't be parsed stops the audit" with scenarios {
  with_files([("billing/term.py", sound_term), ("billing/old/export.py", old_export)], () => {
    expect run_audit("billing") == refusal("billing/old/export.py:1: {export_reason}")
  })
}

test "there's no report if no file can be parsed" with scenarios {
  stderr = """
    rounding-audit: old/draft.py:1: '(' was never closed
    rounding-audit: old/export.py:1: {export_reason}
    rounding-audit: none of the Python files can be parsed

    """
  with_files([("old/draft.py", draft), ("old/export.py", old_export)], () => {
    expect keep_going("old") == CommandResult { exit_code: 2, stderr }
  })
}

test "the audit doesn't keep going past a missing file or a bad policy" with scenarios {
  with_files([("term.py", sound_term), ("export.py", old_export), ("papers/notes.txt", "")], () => {
    expect keep_going("term.py export.py summer.py")
      == refusal(`"summer.py": no such file or folder`)
    expect keep_going("papers") == refusal("there are no Python files to audit")

    write_file("policy.json", `{"sources": [], "charges": []}`)
    expect keep_going("term.py export.py")
      == refusal("policy.json: must name a function that posts charges")
  })
}

test "a file that's left out gets the message that would have stopped the audit" with scenarios {
  broken = each<List<u8>>(
    concat(["# coding: unheard-of\n"]),
    concat(["x = '", [0xff], "'"]),
    concat(["x = 1", " + 1".repeat(9000)]),
    concat(["post(0.5)\nyield"]),
  )

  // The name is made safe to print, as it is in a FAIL line.
  stdout = "code/a\u{fffd}b.py can't be parsed, and was left out.\n"
    + "1 charge checked: 1 unconfirmed, 0 failed.\n"
  with_files([("code/term.py", sound_term)], () => {
    write_file("code/a\nb.py", broken)
    stopped = run_audit("code")
    expect stopped.exit_code == 2
    expect keep_going("code") == CommandResult { exit_code: 1, stdout, stderr: stopped.stderr }
  })
}

test "the help gives the option to keep going" with scenarios {
  with_files([], () => { expect run_command("--help").stdout.contains("--keep-going") })
}

const ledger_by_position = Office { charges: [`{"function": "Ledger.post_charge", "position": 2}`] }
const ledger_by_name = Office { charges: [`{"function": "Ledger.post_charge"}`] }

test "a charge method's position doesn't count a self that's passed by hand" with scenarios {
  code = """
    from office import price, legacy, post
    class Ledger:
        def post_charge(self, student, amt):
            print(amt)
    class CardLedger(Ledger):
        def post_charge(self, student, amt):
            Ledger.post_charge(self, student, float(amt))
    CardLedger().post_charge(1001, price())
    """
  stdout = """
    FAIL bill.py:7: Ledger.post_charge(self, student, float(amt))
      Route 1 of 1 passes through a binary fraction:
        bill.py:8  price()                                        supplied   decimal, 2 places
        bill.py:6  amt                                            passed in  decimal, 2 places
        bill.py:7  float(amt)                                     converted  float, 2 places
        bill.py:7  Ledger.post_charge(self, student, float(amt))  charged    float, 2 places

    2 charges checked: 1 passed, 1 failed.

    """
  expect_audit(code, CommandResult { exit_code: 1, stdout }, ledger_by_position)
}

test "nor does it count a method's own self that's passed to an outside base" with scenarios {
  code = """
    from office import price, legacy, post
    import erp
    class CardLedger(erp.Ledger):
        def bill(self, fee):
            erp.Ledger.post_charge(self, 1001, float(fee))
            erp.Ledger.post_charge(self, "ann", fee)
    CardLedger().bill(price())
    """
  stdout = """
    FAIL bill.py:5: erp.Ledger.post_charge(self, 1001, float(fee))
      Route 1 of 1 passes through a binary fraction:
        bill.py:7  price()                                         supplied   decimal, 2 places
        bill.py:4  fee                                             passed in  decimal, 2 places
        bill.py:5  float(fee)                                      converted  float, 2 places
        bill.py:5  erp.Ledger.post_charge(self, 1001, float(fee))  charged    float, 2 places

    2 charges checked: 1 passed, 1 failed.

    """
  expect_audit(code, CommandResult { exit_code: 1, stdout }, ledger_by_position)
}

test "super() passes an amount through both bases that share a base" with scenarios {
  code = """
    from office import price, legacy, post
    class Biller:
        def bill(self, fee):
            post(fee)
    class Logged(Biller):
        def bill(self, fee):
            super().bill(fee)
    class Checked(Biller):
        def bill(self, fee):
            super().bill(fee)
    class Office(Logged, Checked):
        pass
    Biller().bill(price())
    Office().bill(legacy())
    """
  stdout = """
    FAIL bill.py:4: post(fee)
      Route 2 of 2 passes through a binary fraction and reaches the bill unrounded:
        bill.py:14  legacy()   supplied   float, unknown places
        bill.py:6   fee        passed in  float, unknown places
        bill.py:9   fee        passed in  float, unknown places
        bill.py:3   fee        passed in  float, unknown places
        bill.py:4   post(fee)  charged    float, unknown places

    1 charge checked: 0 passed, 1 failed.

    """
  expect_audit(code, CommandResult { exit_code: 1, stdout })
}

test "super() returns an amount through both bases that share a base" with scenarios {
  code = """
    from office import price, legacy, post
    class Fee:
        def amount(self):
            return price()
    class Lab(Fee):
        def amount(self):
            return super().amount() + 25
    class Late(Fee):
        def amount(self):
            return super().amount() + 10
    class LateLab(Late, Lab):
        pass
    post(LateLab().amount())
    """
  expect_audit(code, CommandResult { stdout: "1 charge checked: 1 passed, 0 failed.\n" })
}

test "a method's decorator is followed on an unknown object" with scenarios {
  code = """
    from office import price, legacy, post
    def with_card_fee(f):
        def wrapper(self, fee):
            return f(self, float(fee))
        return wrapper
    class Biller:
        @with_card_fee
        def bill(self, fee):
            post(fee)
        @with_card_fee
        def quote(self, fee):
            return fee
    def handle(biller):
        biller.bill(price())
    Biller().quote(price())
    """
  stdout = """
    FAIL bill.py:9: post(fee)
      Route 1 of 1 passes through a binary fraction:
        bill.py:14  price()     supplied   decimal, 2 places
        bill.py:3   fee         passed in  decimal, 2 places
        bill.py:4   float(fee)  converted  float, 2 places
        bill.py:8   fee         passed in  float, 2 places
        bill.py:9   post(fee)   charged    float, 2 places

    1 charge checked: 0 passed, 1 failed.

    """
  expect_audit(code, CommandResult { exit_code: 1, stdout })
}

test "a call fails if its amount isn't found on one of its routes" with scenarios {
  code = """
    from office import price, legacy, post
    class Ledger:
        def post_charge(self, student, amount):
            print(amount)
    class OldLedger(Ledger):
        def post_charge(self, student, amt):
            print(amt)
    def charge(ledger, fee):
        ledger.post_charge("ann", fee)
    charge(Ledger(), price())
    charge(OldLedger(), legacy())
    """
  stdout = """
    FAIL bill.py:9: ledger.post_charge("ann", fee)
      No amount was found in this call. Check the charge's argument and position in the policy.

    1 charge checked: 0 passed, 1 failed.

    """
  expect_audit(code, CommandResult { exit_code: 1, stdout }, ledger_by_name)
}

test "an amount that isn't found comes before the broken routes, and isn't one" with scenarios {
  code = """
    from office import price, legacy, post
    class Ledger:
        def post_charge(self, student, amount):
            print(amount)
    class OldLedger(Ledger):
        def post_charge(self, student, amt):
            print(amt)
    def charge(ledger, fee):
        ledger.post_charge("ann", fee)
    charge(Ledger(), price() / 3)
    charge(OldLedger(), legacy())
    """
  stdout = """
    FAIL bill.py:9: ledger.post_charge("ann", fee)
      No amount was found in this call. Check the charge's argument and position in the policy.
      Route 1 of 1 reaches the bill unrounded:
        bill.py:10  price()                         supplied             decimal, 2 places
        bill.py:10  3                               written in the code  int
        bill.py:10  price() / 3                     divided              decimal, unknown places
        bill.py:8   fee                             passed in            decimal, unknown places
        bill.py:9   ledger.post_charge("ann", fee)  charged              decimal, unknown places

    1 charge checked: 0 passed, 1 failed.

    """
  expect_audit(code, CommandResult { exit_code: 1, stdout }, ledger_by_name)
}
