import ../audit { Audit, Verdict }
import ../policy { Fault }
import ../samples { audited_files, faults_of, office }

const of_share = Approval { function: "share", reason: "Shares are billed in cents" }

fn audited_with(approvals: [Approval], code: Str) -> Audit {
  audited_files([("billing", "def cents(x): return x.quantize(CENT)\n{code}")], Policy {
    ..office,
    approvals,
  })
}

fn verdicts_with(approval: Approval, code: Str) -> List<Verdict> {
  audited_with([approval], code).charges.map(charge => charge.verdict(office))
}

// What's still wrong with the code's only charge.
fn faults_with(approval: Approval, code: Str) -> List<Fault> {
  [only] = audited_with([approval], code).charges else panic("expected one charge")
  faults_of(only)
}

test "what a function returns is approved however it's called" {
  (definition, call) = each(
    ("def share(): return cents(rate())\nalias = share", "alias()"),
    ("def share(x): return cents(x)", "max(map(share, [rate()]))"),
    ("def share(): return cents(rate())\ndef run(f): return f()", "run(share)"),
    ("def share(n): return share(n) if n else cents(rate())", "share(3)"),
    ("def share(n): return cents(share(n) * rate()) if n else tuition()", "share(3)"),
    ("async def share(): return cents(rate())", "(await share())"),
    ("def logged(f): return lambda: f()\n@logged\ndef share(): return cents(rate())", "share()"),
    (
      "class Plan:\n  def share(self): return cents(rate())\nclass Own(Plan): pass",
      "Own().share()",
    ),
    ("class Plan:\n  @property\n  def share(self): return cents(rate())", "Plan().share"),
  )
  expect verdicts_with(of_share, "{definition}\npost(cents({call} / 2))") == [:approved]
}

test "a call that's reused or pooled is approved too" {
  costly = "def share(x):\n  {"x + 1; ".repeat(400)}\n  return cents(x)\n"
  calls = List.filled_by(24, n => "post(cents(share(rate() ** {n / 2 + 1}) / 2))\n")
  expect verdicts_with(of_share, costly + calls.join("")) == List.filled(24, Verdict.approved)
}

test "only the amount that the function itself returns is approved" {
  code = each(
    "def share(): return [cents(rate())]\nfee = share()[0]",
    "def share(): return cents(rate()), 1\nfee, _ = share()",
    "class Line:\n  def __init__(self): self.fee = cents(rate())\n"
      + "def share(): return Line()\nfee = share().fee",
    "def share(): yield cents(rate())\nfee = next(share())",
    "def share(): return lambda: cents(rate())\nfee = share()()",
    "def share():\n  def inner(): return cents(rate())\n  return inner\nfee = share()()",
    "def share(x): return x\nfee = cents(rate())\nshare(fee)",
    "def old_share(): return cents(rate())\nfee = old_share()",
    "def whole(f): return lambda: cents(f())\n@whole\ndef share(): return rate()\nfee = share()",
  )
  expect faults_with(of_share, "{code}\npost(cents(fee / 2))") == [:rounded_twice]
}

test "an approval excuses nothing but the rounding that it covers" {
  (returned, charged, fault) = each(
    ("cents(Decimal(legacy_fee()))", "share()", Fault.binary),
    ("cents(lookup())", "cents(share() / 2)", Fault.untraced),
    ("cents(rate())", "share() / 2", Fault.unrounded),
    ("cents(round(rate(), 3))", "share()", Fault.rounded_twice),
    ("cents(rate())", "cents(cents(share() / 2) / 2)", Fault.rounded_twice),
    ("cents(rate())", "cents((share() + cents(rate())) / 2)", Fault.rounded_twice),
    ("rate().quantize(CENT, decimal.ROUND_UP)", "share()", Fault.wrong_mode),
    ("cents(rate())", "int(share())", Fault.wrong_mode),
  )
  expect faults_with(of_share, "def share(): return {returned}\npost({charged})") == [fault]
}

test "an approval's places don't become the bill's" {
  code = "def share(): return round(rate(), 3)\npost(share())\npost(cents(share()))"
  expect verdicts_with(Approval { ..of_share, places: 3 }, code) == [:failed, :approved]
}

test "an approved amount keeps its known zeros" {
  code = "def share(): return cents(rate()) * 100\npost(cents(int(share()) * rate()))"
  expect verdicts_with(of_share, code) == [:approved]
}

test "each approval of a place is tried on the amount as it arrives" {
  down = Approval { ..of_share, rounding: :down }
  wider = Approval { ..of_share, places: 3 }
  code = "def share(): return cents(rate())\npost(share())"
  expect audited_with([of_share, down, wider], code).unused_approvals == [down]

  either = "def share(): return cents(rate()) if a else rate() // 1\npost(cents(share() / 2))"
  expect audited_with([of_share, down], either).is_clean(office)
  expect verdicts_with(each(of_share, down), either) == [:failed]
}

test "an approval is judged by the calls that the code makes" {
  code = "def share(x): return cents(x)\ndef bill(): post(share(tuition()))"
  expect audited_with([of_share], code).unused_approvals == [of_share]
}

test "an approval of something that isn't an audited function covers nothing" {
  approval = Approval { ..of_share, function: each("Plan", "billing", "round") }
  code = "class Plan: FEE = round(rate(), 2)\npost(Plan.FEE)"
  expect audited_with([approval], code).unused_approvals == [approval]
}

test "a name may match several definitions only if they have one full name" {
  rounds = "def share(): return cents(rate())"
  charge = "post(cents(share() / 2))"
  expect verdicts_with(of_share, "if a:\n  {rounds}\nelse:\n  {rounds}\n{charge}") == [:approved]
  expect audited_with([of_share], "{rounds}\nclass Plan:\n  {rounds}") fails AmbiguousApproval {
    function: "share",
    full_names: ["billing.share", "billing.Plan.share"],
  }
}

const of_fee = Approval { function: "bill", variable: "fee", reason: "Fees are billed in cents" }

// A function with that body, which then rounds half of `charged` and posts it.
fn bill(body: Str, charged: Str = "fee") -> Text {
  "def bill():\n  {body.replace("\n", "\n  ")}\n  post(cents({charged} / 2))"
}

test "a variable is approved however the function assigns it" {
  body = each(
    "fee = cents(rate())",
    "fee: Decimal = cents(rate())",
    "fee = tuition(); fee += cents(rate())",
    "fee = cents(rate()); fee *= 2",
    "other = fee = cents(rate())",
    "_, fee = 1, cents(rate())",
    "fee = sum([cents(rate()), cents(rate())], tuition())",
    "for fee in [cents(rate())]: pass",
    "with Quote() as fee: pass",
    "if fee := cents(rate()): pass",
    "[fee := cents(rate()) for _ in term]",
    "list(enumerate((fee := cents(rate())) for _ in term))",
    "match cents(rate()):\n  case fee: pass",
    "global fee; fee = cents(rate())",
    "fee = tuition()\nwhile owed: fee = cents(fee * rate())",
  )
  quote = "class Quote:\n  def __enter__(self): return cents(rate())\n"
  expect verdicts_with(of_fee, quote + bill(body)) == [:approved]
}

test "what's read from an approved variable is approved" {
  (body, charged) = each(
    ("fee = cents(rate()); later = fee", "later"),
    ("fee = cents(rate()); fees = [fee]", "fees[0]"),
    ("fee = cents(rate())", "(lambda: fee)()"),
    ("pass", "(fee := cents(rate()))"),
  )
  expect verdicts_with(of_fee, bill(body, charged)) == [:approved]
}

test "only what the function's own body assigns to the variable is approved" {
  (body, charged) = each(
    ("earlier = cents(rate()); fee = earlier", "earlier"),
    ("fee = other = cents(rate())", "other"),
    ("fee = [cents(rate())]", "fee[0]"),
    ("_, *fee = tuition(), cents(rate())", "fee[0]"),
    ("fees = [fee for fee in [cents(rate())]]", "fees[0]"),
    ("fees = (fee for fee in [cents(rate())])", "next(fees)"),
    ("def inner(): fee = cents(rate()); return fee", "inner()"),
    ("fee = tuition()\ndef inner():\n  nonlocal fee; fee = cents(rate())\ninner()", "fee"),
    ("class Plan: fee = cents(rate())", "Plan.fee"),
    ("class Plan: pass\nplan = Plan(); plan.fee = cents(rate())", "plan.fee"),
  )
  expect faults_with(of_fee, bill(body, charged)) == [:rounded_twice]
}

test "an approved variable isn't a parameter that's passed in, or what the function returns" {
  code = each("def bill(fee): return fee", "def bill(x): fee = 0; return x")
  expect faults_with(of_fee, "{code}\npost(cents(bill(cents(rate())) / 2))") == [:rounded_twice]
}

test "an approval of a function isn't one of its variables" {
  expect faults_with(Approval { ..of_fee, variable: none }, bill("fee = cents(rate())"))
    == [:rounded_twice]
}

test "an amount that has been approved leaves nothing for a later approval to cover" {
  of_bill = Approval { ..of_fee, variable: none }
  code = "def bill(): fee = cents(rate()); return fee\npost(bill())"
  expect audited_with([of_bill, of_fee], code).unused_approvals == [of_bill]
}
