import ../policy { Fault }
import ../samples { audited_files, faults_of }

fn verdicts(files: [(Str, Str)]) -> List<List<Fault>> {
  audited_files(files).charges.map(faults_of)
}

test "a helper in another file is followed, however it's imported" {
  code = each(
    "import billing.money; post(billing.money.half())",
    "import billing.money as m; post(m.half())",
    "from billing import money; post(money.half())",
    "from billing import half as share; post(share())",
    "from ..money import half; post(half())",
    "from .. import money; post(money.half())",
    "from billing import *; post(half())",
  )
  expect verdicts([
    ("srv.billing.terms.fall", code),
    ("srv.billing.__init__", "from .money import *"),
    ("srv.billing.money", "def half(): return tuition() / 2"),
  ]) == [[:unrounded]]
}

test "a star import may replace a setting" {
  expect verdicts([("settings", "FEE = 5\nfrom local import *\npost(FEE)"), ("local", "FEE = 5.5")])
    == [[:binary]]
}

test "modules may import each other" {
  expect verdicts([
    ("a", "import b\nFEE = 0.5\ndef bill(): post(b.fee())"),
    ("b", "import a\ndef fee(): return a.FEE"),
  ]) == [[:binary]]
}

test "a charge is found under another name, or on an unknown object" {
  code = each(
    "from erp import post as send; send(rate())",
    "import erp; erp.a.b.c.d.post(rate())",
    "send = connect().post; send(rate())",
  )
  expect verdicts([("a", code)]) == [[:unrounded]]
}

test "a function that's looked up by name isn't missed" {
  fees = "def bill(fee): post(fee)\nbill(1)\n"
  expect verdicts([("fees", fees), ("a", "import fees; getattr(fees, 'bill')(0.5)")]) == [[:binary]]
  expect verdicts([("fees", fees), ("a", "import fees; getattr(fees, job)(0.5)")]) == [[:untraced]]
  expect verdicts([("fees", fees + "globals()[job](0.5)")]) == [[:untraced]]
}

const fees_code = "def bill(fee): post(fee)\nbill(1)"

test "a project's folder doesn't hide the package that it's named after" {
  expect verdicts([
    ("srv.billing.scripts.run", "from billing import fees; fees.bill(0.5)"),
    ("srv.billing.src.billing.__init__", ""),
    ("srv.billing.src.billing.fees", fees_code),
  ]) == [[:binary]]
}

test "a module may be imported by a call, or by its package's star" {
  code = each(
    "import importlib; importlib.import_module('billing.fees').bill(0.5)",
    "from billing import *; fees.bill(0.5)",
  )
  expect verdicts([
    ("a", code),
    ("billing.__init__", "__all__ = ['fees']"),
    ("billing.fees", fees_code),
  ]) == [[:binary]]
}

test "a star import from outside may replace the settings above it" {
  expect verdicts([("a", "FEE = 5\nfrom local import *\nLAB = 5\npost(FEE); post(LAB)")])
    == [[:untraced], []]
}

test "a star import of Python's own modules replaces no setting" {
  expect verdicts([("a", "FEE = 5\nfrom {each("datetime", "os.path")} import *\npost(FEE)")])
    == [[]]
}

test "a module may look itself up" {
  expect verdicts([("a", "{fees_code}\nimport sys; sys.modules[__name__].bill(0.5)")])
    == [[:binary]]
}

test "a class may see a setting that a star imported" {
  code = "from local import *\nclass Staff:\n  if waived: FEE = 0\n  post(FEE)"
  expect verdicts([("a", code), ("local", "FEE = 0.5")]) == [[:binary]]
}

fn verdicts_leaving_out(name: Str, files: [(Str, Str)]) -> List<List<Fault>> {
  draft = "FEE = 5\ndef fee(): return 5\npost(0.5)\nyield"
  with_draft = each([(name, draft)] + files, files + [(name, draft)])
  audited_files(with_draft, keep_going: true).charges.map(faults_of)
}

test "what comes from a file that was left out can't be traced, even if it has a namesake" {
  code = each(
    "import fees; post(fees.FEE)",
    "from fees import fee; post(fee())",
    "from fees import *; post(fee())",
    "from fees import *; post(FEE)",
    "FEE = 5\nfrom fees import *\npost(FEE)",
    "import fees; lines = [5]; fees.adjust(lines); post(lines[0])",
  )
  (left_out, namesake) = each(
    ("app.fees", "app.other"),
    ("app.fees", "app.old.fees"),
    ("app.fees.__init__", "app.fees"),
    ("old.fees", "lib.fees"),
  )
  expect verdicts_leaving_out(left_out, [
    ("app.term", code),
    (namesake, "FEE = 5\ndef fee(): return 5\ndef adjust(lines): pass"),
  ]) == [[:untraced]]
}

test "a file that was left out doesn't hide a nearer one, or the rest of its package" {
  (left_out, code) = each(
    ("app.old.fees", "import fees"),
    ("app.__init__", "from . import fees"),
    ("app.__init__", "from app import fees"),
  )
  expect verdicts_leaving_out(left_out, [
    ("app.term", "{code}; post(fees.FEE); post(fees.FEE * rate())"),
    ("app.fees", "FEE = 5"),
  ]) == [[], [:unrounded]]
}

test "an __init__.py that was left out still makes a package" {
  expect verdicts_leaving_out("app.terms.__init__", [
    ("app.terms.fall", "import fees; post(fees.FEE)"),
    ("app.terms.fees", "FEE = 5"),
    ("app.fees", "FEE = 0.5"),
  ]) == [[:binary]]
}

test "the policy is believed about a source or a charge in a file that was left out" {
  code = "import office; office.post(office.tuition()); office.post(office.rate())"
  expect verdicts_leaving_out("office", [("term", code)]) == [[], [:unrounded]]
}
