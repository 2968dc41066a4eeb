import ../policy { Fault }
import ../samples { audited_files, faults_of, office }

// The faults of each charge in `code`, if the policy names `function`.
fn verdicts_under(function: Str, code: Str, ledger: Str = "") -> List<List<Fault>> {
  files: List<(Str, Str)> = [
    ("a", code),
    ("ledger.__init__", ledger),
    ("ledger.core", "def post(amount): pass"),
  ]
  named = Policy { ..office, charges: [Charge { function, position: 1 }] }
  audited_files(files, named).charges.map(faults_of)
}

test "a charge method may be inherited or overridden" {
  classes = each(
    "class Base:\n  def post(self, amount): pass\nclass Ledger(Base): pass\nbooks = Ledger()",
    "class Ledger: pass\nclass Sql(Ledger):\n  def post(self, amount): pass\nbooks = Sql()",
  )
  expect verdicts_under("Ledger.post", "{classes}\nbooks.post(0.5)") == [[:binary]]
}

test "a module may get its charge function from elsewhere" {
  ledger = each("from .core import post", "from .core import *", "from erp import submit as post")
  expect verdicts_under("ledger.post", "from ledger import post; post(0.5)", ledger) == [[:binary]]
}

test "a charge is found on a ledger that the audited code never sets" {
  code = each(
    "class Biller:\n  books = None\n  def bill(self): self.books.post(0.5)",
    "for books in []: books.post(0.5)",
    "post = None\ndef bill(): post(0.5)",
  )
  expect verdicts_under("Ledger.post", code) == [[:binary]]
}

test "another class's method of the same name isn't a charge" {
  code = "class Mail:\n  def post(self, amount): pass\n(Mail() if x else None).post(0.5)"
  expect verdicts_under("Ledger.post", code) == []
}

test "an optional object that some caller gives isn't taken for a ledger" {
  expect verdicts_under(
    "Ledger.post",
    """
      class Mail:
        def post(self, amount): pass
      def notify(mail=None):
        if mail: mail.post(0.5)
      notify(); notify(Mail())
      """,
  ) == []
}

test "each base's method is a charge method, so a mixin can't hide a float from the next" {
  expect verdicts_under(
    "Ledger.post",
    """
      class Base:
        def post(self, amount): pass
      class Mixin:
        def post(self, amount): super().post(float(amount))
      class Ledger(Mixin, Base): pass
      Ledger().post(1)
      """,
  ) == [[:binary], []]
}

// Whether each charge in `code` has a route on which an amount isn't found.
fn lacking_under(charges: List<Charge>, code: Str) -> List<Bool> {
  audited_files([("a", code)], Policy { ..office, charges }).charges
    .map(charge => charge.lacks_amount)
}

test "an unknown object's amount is found by the audited method that the call fits" {
  ledger = "class Ledger:\n  def post(self, student, amount): pass\n"
  start = each("def bill(books): ", "books = None; ", "from erp import books; ")
  expect lacking_under(
    [Charge { function: "Ledger.post" }],
    "{ledger}{start}books.post('Ann', 1); books.post('Ann', 2027, 0.5)",
  ) == [false, true]
}

test "an outside function needn't have the amount of another that the policy names" {
  charges: List<Charge> = [
    Charge { function: "erp.post", position: 2 },
    Charge { function: "bank.post", position: 1 },
  ]
  expect lacking_under(charges, "import erp, bank; bank.post(1); erp.post(1); other.post(1)")
    == [false, true, true]
}

test "each amount that the policy names for a function has to be found" {
  charges: List<Charge> = [
    Charge { function: "bill" },
    Charge { function: each("bill", "a.bill"), argument: "taxes" },
  ]
  expect lacking_under(charges, "def bill(amount, tax): pass\nbill(1, 0.5)") == [true]
}

test "what a decorator passes on later may lack the amount" {
  code = """
    waiting = []
    def queued(f): return lambda amount: waiting.append((f, amount))
    @queued
    def post(fee): pass
    post(1)
    for send, fee in waiting: send(fee); LATER
    """
  expect lacking_under(office.charges, code.replace("LATER", "pass")) == [false]
  expect lacking_under(office.charges, code.replace("LATER", "send(fee=0.5)")) == [true]
}
