import ../samples { audited_files, faults, faults_of, office, verdicts }

test "outside code keeps what a function that it's given returns" {
  expect faults("fees = [1]; adjust(lambda: fees); post(fees[0])") == [:untraced]
}

test "outside code may call the methods of an object that it's given" {
  code = "class Account(Model):\n  def bill(self, fee): post(fee)\na = Account(); a.bill(1)\n"
  expect faults(code) == []
  expect faults(
    code
      + each("serve(a)", "a.save()", "serve(Account)", "getattr(a, job)(0.5)", "submit(other.bill)")
  ) == [:untraced]
}

test "outside code may replace a class's data, or a function in a field" {
  expect faults("class Fees: LAB = 1\nconfigure(Fees); post(Fees.LAB)") == [:untraced]
  expect faults("class Plan: pass\np = Plan(); p.price = lambda: 1; adjust(p); post(p.price())")
    == [:untraced]
}

test "a function's attribute may be a way to call it" {
  code = "@task\ndef bill(fee): post(fee)\nbill(1)\n"
  expect faults(code + "print(bill.__name__)") == []
  expect faults(code + "bill.delay(0.5)") == [:untraced]
}

test "an outside object's operator is given the other operand" {
  expect faults("def bill(fee): post(fee)\nbill(1); event += bill") == [:untraced]
  expect faults("fees = [1] * count; post(fees[0])") == []
}

test "a module's function isn't taken for Decimal's method of that name" {
  files = [
    ("money", "def normalize(fees): fees[0] = 0.5"),
    ("a", "import money; fees = [1]; money.normalize(fees); post(fees[0])"),
  ]
  expect audited_files(files).charges.map(faults_of) == [[:binary]]
}

test "an unknown object's charge function is noted where it's handed over" {
  ledger = Policy { ..office, charges: [Charge { function: "Ledger.post" }] }
  expect audited_files([("a", "submit(books.post, 0.5)")], ledger).charges.map(faults_of)
    == [[:untraced]]
}

test "handing over a ledger isn't a charge" {
  expect verdicts("class Ledger:\n  def post(self, amount): pass\nl = Ledger(); l.post(1); save(l)")
    == [[]]
}

test "an outside base may convert its subclass's data" {
  code = "import abc, enum\nclass Fee(BASE): LAB = 1\npost(Fee.LAB)"
  expect faults(code.replace("BASE", "abc.ABC")) == []
  expect faults(code.replace("BASE", "float, enum.Enum")) == [:untraced]
}

test "a metaclass may call its class with anything" {
  code = "class Bill(metaclass=META):\n  def __init__(self, fee): post(fee)\nBill(1)"
  expect faults(code.replace("META", "ABCMeta")) == []
  expect faults(code.replace("META", "Registry")) == [:untraced]
}

test "an outside base's constructor and operators keep what they're given" {
  code = "class Batch(Queue):\n  def __init__(self): self.fee = 1\nbatch = Batch()\n"
  expect faults(code + "post(batch.fee)") == []
  expect faults(code + "batch + 1; post(batch.fee)") == [:untraced]
  expect faults("class Job(Thread): pass\ndef bill(fee): post(fee)\nbill(1); Job(None, bill)")
    == [:untraced]
}

test "locals() and eval hand over all of a function's variables" {
  code = "def bill():\n  fees = [1]; CALL; post(fees[0])"
  expect faults(code.replace("CALL", each("adjust(locals())", "eval(rule)"))) == [:untraced]
}
