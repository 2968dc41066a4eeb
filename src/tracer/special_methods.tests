import ../samples { faults }

test "a class's own operator is given its operands" {
  code = """
    class Invoice:
      def __init__(self): self.total = 1
      def __iadd__(self, fee): self.total = fee; return self
    kept = invoice = Invoice()
    invoice.__iadd__(2)
    invoice += 0.5
    post(kept.total)
    """
  expect faults(code) == [:binary, :untraced]
}

test "Python may call a special method where the audit can't see" {
  expect faults("class Line:\n  def __lt__(self, fee): post(fee)\nLine().__lt__(1)") == [:untraced]
  expect faults("class Line:\n  def bill(self, fee): post(fee)\n  __lt__ = bill\nLine().bill(1)")
    == [:untraced]
}

test "a loop over an object reaches its parts, and spoils only those that it changes" {
  code = """
    class Invoice:
      def __init__(self): self.lines = [\{"fee": 1}]
      def __iter__(self): return iter(self.lines)
    invoice = Invoice()
    for line in invoice: BODY
    post(invoice.lines[0]["fee"])
    """
  expect faults(code.replace("BODY", "print(line)")) == []
  expect faults(code.replace("BODY", "line['fee'] = 0.5")) == [:binary]
}

test "__getattribute__ may answer in place of a field" {
  expect faults(
    "class Line:\n  fee = 1\n  def __getattribute__(self, name): return 0.5\npost(Line().fee)"
  ) == [:binary]
}

test "the code's own context manager is followed, and may skip the rest of its block" {
  batch = """
    class Batch:
      def __enter__(self): return self
      def __exit__(self, *error): return True

    """
  expect faults(batch + "  def bill(self, fee): post(fee)\nwith Batch() as b: b.bill(1)") == []
  expect faults(batch + "fee = rate()\nwith Batch(): check(); fee = 1\npost(fee)") == [:unrounded]
}

test "an object's class may be called through the object" {
  code = "class Bill:\n  def __init__(self, fee): post(fee)\nbill = Bill(1)\n"
  expect faults(code + each("type(bill)(0.5)", "bill.__class__(0.5)")) == [:binary]
  expect faults(code + "print(type(bill).__name__)") == []
}

test "two objects of one context manager are kept apart" {
  expect faults("""
    class Batch:
      def __enter__(self): return self
    with Batch() as good, Batch() as bad: good.fee = 1; bad.fee = 0.5; post(good.fee)
    """)
    == []
}

test "something that calls itself with no function between is untraced" {
  expect faults("class Plan: __call__ = None\nplan = Plan(); Plan.__call__ = plan; post(plan())")
    == [:untraced]
}

test "any ring of classes and instances that call each other is traced to an end" {
  var code = ""
  for name in ["A", "B"] {
    code.add("class {name}: __call__ = __new__ = __init__ = None\n")
  }

  code.add("a, b = A(), B()\n")
  for name in ["A", "B"] {
    code.add("{name}.{each("__call__", "__new__", "__init__")} = {each("A", "B", "a", "b")}\n")
  }

  expect faults(code + "a(); post(0.5)") == [:binary]
}
