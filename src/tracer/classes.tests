import ../samples { faults, places, verdicts }

test "amounts are followed through fields, methods and properties" {
  expect verdicts("""
    class Invoice:
      def __init__(self): self.lines = []
      def add(self, fee): self.lines.append(fee)
      @property
      def total(self): return sum(self.lines)
    fall = Invoice(); fall.add(tuition())
    spring = Invoice(); spring.add(rate())
    post(fall.total); post(spring.total)
    """)
    == [[], [:unrounded]]
}

test "a dataclass's fields take its arguments or their defaults" {
  expect verdicts("""
    from dataclasses import dataclass, field
    @dataclass(frozen=True)
    class Line:
      who: str
      fee: Decimal
      extras: list = field(default_factory=list)
      tax: float = 0.5
    line = Line(someone, tuition())
    line.extras.append(rate())
    post(line.fee); post(sum(line.extras)); post(line.tax)
    """)
    == [[], [:unrounded], [:binary]]
}

test "each subclass is a route through an inherited method" {
  expect places("""
    class Plan:
      def share(self): raise NotImplementedError
      def bill(self): post(tuition() * self.share())
    class Full(Plan):
      SHARE = 1
      def share(self): return self.SHARE
    class Half(Full): SHARE = Decimal("0.5")
    class Taxed(Full):
      def share(self): return super().share() * rate()
    """)
    == [2, 3, 6]
}

test "static methods and class methods get the right arguments" {
  expect places("""
    class Fees:
      @staticmethod
      def taxed(fee): return fee * rate()
      @classmethod
      def bill(cls): post(cls.taxed(tuition()))
    """)
    == [6]
}

test "an unknown object may be one of ours" {
  code = """
    class Account:
      def __init__(self): self.fee = 1
      def bill(self, extra): post(self.fee + extra)
    Account().bill(1)

    """
  expect faults(code) == []
  expect faults(code + each("other.bill(rate())", "other.fee = rate()")) == [:unrounded]
}

test "a field that outside code may set can't be traced" {
  code = each(
    "class Line(Model): pass\npost(Line(fee=1).fee)",
    "class Line: pass\npost(Line().fee if x else 1)",
    "class Line: fee = 1\nline = Line(); setattr(line, name, 0.5); post(line.fee)",
  )
  expect faults(code) == [:untraced]
}

test "a charge function that's handed in is known by its name" {
  expect faults("def bill(post): post(rate())") == [:unrounded]
}

test "once the code changes decimal's context, the default mode isn't known" {
  change = each("decimal.getcontext().rounding = mode", "decimal.setcontext(ours)")
  expect verdicts(
    "{change}; post(round(rate(), 2)); post(rate().quantize(CENT, 'ROUND_HALF_EVEN'))"
  ) == [[:wrong_mode], []]
}

test "only an outside base's __init__ may change the fields" {
  code =
    "class Line(BASE):\n  def __init__(self): self.fee = 1; super().__init__()\npost(Line().fee)"
  expect faults(code.replace("BASE", "object")) == []
  expect faults(code.replace("BASE", "Model")) == [:untraced]
}

test "a field of many objects is read again once one of them changes" {
  expect faults("""
    class Line:
      def __init__(self): self.fee = 1
    last = Line()
    for line in [{"Line(), ".repeat(30)}last]:
      post(line.fee)
      last.fee = 0.5
    """)
    == [:binary]
}

test "a method may be replaced" {
  code = """
    class Plan:
      def price(self): return 1
    class Half(Plan): pass
    plan = Half()
    CHANGE
    post(plan.price())
    """
  expect faults(code.replace("CHANGE", "other.price = 0.5")) == []
  change = each(
    "Half.price = lambda self: 0.5",
    "other.price = lambda: 0.5",
    "setattr(plan, 'price', lambda: 0.5)",
    "setattr(Plan, 'price', lambda self: 0.5)",
  )
  expect faults(code.replace("CHANGE", change)) == [:binary]
}

test "all of an object's fields may be replaced at once" {
  code = "class Line: fee = 1\nclass Half: fee = 0.5\nline = Line()\nCHANGE\npost(line.fee)"
  change = each("line.__dict__ = saved", "line.__class__ = Half")
  expect faults(code.replace("CHANGE", change)) == [:untraced]
}

test "a private method isn't overridden" {
  expect faults("""
    class Plan:
      def __price(self): return 0.5
      def price(self): return self.__price()
    class Full(Plan):
      def __price(self): return 1
    post(Full().price())
    """)
    == [:binary]
}

test "an unknown object's list may be one of ours" {
  expect faults("""
    class Invoice:
      def __init__(self): self.lines = []
      def bill(self): post(sum(self.lines))
    def add_late_fee(invoice): invoice.lines.append(0.5)
    """)
    == [:binary, :unrounded]
}

test "a source's float is reported when it's called on an unknown object" {
  expect faults("""
    class Student:
      def credits(self): return 1.5
    def bill(student): post(student.credits())
    """)
    == [:binary]
}

test "a dataclass's arguments reach the fields that Python gives them to" {
  line = each(
    "@dataclass\nclass Line:\n  id: int = field(init=False, default=0)\n  fee: Decimal = 0",
    "@dataclass(kw_only=True)\nclass Row: id: int = 0\n@dataclass\nclass Line(Row): fee: Decimal = 0",
    "class Row: id: int = 0\n@dataclass\nclass Line(Row): fee: Decimal = 0",
    "class Row:\n  def __init__(self, id): pass\n@dataclass\nclass Line(Row): fee: Decimal = 0",
    "@dataclass\nclass Row: fee: Decimal = 0\nclass Line(Row):\n  def __init__(self, x): super().__init__(x)",
  )
  expect faults("from dataclasses import dataclass, field\n{line}\npost(Line(0.5).fee)")
    == [:binary]
}

test "super() goes on to an outside base that two bases share" {
  lab = each("Lab", "(Lab if x else Fee)")
  expect faults("""
    from erp import Fee
    class Lab(Fee):
      def amount(self): return super().amount() + 25
    class Late(Fee):
      def amount(self): return super().amount() + 10
    class LateLab(Late, {lab}): pass
    post(0 if waived else LateLab().amount())
    """)
    == [:untraced]
}

test "super() only gets to a later base's method if the first base may not have one" {
  code = """
    class Good:
      def fee(self): return 1
    class Bad:
      def fee(self): return 0.5
    class Maybe:
      if x:
        def fee(self): return 1
    class Plan(FIRST, Bad):
      def fee(self): return super().fee()
    post(Plan().fee())
    """
  expect faults(code.replace("FIRST", "Good")) == []
  expect faults(code.replace("FIRST", each("Maybe", "Good if x else object"))) == [:binary]
}

test "each base's method is a route among classes that don't use super()" {
  expect faults("""
    class Good:
      def fee(self): return 1
    class Bad:
      def fee(self): return 0.5
    class Plan(Good, Bad): pass
    post(Plan().fee())
    """)
    == [:binary]
}

test "unseen bases of outside classes may put a later base's method first" {
  expect faults("""
    class Good:
      def fee(self): return 1
    class First(Model, Good): pass
    class Second(Table):  # If Table extends Model, this comes before Good.
      def fee(self): return 0.5
    class Plan(First, Second):
      def fee(self): return super().fee()
    post(Plan().fee())
    """)
    == [:binary]
}

test "classes that Python would refuse, or that extend themselves, still get a verdict" {
  classes = each(
    "class Late(Fee): pass\nclass Plan(Fee, Late):",
    "class Plan(Fee, Fee):",
    "Plan = Fee\nwhile x:\n  class Plan(Plan):",
  ) + "\n    def fee(self): return super().fee()"
  expect faults("class Fee:\n  def fee(self): return 0.5\n{classes}\npost(Plan().fee())")
    .has(:binary)
}

test "a mixin keeps its place under a decorator from outside" {
  expect faults("""
    class Fee:
      def amount(self): return rate()
    @registered
    class Rounded:
      def amount(self): return round(super().amount(), 2)
    class Plan(Rounded, Fee): pass
    post(Plan().amount())
    """)
    == []
}

test "the last super().__init__() of a chain calls no other class's" {
  expect faults("""
    class Priced:
      def __init__(self, fee): super().__init__(); self.fee = fee
    class Logged:
      def __init__(self): super().__init__()
    class Line({each("Priced", "Priced, Logged")}): pass
    Logged(); post(Line(tuition()).fee)
    """)
    == []
}

test "an earlier base's constant doesn't hide a dataclass's default" {
  expect faults("""
    from dataclasses import dataclass
    @dataclass
    class Plan: share: float = 0.5
    class Full:
      share = 1
      def __init__(self): super().__init__()
    class FullPlan(Full, Plan): pass
    post(FullPlan().share)
    """)
    == [:binary]
}
