import ../samples { faults }

test "a definition that may not run doesn't hide the one behind it" {
  code = each(
    "if exact: float = Decimal\npost(float(tuition()))",
    "class Plan: FEE = 0.5\nclass Staff(Plan):\n  if waived: FEE = 0\npost(Staff.FEE)",
  )
  expect faults(code) == [:binary]
}

test "super() looks past the class that it's given" {
  expect faults("""
    class Plan:
      def price(self): return 0.5
    class Full(Plan):
      def price(self): return 1
    class Staff(Full):
      def price(self): return super(Full, self).price()
    post(Staff().price())
    """)
    == [:binary]
}

test "a generator that's passed to a function may run later" {
  expect faults("x = 1; fees = enumerate(x for _ in term); x = 0.5\nfor _, fee in fees: post(fee)")
    == [:binary]
}

test "each call of a function has generators of its own" {
  expect faults("""
    def total(fees): return sum(fees)
    def scaled(fee): return total(fee * n for n in [1, 2])
    scaled(rate()); post(scaled(tuition()))
    """)
    == []
}
