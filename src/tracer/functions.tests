import ../samples { faults, places, verdicts }

test "a helper is traced with each caller's own amounts" {
  expect verdicts("""
    def cents(x, step=CENT): return x.quantize(step)
    def bill(student):
      post(cents(tuition(student) * rate()))
      post(cents(Decimal(legacy_fee())))
      post(cents(cents(tuition() / 3) * rate()))
      post(cents(step=Decimal("0.001"), x=rate()))
    """)
    == [[], [:binary], [:rounded_twice], [:unrounded]]
}

test "each return is a route" {
  expect places("""
    def fee(student):
      if student.is_staff: return 0
      if student.is_resident: return tuition()
      if student.is_enrolled: return tuition() * rate()
    post(fee(someone))
    """)
    == [0, 2, 6]
}

test "a charge in a helper is judged by all of its callers" {
  code = "def bill(fee): post(fee)\ndef fall(): bill(tuition())\n"
  expect faults(code) == []
  expect faults(code + "def spring(): bill(rate())") == [:unrounded]
}

test "a function that nothing calls may be given anything" {
  expect faults("def bill(fee): post(fee)") == [:untraced]
  expect faults("def bill(fee=0.5): post(fee)") == [:binary, :untraced]
  expect faults("""
    def bill(fee): post(fee)
    def ping(): bill(rate()); pong()
    def pong(): ping()
    """)
    == [:unrounded]
}

test "the policy's functions may be part of the audited code" {
  expect verdicts("""
    def post(student, amount): database.insert(student, amount)
    def tuition(): return database.lookup()
    def credits(): return round(database.lookup() * 1.5)
    post(someone, tuition())
    post(someone, credits())
    """)
    == [[], [:binary, :untraced]]
}

test "globals and captured variables hold whatever any function gives them" {
  expect verdicts("""
    FEE = TAX = Decimal("5.00")
    def bill(): post(FEE); post(TAX)
    def reload():
      global TAX
      TAX = 0.5
    def outer():
      fee = tuition()
      def spoil():
        nonlocal fee
        fee = rate()
      spoil()
      post(fee)
      post((lambda: CENT)())
    """)
    == [[], [:binary], [:unrounded], []]
}

test "recursion is followed, and ends" {
  expect verdicts("""
    def total(n): return total(n - 1) + tuition() if n else 0
    def grown(fee, n): return grown(fee * rate(), n - 1) if n else fee
    def rotate(a, b, c): return rotate(b, c, a) if again else a
    post(total(9)); post(grown(tuition(), 9)); post(rotate(1, 2, 0.5))
    """)
    == [[], [:unrounded], [:binary]]
}

test "helpers that each call the next one twice are traced quickly" {
  var code = "def f0(x): return x\n"
  for n in 1..=60 { code.add("def f{n}(x): return f{n - 1}(x) + f{n - 1}(x)\n") }
  expect verdicts(code + "post(f60(tuition())); post(f60(rate()))") == [[], [:unrounded]]
}

test "pooling a costly function's calls loses no route" {
  var code = "def bill(fee):\n" + "  fee = fee + 1\n".repeat(400) + "  post(fee)\n  return fee\n"
  for n in 0..20 { code.add("bill({n})\n") }
  expect verdicts(code + "post(bill(rate()))") == [[:unrounded], [:unrounded]]
}

test "a repeated call sees what was stored since the first one" {
  expect faults("""
    fees = [1]
    def last(): return fees[-1]
    def bill(): post(last())
    bill(); fees.append(0.5); bill()
    """)
    == [:binary]
}
