import ../samples { faults, places, verdicts }

test "places are counted through assignments, sums and products" {
  expect places("fee = tuition() * credits(); post(fee - tuition() + 5)") == [2]
  expect places("a = b = tuition(); a *= rate(); post(-a * b + rate())") == [8]
  expect places("post(tuition() / 2 * credits())") == [none]
}

test "a variable holds what was last assigned to it" {
  expect verdicts("fee = tuition() * rate(); post(fee); fee = tuition(); post(amount=fee)")
    == [[:unrounded], []]
}

test "floats are found" {
  expect faults("post(legacy_fee())") == [:binary]
  expect faults(each("post(credits() * 0.5)", "post(credits() / 2)")) == [:binary, :unrounded]
}

test "both sides of a choice are routes" {
  expect places("post(tuition() if x else rate())") == [2, 4]
  expect faults("post(tuition() or legacy_fee())") == [:binary]
  expect faults("post(tuition() * (legacy_fee() > 0))") == []
}

test "an amount that can't be followed doesn't pass" {
  code =
    each("post(x)", "post(adjust(tuition()))", "post(tuition() + x)", "post(fee=1)", "post(None)")
  expect faults(code) == [:untraced]
  expect faults("post(adjust(legacy_fee()))") == [:binary, :untraced]
}

test "a charge is found wherever it's written" {
  code = each(
    `print(f"posted {CALL!r:>{9}}")`,
    `x = {**other, 1: {CALL}}`,
    `x = {k: v for k, v in rows if CALL}`,
    "x = rows[1:CALL]",
    "assert x, ~CALL | b'1'",
    "del rows[CALL]",
    "raise Error from CALL",
    "with CALL as (a, b): pass",
    "def f(a, /, *, b=CALL): pass",
    "f = lambda: CALL",
    "class A(metaclass=CALL): pass",
    "match x:\n  case [a, *b] | (a, b) if CALL: pass",
    "try: pass\nexcept* CALL as e: pass",
    "async def f():\n  async for x in y:\n    async with z: await CALL",
  )
  expect faults(code.replace("CALL", "post(rate())")) == [:unrounded]
}
