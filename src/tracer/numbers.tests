import ../samples { faults, places }

test "decimal literals and powers have exact places" {
  expect places("post(Decimal('1.050') * tuition())") == [5]
  expect places(each("post(rate() ** 3)", "post(pow(rate(), 3))")) == [12]
  expect places("post(rate() ** credits())") == [none]
  expect places("post(Decimal(credits()).scaleb(-2))") == [2]
}

test "a whole number gains places when it's formatted, or written as a float" {
  expect places(`post(Decimal(f"{credits():.3f}"))`) == [3]
  expect places("post(Decimal(str(float(credits()))) * tuition())") == [3]
}

test "one rounding to cents passes, however it's written" {
  rounding = each(
    "x.quantize(CENT)",
    "x.quantize(Decimal(10) ** -2)",
    "x.quantize(exp=decimal.Decimal('1e-2'), rounding=decimal.ROUND_HALF_EVEN)",
    "x.quantize(CENT, 'ROUND_HALF_EVEN')",
    "abs(round(x, 2))",
    "round(x.quantize(CENT), ndigits=2)",
    `Decimal(f"{x:.2f}")`,
    "round(x)",
    "Decimal(format(x, '.2f'))",
  )
  expect faults("x = tuition() / 3; post({rounding})") == []
}

test "a float's history survives every way back to decimal" {
  expect faults("post(Decimal(str(float(tuition()))))") == [:binary]
  expect faults("post(Decimal(str(round(legacy_fee() * 1.1, 2))))") == [:binary]
  expect faults("post((tuition() * Decimal(0.1)).quantize(CENT))") == [:binary]
  expect faults("post(Decimal('%.2f' % tuition()))") == [:binary]
  expect faults("post(round(math.sqrt(tuition())))") == [:binary]
  expect faults("post(Decimal.from_float(legacy_fee()))") == [:binary, :unrounded]
  expect faults("post(legacy_fee().hex())") == [:binary, :untraced]
}

test "a second rounding is found" {
  expect faults("post(round(round(tuition() / 3, 3), 2))") == [:rounded_twice]
  expect faults("post(((tuition() / 3).quantize(CENT) * rate()).quantize(CENT))")
    == [:rounded_twice]
}

test "rounding to too many places, or to an unknown number, leaves an amount unrounded" {
  rounding = each("round(x, 3)", "round(x, n)", "x.quantize(step)", "x.quantize(Decimal(0.01))")
  expect faults("x = tuition() / 3; post({rounding})") == [:unrounded]
}

test "a rounding in another mode, or an unknown one, breaks the policy" {
  rounding = each(
    "x.quantize(CENT, decimal.ROUND_HALF_UP)",
    "x.quantize(CENT, rounding=mode)",
    "x.quantize(CENT, context=ours)",
    "x.to_integral_value(decimal.ROUND_UP)",
    "int(x)",
    "math.ceil(x)",
    "x // 1",
  )
  expect faults("x = tuition() / 3; post({rounding})") == [:wrong_mode]
}

test "rounding doesn't make up for an unknown origin" {
  expect faults("post(Decimal(row.fee).quantize(CENT))") == [:untraced]
}

test "no decimal passes once the code lowers decimal's precision" {
  expect faults("decimal.getcontext().prec = 50; post(tuition() * 3)") == []

  change = each("decimal.getcontext().prec = 2", "decimal.setcontext(decimal.Context(prec=6))")
  expect faults("{change}; post(tuition() * 3)") == [:untraced]
}

test "the code's own round or format isn't taken for Python's" {
  expect faults("def round(x, n): return x\npost(round(rate(), 2))") == [:unrounded]
  expect faults("def format(x, n): return x\npost(format(rate(), '.2f'))") == [:unrounded]
}

test "a lower precision is noticed however it's set, and whatever the decimal becomes" {
  code = each(
    "from decimal import *; setcontext(Context(prec=4)); post(tuition() * 3)",
    "decimal.setcontext(decimal.Context(4)); post(tuition() * 3)",
    "decimal.setcontext(decimal.BasicContext); post(tuition() * 3)",
    "decimal.getcontext().prec = 4; post(str(tuition() * 3))",
  )
  expect faults(code) == [:untraced]
}

test "a context gives the mode when the rounding is None" {
  expect faults("post(rate().quantize(CENT, None, ours))") == [:wrong_mode]
}

test "a cent may be made from a named number of places" {
  cent = each("Decimal(10) ** -PLACES", "Decimal(1).scaleb(-PLACES)")
  expect faults("PLACES = 2; post(rate().quantize({cent}))") == []
}

test "an exponent's signs give the same places on a name as on a literal" (
  n: i8,
  negations: [Bool; 3],
) {
  signs = negations.map(is_minus => if is_minus { "-" } else { "+" }).join("")
  exponent = if negations.count(is_minus => is_minus) % 2 == 0 { Int(n) } else { -Int(n) }
  expect places("N = {n}; post(tuition().scaleb({signs}{each("N", "({n})")}))") == [2 - exponent]
}

test "a normalized amount keeps its places, and is one route with its original" {
  expect places("fee = tuition(); post(fee if whole else fee.normalize())") == [2]
  expect faults("post(rate().normalize().quantize(CENT))") == []
  expect faults("post(rate().quantize({each("Decimal(str(0.01))", `Decimal(f"{0.01:.2f}")`)}))")
    == []
}

test "zeros are known from a power of ten or from padding, wherever they're carried" {
  code = each(
    "post(int(fee * {each("100", "-1000", "Decimal(100)", "Decimal('100.00')", "Decimal('1.0E2')", "10 ** 2")}))",
    "SCALE = 100\ndef in_cents(x): return x * Decimal(SCALE)\npost(math.ceil(in_cents(fee)))",
    "post(int(fee * 10 * credits() * 10 + 5))",
    "post(int(sum(each * 100 for each in [fee, fee])))",
    "total = fee * 100\nwhile due: total = total * 10 + 100 * fee\npost(int(total))",
    "post(round(round(fee, 4) - fee, 2))",
    `post(int(Decimal(f"{credits():.2f}")))`,
  )
  expect faults("fee = round(rate(), 2)\n{code}") == []
}

test "a rounding counts unless the digits that it drops are known to be zeros" {
  factor = each(
    "10",
    "200",
    "Decimal('1.00')",
    "(100 if whole else 1)",
    "(100 + 1)",
    "round(credits(), 2)",
  )
  code = each(
    "post(int(fee * {factor}))",
    "for n in range({each("100", "100, 1000")}): post(int(fee * n))",
    "post(int(fee * int('100', 7)))",
    "post(int(fee * credits() ** 100))",
    "post(int(fee * 100 {each("/ 1", "% 7")}))",
    "total = fee * 100\nwhile due: total += fee\npost(int(total))",
  )
  expect faults("fee = round(rate(), 2)\n{code}") == [:rounded_twice, :wrong_mode]
}

test "a float has no known zeros, and is still reported after a power of ten" {
  expect faults(
    "post(int({each("legacy_fee() * 100", "float(tuition() * 100)", "tuition() * 100.0")}))"
  ) == [:binary, :wrong_mode]
  expect faults("post(int(Decimal(str(legacy_fee())) * 100))") == [:binary]
}

test "known zeros change neither the places nor the routes of a charge" {
  expect places("post(tuition() * 100 if whole else tuition())") == [2]
  expect places("fee = rate() * 1000\nwhile due: fee *= 10\npost(fee)") == [4]
  expect places("a = b = rate() * 100; c = rate()\nwhile due: a = b; b = c\npost(a)") == [4]
  expect faults("post(rate() * 100)") == [:unrounded]
}
