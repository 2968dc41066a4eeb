import ../samples { faults, places, verdicts }

test "one bad branch fails a charge" {
  expect faults("""
    fee = tuition() * rate()
    if resident: fee = fee.quantize(CENT)
    elif staff: fee = 0
    post(fee)
    """)
    == [:unrounded]
}

test "a branch that raises doesn't reach the charge" {
  expect faults("""
    fee = tuition() * rate()
    if resident: fee = fee.quantize(CENT)
    else: raise ValueError()
    post(fee)
    """)
    == []
}

test "a match without a last resort may run no arm" {
  code = "fee = rate()\nmatch plan:\n  case 1: fee = 5\n  case PATTERN: fee = 6\npost(fee)"
  expect faults(code.replace("PATTERN", "_")) == []
  expect faults(code.replace("PATTERN", each("2", "_ if late"))) == [:unrounded]
}

test "an assignment inside a condition may not happen" {
  expect places("fee = rate()\nif late and (fee := tuition()): pass\npost(fee)") == [4, 2]
}

test "many branches in a row are traced quickly" {
  expect places("fee = tuition()\n" + "if x: fee += tuition()\n".repeat(300) + "post(fee)") == [2]
}

test "a loop of sums keeps its places, and a loop of products loses count" {
  expect places("fee = 0\nwhile due: fee += rate()\npost(fee)") == [0, 4]
  expect places("fee = tuition()\nfor month in term: fee *= rate()\npost(fee)") == [2, 6, none]
}

test "interest that's rounded each month is rounded twice" {
  expect faults("""
    fee = tuition()
    for month in term: fee = (fee * rate()).quantize(CENT)
    post(fee)
    """)
    == [:rounded_twice]
}

test "a float that takes several rounds to arrive is found" {
  expect faults("""
    a = b = c = d = tuition()
    while due: post(a); a = b; b = c; c = d; d = legacy_fee()
    """)
    == [:binary]
}

test "break and continue skip the rounding below them" {
  expect faults("""
    fee = 0
    for course in courses:
      fee = rate()
      if waived: {each("break", "continue")}
      fee = fee.quantize(CENT)
    post(fee)
    """)
    == [:unrounded]
  expect faults("fee = rate()\nwhile True: fee = 1; break\npost(fee)") == []
  expect faults("fee = rate()\nwhile due: pass\nelse: fee = 1\npost(fee)") == []
}

test "an exception may come before the rounding" {
  expect verdicts("""
    try:
      try: fee = rate(); check(); fee = fee.quantize(CENT)
      finally: post(fee)
    except ValueError: post(fee)
    else: post(fee)
    """)
    == [[:unrounded], [:unrounded], []]

  code = "fee = rate()\nwith MANAGER: fee = fee.quantize(CENT)\npost(fee)"
  expect faults(code.replace("MANAGER", each("open(path)", "decimal.localcontext()"))) == []
  expect faults(code.replace("MANAGER", each("suppress(ValueError)", "transaction()")))
    == [:unrounded]
}

test "a break goes through finally" {
  expect faults("""
    while True:
      try: fee = tuition(); break
      finally: fee = float(fee)
    post(fee)
    """)
    == [:binary]
}

test "suppress is known under another name" {
  expect faults("""
    from contextlib import suppress as ignoring
    fee = rate()
    with ignoring(KeyError): check(); fee = round(fee, 2)
    post(fee)
    """)
    == [:unrounded]
}

test "a manager is known by its value, and one that's left unset may swallow" {
  code = "def bill(manager):\n  fee = rate()\n  with manager: fee = 1\n  post(fee)\n"
  expect faults(code + "from io import open as opened; bill(opened(path))") == []
  expect faults(code + each("bill(None)", "bill(open(path)); bill(lock)")) == [:unrounded]
}

test "a charge after a block that always raises is counted" {
  expect verdicts("with transaction(): raise Late()\npost(0.5)") == [[:binary]]
  expect verdicts("with open(path): raise Late()\npost(0.5)") == []
}
