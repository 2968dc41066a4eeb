import ../samples { faults, places }

test "a total of lines that were each rounded once passes" {
  expect faults("""
    lines = []
    for course in courses: lines.append((tuition() * rate()).quantize(CENT))
    print(lines)
    post(sum(sorted(lines, key=lambda line: -line), Decimal(0)).quantize(CENT))
    """)
    == []
}

test "an amount is followed through Python's own functions" {
  expression = each(
    "max(x, x)",
    "min([x])",
    "max([], default=x)",
    "next(iter(reversed(list((x,)))))",
    "next(filter(None, [x]))",
    "next(enumerate([x]))[1]",
    "next(enumerate(iterable=[x]))[1]",
    "next(zip([1], [x]))[1]",
    "next(map(lambda n: n * x, range(3)))",
    "dict(dict(a=x, b=1))['a']",
    "dict([('a', x)]).copy().get('a')",
    "dict().get('a', x)",
    "dict().setdefault('a', x)",
    "list(dict(a=x).values()).pop()",
    "list(dict(a=x).items())[0][1]",
    "divmod(x, 3)[1]",
  )
  expect places("x = rate(); post({expression})") == [4]
}

test "a float is found however it gets into a total" {
  change = each("append(0.5)", "insert(0, 0.5)", "extend([0.5])")
  expect faults("fees = [1]; fees.{change}; post(round(sum(fees), 2))") == [:binary]
  expect faults("post(round(math.fsum([tuition()]), 2))") == [:binary]

  code = "import collections; owed = collections.defaultdict(KIND); owed[who] += 1; post(round(owed[who], 2))"
  expect faults(code.replace("KIND", "float")) == [:binary]
  expect faults(code.replace("KIND", "Decimal")) == []
}

test "a product of any number of rates has unknown places" {
  expect places("post(math.prod(rate() for month in term))") == [0, 4, none]
}

test "logging a list doesn't change it, but an unknown method may" {
  expect faults("import logging; fees = [1]; logging.getLogger().info('%s', fees); post(fees[0])")
    == []
  expect faults("fees = [1]; '\{}'.format(fees); post(fees[0])") == []
  expect faults("fees = [1]; add = fees.append; add(0.5); post(fees[0])") == [:untraced]
}

test "a range keeps the history of its bounds" {
  expect faults("for n in range(round(legacy_fee())): post(n)") == [:binary]
}

test "no argument of Python's own functions is overlooked" {
  code = each(
    "post(dict(dict(fee=1), **dict(fee=0.5))['fee'])",
    "for n, _ in enumerate(term, round(legacy_fee())): post(n)",
  )
  expect faults(code) == [:binary]
}
