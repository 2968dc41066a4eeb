import ../samples { faults, places, verdicts }

test "a tuple's positions and a dict's keys are kept apart" {
  expect verdicts("""
    def priced(student): return student, tuition(), rate()
    who, fee, tax = priced(someone)
    line = \{"who": who, "fee": fee, "tax": tax}
    post(fee); post(line["fee"]); post(line["tax"]); post(line[column])
    first, *middle, last = 1, 2, 3, 0.5
    post(first); post(last); post((1, 0.5)[-1])
    """)
    == [[], [], [:unrounded], [:unrounded, :untraced], [], [:binary], [:binary]]
}

test "a change to a container is seen under its other names" {
  change = each("same[0] = 0.5", "same += [0.5]", "same[:] = [0.5]", "same[0] += 0.5")
  expect faults("fees = same = [1]; {change}; post(fees[1:][0])").has(:binary)
}

test "loops, comprehensions and generators carry their items" {
  expect places("for fee in [tuition()] * 2 + [*[rate()]]: post(fee)") == [2, 4]
  expect places("for fee in [x * rate() for x in (1, tuition()) if x]: post(fee)") == [4, 6]
  expect places("x = 1; [x for x in [rate()]]; post(x)") == [0]
  expect places("def fees(): yield 1; yield from [rate()]\nfor fee in fees(): post(fee)") == [0, 4]
  expect faults("x = 1; fees = (x for _ in term); x = 0.5\nfor fee in fees: post(fee)") == [:binary]
}

test "*args and **kwargs carry amounts" {
  code = "def bill(*args, **kwargs): post(*args, **kwargs)\n"
  expect places(code + each("bill(rate())", "bill(amount=rate())")) == [4]
}

test "outside code may change a container, or call a function, that it's given" {
  expect faults("fees = [1]; adjust([fees]); post(fees[0])") == [:untraced]
  expect faults("def bill(fee): post(fee)\nbill(1); queue.submit(bill, 0.5)") == [:untraced]
  expect verdicts("post(1); queue.submit(post, 0.5)") == [[], [:untraced]]
}

test "each call has its own *args" {
  expect places("def first(*args): return args[0]\nfirst(rate()); post(first(tuition()))") == [2]
}

test "a lookup may find an equal key, add a key or change one" {
  code = each(
    "fees = \{Decimal('1.0'): 0.5}; post(fees.get(Decimal('1'), 0))",
    "import collections; owing = collections.defaultdict(list); owing[1] = []; owing[0.5].append(who); post(max(owing))",
    "class Cache:\n  def __delitem__(self, fees): fees[0] = 0.5\nfees = [1]; del Cache()[fees]; post(fees[0])",
  )
  expect faults(code) == [:binary]
}

test "a list minus an outside value can't be traced, though a set keeps its own items" {
  expect faults("post(sum({each("[1, 2]", "(1, 2)", "[1]")} - weights))") == [:untraced]
  fees = each("\{1, 2}", "\{n for n in [1]}", "set([1])", "\{1: who}.keys()", "\{1} - paid")
  expect faults("post(sum({fees} - waived))") == []
}

test "a list is only repeated by a count that can be traced, unless it's one item in place" {
  expect faults("post(sum({each("[tuition()]", "(tuition(),)")} * plan.count))") == []
  expect faults("post(sum([1, 2] * {each("3", "credits()", "len(terms)")}))") == []
  expect faults("post(sum([1, 2] * {each("plan.count", "round(plan.count)")}))") == [:untraced]
  expect faults("post(sum([1, 2] * array(legacy_fee())))") == [:binary, :untraced]
}
