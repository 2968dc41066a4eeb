fn parsed(code: Str) -> Program { Python.parse([copy code.bytes], keep_going: false) }

fn Program.scope_named(self, name: Str) -> ScopeId {
  @scopes.find_where(scope => scope.name == name) else panic("no such scope")
}

test "an expression keeps its place and its spelling" {
  program = parsed("# Frais\né = 1; fee * rate")
  expect program.expressions.last() is some(Expression {
    line: 2,
    code: "fee * rate",
    form: :arithmetic(_, :multiply, _, false),
    ..,
  })
}

test "a literal's places are counted as Decimal counts them" {
  expect parsed("'12.500'").expressions.last()?.form == :string("12.500", 3, 0)
  expect parsed("'1e-4'").expressions.last()?.form == :string("1e-4", 4, 0)
  expect parsed("'NaN'").expressions.last()?.form == :string("NaN", none, 0)
  expect parsed("0.075").expressions.last()?.form == :fraction(3)
  expect parsed("-2").expressions.last()?.form == :integer(-2, 0)
  expect parsed("9".repeat(30)).expressions.last()?.form == :integer(none, 0)
}

test "each way of formatting a number to fixed places is recognized" {
  code = each(`f"{x:.2f}"`, `"{:.2f}".format(x)`, `"%.2f" % x`)
  expect parsed(code).expressions.last()?.form is some(:formatted(_, some(2)))
}

test "a name belongs to the scope that Python gives it" {
  program = parsed("""
    rate = 1
    class Bill:
      rate = 2
      def total(self, fee):
        global count
        count = [line for line in rate]
        def add():
          nonlocal fee
          fee = 1
    """)
  total = program.scope_named("Bill.total")
  expect program.owner(total, "rate") == 0 and program.owner(total, "count") == 0
  expect program.owner(program.scope_named("Bill.total.add"), "fee") == total
  expect program.owner(total, "line") is none and program.owner(total, "round") is none
}

test "code that Python can't read is refused" {
  expect Python.parse([[], copy "x = 1\ny = = 2".bytes], keep_going: false) fails Unreadable {
    file: 1,
    line: some(2),
    ..,
  }

  expect Python.parse([[each<u8>(0, 0xff)]], keep_going: false) fails Unreadable { .. }
  expect parsed("x = 1" + " + 1".repeat(100_000)) fails Unreadable { .. }
}

test "odd code that Python accepts is read" {
  _ = Python.parse([concat(["# coding: latin-1\nx = '", [0xa3], "'\n"])], keep_going: false)
  _ = Python.parse([concat([[0xef, 0xbb, 0xbf], "x = 1\r\ny = 2\rz = 3"])], keep_going: false)
  _ = parsed(`x = "\ud800"`)
  _ = parsed("x = 1" + " + 1".repeat(2500))
}

test "a file that's left out keeps its reason, and none of its code" {
  broken = each<List<u8>>(
    concat(["x = = 1"]),
    concat(["x = 1", [0]]),
    concat(["# coding: unheard-of\n"]),
    concat(["x = 1\n\n\n# ", [0xff]]),
    // These are only refused partway through, with scopes still open.
    concat(["def f():\n  def g():\n    nonlocal fee\nclass A:\n  x = [(yield) for fee in fees]"]),
    concat(["def f():\n  post(1)\n  return [1", " + 1".repeat(9000), " for fee in fees]"]),
  )
  good = concat(["def f():\n  def g():\n    fee = rate\npost(fee)"])
  program = Python.parse([good, broken, good], keep_going: true)

  [:parsed(_), :left_out(problem), :parsed(_)] = program.modules else panic("expected one left out")
  expect Python.parse([good, broken], keep_going: false) fails Unreadable {
    file: 1,
    line: problem.line,
    reason: problem.reason,
  }

  expect problem.file == 1
  expect program.expressions.all(expression => expression.file != 1)

  // An empty file adds just its own scope, and that scope's site.
  with_empty = Python.parse([good, [], good], keep_going: false)
  expect program.statements.size == with_empty.statements.size
  expect program.scopes.map(scope => (scope.file, scope.name, scope.locals))
    == with_empty.scopes
      .filter(scope => scope.file != 1)
      .map(scope => (scope.file, scope.name, scope.locals))
}
