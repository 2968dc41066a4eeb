const whole = Amount(:int, 0)
const cents = Amount(:decimal, 2)
const rate = Amount(:decimal, 4)

test "a sum has the places of its longer side, and a product those of both" {
  expect cents.combined(each(:add, :subtract, :remainder), rate) == Amount(:decimal, 4)
  expect cents.combined(:multiply, rate) == Amount(:decimal, 6)
  expect whole.combined(:multiply, cents) == cents
  expect rate.raised(whole, 3) == Amount(:decimal, 12)
}

test "places are unknown from a division until a rounding" {
  share = cents.combined(:divide, whole).combined(:add, cents)
  expect share == Amount(:decimal, none)
  expect share.rounded(2, :half_up)
    == Amount(:decimal, 2, History { roundings: :once, mode: :half_up })
}

test "dividing one int by another makes a float" {
  expect whole.combined(:divide, whole) == Amount(:float, none)
  expect whole.raised(whole, -2) == Amount(:float, none)
  expect whole.raised(whole, none) == Amount(:float, none)
}

test "floor division and int() are roundings" {
  expect whole.combined(:floor_divide, whole)
    == Amount(:int, 0, History { roundings: :once, mode: :floor })
  expect cents.combined(:floor_divide, whole).history == History { roundings: :once, mode: :down }
  expect cents.converted(:int).history == History { roundings: :once, mode: :down }
  expect whole.converted(:int) == whole
}

test "a float that's converted back is still remembered" {
  float = cents.converted(:float)
  expect float.converted(:text).converted(:decimal)
    == Amount(:decimal, 2, History { was_binary: true })
  expect float.converted(:decimal) == Amount(:decimal, none, History { was_binary: true })
}

test "a rounding counts only if it can change the amount" {
  line = rate.rounded(2, :half_up)
  expect line.combined(:add, line).rounded(2, :down) == line
  expect line.combined(:multiply, rate).rounded(2, :half_up).history.roundings == :twice
  expect rate.rounded(3, :half_up).rounded(2, :half_up).history.roundings == :twice
}

test "lines that were rounded in different modes have no mode in common" {
  expect rate.rounded(2, :half_up).combined(:add, rate.rounded(2, :down)).history.mode is none
  expect cents.combined(:add, rate.rounded(2, :down)).history.mode == :down
}
