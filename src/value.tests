fn whole(n: Int) -> Thing { :number(Amount(:int, 0), :integer(n)) }

test "a long table of constants stays small, and still covers them all" {
  var prices = Value()
  for n in 0..1000 { prices.add(whole(n)) }
  prices.add(:number(Amount(:text, 3), :string("0.125")))
  expect prices.things.size == max_constants + 2
  expect prices.covers(whole(999)) and prices.covers(:number(Amount(:text, 3), none))
  expect not prices.covers(:number(Amount(:float, 0), none))
}
