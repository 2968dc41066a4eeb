const office = Policy {
  rounding: :half_up,
  sources: [Source { function: "fees.tuition", kind: :decimal, places: 2 }],
  charges: [Charge { function: "Ledger.post" }],
}

test "a policy is read from JSON" {
  text = `{"rounding": "half_up", "charges": [{"function": "Ledger.post"}],`
    + `"sources": [{"function": "fees.tuition", "kind": "decimal", "places": 2}]}`
  expect json.decode_strict<Policy>(text) == office
}

test "a policy with a mistake is refused" {
  text = each(
    `{"sources": [], "charges": []}`,
    `{"sources": [], "charges": [{"function": "post()"}]}`,
    `{"sources": [], "charges": [{"function": "post", "position": 0}]}`,
    `{"sources": [], "charges": [{"function": "post"}], "place": 2}`,
    `{"sources": [], "charges": [{"function": "post"}], "places": -1}`,
    `{"sources": [{"function": "f", "kind": "int", "places": 2}], "charges": [{"function": "post"}]}`,
  )
  expect json.decode_strict<Policy>(text) fails json.Error { .. }
}

test "names match by whole words, from the end" {
  expect office.sources_named(each("fees.tuition", "billing.fees.tuition")).size == 1
  expect office.sources_named(each("tuition", "old_fees.tuition", "fees.tuition.x")).is_empty()
  expect not is_short_for("Ledger.post", "Journal.post")
  expect office.charges_resembling("books.post").size == 1
}

test "each fault is named" {
  rate = Amount(:decimal, 4)
  expect office.faults(each(Amount(:decimal, 2), Amount(:int, 0), rate.rounded(2, :half_up))) == []
  expect office.faults(each(rate, Amount(:decimal, 3), Amount(:decimal, none))) == [:unrounded]
  expect office.faults(Amount(:float, 2)) == [:binary]
  expect office.faults(rate.rounded(3, :half_up).rounded(2, :half_up)) == [:rounded_twice]
  expect office.faults(rate.rounded(2, :half_even)) == [:wrong_mode]
  expect office.faults(rate.rounded(2, none)) == [:wrong_mode]
  expect office.faults(Amount(:unknown, none)) == [:untraced]
}
