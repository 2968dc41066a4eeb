const office = Policy {
  rounding: :half_up,
  sources: [Source { function: "fees.tuition", kind: :decimal, places: 2 }],
  charges: [Charge { function: "Ledger.post" }],
}

test "a policy is read from JSON" {
  text = `{"rounding": "half_up", "charges": [{"function": "Ledger.post"}],`
    + `"sources": [{"function": "fees.tuition", "kind": "decimal", "places": 2}]}`
  expect json.decode_strict<Policy>(text) == office
}

test "a policy with a mistake is refused" {
  text = each(
    `{"sources": [], "charges": []}`,
    `{"sources": [], "charges": [{"function": "post()"}]}`,
    `{"sources": [], "charges": [{"function": "post", "position": 0}]}`,
    `{"sources": [], "charges": [{"function": "post"}], "place": 2}`,
    `{"sources": [], "charges": [{"function": "post"}], "places": -1}`,
    `{"sources": [{"function": "f", "kind": "int", "places": 2}], "charges": [{"function": "post"}]}`,
  )
  expect json.decode_strict<Policy>(text) fails json.Error { .. }
}

test "names match by whole words, from the end" {
  expect office.sources_named(each("fees.tuition", "billing.fees.tuition")).size == 1
  expect office.sources_named(each("tuition", "old_fees.tuition", "fees.tuition.x")).is_empty()
  expect not is_short_for("Ledger.post", "Journal.post")
  expect office.charges_resembling("books.post").size == 1
}

test "each fault is named" {
  rate = Amount(:decimal, 4)
  expect office.faults(each(Amount(:decimal, 2), Amount(:int, 0), rate.rounded(2, :half_up))) == []
  expect office.faults(each(rate, Amount(:decimal, 3), Amount(:decimal, none))) == [:unrounded]
  expect office.faults(Amount(:float, 2)) == [:binary]
  expect office.faults(rate.rounded(3, :half_up).rounded(2, :half_up)) == [:rounded_twice]
  expect office.faults(rate.rounded(2, :half_even)) == [:wrong_mode]
  expect office.faults(rate.rounded(2, none)) == [:wrong_mode]
  expect office.faults(Amount(:unknown, none)) == [:untraced]
}

fn with_approval(fields: Str) -> Text {
  `{"sources": [], "charges": [{"function": "post"}], "approvals": [{` + fields + `}]}`
}

test "an approval is read from JSON" {
  text = with_approval(
    `"function": "a.plan", "variable": "each", "rounding": "down", "places": 0, "reason": "Plans"`
  )
  expect json.decode_strict<Policy>(text).approvals == [
    Approval { function: "a.plan", variable: "each", rounding: :down, places: 0, reason: "Plans" },
  ]
}

test "an approval with a mistake is refused" {
  fields = each(
    `"function": "plan"`,
    `"reason": "Plans"`,
    `"function": "plan()", "reason": "Plans"`,
    `"function": "plan", "reason": ""`,
    `"function": "plan", "reason": " \t\u00a0"`,
    `"function": "plan", "reason": "Plans\n"`,
    `"function": "plan", "reason": "Payment\rplans"`,
    `"function": "plan", "reason": "Payment\u2028plans"`,
    `"function": "plan", "reason": "Plans", "variable": ""`,
    `"function": "plan", "reason": "Plans", "variable": "self.each"`,
    `"function": "plan", "reason": "Plans", "variables": "each"`,
    `"function": "plan", "reason": "Plans", "rounding": "nearest"`,
    `"function": "plan", "reason": "Plans", "places": -1`,
  )
  expect json.decode_strict<Policy>(with_approval(fields)) fails json.Error { .. }
}

const plain = Approval { function: "plan", reason: "Plans" }
const share = Amount(:decimal, none)

test "an approval covers one rounding, in its mode and within its places" {
  line = share.rounded(2, :half_up)
  expect office.covers(plain, each(line, line.combined(:add, line), share.rounded(0, :half_up)))
  expect not office.covers(
    plain,
    each(
      Amount(:decimal, 2),
      line.rounded(1, :half_up),
      share.rounded(3, :half_up),
      share.rounded(none, :half_up),
      share.rounded(2, :down),
      share.rounded(2, none),
      line.combined(:add, share.rounded(2, :down)),
      line.rounded(4, :half_up),
    ),
  )
}

test "an approval's own mode and places replace the policy's" {
  own = Approval { ..plain, rounding: :down, places: 3 }
  expect office.covers(own, share.rounded(3, :down))
  expect not office.covers(own, each(share.rounded(2, :half_up), share.rounded(4, :down)))
  expect not office.covers(Approval { ..plain, places: 0 }, share.rounded(2, :half_up))
}

test "any mode will do if neither the approval nor the policy gives one" {
  expect Policy { ..office, rounding: none }.covers(plain, share.rounded(2, each(:down, none)))
}

test "an approved amount may be rounded once more" {
  each_month = share.rounded(2, :down).approved()
  expect each_month == Amount(:decimal, 2)
  expect office.faults(each_month.combined(:multiply, share).rounded(2, :half_up)) == []
}
