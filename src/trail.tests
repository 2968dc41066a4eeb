fn Trail.add_at(edit self, site: Size, inputs: [StepId]) -> StepId {
  @add(Step { site, action: :added, amount: Amount(:int, 0), inputs })
}

test "a route lists its own steps once each, inputs first" {
  var trail = Trail()
  fee = trail.add_at(0, [])
  _ = trail.add_at(1, [fee])
  tax = trail.add_at(2, [fee])
  total = trail.add_at(3, [tax, fee])
  expect trail.leading_to(total).map(step => step.site) == [0, 2, 3]
  expect trail.add_at(2, [fee]) == tax
}
