test "the nearest match is imported" {
  modules = Modules(["fall.run", "fall.fees", "spring.fees", "tools.check"])
  expect modules.resolve(0, 0, "fees") == ["fall.fees"]
  expect modules.resolve(3, 0, "fees") == ["fall.fees", "spring.fees"]
  expect modules.resolve(0, 0, "vendor.fees") == ["vendor.fees"]
}

test "a package may share its name with the folder above it, or with a module in it" {
  modules = Modules(["billing.billing.run", "billing.billing.__init__", "billing.billing.billing"])
  expect modules.resolve(0, 0, "billing") == ["billing.billing"]
  expect modules.resolve(each(0, 1), 1, "billing") == ["billing.billing.billing"]
}

test "a module inside a package doesn't hide one of Python's" {
  modules = Modules(["app.run", "app.util.__init__", "app.util.json", "app.util.decimal"])
  expect modules.resolve(0, 0, "json") == ["json"]
  expect modules.resolve(2, 0, "decimal") == ["decimal"]
}
