// Decimal's context: the precision and the default mode that the audited code may set.
part of tracer

// `getcontext()` returns an unknown object, so `getcontext().prec = 6` is stored as a stray
// attribute, like any other object's `prec`. Calls that set the context store to the same cells.
const context_precision = Cell.stray_attribute("prec")
const context_rounding = Cell.stray_attribute("rounding")

// The digits that a Decimal holds by default.
const decimal_precision = 28

// Notes the mode and precision that an outside call may give to decimal's context.
fn Tracer.note_context(edit self, site: ExpressionId, name: Str, arguments: Arguments) {
  if not name.starts_with("decimal.") { return }

  for thing, _ in union([arguments.receiver] + arguments.all()).things {
    if thing is :named("decimal.BasicContext" | "decimal.ExtendedContext") {
      @store(context_precision, @literal(site, Amount(:int, 0), :integer(9)))
    }
  }

  if name is not "decimal.Context" | "decimal.setcontext" | "decimal.localcontext" { return }
  if arguments.all().is_empty() { return }

  @store(context_rounding, @untraced(site).value())
  position: Int? = if name == "decimal.Context" { 0 } else { none }
  if arguments.find(position, "prec") is some(digits) { @store(context_precision, digits) }
}

// Whether any code may have changed the mode that a Decimal is rounded in by default.
fn Tracer.is_default_mode_changed(self) -> Bool { not @load(context_rounding).things.is_empty() }

// Once any code lowers `getcontext().prec`, any sum or product of Decimals may be rounded. So where
// a Decimal is charged or turned into something else, it gains a route that says so.
fn Tracer.final_routes(edit self, site: ExpressionId, given: Value) -> List<Route> {
  var routes = @routes(site, given)
  precisions = @routes(site, @load(context_precision))
  low = precisions.first_where(
    route => not (route.integer() is some(digits) and digits >= decimal_precision)
  ) else return routes
  for route in routes.filter(each => each.amount.kind == :decimal) {
    cut = Amount { ..route.amount, history: History { ..route.amount.history, was_untraced: true } }
    routes.push(@record(site, :cut_short, cut, [route, low]))
  }

  routes
}
