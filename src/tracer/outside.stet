// What code outside the audit may do with the things that it's given.
part of tracer

// Printing and logging only look. Returns none for any other function.
fn Tracer.call_observer(edit self, site: ExpressionId, name: Str) -> Value? {
  if name == "logging.getLogger" { return @named(site, "logging.Logger") }
  if name is "builtins.print" | "builtins.type" or name.starts_with("logging.") {
    return @untraced(site).value()
  }

  none
}

fn Tracer.call_outside(edit self, site: ExpressionId, name: Str, arguments: Arguments) -> Value {
  if name is "decimal.Context" | "decimal.setcontext" | "decimal.localcontext"
      and not arguments.all().is_empty() {
    @store(:stray_attribute("rounding"), @untraced(site).value())
    if arguments.named.get("prec") is some(digits) { @store(:stray_attribute("prec"), digits) }
  }

  @hand_outside(site, [arguments.receiver] + arguments.all())
}

fn Tracer.hand_outside(edit self, site: ExpressionId, inputs: [Value]) -> Value {
  for input in inputs { @release(site, input) }
  @made_outside(site, inputs)
}

// It may call a function with anything, and put anything in a container or a field.
fn Tracer.release(edit self, site: ExpressionId, given: Value) {
  for thing, _ in given.things {
    if thing is :nothing | :number(_, _) or @pass.released.has(thing) { continue }

    // A charge function from outside is noted at each place that hands it over.
    is_outside = thing is :named(name) and @module_scope(name) is none
    if not is_outside { @pass.released.add(thing) }

    match thing {
      :nothing | :number(_, _) => {}
      :named(path) if @module_scope(path) is some(module) => {
        for name in @program.scopes[module].locals.keys().sorted() {
          @release(site, @load(:variable(module, name)))
        }
      }
      :named(name) => for charge in @policy.charges_named(name) {
        @post(site, charge, @untraced(site).value())
      }
      :function(_) | :method(_, _) | :class(_) => {
        _ = @call(site, Value.of(thing), Arguments { is_from_outside: true })
      }
      :parent(_, receiver) => @release(site, receiver.value())
      :object(object) => {
        anything = @record(site, :released, Amount(:unknown, none)).value()
        @put(object, :elsewhere, anything)
        @store(:slot(object, :keys), anything)
        @release(site, @get(object, none))
      }
    }
  }
}
