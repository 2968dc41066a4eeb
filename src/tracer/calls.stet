// Evaluates a call: works out what's being called, and hands it to the code for that kind of
// callee.
part of tracer

fn Tracer.evaluate_call(
  edit self,
  edit frame: Frame,
  site: ExpressionId,
  callee: ExpressionId,
  written: [Argument],
) -> Value {
  program = copy @program
  if program.expressions[callee].form is :attribute(owner, name) {
    receivers = @evaluate(edit frame, owner)
    return @call_method(site, receivers, name, @evaluate_arguments(edit frame, written))
  }

  function = @evaluate(edit frame, callee)
  arguments = @evaluate_arguments(edit frame, written)
  if function.things.has(:named("builtins.super"))
      and @parents(frame, site, arguments) is some(parents) {
    return parents
  }

  if function.things.any((thing, _) => thing is :named(name) and sees_locals(name)) {
    @release(site, union(frame.variables?.values() else []))
  }

  if not function.is_unset() { @resolved_calls.add(site) }
  @call_if_unset(site, arguments)
  @call(site, function, arguments)
}

fn sees_locals(name: Str) -> Bool {
  name is "builtins.locals" | "builtins.eval" | "builtins.exec"
}

fn Tracer.call(edit self, site: ExpressionId, callee: Value, arguments: Arguments) -> Value {
  var results = Value()
  for thing, _ in callee.things {
    results.join(match thing {
      :nothing => Value()
      :function(function) => @call_function(site, function, arguments)
      :named(name) => @call_named(site, name, arguments)
      :method(function, receiver) => @call_function(site, function, arguments, receiver.value())
      :class(_) | :number(_, _) | :object(_) | :parent(_, _) => @call_object(site, thing, arguments)
    })
  }

  results
}

fn Tracer.call_object(edit self, site: ExpressionId, callee: Thing, arguments: Arguments) -> Value {
  @unless_circular(site, callee, (edit tracer) => {
    if callee is :class(class) { return tracer.construct(site, class, arguments) }

    own = tracer.call_special(site, Value.of(callee), ["__call__"], arguments)
    name = name_on_unknown(tracer.program.callee_name(site) else "")
    union([tracer.call_named(site, name, arguments), own])
  })
}

fn Tracer.call_named(edit self, site: ExpressionId, name: Str, arguments: Arguments) -> Value {
  owner = name.cut_last('.').0
  is_in_module = owner == "builtins" or @imported.has(owner)
  counted = @counted_arguments(name, arguments)
  own = if is_in_module { Value() } else { @call_namesakes(site, policy.last_word(name), counted) }

  charges = @charges_of(:named(name))
  for charge in charges {
    @post(site, charge, @unseen_amount(charge, name, counted, may_be_own: not is_in_module))
  }

  union([@call_unseen(site, name, arguments, is_charge: not charges.is_empty()), own])
}

// What a function whose definition isn't in the audited code does and returns.
fn Tracer.call_unseen(
  edit self,
  site: ExpressionId,
  name: Str,
  arguments: Arguments,
  is_charge: Bool,
) -> Value {
  sources = @policy.sources_named(name)
  if not sources.is_empty() { return @supply(site, sources) }
  if is_charge { return @untraced(site).value() }

  result = @call_number_function(site, name, arguments)
    else @call_container_function(site, name, arguments)
    else @call_lookup(site, name, arguments)
    else @call_observer(site, name)
    else @call_outside(site, name, arguments)
  union([result, @call_builtins_method(site, name, arguments)])
}

fn Tracer.supply(edit self, site: ExpressionId, sources: [Source]) -> Value {
  union(sources.map(source => {
    places: Int? = if source.kind == :int { 0 } else { source.places }
    @record(site, :supplied, Amount(source.kind, places)).value()
  }))
}
