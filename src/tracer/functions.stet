// Calls of the audited code's own functions.
part of tracer

fn Tracer.define_function(edit self, edit frame: Frame, function: ScopeId) -> Value {
  for preset in @program.scopes[function].parameters.filter_map(parameter => parameter.preset) {
    @store(:preset(preset), @evaluate(edit frame, preset))
  }

  Value.of(:function(Function { scope: function, made_by: @caller }))
}

fn Tracer.full_name(self, id: ScopeId) -> Text {
  scope = @program.scopes[id]
  module = @modules.name(scope.file)
  if scope.kind == :module { module } else { "{module}.{scope.name}" }
}

// Calls a function or a class as code outside the audit might, with any arguments.
fn Tracer.call_from_outside(edit self, id: ScopeId) {
  site = @program.scopes[id].site
  anything = Arguments { is_from_outside: true }
  if @program.scopes[id].kind == :class_body {
    _ = @construct(site, id, anything)
  } else {
    // It isn't a charge in the audited code, even if the function is one that posts them, or a
    // wrapper of one.
    is_call = @program.scopes[id].name.ends_with(".__call__")
    owner = if is_call { @program.class_of(id) else id } else { id }
    start: Wrapping? = if @wrapper_scopes.has(owner) {
      Wrapping { function: owner, site }
    } else {
      none
    }

    _ = @with_wrapping(start, (edit tracer) => {
      values = tracer.parameter_values(id, anything, tracer.any_receiver(id))
      tracer.run_call(Function { scope: id }, values)
    })
  }
}

fn Tracer.call_function(
  edit self,
  site: ExpressionId,
  function: Function,
  arguments: Arguments,
  receiver: Value? = none,
) -> Value {
  sources = @policy.sources_named(@full_name(function.scope))
  wrapped = @call_wrappers(site, function, arguments, receiver)

  // A source's own body is looked at even so, since its decorators may hide what that returns.
  if sources.is_empty() and wrapped is some(results) { return results }

  // The bare function's body runs for the call of its wrappers.
  returned = @with_caller(@wrapping_of(function)?.site else site, (edit tracer) => {
    values = tracer.parameter_values(function.scope, arguments, receiver)
    if wrapped is none {
      tracer.post_if_charge(site, function, arguments, values, is_bound: receiver is not none)
    }

    if function.is_bare {
      tracer.run_bare(function, values)
    } else {
      tracer.run_call(function, values)
    }
  })

  if sources.is_empty() { return @carried(site, :returned, returned) }

  union([@supply(site, sources), @source_floats(site, function.scope, returned, wrapped)])
}

// A bare function's body is no part of its wrappers.
fn Tracer.run_bare(edit self, function: Function, values: [Value]) -> Value {
  body = Function { ..function, is_bare: false }
  @with_wrapping(none, (edit tracer) => tracer.run_call(body, values))
}

// A quicker call, for a method that's only one of many that may be meant. Its body is traced with
// its other pooled calls, and a source's own amount is left to `call_unseen`. Unlike
// `call_function`, it fills the parameters before the wrappers run, and keeps the current caller.
fn Tracer.call_pooled(
  edit self,
  site: ExpressionId,
  function: Function,
  arguments: Arguments,
  receiver: Value?,
  is_source: Bool,
) -> Value {
  values = @parameter_values(function.scope, arguments, receiver)
  wrapped = @call_wrappers(site, function, arguments, receiver)
  if wrapped is none {
    @post_if_charge(site, function, arguments, values, is_bound: true)
  }

  if not is_source { return wrapped else @pool(function, values) }

  @source_floats(site, function.scope, @pool(function, values), wrapped)
}

// The policy is believed about a source, except that it can't hide a float that's in plain sight,
// in what its body or its wrappers returned.
fn Tracer.source_floats(
  edit self,
  site: ExpressionId,
  source: ScopeId,
  returned: Value,
  wrapped: Value?,
) -> Value {
  union([@floats_returned(site, returned), @floats_wrapped(site, source, wrapped else Value())])
}

fn Tracer.floats_returned(edit self, site: ExpressionId, returned: Value) -> Value {
  @carried(site, :returned, returned.floats())
}

fn Tracer.parameter_values(
  edit self,
  function: ScopeId,
  take arguments: Arguments,
  receiver: Value?,
) -> List<Value> {
  program = copy @program
  parameters = program.scopes[function].parameters
  if receiver is some(first) { arguments.positional.insert(0, first) }
  List.filled_by(parameters.size, index => @argument_for(parameters, index, arguments))
}

fn Tracer.argument_for(
  edit self,
  parameters: [Parameter],
  index: Int,
  arguments: Arguments,
) -> Value {
  parameter = parameters[index]
  if parameter.kind is :extra_positional | :extra_named {
    return @extra_arguments(parameters, index, arguments)
  }

  if parameter.kind != :keyword_only and arguments.positional.get(index) is some(given) {
    return given
  }

  if parameter.takes_keyword() and arguments.named.get(parameter.name) is some(given) {
    if arguments.optional.has(parameter.name) and parameter.preset is some(preset) {
      return union([given, @load(:preset(preset))])
    }

    return given
  }

  var options = arguments.spread?.items else Value()
  if parameter.preset is some(preset) { options.join(@load(:preset(preset))) }
  if arguments.is_from_outside or (parameter.preset is none and arguments.spread is none) {
    options.add_route(@untraced(parameter.site))
  }

  options
}

// The container that *args or **kwargs gets.
fn Tracer.extra_arguments(
  edit self,
  parameters: [Parameter],
  index: Int,
  arguments: Arguments,
) -> Value {
  site = parameters[index].site
  var unplaced = arguments.spread?.items else Value()
  if arguments.is_from_outside { unplaced.add_route(@untraced(site)) }
  if parameters[index].kind == :extra_positional {
    extras = arguments.positional[min(index, arguments.positional.size)..]
    has_starred = arguments.spread?.has_starred else false
    if not (has_starred or arguments.is_from_outside) { return @new_tuple(site, extras) }

    return @new_list(site, union([union(extras), unplaced]))
  }

  dict = @object(site, :dict)
  extras = arguments.named.filter(
    (name, _) => not parameters.any(other => other.takes_keyword() and other.name == name)
  )
  @update(site, dict, Value(), extras, unplaced)
  dict.value()
}

// All that the running call of a generator yields.
fn Tracer.generator(self, function: ScopeId) -> Object {
  @object(@program.scopes[function].site, :list)
}

fn Tracer.run_body(edit self, function: Function, values: [Value]) -> Value {
  program = copy @program
  scope = program.scopes[function.scope]
  var frame = Frame { scope: function.scope, made_by: function.made_by }
  if scope.kind == :generator { frame.collector = @generator(function.scope) }
  for index, parameter in scope.parameters {
    @write_variable(edit frame, parameter.name, @carried(parameter.site, :passed, values[index]))
  }

  @reached.add(function.scope)
  @running.push(function)
  @run_block(edit frame, scope.body)
  _ = @running.pop()
  if frame.collector is some(yielded) {
    // `yield from` gets this as something unknown.
    @release(scope.site, frame.returned.take() else Value())
    return yielded.value()
  }

  // A function with no `return` may be a stub that something else replaces.
  var returned = frame.returned.take() else return @untraced(scope.site).value()
  if frame.variables is not none { returned.add(:nothing) }
  returned
}
