// Decorators.
part of tracer

fn Tracer.define(edit self, edit frame: Frame, id: ScopeId) -> Value {
  program = copy @program
  is_class = program.scopes[id].kind == :class_body
  var defined = if is_class {
    @define_class(edit frame, id)
  } else {
    @define_function(edit frame, id)
  }

  decorators = program.scopes[id].decorators
  is_source = not @policy.sources_named(@full_name(id)).is_empty()
  if is_source or @aliased_charges.has(id) or @policy.charges.any(charge => @defines(id, charge)) {
    if not (is_class or decorators.is_empty()) { @wrap(edit frame, id) }
    return defined
  }

  var is_wrapped = false
  for decorator in reverse decorators {
    name = @evaluate(edit frame, program.without_arguments(decorator))
    if name.things.any((thing, _) => is_audited(thing)) { is_wrapped = true }
    if not is_transparent(name) {
      outside = union([defined, @untraced(decorator).value()])
      defined = @decorate(decorator, @evaluate(edit frame, decorator), defined, outside)
    }
  }

  if @is_survey and is_wrapped and not is_class { defined.join(@bare(id)) }
  defined
}

fn Tracer.bare(self, function: ScopeId) -> Value {
  Value.of(:function(Function { scope: function, made_by: @caller, is_bare: true }))
}

// Whether it's one of Python's own that leave amounts alone.
fn is_transparent(name: Value) -> Bool {
  name.things.any((thing, _) => {
    thing is :named(
      "functools.wraps" | "functools.cache" | "functools.lru_cache" | "dataclasses.dataclass"
    )
  })
}

fn is_audited(callee: Thing) -> Bool {
  callee is :function(_) | :method(_, _) | :class(_) | :object(_)
}

// A decorator from outside the audit is taken to pass arguments on, and to give `outside`.
fn Tracer.decorate(
  edit self,
  site: ExpressionId,
  decorators: Value,
  defined: Value,
  outside: Value,
) -> Value {
  union(decorators.things.map((thing, _) => {
    if is_audited(thing) { @call(site, Value.of(thing), passing([defined])) } else { outside }
  }))
}

// The name of a source or a charge function holds the function itself, so that each call of it is
// known for one. What its decorators make of it is kept aside, for those calls to go through.
fn Tracer.wrap(edit self, edit frame: Frame, id: ScopeId) {
  var wrappers = @bare(id)
  for site in reverse copy @program.scopes[id].decorators {
    wrapping = Wrapping { function: id, site }

    // One function may both make the decorator and be it, so the two calls get different sites.
    applied_at = @program.without_arguments(site)
    wrappers = @with_wrapping(wrapping, (edit tracer) => {
      decorators = tracer.own_decorators(edit frame, wrapping)
      tracer.decorate(applied_at, decorators, wrappers, outside: wrappers)
    })

    for thing, _ in wrappers.things {
      if thing is :function(wrapper) and not wrapper.is_bare { @wrapper_scopes.add(wrapper.scope) }
      if thing.receiver() is some(wrapper) { @wrapper_scopes.add(wrapper.class) }
    }
  }

  @store(:wrappers(id), wrappers)
}

// What such a function's decorator may be. One from outside isn't called, but it may stand for an
// audited one that it was given, as partial(card_fee, percent=3) does.
fn Tracer.own_decorators(edit self, edit frame: Frame, wrapping: Wrapping) -> Value {
  program = copy @program
  var decorators = @evaluate(edit frame, program.without_arguments(wrapping.site)), given = Value()
  if program.expressions[wrapping.site].form is :call(_, arguments) {
    if decorators.things.any((thing, _) => is_audited(thing)) {
      decorators = @evaluate(edit frame, wrapping.site)
    } else if arguments.first() is some(:positional(first))
        and program.expressions[first].form is :variable(_) | :attribute(_, _) {
      given = @evaluate(edit frame, first)
    }
  }

  if decorators.things.any((thing, _) => thing.is_unknown()) {
    for last in decorators.things.filter_map((_, step) => step) {
      for step in @trail.leading_to(last) { given.join(@load(:first_argument(step.site))) }
    }

    for thing, _ in given.things {
      if thing is :function(function) and program.makes_functions(function.scope) {
        decorators.add(thing)
      }
    }
  }

  // One that the audited code never sets is outside code's to fill in.
  if @has_settled and decorators.things.is_empty() { Value.of(:nothing) } else { decorators }
}

// Returns none if the function has no decorators of that kind, or they only give it back.
fn Tracer.wrappers(self, id: ScopeId) -> Value? {
  wrappers = try @cells.get(:wrappers(id))
  is_given_back = not wrappers.things.is_empty()
    and wrappers.things.all(
      (thing, _) => thing is :function(own) and own.is_bare and own.scope == id
    )
  if is_given_back { none } else { wrappers }
}

// Calls a function through its wrappers. Returns none if it has none, or is bare.
fn Tracer.call_wrappers(
  edit self,
  site: ExpressionId,
  function: Function,
  arguments: Arguments,
  receiver: Value?,
) -> Value? {
  if function.is_bare { return none }

  wrappers = try @wrappers(function.scope)
  var passed = copy arguments
  if receiver is some(first) { passed.positional.insert(0, first) }

  // A wrapper that isn't the audited code's is only able to reach the bare function if that was
  // released, so it needn't be called.
  returned = @with_wrapping(Wrapping { function: function.scope, site }, (edit tracer) => {
    tracer.unless_circular(
      site,
      :function(function),
      (edit inner) => inner.call_audited(site, wrappers, passed),
    )
  })

  @post_passed_on(site, function, arguments)
  returned
}

// Calls those of `callees` that are in the audited code. Any other's result is untraced.
fn Tracer.call_audited(
  edit self,
  site: ExpressionId,
  callees: Value,
  arguments: Arguments,
) -> Value {
  var returned = @call_special(site, callees, ["__call__"], arguments)
  for thing, _ in callees.things {
    is_own = thing is :function(_) | :method(_, _) | :class(_)
    returned.join(
      if is_own { @call(site, Value.of(thing), arguments) } else { @untraced(site).value() }
    )
  }

  returned
}

// The floats among what a source's wrappers returned. If outside code had a part in that, they may
// also be those of any function that the decorators gave to it.
fn Tracer.floats_wrapped(edit self, site: ExpressionId, source: ScopeId, wrapped: Value) -> Value {
  if not wrapped.things.any((thing, _) => thing.is_untraced()) { return wrapped.floats() }

  sites = @program.scopes[source].decorators + [site]
  var given = union(sites.map(at => @load(:handed_over(Wrapping { function: source, site: at }))))
  anything = Arguments { is_from_outside: true }
  loop {
    known = copy given
    given.join(@call_special(site, known, ["__call__"], anything))
    for thing, _ in known.things {
      if thing is :function(function) | :method(function, _) and not function.is_bare {
        values = @parameter_values(function.scope, anything, @any_receiver(function.scope))
        given.join(@run_call(function, values))
      }
    }

    if given.things.size == known.things.size { break }
  }

  union([wrapped.floats(), @floats_returned(site, given)])
}
