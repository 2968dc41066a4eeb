// Decorators.
part of tracer

fn Tracer.define(edit self, edit frame: Frame, id: ScopeId) -> Value {
  program = copy @program
  is_class = program.scopes[id].kind == :class_body
  var defined = if is_class {
    @define_class(edit frame, id)
  } else {
    @define_function(edit frame, id)
  }

  // The policy speaks of a function as its callers see it, decorators and all.
  is_source = not @policy.sources_named(@full_name(id)).is_empty()
  if is_source or @policy.charges.any(charge => @defines(id, charge)) { return defined }

  for decorator in reverse program.scopes[id].decorators {
    if not @is_transparent(edit frame, decorator) {
      defined = @decorate(edit frame, decorator, defined)
    }
  }

  defined
}

// Whether it's one of Python's own that leave amounts alone.
fn Tracer.is_transparent(edit self, edit frame: Frame, decorator: ExpressionId) -> Bool {
  named = if @program.expressions[decorator].form is :call(callee, _) { callee } else { decorator }
  @evaluate(edit frame, named).things.any((thing, _) => {
    thing is :named(
      "functools.wraps" | "functools.cache" | "functools.lru_cache" | "dataclasses.dataclass"
    )
  })
}

// A decorator from outside the audit is taken to pass arguments on, but may return anything.
fn Tracer.decorate(
  edit self,
  edit frame: Frame,
  decorator: ExpressionId,
  take defined: Value,
) -> Value {
  arguments = Arguments { positional: [defined] }
  var results = Value()
  for thing, _ in @evaluate(edit frame, decorator).things {
    if thing is :function(_) | :method(_, _) | :class(_) | :object(_) {
      results.join(@call(decorator, Value.of(thing), arguments))
    } else {
      results.join(defined)
      results.add_route(@untraced(decorator))
    }
  }

  results
}
