// The call that's being traced. Only this file sets `caller`, `wrapping` and `calling`, and each of
// its functions puts back what was there before.
part of tracer

// Traces code on behalf of a call, or of none. The objects, functions and captured variables that
// the code makes are kept apart from other calls'.
fn Tracer.with_caller<T>(edit self, call: ExpressionId?, follow: fn(edit Tracer) -> T) -> T {
  outer = replace(edit @caller, call)
  found = follow(edit self)
  @caller = outer
  found
}

// A call of a source or a charge function on its way through its decorators, or one of those
// decorators as it's applied.
type Wrapping { function: ScopeId, site: ExpressionId }

// Traces code as part of that wrapping, or of none. That's how an amount that reaches the bare
// function is posted to the call that it came from.
fn Tracer.with_wrapping<T>(edit self, wrapping: Wrapping?, follow: fn(edit Tracer) -> T) -> T {
  outer = replace(edit @wrapping, wrapping)
  found = follow(edit self)
  @wrapping = outer
  found
}

// The call that a bare function is being called for, if that's known.
fn Tracer.wrapping_of(self, function: Function) -> Wrapping? {
  if function.is_bare and @wrapping?.function == function.scope { @wrapping } else { none }
}

// `depth` is the number of functions that were running.
type ObjectCall { callee: Thing, site: ExpressionId, depth: Size }

// A call of an object, a class or a function's wrappers may lead straight back to itself, with no
// function between to be pooled. The inner call isn't followed, so its result is untraced.
fn Tracer.unless_circular(
  edit self,
  site: ExpressionId,
  callee: Thing,
  follow: fn(edit Tracer) -> Value,
) -> Value {
  call = ObjectCall { callee, site, depth: @running.size }
  if @calling.has(call) { return @untraced(site).value() }

  @calling.push(call)
  returned = follow(edit self)
  _ = @calling.pop()
  returned
}
