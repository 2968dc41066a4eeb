// How often a function is traced.
//
// Usually it's traced afresh for each call, so that one caller's amounts don't reach another's
// charges. That would never end for recursion, and would take exponential time for helpers that
// each call the next twice. Such calls are reused or pooled, which may add routes but loses none.
part of tracer

// A call that takes more work than this is costly. Its result is reused for arguments in
// the same condition.
const max_cheap_work = 1000

// After this many different costly calls of a function, its further calls are pooled.
const max_costly_calls = 8

// `arguments` is what each parameter may be.
type CostlyCall { arguments: List<Set<Thing>>, returned: Value }

// All that a call's result depends on, apart from the cells.
type CallKey {
  function: Function,
  site: ExpressionId?,
  wrapping: Wrapping?,
  arguments: List<List<(Thing, StepId?)>>,
}

// A remembered result can only be stale if a cell has grown, and then there's another pass.
fn Tracer.run_call(edit self, function: Function, values: [Value]) -> Value {
  if @running.has(function) { return @pool(function, values) }

  @note_call(function.scope)
  arguments = values.map(given => given.things.map((thing, step) => (thing, step)))
  key = CallKey { function, site: @caller, wrapping: @wrapping, arguments }
  if @pass.calls.get(key) is some(known) { return known }

  returned = @run_new_call(function, values)
  @pass.calls[key] = returned
  returned
}

fn Tracer.run_new_call(edit self, function: Function, values: [Value]) -> Value {
  arguments = values.map(given => Set.of(given.things.keys()))
  if @pass.costly_calls.get((function, @wrapping)) is some(earlier) {
    if earlier.first_where(call => call.arguments == arguments) is some(same) {
      return @carried(@program.scopes[function.scope].site, :reused, same.returned)
    }

    if earlier.size == max_costly_calls { return @pool(function, values) }
  }

  work_before = @pass.work
  returned = @run_body(function, values)
  if @pass.work - work_before > max_cheap_work {
    @pass.costly_calls.get_or_insert((function, @wrapping), [])
      .push(CostlyCall { arguments, returned })
  }

  returned
}

// Adds a call to those that `run_pool` traces all at once, at the end of each pass.
fn Tracer.pool(edit self, function: Function, values: [Value]) -> Value {
  @note_call(function.scope)
  if not @pooled.has(function) { @pass.has_grown = true }
  @pooled.add(function)
  for index, given in values { @store(:pooled_argument(function, index), given) }
  @load(:pooled_result(function))
}

fn Tracer.run_pool(edit self, function: Function) {
  count = @program.scopes[function.scope].parameters.size
  values = List.filled_by(count, index => @load(:pooled_argument(function, index)))
  @store(:pooled_result(function), @run_body(function, values))
}

fn Tracer.note_call(edit self, callee: ScopeId) {
  if @running.last() is some(running) { @callers.get_or_insert(callee, Set()).add(running.scope) }
}
