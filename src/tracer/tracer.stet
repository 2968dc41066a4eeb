// Walks the billing code as Python would run it, but down every route at once and with Values in
// place of numbers, and notes what reaches each charge.
part statements
part expressions
part variables
part imports
part arguments
part current_call
part calls
part charges
part charged_amounts
part functions
part pooling
part attributes
part unknown_objects
part numbers
part decimal_context
part containers
part container_calls
part classes
part inheritance
part constructors
part special_methods
part decorators
part outside
part approvals

import ../amount { Amount, History, Kind, Mode, Operator }
import ../modules { Modules }
import ../policy { Approval, Charge, Policy, Source }
import ../syntax { Argument, Binding, Block, ExpressionId, Parameter, Program, ScopeId }
import ../trail { Action, Step, StepId, Trail }
import ../value { Constant, Function, Object, Receiver, Route, Shape, Thing, Value }

// The last step of each route to each charge.
pub type Endings = Map<ExpressionId, Set<StepId>>

pub data Tracing {
  trail: Trail,
  charges: Endings,                    // As they'd be if the policy had no approvals.
  with_approvals: Endings,             // Empty if no approval names an audited function.
  missing_amounts: Set<ExpressionId>,  // The charges whose amount wasn't found on some route.
  used_charges: Set<Charge>,
  used_approvals: Set<Approval>,
}

type Tracer {
  program: Frozen<Program>,
  modules: Modules,
  policy: Policy,
  methods: Map<Text, List<ScopeId>>,  // By their names.
  class_members: Map<Text, List<ScopeId>>,
  approvals: Map<ScopeId, List<Approval>> = Map(),  // Those that this tracer applies.
  trail: Trail = Trail(),
  cells: Map<Cell, Value> = Map(),
  imported: Set<Text> = Set(),
  running: List<Function> = [],  // The functions whose bodies are being traced, innermost last.
  calling: List<ObjectCall> = [],  // The calls under way that may lead straight back to themselves.
  caller: ExpressionId? = none,  // The call that's being traced.
  wrapping: Wrapping? = none,  // The one that the running code is part of, if any.
  wrapper_scopes: Set<ScopeId> = Set(),  // The functions and classes that wrappers are of.

  // The calls that have found something to call on some route. Any other is known only by its name.
  resolved_calls: Set<ExpressionId> = Set(),

  // This tracer starts at every function, only to learn who calls whom and what `aliased_charges`
  // are. The routes that it finds aren't judged.
  is_survey: Bool = false,

  // The decorated functions that are charge functions under another name, as after `post = send`.
  aliased_charges: List<ScopeId> = [],

  // The charge functions that a decorator has called with no amount, and for no known call.
  missing_when_passed_on: Set<(ScopeId, Charge)> = Set(),

  reached: Set<ScopeId> = Set(),
  callers: Map<ScopeId, Set<ScopeId>> = Map(),
  pooled: Set<Function> = Set(),
  released_before: Set<Thing> = Set(),  // What outside code was given in the last pass.
  passes: Int = 0,
  has_settled: Bool = false,  // The cells hold all that the audited code itself stores.
  pass: Pass = Pass {},
}

// One walk through all of the code.
type Pass {
  has_grown: Bool = false,  // It learned something that code before that point may have needed.
  started_files: Set<Size> = Set(),
  released: Set<Thing> = Set(),
  exposed: Set<Object> = Set(),
  opened_classes: Set<ScopeId> = Set(),
  work: Int = 0,  // Expressions evaluated, and pairs of routes combined.
  calls: Map<CallKey, Value> = Map(),
  costly_calls: Map<(Function, Wrapping?), List<CostlyCall>> = Map(),
  unwrapped: Set<Wrapping> = Set(),  // The calls that were followed to the bare function.
  wide_reads: Map<(ExpressionId, Text, List<Thing>), Value> = Map(),
  charges: Endings = Map(),
  missing_amounts: Set<ExpressionId> = Set(),
  used_charges: Set<Charge> = Set(),
  used_approvals: Set<Approval> = Set(),
}

// Routes start at the top of each module, and at each function that the audited code never calls. A
// survey that starts everywhere finds out which those are.
pub fn follow_amounts(program: Frozen<Program>, modules: Modules, office: Policy) -> Tracing {
  var tracer = Tracer {
    program,
    modules,
    policy: office,
    methods: program.methods(),
    class_members: program.class_members(),
  }

  approvals = tracer.find_approvals()
  var survey = Tracer { ..tracer, is_survey: true }
  definitions = program.definitions()
  loop {
    called_before = survey.callers.size
    survey.run_pass(definitions)
    if survey.callers.size == called_before { break }
  }

  tracer.aliased_charges = survey.find_aliased_charges()

  // Whether a charge needs an approval only shows by tracing the code without them, and with them.
  var approving = Tracer { ..tracer, approvals }
  tracer.trace_from_starts(survey)
  approving.trail = take tracer.trail
  if not approving.approvals.is_empty() { approving.trace_from_starts(survey) }
  Tracing {
    trail: approving.trail,
    charges: tracer.pass.charges,
    with_approvals: approving.pass.charges,
    missing_amounts: tracer.pass.missing_amounts.union(approving.pass.missing_amounts),
    used_charges: tracer.pass.used_charges,
    used_approvals: approving.pass.used_approvals,
  }
}

// Afterward, the last pass has all that was found.
fn Tracer.trace_from_starts(edit self, survey: Tracer) {
  definitions = @program.definitions()
  var entries =
    definitions.filter(id => not survey.callers.has(id) or @program.scopes[id].is_special)
  @settle(entries)

  // Whatever that didn't reach needs a start too, such as functions that only call each other.
  var unreached = List<ScopeId>(), seen = copy @reached
  for id in definitions { survey.list_after_callers(id, edit seen, edit unreached) }
  for id in unreached {
    if @reached.has(id) { continue }
    entries.push(id)
    @call_from_outside(id)
  }

  if @pass.has_grown { @settle(entries) }
  @has_settled = true
  @settle(entries)
}

fn Tracer.list_after_callers(self, id: ScopeId, edit seen: Set<ScopeId>, edit list: List<ScopeId>) {
  if seen.has(id) { return }

  seen.add(id)
  if @callers.get(id) is some(callers) {
    for caller in callers { @list_after_callers(caller, edit seen, edit list) }
  }

  list.push(id)
}

// Walks through the code until a whole pass adds nothing to any cell.
fn Tracer.settle(edit self, entries: [ScopeId]) {
  @run_pass(entries)
  while @pass.has_grown { @run_pass(entries) }
}

fn Tracer.run_pass(edit self, entries: [ScopeId]) {
  @passes += 1
  @released_before = replace(edit @pass, Pass {}).released
  for file in 0..@program.modules.size { @run_module(file) }
  @find_charge_functions()
  for entry in entries { @call_from_outside(entry) }
  for function in @pooled.keys() { @run_pool(function) }
}

// Adds a step to the trail, and returns the route that ends with it.
fn Tracer.record(
  edit self,
  site: ExpressionId,
  action: Action,
  reached: Amount,
  inputs: [Route] = [],
) -> Route {
  step = Step { site, action, amount: reached, inputs: inputs.map(input => input.step) }
  Route { amount: reached, step: @trail.add(step) }
}

// The same value, with one more step on each of its routes.
fn Tracer.carried(edit self, site: ExpressionId, action: Action, held: Value) -> Value {
  claim every thing, _ in held.things { result.covers(thing) }

  var carried = Value()
  for thing, step in held.things {
    if thing is :number(reached, _) and step is some(last) {
      carried.add(thing, @trail.add(Step { site, action, amount: reached, inputs: [last] }))
    } else {
      carried.add(thing, step)
    }
  }

  carried
}

// The routes of a value that's used as a number. None has no route, since Python would raise an
// error, and anything else that isn't a number can't be traced.
fn Tracer.routes(edit self, site: ExpressionId, held: Value) -> List<Route> {
  claim every thing, _ in held.things {
    thing is :nothing or any route in result {
      if thing is :number(given, _) {
        route.amount == given
      } else {
        route.amount.history.was_untraced
      }
    }
  }

  var routes = List<Route>()
  for thing, step in held.things {
    if thing is :nothing { continue }

    last = step else @untraced(site).step
    routes.push(match thing {
      :number(reached, constant) => Route { amount: reached, constant, step: last }
      else => Route { amount: Amount(:unknown, none), step: last }
    })
  }

  routes
}

fn Tracer.untraced(edit self, site: ExpressionId) -> Route {
  @record(site, :unfollowed, Amount(:unknown, none))
}

// What code that the audit can't follow makes of these values. It keeps all of their history.
fn Tracer.made_outside(edit self, site: ExpressionId, inputs: [Value]) -> Value {
  claim not result.things.is_empty()
  claim every thing, _ in result.things { thing is :number(made, _) and made.history.was_untraced }

  var routes = List<Route>()
  for input in inputs {
    for thing, step in input.things {
      if thing is :number(given, none | some(:plain_manager)) and step is some(last) {
        routes.push(Route { amount: given, step: last })
      }
    }
  }

  @record(site, :unfollowed, Amount(:unknown, none, merged_history(routes)), routes).value()
}

fn merged_history(routes: [Route]) -> History {
  claim every route in routes { amount.remembers(result, route.amount.history) }

  var history = History {}
  for route in routes { history = history.merged(route.amount.history) }
  history
}

// Joins `from` to a value that builds up over many rounds, and returns whether that grew. A loop of
// `balance *= rate` would add places forever. So after the first round, if the value already has
// too many for a bill, any further count is recorded as unknown. Likewise `fee *= 10` would add
// zeros forever, so an amount that's already there with fewer then stands for it.
fn Tracer.accumulate(edit self, edit into: Value, from: Value, round: Int) -> Bool {
  claim every kept, _ in (old into).things { into.things.has(kept) }
  claim every thing, _ in from.things {
    into.covers(thing)
      or (thing is :number(grown, _)
        and (into.covers(:number(Amount { ..grown, places: none, zeros: 0 }, none))
          or any kept, _ in into.things { kept is :number(held, none) and held.stands_for(grown) }))
  }

  // Loops and passes stop when this is false, so it mustn't be while there's something new to
  // trace.
  claim result or into.things.size <= (old into).things.size

  size_before = into.things.size
  is_compounding = round > 1 and into.things.any((thing, _) => @is_long(thing))
  for thing, step in from.things {
    if into.covers(thing) { continue }

    if round > 1
        and thing is :number(grown, _)
        and into.has_amount(held => held.stands_for(grown)) {
      continue
    }

    if is_compounding
        and @is_long(thing)
        and thing is :number(grown, _)
        and step is some(last)
        and not into.has_amount(held => held.as_billed() == grown.as_billed()) {
      unbounded = Amount { ..grown, places: none, zeros: 0 }
      site = @trail.step(last).site
      into.add_route(@record(site, :compounded, unbounded, [Route { amount: grown, step: last }]))
    } else {
      into.add(thing, step)
    }
  }

  into.things.size > size_before
}

fn Tracer.is_long(self, thing: Thing) -> Bool {
  thing is :number(Amount { places: some(places), .. }, _)
    and not 0 <= places <= min(@policy.places, decimal_precision)
}
