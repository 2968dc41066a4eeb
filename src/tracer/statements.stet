// Statements, and how the routes through them split and meet.
part of tracer

type Variables = Map<Text, Value>

// One run of a module's or a function's body. Each set of variables is none if no route gets there.
type Frame {
  scope: ScopeId,
  made_by: ExpressionId? = none,
  variables: Variables? = Map(),
  exits: Exits = Exits {},
  returned: Value? = none,
  collector: Object? = none,  // The container that's being filled, or what a generator yields.
}

// The variables on routes that have jumped, and are waiting for their statement to pick them up.
type Exits {
  broken: Variables? = none,
  continued: Variables? = none,
  raised: Variables? = none,  // Inside a `try`, all that they've held since it began.
}

// Whatever a variable may hold in `part`, it may hold in `whole`.
spec fn includes(whole: Variables?, part: Variables?) -> Bool {
  variables = part else return true
  whole is some(joined) and every name, held in variables {
    joined.get(name) is some(kept) and every thing, _ in held.things { kept.covers(thing) }
  }
}

fn join_into(edit into: Variables?, from: Variables?) {
  claim includes(into, old into) and includes(into, from)

  incoming = from else return
  if edit into is some(variables) {
    for name, held in incoming { variables.get_or_insert(name, Value()).join(held) }
  } else {
    into = incoming
  }
}

fn Frame.set(edit self, name: Str, assigned: Value) {
  if edit @variables is some(variables) { variables[name] = assigned }
  if edit @exits.raised is some(raised) { raised.get_or_insert(name, Value()).join(assigned) }
}

fn Tracer.run_block(edit self, edit frame: Frame, block: Block) {
  program = copy @program
  for id in block {
    if frame.variables is none { return }

    match program.statements[id] {
      :evaluate(expression) => _ = @evaluate(edit frame, expression)
      :assign(targets, source) => {
        assigned = @evaluate(edit frame, source)
        for target in targets { @assign(edit frame, target, assigned) }
      }
      :give(expression) => {
        given = @evaluate(edit frame, expression)
        returned = @approve_at(expression, frame.scope, none, given)
        frame.returned = union([frame.returned.take() else Value(), returned])
        frame.variables = none
      }
      :throw => frame.variables = none
      :leave_loop => join_into(edit frame.exits.broken, frame.variables.take())
      :next_round => join_into(edit frame.exits.continued, frame.variables.take())
      :branch(arms) => @run_any(edit frame, arms)
      :for_each(target, items, body, otherwise) => {
        item = @any_item(items, @evaluate(edit frame, items))
        @run_loop(edit frame, :each(target, item), body, otherwise)
      }
      :repeat(some(condition), body, otherwise) =>
        @run_loop(edit frame, :until(condition), body, otherwise)
      :repeat(none, body, otherwise) => @run_loop(edit frame, :endless, body, otherwise)
      :managed(manager, target, body) => @run_with(edit frame, manager, target, body)
      :attempt(body, handlers, otherwise, cleanup) => {
        @run_attempt(edit frame, body, handlers, otherwise, cleanup)
      }
    }
  }
}

// Conditions aren't evaluated, so every arm is a route.
fn Tracer.run_any(edit self, edit frame: Frame, arms: [Block]) {
  before = frame.variables.take()
  var after: Variables? = none
  for arm in arms { join_into(edit after, @run_from(edit frame, before, arm)) }
  frame.variables = after
}

fn Tracer.run_from(edit self, edit frame: Frame, start: Variables?, block: Block) -> Variables? {
  frame.variables = start
  @run_block(edit frame, block)
  frame.variables.take()
}

type LoopHead = each(target: ExpressionId, item: Value) | until(ExpressionId) | endless

// Goes round until another round would bring no variable anything new.
fn Tracer.run_loop(edit self, edit frame: Frame, head: LoopHead, body: Block, otherwise: Block) {
  var at_top = frame.variables.take() else return
  outer = (frame.exits.broken.take(), frame.exits.continued.take())
  var finished: Variables? = none, rounds = 0, has_grown = true
  while has_grown {
    frame.variables = at_top
    if head is :until(condition) { _ = @evaluate(edit frame, condition) }
    if head is not :endless { finished = frame.variables }
    if head is :each(target, item) { @assign(edit frame, target, item) }

    @run_block(edit frame, body)
    join_into(edit frame.variables, frame.exits.continued.take())
    at_bottom = frame.variables.take() else break
    rounds += 1
    has_grown = false
    for name, held in at_bottom {
      if @accumulate(edit at_top.get_or_insert(name, Value()), held, rounds) { has_grown = true }
    }
  }

  broken = replace(edit frame.exits.broken, outer.0)
  frame.exits.continued = outer.1
  frame.variables = @run_from(edit frame, finished, otherwise)
  join_into(edit frame.variables, broken)
}

// An exception may come at any point, and every way out goes through `finally`.
fn Tracer.run_attempt(
  edit self,
  edit frame: Frame,
  body: Block,
  handlers: [Block],
  otherwise: Block,
  cleanup: Block,
) {
  outer = replace(edit frame.exits, Exits { raised: frame.variables })
  @run_block(edit frame, body)
  interrupted = copy frame.exits.raised
  @run_block(edit frame, otherwise)
  var finished = replace(edit frame.variables, interrupted)
  @run_any(edit frame, handlers)
  join_into(edit finished, frame.variables)

  inner = replace(edit frame.exits, outer)
  if frame.exits.raised is not none { join_into(edit frame.exits.raised, inner.raised) }
  _ = @run_from(edit frame, inner.raised, cleanup)
  broken = @run_from(edit frame, inner.broken, cleanup)
  join_into(edit frame.exits.broken, broken)
  continued = @run_from(edit frame, inner.continued, cleanup)
  join_into(edit frame.exits.continued, continued)
  frame.variables = @run_from(edit frame, finished, cleanup)
}

fn Tracer.assign(edit self, edit frame: Frame, target: ExpressionId, source: Value) {
  program = copy @program
  assigned = @carried(target, :assigned, source)
  match program.expressions[target].form {
    :variable(name) => {
      approved = @approve_at(target, frame.scope, name, assigned)
      @write_variable(edit frame, name, approved)
    }
    :sequence(targets) => @unpack(edit frame, targets, source)
    :item(container, key) => {
      operands = @evaluate_each(edit frame, [container, key])
      is_slice = program.expressions[key].form is :slice(_)
      item = if is_slice { @any_item(target, source) } else { assigned }
      @set_item(target, operands[0], operands[1], item)
    }
    :attribute(owner, name) => @set_attribute(target, @evaluate(edit frame, owner), name, assigned)
    :rest(_) => @unpack(edit frame, [target], source)
    else => panic("Python has no other kind of target")
  }
}
