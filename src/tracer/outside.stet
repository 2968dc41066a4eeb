// What code outside the audit may do with the things that it's given.
part of tracer

// Printing and logging only look. Returns none for any other function.
fn Tracer.call_observer(edit self, site: ExpressionId, name: Str) -> Value? {
  if name == "logging.getLogger" { return @named(site, "logging.Logger") }
  if name == "builtins.print" or name.starts_with("logging.") { return @untraced(site).value() }

  none
}

fn Tracer.call_outside(edit self, site: ExpressionId, name: Str, arguments: Arguments) -> Value {
  @note_context(site, name, arguments)
  for thing, _ in (arguments.positional.first() else Value()).things {
    if thing is :function(_) { @store(:first_argument(site), Value.of(thing)) }
  }

  made = @hand_outside(site, [arguments.receiver] + arguments.all())
  if name is not "builtins.open" | "io.open" | "decimal.localcontext" { return made }

  union(@routes(site, made).map(route => Route { ..route, constant: :plain_manager }.value()))
}

fn Tracer.hand_outside(edit self, site: ExpressionId, inputs: [Value]) -> Value {
  for input in inputs { @release(site, input) }
  @made_outside(site, inputs)
}

// Outside code is given these things. Each is released once in a pass, so the calls that it may
// make of them are on behalf of no one charge.
fn Tracer.release(edit self, site: ExpressionId, given: Value) {
  for thing, _ in given.things {
    if @wrapping is some(giver) and is_audited(thing) and thing.container() is none {
      @store(:handed_over(giver), Value.of(thing))
    }

    if thing is :nothing | :number(_, _) or @pass.released.has(thing) { continue }

    // A charge function from outside is noted at each place that hands it over.
    is_outside = thing is :named(name) and @module_scope(name) is none
    if not is_outside { @pass.released.add(thing) }
    @with_wrapping(none, (edit tracer) => tracer.use_outside(site, thing))
  }
}

// Outside code may call a function with anything and keep the result, and put anything in a
// container or a field.
fn Tracer.use_outside(edit self, site: ExpressionId, thing: Thing) {
  anything = Arguments { is_from_outside: true }
  match thing {
    :nothing | :number(_, _) => {}
    :named(path) if @module_scope(path) is some(module) => {
      for name in @program.scopes[module].locals.keys().sorted() {
        @release(site, @load(:variable(module, name)))
      }
    }
    :named(name) => {
      for charge in @charges_of(thing) { @post(site, charge, :found(@untraced(site).value())) }

      if member_of_unknown(name) is some(method) {
        @release(site, @call_namesakes(site, method, anything))
      }
    }
    :function(function) => {
      @release(site, @call_function(site, function, anything, @any_receiver(function.scope)))
    }
    :method(_, _) => @release(site, @call(site, Value.of(thing), anything))
    :class(class) => {
      for id in @ancestry(class) { @replace_data(site, id) }
      @release(site, @construct(site, class, anything))
    }
    :parent(_, receiver) => @release(site, receiver.value())
    :object(object) => {
      @expose(site, object)
      if thing.receiver() is some(receiver) { @release_members(site, receiver) }
    }
  }
}

// Outside code may read and replace all that the object holds.
fn Tracer.expose(edit self, site: ExpressionId, object: Object) {
  if @pass.exposed.has(object) { return }

  @pass.exposed.add(object)
  anything = @record(site, :released, Amount(:unknown, none)).value()
  @put(object, :elsewhere, anything)
  @store(:slot(object, :keys), anything)
  @release(site, @get(object, none))
}

// Whoever has an object can call its methods, and reach what its class holds. Those calls aren't
// charges in the audited code, even if the method is one that posts them.
fn Tracer.release_members(edit self, site: ExpressionId, receiver: Receiver) {
  for class in @ancestry(receiver.class) {
    @store(:released_instances(class), receiver.value())
    if @pass.opened_classes.has(class) { continue }

    @pass.opened_classes.add(class)
    for name in @program.scopes[class].locals.keys().sorted() {
      for member, _ in @load(:variable(class, name)).things {
        if member is :object(_) { @release(site, Value.of(member)) }
        :function(function) = member else continue
        selves = if @program.scopes[function.scope].binding is :instance_method | :getter {
          some(@load(:released_instances(class)))
        } else {
          @any_receiver(function.scope)
        }

        values = @parameter_values(function.scope, Arguments { is_from_outside: true }, selves)
        @release(site, @run_call(function, values))
      }
    }
  }
}

// Any of a module's or a class's variables may be replaced, apart from its definitions and imports.
fn Tracer.replace_data(edit self, site: ExpressionId, owner: ScopeId) {
  for name in @program.scopes[owner].locals.keys().sorted() {
    if holds_data(@load(:variable(owner, name))) {
      @overwrite(owner, name, @record(site, :released, Amount(:unknown, none)).value())
    }
  }
}

fn holds_data(held: Value) -> Bool {
  held.things.any((thing, _) => thing is :nothing | :number(_, _) | :object(_))
}

// An outside object's operator is an outside function, which is given the other operand. A
// container on the left is taken not to be changed by it, as in `[0] * count`.
fn Tracer.release_operands(edit self, site: ExpressionId, operands: [Value]) {
  for side, operand in operands {
    if not operands[1 - side].things.any((thing, _) => thing.is_unknown()) { continue }

    for thing, _ in operand.things {
      if thing is :nothing | :number(_, _) | :named(_) { continue }
      if side == 1 or thing.container() is none { @release(site, Value.of(thing)) }
    }
  }
}
