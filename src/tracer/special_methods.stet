// The methods that Python calls by itself: a class's own operators, setters and the like.
//
// The audit doesn't work out which of them Python would choose, so an operator's result stays
// untraced. They're called to see what they do with their operands, and which objects they return.
// Python also calls them from places that the audit can't see, as in a sort, so each is a start of
// routes as well.
part of tracer

// Calls the methods of those names on each of `owners` that has them. The calls are pooled, for
// speed, unless they enter a `with`, whose objects have to be kept apart.
fn Tracer.call_special(
  edit self,
  site: ExpressionId,
  owners: Value,
  names: [Str],
  arguments: Arguments = Arguments {},
) -> Value {
  var results = Value()
  if not names.any(name => @class_members.has(name)) { return results }

  for class, selves in instances_by_class(owners) {
    for name in names {
      for member, step in @class_attribute(site, Receiver { class, instance: none }, name).things {
        results.join(
          if member is :function(function)
              and @program.scopes[function.scope].is_special
              and name is not "__enter__" | "__aenter__" {
            @pool(function, @parameter_values(function.scope, arguments, selves))
          } else if member is :function(function)
              and @program.scopes[function.scope].binding == :instance_method {
            @call_function(site, function, arguments, selves)
          } else {
            @call(site, Value.of(member, step), arguments)
          }
        )
      }
    }
  }

  results
}

fn instances_by_class(held: Value) -> Map<ScopeId, Value> {
  var groups = Map<ScopeId, Value>()
  for thing, _ in held.things {
    if thing is :object(Object { shape: :instance(class), .. }) {
      groups.get_or_insert(class, Value()).add(thing)
    }
  }

  groups
}

// After `__lt__ = compare`, Python may call `compare` by itself. A constructor's calls are seen.
fn Tracer.release_aliases(edit self, class: ScopeId) {
  for name in @program.scopes[class].locals.keys().sorted() {
    if not (name.starts_with("__") and name.ends_with("__")) { continue }
    if name is "__new__" | "__init__" | "__post_init__" { continue }

    for member, _ in @load(:variable(class, name)).things {
      if member is :function(function) and policy.last_word(@full_name(function.scope)) != name {
        @release(@program.scopes[class].site, Value.of(member))
      }
    }
  }
}

table method_stem(operator: Operator) -> Str {
  :add          => "add"
  :subtract     => "sub"
  :multiply     => "mul"
  :divide       => "truediv"
  :floor_divide => "floordiv"
  :remainder    => "mod"
}

// `stem` is the middle of the operator's methods' names, as "add" is of __add__ and __radd__.
fn Tracer.call_operator(
  edit self,
  site: ExpressionId,
  operands: [Value],
  stem: Str,
  in_place: Bool,
) -> Value {
  if operands.all(operand => operand.things.all((thing, _) => thing is :number(_, _))) {
    return Value()
  }

  @release_operands(site, operands)
  if @may_inherit(operands[0], "__{stem}__") or @may_inherit(operands[1], "__r{stem}__") {
    @release(site, union(operands))
  }

  var results = @call_special(site, operands[0], ["__{stem}__"], passing(operands[1..]))
  results.join(@call_special(site, operands[1], ["__r{stem}__"], passing(operands[..1])))
  if in_place {
    results.join(@call_special(site, operands[0], ["__i{stem}__"], passing(operands[1..])))
  }

  results
}

// Whether one of `owners` may get that method from a base that's outside the audit.
fn Tracer.may_inherit(self, owners: Value, name: Str) -> Bool {
  owners.things.any((thing, _) => {
    thing is :object(Object { shape: :instance(class), .. })
      and @has_outside_base(class)
      and @definers(class, name).is_empty()
  })
}

// abs(x) calls x.__abs__(), and returns whatever that does.
fn Tracer.call_builtins_method(
  edit self,
  site: ExpressionId,
  name: Str,
  arguments: Arguments,
) -> Value {
  if name is "builtins.pow" | "builtins.divmod" and arguments.positional.size == 2 {
    return @call_operator(site, arguments.positional, policy.last_word(name), in_place: false)
  }

  if name is not "builtins.abs" | "builtins.round" | "math.floor" | "math.ceil" | "math.trunc" {
    return Value()
  }

  owners = arguments.positional.first() else return Value()
  @call_special(site, owners, ["__{policy.last_word(name)}__"], passing(arguments.positional[1..]))
}

fn Tracer.call_comparisons(edit self, site: ExpressionId, operands: [Value]) -> Value {
  names = ["__eq__", "__ne__", "__lt__", "__le__", "__gt__", "__ge__", "__contains__"]
  var results = Value()
  for right in 1..operands.size {
    results.join(@call_special(site, operands[right - 1], names, passing([operands[right]])))
    results.join(@call_special(site, operands[right], names, passing([operands[right - 1]])))
  }

  results
}

// What `owners[key]` may be, for those that are instances. It may follow a `del`.
fn Tracer.own_item(edit self, site: ExpressionId, owners: Value, key: Value) -> Value {
  var items = @call_special(site, owners, ["__getitem__", "__delitem__"], passing([key]))
  for thing, _ in owners.things {
    if thing is :object(tuple) and tuple.shape is :instance(class) and @is_named_tuple(class) {
      items.join(@get(tuple, none))
    }
  }

  items
}

// What a loop gets from those of `owners` that are instances.
fn Tracer.own_items(edit self, site: ExpressionId, owners: Value) -> Value {
  if owners.things.all((thing, _) => thing.receiver() is none) { return Value() }

  iterators = @call_special(site, owners, ["__iter__", "__aiter__", "__reversed__"])
  union([
    union(iterators.containers().map(iterator => @get(iterator, none))),
    @call_special(site, union([owners, iterators]), ["__next__", "__anext__"]),
    @own_item(site, owners, @count(site)),
  ])
}

// What a descriptor, __getattribute__ or __getattr__ may give for an attribute. `members` is what
// the receiver's class has under its name.
fn Tracer.call_getters(edit self, site: ExpressionId, receiver: Receiver, members: Value) -> Value {
  var found = Value()
  if members.things.any((member, _) => member is :object(_)) {
    found = @call_special(site, members, ["__get__"], passing([
      receiver.value(),
      Value.of(:class(receiver.class)),
    ]))
  }

  for hook in ["__getattribute__", "__getattr__"] {
    if @class_members.has(hook) and (hook == "__getattribute__" or members.things.is_empty()) {
      found.join(@call_special(site, receiver.value(), [hook], passing([@untraced(site).value()])))
    }
  }

  found
}

// A property's setter, a descriptor or __setattr__ may get what's assigned to a field.
fn Tracer.call_setters(
  edit self,
  site: ExpressionId,
  receiver: Receiver,
  name: Str,
  assigned: Value,
) {
  owner = receiver.value()
  if @class_members.has("__setattr__") {
    _ = @call_special(site, owner, ["__setattr__"], passing([@untraced(site).value(), assigned]))
  }

  if not @class_members.has(name) { return }

  members = @class_attribute(site, receiver, name)
  _ = @call_special(site, members, ["__set__"], passing([owner, assigned]))
  for member, _ in members.things {
    if member is :method(_, _) { _ = @call(site, Value.of(member), passing([assigned])) }
    if member.is_unknown() { @release(site, assigned) }
  }
}

// A `with` statement. Its manager may swallow an exception, unless it's known not to.
fn Tracer.run_with(
  edit self,
  edit frame: Frame,
  manager: ExpressionId,
  target: ExpressionId?,
  body: Block,
) {
  managers = @evaluate(edit frame, manager)
  var entered = @call_special(manager, managers, ["__enter__", "__aenter__"])
  for thing, step in managers.things {
    if not (thing is :object(_)
        and thing.receiver() is some(own)
        and not @has_outside_base(own.class)) {
      entered.join(@hand_outside(manager, [Value.of(thing, step)]))
    }
  }

  if target is some(written) { @assign(edit frame, written, entered) }

  // One that the audited code leaves unset is outside code's to fill in.
  if (@has_settled and managers.is_unset())
      or managers.things.any(
        (thing, _) => thing is not :nothing | :number(_, some(:plain_manager))
      ) {
    @run_attempt(edit frame, body, handlers: [[]], otherwise: [], cleanup: [])
  } else {
    @run_block(edit frame, body)
  }
}
