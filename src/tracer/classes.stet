// Classes, their instances and their methods.
part of tracer

fn Tracer.define_class(edit self, edit frame: Frame, class: ScopeId) -> Value {
  program = copy @program
  written = @evaluate_each(edit frame, program.scopes[class].bases)
  for index, base in written { @store(:base(class, index), base) }

  bases = union(written)
  @store(:bases(class), bases)

  // Outside code is taken to use an abstract class only through its audited subclasses.
  for base, _ in bases.things {
    if base is :class(id) and @program.scopes[id].is_abstract {
      @note_call(id)
      @reached.add(id)
    }
  }

  var body = Frame { scope: class }
  @run_block(edit body, program.scopes[class].body)

  for name in program.scopes[class].locals.keys().sorted() {
    for container in @load(:variable(class, name)).containers() {
      @note_field(name, container.value())
    }
  }

  @release_aliases(class)

  // A base may convert its subclasses' data, as an Enum does.
  if @has_outside_base(class) { @replace_data(program.scopes[class].site, class) }

  Value.of(:class(class))
}

// The class and all that it inherits from in the audited code.
fn Tracer.ancestry(self, class: ScopeId) -> List<ScopeId> {
  var found: List<ScopeId> = [class], next = 0
  while next < found.size {
    for base, _ in @load(:bases(found[next])).things {
      if base is :class(id) { found.push_unique(id) }
    }

    next += 1
  }

  found
}

fn Tracer.has_outside_base(self, class: ScopeId) -> Bool {
  bases = union(@ancestry(class).map(id => @load(:bases(id))))
  bases.things.any((base, _) => {
    base is not :class(_) | :named("typing.NamedTuple" | "builtins.object" | "abc.ABC")
  })
}

fn Tracer.is_named_tuple(self, class: ScopeId) -> Bool {
  @ancestry(class).any(id => @load(:bases(id)).things.has(:named("typing.NamedTuple")))
}

fn Tracer.classes_of(edit self, site: ExpressionId, objects: Value) -> Value {
  union(objects.things.map((thing, _) => {
    if thing is :object(Object { shape: :instance(class), .. }) {
      Value.of(:class(class))
    } else {
      @untraced(site).value()
    }
  }))
}

// What the receiver's class has under that name, with methods bound and properties called.
fn Tracer.class_attribute(
  edit self,
  site: ExpressionId,
  receiver: Receiver,
  name: Str,
  above: ScopeId? = none,
) -> Value {
  var found = Value()
  for definer in @definers(receiver.class, name, above) {
    for thing, step in @load(:variable(definer, name)).things {
      found.join(
        if thing is :function(function) {
          @bind(site, function, @binding(function, definer, name), receiver)
        } else {
          Value.of(thing, step)
        }
      )
    }
  }

  found
}

// `@classmethod` and the like apply to whatever the decorators below them return.
fn Tracer.binding(self, member: Function, class: ScopeId, name: Str) -> Binding {
  if @program.class_of(member.scope) != class and @methods.get(name) is some(namesakes) {
    for id in namesakes {
      written = @program.scopes[id]
      if written.parent == class and not written.decorators.is_empty() { return written.binding }
    }
  }

  @program.scopes[member.scope].binding
}

fn Tracer.bind(
  edit self,
  site: ExpressionId,
  function: Function,
  binding: Binding,
  receiver: Receiver,
) -> Value {
  match (binding, receiver.instance) {
    (:class_method, _) => Value.of(:method(function, Receiver { ..receiver, instance: none }))
    (:static_method, _) | (_, none) => Value.of(:function(function))
    (:instance_method, _) => Value.of(:method(function, receiver))
    (:getter, _) => @call_function(site, function, Arguments {}, receiver.value())
  }
}

fn Tracer.object_attribute(
  edit self,
  site: ExpressionId,
  receiver: Receiver,
  name: Str,
  above: ScopeId? = none,
) -> Value {
  var found = @class_attribute(site, receiver, name, above)
  is_method = found.things.any((thing, _) => thing is :method(_, _) | :function(_))
  found.join(@call_getters(site, receiver, found))
  if receiver.instance is some(instance) { found.join(@load(:slot(instance, :at(:string(name))))) }

  // What no audited code ever sets must come from outside, as a base class's methods do.
  is_unset = found.things.is_empty()
  if @has_settled and (is_unset or @may_look_outside(receiver.class, name, above)) {
    if name == "__init__" and not @has_outside_base(receiver.class) { return found }

    if receiver.instance is some(instance) {
      @expose(site, instance)
    } else {
      _ = @construct(site, receiver.class, Arguments { is_from_outside: true })
    }

    found.join(@unknown_attribute(site, name))
    if is_unset { return found }
  }

  if is_method {
    // Only a function is taken to replace a method, since another object's field may share its
    // name.
    for stray, _ in @load(:stray_attribute(name)).things {
      if stray is :function(_) | :method(_, _) { found.add(stray) }
    }

    return found
  }

  if receiver.instance is some(instance) and not @is_wrapped_property(receiver.class, name, above) {
    found.join(@load(:slot(instance, :elsewhere)))
  }

  union([found, @load(:stray_attribute(name))])
}

// The policy is believed about such a source, though its decorators give `self` to outside code.
fn Tracer.is_wrapped_property(self, class: ScopeId, name: Str, above: ScopeId?) -> Bool {
  (@methods.get(name) else return false).any(method => {
    @wrappers(method) is not none
      and @program.scopes[method].binding == :getter
      and @definers(class, name, above) is [only]
      and @program.scopes[method].parent == only
  })
}

// What super() returns in a method, or super(Class, self) anywhere.
fn Tracer.parents(edit self, frame: Frame, site: ExpressionId, arguments: Arguments) -> Value? {
  if arguments.positional is [classes, selves] {
    [:class(given)] = classes.things.keys() else return none
    return parents_above(given, selves)
  }

  class = try @program.class_of(frame.scope)
  first = try @program.scopes[frame.scope].parameters.first()
  parents_above(class, @read_variable(frame, site, first.name))
}

fn parents_above(class: ScopeId, selves: Value) -> Value {
  union(selves.things.map((thing, step) => {
    if thing.receiver() is some(receiver) {
      Value.of(:parent(class, receiver))
    } else {
      Value.of(thing, step)
    }
  }))
}

// What a method gets as `self` or `cls` when the audit can't see what it's called on.
fn Tracer.any_receiver(self, function: ScopeId) -> Value? {
  @any_receiver_in(try @program.class_of(function), @program.scopes[function].binding)
}

fn Tracer.any_receiver_in(self, class: ScopeId, binding: Binding) -> Value? {
  instances = @load(:instances(class))
  match binding {
    :instance_method | :getter => instances
    :class_method => union(
      instances.things.filter_map((thing, _) => Value.of(:class((try thing.receiver()).class)))
    )
    :static_method => none
  }
}
