// Reading and writing attributes, and calling methods.
part of tracer

// Reading a field of more objects than this is slow enough to be worth remembering.
const max_reread_owners = 16

// A remembered read can only be stale if a cell has grown, and then there's another pass.
fn Tracer.attribute(edit self, site: ExpressionId, owners: Value, name: Str) -> Value {
  if owners.things.size <= max_reread_owners { return @read_attribute(site, owners, name) }

  key = (site, "{name}", owners.things.keys())
  if @pass.wide_reads.get(key) is some(known) { return known }

  found = @read_attribute(site, owners, name)
  @pass.wide_reads[key] = found
  found
}

fn Tracer.read_attribute(edit self, site: ExpressionId, owners: Value, name: Str) -> Value {
  var results = Value()
  for thing, _ in owners.things {
    results.join(match thing {
      :nothing => Value()
      :named(path) => @member(site, path, name)
      :number(_, _) => @attribute_of_unknown(site, name)
      _ if name is "__name__" | "__qualname__" | "__module__" | "__doc__" =>
        @unknown_attribute(site, name)
      :object(_) if name == "__class__" => @classes_of(site, Value.of(thing))
      :function(_) | :method(_, _) => {
        // The attribute may be a way to call it, as a task's `delay` is.
        @release(site, Value.of(thing))
        @unknown_attribute(site, name)
      }
      :class(class) => @object_attribute(site, Receiver { class, instance: none }, name)
      :parent(class, receiver) => @object_attribute(site, receiver, name, above: class)
      :object(_) if thing.receiver() is some(receiver) => @object_attribute(site, receiver, name)
      :object(object) => {
        @release(site, object.value())
        @unknown_attribute(site, name)
      }
    })
  }

  results
}

fn Tracer.set_attribute(edit self, site: ExpressionId, owners: Value, name: Str, assigned: Value) {
  // These replace all of an object's fields at once, or a function's defaults.
  if name is "__dict__" | "__class__" | "__defaults__" | "__kwdefaults__" {
    @release(site, union([owners, assigned]))
  }

  for thing, _ in owners.things {
    match thing {
      :nothing => {}
      :object(object) => {
        @put(object, :at(:string(name)), assigned)
        @note_field(name, assigned)
        if thing.receiver() is some(receiver) { @call_setters(site, receiver, name, assigned) }
      }
      :class(class) if @program.scopes[class].locals.has(name) => @overwrite(class, name, assigned)
      :named(path)
        if @module_scope(path) is some(module) and @program.scopes[module].locals.has(name) =>
          @overwrite(module, name, assigned)
      else => {
        @store(:stray_attribute(name), assigned)
        @release(site, assigned)
      }
    }
  }
}

fn Tracer.call_method(
  edit self,
  site: ExpressionId,
  receivers: Value,
  name: Str,
  take arguments: Arguments,
) -> Value {
  var results = Value()
  for thing, step in receivers.things {
    receiver = Value.of(thing, step)
    arguments.receiver = receiver
    if name == "__init__" { @call_generated_init(site, thing, arguments) }

    builtin = match thing {
      :number(Amount { kind: :text, .. }, _) => @made_outside(site, [receiver] + arguments.all())
      :named(path) if @modules.has(path) => none
      :number(_, _) | :named(_) => @call_number_method(site, receiver, name, arguments)
      _ if thing.container() is some(container) =>
        @call_container_method(site, container, name, arguments)
      else => none
    }

    // An unknown object's `normalize` or `quantize` may not be Decimal's.
    if builtin is not none and thing.is_unknown() {
      _ = @call_named(site, name_on_unknown(name), arguments)
    }

    methods = if builtin is none { @attribute(site, receiver, name) } else { Value() }

    // super().__init__() may lead to `object`'s or a dataclass's, which aren't in the code.
    is_parent_init = thing is :parent(_, _) and name == "__init__"
    if builtin is not none or is_parent_init or not methods.is_unset() { @resolved_calls.add(site) }
    results.join(builtin else @call(site, methods, arguments))
  }

  @call_if_unset(site, arguments)
  results
}

// Follows type, and getattr, setattr or an import with a constant name. After globals(), eval or
// exec, any of the module's functions may have been called. Returns none for what's then taken for
// outside code.
fn Tracer.call_lookup(edit self, site: ExpressionId, name: Str, arguments: Arguments) -> Value? {
  if name is "builtins.globals" | "builtins.eval" | "builtins.exec" {
    @release(site, Value.of(:named(@modules.name(@program.expressions[site].file))))
  }

  if name is "importlib.import_module" | "builtins.__import__" {
    names = try arguments.find(0, "name")
    found = @modules_called(site, names, with_top: name == "builtins.__import__")
    return union([found, @untraced(site).value()])
  }

  if name == "builtins.type" and arguments.all() is [only] { return @classes_of(site, only) }
  if name == "builtins.setattr" and arguments.positional is [owners, names, assigned] {
    for thing, _ in names.things {
      if thing is :number(_, some(:string(field))) { @set_attribute(site, owners, field, assigned) }
    }
  }

  if name != "builtins.getattr" { return none }

  [owners, names, ..] = arguments.positional else return none
  var found = arguments.find(2) else Value()
  for thing, _ in names.things {
    :number(_, some(:string(wanted))) = thing else return none
    found.join(@attribute(site, owners, wanted))
  }

  found
}
