// Variables, and the cells that hold what's shared between functions.
part of tracer

// The order in which functions run isn't known, so a cell holds all that's ever stored in it.
type Cell =
  | variable(ScopeId, Text)
  | overwritten(ScopeId, Text)                   // What other scopes assign to the variable.
  | captured(ScopeId, Text, call: ExpressionId)  // What it's assigned in one call of its function.
  | preset(ExpressionId)                         // A parameter's default.
  | pooled_argument(Function, Int)
  | pooled_result(Function)
  | slot(Object, Slot)
  | charge_functions(Charge)      // What the policy's name for it may hold.
  | wrappers(ScopeId)             // What its decorators make of a source or a charge function.
  | passed_on(ScopeId, Charge)    // What they pass to it where the audit can't tell for which call.
  | handed_over(Wrapping)         // The functions and objects that they give to outside code.
  | first_argument(ExpressionId)  // The functions that an outside call is given first.
  | any_field(Text)               // The containers and functions in all fields of that name.
  | bases(ScopeId)
  | base(ScopeId, Int)           // What may be at that position among them.
  | instances(ScopeId)           // Including those of its subclasses.
  | released_instances(ScopeId)  // Those of them that outside code has been given.
  | stray_attribute(Text)        // What's assigned to that attribute of unknown objects.

fn Tracer.load(self, cell: Cell) -> Value { @cells.get(cell) else Value() }

fn Tracer.store(edit self, cell: Cell, stored: Value) {
  if @cells.get(cell) is some(known) and stored.things.all((thing, _) => known.covers(thing)) {
    return
  }

  var held = replace(edit @cells.get_or_insert(cell, Value()), Value())
  if @accumulate(edit held, stored, @passes) { @pass.has_grown = true }
  @cells[cell] = held
}

fn Tracer.read_variable(edit self, frame: Frame, site: ExpressionId, name: Str) -> Value {
  module = @program.module_of(frame.scope)
  owner = @program.owner(frame.scope, name) else return @unassigned(site, module, name)
  var held = if owner == module { @starred(site, module, name) else Value() } else { Value() }
  var may_be_unassigned = @program.scopes[owner].porous.has(name)
  if owner != frame.scope {
    held = union([@read_outer(frame, owner, name), held])
  } else {
    held.join(@load(:overwritten(owner, name)))
    if frame.variables?.get(name) is some(local) {
      held.join(local)
    } else {
      may_be_unassigned = true
    }
  }

  // Until a class or a module assigns a name, it means the module's or the builtin. Data that's
  // named like a builtin, such as a total called `sum`, isn't taken for it.
  kind = @program.scopes[owner].kind
  if not may_be_unassigned or kind is not :module | :class_body { return held }
  if kind == :class_body {
    held.join(@starred(site, module, name) else Value())
    if @program.scopes[module].locals.has(name) {
      return union([held, @load(:variable(module, name))])
    }
  }

  if holds_data(held) { held } else { union([held, @unassigned(site, module, name)]) }
}

fn Tracer.read_outer(self, frame: Frame, owner: ScopeId, name: Str) -> Value {
  if frame.made_by is some(call) and @program.scopes[frame.scope].parent == owner {
    union([@load(:captured(owner, name, call)), @load(:overwritten(owner, name))])
  } else {
    @load(:variable(owner, name))
  }
}

fn Tracer.unassigned(edit self, site: ExpressionId, module: ScopeId, name: Str) -> Value {
  @starred(site, module, name) else @named(site, "builtins.{name}")
}

fn Tracer.write_variable(edit self, edit frame: Frame, name: Str, assigned: Value) {
  // Python's parser accepts a `nonlocal` that has no owner, though its compiler doesn't.
  owner = @program.owner(frame.scope, name) else return
  if owner != frame.scope { return @overwrite(owner, name, assigned) }

  frame.set(name, assigned)
  if @program.scopes[owner].shares(name) {
    @store(:variable(owner, name), assigned)
    if @caller is some(call) { @store(:captured(owner, name, call), assigned) }
  }
}

fn Tracer.overwrite(edit self, owner: ScopeId, name: Str, assigned: Value) {
  @store(:variable(owner, name), assigned)
  @store(:overwritten(owner, name), assigned)
}
