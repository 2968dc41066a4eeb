// Which calls are charges.
part of tracer

// The policy's name for a function needn't be the one that it was defined with, since a module may
// import or make it, and a class may inherit it. So this notes what each such name holds.
fn Tracer.find_charge_functions(edit self) {
  program = copy @program
  for charge in copy @policy.charges {
    name = policy.last_word(charge.function)
    for id, scope in program.scopes {
      if scope.kind is not :module | :class_body or not @is_named_in(id, charge) { continue }

      @note_charge_functions(charge, @starred(scope.site, id, name) else Value())
      for owner in @definers_in(@search_each_base(id), name) {
        @note_charge_functions(charge, @load(:variable(owner, name)))
      }
    }
  }
}

fn Tracer.note_charge_functions(edit self, charge: Charge, held: Value) {
  // After `post = logged(post)`, the charge is the wrapper's call of the original.
  if held.things.any((thing, _) => thing is :function(own) and @defines(own.scope, charge)) {
    return
  }

  for thing, _ in held.things {
    callee = if thing is :method(function, _) { Thing.function(function) } else { thing }
    @store(:charge_functions(charge), Value.of(callee))
  }
}

// The decorated functions that the policy knows by another name, as after `post = send`. In a
// survey, the name of each holds its bare function too.
fn Tracer.find_aliased_charges(self) -> List<ScopeId> {
  named = union(@policy.charges.map(charge => @load(:charge_functions(charge))))
  named.things.filter_map((thing, _) => {
    if thing is :function(own) and own.is_bare { some(own.scope) } else { none }
  })
}

// Whether the policy means a member of that module or class, or of one of the class's bases.
fn Tracer.is_named_in(self, owner: ScopeId, charge: Charge) -> Bool {
  name = policy.last_word(charge.function)
  @ancestry(owner).any(id => policy.is_short_for(charge.function, "{@full_name(id)}.{name}"))
}

fn Tracer.defines(self, function: ScopeId, charge: Charge) -> Bool {
  scope = @program.scopes[function]
  policy.last_word(scope.name) == policy.last_word(charge.function)
    and scope.parent is some(owner)
    and @is_named_in(owner, charge)
}

fn Tracer.charges_of(self, callee: Thing) -> List<Charge> {
  @policy.charges.filter(charge => {
    @load(:charge_functions(charge)).things.has(callee) or match callee {
      :function(function) => @defines(function.scope, charge)
      :named(name) => @policy.charges_resembling(name).has(charge)
      else => false
    }
  })
}

// The audited code may leave a ledger as None, or a list of them empty, for other code to fill in.
// A call that finds nothing on any route is known only by its name.
fn Tracer.call_if_unset(edit self, site: ExpressionId, arguments: Arguments) {
  if not @has_settled or @resolved_calls.has(site) { return }

  name: Text = @program.callee_name(site) else return
  _ = @call_namesakes(site, name, arguments)
  for charge in @policy.charges_resembling(name) {
    @post_unseen(site, charge, name, arguments, may_be_own: true)
  }
}

// A call whose definition can't be seen needn't show the amount by itself. The policy may describe
// it by an audited method, which then judges the call, or may mean another function of that name.
fn Tracer.post_unseen(
  edit self,
  site: ExpressionId,
  charge: Charge,
  name: Str,
  arguments: Arguments,
  may_be_own: Bool,
) {
  charged = arguments.amount_of(charge)
  is_excused = charged is none
    and ((may_be_own and @fits_charge_method(charge, name, arguments)) or @is_another(charge, name))
  @post(site, charge, if is_excused { Value() } else { charged })
}

fn Tracer.fits_charge_method(self, charge: Charge, name: Str, arguments: Arguments) -> Bool {
  (@methods.get(policy.last_word(name)) else return false).any(method => {
    scope = @program.scopes[method]
    @charges_of(:function(Function { scope: method })).has(charge)
      and scope.binding != :getter
      and (@wrappers(method) is not none or scope.has_room_for(arguments.positional.size))
  })
}

// Whether the policy names the outside function, and means a different one by `charge`.
fn Tracer.is_another(self, charge: Charge, name: Str) -> Bool {
  not policy.is_short_for(charge.function, name)
    and not @load(:charge_functions(charge)).things.has(:named(name))
    and @policy.charges.any(other => {
      policy.is_short_for(other.function, name)
        and not policy.is_short_for(other.function, charge.function)
    })
}

fn Tracer.post_if_charge(
  edit self,
  site: ExpressionId,
  function: Function,
  arguments: Arguments,
  values: [Value],
  is_bound: Bool,
) {
  for charge in @charges_of(:function(Function { ..function, is_bare: false })) {
    parameters = @program.scopes[function.scope].parameters
    charged = if parameters.find_where(each => each.name == charge.argument) is some(index) {
      some(values[index])
    } else if is_bound {
      arguments.amount_of(charge)
    } else {
      @unbound_amount(function, charge, arguments)
    }

    if not function.is_bare or @wrappers(function.scope) is none {
      @post(site, charge, charged)
    } else if @wrapping_of(function) is some(wrapping) {
      @pass.unwrapped.add(wrapping)
      @post(wrapping.site, charge, charged)
    } else if not (@wrapping is some(start) and @wrapper_scopes.has(start.function)) {
      if charged is not none or arguments.is_from_outside {
        @store(:passed_on(function.scope, charge), charged else @untraced(site).value())
      } else if @has_settled {
        @store(:passed_on_without(function.scope, charge), Value.of(:nothing))
      }
    }
  }
}

// The policy's position doesn't count `self`, though a wrapper or a call through the class passes
// it.
fn Tracer.unbound_amount(self, function: Function, charge: Charge, arguments: Arguments) -> Value? {
  past_self = arguments.without_self().amount_of(charge)
  if @takes_self(function, charge, arguments) { return past_self }

  // A class's function may be written without `self`, so something unknown may be either.
  given = try arguments.amount_of(charge)
  may_be_self = @program.class_of(function.scope) is not none
    and @program.scopes[function.scope].binding != :static_method
    and arguments.positional.first() is some(first)
    and first.things.any((thing, _) => thing.is_unknown())
  if may_be_self and past_self is some(next) { union([given, next]) } else { given }
}

// Whether a charge function is a method that's given its instance or its class first.
fn Tracer.takes_self(self, function: Function, charge: Charge, arguments: Arguments) -> Bool {
  scope = @program.scopes[function.scope]
  class = @program.class_of(function.scope)
  if scope.binding == :static_method { return false }
  if class is none and @defines(function.scope, charge) { return false }
  if class is not none and function.is_bare { return true }
  if scope.parameters.first() is some(first) and first.name == "self" { return true }

  // After `post = send` in a class, `send` is its method too.
  member = Thing.function(Function { ..function, is_bare: false })
  name = policy.last_word(charge.function)
  instances_by_class(arguments.positional.first() else Value()).any((own, _) => {
    @ancestry(own).any(id => id == class or @load(:variable(id, name)).things.has(member))
  })
}

// `charged` is none if the call has no argument that the policy describes. The charge then fails,
// whatever its other routes bring.
fn Tracer.post(edit self, site: ExpressionId, charge: Charge, charged: Value?) {
  claim if charged is none { @pass.missing_amounts.has(site) }

  routes = @final_routes(site, (charged else Value()).as_billed())
  steps = routes.map(route => @record(site, :charged, route.amount, [route]).step)
  @pass.charges.get_or_insert(site, Set()).extend(steps)
  @pass.used_charges.add(charge)
  if charged is none { @pass.missing_amounts.add(site) }
}
