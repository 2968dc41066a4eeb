// Which calls are charges.
part of tracer

// The policy's name for a function needn't be the one that it was defined with, since a module may
// import or make it, and a class may inherit it. So this notes what each such name holds.
fn Tracer.find_charge_functions(edit self) {
  program = copy @program
  for charge in copy @policy.charges {
    name = policy.last_word(charge.function)
    for id, scope in program.scopes {
      if scope.kind is not :module | :class_body or not @is_named_in(id, charge) { continue }

      @note_charge_functions(charge, @starred(scope.site, id, name) else Value())
      for owner in @definers(id, name) {
        @note_charge_functions(charge, @load(:variable(owner, name)))
      }
    }
  }
}

fn Tracer.note_charge_functions(edit self, charge: Charge, held: Value) {
  // After `post = logged(post)`, the charge is the wrapper's call of the original.
  if held.things.any((thing, _) => thing is :function(own) and @defines(own.scope, charge)) {
    return
  }

  for thing, _ in held.things {
    callee = if thing is :method(function, _) { Thing.function(function) } else { thing }
    @store(:charge_functions(charge), Value.of(callee))
  }
}

// The decorated functions that the policy knows by another name, as after `post = send`. In a
// survey, the name of each holds its bare function too.
fn Tracer.find_aliased_charges(self) -> List<ScopeId> {
  named = union(@policy.charges.map(charge => @load(:charge_functions(charge))))
  named.things.filter_map((thing, _) => {
    if thing is :function(own) and own.is_bare { some(own.scope) } else { none }
  })
}

// Whether the policy means a member of that module or class, or of one of the class's bases.
fn Tracer.is_named_in(self, owner: ScopeId, charge: Charge) -> Bool {
  name = policy.last_word(charge.function)
  @ancestry(owner).any(id => policy.is_short_for(charge.function, "{@full_name(id)}.{name}"))
}

fn Tracer.defines(self, function: ScopeId, charge: Charge) -> Bool {
  scope = @program.scopes[function]
  policy.last_word(scope.name) == policy.last_word(charge.function)
    and scope.parent is some(owner)
    and @is_named_in(owner, charge)
}

fn Tracer.charges_of(self, callee: Thing) -> List<Charge> {
  @policy.charges.filter(charge => {
    @load(:charge_functions(charge)).things.has(callee) or match callee {
      :function(function) => @defines(function.scope, charge)
      :named(name) => @policy.charges_resembling(name).has(charge)
      else => false
    }
  })
}

// The audited code may leave a ledger as None, or a list of them empty, for other code to fill in.
// A call that finds nothing on any route is known only by its name.
fn Tracer.call_if_unset(edit self, site: ExpressionId, arguments: Arguments) {
  if not @has_settled or @resolved_calls.has(site) { return }

  name: Text = @program.callee_name(site) else return
  _ = @call_namesakes(site, name, arguments)
  for charge in @policy.charges_resembling(name) {
    @post(site, charge, arguments.amount_of(charge))
  }
}

fn Tracer.post_if_charge(
  edit self,
  site: ExpressionId,
  function: Function,
  arguments: Arguments,
  values: [Value],
) {
  program = copy @program
  scope = program.scopes[function.scope]
  for charge in @charges_of(:function(Function { ..function, is_bare: false })) {
    // A wrapper passes `self` as an argument, but the policy's position doesn't count it.
    has_self = function.is_bare
      and program.class_of(function.scope) is not none
      and scope.binding != :static_method
    index = scope.parameters.find_where(each => each.name == charge.argument)
    charged = index.map(found => values[found]) else arguments.amount_of(charge, has_self)
    if not function.is_bare or @wrappers(function.scope) is none {
      @post(site, charge, charged)
    } else if @wrapping_of(function) is some(wrapping) {
      @pass.unwrapped.add(wrapping)
      @post(wrapping.site, charge, charged)
    } else if not (@wrapping is some(start) and @wrapper_scopes.has(start.function)) {
      @store(:passed_on(function.scope, charge), charged else @untraced(site).value())
    }
  }
}

// `charged` is none if the call has no argument that the policy describes. The charge is then noted
// with no routes, and doesn't pass.
fn Tracer.post(edit self, site: ExpressionId, charge: Charge, charged: Value?) {
  routes = @final_routes(site, (charged else Value()).as_billed())
  steps = routes.map(route => @record(site, :charged, route.amount, [route]).step)
  @pass.charges.get_or_insert(site, Set()).extend(steps)
  @pass.used_charges.add(charge)
}
