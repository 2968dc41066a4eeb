// Which calls are charges, and which of them each amount is posted to. charged_amounts.stet finds
// the amounts.
part of tracer

// The policy's name for a function needn't be the one that it was defined with, since a module may
// import or make it, and a class may inherit it. So this notes what each such name holds.
fn Tracer.find_charge_functions(edit self) {
  program = copy @program
  for charge in copy @policy.charges {
    name = policy.last_word(charge.function)
    for id, scope in program.scopes {
      if scope.kind is not :module | :class_body or not @is_named_in(id, charge) { continue }

      @note_charge_functions(charge, @starred(scope.site, id, name) else Value())
      for owner in @definers_in(@search_each_base(id), name) {
        @note_charge_functions(charge, @load(:variable(owner, name)))
      }
    }
  }
}

fn Tracer.note_charge_functions(edit self, charge: Charge, held: Value) {
  // After `post = logged(post)`, the charge is the wrapper's call of the original.
  if held.things.any((thing, _) => thing is :function(own) and @defines(own.scope, charge)) {
    return
  }

  for thing, _ in held.things {
    callee = if thing is :method(function, _) { Thing.function(function) } else { thing }
    @store(:charge_functions(charge), Value.of(callee))
  }
}

// The decorated functions that the policy knows by another name, as after `post = send`. In a
// survey, the name of each holds its bare function too.
fn Tracer.find_aliased_charges(self) -> List<ScopeId> {
  named = union(@policy.charges.map(charge => @load(:charge_functions(charge))))
  named.things.filter_map((thing, _) => {
    if thing is :function(own) and own.is_bare { some(own.scope) } else { none }
  })
}

// Whether the policy means a member of that module or class, or of one of the class's bases.
fn Tracer.is_named_in(self, owner: ScopeId, charge: Charge) -> Bool {
  name = policy.last_word(charge.function)
  @ancestry(owner).any(id => policy.is_short_for(charge.function, "{@full_name(id)}.{name}"))
}

fn Tracer.defines(self, function: ScopeId, charge: Charge) -> Bool {
  scope = @program.scopes[function]
  policy.last_word(scope.name) == policy.last_word(charge.function)
    and scope.parent is some(owner)
    and @is_named_in(owner, charge)
}

fn Tracer.charges_of(self, callee: Thing) -> List<Charge> {
  @policy.charges.filter(charge => {
    @load(:charge_functions(charge)).things.has(callee) or match callee {
      :function(function) => @defines(function.scope, charge)
      :named(name) => @policy.charges_resembling(name).has(charge)
      else => false
    }
  })
}

// The audited code may leave a ledger as None, or a list of them empty, for other code to fill in.
// A call that finds nothing on any route is known only by its name.
fn Tracer.call_if_unset(edit self, site: ExpressionId, arguments: Arguments) {
  if not @has_settled or @resolved_calls.has(site) { return }

  name: Text = @program.callee_name(site) else return
  _ = @call_namesakes(site, name, arguments)
  for charge in @policy.charges_resembling(name) {
    @post(site, charge, @unseen_amount(charge, name, arguments, may_be_own: true))
  }
}

// For a call that reaches an audited function's body, whose parameters get `values`.
fn Tracer.post_if_charge(
  edit self,
  site: ExpressionId,
  function: Function,
  arguments: Arguments,
  values: [Value],
  is_bound: Bool,
) {
  for charge in @charges_of(:function(Function { ..function, is_bare: false })) {
    charged = @audited_amount(function, charge, arguments, values, is_bound)
    if function.is_bare and @wrappers(function.scope) is not none {
      @pass_on(site, function, charge, charged, arguments.is_from_outside)
    } else {
      @post(site, charge, charged)
    }
  }
}

// A decorator's call of the bare function isn't a charge of its own. Its amount belongs to the call
// of the decorated function that led to it, or is kept for every such call if that isn't known.
fn Tracer.pass_on(
  edit self,
  site: ExpressionId,
  function: Function,
  charge: Charge,
  charged: Charged,
  is_from_outside: Bool,
) {
  if @wrapping_of(function) is some(wrapping) {
    @pass.unwrapped.add(wrapping)
    return @post(wrapping.site, charge, charged)
  }

  // A route that starts at the wrapper itself belongs to no call in the audited code.
  if @wrapping is some(start) and @wrapper_scopes.has(start.function) { return }

  if charged is :found(given) {
    @store(:passed_on(function.scope, charge), given)
  } else if is_from_outside {
    @store(:passed_on(function.scope, charge), @untraced(site).value())
  } else if @has_settled and not @missing_when_passed_on.has((function.scope, charge)) {
    @missing_when_passed_on.add((function.scope, charge))
    @pass.has_grown = true
  }
}

// Posts what `pass_on` has kept to a call that has been through the function's decorators.
fn Tracer.post_passed_on(edit self, site: ExpressionId, function: Function, arguments: Arguments) {
  call = Wrapping { function: function.scope, site }
  for charge in @charges_of(:function(function)) {
    @post(site, charge, @stray_amounts(call, charge, arguments))
    if @missing_when_passed_on.has((function.scope, charge)) { @post(site, charge, :missing) }
  }
}

// Notes the call as a charge. If its amount is missing it fails, whatever its other routes bring.
fn Tracer.post(edit self, site: ExpressionId, charge: Charge, charged: Charged) {
  claim if charged is :missing { @pass.missing_amounts.has(site) }

  routes = if charged is :found(given) { @final_routes(site, given.as_billed()) } else { [] }
  steps = routes.map(route => @record(site, :charged, route.amount, [route]).step)
  @pass.charges.get_or_insert(site, Set()).extend(steps)
  @pass.used_charges.add(charge)
  if charged is :missing { @pass.missing_amounts.add(site) }
}
