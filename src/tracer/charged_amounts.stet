// Finds the amount in a call of a charge function. charges.stet then posts it.
part of tracer

// What one route through a call gives for an amount that the policy names.
type Charged =
  | found(Value)
  | missing  // No argument is the one that the policy describes, so the charge fails.
  | excused  // It's found by another way, or isn't one that this call needs.

// The argument with the policy's name for the amount, or else the one at its position.
fn Arguments.amount_of(self, charge: Charge) -> Charged {
  if @named.get(charge.argument) is some(given) { return :found(given) }
  if charge.position is some(n) and @positional.get(n - 1) is some(given) { return :found(given) }

  spread = @spread else return :missing
  if spread.names.has(charge.argument) { return :found(spread.items) }
  if not spread.is_open { return :missing }

  // With no position to go by, the amount may be one of the arguments before the spread. Then a
  // sound spread mustn't stand for it.
  may_be_earlier = charge.position is none and not @positional.is_empty()
  is_untraced = spread.items.things.any((thing, _) => thing.is_untraced())
  if may_be_earlier and not is_untraced { :missing } else { :found(spread.items) }
}

// The arguments of Ledger.post(self, …) as they'd be in self.post(…).
fn Arguments.without_self(self) -> Arguments {
  Arguments { ..self, positional: @positional[min(1, @positional.size)..], self_of: none }
}

// The amount in a call of an audited function, whose parameters get `values`.
fn Tracer.audited_amount(
  self,
  function: Function,
  charge: Charge,
  arguments: Arguments,
  values: [Value],
  is_bound: Bool,
) -> Charged {
  parameters = @program.scopes[function.scope].parameters
  if parameters.find_where(each => each.name == charge.argument) is some(index) {
    return :found(values[index])
  }

  if is_bound { arguments.amount_of(charge) } else { @unbound_amount(function, charge, arguments) }
}

// The policy's position doesn't count `self`, though a wrapper or a call through the class passes
// it.
fn Tracer.unbound_amount(
  self,
  function: Function,
  charge: Charge,
  arguments: Arguments,
) -> Charged {
  past_self = arguments.without_self().amount_of(charge)
  if @takes_self(function, charge, arguments) { return past_self }

  // A class's function may be written without `self`, so something unknown may be either.
  :found(given) = arguments.amount_of(charge) else return :missing
  may_be_self = @program.class_of(function.scope) is not none
    and @program.scopes[function.scope].binding != :static_method
    and arguments.positional.first() is some(first)
    and first.things.any((thing, _) => thing.is_unknown())
  :found(if may_be_self and past_self is :found(next) { union([given, next]) } else { given })
}

// Whether a charge function is a method that's given its instance or its class first.
fn Tracer.takes_self(self, function: Function, charge: Charge, arguments: Arguments) -> Bool {
  scope = @program.scopes[function.scope]
  class = @program.class_of(function.scope)
  if scope.binding == :static_method { return false }
  if class is none and @defines(function.scope, charge) { return false }
  if class is not none and function.is_bare { return true }
  if scope.parameters.first() is some(first) and first.name == "self" { return true }

  // After `post = send` in a class, `send` is its method too.
  member = Thing.function(Function { ..function, is_bare: false })
  name = policy.last_word(charge.function)
  instances_by_class(arguments.positional.first() else Value()).any((own, _) => {
    @ancestry(own).any(id => id == class or @load(:variable(id, name)).things.has(member))
  })
}

// The amount in a call whose definition can't be seen, which needn't show it by itself. If the
// callee `may_be_own`, the policy may describe it by an audited method, which then judges the call.
// Or the policy may mean another function of that name.
fn Tracer.unseen_amount(
  self,
  charge: Charge,
  name: Str,
  arguments: Arguments,
  may_be_own: Bool,
) -> Charged {
  charged = arguments.amount_of(charge)
  is_excused = charged is :missing
    and ((may_be_own and @fits_charge_method(charge, name, arguments)) or @is_another(charge, name))
  if is_excused { :excused } else { charged }
}

fn Tracer.fits_charge_method(self, charge: Charge, name: Str, arguments: Arguments) -> Bool {
  (@methods.get(policy.last_word(name)) else return false).any(method => {
    scope = @program.scopes[method]
    @charges_of(:function(Function { scope: method })).has(charge)
      and scope.binding != :getter
      and (@wrappers(method) is not none or scope.has_room_for(arguments.positional.size))
  })
}

// Whether the policy names the outside function, and means a different one by `charge`.
fn Tracer.is_another(self, charge: Charge, name: Str) -> Bool {
  not policy.is_short_for(charge.function, name)
    and not @load(:charge_functions(charge)).things.has(:named(name))
    and @policy.charges.any(other => {
      policy.is_short_for(other.function, name)
        and not policy.is_short_for(other.function, charge.function)
    })
}

// The arguments of the outside function `name`, as the policy's position counts them.
fn Tracer.counted_arguments(self, name: Str, arguments: Arguments) -> Arguments {
  if @is_through_base(name, arguments) { arguments.without_self() } else { arguments }
}

// Whether a method calls an outside base's method and passes its own `self` first, as in
// erp.Ledger.post(self, …). `name` is the outside method's.
fn Tracer.is_through_base(self, name: Str, arguments: Arguments) -> Bool {
  lineage = @ancestry(arguments.self_of else return false)
  bases = union(lineage.map(id => @load(:bases(id))))
  if bases.things.has(:named(name.cut_last('.').0)) { return true }

  arguments.receiver.things.any((thing, step) => match thing {
    :class(id) => lineage.has(id) and @definers(id, policy.last_word(name)).is_empty()
    :number(_, _) => bases.things.get(thing) is some(base) and @origin(base) == @origin(step)
    else => bases.things.has(thing)
  })
}

// The outside call that made something unknown, which is all that tells it from another.
fn Tracer.origin(self, step: StepId?) -> ExpressionId? {
  @trail.leading_to(try step).last_where(each => each.action == :unfollowed)?.site
}

// The class of the method that the running code is in, if `given` is that method's own `self`.
fn Tracer.class_of_self(self, frame: Frame, given: Value) -> ScopeId? {
  var method = frame.scope
  while @program.class_of(method) is none { method = try @program.scopes[method].parent }

  scope = @program.scopes[method]
  if scope.binding is :static_method | :class_method { return none }

  name = (try scope.parameters.first()).name
  own = if method == frame.scope {
    try frame.variables?.get(name)
  } else {
    @read_outer(frame, method, name)
  }

  if given == own { @program.class_of(method) } else { none }
}

// The amounts that a charge function's decorators passed on for no known call, and that so count
// for this one. If they passed on none at all, even for this call, its amount can't be traced.
fn Tracer.stray_amounts(
  edit self,
  call: Wrapping,
  charge: Charge,
  arguments: Arguments,
) -> Charged {
  strays = @load(:passed_on(call.function, charge))
  if not strays.is_unset() { return :found(strays) }
  if @pass.unwrapped.has(call) { return :excused }

  :found(@made_outside(call.site, arguments.all()))
}
