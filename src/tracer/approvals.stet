// The places where the policy approves a rounding.
part of tracer

// An approval's `function`, and the different full names that it matches.
pub data AmbiguousApproval { function: Text, full_names: List<Text> }

// The approvals that name each audited function.
fn Tracer.find_approvals(self) -> Map<ScopeId, List<Approval>> {
  var found = Map<ScopeId, List<Approval>>()
  for approval in @policy.approvals {
    functions = @functions_named(approval.function)
    full_names = Set.of(functions.map(id => @full_name(id))).keys()
    if full_names.size > 1 {
      fail AmbiguousApproval { function: approval.function, full_names }
    }

    for id in functions { found.get_or_insert(id, []).push(approval) }
  }

  found
}

fn Tracer.functions_named(self, name: Str) -> List<ScopeId> {
  @program.definitions().filter(id => {
    @program.scopes[id].kind != :class_body and policy.is_short_for(name, @full_name(id))
  })
}

// For a value that the function assigns to that variable, or without one, returns.
fn Tracer.approve_at(
  edit self,
  site: ExpressionId,
  function: ScopeId,
  variable: Str?,
  held: Value,
) -> Value {
  of_function = @approvals.get(function) else return held
  @approve(site, of_function.filter(approval => approval.variable == variable), held)
}

spec fn is_covered(office: Policy, approvals: [Approval], arrived: Amount) -> Bool {
  any approval in approvals { office.covers(approval, arrived) }
}

// The same value, with an `approved` step on each route that one of these approvals covers.
fn Tracer.approve(edit self, site: ExpressionId, approvals: [Approval], held: Value) -> Value {
  // No route is lost, and only those that are covered change.
  claim every thing, step in held.things {
    if thing is :number(arrived, constant)
        and step is not none
        and is_covered(old @policy, approvals, arrived) {
      result.covers(:number(arrived.approved(), constant))
    } else {
      result.covers(thing)
    }
  }

  var after = Value()
  for thing, step in held.things {
    if thing is :number(arrived, constant)
        and step is some(last)
        and @note_covering(approvals, arrived) {
      approved =
        @record(site, :approved, arrived.approved(), [Route { amount: arrived, step: last }])
      after.add_route(Route { ..approved, constant })
    } else {
      after.add(thing, step)
    }
  }

  after
}

// Notes each of the approvals that covers the amount, and returns whether there was one.
fn Tracer.note_covering(edit self, approvals: [Approval], arrived: Amount) -> Bool {
  claim result == is_covered(@policy, approvals, arrived)
  claim every approval: Approval {
    @pass.used_approvals.has(approval)
      == ((old @pass.used_approvals).has(approval)
        or (approvals.has(approval) and @policy.covers(approval, arrived)))
  }

  covering = approvals.filter(approval => @policy.covers(approval, arrived))
  @pass.used_approvals.extend(covering)
  not covering.is_empty()
}
