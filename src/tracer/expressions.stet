// Expressions and arithmetic.
part of tracer

fn Tracer.evaluate(edit self, edit frame: Frame, site: ExpressionId) -> Value {
  @pass.work += 1
  program = copy @program
  match program.expressions[site].form {
    :nothing => Value.of(:nothing)
    :integer(n, zeros) =>
      @literal(site, Amount { ..Amount(:int, 0), zeros }, n.map(known => Constant.integer(known)))
    :fraction(places) => @literal(site, Amount(:float, places), none)
    :string(text, places, zeros) =>
      @literal(site, Amount { ..Amount(:text, places), zeros }, :string(text))
    :variable(name) => @read_variable(frame, site, name)
    :define(id) => @define(edit frame, id)
    :arithmetic(left, operator, right, in_place) => {
      @operate(site, @evaluate_each(edit frame, [left, right]), operator, in_place)
    }
    :power(base, exponent) => {
      operands = @evaluate_each(edit frame, [base, exponent])
      union([
        @power(site, operands[0], operands[1]),
        @call_operator(site, operands, "pow", in_place: true),
      ])
    }
    :formatted(number, places) => @format(site, @evaluate(edit frame, number), places)
    :attribute(owner, name) => @attribute(site, @evaluate(edit frame, owner), name)
    :module(_, _) => {
      @replace_settings(edit frame, site)
      @import_module(site)
    }
    :sign(operand, is_minus) => {
      signed = @evaluate(edit frame, operand)
      numbers = union(@routes(site, signed).map(route => with_sign(route, is_minus).value()))
      union([numbers, @call_special(site, signed, ["__neg__", "__pos__"])])
    }
    :either(options) => union(@evaluate_each(edit frame, options))
    :condition(parts) => {
      own = @call_comparisons(site, @evaluate_each(edit frame, parts))
      union([@count(site), own])
    }
    :then(first, second) => {
      _ = @evaluate(edit frame, first)
      @evaluate(edit frame, second)
    }
    :call(callee, arguments) => @evaluate_call(edit frame, site, callee, arguments)
    :may_assign(target, source) => {
      :variable(name) = program.expressions[target].form else panic("`:=` only assigns a name")
      given = @evaluate(edit frame, source)
      assigned = @approve_at(target, program.written_in(frame.scope), name, given)
      @write_variable(edit frame, name, union([frame.variables?.get(name) else Value(), assigned]))
      assigned
    }
    :sequence(items) => @new_tuple(site, @evaluate_each(edit frame, items))
    :collect(:list, body) => @collect(edit frame, @object(site, :list), body)
    :collect(:set, body) => @collect(edit frame, @object(site, :set), body)
    :collect(:dict, body) => @collect(edit frame, @object(site, :dict), body)
    :emit(key, item) => {
      collector = frame.collector else panic("only a container or a generator emits")
      keys = if key is some(written) { @evaluate(edit frame, written) } else { Value.of(:nothing) }
      @set_item(site, collector.value(), keys, @evaluate(edit frame, item))
      @untraced(site).value()
    }
    :generator(scope, items) =>
      @run_call(Function { scope, made_by: @caller }, [@evaluate(edit frame, items)])
    :yielded(item) => {
      @put(@generator(frame.scope), :elsewhere, @evaluate(edit frame, item))
      @untraced(site).value()
    }
    :item(container, key) => {
      operands = @evaluate_each(edit frame, [container, key])
      if program.expressions[key].form is not :slice(_) {
        return @item(site, operands[0], operands[1])
      }

      own = @call_special(site, operands[0], ["__getitem__"], passing(operands[1..]))
      union([@new_list(site, @any_item(site, operands[0])), own])
    }
    :any_item(container) => @any_item(site, @evaluate(edit frame, container))
    :interpolated(parts) | :slice(parts) => @made_outside(site, @evaluate_each(edit frame, parts))
    :opaque(parts) => @hand_outside(site, @evaluate_each(edit frame, parts))
    :rest(_) => panic("*rest is only ever assigned to")
  }
}

fn Tracer.evaluate_each(edit self, edit frame: Frame, sites: [ExpressionId]) -> List<Value> {
  sites.map(site => @evaluate(edit frame, site))
}

fn union(options: [Value]) -> Value {
  claim every option in options {
    every thing, _ in option.things { result.covers(thing) }
  }

  var joined = Value()
  for option in options { joined.join(option) }
  joined
}

fn Tracer.literal(edit self, site: ExpressionId, written: Amount, constant: Constant?) -> Value {
  Route { ..@record(site, :written, written), constant }.value()
}

// A whole number that isn't made from any amount, such as a length.
fn Tracer.count(edit self, site: ExpressionId) -> Value {
  @record(site, :counted, Amount(:int, 0)).value()
}

fn Tracer.named(edit self, site: ExpressionId, name: Str) -> Value {
  Value.of(:named(name), @untraced(site).step)
}

// For what changes only an amount's sign.
fn Tracer.without_constants(edit self, site: ExpressionId, operand: Value) -> Value {
  union(@routes(site, operand).map(route => Route { ..route, constant: none }.value()))
}

// For what changes an amount's digits, but not its kind, places or history.
fn Tracer.without_zeros(edit self, site: ExpressionId, operand: Value) -> Value {
  @changed(site, operand, each => Amount { ..each, zeros: 0 })
}

// For a change that isn't shown as a step.
fn Tracer.changed(
  edit self,
  site: ExpressionId,
  operand: Value,
  change: fn(Amount) -> Amount,
) -> Value {
  union(
    @routes(site, operand)
      .map(route => Route { amount: change(route.amount), step: route.step }.value())
  )
}

fn with_sign(route: Route, is_minus: Bool) -> Route {
  n = route.integer() else return Route { ..route, constant: none }
  Route { ..route, constant: :integer(if is_minus { -n } else { n }) }
}

table action_of(operator: Operator) -> Action {
  :add                                   => :added
  :subtract                              => :subtracted
  :multiply                              => :multiplied
  :divide or :floor_divide or :remainder => :divided
}

// An operator, whose sides may be numbers, containers or instances.
fn Tracer.operate(
  edit self,
  site: ExpressionId,
  operands: [Value],
  operator: Operator,
  in_place: Bool,
) -> Value {
  var results = if operator is :add | :subtract | :multiply {
    @operate_on_containers(site, operands, operator, in_place)
  } else {
    @arithmetic(site, operands[0], operator, operands[1])
  }

  results.join(@call_operator(site, operands, method_stem(operator), in_place))
  results
}

fn Tracer.arithmetic(
  edit self,
  site: ExpressionId,
  left: Value,
  operator: Operator,
  right: Value,
) -> Value {
  @combine_each(site, @routes(site, left), operator, @routes(site, right))
}

fn Tracer.combine_each(
  edit self,
  site: ExpressionId,
  lefts: [Route],
  operator: Operator,
  rights: [Route],
) -> Value {
  claim every a in lefts {
    every b in rights {
      result.things.has(:number(a.amount.combined(operator, b.amount), none))
    }
  }

  var results = Value()
  for a in lefts {
    for b in rights {
      combined = a.amount.combined(operator, b.amount)
      @pass.work += 1
      if results.covers(:number(combined, none)) { continue }

      results.add_route(@record(site, action_of(operator), combined, [a, b]))
    }
  }

  results
}
