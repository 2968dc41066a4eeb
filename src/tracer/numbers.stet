// Python's own functions and methods for converting and rounding numbers.
part of tracer

// Returns none if `name` isn't one of them.
fn Tracer.call_number_function(
  edit self,
  site: ExpressionId,
  name: Str,
  arguments: Arguments,
) -> Value? {
  // With no argument, Decimal(), int() and float() make a zero.
  zero = if arguments.all().is_empty() { @literal(site, Amount(:int, 0), none) } else { none }
  first = try (arguments.find(0, "value") else arguments.find(0, "number") else zero)
  match name {
    "decimal.Decimal" | "decimal.Decimal.from_float" => @convert(site, first, :decimal)
    "builtins.float" => @convert(site, first, :float)
    "builtins.int" if arguments.all().size > 1 => {
      @without_zeros(site, @convert(site, first, :int))  // Its digits are in another base.
    }
    "builtins.int" => @convert(site, first, :int)
    "builtins.str" | "builtins.repr" => @convert(site, first, :text)
    "builtins.format" => @format(site, first, try fixed_places(try arguments.find(1)))
    "builtins.abs" => @without_constants(site, first)
    "builtins.len" | "builtins.bool" | "builtins.isinstance" | "builtins.hasattr" => @count(site)
    "builtins.pow" if arguments.all().size == 2 => @power(site, first, try arguments.find(1))
    "builtins.round" =>
      @call_round(site, first, arguments.find(1, "ndigits") else Value.of(:nothing))
    "math.floor" => @round_to_int(site, first, :floor)
    "math.ceil" => @round_to_int(site, first, :ceiling)
    "math.trunc" => @round_to_int(site, first, :down)
    "math.pow" | "math.sqrt" | "math.exp" | "math.log" | "math.fabs" | "math.fmod" => {
      @float_of(site, union(arguments.all()))
    }
    else => none
  }
}

// Returns none if `name` isn't one of Decimal's methods that the audit knows.
fn Tracer.call_number_method(
  edit self,
  site: ExpressionId,
  receiver: Value,
  name: Str,
  arguments: Arguments,
) -> Value? {
  match name {
    "quantize" => {
      patterns = @routes(site, try arguments.find(0, "exp"))
      @round(
        site,
        receiver,
        patterns.map(pattern => pattern.amount.step_places()),
        arguments.rounding(1),
      )
    }
    "to_integral" | "to_integral_value" | "to_integral_exact" => {
      @round(site, receiver, [0], arguments.rounding(0))
    }
    "scaleb" => {
      shifts = @routes(site, try arguments.find(0, "other"))
      factors =
        shifts.map(shift => @record(site, :written, power_of_ten(shift.integer()), [shift]).value())
      @arithmetic(site, receiver, :multiply, union(factors))
    }
    "copy_abs" | "copy_negate" => @without_constants(site, receiver)
    "normalize" => @changed(site, receiver, each => each.trimmed())
    else => none
  }
}

// What decides a Decimal method's mode: its rounding, or else the context that follows that.
fn Arguments.rounding(self, position: Int) -> Value? {
  context = @find(position + 1, "context")
  rounding = @find(position, "rounding") else return context
  if rounding.things.has(:nothing) { union([rounding, context else Value()]) } else { rounding }
}

fn power_of_ten(exponent: Int?) -> Amount { Amount(:decimal, exponent?.checked_mul(-1)) }

fn Tracer.convert(edit self, site: ExpressionId, given: Value, kind: Kind) -> Value {
  union(@final_routes(site, given).map(route => {
    var converted = route.amount.converted(kind)
    if kind == :float and route.amount.kind != :float { converted = converted.trimmed() }

    // Decimal("0.01") is how a decimal is written, so it's shown as one step.
    if kind == :decimal and route.constant is not none and @is_literal_on_line(route, site) {
      @literal(site, converted, route.constant)
    } else {
      @record(site, :converted, converted, [route]).value()
    }
  }))
}

fn Tracer.is_literal_on_line(self, route: Route, site: ExpressionId) -> Bool {
  step = @trail.step(route.step)
  here = @program.expressions[site]
  there = @program.expressions[step.site]
  step.action == :written and there.file == here.file and there.line == here.line
}

// The result of a computation that's done in floats.
fn Tracer.float_of(edit self, site: ExpressionId, given: Value) -> Value {
  union(@routes(site, given).map(route => {
    @record(site, :converted, Amount(:float, none, route.amount.history), [route]).value()
  }))
}

fn Tracer.power(edit self, site: ExpressionId, bases: Value, exponents: Value) -> Value {
  var results = Value()
  for base in @routes(site, bases) {
    for exponent in @routes(site, exponents) {
      var raised = base.amount.raised(exponent.amount, exponent.integer())

      // Python's manual spells a cent as Decimal(10) ** -2.
      is_ten = base.constant is some(:integer(10) | :string("10"))
      if is_ten and raised.kind == :decimal and exponent.integer() is some(n) and n < 0 {
        raised.places = power_of_ten(n).places
      }

      results.add_route(@record(site, :multiplied, raised, [base, exponent]))
    }
  }

  results
}

// Rounds to any one of `places`, in any mode that the argument `rounding` may name.
fn Tracer.round(
  edit self,
  site: ExpressionId,
  given: Value,
  places: [Int?],
  rounding: Value? = none,
) -> Value {
  var results = Value()
  for route in @routes(site, given) {
    for mode in @modes(route.amount.kind, rounding else Value.of(:nothing)) {
      for kept in places {
        var rounded = route.amount.rounded(kept, mode)
        if rounded.kind == :int { rounded = rounded.with_places(0) }

        action: Action = if route.amount.is_unchanged_by_rounding(kept) {
          :unchanged
        } else {
          :rounded
        }

        results.add_route(@record(site, action, rounded, [route]))
      }
    }
  }

  results
}

// A mode is none if the audit can't tell which it is.
fn Tracer.modes(self, kind: Kind, rounding: Value) -> List<Mode?> {
  // Only a Decimal follows the context, which `getcontext().rounding = …` changes.
  is_context_changed = kind == :decimal and @is_default_mode_changed()
  rounding.things.map((thing, _) => match thing {
    :nothing if not is_context_changed => some(Mode.half_even)
    :named(name) | :number(_, some(:string(name))) => {
      Mode.all.first_where(mode => mode.constant == policy.last_word(name))
    }
    else => none
  })
}

fn Tracer.call_round(edit self, site: ExpressionId, given: Value, digits: Value) -> Value {
  rounded = @round(site, given, @routes(site, digits).map(route => route.integer()))
  var results =
    @changed(site, rounded, each => if each.kind == :float { each.trimmed() } else { each })
  if digits.things.has(:nothing) { results.join(@round_to_int(site, given, :half_even)) }
  results
}

fn Tracer.round_to_int(edit self, site: ExpressionId, given: Value, mode: Mode) -> Value {
  union(@final_routes(site, given).map(route => {
    action: Action = if route.amount.is_unchanged_by_rounding(0) { :unchanged } else { :rounded }
    @record(site, action, route.amount.rounded(0, mode).converted(:int), [route]).value()
  }))
}

// Writes a number as text, as f"{x:.2f}" does, or without `places`, as f"{x}" does.
fn Tracer.format(edit self, site: ExpressionId, given: Value, places: Int?) -> Value {
  if places is none { return @convert(site, given, :text) }

  // Even an int is written with that many places.
  union(@final_routes(site, @round(site, given, [places])).map(route => {
    written = Amount { ..route.amount.with_places(places), kind: :text }
    @record(site, :converted, written, [route]).value()
  }))
}

// The places in a format that's surely one like ".2f".
fn fixed_places(formats: Value) -> Int? {
  [:number(_, some(:string(format)))] = formats.things.keys() else return none
  (try (try format.strip_prefix(".")).strip_suffix("f")).to_int()
}
