// Calls: of sources, of charges, and of code outside the audit.
part of tracer

type Arguments {
  positional: List<Value> = [],
  named: Map<Text, Value> = Map(),
  optional: Set<Text> = Set(),  // Those of the named that may be left out.
  spread: Value? = none,  // What any other argument may be, after *args or **kwargs.
  has_starred: Bool = false,  // Some of the spread is passed by position.
  spread_names: Set<Text> = Set(),  // The keywords that the spread is known to have.
  has_open_spread: Bool = false,  // It has more, whose names or positions aren't known.
  receiver: Value = Value(),  // The x in x.f().
  is_from_outside: Bool = false,  // Any parameter that's left may be given anything.
  self_of: ScopeId? = none,  // The class of the calling method, if it passes its `self` first.
}

// What's passed for a parameter, or none if it's surely left out.
fn Arguments.find(self, position: Int?, name: Str = "") -> Value? {
  if position is some(index) and @positional.get(index) is some(given) { return given }
  if @named.get(name) is some(given) { return given }
  @spread
}

// Returns none if the call has no argument that the policy describes.
fn Arguments.amount_of(self, charge: Charge) -> Value? {
  if @named.get(charge.argument) is some(given) { return given }
  if charge.position is some(n) and @positional.get(n - 1) is some(given) { return given }

  spread = try @spread
  if @spread_names.has(charge.argument) { return spread }
  if not @has_open_spread { return none }

  // With no position to go by, the amount may be one of the arguments before the spread. Then a
  // sound spread mustn't stand for it.
  may_be_earlier = charge.position is none and not @positional.is_empty()
  if may_be_earlier and not spread.things.any((thing, _) => thing.is_untraced()) { return none }

  spread
}

// The arguments of Ledger.post(self, …) as they'd be in self.post(…).
fn Arguments.without_self(self) -> Arguments {
  Arguments { ..self, positional: @positional[min(1, @positional.size)..], self_of: none }
}

fn Arguments.all(self) -> List<Value> {
  var all = @positional + @named.values()
  if @spread is some(spread) { all.push(spread) }
  all
}

// A spread may leave any argument out, which None stands for.
fn Arguments.add_spread(edit self, given: Value, names: List<Text>? = none) {
  @spread = union([@spread.take() else Value.of(:nothing), given])
  if names is some(known) {
    @spread_names.extend(known)
  } else if not given.things.is_empty() {
    @has_open_spread = true
  }
}

// If a value is surely a tuple, and of one size.
fn tuple_size(held: Value) -> Size? {
  sizes = held.things.map((thing, _) => if thing.container()?.shape is some(:tuple(size)) {
    some(size)
  } else {
    none
  })

  first = try sizes.first()
  if sizes.all(size => size == first) { first } else { none }
}

fn Tracer.evaluate_arguments(edit self, edit frame: Frame, written: [Argument]) -> Arguments {
  var arguments = Arguments {}
  for argument in written {
    match argument {
      :named(name, site) => arguments.named[name] = @evaluate(edit frame, site)
      :positional(site) if arguments.spread is none => {
        arguments.positional.push(@evaluate(edit frame, site))
      }
      :positional(site) => arguments.add_spread(@evaluate(edit frame, site))
      :spread(site) => @add_keywords(edit arguments, site, @evaluate(edit frame, site))
      :starred(site) => {
        items = @evaluate(edit frame, site)
        if arguments.spread is none and tuple_size(items) is some(size) {
          for index in 0..size { arguments.positional.push(@any_item(site, items, index)) }
        } else {
          arguments.add_spread(@any_item(site, items))
          arguments.has_starred = true
        }
      }
    }
  }

  if arguments.positional.first() is some(first) {
    arguments.self_of = @class_of_self(frame, first)
  }

  arguments
}

// Adds **mappings. A charge function's wrapper passes each keyword on under its own name, so that a
// memo isn't taken for the amount.
fn Tracer.add_keywords(edit self, edit arguments: Arguments, site: ExpressionId, mappings: Value) {
  known = @keywords(mappings)
  if @wrapping is not none and known is some(keywords) {
    for name, given in keywords {
      arguments.named.get_or_insert(name, Value()).join(union([given, Value.of(:nothing)]))
      arguments.optional.add(name)
    }
  } else {
    arguments.add_spread(@item(site, mappings, @untraced(site).value()), known?.keys())
  }
}

// What's under each key, if the value is surely a dict whose keys are all known.
fn Tracer.keywords(self, mappings: Value) -> Map<Text, Value>? {
  [:object(dict)] = mappings.things.keys() else return none
  if dict.shape != :dict or not @load(:slot(dict, :elsewhere)).things.is_empty() { return none }

  var keywords = Map<Text, Value>()
  for key, _ in @load(:slot(dict, :keys)).things {
    :number(_, some(:string(name))) = key else return none
    keywords[name] = @get(dict, :at(:string(name)))
  }

  keywords
}

fn Tracer.evaluate_call(
  edit self,
  edit frame: Frame,
  site: ExpressionId,
  callee: ExpressionId,
  written: [Argument],
) -> Value {
  program = copy @program
  if program.expressions[callee].form is :attribute(owner, name) {
    receivers = @evaluate(edit frame, owner)
    return @call_method(site, receivers, name, @evaluate_arguments(edit frame, written))
  }

  function = @evaluate(edit frame, callee)
  arguments = @evaluate_arguments(edit frame, written)
  if function.things.has(:named("builtins.super"))
      and @parents(frame, site, arguments) is some(parents) {
    return parents
  }

  if function.things.any((thing, _) => thing is :named(name) and sees_locals(name)) {
    @release(site, union(frame.variables?.values() else []))
  }

  if not function.is_unset() { @resolved_calls.add(site) }
  @call_if_unset(site, arguments)
  @call(site, function, arguments)
}

fn sees_locals(name: Str) -> Bool {
  name is "builtins.locals" | "builtins.eval" | "builtins.exec"
}

fn Tracer.call(edit self, site: ExpressionId, callee: Value, arguments: Arguments) -> Value {
  var results = Value()
  for thing, _ in callee.things {
    results.join(match thing {
      :nothing => Value()
      :function(function) => @call_function(site, function, arguments)
      :named(name) => @call_named(site, name, arguments)
      :method(function, receiver) => @call_function(site, function, arguments, receiver.value())
      :class(_) | :number(_, _) | :object(_) | :parent(_, _) => @call_object(site, thing, arguments)
    })
  }

  results
}

// `depth` is the number of functions that were running.
type ObjectCall { callee: Thing, site: ExpressionId, depth: Size }

// Its __call__ or __init__ may lead straight back to it, with no function between to be pooled.
fn Tracer.call_object(edit self, site: ExpressionId, callee: Thing, arguments: Arguments) -> Value {
  call = ObjectCall { callee, site, depth: @running.size }
  if @calling.has(call) { return @untraced(site).value() }

  @calling.push(call)
  returned = if callee is :class(class) {
    @construct(site, class, arguments)
  } else {
    own = @call_special(site, Value.of(callee), ["__call__"], arguments)
    union([@call_named(site, "?.{@program.callee_name(site) else ""}", arguments), own])
  }

  _ = @calling.pop()
  returned
}

fn Tracer.call_named(edit self, site: ExpressionId, name: Str, arguments: Arguments) -> Value {
  owner = name.cut_last('.').0
  is_in_module = owner == "builtins" or @imported.has(owner)
  counted = if @is_through_base(name, arguments) { arguments.without_self() } else { arguments }
  own = if is_in_module { Value() } else { @call_namesakes(site, policy.last_word(name), counted) }

  charges = @charges_of(:named(name))
  for charge in charges {
    @post_unseen(site, charge, name, counted, may_be_own: not is_in_module)
  }

  union([@call_unseen(site, name, arguments, is_charge: not charges.is_empty()), own])
}

// What a function whose definition isn't in the audited code does and returns.
fn Tracer.call_unseen(
  edit self,
  site: ExpressionId,
  name: Str,
  arguments: Arguments,
  is_charge: Bool,
) -> Value {
  sources = @policy.sources_named(name)
  if not sources.is_empty() { return @supply(site, sources) }
  if is_charge { return @untraced(site).value() }

  result = @call_number_function(site, name, arguments)
    else @call_container_function(site, name, arguments)
    else @call_lookup(site, name, arguments)
    else @call_observer(site, name)
    else @call_outside(site, name, arguments)
  union([result, @call_builtins_method(site, name, arguments)])
}

fn Tracer.supply(edit self, site: ExpressionId, sources: [Source]) -> Value {
  union(sources.map(source => {
    places: Int? = if source.kind == :int { 0 } else { source.places }
    @record(site, :supplied, Amount(source.kind, places)).value()
  }))
}
