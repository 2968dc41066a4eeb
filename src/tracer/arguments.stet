// The arguments of a call, and how *args and **kwargs add to them.
part of tracer

type Arguments {
  positional: List<Value> = [],
  named: Map<Text, Value> = Map(),
  optional: Set<Text> = Set(),  // Those of the named that may be left out.
  spread: Frozen<Spread>? = none,  // It's rare, and is kept out of line to save stack.
  receiver: Value = Value(),  // The x in x.f().
  is_from_outside: Bool = false,  // Any parameter that's left may be given anything.
  self_of: ScopeId? = none,  // The class of the calling method, if it passes its `self` first.
}

// The arguments that *args or **kwargs gives, where the audit can't tell one from another.
type Spread {
  // What any of them may be. None stands for one that's left out.
  items: Value = Value.of(:nothing),
  names: Set<Text> = Set(),   // The keywords that it's known to have.
  is_open: Bool = false,      // It has more, whose names or positions aren't known.
  has_starred: Bool = false,  // Some of them are passed by position.
}

// What's passed for a parameter, or none if it's surely left out.
fn Arguments.find(self, position: Int?, name: Str = "") -> Value? {
  if position is some(index) and @positional.get(index) is some(given) { return given }
  if @named.get(name) is some(given) { return given }
  @spread?.items
}

fn Arguments.all(self) -> List<Value> {
  var all = @positional + @named.values()
  if @spread is some(spread) { all.push(spread.items) }
  all
}

fn Arguments.add_spread(
  edit self,
  given: Value,
  names: List<Text>? = none,
  is_starred: Bool = false,
) {
  var spread = @spread?.value else Spread {}
  spread.items.join(given)
  if is_starred { spread.has_starred = true }
  if names is some(known) {
    spread.names.extend(known)
  } else if not given.things.is_empty() {
    spread.is_open = true
  }

  @spread = Frozen.of(spread)
}

fn passing(positional: [Value]) -> Arguments { Arguments { positional } }

// If a value is surely a tuple, and of one size.
fn tuple_size(held: Value) -> Size? {
  sizes = held.things.map((thing, _) => if thing.container()?.shape is some(:tuple(size)) {
    some(size)
  } else {
    none
  })

  first = try sizes.first()
  if sizes.all(size => size == first) { first } else { none }
}

fn Tracer.evaluate_arguments(edit self, edit frame: Frame, written: [Argument]) -> Arguments {
  var arguments = Arguments {}
  for argument in written {
    match argument {
      :named(name, site) => arguments.named[name] = @evaluate(edit frame, site)
      :positional(site) if arguments.spread is none => {
        arguments.positional.push(@evaluate(edit frame, site))
      }
      :positional(site) => arguments.add_spread(@evaluate(edit frame, site))
      :spread(site) => @add_keywords(edit arguments, site, @evaluate(edit frame, site))
      :starred(site) => {
        items = @evaluate(edit frame, site)
        if arguments.spread is none and tuple_size(items) is some(size) {
          for index in 0..size { arguments.positional.push(@any_item(site, items, index)) }
        } else {
          arguments.add_spread(@any_item(site, items), is_starred: true)
        }
      }
    }
  }

  if arguments.positional.first() is some(first) {
    arguments.self_of = @class_of_self(frame, first)
  }

  arguments
}

// Adds **mappings. A charge function's wrapper passes each keyword on under its own name, so that a
// memo isn't taken for the amount.
fn Tracer.add_keywords(edit self, edit arguments: Arguments, site: ExpressionId, mappings: Value) {
  known = @keywords(mappings)
  if @wrapping is not none and known is some(keywords) {
    for name, given in keywords {
      arguments.named.get_or_insert(name, Value()).join(union([given, Value.of(:nothing)]))
      arguments.optional.add(name)
    }
  } else {
    arguments.add_spread(@item(site, mappings, @untraced(site).value()), known?.keys())
  }
}

// What's under each key, if the value is surely a dict whose keys are all known.
fn Tracer.keywords(self, mappings: Value) -> Map<Text, Value>? {
  [:object(dict)] = mappings.things.keys() else return none
  if dict.shape != :dict or not @load(:slot(dict, :elsewhere)).things.is_empty() { return none }

  var keywords = Map<Text, Value>()
  for key, _ in @load(:slot(dict, :keys)).things {
    :number(_, some(:string(name))) = key else return none
    keywords[name] = @get(dict, :at(:string(name)))
  }

  keywords
}
