// Python's own functions and methods for containers.
part of tracer

// Returns none if `name` isn't one of them.
fn Tracer.call_container_function(
  edit self,
  site: ExpressionId,
  name: Str,
  arguments: Arguments,
) -> Value? {
  first = arguments.find(0, "iterable") else Value()
  second = arguments.find(1, "default") else Value()
  has_fixed_count = arguments.spread is none
  match name {
    "builtins.sum" => @total(site, first, :add, arguments.find(1, "start"))
    "math.prod" => @total(site, first, :multiply, arguments.find(none, "start"))
    "math.fsum" => @float_of(site, @total(site, first, :add, none))
    "builtins.min" | "builtins.max" => @extreme(site, arguments)
    "builtins.next" => union([@any_item(site, first), second])
    "dataclasses.field" => {
      made = @call(site, arguments.named.get("default_factory") else Value(), Arguments {})
      union([made, arguments.named.get("default") else Value()])
    }
    "builtins.range" => @new_list(site, @without_zeros(site, union(arguments.all())))
    "builtins.iter" if arguments.positional.size == 2 => none  // It calls its first argument.
    "builtins.set" | "builtins.frozenset" => @new_list(site, @any_item(site, first), :set)
    "builtins.list" | "builtins.tuple" | "builtins.iter" | "builtins.reversed"
        | "builtins.sorted" => {
      @new_list(site, @shown_to(site, arguments.named.get("key"), @any_item(site, first)))
    }
    "builtins.filter" => @new_list(site, @shown_to(site, first, @any_item(site, second)))
    "builtins.enumerate" => {
      counts = union([@count(site), @without_zeros(site, arguments.find(1, "start") else Value())])
      @new_list(site, @new_tuple(site, [counts, @any_item(site, first)]))
    }
    "builtins.zip" if has_fixed_count => {
      @new_list(site, @new_tuple(site, arguments.positional.map(list => @any_item(site, list))))
    }
    "builtins.map" if has_fixed_count and arguments.positional.size > 1 => {
      positional = arguments.positional[1..].map(list => @any_item(site, list))
      @new_list(site, @call(site, first, Arguments { positional }))
    }
    "builtins.divmod" => {
      quotient = @arithmetic(site, first, :floor_divide, second)
      @new_tuple(site, [quotient, @arithmetic(site, first, :remainder, second)])
    }
    "builtins.dict" | "collections.OrderedDict" => {
      dict = @object(site, :dict)
      @update(site, dict, first, arguments.named, arguments.spread?.items)
      dict.value()
    }
    "collections.defaultdict" => {
      dict = @object(site, :dict)
      @store(:slot(dict, :factory), first)
      @put(dict, :elsewhere, @call(site, first, Arguments {}))
      @update(site, dict, second, arguments.named, arguments.spread?.items)
      dict.value()
    }
    else => none
  }
}

// Returns none if the audit doesn't know the method.
fn Tracer.call_container_method(
  edit self,
  site: ExpressionId,
  container: Object,
  name: Str,
  arguments: Arguments,
) -> Value? {
  receiver = container.value()
  first = arguments.find(0) else Value()
  second = arguments.find(1) else Value()
  match (container.shape, name) {
    (:dict, "get" | "pop") =>
      return union([@item(site, receiver, first), second, Value.of(:nothing)])
    (:dict, "setdefault") => {
      @set_item(site, receiver, first, second)
      return @item(site, receiver, first)
    }
    (:dict, "keys") => return @new_list(site, @any_item(site, receiver), :set)
    (:dict, "values") => return @new_list(site, @get(container, none))
    (:dict, "items") => {
      pairs = @new_tuple(site, [@any_item(site, receiver), @get(container, none)])
      return @new_list(site, pairs, :set)
    }
    (:list | :set, "pop") => return @get(container, none)
    (_, "copy") => return receiver
    (_, "count" | "index") => return @count(site)
    (:dict, "update") => @update(site, container, first, arguments.named, arguments.spread?.items)
    (:list | :set, "append" | "add") => @put(container, :elsewhere, @carried(site, :stored, first))
    (:list, "insert") => @put(container, :elsewhere, @carried(site, :stored, second))
    (:list | :set, "extend" | "update") =>
      @put(container, :elsewhere, @any_item(site, union(arguments.all())))
    (:list, "sort") => _ = @shown_to(site, arguments.named.get("key"), @get(container, none))
    (_, "clear" | "remove" | "discard" | "reverse") => {}
    else => return none
  }

  Value.of(:nothing)
}

// Calls a function that only picks or orders items, as a sort's key does, and returns the items.
fn Tracer.shown_to(edit self, site: ExpressionId, function: Value?, items: Value) -> Value {
  if function is some(callee) { _ = @call(site, callee, Arguments { positional: [items] }) }
  items
}

fn Tracer.extreme(edit self, site: ExpressionId, arguments: Arguments) -> Value {
  given = union([union(arguments.positional), arguments.spread?.items else Value()])
  is_one_list = arguments.positional.size == 1 and arguments.spread is none
  options = if is_one_list { @any_item(site, given) } else { given }
  union([
    @shown_to(site, arguments.named.get("key"), options),
    arguments.named.get("default") else Value(),
  ])
}

// The sum or the product of any number of a container's items.
fn Tracer.total(
  edit self,
  site: ExpressionId,
  containers: Value,
  operator: Operator,
  start: Value?,
) -> Value {
  items = @any_item(site, containers)
  var total = start else @record(site, :started, Amount(:int, 0)).value()
  var round = 1
  loop {
    next = @operate(site, [total, items], operator, in_place: false)
    if not @accumulate(edit total, next, round) { return total }
    round += 1
  }
}

// Copies in another dict or a list of pairs, the named arguments, and those under any name.
fn Tracer.update(
  edit self,
  site: ExpressionId,
  dict: Object,
  source: Value,
  named: Map<Text, Value>,
  spread: Value?,
) {
  if spread is some(items) and not items.things.is_empty() {
    @set_item(site, dict.value(), @untraced(site).value(), items)
  }

  for thing, step in source.things {
    if thing.container() is some(other) and other.shape == :dict {
      for key, key_step in @load(:slot(other, :keys)).things {
        @set_item(site, dict.value(), Value.of(key, key_step), @get(other, slot_for(other, key)))
      }

      @put(dict, :elsewhere, @load(:slot(other, :elsewhere)))
    } else {
      pairs = @any_item(site, Value.of(thing, step))
      @set_item(site, dict.value(), @any_item(site, pairs, 0), @any_item(site, pairs, 1))
    }
  }

  for name, item in named {
    @set_item(site, dict.value(), @literal(site, Amount(:text, none), :string(name)), item)
  }
}
