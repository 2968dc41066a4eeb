// Lists, sets, tuples and dicts. A generator counts as a list.
part of tracer

type Slot =
  | at(Constant)  // A tuple's position, or a dict's constant key.
  | elsewhere     // What's stored where the audit can't tell, and so may be under any key.
  | anywhere      // All of the above.
  | keys
  | factory  // A defaultdict's, which adds each key that's looked up.

// A list's items move, so only a tuple's positions and a dict's keys are told apart. Decimals
// aren't, since those that are written differently may be equal.
fn slot_for(container: Object, key: Thing) -> Slot? {
  :number(Amount { kind: :int | :text, .. }, some(constant)) = key else return none
  match (container.shape, constant) {
    (:tuple(_), :integer(0..)) | (:dict, :string(_)) => :at(constant)
    else => none
  }
}

// A key that isn't known covers all the others.
fn slots_for(container: Object, keys: Value) -> List<Slot?> {
  slots = keys.things.map((key, _) => slot_for(container, key))
  if slots.has(none) { [none] } else { slots }
}

fn Tracer.object(self, site: ExpressionId, shape: Shape) -> Object {
  Object { site, caller: @caller, within: @wrapping?.site, shape }
}

fn Tracer.put(edit self, container: Object, slot: Slot, item: Value) {
  @store(:slot(container, slot), item)
  @store(:slot(container, :anywhere), item)
}

fn Tracer.get(self, container: Object, slot: Slot?) -> Value {
  known = slot else return @load(:slot(container, :anywhere))
  union([@load(:slot(container, known)), @load(:slot(container, :elsewhere))])
}

fn Tracer.new_list(edit self, site: ExpressionId, items: Value, shape: Shape = :list) -> Value {
  list = @object(site, shape)
  @put(list, :elsewhere, items)
  list.value()
}

fn Tracer.new_tuple(edit self, site: ExpressionId, items: [Value]) -> Value {
  tuple = @object(site, :tuple(items.size))
  for index, item in items { @put(tuple, :at(:integer(index)), item) }
  tuple.value()
}

fn Tracer.collect(edit self, edit frame: Frame, container: Object, body: Block) -> Value {
  outer = replace(edit frame.collector, container)
  @run_block(edit frame, body)
  frame.collector = outer
  container.value()
}

// Looks inside each container that a value may be. What's inside anything else can't be traced.
fn Tracer.inside(
  edit self,
  site: ExpressionId,
  containers: Value,
  look: fn(Tracer, Object) -> Value,
) -> Value {
  var found = Value()
  for thing, step in containers.things {
    if thing.container() is some(container) {
      found.join(look(self, container))
    } else if thing is not :nothing {
      found.join(@made_outside(site, [Value.of(thing, step)]))
    }
  }

  found
}

fn Tracer.item(edit self, site: ExpressionId, containers: Value, keys: Value) -> Value {
  for dict in containers.containers() {
    if dict.shape == :dict and @cells.has(:slot(dict, :factory)) {
      @store(:slot(dict, :keys), keys)
    }
  }

  var items = @inside(site, containers, (tracer, container) => {
    union(slots_for(container, keys).map(slot => tracer.get(container, slot)))
  })

  if containers.things.has(:named("sys.modules")) { items.join(@modules_called(site, keys)) }
  union([items, @own_item(site, containers, keys)])
}

// What a loop gets, or what unpacking puts at `position`.
fn Tracer.any_item(
  edit self,
  site: ExpressionId,
  containers: Value,
  position: Int? = none,
) -> Value {
  items = @inside(site, containers, (tracer, container) => match (container.shape, position) {
    (:dict, _) => tracer.load(:slot(container, :keys))
    (:tuple(_), some(index)) => tracer.get(container, :at(:integer(index)))
    else => tracer.get(container, none)
  })

  union([items, @own_items(site, containers)])
}

fn Tracer.set_item(edit self, site: ExpressionId, containers: Value, keys: Value, item: Value) {
  for thing, _ in containers.things {
    container = thing.container() else {
      if thing is not :nothing { @release(site, union([keys, item])) }
      continue
    }

    @store(:slot(container, :keys), keys)
    for slot in slots_for(container, keys) { @put(container, slot else :elsewhere, item) }
  }
}

fn Tracer.unpack(edit self, edit frame: Frame, targets: [ExpressionId], source: Value) {
  var is_past_rest = false
  for index, target in targets {
    if @program.expressions[target].form is :rest(inner) {
      is_past_rest = true
      @assign(edit frame, inner, @new_list(target, @any_item(target, source)))
    } else {
      @assign(
        edit frame,
        target,
        @any_item(target, source, if is_past_rest { none } else { index }),
      )
    }
  }
}

// `+`, `-` and `*`, where either side may be a list or a set.
fn Tracer.operate_on_containers(
  edit self,
  site: ExpressionId,
  operands: [Value],
  operator: Operator,
  in_place: Bool,
) -> Value {
  var results =
    @arithmetic(site, operands[0].without_containers(), operator, operands[1].without_containers())
  lists = operands.flat_map(operand => operand.containers())
  if lists.is_empty() { return results }

  var parts = Value()
  for side, operand in operands {
    may_make_items = @may_defer(site, operands, 1 - side)
    for thing, step in operand.things {
      if operator == :add
          or thing.container() is not none
          or (may_make_items and thing.is_untraced()) {
        parts.add(thing, step)
      }
    }
  }

  items = @any_item(site, parts)
  results.join(@new_list(site, items, if operator == :subtract { :set } else { :list }))
  for list in operands[0].containers() {
    if in_place and list.shape is :list | :set {
      @put(list, :elsewhere, items)
      results.join(list.value())
    }
  }

  results
}

// Whether that side may be a list or a tuple that leaves the operator to the other side, as one
// does to an array. One item that's written in place, as in `[each] * count`, is taken to be
// repeated.
fn Tracer.may_defer(self, site: ExpressionId, operands: [Value], side: Int) -> Bool {
  is_repeated = @program.expressions[site].form is :arithmetic(left, :multiply, right, _)
    and @program.is_one_item(if side == 0 { left } else { right })
  not is_repeated and operands[side].containers().any(list => list.shape is :list | :tuple(_))
}
