// What a Python expression may evaluate to, over all the routes that reach it.
import ./amount { Amount }
import ./syntax { ExpressionId, ScopeId }
import ./trail { StepId }

// A constant that may turn out to matter, as the 2 does in round(fee, 2). A
// `plain_manager` is an outside object that's known never to swallow an exception.
pub type Constant = integer(Int) | string(Text) | plain_manager

// All that one expression creates is one object to the audit, for each place that calls its
// function. So each `Invoice()` in the code has a list of lines of its own. What the decorators of
// a source or a charge function create is kept apart for each call of that, too.
pub data Object { site: ExpressionId, caller: ExpressionId?, within: ExpressionId?, shape: Shape }
pub type Shape = list | set | tuple(size: Size) | dict | instance(ScopeId)

// `made_by` is the call of the enclosing function that defined this one, if that's known.
// `is_bare` marks a source or a charge function as its own decorators are given it.
pub data Function { scope: ScopeId, made_by: ExpressionId? = none, is_bare: Bool = false }

// What a method is reached through: a class, or an instance of it.
pub data Receiver { class: ScopeId, instance: Object? }

pub type Thing =
  | nothing
  | function(Function)
  | object(Object)
  | class(ScopeId)
  | method(Function, Receiver)
  | parent(ScopeId, Receiver)  // What super() returns in that class.
  | number(Amount, Constant?)  // Also a string, or something of an unknown kind.
  | named(Text)  // A module, or something outside the audited code, by its dotted name.

// One way in which an amount can come about.
pub data Route { amount: Amount, constant: Constant? = none, step: StepId }

pub fn Route.integer(self) -> Int? {
  if @constant is some(:integer(n)) { n } else { none }
}

// Routes that leave an amount in the same condition get the same verdict from there on, so only the
// first one's steps are kept. That's what stops n branches in a row from making 2^n routes.
pub type Value { pub readonly things: Frozen<Map<Thing, StepId?>> }

// A value with more things than this forgets which constants further ones are, so that a long table
// of prices is a few things and not thousands.
const max_constants = 6

pub fn Value.new() -> Value { Value { things: Frozen.of(Map()) } }

pub fn Value.of(thing: Thing, step: StepId? = none) -> Value {
  Value { things: Frozen.of(Map.of_pairs([(thing, step)])) }
}

pub fn Route.value(self) -> Value { Value.of(:number(@amount, @constant), @step) }

pub fn Object.value(self) -> Value { Value.of(:object(self)) }

pub fn Receiver.value(self) -> Value { @instance?.value() else Value.of(:class(@class)) }

pub fn Thing.container(self) -> Object? {
  if self is :object(object) and object.shape is not :instance(_) { object } else { none }
}

// Whether it may be an object that the audit knows nothing about.
pub fn Thing.is_unknown(self) -> Bool {
  self is :named(_) | :number(Amount { kind: :unknown, .. }, _)
}

// Whether it may be that, or an amount that was made from one.
pub fn Thing.is_untraced(self) -> Bool {
  self is :named(_) or (self is :number(held, _) and held.history.was_untraced)
}

pub fn Thing.receiver(self) -> Receiver? {
  match self {
    :class(class) => Receiver { class, instance: none }
    :object(instance) if instance.shape is :instance(class) => Receiver { class, instance }
    else => none
  }
}

pub fn Value.is_unset(self) -> Bool { @things.all((thing, _) => thing is :nothing) }

pub fn Value.containers(self) -> List<Object> {
  @things.filter_map((thing, _) => thing.container())
}

pub fn Value.without_containers(self) -> Value {
  Value { things: Frozen.of(@things.filter((thing, _) => thing.container() is none)) }
}

// Whether any amount that isn't a constant meets that test.
pub fn Value.has_amount(self, is_wanted: fn(Amount) -> Bool) -> Bool {
  @things.any((thing, _) => thing is :number(held, none) and is_wanted(held))
}

// The amounts that are floats, or once were.
pub fn Value.floats(self) -> Value {
  floats = @things.filter((thing, _) => thing is :number(held, _) and held.history.was_binary)
  Value { things: Frozen.of(floats) }
}

// Amounts that a report would show alike are one route.
pub fn Value.as_billed(self) -> Value {
  var billed = Value()
  for thing, step in @things {
    billed.add(
      if thing is :number(held, constant) { :number(held.as_billed(), constant) } else { thing },
      step,
    )
  }

  billed
}

fn Thing.without_constant(self) -> Thing {
  claim if self is :number(before, _) {
    result is :number(after, _) and after == before
  } else {
    result == self
  }

  if self is :number(amount, _) { :number(amount, none) } else { self }
}

// Some route leaves an amount in just that condition.
pub spec fn Value.may_be(self, wanted: Amount) -> Bool {
  any thing, _ in @things { thing is :number(held, _) and held == wanted }
}

pub fn Value.covers(self, thing: Thing) -> Bool {
  claim if @things.has(thing) { result }
  claim if result {
    if thing is :number(held, _) { @may_be(held) } else { @things.has(thing) }
  }

  @things.has(thing) or @things.has(thing.without_constant())
}

pub fn Value.add(edit self, thing: Thing, step: StepId? = none) {
  claim @covers(thing)
  claim every kept: Thing {
    if (old @things).has(kept) { @things.has(kept) }
  }

  if @covers(thing) { return }
  added = if @things.size < max_constants { thing } else { thing.without_constant() }
  @things.edit_value(things => things[added] = step)
}

pub fn Value.add_route(edit self, route: Route) {
  @add(:number(route.amount, route.constant), route.step)
}

// Where two routes meet, nothing that either may hold is lost.
pub fn Value.join(edit self, other: Value) {
  claim every thing, _ in other.things { @covers(thing) }
  claim every kept: Thing {
    if (old @things).has(kept) { @things.has(kept) }
  }

  if @things.is_empty() {
    self = other
  } else if @things != other.things {
    for thing, step in other.things { @add(thing, step) }
  }
}
