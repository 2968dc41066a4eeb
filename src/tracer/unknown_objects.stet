// The members of an object that the audit knows nothing about. It may be of any audited class, so
// what's done to its member is done to each audited namesake.
part of tracer

// An unknown object's member is treated as something outside the audit, whose dotted name has "?"
// for its owner. No Python name can clash with that, and the last word can still match a source's
// or a charge's.
const unknown_owner = "?."

fn name_on_unknown(member: Str) -> Text { "{unknown_owner}{member}" }

// The member that such a name was made from, or none for any other name.
fn member_of_unknown(name: Str) -> Str? { name.strip_prefix(unknown_owner) }

fn Tracer.unknown_attribute(edit self, site: ExpressionId, name: Str) -> Value {
  @named(site, name_on_unknown(name))
}

// An unknown object may give any field or property of that name.
fn Tracer.attribute_of_unknown(edit self, site: ExpressionId, name: Str) -> Value {
  var found = union([@unknown_attribute(site, name), @load(:any_field(name))])
  if @methods.get(name) is some(ids) and ids.any(id => @program.scopes[id].binding == :getter) {
    found.join(@call_namesakes(site, name, Arguments {}, :property))
  }

  found
}

fn Tracer.note_field(edit self, name: Str, held: Value) {
  @store(:any_field(name), @shared_parts(held))
}

// Reading a member runs the properties of that name, and calling it runs the methods.
type MemberKind = property | method

fn kind_of(binding: Binding) -> MemberKind {
  if binding == :getter { :property } else { :method }
}

// Pooling a wrapper of *args mixes up its calls, but following many at each call is slow.
const max_unpooled_wrappers = 8

// Gives the arguments to each audited member of that name and kind, or to what stands in for it.
// Returns what they may give that an untraced result, or the policy's word on a source, would hide.
fn Tracer.call_namesakes(
  edit self,
  site: ExpressionId,
  name: Str,
  arguments: Arguments,
  kind: MemberKind = :method,
) -> Value {
  var results = Value()
  methods = copy (@methods.get(name) else return results)

  // An unknown object's property is untraced, even if it has a source's name.
  is_source = kind == :method and not @policy.sources_named(name).is_empty()
  for method in methods {
    if kind_of(@program.scopes[method].binding) != kind or @is_replaced(method) { continue }

    function = Function { scope: method }
    receiver = @any_receiver(method)
    returned = match kind {
      :method => @call_pooled(site, function, arguments, receiver, is_source)
      :property => @pool(function, @parameter_values(method, arguments, receiver))
    }

    results.join(@revealed(returned, is_source))
  }

  replacements = @replacements(name)
  is_pooled = kind == :method and replacements.size > max_unpooled_wrappers
  for (class, member) in replacements {
    if member is :function(wrapper) {
      binding = @binding(wrapper, class, name)
      if kind_of(binding) != kind { continue }

      receiver = @any_receiver_in(class, binding)
      returned = if is_pooled {
        @with_caller(site, (edit tracer) => {
          tracer.call_pooled(site, wrapper, arguments, receiver, is_source)
        })
      } else {
        @call_function(site, wrapper, arguments, receiver)
      }

      results.join(@revealed(returned, is_source))
    } else if kind == :method {
      results.join(@revealed(@call_as_member(site, class, member, arguments), is_source))
    }
  }

  results
}

// Whether a method's decorators put other audited code in its place. If they leave only something
// from outside there, that's taken to pass the arguments on.
fn Tracer.is_replaced(self, method: ScopeId) -> Bool {
  scope = @program.scopes[method]
  if @is_survey or scope.decorators.is_empty() { return false }

  class = @program.class_of(method) else panic("a method has a class")
  held = @load(:variable(class, policy.last_word(scope.name))).things
  if held.any((thing, _) => thing is :function(own) and own.scope == method) { return false }

  held.is_empty() or held.any((thing, _) => is_audited(thing))
}

// The audited code that stands in for methods of that name, with each class that holds it. A
// decorator may put it there, or a line like `bill = logged(bill)`, even in a subclass.
fn Tracer.replacements(self, name: Str) -> List<(ScopeId, Thing)> {
  var found = List<(ScopeId, Thing)>()
  methods = Set.of(@methods.get(name) else return found)
  owners = Set.of(methods.filter_map(method => @program.class_of(method)))
  for class in @class_members.get(name) else return found {
    for member, _ in @load(:variable(class, name)).things {
      if is_audited(member)
          and not (member is :function(own) and methods.has(own.scope))
          and @ancestry(class).any(id => owners.has(id)) {
        found.push((class, member))
      }
    }
  }

  found
}

// Calls one of those that isn't a function, as a method of any instance of the class.
fn Tracer.call_as_member(
  edit self,
  site: ExpressionId,
  class: ScopeId,
  member: Thing,
  arguments: Arguments,
) -> Value {
  @unless_circular(site, member, (edit tracer) => {
    owners = passing([tracer.load(:instances(class)), Value.of(:class(class))])
    bound = tracer.call_special(site, Value.of(member), ["__get__"], owners)
    tracer.call_audited(site, union([Value.of(member), bound]), arguments)
  })
}

// What a namesake returned that the result of an unknown object's member wouldn't stand for.
fn Tracer.revealed(self, returned: Value, is_source: Bool) -> Value {
  if is_source { returned.floats() } else { @shared_parts(returned) }
}

// Something unknown stands for any amount or instance, but not for these, which have no name to be
// found by when they're changed or called. It does stand for those that outside code was given. In
// tangled code that's most of them, and following them is very slow, so this waits until they're
// known.
fn Tracer.shared_parts(self, held: Value) -> Value {
  var parts = Value()
  if not @has_settled { return parts }

  for thing, _ in held.things {
    if @released_before.has(thing) { continue }
    if thing.container() is not none or thing is :function(_) | :method(_, _) { parts.add(thing) }
  }

  parts
}
