// Making an instance, and the __init__ that a dataclass or a NamedTuple is given.
part of tracer

fn Tracer.construct(edit self, site: ExpressionId, class: ScopeId, arguments: Arguments) -> Value {
  @reached.add(class)
  @note_call(class)

  instance = @object(site, :instance(class))
  for id in @ancestry(class) { @store(:instances(id), instance.value()) }

  _ = @call(site, @class_attribute(site, Receiver { class, instance }, "__init__"), arguments)
  if @definers(class, "__init__").is_empty() or @init_generator(class) is not none {
    @fill_fields(site, instance, class, arguments)
  }

  union([instance.value(), @call_special(site, instance.value(), ["__new__"], arguments)])
}

// Any decorator may be `dataclass`, or one like it.
fn Tracer.may_be_dataclass(self, class: ScopeId) -> Bool {
  not (@program.scopes[class].decorators.is_empty() or @program.scopes[class].fields.is_empty())
}

// The nearest dataclass whose __init__ isn't overridden. For super(), `above` is the class to look
// past.
fn Tracer.init_generator(self, class: ScopeId, above: ScopeId? = none) -> ScopeId? {
  search = @search(class, above)
  search.classes.first_where(id => {
    @may_be_dataclass(id)
      and not @program.scopes[id].locals.has("__init__")
      and not @is_overridden(search, id, "__init__")
  })
}

// Follows super().__init__(…) or Base.__init__(self, …) to a dataclass.
fn Tracer.call_generated_init(
  edit self,
  site: ExpressionId,
  owner: Thing,
  take arguments: Arguments,
) {
  match owner {
    :parent(above, Receiver { class, instance: some(instance) }) => {
      generator = @init_generator(class, above) else return
      @fill_fields(site, instance, generator, arguments)
    }
    :class(class) if not arguments.positional.is_empty() => {
      generator = @init_generator(class) else return
      selves = arguments.positional.remove(0)
      for thing, _ in selves.things {
        if thing is :object(instance) { @fill_fields(site, instance, generator, arguments) }
      }
    }
    else => {}
  }
}

// What the __init__ that's generated for `class` does with its arguments.
fn Tracer.fill_fields(
  edit self,
  site: ExpressionId,
  instance: Object,
  class: ScopeId,
  arguments: Arguments,
) {
  // A base such as a database model may convert what it's given.
  if @has_outside_base(class) {
    @expose(site, instance)
    @release(site, union(arguments.all()))
  }

  var fields = @fields(class)
  positional = fields.filter((_, is_positional) => is_positional).keys()
  for name in arguments.named.keys() { fields[name] = false }
  for field, _ in fields {
    given = if arguments.is_from_outside {
      @untraced(site).value()
    } else {
      arguments.find(positional.find(field), field) else continue
    }

    @put(instance, :at(:string(field)), @carried(site, :stored, given))
    @note_field(field, given)
  }

  // Its parameters are the class's InitVars, which aren't followed.
  _ = @call_special(site, instance.value(), ["__post_init__"], Arguments { is_from_outside: true })
}

// Each field in the order of the arguments, and whether it can be given by position.
fn Tracer.fields(self, class: ScopeId) -> Map<Text, Bool> {
  var lineage = List<ScopeId>(), seen = Set<ScopeId>(), fields = Map<Text, Bool>()
  @list_after_bases(class, edit seen, edit lineage)
  for id in lineage {
    if not (@may_be_dataclass(id) or @is_named_tuple(id) or @has_outside_base(id)) { continue }

    for field in @program.scopes[id].fields { fields[field.name] = field.is_positional }
  }

  fields
}

// A class's last base gives its first fields.
fn Tracer.list_after_bases(
  self,
  class: ScopeId,
  edit seen: Set<ScopeId>,
  edit list: List<ScopeId>,
) {
  if seen.has(class) { return }

  seen.add(class)
  for base in reverse @load(:bases(class)).things.keys() {
    if base is :class(id) { @list_after_bases(id, edit seen, edit list) }
  }

  list.push(class)
}
