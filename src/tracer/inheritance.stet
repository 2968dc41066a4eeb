// Which of a class's ancestors a name is found in.
part of tracer

// The audited classes that Python may look in. For super(), `above` is the class to look past.
type Search { classes: List<ScopeId>, is_in_order: Bool, above: ScopeId? }

// Classes that use super() are followed in Python's order. Among others, each base is a route.
fn Tracer.search(self, class: ScopeId, above: ScopeId?) -> Search {
  var orders = Map<ScopeId, List<Thing>?>()
  if (above is not none or @ancestry(class).any(id => @program.scopes[id].captured.has("super")))
      and @resolution_order(class, edit orders) is some(order)
      and order.find(:class(above else class)) is some(at) {
    rest = if above is none { order[..] } else { order[at + 1..] }
    classes = rest.filter_map(thing => thing.receiver()?.class)
    return Search { classes, is_in_order: true, above }
  }

  @search_each_base(class, above)
}

fn Tracer.search_each_base(self, class: ScopeId, above: ScopeId? = none) -> Search {
  classes = @ancestry(class).filter(id => not (above is some(past) and @ancestry(id).has(past)))
  Search { classes, is_in_order: false, above }
}

// The ancestors whose `name` isn't overridden. There may be more than one, and each is a route.
fn Tracer.definers(self, class: ScopeId, name: Str, above: ScopeId? = none) -> List<ScopeId> {
  if above is none {
    all = @ancestry(class).filter(id => @program.scopes[id].locals.has(name))
    if all.size <= 1 { return all }
  }

  @definers_in(@search(class, above), name)
}

fn Tracer.definers_in(self, search: Search, name: Str) -> List<ScopeId> {
  candidates = search.classes.filter(id => @program.scopes[id].locals.has(name))

  // Python keeps each class's __private names apart, so none overrides another.
  if name.starts_with("__") and not name.ends_with("__") { return candidates }

  candidates.filter(id => not @is_overridden(search, id, name))
}

// Whether the search surely finds `name` before it gets to that class.
fn Tracer.is_overridden(self, search: Search, class: ScopeId, name: Str) -> Bool {
  // A dataclass's __init__ stores its defaults, whatever another base has under their names.
  if search.is_in_order and not @program.scopes[class].fields.any(field => field.name == name) {
    at = search.classes.find(class) else panic("the class is one that's searched")
    return search.classes[..at].any(id => @surely_has(id, name))
  }

  // A class comes before its own bases. But super() may have passed it, unless it's a base too.
  ahead = if search.above is some(past) { @ancestry(past) } else { search.classes }
  ahead.any(id => {
    id != class and id != search.above and @surely_has(id, name) and @ancestry(id).has(class)
  })
}

fn Tracer.surely_has(self, class: ScopeId, name: Str) -> Bool {
  @program.scopes[class].locals.has(name) and not @program.scopes[class].porous.has(name)
}

// Whether super() may have passed each audited class that has `name`, and go on to an outside one.
fn Tracer.may_look_outside(self, class: ScopeId, name: Str, above: ScopeId?) -> Bool {
  above is some(past)
    and @has_outside_base(class)
    and not @search(class, above).is_in_order
    and not @ancestry(past)[1..].any(id => @surely_has(id, name))
}

// The class and its ancestors in Python's order, or none if the code doesn't show what that is.
// `known` has those that were worked out already.
fn Tracer.resolution_order(
  self,
  class: ScopeId,
  edit known: Map<ScopeId, List<Thing>?>,
) -> List<Thing>? {
  if known.get(class) is some(order) { return order }

  known[class] = none  // A class that's made in a loop may seem to be its own base.
  var bases = List<Thing>(), lines = List<List<Thing>>()
  for index in 0..@program.scopes[class].bases.size {
    base = try @only_base(class, index)
    if base == :named("builtins.object") { continue }

    bases.push(base)
    lines.push(if base is :class(id) { try @resolution_order(id, edit known) } else { [base] })
  }

  // An outside class may share an unseen base with another, which would hold back what follows it.
  if lines.size > 1 and not lines.all(ends_with_outside_classes) { return none }

  order = [Thing.class(class)] + try merge_orders(lines + [bases])
  known[class] = order
  order
}

// What a decorator from outside makes of a class is taken to stand where that class would.
fn Tracer.only_base(self, class: ScopeId, index: Int) -> Thing? {
  match @load(:base(class, index)).things.keys() {
    [only] => only
    [:class(id), :number(_, _)] if not @program.scopes[id].decorators.is_empty() => Thing.class(id)
    else => none
  }
}

fn ends_with_outside_classes(line: List<Thing>) -> Bool {
  line[..line.count(thing => thing is :class(_))].all(thing => thing is :class(_))
}

// Python's C3 merge, which keeps the order of each line. Returns none if they disagree.
fn merge_orders(take lines: List<List<Thing>>) -> List<Thing>? {
  var merged = List<Thing>()
  loop {
    lines.retain(line => not line.is_empty())
    lines.dedup()
    if lines.size <= 1 { return merged + (lines.pop() else []) }

    heads = lines.map(line => line[0])
    next = try heads.first_where(head => not lines.any(line => line[1..].has(head)))
    merged.push(next)
    for edit line in lines {
      if line[0] == next { _ = line.remove(0) }
    }
  }
}
