// Reading attributes, and calling methods.
part of tracer

fn Tracer.attribute(edit self, site: ExpressionId, owners: Value, name: Str) -> Value {
  var results = Value()
  for thing, _ in owners.things {
    results.join(match thing {
      :nothing => Value()
      :named(path) => @member(site, path, name)
      :number(_, _) | :function(_) => @unknown_attribute(site, name)
      :object(object) => {
        @release(site, object.value())
        @unknown_attribute(site, name)
      }
    })
  }

  results
}

// The name is kept, since it may be a source's or a charge's.
fn Tracer.unknown_attribute(edit self, site: ExpressionId, name: Str) -> Value {
  @named(site, "?.{name}")
}

fn Tracer.call_method(
  edit self,
  site: ExpressionId,
  receivers: Value,
  name: Str,
  take arguments: Arguments,
) -> Value {
  var results = Value()
  for thing, step in receivers.things {
    receiver = Value.of(thing, step)
    arguments.receiver = receiver
    builtin = match thing {
      :number(Amount { kind: :text, .. }, _) => @made_outside(site, [receiver] + arguments.all())
      :number(_, _) | :named(_) => @call_number_method(site, receiver, name, arguments)
      :object(container) => @call_container_method(site, container, name, arguments)
      :nothing | :function(_) => none
    }

    results.join(builtin else @call(site, @attribute(site, receiver, name), arguments))
  }

  results
}
