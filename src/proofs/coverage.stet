// Defines the terms that the claims in coverage.stet use, and a lemma about them.
part of coverage

// Whether the promise is on the list of those that were never exercised.
pub spec fn Coverage.lists(self, promise: Promise) -> Bool { @is_exercised.get(promise) == false }

spec fn advertises(device: Description, promise: Promise) -> Bool {
  match promise {
    :action(name) => device.actions.has(name)
    :value(name, value) =>
      device.variables.get(name) is some(variable) and is_notable(variable.domain, value)
    :event(name) => device.variables.get(name) is some(variable) and variable.sends_events
    :travel(name, _) => device.variables.get(name) is some(variable) and variable.travels
  }
}

// Every value of a list or a boolean is, and so are the ends of a range.
spec fn is_notable(domain: Domain, value: Str) -> Bool {
  if domain.choices is some(choices) { return choices.has(value) }
  if domain.data_type is :boolean { return value is "0" | "1" }
  range = domain.range else return false
  (value == range.bounds.minimum.text() or value == range.bounds.maximum.text())
    and domain.permits(value)
}

pub spec fn any_shows(device: Description, passed: [Message], promise: Promise) -> Bool {
  shows_travel(device, passed, promise) or any message in passed { shows(device, message, promise) }
}

// An event may be late, so it's only compared with the previous event, and an output with an
// output.
spec fn shows_travel(device: Description, passed: [Message], promise: Promise) -> Bool {
  promise is :travel(name, direction)
    and device.variables.get(name) is some(variable)
    and variable.travels
    and (moves(announced_places(passed, variable), direction)
      or moves(output_places(device, passed, variable), direction))
}

spec fn moves(places: [Rank], direction: Direction) -> Bool {
  any at in 1..places.size {
    if direction is :up { places[at] > places[at - 1] } else { places[at] < places[at - 1] }
  }
}

spec fn shows(device: Description, message: Message, promise: Promise) -> Bool {
  match message.content {
    :reply(exchange) => exchange.answer is :accepted(response)
      and success_shows(device, exchange.request, response, promise)
    :event(event) => any field in event.fields { announces(device, field, promise) }
    :request(_) | :overdue(_) | :lost | :quiet => false
  }
}

spec fn success_shows(
  device: Description,
  request: Call,
  response: Call,
  promise: Promise,
) -> Bool {
  action = device.actions.get(request.name) else return false
  match promise {
    :action(name) => name == action.name
    :value(name, value) => carries(request, action.inputs, name, value)
      or carries(response, action.outputs, name, value)
      or sets(action.effects, name, value)
    :event(_) | :travel(_, _) => false
  }
}

// Whether one of the call's arguments is this value of the variable with this name. One that only
// borrows the range of some state doesn't show that the state can have the value.
spec fn carries(call: Call, arguments: [Argument], name: Str, value: Str) -> Bool {
  any argument in arguments {
    argument.variable.name == name
      and (argument.carries_state or argument.variable.is_only_a_type())
      and messages.gives(call.fields, argument.name, argument.variable, value)
  }
}

spec fn sets(effects: [Effect], name: Str, value: Str) -> Bool {
  any effect in effects {
    effect.variable.name == name and effect.new_value is :constant(set) and set == value
  }
}

spec fn announces(device: Description, field: Field, promise: Promise) -> Bool {
  variable = device.variables.get(field.name) else return false
  match promise {
    :action(_) | :travel(_, _) => false
    :value(name, value) => name == variable.name and messages.spells(field, variable, value)
    :event(name) => name == variable.name
  }
}

spec fn is_bound(bindings: [Binding], name: Str, value: Str) -> Bool {
  any binding in bindings {
    binding.argument.variable.name == name
      and (binding.argument.carries_state or binding.argument.variable.is_only_a_type())
      and binding.value == value
  }
}

proof fn values_are_carried(bindings: [Binding], arguments: [Argument], call: Call) {
  require messages.fits(arguments, call.fields), messages.binds(bindings, arguments, call.fields)
  claim every name: Text {
    every value: Text {
      carries(call, arguments, name, value) == is_bound(bindings, name, value)
    }
  }
}
