// Defines the terms that the claims in messages.stet use.
part of messages

// Whether the action is advertised, and has just its advertised inputs.
pub spec fn is_valid_request(device: Description, call: Call) -> Bool {
  device.actions.get(call.name) is some(action) and fits(action.inputs, call.fields)
}

pub spec fn is_valid_response(action: Action, response: Call) -> Bool {
  response.name.bytes == action.name.bytes + "Response".bytes
    and fits(action.outputs, response.fields)
}

pub spec fn is_valid_event(device: Description, event: Event) -> Bool {
  every field in event.fields {
    device.variables.get(field.name) is some(variable)
      and variable.sends_events
      and is_permitted(field, variable)
  }
}

// Whether there's one field for each argument, with a value that it permits, and no other field.
pub spec fn fits(arguments: [Argument], fields: [Field]) -> Bool {
  every field in fields { is_advertised(field, arguments) }
    and every argument in arguments { is_given_once(argument, fields) }
}

spec fn is_advertised(field: Field, arguments: [Argument]) -> Bool {
  any argument in arguments { argument.name == field.name }
}

spec fn is_given_once(argument: Argument, fields: [Field]) -> Bool {
  any at, field in fields {
    field.name == argument.name
      and is_permitted(field, argument.variable)
      and every other_at, other in fields { other_at == at or other.name != argument.name }
  }
}

spec fn is_permitted(field: Field, variable: Variable) -> Bool {
  written(field, variable) is some(text) and variable.domain.permits(text)
}

// Whether a field with this name holds this value of the variable.
pub spec fn gives(fields: [Field], name: Str, variable: Variable, value: Str) -> Bool {
  any field in fields { field.name == name and spells(field, variable, value) }
}

pub spec fn spells(field: Field, variable: Variable, value: Str) -> Bool {
  written(field, variable) is some(text) and variable.domain.data_type.spelled(text) == value
}

// Whether the bindings are the arguments, each with the value that the fields give it.
pub spec fn binds(bindings: [Binding], arguments: [Argument], fields: [Field]) -> Bool {
  bindings.size == arguments.size and every at, argument in arguments {
    identical(bindings[at].argument, argument)
      and gives(fields, argument.name, argument.variable, bindings[at].value)
  }
}
