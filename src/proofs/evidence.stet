// Defines the terms that claims about evidence use.
part of evidence

// Whether the message has a bearing on the variable with this name.
pub spec fn concerns(device: Description, message: Message, name: Str) -> Bool {
  match message.content {
    :request(exchange) =>
      device.actions.get(exchange.request.name) is some(action) and changes(action, name)
    :reply(exchange) =>
      device.actions.get(exchange.request.name) is some(action) and reports(action, name)
    :overdue(_) | :lost => false
    :event(event) => announces(device, event, name)
    :quiet => true
  }
}

pub spec fn changes(action: Action, name: Str) -> Bool {
  any effect in action.effects { effect.variable.name == name }
}

pub spec fn reports(action: Action, name: Str) -> Bool {
  any output in action.outputs { output.variable.name == name }
}

pub spec fn announces(device: Description, event: Event, name: Str) -> Bool {
  any field in event.fields { device.variables.get(field.name)?.name == name }
}
