// Keeps the list of what a description advertises and no session has shown yet.
import ./description { Description, Variable }
import ./messages
import ./session { Call, Message }
import ./values { Value }

pub type Promise =
  | action(name: Text)                   // it can be carried out
  | value(variable: Text, value: Value)  // the variable can have this value
  | event(variable: Text)                // the variable's changes are announced

pub type Coverage { is_exercised: Map<Promise, Bool> }

pub fn Coverage.new(device: Description) -> Coverage {
  var is_exercised = Map<Promise, Bool>()
  for name, _ in device.actions { is_exercised[:action(name)] = false }
  for name, variable in device.variables {
    for value in notable_values(variable) { is_exercised[:value(name, value)] = false }
    if variable.sends_events { is_exercised[:event(name)] = false }
  }

  Coverage { is_exercised }
}

// Every value of a list or a boolean, and the ends of a range.
fn notable_values(variable: Variable) -> List<Value> {
  domain = variable.domain
  if domain.choices is some(choices) { return choices.keys() }
  if domain.data_type is :boolean { return ["0", "1"] }

  range = domain.range else return []
  ends = [range.bounds.minimum.text(), range.bounds.maximum.text()]

  // The steps may not land on the maximum.
  ends.filter(end => domain.judge(end) is :allowed(_))
}

pub fn Coverage.promise_count(self) -> Size { @is_exercised.size }

// They're in the description's order.
pub fn Coverage.unexercised(self) -> List<Promise> {
  @is_exercised.filter_map((promise, is_exercised) => if is_exercised { none } else { promise })
}

// The messages have to be ones that the checker passed.
pub fn Coverage.record(edit self, device: Description, passed: [Message]) {
  for message in passed {
    promises = shown_by(device, message) catch _ { panic("a message that passed is valid") }
    for promise in promises {
      if edit @is_exercised.get(promise) is some(is_exercised) { is_exercised = true }
    }
  }
}

// A request shows nothing until the device accepts it.
fn shown_by(device: Description, message: Message) -> List<Promise> {
  match message.content {
    :reply(exchange) => {
      :accepted(response) = exchange.answer else return []
      shown_by_success(device, exchange.request, response)
    }
    :event(event) => messages.read_event(device, event).flat_map(reading => {
      name = reading.variable.name
      [Promise.event(name), Promise.value(name, reading.value)]
    })
    :request(_) | :quiet => []
  }
}

fn shown_by_success(device: Description, request: Call, response: Call) -> List<Promise> {
  :valid(command) =
    messages.judge_request(device, request) else panic("an accepted request that passed is valid")
  var promises: List<Promise> = [:action(command.action.name)]
  for binding in command.inputs + messages.read_outputs(command.action, response) {
    promises.push(:value(binding.argument.variable.name, binding.value))
  }

  for effect in command.action.effects {
    if effect.new_value is :constant(value) { promises.push(:value(effect.variable.name, value)) }
  }

  promises
}
