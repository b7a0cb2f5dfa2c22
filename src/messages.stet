// Holds one message against the description, with no regard to what came before it.
part proofs/messages

import ./description { Action, Argument, Description, Effect, Variable }
import ./session { Call, Event, Field }
import ./values { Allowed, Value }

// What in a message goes against the description.
pub data Invalid { reason: Text }

pub data Binding { argument: Argument, value: Value }

// A plain request is spelled and ordered so that a device has no excuse to misread it.
pub data Command { action: read Action, inputs: List<Binding>, is_plain: Bool }

// The value that one of its effects leaves. Returns none if it may leave any.
pub fn Command.new_value(self, effect: Effect) -> Value? {
  match effect.new_value {
    :input(name) => {
      input = @inputs.first_where(input => input.argument.name == name)
        else panic("a valid request has all of its inputs")
      input.value
    }
    :constant(value) => value
    :anything | :stop => none
  }
}

pub data Reading { variable: Frozen<Variable>, value: Value }

pub type Request = valid(Command) | invalid(reason: Text)

pub fn judge_request(device: Description, call: Call) -> Request {
  claim (result is :valid(_)) == is_valid_request(device, call)
  claim if result is :valid(command) {
    device.actions.get(call.name) is some(action)
      and identical(command.action, action)
      and binds(command.inputs, action.inputs, call.fields)
  }

  action = device.actions.get(call.name) else return :invalid("{call.name} isn't advertised")
  (inputs, is_plain) = bind(action.inputs, call.fields) catch e { return :invalid(e.reason) }
  :valid(Command { action, inputs, is_plain })
}

// Returns a successful reply's outputs.
pub fn read_outputs(action: Action, response: Call) -> List<Binding> {
  claim succeeds == is_valid_response(action, response)
  claim if succeeds { binds(result, action.outputs, response.fields) }

  if response.name != "{action.name}Response" {
    fail Invalid { reason: "{response.name} doesn't answer {action.name}" }
  }

  bind(action.outputs, response.fields).0
}

pub fn read_event(device: Description, event: Event) -> List<Reading> {
  claim succeeds == is_valid_event(device, event)
  claim if succeeds {
    result.size == event.fields.size and every at, field in event.fields {
      device.variables.get(field.name) is some(variable)
        and identical(result[at].variable, variable)
        and spells(field, variable, result[at].value)
    }
  }

  event.fields.map(field => {
    variable = device.variables.get(field.name)
      else fail Invalid { reason: "{field.name} isn't advertised" }
    if not variable.sends_events {
      fail Invalid { reason: "{field.name} is advertised as sending no events" }
    }

    Reading { variable, value: read_field(field, variable).value }
  })
}

// Gives each argument its value, and says whether the fields were all plain and in order.
fn bind(arguments: [Argument], fields: [Field]) -> (List<Binding>, Bool) {
  claim succeeds == fits(arguments, fields)
  claim if succeeds { binds(result.0, arguments, fields) }

  for at, field in fields {
    invariant every known in fields[..at] { is_advertised(known, arguments) }

    if not arguments.any(argument => argument.name == field.name) {
      fail Invalid { reason: "{field.name} isn't an advertised argument" }
    }
  }

  var bindings = List<Binding>(), is_plain = true
  for expected_at, argument in arguments {
    invariant every done in arguments[..expected_at] { is_given_once(done, fields) }

    at = fields.find_where(field => field.name == argument.name)
      else fail Invalid { reason: "{argument.name} is missing" }
    if fields[at + 1..].any(field => field.name == argument.name) {
      fail Invalid { reason: "{argument.name} is given twice" }
    }

    allowed = read_field(fields[at], argument.variable)
    if at != expected_at or fields[at].is_padded or not allowed.is_plain { is_plain = false }
    bindings.push(Binding { argument, value: allowed.value })
  }

  (bindings, is_plain)
}

fn read_field(field: Field, variable: Variable) -> Allowed {
  claim succeeds == is_permitted(field, variable)
  claim if succeeds { spells(field, variable, result.value) }

  text = written(field, variable)
    else fail Invalid { reason: "{field.name} holds elements in place of a value" }
  match variable.domain.judge(text) {
    :allowed(allowed) => allowed
    :forbidden(reason) => fail Invalid { reason: "{field.name}={values.shown(text)} {reason}" }
  }
}

fn written(field: Field, variable: Variable) -> Str? {
  claim result == field.text
    or variable.domain.data_type is :character
      and field.is_padded
      and field.text == ""
      and result == " "

  variable.domain.data_type.restore(try field.text, field.is_padded)
}
