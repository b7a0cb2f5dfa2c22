// Keeps the list of what a description advertises and no session has shown yet.
part proofs/coverage

import ./checker
import ./description { Argument, Description, Effect, Variable }
import ./messages { Binding }
import ./scale { Direction, Rank }
import ./session { Call, Field, Message }
import ./values { Domain, Value }

pub type Promise =
  | action(name: Text)                   // it can be carried out
  | value(variable: Text, value: Value)  // the variable can have this value
  | event(variable: Text)                // the variable's changes are announced
  | travel(variable: Text, Direction)    // the variable moves this way

pub type Coverage { is_exercised: Map<Promise, Bool> }

pub fn Coverage.new(device: Description) -> Coverage {
  claim every promise: Promise { result.lists(promise) == advertises(device, promise) }

  var is_exercised = Map<Promise, Bool>()
  for name, _ in device.actions {
    invariant every promise: Promise {
      is_exercised.get(promise)
        == if promise is :action(done) and device.actions.has(done) and not _rest.has(done) {
          false
        } else {
          none
        }
    }

    is_exercised[:action(name)] = false
  }

  for name, variable in device.variables {
    invariant every promise: Promise {
      (is_exercised.get(promise) == false)
        == (advertises(device, promise)
          and not (promise is :value(later, _) | :event(later) | :travel(later, _)
            and _rest.has(later)))
    }

    spec before = is_exercised
    notable = notable_values(variable)
    for at, value in notable {
      invariant every promise: Promise {
        (is_exercised.get(promise) == false)
          == (before.get(promise) == false
            or promise is :value(owner, done) and owner == name and notable[..at].has(done))
      }

      is_exercised[:value(name, value)] = false
    }

    if variable.sends_events { is_exercised[:event(name)] = false }
    if variable.travels {
      is_exercised[:travel(name, :up)] = false
      is_exercised[:travel(name, :down)] = false
    }
  }

  Coverage { is_exercised }
}

fn notable_values(variable: Variable) -> List<Value> {
  claim every value: Text { result.has(value) == is_notable(variable.domain, value) }

  domain = variable.domain
  if domain.choices is some(choices) { return choices.keys() }
  if domain.data_type is :boolean { return ["0", "1"] }

  range = domain.range else return []
  ends = [range.bounds.minimum.text(), range.bounds.maximum.text()]

  // The steps may not land on the maximum.
  ends.filter(end => domain.judge(end) is :allowed(_))
}

pub fn Coverage.promise_count(self) -> Size { @is_exercised.size }

// They're in the description's order.
pub fn Coverage.unexercised(self) -> List<Promise> {
  claim every promise: Promise { result.has(promise) == @lists(promise) }

  @is_exercised.filter_map((promise, is_exercised) => if is_exercised { none } else { promise })
}

pub fn Coverage.record(edit self, device: Description, passed: [Message]) {
  proved require every message in passed { not checker.breaks_description(device, message) }
  claim every promise: Promise {
    @lists(promise) == ((old self).lists(promise) and not any_shows(device, passed, promise))
  }

  @record_travels(device, passed)
  spec start = self
  for at, message in passed {
    invariant every promise: Promise {
      @lists(promise)
        == (start.lists(promise) and not any done in passed[..at] { shows(device, done, promise) })
    }

    promises = shown_by(device, message) catch _ { panic("a message that passed is valid") }
    spec before = self
    for done, promise in promises {
      invariant every other: Promise {
        @lists(other) == (before.lists(other) and not promises[..done].has(other))
      }

      @exercise(promise)
    }
  }
}

fn Coverage.record_travels(edit self, device: Description, passed: [Message]) {
  claim every promise: Promise {
    @lists(promise) == ((old self).lists(promise) and not shows_travel(device, passed, promise))
  }

  for name, variable in device.variables {
    invariant every promise: Promise {
      @lists(promise)
        == ((old self).lists(promise)
          and not (shows_travel(device, passed, promise)
            and promise is :travel(done, _)
            and not _rest.has(done)))
    }

    if not variable.travels { continue }
    events = announced_places(passed, variable)
    outputs = output_places(device, passed, variable)
    if has_move(events, :up) or has_move(outputs, :up) { @exercise(:travel(name, :up)) }
    if has_move(events, :down) or has_move(outputs, :down) { @exercise(:travel(name, :down)) }
  }
}

fn Coverage.exercise(edit self, promise: Promise) {
  if edit @is_exercised.get(promise) is some(is_exercised) { is_exercised = true }
}

fn has_move(places: [Rank], direction: Direction) -> Bool {
  claim result == moves(places, direction)

  for at in 1..places.size {
    if direction.leads(places[at - 1], places[at]) { return true }
  }

  false
}

fn announced_places(passed: [Message], variable: Variable) -> List<Rank> {
  passed.flat_map(message => {
    :event(event) = message.content else return List<Rank>()
    places_in(event.fields, variable.name, variable)
  })
}

fn output_places(device: Description, passed: [Message], variable: Variable) -> List<Rank> {
  passed.filter_map(message => {
    :reply(exchange) = message.content else return none
    :accepted(response) = exchange.answer else return none
    action = device.actions.get(exchange.request.name) else panic("a message that passed is valid")
    output = try action.outputs.first_where(
      output => output.carries_state and output.variable.name == variable.name
    )
    places_in(response.fields, output.name, variable).first()
  })
}

fn places_in(fields: [Field], name: Str, variable: Variable) -> List<Rank> {
  fields.filter_map(field => {
    if field.name == name { scale.rank_of(variable.domain.data_type, try field.text) } else { none }
  })
}

// A request shows nothing until the device accepts it.
fn shown_by(device: Description, message: Message) -> List<Promise> {
  claim if not checker.breaks_description(device, message) { succeeds }
  claim if succeeds {
    every promise: Promise { result.has(promise) == shows(device, message, promise) }
  }

  match message.content {
    :reply(exchange) => {
      :accepted(response) = exchange.answer else return []
      shown_by_success(device, exchange.request, response)
    }
    :event(event) => messages.read_event(device, event).flat_map(reading => {
      name = reading.variable.name
      [Promise.event(name), Promise.value(name, reading.value)]
    })
    :request(_) | :overdue(_) | :lost | :quiet => []
  }
}

fn shown_by_success(device: Description, request: Call, response: Call) -> List<Promise> {
  claim if succeeds {
    every promise: Promise {
      result.has(promise) == success_shows(device, request, response, promise)
    }
  }

  :valid(command) =
    messages.judge_request(device, request) else panic("an accepted request that passed is valid")
  outputs = messages.read_outputs(command.action, response)

  // A field's name is given once, so no other value of it could have been carried.
  proof values_are_carried(command.inputs, command.action.inputs, request)
  proof values_are_carried(outputs, command.action.outputs, response)
  var promises: List<Promise> = [:action(command.action.name)]
  add_values(edit promises, command.inputs)
  add_values(edit promises, outputs)
  add_constants(edit promises, command.action.effects)
  promises
}

fn add_values(edit promises: List<Promise>, bindings: [Binding]) {
  claim every promise: Promise {
    promises.has(promise)
      == ((old promises).has(promise)
        or promise is :value(name, value) and is_bound(bindings, name, value))
  }

  for binding in bindings {
    variable = binding.argument.variable
    if binding.argument.carries_state or variable.is_only_a_type() {
      promises.push(:value(variable.name, binding.value))
    }
  }
}

fn add_constants(edit promises: List<Promise>, effects: [Effect]) {
  claim every promise: Promise {
    promises.has(promise)
      == ((old promises).has(promise)
        or promise is :value(name, value) and sets(effects, name, value))
  }

  for effect in effects {
    if effect.new_value is :constant(value) { promises.push(:value(effect.variable.name, value)) }
  }
}
