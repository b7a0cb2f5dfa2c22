// Goes through a session, and finds the first message that contradicts the description.
part proofs/checker, proofs/replay

import ./contradiction { Breach, Contradiction, Objection, holds_free_variable }
import ./description { Description, Variable }
import ./evidence { announces, changes, concerns, reports }
import ./messages { Command }
import ./session { Call, Event, Exchange, Message, Position, Session }
import ./tracker { Tracker, heeds_quiet, is_tracked }

// What's expected of each variable, by name.
type State { trackers: Map<Text, Tracker> = Map() }
  claim every name, followed in @trackers {
    followed.variable.name == name and not followed.variable.changes_on_its_own
  }

pub fn first_contradiction(device: Description, recorded: Session) -> Contradiction? {
  claim if result is some(found) {
    found.at < recorded.messages.size
      and not is_proper_refusal(device, recorded.messages[found.at])
      and not holds_free_variable(found.breach)
      and is_grounded(device, recorded.messages[found.at], found.breach)
  }

  // Each supporting message is about the variable in question, and none comes later.
  claim if result is some(found) {
    every at in found.evidence {
      at <= found.at
        and found.breach.mismatch() is some(mismatch)
        and concerns(device, recorded.messages[at], mismatch.variable.name)
    }
  }

  // Nothing that breaks the description is passed over.
  claim every message in recorded.messages[..passed_count(recorded, result)] {
    not breaks_description(device, message)
  }

  // The verdict is a replay's, from which proofs/replay.stet shows that it's the first, and that
  // refused commands have no part in it.
  claim if result is some(found) {
    ends_with(device, recorded.messages, found.at + 1, found.breach)
  }

  claim every count in 0..=passed_count(recorded, result) {
    ends_with(device, recorded.messages, count, none)
  }

  var state = State {}
  for at, message in recorded.messages {
    invariant replay(device, recorded.messages, at) is some(progress)
      and identical(progress.state, state)
    invariant every count in 0..=at { ends_with(device, recorded.messages, count, none) }
    invariant every name: Text {
      every cited: Position {
        if state.cites(name, cited) {
          cited < at and concerns(device, recorded.messages[cited], name)
        }
      }
    }

    invariant every passed in recorded.messages[..at] { not breaks_description(device, passed) }

    if state.check(device, message, at) is some(breach) {
      (shown, left_out) = evidence.gather(device, recorded.messages[..at], breach)
      return Contradiction { at, breach, evidence: shown, left_out }
    }
  }

  none
}

fn State.check(edit self, device: Description, message: Message, at: Position) -> Breach? {
  claim if is_proper_refusal(device, message) { result is none }
  claim @supports(result)
  claim every name: Text {
    @cites_only(old self, name, at, concerns(device, message, name))
  }

  claim if result is some(breach) {
    not holds_free_variable(breach) and is_grounded(device, message, breach)
  }

  claim if breaks_description(device, message) { result is not none }

  // A refused command never changes the expected state, whether or not it was valid.
  claim if is_refused(message) { identical(self, old self) }

  // A device that accepts an invalid request never gets away with it.
  claim if message.content is :reply(exchange) and exchange.answer is :accepted(_) {
    messages.is_valid_request(device, exchange.request) or result is some(:accepted_invalid(_))
  }

  match message.content {
    :request(exchange) => {
      @apply(device, exchange, at)
      none
    }
    :reply(exchange) => @check_reply(device, exchange, at)
    :overdue(_) | :lost => none
    :event(event) => @check_event(device, event, at)
    :quiet => @check_quiet(device, at)
  }
}

// A command counts from its request on, since the device may act on it well before it replies.
fn State.apply(edit self, device: Description, exchange: Exchange, at: Position) {
  claim every name: Text {
    @cites_only(
      old self,
      name,
      at,
      device.actions.get(exchange.request.name) is some(action) and changes(action, name),
    )
  }

  if exchange.answer is :refused(_) { return }
  :valid(command) = messages.judge_request(device, exchange.request) else return
  for effect in command.action.effects {
    invariant every name: Text {
      @cites_only(old self, name, at, changes(command.action, name))
    }

    if not is_tracked(effect.variable) { continue }
    @tracker_of(effect.variable).apply(command, effect, exchange.answer is not :missing, at)
  }
}

fn State.check_reply(edit self, device: Description, exchange: Exchange, at: Position) -> Breach? {
  match (messages.judge_request(device, exchange.request), exchange.answer) {
    (:invalid(_), :refused(_)) | (_, :missing) => none
    (:invalid(reason), :accepted(_)) => :accepted_invalid(reason)
    (:valid(command), :refused(code)) => {
      objection = try Objection.all.first_where(objection => code == objection.code)
      if command.is_plain { :refused_valid(objection) } else { none }
    }
    (:valid(command), :accepted(response)) =>
      @check_outputs(command, response, exchange.request_at, at)
  }
}

fn State.check_outputs(
  edit self,
  command: Command,
  response: Call,
  asked_at: Position,
  at: Position,
) -> Breach? {
  claim @supports(result)
  claim every name: Text {
    @cites_only(old self, name, at, reports(command.action, name))
  }

  claim if messages.is_valid_response(command.action, response) {
    result is none
      or result is some(:wrong_value(mismatch)) and not mismatch.variable.changes_on_its_own
  } else {
    result is some(:invalid_reply(_))
  }

  outputs = messages.read_outputs(command.action, response) catch e {
    return :invalid_reply(e.reason)
  }

  for output in outputs {
    invariant every name: Text {
      @cites_only(old self, name, at, reports(command.action, name))
    }

    variable = output.argument.variable
    if not output.argument.carries_state or not is_tracked(variable) { continue }
    mismatch = @tracker_of(variable).observe(output.value, asked_at, at) else continue
    return :wrong_value(mismatch)
  }

  none
}

fn State.check_event(edit self, device: Description, event: Event, at: Position) -> Breach? {
  claim @supports(result)
  claim every name: Text {
    @cites_only(old self, name, at, announces(device, event, name))
  }

  claim if messages.is_valid_event(device, event) {
    result is none
      or result is some(:wrong_value(mismatch)) and not mismatch.variable.changes_on_its_own
  } else {
    result is some(:invalid_event(_))
  }

  readings = messages.read_event(device, event) catch e { return :invalid_event(e.reason) }
  for reading in readings {
    invariant every name: Text {
      @cites_only(old self, name, at, announces(device, event, name))
    }

    if not is_tracked(reading.variable) { continue }
    mismatch = @tracker_of(reading.variable).announce(reading.value, at) else continue
    return :wrong_value(mismatch)
  }

  none
}

fn State.check_quiet(edit self, device: Description, at: Position) -> Breach? {
  claim @supports(result)
  claim every name: Text { @cites_only(old self, name, at, true) }
  claim if result is some(breach) {
    breach is :missing_event(mismatch) and not mismatch.variable.changes_on_its_own
  }

  for _, variable in device.variables {
    invariant every name: Text { @cites_only(old self, name, at, true) }

    if not heeds_quiet(variable) { continue }
    mismatch = @tracker_of(variable).settle(at) else continue
    return :missing_event(mismatch)
  }

  none
}

fn State.tracker_of(edit self, variable: Frozen<Variable>) -> edit Tracker {
  @trackers.get_or_insert_by(variable.name, () => Tracker.new(variable))
}
