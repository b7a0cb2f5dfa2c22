// Goes through a session, and finds the first message that contradicts the description.
part proofs/checker, proofs/replay

import ./contradiction { Breach, Contradiction, Mismatch, Objection, holds_free_variable }
import ./description { Description, Effect, Variable }
import ./evidence { announces, changes, concerns, reports }
import ./goals { Goal }
import ./history { Candidates, History }
import ./logbook { Fact, Logbook }
import ./messages { Command }
import ./scale { Places, Rank, Span }
import ./session { Call, Event, Exchange, Message, Position, Session }
import ./values { Value }

// What's expected of each variable, by name. One that travels has a logbook in place of a history.
type State { histories: Map<Text, History> = Map(), logbooks: Map<Text, Logbook> = Map() }

pub fn first_contradiction(device: Description, recorded: Session) -> Contradiction? {
  claim if result is some(found) {
    found.at < recorded.messages.size
      and not is_proper_refusal(device, recorded.messages[found.at])
      and not holds_free_variable(found.breach)
      and is_grounded(device, recorded.messages[found.at], found.breach)
  }

  // Each supporting message is about the variable in question, and none comes later.
  claim if result is some(found) {
    every at in found.evidence {
      at <= found.at
        and found.breach.mismatch() is some(mismatch)
        and concerns(device, recorded.messages[at], mismatch.variable.name)
    }
  }

  // Nothing that breaks the description is passed over.
  claim every message in recorded.messages[..passed_count(recorded, result)] {
    not breaks_description(device, message)
  }

  // The verdict is a replay's, from which proofs/replay.stet shows that it's the first, and that
  // refused commands have no part in it.
  claim if result is some(found) {
    ends_with(device, recorded.messages, found.at + 1, found.breach)
  }

  claim every count in 0..=passed_count(recorded, result) {
    ends_with(device, recorded.messages, count, none)
  }

  var state = State {}
  for at, message in recorded.messages {
    invariant replay(device, recorded.messages, at) is some(progress)
      and identical(progress.state, state)
    invariant every count in 0..=at { ends_with(device, recorded.messages, count, none) }
    invariant every name: Text {
      every cited: Position {
        if state.cites(name, cited) {
          cited < at and concerns(device, recorded.messages[cited], name)
        }
      }
    }

    invariant every passed in recorded.messages[..at] { not breaks_description(device, passed) }

    if state.check(device, message, at) is some(breach) {
      (shown, left_out) = evidence.gather(device, recorded.messages[..at], breach)
      return Contradiction { at, breach, evidence: shown, left_out }
    }
  }

  none
}

fn State.check(edit self, device: Description, message: Message, at: Position) -> Breach? {
  claim if is_proper_refusal(device, message) { result is none }
  claim @supports(result)
  claim every name: Text {
    @cites_only(old self, name, at, concerns(device, message, name))
  }

  claim if result is some(breach) {
    not holds_free_variable(breach) and is_grounded(device, message, breach)
  }

  claim if breaks_description(device, message) { result is not none }

  // A refused command never changes the expected state, whether or not it was valid.
  claim if is_refused(message) { identical(self, old self) }

  // A device that accepts an invalid request never gets away with it.
  claim if message.content is :reply(exchange) and exchange.answer is :accepted(_) {
    messages.is_valid_request(device, exchange.request) or result is some(:accepted_invalid(_))
  }

  match message.content {
    :request(exchange) => {
      @apply(device, exchange, at)
      none
    }
    :reply(exchange) => @check_reply(device, exchange, at)
    :overdue(_) | :lost => none
    :event(event) => @check_event(device, event, at)
    :quiet => @check_quiet(device, at)
  }
}

// A command counts from its request on, since the device may act on it well before it replies.
fn State.apply(edit self, device: Description, exchange: Exchange, at: Position) {
  claim every name: Text {
    @cites_only(
      old self,
      name,
      at,
      device.actions.get(exchange.request.name) is some(action) and changes(action, name),
    )
  }

  if exchange.answer is :refused(_) { return }
  :valid(command) = messages.judge_request(device, exchange.request) else return
  for effect in command.action.effects {
    invariant every name: Text {
      @cites_only(old self, name, at, changes(command.action, name))
    }

    if not is_tracked(effect.variable) { continue }
    if effect.variable.travels {
      fact = Fact.command(@goal_of(effect, command), exchange.answer is not :missing)
      _ = @log(effect.variable, fact, at, at)
      continue
    }

    value = command.new_value(effect)
    edit history = @history_of(effect.variable)
    if exchange.answer is :missing { history.maybe_set(value, at) } else { history.set(value, at) }
  }
}

fn State.goal_of(edit self, effect: Effect, command: Command) -> Goal {
  if effect.new_value is :stop { return :stop }
  value = command.new_value(effect) else return :within(@logbook_of(effect.variable).whole)
  :within(Span.at(rank(effect.variable, value)))
}

fn rank(variable: Variable, value: Str) -> Rank { scale.rank_of(variable.domain.data_type, value) }

fn State.check_reply(edit self, device: Description, exchange: Exchange, at: Position) -> Breach? {
  match (messages.judge_request(device, exchange.request), exchange.answer) {
    (:invalid(_), :refused(_)) | (_, :missing) => none
    (:invalid(reason), :accepted(_)) => :accepted_invalid(reason)
    (:valid(command), :refused(code)) => {
      objection = try Objection.all.first_where(objection => code == objection.code)
      if command.is_plain { :refused_valid(objection) } else { none }
    }
    (:valid(command), :accepted(response)) =>
      @check_outputs(command, response, exchange.request_at, at)
  }
}

fn State.check_outputs(
  edit self,
  command: Command,
  response: Call,
  asked_at: Position,
  at: Position,
) -> Breach? {
  claim @supports(result)
  claim every name: Text {
    @cites_only(old self, name, at, reports(command.action, name))
  }

  claim if messages.is_valid_response(command.action, response) {
    result is none
      or result is some(:wrong_value(mismatch)) and not mismatch.variable.changes_on_its_own
  } else {
    result is some(:invalid_reply(_))
  }

  outputs = messages.read_outputs(command.action, response) catch e {
    return :invalid_reply(e.reason)
  }

  for output in outputs {
    invariant every name: Text {
      @cites_only(old self, name, at, reports(command.action, name))
    }

    variable = output.argument.variable
    if not output.argument.carries_state or not is_tracked(variable) { continue }
    if variable.travels {
      mismatch = @log(variable, :reading(rank(variable, output.value)), asked_at, at) else continue
      return :wrong_value(mismatch)
    }

    edit history = @history_of(variable)
    if not history.observe(output.value, at) {
      return :wrong_value(mismatch_with(variable, just(output.value, []), history))
    }
  }

  none
}

fn State.check_event(edit self, device: Description, event: Event, at: Position) -> Breach? {
  claim @supports(result)
  claim every name: Text {
    @cites_only(old self, name, at, announces(device, event, name))
  }

  claim if messages.is_valid_event(device, event) {
    result is none
      or result is some(:wrong_value(mismatch)) and not mismatch.variable.changes_on_its_own
  } else {
    result is some(:invalid_event(_))
  }

  readings = messages.read_event(device, event) catch e { return :invalid_event(e.reason) }
  for reading in readings {
    invariant every name: Text {
      @cites_only(old self, name, at, announces(device, event, name))
    }

    if not is_tracked(reading.variable) { continue }
    if reading.variable.travels {
      place = rank(reading.variable, reading.value)
      mismatch = @log(reading.variable, :event(place), at, at) else continue
      return :wrong_value(mismatch)
    }

    edit history = @history_of(reading.variable)
    if not history.announce(reading.value, at) {
      reported = just(reading.value, last_announced(history).grounds)
      return :wrong_value(mismatch_with(reading.variable, reported, history))
    }
  }

  none
}

fn State.check_quiet(edit self, device: Description, at: Position) -> Breach? {
  claim @supports(result)
  claim every name: Text { @cites_only(old self, name, at, true) }
  claim if result is some(breach) {
    breach is :missing_event(mismatch) and not mismatch.variable.changes_on_its_own
  }

  for _, variable in device.variables {
    invariant every name: Text { @cites_only(old self, name, at, true) }

    if not is_tracked(variable) { continue }
    if variable.travels {
      mismatch = @log(variable, :quiet, at, at) else continue
      return :missing_event(mismatch)
    }

    if not variable.sends_events { continue }
    edit history = @history_of(variable)
    if not history.settle(at) {
      return :missing_event(mismatch_with(variable, last_announced(history), history))
    }
  }

  none
}

// Enters a fact about a variable that travels. A command is never a mismatch.
fn State.log(
  edit self,
  variable: Frozen<Variable>,
  fact: Fact,
  began_at: Position,
  at: Position,
) -> Mismatch? {
  claim every name: Text { @cites_only(old self, name, at, name == variable.name) }
  claim if result is some(mismatch) {
    identical(mismatch.variable, variable)
      and every cited: Position { not mismatch.cites(cited) or @cites(variable.name, cited) }
  }

  edit book = @logbook_of(variable)
  conflict = try book.enter(fact, began_at, at)
  Mismatch {
    variable,
    reported: in_stretches(variable, conflict.reported, []),
    expected: in_stretches(variable, conflict.expected, book.grounds(conflict)),
  }
}

fn in_stretches(variable: Variable, places: Places, take grounds: List<Position>) -> Candidates {
  claim result.grounds == old grounds

  stretches = scale.stretches(variable.domain, places)
  Candidates {
    values: Set.of(stretches.map(((first, _)) => first)),
    up_to: Map.of_pairs(stretches.filter(((first, last)) => first != last)),
    grounds,
  }
}

fn mismatch_with(
  variable: Frozen<Variable>,
  take reported: Candidates,
  history: History,
) -> Mismatch {
  expected = history.candidates() else panic("an unknown value matches any")
  reported.grounds.append(history.commands_within(reported.grounds + expected.grounds))
  Mismatch { variable, reported, expected }
}

fn just(value: Str, take grounds: List<Position>) -> Candidates {
  var values = Set<Value>()
  values.add(value)
  Candidates { values, grounds }
}

fn last_announced(history: History) -> Candidates {
  history.last_announced() else panic("an unknown value matches any")
}

// An opaque value may come back in another spelling, so it can't be compared.
fn is_tracked(variable: Variable) -> Bool {
  not variable.changes_on_its_own
    and not variable.is_only_a_type()
    and variable.domain.data_type is not :opaque
}

fn State.history_of(edit self, variable: Variable) -> edit History {
  @histories.get_or_insert_by(variable.name, () => History.new())
}

fn State.logbook_of(edit self, variable: Variable) -> edit Logbook {
  @logbooks.get_or_insert_by(variable.name, () => {
    Logbook.new(scale.whole(variable.domain), variable.sends_events)
  })
}
