// Chooses the earlier messages to show with a wrong value or a missing event.
part proofs/evidence

import ./contradiction { Breach, Mismatch }
import ./description { Action, Description, Variable }
import ./messages
import ./session { Event, Message, Position }

// How many of the latest refused or invalid commands are shown.
const ignored_shown = 3

// Returns the messages that the expected values come from. Refused or invalid commands since then
// may have changed the variable all the same, so it adds the latest few and the likely cause, and
// counts the others.
pub fn gather(device: Description, earlier: [Message], breach: Breach) -> (List<Position>, Size) {
  claim every at in result.0 {
    breach.mismatch() is some(mismatch)
      and (mismatch.cites(at)
        or at < earlier.size and concerns(device, earlier[at], mismatch.variable.name))
  }

  // No message that the values come from is left out.
  claim if breach.mismatch() is some(mismatch) {
    every at: Position { not mismatch.cites(at) or result.0.has(at) }
  }

  mismatch = breach.mismatch() else return ([], 0)
  since = ignored_since(device, earlier, mismatch) else 0
  var positions = mismatch.expected.grounds + mismatch.reported.grounds
  var shown: Size = 0, left_out: Size = 0, lacks_cause = breach is :wrong_value(_)
  for at, message in reverse earlier {
    if at < since or not is_ignored_change(device, message, mismatch.variable) { continue }
    is_cause = lacks_cause and would_explain(device, message, mismatch)
    if is_cause { lacks_cause = false }
    if is_cause or shown < ignored_shown {
      positions.push(at)
      shown += 1
    } else {
      left_out += 1
    }
  }

  (positions, left_out)
}

// An ignored command from before this can't explain the mismatch. A travel that it started or
// stopped may only show much later, so there it takes an accepted command to rule it out.
fn ignored_since(device: Description, earlier: [Message], mismatch: Mismatch) -> Position? {
  if not mismatch.variable.travels { return mismatch.expected.grounds.max() }
  earlier.find_last_where(message => {
    :request(exchange) = message.content else return false
    exchange.answer is :accepted(_)
      and messages.judge_request(device, exchange.request) is :valid(command)
      and description.affects(command.action.effects, mismatch.variable)
  })
}

// Whether the message is a valid request to set the variable to the value that was reported.
fn would_explain(device: Description, message: Message, mismatch: Mismatch) -> Bool {
  :request(exchange) = message.content else return false
  :valid(command) = messages.judge_request(device, exchange.request) else return false
  command.action.effects.any(effect => {
    effect.variable.name == mismatch.variable.name
      and command.new_value(effect) is some(value)
      and mismatch.reported.stretches is [only]
      and only.first == value
  })
}

fn is_ignored_change(device: Description, message: Message, variable: Variable) -> Bool {
  :request(exchange) = message.content else return false
  action = device.actions.get(exchange.request.name) else return false
  if not description.affects(action.effects, variable) { return false }
  exchange.answer is :refused(_) or messages.judge_request(device, exchange.request) is :invalid(_)
}
