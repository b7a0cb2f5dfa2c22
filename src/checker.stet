// Goes through a session, and finds the first message that contradicts the description.
import ./description { Description }
import ./messages
import ./session { Exchange, Message, Position, Session }

pub data Contradiction { at: Position, breach: Breach }

pub type Breach =
  | accepted_invalid(reason: Text)
  | refused_valid(Objection)
  | invalid_reply(reason: Text)
  | invalid_event(reason: Text)

// UPnP's error codes that find fault with the request. Any other, such as 501 Action Failed or a
// maker's own, says that the device couldn't do it just then.
pub table Objection | code: Str | title: Str {
  invalid_action    | "401"     | "Invalid Action"
  invalid_arguments | "402"     | "Invalid Args"
  invalid_value     | "600"     | "Argument Value Invalid"
  out_of_range      | "601"     | "Argument Value Out of Range"
  not_implemented   | "602"     | "Optional Action Not Implemented"
}

pub fn first_contradiction(device: Description, recorded: Session) -> Contradiction? {
  for at, message in recorded.messages {
    if check(device, message) is some(breach) { return Contradiction { at, breach } }
  }

  none
}

fn check(device: Description, message: Message) -> Breach? {
  match message.content {
    :request(_) | :quiet => none
    :reply(exchange) => check_reply(device, exchange)
    :event(event) => {
      _ = messages.read_event(device, event) catch e { return :invalid_event(e.reason) }
      none
    }
  }
}

fn check_reply(device: Description, exchange: Exchange) -> Breach? {
  match (messages.judge_request(device, exchange.request), exchange.answer) {
    (:invalid(_), :refused(_)) | (_, :missing) => none
    (:invalid(reason), :accepted(_)) => :accepted_invalid(reason)
    (:valid(command), :refused(code)) => {
      objection = try Objection.all.first_where(objection => code == objection.code)
      if command.is_plain { :refused_valid(objection) } else { none }
    }
    (:valid(command), :accepted(response)) => {
      _ = messages.read_outputs(command.action, response) catch e {
        return :invalid_reply(e.reason)
      }

      none
    }
  }
}
