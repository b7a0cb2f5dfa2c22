// Defines the terms that the claims in checker.stet use.
part of checker

// Whether the message is either half of an exchange in which a request was refused.
spec fn is_refused(message: Message) -> Bool {
  message.content is :request(exchange) | :reply(exchange) and exchange.answer is :refused(_)
}

// The same, for a request that's invalid.
pub spec fn is_proper_refusal(device: Description, message: Message) -> Bool {
  message.content is :request(exchange) | :reply(exchange)
    and exchange.answer is :refused(_)
    and not messages.is_valid_request(device, exchange.request)
}

// Whether the message is a refusal with a code that finds fault with a valid request.
spec fn is_unfair_refusal(device: Description, message: Message) -> Bool {
  message.content is :reply(exchange)
    and exchange.answer is :refused(some(code))
    and code is "401" | "402" | "600" | "601" | "602"
    and messages.is_valid_request(device, exchange.request)
}

spec fn is_fair_refusal(device: Description, message: Message) -> Bool {
  is_refused(message) and not is_unfair_refusal(device, message)
}

// Whether the message accepts an invalid request, or is a reply or an event that isn't advertised.
pub spec fn breaks_description(device: Description, message: Message) -> Bool {
  match message.content {
    :reply(exchange) => exchange.answer is :accepted(response)
      and not (messages.is_valid_request(device, exchange.request)
        and device.actions.get(exchange.request.name) is some(action)
        and messages.is_valid_response(action, response))
    :event(event) => not messages.is_valid_event(device, event)
    :request(_) | :overdue(_) | :lost | :quiet => false
  }
}

// Whether the message is guilty of this kind of breach, as far as it shows that by itself.
spec fn is_grounded(device: Description, message: Message, breach: Breach) -> Bool {
  match breach {
    :accepted_invalid(_) | :invalid_reply(_) | :invalid_event(_) =>
      breaks_description(device, message)
    :refused_valid(_) => is_unfair_refusal(device, message)
    :wrong_value(_) | :missing_event(_) => message.content is not :request(_) | :overdue(_) | :lost
      and not is_refused(message)
      and not breaks_description(device, message)
  }
}

// How many of the session's messages come before its contradiction, if it has one.
pub spec fn passed_count(recorded: Session, verdict: Contradiction?) -> Int {
  verdict?.at else recorded.messages.size
}

// Whether the message is kept as evidence about the variable with this name.
spec fn State.cites(self, name: Str, at: Position) -> Bool {
  @trackers.get(name) is some(followed) and followed.cites(at)
}

// Whether the variable's evidence is as it was `before`, but for the `latest` message if `may_add`.
spec fn State.cites_only(self, before: State, name: Str, latest: Position, may_add: Bool) -> Bool {
  every at: Position {
    not @cites(name, at) or before.cites(name, at) or may_add and at == latest
  }
}

// Whether the grounds of the breach, if it has any, are all from its variable's tracker.
spec fn State.supports(self, breach: Breach?) -> Bool {
  some(:wrong_value(mismatch) | :missing_event(mismatch)) = breach else return true
  every at: Position { not mismatch.cites(at) or @cites(mismatch.variable.name, at) }
}
