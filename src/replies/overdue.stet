// The checker passes over an overdue reply, and takes its request as unanswered. This keeps that
// from hiding a contradiction.
import ../checker
import ../contradiction { Contradiction }
import ../description { Description }
import ../messages
import ../proofs/overdue as terms { are_same_but_requests, is_fair, says_the_same }
import ../session { Exchange, Message, Position, Session }

// The session's first contradiction, whether or not it takes overdue replies to show it. The
// evidence has each of those that it rests on.
pub fn verdict(device: Description, recorded: Session) -> Contradiction? {
  claim if every message in recorded.messages { message.content is not :overdue(_) } {
    identical(result, checker.first_contradiction(device, recorded))
  }

  claim is_fair(device, recorded.messages, result)
  claim every message in recorded.messages[..checker.passed_count(recorded, result)] {
    not checker.breaks_description(device, message)
  }

  if recorded.overdue_count() == 0 { return checker.first_contradiction(device, recorded) }

  heard = first_if_heard(device, recorded)
  refused = with_answers(recorded, exchange => is_refused_command(device, exchange))
  passed_over = checker.first_contradiction(device, refused) else return heard
  if heard is some(sooner) and sooner.at < passed_over.at { return heard }
  with_replies(refused, passed_over)
}

// The session as it is if the requests of these overdue replies know their answers.
fn with_answers(recorded: Session, is_known: fn(Exchange) -> Bool) -> Session {
  claim are_same_but_requests(recorded.messages, result.messages)

  var messages = recorded.messages
  for message in recorded.messages {
    if message.content is :overdue(exchange) and is_known(exchange) {
      edit asked = messages.get(exchange.request_at) else panic("a reply has a request")
      if asked.content is not :request(_) { panic("a reply has a request") }
      asked.content = :request(exchange)
    }
  }

  Session { messages }
}

// Taking such a request as unanswered would let it change the expected state.
fn is_refused_command(device: Description, exchange: Exchange) -> Bool {
  exchange.answer is :refused(_) and messages.judge_request(device, exchange.request) is :valid(_)
}

// The first contradiction if no reply is passed over.
fn first_if_heard(device: Description, recorded: Session) -> Contradiction? {
  claim is_fair(device, recorded.messages, result)

  answered = with_answers(recorded, _ => true)
  found = try check_in_turn(device, answered.messages)
  if answered.message_at(found.at).content is not :overdue(_) {
    return with_replies(answered, found)
  }

  // That reply was checked ahead of the events that overtook it, and one of them may be wrong too.
  with_replies(answered, check_in_turn(device, answered.messages[..found.at]) else found)
}

// Checks each overdue reply as if it had come just before the next request. The device was done
// with its request by then, and the events in between may have been sent before it or after.
fn check_in_turn(device: Description, saved: [Message]) -> Contradiction? {
  claim is_fair(device, saved, result)

  order = in_turn(saved)
  var moved = List<Message>(), request_at: Position = 0
  for at, position in order {
    invariant moved.size == at
    invariant every done in 0..at { says_the_same(moved[done], saved[order[done]]) }

    message = saved[position]
    if message.content is :request(_) { request_at = at }
    moved.push(Message {
      line: message.line,
      content: match message.content {
        :reply(exchange) | :overdue(exchange) =>
          :reply(Frozen.of(Exchange { ..exchange, request_at, fate: :answered(at) }))
        else => message.content
      },
    })
  }

  found = try checker.first_contradiction(device, Session { messages: moved })
  Contradiction { ..found, at: order[found.at], evidence: found.evidence.map(at => order[at]) }
}

// The messages' positions, with each overdue reply's brought forward.
fn in_turn(saved: [Message]) -> List<Position> {
  claim every at in result { at < saved.size }
  claim every at in 0..saved.size { result.has(at) }

  // A request's turn lasts until the next one.
  var turns = List<Position>(), latest: Position = 0
  for at, message in saved {
    if message.content is :request(_) { latest = at }
    turns.push(if message.content is :overdue(exchange) { exchange.request_at } else { latest })
  }

  var order: List<Position> = List.filled_by(saved.size, at => at)
  order.sort_by_int(at => turns[at])
  order
}

// Adds the overdue reply of each request in the evidence that was judged knowing its answer.
fn with_replies(judged: Session, found: Contradiction) -> Contradiction {
  replies = found.evidence.filter_map(at => {
    :request(exchange) = judged.message_at(at).content else return none
    :answered_late(reply_at) = exchange.fate else return none
    if exchange.answer is :missing { none } else { reply_at }
  })

  Contradiction { ..found, evidence: found.evidence + replies }
}
