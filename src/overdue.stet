// The checker passes over an overdue reply, and takes its request as unanswered. This keeps that
// from hiding a contradiction.
import ./checker { Contradiction }
import ./description { Description }
import ./messages
import ./session { Exchange, Message, Position, Session }

// The evidence has each overdue reply that the contradiction rests on.
pub fn first_contradiction(device: Description, recorded: Session) -> Contradiction? {
  if recorded.overdue_count() == 0 { return checker.first_contradiction(device, recorded) }

  heard = first_if_heard(device, recorded)
  refused = recorded.with_overdue_answers(exchange => is_refused_command(device, exchange))
  passed_over = checker.first_contradiction(device, refused) else return heard
  if heard is some(sooner) and sooner.at < passed_over.at { return heard }
  with_replies(refused, passed_over)
}

// Taking such a request as unanswered would let it change the expected state.
fn is_refused_command(device: Description, exchange: Exchange) -> Bool {
  exchange.answer is :refused(_) and messages.judge_request(device, exchange.request) is :valid(_)
}

// The first contradiction if no reply is passed over.
fn first_if_heard(device: Description, recorded: Session) -> Contradiction? {
  answered = recorded.with_overdue_answers(_ => true)
  found = try check_in_turn(device, answered.messages)
  if answered.message_at(found.at).content is not :overdue(_) {
    return with_replies(answered, found)
  }

  // That reply was checked ahead of the events that overtook it, and one of them may be wrong too.
  with_replies(answered, check_in_turn(device, answered.messages[..found.at]) else found)
}

// Checks each overdue reply as if it had come just before the next request. The device was done
// with its request by then, and the events in between may have been sent before it or after.
fn check_in_turn(device: Description, saved: [Message]) -> Contradiction? {
  order = in_turn(saved)
  var moved = List<Message>(), request_at: Position = 0
  for at, position in order {
    message = saved[position]
    if message.content is :request(_) { request_at = at }
    moved.push(Message {
      line: message.line,
      content: match message.content {
        :reply(exchange) | :overdue(exchange) =>
          :reply(Frozen.of(Exchange { ..exchange, request_at, reply_at: at }))
        else => message.content
      },
    })
  }

  found = try checker.first_contradiction(device, Session { device: none, messages: moved })
  Contradiction { ..found, at: order[found.at], evidence: found.evidence.map(at => order[at]) }
}

// The messages' positions, with each overdue reply's brought forward.
fn in_turn(saved: [Message]) -> List<Position> {
  var reply_to = Map<Position, Position>()
  for at, message in saved {
    if message.content is :overdue(exchange) { reply_to[exchange.request_at] = at }
  }

  var order = List<Position>(), due: Position? = none
  for at, message in saved {
    if message.content is :request(_) {
      if due is some(reply_at) { order.push(reply_at) }
      due = reply_to.get(at)
    }

    if message.content is not :overdue(_) { order.push(at) }
  }

  order
}

fn with_replies(judged: Session, found: Contradiction) -> Contradiction {
  replies = found.evidence.filter_map(at => {
    :request(exchange) = judged.message_at(at).content else return none
    exchange.reply_at
  })

  Contradiction { ..found, evidence: found.evidence + replies }
}
