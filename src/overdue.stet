// The checker passes over an overdue reply, and takes its request as unanswered. This keeps that
// from hiding a contradiction.
import ./checker { Contradiction }
import ./description { Description }
import ./messages
import ./session { Exchange, Session }

// The evidence has each overdue reply that the contradiction rests on.
pub fn first_contradiction(device: Description, recorded: Session) -> Contradiction? {
  if recorded.overdue_count() == 0 { return checker.first_contradiction(device, recorded) }

  refused = recorded.with_overdue_answers(exchange => is_refused_command(device, exchange))
  with_replies(refused, try checker.first_contradiction(device, refused))
}

// Taking such a request as unanswered would let it change the expected state.
fn is_refused_command(device: Description, exchange: Exchange) -> Bool {
  exchange.answer is :refused(_) and messages.judge_request(device, exchange.request) is :valid(_)
}

fn with_replies(judged: Session, found: Contradiction) -> Contradiction {
  replies = found.evidence.filter_map(at => {
    :request(exchange) = judged.message_at(at).content else return none
    exchange.reply_at
  })

  Contradiction { ..found, evidence: found.evidence + replies }
}
