// A reply that's in doubt may have been paired with the wrong request. This keeps that from getting
// a device blamed, and from hiding a contradiction.
import ./overdue
import ../description { Description }
import ../session { Exchange, Message, Position, Session }

// The suspect is only a contradiction if the replies in doubt were paired rightly.
pub data Undecided { suspect: Message, last_doubtful_reply: Message }

// Returns the session to judge. If its contradiction might only come from taking a late reply for a
// prompt one, such replies are taken as lost, and it fails if no contradiction then stands.
pub fn resolve(device: Description, take recorded: Session) -> Session {
  // A session is only left undecided if nothing stands without those replies.
  claim if fails {
    overdue.verdict(device, with_doubtful_replies_lost(old recorded)) is none
  }

  // Whatever is blamed after such a reply is to blame without it: that message, for that variable.
  claim if succeeds
      and overdue.verdict(device, result) is some(reported)
      and last_doubtful_reply(old recorded, reported.at) is not none {
    overdue.verdict(device, with_doubtful_replies_lost(old recorded)) is some(sure)
      and sure.at == reported.at
      and sure.variable_name() == reported.variable_name()
  }

  if last_doubtful_reply(recorded, recorded.messages.size) is none { return recorded }
  found = overdue.verdict(device, recorded) else return recorded
  doubtful = last_doubtful_reply(recorded, found.at) else return recorded
  certain = with_doubtful_replies_lost(recorded)
  standing = overdue.verdict(device, certain) else fail Undecided {
    suspect: recorded.message_at(found.at),
    last_doubtful_reply: recorded.message_at(doubtful),
  }

  stands = standing.at == found.at and standing.variable_name() == found.variable_name()
  if stands { recorded } else { certain }
}

// Returns the latest reply that's in doubt, among those to the requests up to `at`.
fn last_doubtful_reply(recorded: Session, at: Position) -> Position? {
  recorded.messages.find_last_where(message => {
    :reply(exchange) | :overdue(exchange) = message.content else return false
    exchange.is_in_doubt and exchange.request_at <= at
  })
}

// This assumes nothing about which requests they answered. The messages keep their positions.
fn with_doubtful_replies_lost(recorded: Session) -> Session {
  messages = recorded.messages.map(message => Message {
    line: message.line,
    content: match message.content {
      :request(exchange) if exchange.is_in_doubt =>
        :request(Frozen.of(Exchange { request: exchange.request, request_at: exchange.request_at }))
      :reply(exchange) | :overdue(exchange) if exchange.is_in_doubt => :lost
      else => message.content
    },
  })

  Session { messages }
}
