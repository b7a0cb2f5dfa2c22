// The messages of a session, with each request and its reply paired.
import ./xml { Line }

pub data Session { messages: List<Message> }

// A message's index in its session.
pub type Position = Size

pub data Message { line: Line, content: Content }

// A request and its reply share one Exchange, so that the outcome is known from the request on. If
// the reply is overdue, the request has an Exchange of its own, whose answer is missing.
pub type Content =
  | request(Frozen<Exchange>)
  | reply(Frozen<Exchange>)
  | overdue(Frozen<Exchange>)  // a reply that came after the next request
  | lost                       // a reply that was in doubt, and is taken as never having come
  | event(Event)
  | quiet  // the bench waited until no more events came

pub data Exchange {
  request: Call,
  answer: Answer = :missing,
  request_at: Position,
  fate: Fate = :never_answered,
  is_in_doubt: Bool = false,  // whether the reply could also be a late one to another request
}

// What became of a request. One whose reply is taken as lost counts as never answered.
pub type Fate = answered(reply_at: Position) | answered_late(reply_at: Position) | never_answered

pub type Answer = accepted(Call) | refused(error_code: Text?) | missing

pub data Call { name: Text, fields: List<Field> }

// An argument, or a variable in an event. It has no text if it holds elements.
pub data Field { name: Text, text: Text?, is_padded: Bool = false }

pub data Event { fields: List<Field> }

pub fn Session.add(edit self, line: Line, take content: Content) {
  @messages.push(Message { line, content })
}

// Also tells the reply's request what became of it.
pub fn Session.add_reply(edit self, line: Line, take exchange: Frozen<Exchange>) {
  edit sent = @messages.get(exchange.request_at) else panic("a reply has a request")
  :request(asked) = edit sent.content else panic("a reply has a request")
  if exchange.fate is :answered_late(_) {
    asked.edit_value(unanswered => {
      unanswered.fate = exchange.fate
      unanswered.is_in_doubt = exchange.is_in_doubt
    })

    @add(line, :overdue(exchange))
  } else {
    asked = copy exchange
    @add(line, :reply(exchange))
  }
}

pub fn Session.message_at(self, at: Position) -> read Message {
  @messages.get(at) else panic("a position is one of its session's")
}

// Whether nothing came from the device. The requests and the quiet spells are the bench's.
pub fn Session.is_silent(self) -> Bool {
  @messages.all(message => message.content is :request(_) | :lost | :quiet)
}

pub fn Session.overdue_count(self) -> Size {
  @messages.count(message => message.content is :overdue(_))
}
