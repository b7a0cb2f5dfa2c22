// Reads a session that the test bench saved.
import ./description { Description }
import ./payload
import ./session { Content, Exchange, Message, Position, Session }
import ./xml { Element }

// Which requests a reply could be for.
data Waiting {
  latest: Position? = none,
  from: Position = 0,  // no request before this is still waiting
  maybe_from: Position = 0,  // the same, if each reply in doubt was the earliest one's that it fits
  last_given_up: Map<Text, Position> = Map(),  // for each id, among those that the bench gave up on
}

// The device that a session says it's with. It fails if the document isn't a session.
pub fn named_device(root: Element) -> Str? {
  if root.name != "session" {
    fail root.unreadable("a session is a <session>, not <{root.name}>")
  }

  root.attribute("device")
}

// The description only serves to tell a wrapper from an action or a variable of the same name.
pub fn read(root: Element, device: Description) -> Session {
  root.refuse_text()

  var messages = List<Message>(), waiting = Waiting {}
  for at, element in root.children {
    content: Content = match element.name {
      "request" => :request(Frozen.of(Exchange {
        request: payload.read_request(element, device),
        request_at: at,
      }))
      "reply" => read_reply(edit messages, edit waiting, root.children[..at], element)
      "event" => :event(payload.read_event(element, device))
      "quiet" if element.children.is_empty() and element.text.is_empty() => :quiet
      "quiet" => fail element.unreadable("<quiet> has to be empty")
      else => fail element.unreadable("<{element.name}> isn't a kind of message")
    }

    if content is :request(_) { waiting.move_on(root.children, at) }
    if content is :quiet { waiting = Waiting { from: at, maybe_from: at } }
    messages.push(Message { line: element.line, content })
  }

  Session { messages }
}

// Also completes the request that the reply answers, unless the reply is overdue.
fn read_reply(
  edit messages: List<Message>,
  edit waiting: Waiting,
  earlier: [Element],
  reply: Element,
) -> Content {
  require earlier.size == messages.size

  latest = waiting.latest else fail reply.unreadable("no request is waiting for this reply")
  request_at = waiting.request_for(reply, earlier)
    else fail reply.unreadable("this reply's id isn't that of the latest request")
  :request(asked) = messages.get(request_at)?.content else panic("only a request waits")

  // Replies keep their order, so the earliest request that this one fits rules out the least.
  answer = payload.read_answer(reply)
  var earliest = request_at
  for at in waiting.maybe_from..request_at {
    :request(other) = messages[at].content else continue
    if answer.fits(other.request) and id_fits(reply, earlier[at]) {
      earliest = at
      break
    }
  }

  // An overdue reply is a later request's if that has the same id, and this one's was lost.
  is_id_reused = request_at < latest and waiting.last_with_id_of(reply) != request_at
  waiting.from = request_at + 1
  waiting.maybe_from = earliest + 1
  exchange = Frozen.of(Exchange {
    request: asked.request,
    answer,
    request_at,
    reply_at: messages.size,
    is_in_doubt: earliest < request_at or is_id_reused,
  })

  if request_at < latest { return :overdue(exchange) }
  waiting.latest = none
  messages[request_at].content = :request(exchange)
  :reply(exchange)
}

// The bench sends the request at `at`, and so gives up on any that's still waiting.
fn Waiting.move_on(edit self, elements: [Element], at: Position) {
  given_up = replace(edit @latest, at) else return
  request = elements.get(given_up) else panic("a position is one of its session's")

  // No reply can name a request that has two ids, but it may go unanswered.
  if (request.attribute("id") catch _ { none }) is some(id) { @last_given_up[id] = given_up }
}

fn Waiting.last_with_id_of(self, reply: Element) -> Position? {
  try @last_given_up.get(try reply.attribute("id"))
}

// The latest request if the reply's id fits it, or else the earliest that's waiting with that id.
fn Waiting.request_for(self, reply: Element, earlier: [Element]) -> Position? {
  latest = try @latest
  if latest >= earlier.size { panic("a request comes before its reply") }
  if id_fits(reply, earlier[latest]) { return latest }
  if (try @last_with_id_of(reply)) < @from { return none }
  for at in @from..latest {
    if earlier[at].name == "request" and id_fits(reply, earlier[at]) { return at }
  }

  none
}

fn id_fits(reply: Element, request: Element) -> Bool {
  id = reply.attribute("id") else return true
  request.attribute("id") == id
}
