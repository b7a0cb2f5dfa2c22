// Reads a session that the test bench saved, and pairs each request with its reply.
import ./description { Description }
import ./xml { Element, Line }

pub data Session { messages: List<Message> }

// A message's index in its session.
pub type Position = Size

pub data Message { line: Line, content: Content }

// A request and its reply share one Exchange, so that the outcome is known from the request on.
pub type Content =
  | request(Frozen<Exchange>)
  | reply(Frozen<Exchange>)
  | overdue(Frozen<Exchange>)  // a reply that came after the next request; its own stays unanswered
  | event(Event)
  | quiet  // the bench waited until no more events came

pub data Exchange {
  request: Call,
  answer: Answer = :missing,
  request_at: Position,
  reply_at: Position? = none,
  is_in_doubt: Bool = false,  // whether the reply could also be a late one to another request
}

pub type Answer = accepted(Call) | refused(error_code: Text?) | missing

pub data Call { name: Text, fields: List<Field> }

// An argument, or a variable in an event. It has no text if it holds elements.
pub data Field { name: Text, text: Text?, is_padded: Bool = false }

pub data Event { fields: List<Field> }

// Which requests a reply could be for.
data Waiting {
  latest: Position? = none,
  from: Position = 0,  // no request before this is still waiting
  maybe_from: Position = 0,  // the same, if each reply in doubt was the earliest one's that it fits
  last_given_up: Map<Text, Position> = Map(),  // for each id, among those that the bench gave up on
}

// The device that a session says it's with. It fails if the document isn't a session.
pub fn named_device(root: Element) -> Str? {
  if root.name != "session" {
    fail root.unreadable("a session is a <session>, not <{root.name}>")
  }

  root.attribute("device")
}

// The description only serves to tell a wrapper from an action or a variable of the same name.
pub fn Session.read(root: Element, device: Description) -> Session {
  root.refuse_text()

  var messages = List<Message>(), waiting = Waiting {}
  for at, element in root.children {
    content: Content = match element.name {
      "request" =>
        :request(Frozen.of(Exchange { request: read_request(element, device), request_at: at }))
      "reply" => read_reply(edit messages, edit waiting, root.children[..at], element)
      "event" => :event(read_event(element, device))
      "quiet" if element.children.is_empty() and element.text.is_empty() => :quiet
      "quiet" => fail element.unreadable("<quiet> has to be empty")
      else => fail element.unreadable("<{element.name}> isn't a kind of message")
    }

    if content is :request(_) { waiting.move_on(root.children, at) }
    if content is :quiet { waiting = Waiting { from: at, maybe_from: at } }
    messages.push(Message { line: element.line, content })
  }

  Session { messages }
}

pub fn Session.message_at(self, at: Position) -> read Message {
  @messages.get(at) else panic("a position is one of its session's")
}

// Whether the device sent nothing. The requests and the quiet spells are the bench's.
pub fn Session.is_silent(self) -> Bool {
  @messages.all(message => message.content is :request(_) | :quiet)
}

pub fn Session.overdue_count(self) -> Size {
  @messages.count(message => message.content is :overdue(_))
}

// The session as it is if the requests of these overdue replies know their answers.
pub fn Session.with_overdue_answers(self, is_known: fn(Exchange) -> Bool) -> Session {
  claim @has_same_but_requests(result.messages)

  var messages = @messages
  for message in @messages {
    if message.content is :overdue(exchange) and is_known(exchange) {
      edit asked = messages.get(exchange.request_at) else panic("a reply has a request")
      if asked.content is not :request(_) { panic("a reply has a request") }
      asked.content = :request(exchange)
    }
  }

  Session { messages }
}

spec fn Session.has_same_but_requests(self, others: [Message]) -> Bool {
  others.size == @messages.size and every at, message in @messages {
    identical(others[at], message)
      or others[at].content is :request(_) and message.content is :request(_)
  }
}

// Returns the latest reply that's in doubt, among those to the requests up to `at`.
pub fn Session.last_doubtful_reply(self, at: Position) -> Position? {
  @messages.find_last_where(message => {
    :reply(exchange) | :overdue(exchange) = message.content else return false
    exchange.is_in_doubt and exchange.request_at <= at
  })
}

// The session as it is if each reply that's in doubt was lost, which assumes nothing about which
// request it answered. The messages keep their positions.
pub fn Session.without_doubtful_answers(self) -> Session {
  messages = @messages.map(message => Message {
    line: message.line,
    content: match message.content {
      :request(exchange) if exchange.is_in_doubt => :request(exchange.unanswered())
      :reply(exchange) if exchange.is_in_doubt => :reply(exchange.unanswered())
      :overdue(exchange) if exchange.is_in_doubt => :overdue(exchange.unanswered())
      else => message.content
    },
  })

  Session { messages }
}

fn Exchange.unanswered(self) -> Frozen<Exchange> {
  Frozen.of(Exchange { ..self, answer: :missing, reply_at: none })
}

// Also completes the request that the reply answers, unless the reply is overdue.
fn read_reply(
  edit messages: List<Message>,
  edit waiting: Waiting,
  earlier: [Element],
  reply: Element,
) -> Content {
  require earlier.size == messages.size

  latest = waiting.latest else fail reply.unreadable("no request is waiting for this reply")
  request_at = waiting.request_for(reply, earlier)
    else fail reply.unreadable("this reply's id isn't that of the latest request")
  :request(asked) = messages.get(request_at)?.content else panic("only a request waits")

  // Replies keep their order, so the earliest request that this one fits rules out the least.
  answer = read_answer(only_child(without_envelopes(reply, _ => false)))
  var earliest = request_at
  for at in waiting.maybe_from..request_at {
    :request(other) = messages[at].content else continue
    if answer.fits(other.request) and id_fits(reply, earlier[at]) {
      earliest = at
      break
    }
  }

  // An overdue reply is a later request's if that has the same id, and this one's was lost.
  is_id_reused = request_at < latest and waiting.last_with_id_of(reply) != request_at
  waiting.from = request_at + 1
  waiting.maybe_from = earliest + 1
  exchange = Frozen.of(Exchange {
    request: asked.request,
    answer,
    request_at,
    reply_at: messages.size,
    is_in_doubt: earliest < request_at or is_id_reused,
  })

  if request_at < latest { return :overdue(exchange) }
  waiting.latest = none
  messages[request_at].content = :request(exchange)
  :reply(exchange)
}

// The bench sends the request at `at`, and so gives up on any that's still waiting.
fn Waiting.move_on(edit self, elements: [Element], at: Position) {
  given_up = replace(edit @latest, at) else return
  request = elements.get(given_up) else panic("a position is one of its session's")

  // No reply can name a request that has two ids, but it may go unanswered.
  if (request.attribute("id") catch _ { none }) is some(id) { @last_given_up[id] = given_up }
}

fn Waiting.last_with_id_of(self, reply: Element) -> Position? {
  try @last_given_up.get(try reply.attribute("id"))
}

// The latest request if the reply's id fits it, or else the earliest that's waiting with that id.
fn Waiting.request_for(self, reply: Element, earlier: [Element]) -> Position? {
  latest = try @latest
  if latest >= earlier.size { panic("a request comes before its reply") }
  if id_fits(reply, earlier[latest]) { return latest }
  if (try @last_with_id_of(reply)) < @from { return none }
  for at in @from..latest {
    if earlier[at].name == "request" and id_fits(reply, earlier[at]) { return at }
  }

  none
}

fn id_fits(reply: Element, request: Element) -> Bool {
  id = reply.attribute("id") else return true
  request.attribute("id") == id
}

// A fault doesn't say which action it's about.
fn Answer.fits(self, request: Call) -> Bool {
  :accepted(response) = self else return true
  response.name.strip_suffix("Response") == request.name
}

// Returns the element that holds what a message says: itself, or the body of its SOAP envelope.
fn without_envelopes(message: Element, is_advertised: fn(Element) -> Bool) -> read Element {
  if not message.children.any(child => child.name == "Envelope" and not is_advertised(child)) {
    return message
  }

  without_envelopes(only_child(message).child("Body"), is_advertised)
}

fn refuse_loose_body(element: Element) {
  if element.name == "Body" { fail element.unreadable("<Body> has to be in an <Envelope>") }
}

fn read_request(message: Element, device: Description) -> Call {
  // An argument holds no elements, so a <Body> that does is an envelope's.
  call = only_child(without_envelopes(message, envelope => {
    device.actions.has(envelope.name)
      and envelope.children.all(child => child.name != "Body" or child.children.is_empty())
  }))

  if not device.actions.has(call.name) { refuse_loose_body(call) }
  read_call(call)
}

fn only_child(parent: Element) -> read Element {
  parent.refuse_text()
  if parent.children.size != 1 {
    fail parent.unreadable("<{parent.name}> has to hold one element")
  }

  parent.children[0]
}

fn read_answer(element: Element) -> Answer {
  if element.name is "Fault" | "UPnPError" { return :refused(error_code(element)) }
  if element.name.ends_with("Response") { return :accepted(read_call(element)) }
  fail element.unreadable("<{element.name}> is neither a response nor a fault")
}

fn error_code(element: Element) -> Text? {
  if element.name == "errorCode" { return element.text }
  for child in element.children {
    if error_code(child) is some(code) { return code }
  }

  none
}

fn read_call(element: Element) -> Call { Call { name: element.name, fields: read_fields(element) } }

fn read_fields(parent: Element) -> List<Field> {
  parent.refuse_text()
  parent.children.map(child => Field {
    name: child.name,
    text: if child.children.is_empty() { child.text } else { none },
    is_padded: child.is_padded,
  })
}

fn read_event(message: Element, device: Description) -> Event {
  element = without_envelopes(message, envelope => {
    device.variables.has(envelope.name) and envelope.children.all(child => child.name != "Body")
  })

  if not element.children.any(child => child.name == "propertyset") {
    for child in element.children {
      if device.variables.has(child.name) { continue }
      refuse_loose_body(child)
      if child.name == "property" {
        fail child.unreadable("<property> has to be in a <propertyset>")
      }
    }

    return Event { fields: read_fields(element) }
  }

  properties = only_child(element)
  properties.refuse_text()
  var fields = List<Field>()
  for property in properties.children {
    if property.name != "property" { fail property.unreadable("expected a <property>") }
    fields.append(read_fields(property))
  }

  Event { fields }
}
