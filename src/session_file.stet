// Reads a session that the test bench saved.
import ./description { Description }
import ./payload
import ./replies/pairing { Waiting }
import ./session { Exchange, Session }
import ./xml { Element }

// The device that a session says it's with. It fails if the document isn't a session.
pub fn named_device(root: Element) -> Str? {
  if root.name != "session" {
    fail root.unreadable("a session is a <session>, not <{root.name}>")
  }

  root.attribute("device")
}

// The description only serves to tell a wrapper from an action or a variable of the same name.
pub fn read(root: Element, device: Description) -> Session {
  root.refuse_text()

  var recorded = Session { messages: [] }, waiting = Waiting.new(root.children)
  for at, element in root.children {
    match element.name {
      "request" => {
        request = payload.read_request(element, device)
        recorded.add(element.line, :request(Frozen.of(Exchange { request, request_at: at })))
        waiting.move_on(at)
      }
      "reply" => {
        // That a reply can't be paired is reported ahead of any mistake inside it.
        request_at = waiting.request_for(element)
        answer = payload.read_answer(element)
        exchange = waiting.pair(recorded.messages, request_at, element, answer)
        recorded.add_reply(element.line, Frozen.of(exchange))
      }
      "event" => recorded.add(element.line, :event(payload.read_event(element, device)))
      "quiet" if element.children.is_empty() and element.text.is_empty() => {
        recorded.add(element.line, :quiet)
        waiting.end(at)
      }
      "quiet" => fail element.unreadable("<quiet> has to be empty")
      else => fail element.unreadable("<{element.name}> isn't a kind of message")
    }
  }

  recorded
}
