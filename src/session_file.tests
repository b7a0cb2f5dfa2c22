import ./samples { event, initial_event, quiet, refusal, reply, request, session_of }
import ./samples { asks, enveloped, read_session, tells, with_id }
import ./session { Answer, Call, Event, Field }
import ./xml { Unreadable, Xml }

test "a request knows its answer, even with events between them" {
  messages =
    session_of([initial_event("A=1"), request("Set", "X=2"), event("A=2"), reply("Set")]).messages
  exchange = Frozen.of(Exchange {
    request: Call { name: "Set", fields: [Field { name: "X", text: "2" }] },
    answer: :accepted(Call { name: "SetResponse", fields: [] }),
    request_at: 1,
    fate: :answered(3),
  })

  expect messages.map(message => message.line) == [1, 2, 3, 4]
  expect messages.map(message => message.content) == [
    :event(Event { fields: [Field { name: "A", text: "1" }] }),
    :request(exchange),
    :event(Event { fields: [Field { name: "A", text: "2" }] }),
    :reply(exchange),
  ]
}

fn answers(messages: [Text]) -> List<Answer> {
  session_of(messages).messages.filter_map(message => {
    :request(exchange) = message.content else return none
    exchange.answer
  })
}

test "a request is unanswered if another, a quiet spell or the end comes first" {
  expect answers([request("A"), request("B"), refusal(501), request("C"), quiet, request("D")])
    == [:missing, :refused("501"), :missing, :missing]
}

test "messages may be saved as they were sent" {
  fault = "<s:Fault><faultcode>s:Client</faultcode><detail><UPnPError><errorCode>601</errorCode>"
    + "</UPnPError></detail></s:Fault>"
  as_sent = session_of([
    enveloped("<request><u:Set xmlns:u='urn:u'><X>1</X></u:Set></request>"),
    enveloped("<reply>{fault}</reply>"),
    "<event><e:propertyset xmlns:e='urn:e'><e:property><A>1</A></e:property>"
      + "<e:property><B>2</B></e:property></e:propertyset></event>",
  ])
  expect as_sent == session_of([request("Set", "X=1"), refusal(601), event("A=1 B=2")])
}

test "a fault needn't have a code" {
  expect answers([request("A"), "<reply><Fault/></reply>"]) == [:refused(none)]
}

test "an error may be saved without its fault" {
  error = "<reply><UPnPError><errorCode>601</errorCode></UPnPError></reply>"
  expect answers([request("A"), error]) == [:refused("601")]
}

fn problem(messages: [Text]) -> Text {
  _ = session_of(messages) catch e { return "{e.line}: {e.reason}" }
  "none"
}

test "a reply that can't be paired is refused" {
  expect problem([reply("A")]) == "1: no request is waiting for this reply"
  expect problem([request("A"), quiet, reply("A")]) == "3: no request is waiting for this reply"
  expect problem([request("A"), request("B"), reply("A"), reply("B")])
    == "4: no request is waiting for this reply"

  first = "<request id='1'><A/></request>"
  answer = "<reply id='1'><AResponse/></reply>"
  expect problem([first, answer]) == "none"
  expect problem([first, "<request id='2'><A/></request>", "<reply id='3'><AResponse/></reply>"])
    == "3: this reply's id isn't that of the latest request"
}

test "an overdue reply has to be readable" {
  expect problem([asks(1), asks(2), "<reply id='1'><Ok/></reply>"])
    == "3: <Ok> is neither a response nor a fault"
}

// An id of 0 stands for none.
type Sent = request(id: Int) | reply(id: Int) | event | quiet

fn Sent.xml(self) -> Text {
  match self {
    :request(0) => request("GetPosition")
    :request(id) => asks(id)
    :reply(0) => reply("GetPosition")
    :reply(id) => tells(id, 0)
    :event => event("Position=0")
    :quiet => quiet
  }
}

// A slow model of the pairing, which lists the requests that are waiting. It says what becomes of
// each reply, or else why the session is unreadable.
fn model_pairs(session: [Sent]) -> List<Text> {
  var waiting = List<(Int, Int)>(), pairs = List<Text>()
  for at, sent in session {
    if sent is :request(id) { waiting.push((at, id)) }
    if sent is :quiet { waiting.clear() }
    :reply(id) = sent else continue
    (latest, latest_id) =
      waiting.last() else return ["{at + 1}: no request is waiting for this reply"]
    if id == 0 or id == latest_id {
      pairs.push("answers {latest}")
      waiting.clear()
    } else if waiting.find_where(((_, other)) => other == id) is some(index) {
      pairs.push("overdue for {waiting[index].0}")
      waiting.remove_range(0, index + 1)
    } else {
      return ["{at + 1}: this reply's id isn't that of the latest request"]
    }
  }

  pairs
}

// Tries every sequence of `depth` more messages, for as long as the session is readable.
fn compare_pairs(session: List<Sent>, depth: Size) {
  recorded = session_of(session.map(sent => sent.xml())) catch e {
    expect model_pairs(session) == ["{e.line}: {e.reason}"]
    return
  }

  pairs = recorded.messages.filter_map(message => match message.content {
    :reply(exchange) => some("answers {exchange.request_at}")
    :overdue(exchange) => some("overdue for {exchange.request_at}")
    else => none
  })

  expect pairs == model_pairs(session)
  if depth == 0 { return }
  next: List<Sent> = [:event, :quiet] + [0, 1, 2].flat_map(id => [Sent.request(id), Sent.reply(id)])
  for sent in next { compare_pairs(session + [sent], depth - 1) }
}

test "each reply is paired as the model pairs it, in every short session" {
  set_time_limit(120s)
  start: List<Sent> = each([], [:request(1), :request(2), :request(1)])
  compare_pairs(start, 4)
}

fn doubts(messages: [Text]) -> List<Bool> {
  session_of(messages).messages.filter_map(message => {
    :reply(exchange) | :overdue(exchange) = message.content else return none
    exchange.is_in_doubt
  })
}

test "a reply is in doubt while it fits an earlier request that may still be waiting" {
  (a, b) = (request("A"), request("B"))
  expect doubts([a, reply("A"), a, refusal(501)]) == [false, false]
  expect doubts([a, b, reply("B"), b, refusal(501)]) == [false, false]
  expect doubts([a, quiet, a, reply("A")]) == [false]
  expect doubts(samples.with_ids([a, a, reply("A")])) == [false]
  expect doubts(["<request id='1'><A/></request>"] + samples.with_ids([a, reply("A")])) == [true]

  // If one reply was late, the next may be too, until a name shows that the device has caught up.
  expect doubts([a, event("V=1"), b, refusal(501), a, reply("B"), b, reply("B"), a, refusal(501)])
    == [true, true, false, false]
}

test "an overdue reply ends the doubt about its own request, but not about later ones" {
  unnumbered = refusal(501)
  expect doubts([asks(1), asks(2), tells(1, 0), unnumbered]) == [false, false]
  expect doubts([asks(1), asks(2), asks(3), tells(1, 0), unnumbered]) == [false, true]
}

test "an overdue reply is in doubt while another request with its id may be waiting" {
  expect doubts([asks(1), asks(1), asks(2), tells(1, 0), tells(1, 0)]) == [true, false]
  expect doubts([asks(1), quiet, asks(1), asks(2), tells(1, 0)]) == [false]
  expect doubts([asks(1), asks(2), tells(1, 0), asks(1), asks(3), tells(1, 0)]) == [false, false]

  // The first reply may have been the first request's, which would leave the second waiting.
  expect doubts([asks(1), asks(2), refusal(501), asks(2), asks(3), tells(2, 0)]) == [true, true]
}

test "a request with two ids may go unanswered, and no reply is overdue for it" {
  twice = "<request id='1' x:id='1'><A/></request>"
  expect problem([twice, asks(2)]) == "none"
  expect problem([twice, asks(2), tells(each(1, 3), 0)])
    == "3: this reply's id isn't that of the latest request"
}

test "a session that was cut off anywhere is unreadable" {
  whole = "<session>{request("A", "X=1")}{reply("A")}{event("X=1")}{quiet}</session>"
  expect read_session(whole).messages.size == 4
  for size in 0..whole.size {
    expect read_session(whole.first_bytes(size)) fails Unreadable { .. }
  }
}

test "nothing that might be a message is passed over" {
  expect problem(["<replay/>"]) == "1: <replay> isn't a kind of message"
  expect problem(["<quiet>{event("A=1")}</quiet>"]) == "1: <quiet> has to be empty"
  expect problem(["<quiet>5</quiet>"]) == "1: <quiet> has to be empty"
  expect problem(["&lt;quiet/>"]) == "1: <session> can't hold text"
  expect problem(["<event><propertyset>5</propertyset></event>"])
    == "1: <propertyset> can't hold text"
  expect problem(["<request/>"]) == "1: <request> has to hold one element"
  expect problem(["<request><A/><B/></request>"]) == "1: <request> has to hold one element"
  expect problem(["<request><A>5</A></request>"]) == "1: <A> can't hold text"
  expect problem(["<event><![CDATA[<A>1</A>]]></event>"]) == "1: <event> can't hold text"
  expect problem(["<event><propertyset><A/></propertyset></event>"]) == "1: expected a <property>"
  expect problem([request("A"), "<reply><Ok/></reply>"])
    == "2: <Ok> is neither a response nor a fault"
  expect named_device(Xml.parse("<scpd/>")) fails Unreadable {
    line: 1,
    reason: "a session is a <session>, not <scpd>",
  }
}
