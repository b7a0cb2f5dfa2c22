import ./samples { event, initial_event, quiet, refusal, reply, request, session_of }
import ./xml { Unreadable, Xml }

test "a request knows its answer, even with events between them" {
  messages =
    session_of([initial_event("A=1"), request("Set", "X=2"), event("A=2"), reply("Set")]).messages
  exchange = Frozen.of(Exchange {
    request: Call { name: "Set", fields: [Field { name: "X", text: "2" }] },
    answer: :accepted(Call { name: "SetResponse", fields: [] }),
    request_at: 1,
    reply_at: 3,
  })

  expect messages.map(message => message.line) == [1, 2, 3, 4]
  expect messages.map(message => message.content) == [
    :event(Event { fields: [Field { name: "A", text: "1" }] }),
    :request(exchange),
    :event(Event { fields: [Field { name: "A", text: "2" }] }),
    :reply(exchange),
  ]
}

fn answers(messages: [Text]) -> List<Answer> {
  session_of(messages).messages.filter_map(message => {
    :request(exchange) = message.content else return none
    exchange.answer
  })
}

test "a request is unanswered if another, a quiet spell or the end comes first" {
  expect answers([request("A"), request("B"), refusal(501), request("C"), quiet, request("D")])
    == [:missing, :refused("501"), :missing, :missing]
}

fn in_envelope(tag: Str, body: Str) -> Text {
  "<{tag}><s:Envelope xmlns:s='urn:soap'><s:Header/><s:Body>{body}</s:Body></s:Envelope></{tag}>"
}

test "messages may be saved as they were sent" {
  fault = "<s:Fault><faultcode>s:Client</faultcode><detail><UPnPError><errorCode>601</errorCode>"
    + "</UPnPError></detail></s:Fault>"
  as_sent = session_of([
    in_envelope("request", "<u:Set xmlns:u='urn:u'><X>1</X></u:Set>"),
    in_envelope("reply", fault),
    "<event><e:propertyset xmlns:e='urn:e'><e:property><A>1</A></e:property>"
      + "<e:property><B>2</B></e:property></e:propertyset></event>",
  ])
  expect as_sent == session_of([request("Set", "X=1"), refusal(601), event("A=1 B=2")])
}

test "a fault needn't have a code" {
  expect answers([request("A"), "<reply><Fault/></reply>"]) == [:refused(none)]
}

test "an error may be saved without its fault" {
  error = "<reply><UPnPError><errorCode>601</errorCode></UPnPError></reply>"
  expect answers([request("A"), error]) == [:refused("601")]
}

fn problem(messages: [Text]) -> Text {
  _ = session_of(messages) catch e { return "{e.line}: {e.reason}" }
  "none"
}

test "a reply that can't be paired is refused" {
  expect problem([reply("A")]) == "1: no request is waiting for this reply"
  expect problem([request("A"), quiet, reply("A")]) == "3: no request is waiting for this reply"
  expect problem([request("A"), request("B"), reply("A"), reply("B")])
    == "4: no request is waiting for this reply"

  first = "<request id='1'><A/></request>"
  answer = "<reply id='1'><AResponse/></reply>"
  expect problem([first, answer]) == "none"
  expect problem([first, "<request id='2'><A/></request>", answer])
    == "3: this reply's id isn't that of the latest request"
}

fn doubts(messages: [Text]) -> List<Bool> {
  session_of(messages).messages.filter_map(message => {
    :reply(exchange) = message.content else return none
    exchange.is_in_doubt
  })
}

test "a reply is in doubt while it fits an earlier request that may still be waiting" {
  (a, b) = (request("A"), request("B"))
  expect doubts([a, reply("A"), a, refusal(501)]) == [false, false]
  expect doubts([a, b, reply("B"), b, refusal(501)]) == [false, false]
  expect doubts([a, quiet, a, reply("A")]) == [false]
  expect doubts(samples.with_ids([a, a, reply("A")])) == [false]
  expect doubts(["<request id='1'><A/></request>"] + samples.with_ids([a, reply("A")])) == [true]

  // If one reply was late, the next may be too, until a name shows that the device has caught up.
  expect doubts([a, event("V=1"), b, refusal(501), a, reply("B"), b, reply("B"), a, refusal(501)])
    == [true, true, false, false]
}

fn read_document(document: Str) -> Session { Session.read(Xml.parse(document)) }

test "a session that was cut off anywhere is unreadable" {
  whole = "<session>{request("A", "X=1")}{reply("A")}{event("X=1")}{quiet}</session>"
  expect read_document(whole).messages.size == 4
  for size in 0..whole.size {
    expect read_document(whole.first_bytes(size)) fails Unreadable { .. }
  }
}

test "nothing that might be a message is passed over" {
  expect problem(["<replay/>"]) == "1: <replay> isn't a kind of message"
  expect problem(["<quiet>{event("A=1")}</quiet>"]) == "1: <quiet> has to be empty"
  expect problem(["<quiet>5</quiet>"]) == "1: <quiet> has to be empty"
  expect problem(["&lt;quiet/>"]) == "1: <session> can't hold text"
  expect problem(["<event><propertyset>5</propertyset></event>"])
    == "1: <propertyset> can't hold text"
  expect problem(["<request/>"]) == "1: <request> has to hold one element"
  expect problem(["<request><A/><B/></request>"]) == "1: <request> has to hold one element"
  expect problem(["<request><A>5</A></request>"]) == "1: <A> can't hold text"
  expect problem(["<event><![CDATA[<A>1</A>]]></event>"]) == "1: <event> can't hold text"
  expect problem(["<event><propertyset><A/></propertyset></event>"]) == "1: expected a <property>"
  expect problem([request("A"), "<reply><Ok/></reply>"])
    == "2: <Ok> is neither a response nor a fault"
  expect Session.read(Xml.parse("<scpd/>")) fails Unreadable {
    line: 1,
    reason: "a session is a <session>, not <scpd>",
  }
}
