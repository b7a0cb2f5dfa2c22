import ./samples { describe, event, refusal, reply, request, session_of, shutter, variable }

// What these messages take off the shutter's list.
fn exercised_by(lines: [Text]) -> List<Promise> {
  var coverage = Coverage.new(shutter())
  before = coverage.unexercised()
  coverage.record(shutter(), session_of(lines).messages)
  before.filter(promise => not coverage.unexercised().has(promise))
}

test "only a request that was accepted exercises anything" {
  sent = request("SetPosition", "NewPosition=0")
  expect exercised_by([sent]) == []
  expect exercised_by([sent, refusal(501)]) == []
  expect exercised_by([sent, reply("SetPosition")])
    == [:action("SetPosition"), :value("Position", "0")]
}

test "a value is exercised by an output, an effect or an event" {
  expect exercised_by([request("GetPosition"), reply("GetPosition", "CurrentPosition=100")])
    == [:action("GetPosition"), :value("Position", "100")]
  expect exercised_by([request("Open"), reply("Open")])
    == [:action("Open"), :value("Position", "100")]
  expect exercised_by([event("Position=50 Locked=true")])
    == [:event("Position"), :value("Locked", "1"), :event("Locked")]
}

test "a maximum that the steps miss isn't asked for" {
  range =
    "<allowedValueRange><minimum>0</minimum><maximum>10</maximum><step>3</step></allowedValueRange>"
  expect Coverage.new(describe(variable("V", "ui1", range, "sendEvents='no'"))).unexercised()
    == [:value("V", "0")]
}
