import ./samples { action, argument, describe, event, refusal, reply, request, session_of }
import ./samples { range, shutter, variable }

// What these messages take off the device's list.
fn exercised_on(device: Description, lines: [Text]) -> List<Promise> {
  var coverage = Coverage.new(device)
  before = coverage.unexercised()
  coverage.record(device, session_of(lines).messages)
  before.filter(promise => not coverage.unexercised().has(promise))
}

fn exercised_by(lines: [Text]) -> List<Promise> { exercised_on(shutter(), lines) }

test "only a request that was accepted exercises anything" {
  sent = request("SetPosition", "NewPosition=0")
  expect exercised_by([sent]) == []
  expect exercised_by([sent, refusal(501)]) == []
  expect exercised_by([sent, reply("SetPosition")])
    == [:action("SetPosition"), :value("Position", "0")]
}

test "a value is exercised by an output, an effect or an event" {
  expect exercised_by([request("GetPosition"), reply("GetPosition", "CurrentPosition=100")])
    == [:action("GetPosition"), :value("Position", "100")]
  expect exercised_by([request("Open"), reply("Open")])
    == [:action("Open"), :value("Position", "100")]
  expect exercised_by([event("Position=50 Locked=true")])
    == [:event("Position"), :value("Locked", "1"), :event("Locked")]
}

test "an argument that only borrows a variable's range doesn't exercise its values" {
  changes_v = "<effectList><effect><variable>V</variable></effect></effectList>"
  device = describe(
    variable("V", "ui1", range("0", "30")),
    action("Limits", argument("Low", "out", "V") + argument("High", "out", "V"))
      + action("Add", argument("More", "in", "V"), changes_v),
  )
  expect exercised_on(device, [request("Limits"), reply("Limits", "Low=0 High=30")])
    == [:action("Limits")]
  expect exercised_on(device, [request("Add", "More=0"), reply("Add")]) == [:action("Add")]

  // This variable is nothing but the range of an argument.
  expect exercised_by([request("MoveBy", "Distance=100"), reply("MoveBy")])
    == [:action("MoveBy"), :value("A_ARG_TYPE_Distance", "100")]
}

test "a maximum that the steps miss isn't asked for" {
  expect Coverage.new(describe(variable("V", "ui1", range("0", "10", "3"), "sendEvents='no'")))
      .unexercised()
    == [:value("V", "0")]
}

fn travels_in(lines: [Text]) -> List<Direction> {
  exercised_on(samples.read_description(samples.roller_xml), lines)
    .filter_map(promise => if promise is :travel(_, direction) { direction } else { none })
}

test "travel is exercised by two events or two outputs, but not by one of each or by a goal" {
  (low, high) = (event("Position=5"), event("Position=+010"))
  expect travels_in([low, samples.quiet, high]) == [:up]
  expect travels_in([high, event("Position=10")]) == []
  expect travels_in([event("Position=10 Position=5"), high]) == [:up, :down]
  expect travels_in(samples.reads(100) + [low] + samples.reads(95)) == [:down]
  expect travels_in([low] + samples.sets(100) + samples.reads(50) + samples.sets(0)) == []
}

test "a stop exercises no value, and outputs that only borrow a range exercise no travel" {
  roller = samples.read_description(samples.roller_xml)
  expect exercised_on(roller, [request("Stop"), reply("Stop")]) == [:action("Stop")]

  device = describe(
    variable("V", "ui1", range("0", "30"), "travels='yes'"),
    action("Limits", argument("Low", "out", "V") + argument("High", "out", "V")),
  )
  lines =
    ["Low=1 High=9", "Low=2 High=8"].flat_map(both => [request("Limits"), reply("Limits", both)])
  expect exercised_on(device, lines) == [:action("Limits")]
}
