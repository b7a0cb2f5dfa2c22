import ./samples { action, argument, describe, range, shutter, thermostat, variable }
import ./samples { event, events_at, initial_event, quiet, reads, refusal, reply, request }
import ./samples { session_of, set, sets }

fn verdict(device: Description, lines: [Text]) -> (Position, Breach)? {
  found = try first_contradiction(device, session_of(lines))
  (found.at, found.breach)
}

const invalid_requests: List<(Text, Text)> = [
  (request("Boost"), "Boost isn't advertised"),
  (request("SetTarget"), "NewTarget is missing"),
  (request("SetTarget", "NewTarget=20 NewTarget=20"), "NewTarget is given twice"),
  (request("SetTarget", "NewTarget=20 Zone=1"), "Zone isn't an advertised argument"),
  (request("GetTarget", "CurrentTarget=20"), "CurrentTarget isn't an advertised argument"),
  (request("SetTarget", "NewTarget=20,5"), `NewTarget="20,5" isn't a valid r4`),
  (request("SetTarget", "NewTarget=31"), "NewTarget=31 is above the maximum of 30"),
  (
    request("SetTarget", "NewTarget=20.2"),
    "NewTarget=20.2 isn't a whole number of steps of 0.5 from 5",
  ),
  (request("SetMode", "NewMode=Cool"), "NewMode=Cool isn't one of the allowed values"),
  (request("SetMode", "NewMode=<Off/>"), "NewMode holds elements in place of a value"),
]

test "an invalid request may be refused with any code or go unanswered, but not be accepted" {
  (sent, reason) = each(invalid_requests)
  expect verdict(thermostat(), [sent, refusal(each(401, 501, 601, 899))]) is none
  expect verdict(thermostat(), [sent]) is none
  expect verdict(thermostat(), [sent, reply("SetTarget")]) == (1, :accepted_invalid(reason))
}

test "a valid request may be refused, but not called invalid" {
  sent = request("SetTarget", "NewTarget=30.0")
  expect verdict(thermostat(), [sent, refusal(each(501, 603, 701))]) is none
  expect verdict(thermostat(), [sent, refusal(each(401, 402, 600, 601, 602))])
    is some((1, :refused_valid(_)))
}

test "a request that's only arguably valid may be accepted or refused" {
  device = describe(
    variable("N", "ui1") + variable("M", "ui1") + variable("T", "time"),
    action("Set", argument("A", "in", "N") + argument("B", "in", "M"))
      + action("Wake", argument("At", "in", "T")),
  )
  (name, sent) = each(
    ("Set", request("Set", "B=1 A=1")),
    ("Set", request("Set", "A=+1 B=1")),
    ("Set", "<request><Set><A> 1 </A><B>1</B></Set></request>"),
    ("Wake", request("Wake", "At=25:61")),
  )
  expect verdict(device, [sent, each(reply(name), refusal(402))]) is none
  expect verdict(device, [request("Set", "A=1 B=1"), refusal(402)]) is not none
}

test "a fixed.14.4 with a fifth place may be refused, even if that's a zero" {
  device = describe(variable("V", "fixed.14.4"), action("Set", argument("V", "in", "V")))
  expect verdict(device, [request("Set", "V=20.50000"), each(reply("Set"), refusal(600))]) is none
  expect verdict(device, [request("Set", "V=20.5000"), refusal(600)]) is not none
}

test "a space is a character, though the white space around a value is dropped" {
  device = describe(variable("C", "char"), action("Set", argument("C", "in", "C")))
  sent = "<request><Set><C> </C></Set></request>"
  expect verdict(device, [sent, each(reply("Set"), refusal(600))]) is none
  expect verdict(device, [sent, reply("Set"), "<event><C> </C></event>", quiet]) is none
  expect verdict(device, [request("Set", "C="), reply("Set")]) is some((1, :accepted_invalid(_)))
}

test "a reply has to have the advertised outputs" {
  (answer, reason) = each(
    (reply("GetTarget", "CurrentTarget=20"), "GetTargetResponse doesn't answer GetTemperature"),
    (reply("GetTemperature"), "CurrentTemperature is missing"),
    (reply("GetTemperature", "CurrentTemperature=9 Unit=C"), "Unit isn't an advertised argument"),
    (
      reply("GetTemperature", "CurrentTemperature=61"),
      "CurrentTemperature=61 is above the maximum of 60",
    ),
  )
  expect verdict(thermostat(), [request("GetTemperature"), answer]) == (1, :invalid_reply(reason))
}

test "an event has to be advertised" {
  (variables, reason) = each(
    ("Humidity=40", "Humidity isn't advertised"),
    ("Target=20 Mode=Off", "Mode is advertised as sending no events"),
    ("Temperature=-21", "Temperature=-21 is below the minimum of -20"),
  )
  expect verdict(thermostat(), [event(variables)]) == (0, :invalid_event(reason))
}

test "only the first contradiction is reported" {
  expect verdict(shutter(), [event("Position=5"), event("Position=7"), event("Tilt=1")])
    is some((1, _))
}

// The positions, in steps of 10, that the shutter could report after these messages.
fn possible_after(lines: List<Text>) -> List<Int> {
  expect verdict(shutter(), lines) is none
  List.filled_by(11, n => n * 10).filter(n => verdict(shutter(), lines + reads(n)) is none)
}

test "a reading has to follow from the commands and readings before it" {
  expect possible_after([]).size == 11
  expect possible_after(reads(10)) == [10]
  expect possible_after(reads(10) + sets(20)) == [20]
  expect possible_after(sets(20) + [request("Open"), reply("Open")]) == [100]
  expect possible_after(sets(20) + [request("SetLock", "NewLocked=1"), reply("SetLock")]) == [20]
  expect possible_after(sets(20) + [request("Reset"), reply("Reset")]).size == 11
}

test "a refused command changes nothing" {
  expect possible_after(reads(10) + [each(set(20), set(21), request("Reset")), refusal(701)])
    == [10]
}

test "an unanswered command may have been carried out, if it was valid" {
  expect possible_after(reads(10) + [set(20), set(30)]) == [10, 20, 30]
  expect possible_after(reads(10) + [set(20), set(30)] + reads(20)) == [20]
  expect possible_after(reads(10) + [request("SetPosition", "NewPosition=20 Speed=1")]) == [10]
}

test "an unanswered command may have been carried out in part, but an accepted one in full" {
  device = describe(
    variable("V", "ui1") + variable("W", "ui1"),
    action("Set", argument("V", "in", "V") + argument("W", "in", "W")),
  )
  sent = [event("V=1 W=1"), request("Set", "V=2 W=2")]
  expect verdict(device, sent + [event("V=2"), quiet]) is none
  expect verdict(device, sent + [reply("Set"), event("V=2"), quiet]) is some((4, :missing_event(_)))
}

test "a value is the same however it's spelled" {
  lines = [
    request("SetTarget", "NewTarget=20.50"),
    reply("SetTarget"),
    request("GetTarget"),
    reply("GetTarget", "CurrentTarget=2.05e1"),
  ]
  expect verdict(thermostat(), lines) is none
}

test "what changes on its own, isn't state or can't be compared is never held to a value" {
  (name, data_type, attributes) =
    each(("V", "ui1", "changesOnItsOwn='yes'"), ("A_ARG_TYPE_V", "ui1", ""), ("V", "bin.hex", ""))
  device = describe(
    variable(name, data_type, "", attributes),
    action("Set", argument("X", "in", name)) + action("Get", argument("X", "out", name)),
  )
  get = request("Get")
  lines = [
    request("Set", "X=10"),
    reply("Set"),
    get,
    reply("Get", "X=20"),
    get,
    reply("Get", "X=30"),
  ]
  expect verdict(device, lines) is none
}

test "a variable that isn't followed doesn't hide the one after it" {
  device = describe(
    variable("Free", "ui1", "", "changesOnItsOwn='yes'") + variable("V", "ui1"),
    action("Set", argument("Free", "in", "Free") + argument("V", "in", "V"))
      + action("Get", argument("Free", "out", "Free") + argument("V", "out", "V")),
  )
  changed = [event("V=1"), request("Set", "Free=2 V=2"), reply("Set")]
  expect verdict(device, changed + [request("Get"), reply("Get", "Free=3 V=1")])
    is some((4, :wrong_value(_)))
  expect verdict(device, changed + [event("Free=3 V=3")]) is some((3, :wrong_value(_)))
  expect verdict(device, changed + [quiet]) is some((3, :missing_event(_)))
}

test "two outputs that share a variable aren't readings of it" {
  device = describe(
    variable("V", "ui1"),
    action("Limits", argument("Low", "out", "V") + argument("High", "out", "V")),
  )
  expect verdict(device, [request("Limits"), reply("Limits", "Low=1 High=9")]) is none
}

test "an output can be a variable's old value only if it's tied to a mere type" {
  related = each("Target", "A_ARG_TYPE_OldTarget")
  device = describe(
    variable("Target", "r4") + variable("A_ARG_TYPE_OldTarget", "r4"),
    action("Set", argument("NewTarget", "in", "Target") + argument("OldTarget", "out", related)),
  )
  lines = [event("Target=18"), request("Set", "NewTarget=20"), reply("Set", "OldTarget=18")]
  expect verdict(device, lines + [event("Target=21")])?.0 == if related == "Target" { 2 } else { 3 }
}

// The positions, in steps of 10, that an event could have after these messages.
fn announceable_after(lines: List<Text>) -> List<Int> {
  List.filled_by(11, n => n * 10).filter(n => verdict(shutter(), lines + events_at([n])) is none)
}

test "events may be late, repeat or skip a value, but not go back" {
  moves = events_at([10]) + sets(20) + sets(30) + sets(40)
  expect announceable_after(moves) == [10, 20, 30, 40]
  expect announceable_after(moves + events_at([30])) == [30, 40]
  expect possible_after(moves + events_at([30])) == [40]
}

test "an event may come before its command's reply" {
  expect verdict(shutter(), events_at([10]) + [set(20)] + events_at([20]) + [reply("SetPosition")])
    is none
}

test "an event shows what an unanswered or open-ended command did" {
  expect possible_after(events_at([10]) + [set(20)] + events_at([20])) == [20]
  expect possible_after(events_at([10]) + [set(20)] + events_at([10])) == [10, 20]
  expect possible_after(events_at([10]) + [request("Reset"), reply("Reset")] + events_at([70]))
    == [70]
  expect announceable_after(events_at([10]) + [set(20)] + reads(10)) == [10]
}

test "an event can't announce a refused command, even ahead of the refusal" {
  expect announceable_after(events_at([10]) + [set(20), refusal(501)]) == [10]
  expect verdict(shutter(), events_at([10]) + [set(20)] + events_at([20]) + [refusal(501)])
    is some((2, :wrong_value(_)))
}

test "a late event may have the value that the session began with" {
  expect verdict(shutter(), sets(20) + events_at([10]) + events_at([20]) + [quiet]) is none
  expect announceable_after(sets(20)).size == 11
  expect announceable_after(sets(20) + events_at([10])) == [10, 20]
  expect announceable_after(reads(10) + sets(20)) == [10, 20]
  expect announceable_after(sets(20) + [quiet]) == [20]
  expect verdict(shutter(), sets(20) + events_at([10]) + [quiet]) is some((3, :missing_event(_)))
  expect verdict(shutter(), sets(20) + [initial_event("Position=90")] + events_at([20])) is none
  expect verdict(shutter(), [set(20)] + events_at([90]) + [reply("SetPosition")]) is none
}

test "the room's temperature is free to change from event to event" {
  lines = [event("Temperature=19"), event("Temperature=25.3"), event("Temperature=19")]
  expect verdict(thermostat(), lines) is none
}

test "a change has to be announced by the time the bench has waited for events" {
  before = each(events_at([10]), reads(10), sets(10) + [quiet])
  expect verdict(shutter(), before + sets(20)) is none
  expect verdict(shutter(), before + sets(20) + events_at([20]) + [quiet]) is none
  expect verdict(shutter(), before + sets(20) + [quiet]) is some((_, :missing_event(_)))
  expect verdict(shutter(), before + sets(20) + events_at([10]) + [quiet])
    is some((_, :missing_event(_)))
}

test "no event is owed unless an evented variable is known to differ" {
  expect verdict(shutter(), sets(20) + [quiet]) is none
  expect verdict(shutter(), events_at([10]) + sets(20) + sets(10) + [quiet]) is none
  expect verdict(shutter(), events_at([10]) + [set(20), refusal(501), quiet]) is none

  modes =
    ["Off", "Eco"].flat_map(mode => [request("SetMode", "NewMode={mode}"), reply("SetMode"), quiet])
  expect verdict(thermostat(), modes) is none

  warmer = [request("GetTemperature"), reply("GetTemperature", "CurrentTemperature=25"), quiet]
  expect verdict(thermostat(), [event("Temperature=19")] + warmer) is none
}

test "a quiet spell shows that nothing changed, and that no late event is left" {
  expect possible_after(events_at([10]) + [set(20), quiet]) == [10]
  expect possible_after(events_at([10]) + [request("Reset"), reply("Reset"), quiet]) == [10]
  expect announceable_after(events_at([10]) + sets(20) + sets(10) + [quiet]) == [10]
}

test "a quiet spell before any event leaves one value, even if it isn't known which" {
  before = each([set(20), quiet], sets(10) + [set(20), quiet])
  expect announceable_after(before + events_at([10])) == [10]
  expect possible_after(before + events_at([10])) == [10]
  expect announceable_after(before + reads(20)) == [20]
  expect verdict(shutter(), [set(20), quiet] + events_at([10]) + events_at([20]))
    is some((3, :wrong_value(_)))
}

test "each quiet spell before any event narrows that value down" {
  unsure = sets(10) + [set(20), set(30), quiet]
  expect possible_after(unsure) == [10, 20, 30]
  expect possible_after(unsure + [set(40), quiet]) == [10, 20, 30]
  expect possible_after(unsure + [request("Reset"), reply("Reset"), quiet]) == [10, 20, 30]
  expect possible_after(unsure + sets(40) + [set(20), set(30), quiet]) == [20, 30]
  expect announceable_after(unsure + sets(40)) == [10, 20, 30, 40]
  expect verdict(shutter(), unsure + sets(40) + [quiet]) is some((7, :missing_event(_)))
}

// The requests, readings and so on that support the session's contradiction.
fn evidence_in(lines: [Text]) -> List<Position> {
  found = first_contradiction(shutter(), session_of(lines)) else panic("it has a contradiction")
  Set.of(found.evidence).keys().sorted()
}

test "a refused command is evidence only if nothing has shown the value since" {
  refused = [set(30), refusal(501)]
  expect evidence_in(sets(10) + refused + reads(10) + refused + reads(30)) == [0, 5, 6]
}

test "an invalid command is evidence even if it wasn't refused" {
  sent = events_at([10]) + [request("SetPosition", "NewPosition=20 Speed=1")] + events_at([20])
  expect evidence_in(sent) == [0, 1]
  expect evidence_in(sent + [reply("SetPosition")]) == [0, 1]
}

test "the likely cause is a valid command that gives the value, however it's spelled" {
  (sent, is_cause) = each(
    (request("SetPosition", "NewPosition=+0100"), true),
    (request("Open"), true),
    (request("SetPosition", "NewPosition=100 Speed=1"), false),
    (request("MoveBy", "Distance=100"), false),
  )
  lines = events_at([10]) + [sent, refusal(501), set(1), set(2), set(3)] + events_at([100])
  expect evidence_in(lines).has(1) == is_cause
}

test "an event with two values of a variable is evidence with the command between them" {
  both = [event("Position=10 Position=20")]
  expect evidence_in(sets(20) + sets(30) + both + events_at([10])) == [0, 2, 4]
}

test "a quiet spell is evidence only while it rules something out" {
  expect evidence_in(events_at([10]) + [set(20), quiet] + reads(20)) == [0, 2]
  expect evidence_in(sets(10) + [quiet] + sets(20) + events_at([20]) + events_at([10])) == [3, 5]

  // Each spell that narrowed the value down is kept, with the commands that it went by.
  unsure = sets(10) + [set(20), set(30), quiet]
  narrowed = unsure + sets(20) + [set(30), quiet]
  expect evidence_in(narrowed + [set(40), quiet] + reads(10)) == [0, 2, 3, 4, 5, 7, 8, 10]
}

test "a variable that travels doesn't hide the one after it, or lend it any time" {
  device = describe(
    variable("Tilt", each("r4", "r8", "fixed.14.4"), range("-1", "1"), "travels='yes'")
      + variable("V", "ui1"),
    action("Set", argument("Tilt", "in", "Tilt") + argument("V", "in", "V"))
      + action("Get", argument("Tilt", "out", "Tilt") + argument("V", "out", "V")),
  )
  changed = [event("Tilt=0.5 V=1"), request("Set", "Tilt=-0.5 V=3"), reply("Set")]
  expect verdict(device, changed + [event("Tilt=-0.25 V=3"), event("Tilt=-5e-1"), quiet]) is none
  expect verdict(device, changed + [event("Tilt=-0.5001")]) is some((3, :wrong_value(_)))
  expect verdict(device, changed + [event("Tilt=0 V=2")]) is some((3, :wrong_value(_)))
  expect verdict(device, changed + [request("Get"), reply("Get", "Tilt=0 V=2")])
    is some((4, :wrong_value(_)))
  expect verdict(device, changed + [event("Tilt=-0.5"), quiet]) is some((4, :missing_event(_)))
}

test "a command that may leave any value gives a travelling variable one goal" {
  device = samples.read_description(
    samples.shutter_xml.replace("\">\n      <name>Position<", "\" travels='yes'><name>Position<")
  )
  command: List<Text> =
    each([request("Reset"), reply("Reset")], [request("MoveBy", "Distance=5"), reply("MoveBy")])
  moving = reads(50) + command + reads(40)
  expect verdict(device, moving + reads(0)) is none
  expect verdict(device, moving + reads(45)) is some((7, :wrong_value(_)))
  expect verdict(device, moving + [request("Open"), reply("Open")] + reads(45)) is none
}
