import decimal
import ./samples { action, argument, describe, range, shutter, thermostat, variable }
import ./xml { Unreadable, Xml }

test "a variable's flags and domain are read" {
  variables = thermostat().variables.values()
  expect variables.map(v => (v.name, v.sends_events, v.changes_on_its_own))
    == [("Target", true, false), ("Mode", false, false), ("Temperature", true, true)]
  expect variables[0].domain.judge("20.2")
    == :forbidden("isn't a whole number of steps of 0.5 from 5")
  expect variables[1].domain.choices?.keys() == ["Off", "Heat", "Eco"]
}

test "events are promised unless the description says otherwise" {
  device = describe(variable("V", "ui1", "<X_vendor/>") + variable("A_ARG_TYPE_V", "ui1"))
  expect device.variables.map((_, v) => v.sends_events) == [true, false]
}

fn effects(device: Description, name: Str) -> List<(Text, NewValue)> {
  found = device.actions.get(name) else panic("a test's action exists")
  found.effects.map(effect => (effect.variable.name, effect.new_value))
}

test "an action changes what its inputs and effects say, or anything if they don't" {
  device = shutter()
  expect effects(device, "GetPosition") == []
  expect effects(device, "SetPosition") == [("Position", :input("NewPosition"))]
  expect effects(device, "Open") == [("Position", :constant("100"))]
  expect effects(device, "MoveBy") == [("Position", :anything)]
  expect effects(device, "Reset") == [("Position", :anything), ("Locked", :anything)]
}

const effect_on_v = "<effect><variable>V</variable></effect>"

test "an input that isn't a variable's new value doesn't set it" {
  device = describe(
    variable("V", "ui1") + variable("W", "ui1") + variable("A_ARG_TYPE_N", "ui1"),
    action("Limits", argument("Low", "in", "V") + argument("High", "in", "V"))
      + action("Fade", argument("To", "in", "V") + argument("Time", "in", "A_ARG_TYPE_N"))
      + action("Add", argument("More", "in", "V"), "<effectList>{effect_on_v}</effectList>")
      + action("Beep", "", "<effectList/>"),
  )
  expect effects(device, "Limits") == [("V", :anything), ("W", :anything)]
  expect effects(device, "Fade") == [("V", :input("To")), ("W", :anything)]
  expect effects(device, "Add") == [("V", :anything)]
  expect effects(device, "Beep") == []
}

fn problem(variables: Str, actions: Str = "") -> Text {
  _ = describe(variables, actions) catch e { return e.reason }
  "none"
}

fn stepped(data_type: Str, minimum: Str, maximum: Str, step: Str) -> Domain {
  device = describe(variable("V", data_type, range(minimum, maximum, step)))
  device.variables.values()[0].domain
}

test "a sensor that counts in 128ths of a degree is on its steps" {
  sensor = stepped("r4", each("-40", "-127.9921875"), "85", "0.0078125")
  expect sensor.judge(each("20.0078125", "20.007812", "0")) is :allowed(_)
  expect sensor.judge("20.004") is :forbidden(_)

  // It's only on a step once it's rounded, so a device may refuse it.
  expect sensor.judge("20.007812") is :allowed(allowed) and not allowed.is_plain
}

test "every step of a float's range is allowed, and what it can tell from a step isn't" (
  start: i32,
  half_step: u16,
  count: u16,
) {
  // The numbers count units of 10^-places.
  (data_type, places, precision) = each(("r4", 7, 1 << 20), ("r4", 2, 1 << 20), ("r8", 7, 1 << 48))
  half = Int(half_step) + 1
  value = start + 2 * half * count
  domain = stepped(data_type, decimal.text(start, places), "1e12", decimal.text(2 * half, places))
  expect domain.judge(decimal.text(value, places)) is :allowed(_)
  if half > (value.abs() + Int(start).abs()) / precision {
    expect domain.judge(decimal.text(value + half, places)) is :forbidden(_)
  }
}

test "a char's list or effect may give a space, as a message may" {
  list = "<allowedValueList><allowedValue> </allowedValue></allowedValueList>"
  effect = "<effectList><effect><variable>C</variable><value> </value></effect></effectList>"
  device = describe(variable("C", "char", list), action("Clear", "", effect))
  expect device.variables.values()[0].domain.choices?.keys() == [" "]
  expect effects(device, "Clear") == [("C", :constant(" "))]
}

test "a variable that makes no sense is refused" {
  expect problem(variable("V", "ui1") + variable("V", "ui2")) == "V is declared twice"
  expect problem(variable("", "ui1")) == "<name> is empty"
  expect problem(variable("V", "byte")) == "byte isn't a data type"
  expect problem(variable("V", "ui1", "", "sendEvents='si'")) == "sendEvents has to be yes or no"
  expect problem(variable("V", "ui1", range("9", "1", "1"))) == "the maximum is below the minimum"
  expect problem(variable("V", "ui1", range("1", "9", "0"))) == "the step has to be above 0"
  expect problem(variable("V", "ui1", range("1", "256", "1")))
    == "the maximum isn't a number of type ui1"
  expect problem(variable("V", "string", range("1", "9", "1")))
    == "the minimum isn't a number of type string"
  expect problem(variable("V", "string", "<allowedValueList/>"))
    == "<allowedValueList> has no <allowedValue>"
}

test "a flag that's given twice, under different prefixes, isn't settled by which comes first" {
  flags = "xmlns:x='urn:x' x:changesOnItsOwn='no' changesOnItsOwn='yes'"
  expect problem(variable("V", "ui1", "", flags))
    == "<stateVariable> has more than one changesOnItsOwn"
}

test "an action that makes no sense is refused" {
  v = variable("V", "ui1")
  expect problem(v, action("A", "") + action("A", "")) == "A is declared twice"
  expect problem(v, action("A", argument("X", "in", "V").repeat(2))) == "X is declared twice"
  expect problem(v, action("A", argument("X", "up", "V"))) == "the direction has to be in or out"
  expect problem(v, action("A", argument("X", "in", "W"))) == "there is no state variable named W"
  expect problem(v, action("A", "", "<effectList>{effect_on_v}{effect_on_v}</effectList>"))
    == "V has two effects"

  too_large = "<effectList><effect><variable>V</variable><value>256</value></effect></effectList>"
  expect problem(v, action("A", "", too_large)) == "\"256\" isn't a valid ui1"
}

test "a mistake in an effect list isn't taken to mean that nothing changes" {
  (inside, reason) = each(
    ("<variable>V</variable>", "<effectList> can't hold <variable>"),
    ("<efect><variable>V</variable></efect>", "<effectList> can't hold <efect>"),
    ("V", "<effectList> can only hold <effect>s"),
  )
  expect problem(variable("V", "ui1"), action("A", "", "<effectList>{inside}</effectList>"))
    == reason
}

test "a mistake in an effect isn't taken to mean that it may leave any value" {
  (inside, reason) = each(
    ("<Value>100</Value>", "<effect> can't hold <Value>"),
    ("100", "<effect> can only hold a <variable> and a <value>"),
  )
  effect = "<effectList><effect><variable>V</variable>{inside}</effect></effectList>"
  expect problem(variable("V", "ui1"), action("Open", "", effect)) == reason
}

test "no name in an effect list can be misspelled, left out or misplaced unnoticed" {
  list = "<effect><variable>V</variable><value>on</value></effect>"
  var slips: List<Text> = [
    "<effect value='on'><variable>V</variable></effect>",
    "<effect><variable>V<value>on</value></variable></effect>",
    "<effect><variable>V</variable><value><on/></value></effect>",
    "<effect><variable>V</variable></effect><value>on</value>",
  ]
  for name in ["effect", "variable", "value"] {
    slips.push(list.replace("<{name}>", "").replace("</{name}>", ""))
    for at in 0..name.size {
      for wrong in ["", "X"] {
        slips.push(list.replace(name, "{name.first_bytes(at)}{wrong}{name[at + 1..]}"))
      }
    }
  }

  v = variable("V", "string")
  expect problem(v, action("A", "", "<effectList>{list}</effectList>")) == "none"
  expect problem(v, action("A", "", "<effectList>{each(slips)}</effectList>")) != "none"
}

const travels = "travels='yes'"

fn stop_action(inside: Str) -> Text {
  action("Stop", "", "<effectList><effect><variable>V</variable>{inside}</effect></effectList>")
}

test "a variable only travels if it says so, and can then be stopped" {
  percent = range("0", "100", "5")
  plain = describe(variable("V", "ui1", percent, each("", "travels='no'")))
  expect not plain.variables.values()[0].travels

  device = describe(variable("V", "ui1", percent, travels), stop_action("<stop/>"))
  expect device.variables.values()[0].travels
  expect effects(device, "Stop") == [("V", :stop)]
}

test "a variable that can't travel is refused by name" {
  percent = range("0", "100", "5")
  expect problem(variable("V", "ui1", "", travels))
    == "V travels, so it needs an <allowedValueRange>"
  expect problem(variable("V", "ui1", percent, "{travels} changesOnItsOwn='yes'"))
    == "V travels, so it can't change on its own"
  expect problem(variable("A_ARG_TYPE_V", "ui1", percent, travels))
    == "A_ARG_TYPE_V travels, so it can't be just an argument's type"
  expect problem(variable("V", "ui1", percent, "travels='si'"))
    == "for V, travels has to be yes or no"
}

test "a stop that makes no sense is refused, with its variable's name" {
  (flags, inside, reason) = each(
    ("", "<stop/>", "<stop> needs a variable that travels"),
    (travels, "<stop>now</stop>", "<stop> has to be empty"),
    (travels, "<stop><X_soft/></stop>", "<stop> can't hold <X_soft>"),
    (travels, "<stop/><stop/>", "<effect> has more than one <stop>"),
    (travels, "<value>5</value><stop/>", "<effect> can't have both a <value> and a <stop>"),
  )
  expect problem(variable("V", "ui1", range("0", "100", "5"), flags), stop_action(inside))
    == "for V, {reason}"
}

test "the names of travel are refused out of their places, and so is an unknown one on a stop" {
  v = variable("V", "ui1", range("0", "100", "5"), travels)
  expect problem(v, action("A", "", "<stop/>")) == "<action> can't hold <stop>"
  expect problem(v, stop_action("<stop {travels}/>")) == "<stop> can't have the attribute travels"
  expect problem(v, stop_action("<stop at='5'/>")) == "<stop> can't have the attribute at"
}

// The examples have every other name that a description can, in each of its places. This is one of
// their start tags, whose ">" is at `end`.
data Tag { document: Str, name: Str, line: Int, end: Size }

fn example_tags() -> List<Tag> {
  var tags = List<Tag>()
  for bytes in [samples.shutter_xml, samples.thermostat_xml] {
    document = bytes.utf8() else panic("the examples are in UTF-8")
    for at, byte in bytes {
      if byte != '<' or not bytes[at + 1].is_letter() { continue }
      end = at + bytes[at..].find_or_end('>')
      name = document[at + 1..end].cut(' ').0
      tags.push(Tag { document, name, line: document[..at].count("\n") + 1, end })
    }
  }

  tags
}

// Reads the tag's description, with one more child or attribute there.
fn Tag.read_with(self, added: Str) -> Description {
  inside = if added.starts_with("<") { ">{added}" } else { " {added}>" }
  samples.read_description("{@document[..@end]}{inside}{@document[@end + 1..]}")
}

fn Tag.refuses(self, added: Str, name: Str) -> Bool {
  _ = @read_with(added) catch e { return e.line == @line and e.reason.contains(name) }
  false
}

const upnp = "xmlns:u='urn:schemas-upnp-org:service-1-0'"

test "an unknown name is refused wherever it is, with its line" {
  name = each("Step", "x_note", "Type", "optional")
  added = each(
    "<{name}/>",
    "<{name} xmlns=''/>",
    "<u:{name} {upnp}/>",
    "{name}='1'",
    "u:{name}='1' {upnp}",
  )
  for tag in example_tags() { expect tag.refuses(added, name) }
}

// Each element's name, with that of each child or attribute that it has.
fn pairs_in(element: Element) -> List<(Text, Text)> {
  element.attributes.map(attribute => (element.name, attribute.name))
    + element.children.map(child => (element.name, child.name))
    + element.children.flat_map(child => pairs_in(child))
}

test "a known name is refused anywhere but in its own place" {
  pairs = pairs_in(Xml.parse(samples.shutter_xml)) + pairs_in(Xml.parse(samples.thermostat_xml))
  var tags = example_tags().sorted_by(tag => tag.name)
  tags.dedup_by(tag => tag.name)
  for name in Set.of(pairs.map(pair => pair.1)) {
    for tag in tags {
      if pairs.has(("{tag.name}", name)) { continue }
      expect tag.refuses("<{name}/>", name) and tag.refuses("{name}='1'", name)
    }
  }
}

test "UPnP's other names and extensions change nothing, but have no place in an effect" {
  name = each("specVersion", "defaultValue", "retval", "Optional", "X_Help", "m:help")
  added = "<{name} xmlns:m='urn:maker' lang='it'><step>3</step><text/></{name}>"
  for tag in example_tags() {
    if tag.name is "effectList" | "effect" | "variable" | "value" {
      expect tag.refuses(added, name.trim_prefix("m:"))
    } else {
      expect tag.read_with(added) == tag.read_with("")
    }
  }
}

test "UPnP's other attributes and a maker's own change nothing, but have no place on an effect" {
  name = each("configId", "multicast", "type", "X_unit", "m:unit")
  added = "{name}='1' xmlns:m='urn:maker'"
  for tag in example_tags() {
    if tag.name == "effect" {
      expect tag.refuses(added, name.trim_prefix("m:"))
    } else {
      expect tag.read_with(added) == tag.read_with("")
    }
  }
}

// Where the tag's element ends. No element of the examples is inside another of its name.
fn Tag.closed_at(self) -> Size {
  @end + (@document[@end..].find_bytes("</{@name}>") else panic("each has an end tag"))
}

test "text is refused in every element that holds others, unlike white space and comments" {
  (added, is_text) = each(
    ("x", true),
    (">", true),
    ("\u{a0}", true),
    ("<![CDATA[5]]>", true),
    ("<X_a/>5<X_a/>", true),
    (" \t\r\n&#32;", false),
    ("<!-- 5 -->", false),
  )
  for tag in example_tags() {
    if not tag.document[tag.end..tag.closed_at()].contains("<") { continue }
    is_effect = tag.name is "effectList" | "effect"
    if is_effect and added.contains("X_") { continue }  // An extension is refused there by name.
    for at in [tag.end + 1, tag.closed_at()] {
      device = samples.read_description("{tag.document[..at]}{added}{tag.document[at..]}") catch e {
        expect is_text and e.line == tag.line
        expect is_effect or e.reason == "<{tag.name}> can't hold text"
        continue
      }

      expect not is_text and device == tag.read_with("")
    }
  }
}

test "no element can lose its tags unnoticed" {
  for tag in example_tags() {
    (start, end) = (tag.document[..tag.end].cut_last('<').0, tag.closed_at())
    rest = tag.document[tag.end + 1..end] + tag.document[end + "</{tag.name}>".size..]
    expect samples.read_description(start + rest) fails Unreadable { .. }
  }
}

test "what's passed over may hold text" {
  name = each("specVersion", "defaultValue", "retval", "Optional", "X_note", "m:note")
  added = "<{name} xmlns:m='urn:maker'>Made in <action>Italy</action></{name}>"
  expect problem(variable("V", "ui1", added)) == "none"
}

test "an empty list or an unknown name is reported ahead of stray text" {
  expect problem(variable("V", "string", "<allowedValueList>Off</allowedValueList>"))
    == "<allowedValueList> has no <allowedValue>"
  expect problem(variable("V", "ui1", "5") + variable("W", "ui1", "<Step/>"))
    == "<stateVariable> can't hold <Step>"
}

// In the order that they're reported, each with its place in `with_places` and its refusal.
const mistakes: List<(Text, Text, Text)> = [
  ("#last", "<Step/>", "9: <scpd> can't hold <Step>"),
  ("#flags", "sendEvents='si'", "8: sendEvents has to be yes or no"),
  ("#arguments", argument("X", "up", "V"), "7: the direction has to be in or out"),
  ("#list", "x", "2: <effectList> can only hold <effect>s"),
  ("#effect", "x", "3: <effect> can only hold a <variable> and a <value>"),
  ("#variable", "2", "4: there is no state variable named V2"),
  ("#child", "<X_soft/>", "6: for V, <stop> can't hold <X_soft>"),
  ("#stop", "x", "5: for V, <stop> has to be empty"),
  ("#value", "<value>5</value>", "3: for V, <effect> can't have both a <value> and a <stop>"),
  ("#name", "<name>B</name>", "1: <action> has more than one <name>"),
  ("#first", "x", "1: <scpd> can't hold text"),
]

const with_places = """
  <scpd>#first<actionList><action><name>A</name>#name
    <effectList>#list
      <effect>#effect#value
        <variable>V#variable</variable>
        <stop>#stop
          #child</stop></effect></effectList>
    <argumentList>#arguments</argumentList></action></actionList><serviceStateTable>
    {variable("V", "ui1", range("0", "9"), "{travels} #flags")}
  </serviceStateTable>#last</scpd>
  """

test "of any two mistakes, the one that's looked for first is reported" {
  first = each(0..mistakes.size)
  made = [first, each(first..mistakes.size)]
  var document: Text = with_places
  for at, (place, mistake, _) in mistakes {
    document = document.replace(place, if made.has(at) { mistake } else { "" })
  }

  expect samples.read_description(document) fails e and "{e.line}: {e.reason}" == mistakes[first].2
}

test "a known name is read in any namespace" {
  device = describe(variable("V", "ui1", "", "xmlns:m='urn:maker' m:changesOnItsOwn='yes'"))
  expect device.variables.values()[0].changes_on_its_own
}

test "a document that isn't a description is refused" {
  expect Description.read(Xml.parse("<session/>")) fails Unreadable {
    line: 1,
    reason: "a description is an <scpd>, not <session>",
  }
}
