// Tries messages that were saved in SOAP envelopes or property sets.
import random
import server/scenarios
import ./tool { Device, blind, thermostat, with_tool }
import ../model { Steps }
import ../samples { action, argument, enveloped, event, quiet, reply, request, variable }

fn in_propertyset(variable: Str) -> Text {
  "<event><e:propertyset xmlns:e='urn:e'><e:property>{variable}</e:property></e:propertyset></event>"
}

test "an event in a SOAP envelope is checked like any other" with scenarios {
  with_tool(() => {
    raised: List<Text> = [request("SetTarget", "NewTarget=30"), reply("SetTarget")]
    first = enveloped(in_propertyset("<Target>5</Target>"))
    expect thermostat.report_on([first] + raised + [enveloped(event("Target=30")), quiet])
      == "s.xml: no contradiction in 5 messages (1 request, 0 refused, 0 unanswered)"
    expect thermostat.report_on([
      event("Target=20"),
      enveloped(in_propertyset("<Target>25</Target>")),
    ]) == """
      s.xml:3: contradiction: Target is reported as 25, but should be 20
          line 2: event Target=20
        > line 3: event Target=25
      """
  })
}

test "a property or a body that was saved on its own isn't the device's fault" with scenarios {
  with_tool(() => {
    (lines, problem): (List<Text>, Text) = each(
      (
        ["<event><property><Target>20</Target></property></event>"],
        "<property> has to be in a <propertyset>",
      ),
      (
        ["<request><Body><GetTarget/></Body></request>", reply("GetTarget", "CurrentTarget=20")],
        "<Body> has to be in an <Envelope>",
      ),
      (["<event><Body><Target>20</Target></Body></event>"], "<Body> has to be in an <Envelope>"),
    )
    result = thermostat.check(lines)
    expect result.exit_code == 2 and result.stderr == "promises: s.xml:2: {problem}\n"
    expect result.stdout.ends_with("Sessions: 0 passed, 0 contradicted, 1 unreadable\n")
  })
}

test "envelopes change no answer, whichever messages are in them" (
  good: Steps,
  rest: Steps,
  seed: u64,
) with scenarios {
  with_tool(() => {
    var rng = random.new(seed)
    lines = model.as_xml(model.honest(good) + rest)
    wrapped = lines.map(line => match rng.below(3) {
      0 => line
      1 => enveloped(line)
      else => enveloped(enveloped(line))
    })

    expect blind.check(wrapped) == blind.check(lines)
  })
}

// A device whose one variable, action and argument have these names.
fn device_with(variable_name: Str, action_name: Str, input: Str = "X") -> Device {
  xml = samples.description_xml(
    variable(variable_name, "ui1"),
    action(action_name, argument(input, "in", variable_name)),
  )
  Device("d", xml)
}

test "a wrapper's name is the device's own just where it's advertised, in an envelope or not"
    with scenarios {
  with_tool(() => {
    (name, input) = (each("Envelope", "Body", "property"), each("X", "Body"))
    announced: List<Text> = [event("{name}=1")]
    asked: List<Text> = [request(name, "{input}=1"), reply(name)]
    cases: List<(Device, List<Text>, Int)> = [
      (device_with(name, "A"), announced, 0),
      (device_with(name, "A"), announced + [event("{name}=2")], 1),
      (device_with(name, "A"), [event("")], 0),
      (device_with("V", name, input), asked, 0),
      (device_with("V", name), announced, 2),
      (device_with("V", "A"), [event("V=1 {name}=1")], 2),
      (device_with("V", "A"), [in_propertyset("<{name}>1</{name}>")], 1),
      (device_with(name, "A"), asked, if name == "property" { 1 } else { 2 }),
    ]
    for (device, lines, exit_code) in cases {
      bare = device.check(lines)
      wrapped = device.check(lines.map(line => enveloped(line)))
      expect bare.exit_code == exit_code
      expect wrapped.exit_code == exit_code and wrapped.stdout == bare.stdout
    }
  })
}

test "an honest event is never blamed, whichever of its wrappers are left on" with scenarios {
  with_tool(() => {
    var inside = "<Target>20</Target>", kept = List<Text>()
    for wrapper in ["property", "propertyset", "Body", "Envelope"] {
      if each(true, false) { continue }
      inside = "<{wrapper}>{inside}</{wrapper}>"
      kept.push(wrapper)
    }

    is_whole =
      kept.has("property") == kept.has("propertyset") and kept.has("Body") == kept.has("Envelope")
    expect thermostat.check(["<event>{inside}</event>"]).exit_code == if is_whole { 0 } else { 2 }
  })
}
