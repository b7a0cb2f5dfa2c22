import random
import server/scenarios { CommandResult, run_command, start_command, write_file }
import ./model { Steps }
import ./samples { action, argument, enveloped, event, quiet, refusal, reply, request, sets }
import ./samples { variable }
import ./scenes/tool { Device, blind, save_session, thermostat, with_tool }

test "each session is checked against its own device" with scenarios {
  with_tool(() => {
    save_session("a.xml", "device='shutter'", [request("Open"), refusal(701), request("Open")])
    save_session("b.xml", "device='thermostat'", [request("Open"), reply("Open"), event("X=1")])
    result = run_command("-d shutter.xml --description ./thermostat.xml a.xml b.xml")
    expect result.exit_code == 1 and result.stderr == ""
    expect result.stdout == """
      a.xml: no contradiction in 3 messages (2 requests, 1 refused, 1 unanswered)
      b.xml:3: contradiction: an invalid request was accepted: Open isn't advertised
          line 2: request Open()
        > line 3: reply OpenResponse()
          1 later message was not checked

      shutter: 14 of 14 advertised behaviors never exercised
          action SetPosition
          action GetPosition
          action Open
          action MoveBy
          action SetLock
          action Reset
          value Position=0
          value Position=100
          event Position
          value Locked=0
          value Locked=1
          event Locked
          value A_ARG_TYPE_Distance=-100
          value A_ARG_TYPE_Distance=100

      thermostat: 14 of 14 advertised behaviors never exercised
          action SetTarget
          action SetMode
          action GetTarget
          action GetMode
          action GetTemperature
          value Target=5
          value Target=30
          event Target
          value Mode=Off
          value Mode=Heat
          value Mode=Eco
          value Temperature=-20
          value Temperature=60
          event Temperature

      Sessions: 1 passed, 1 contradicted, 0 unreadable

      """
    expect run_command("-d shutter.xml a.xml").exit_code == 0
  })
}

test "a session that can't be used is nobody's pass, and doesn't stop the others" with scenarios {
  with_tool(() => {
    write_file("cut.xml", "<session device='shutter'>\n<request>")
    save_session("unnamed.xml", "", [])
    save_session("other.xml", "device='lamp'", [])
    save_session("bad.xml", "device='shutter'", [event("Tilt=1")])
    result =
      run_command("-d shutter.xml -d thermostat.xml gone.xml cut.xml unnamed.xml other.xml bad.xml")
    expect result.exit_code == 2
    expect result.stdout.ends_with("Sessions: 0 passed, 1 contradicted, 4 unreadable\n")
    expect result.stderr == """
      promises: gone.xml: no such file or folder
      promises: cut.xml:2: unexpected EOF
      promises: unnamed.xml: the session doesn't name its device
      promises: other.xml: no description is named lamp

      """
    expect run_command("-d shutter.xml other.xml").exit_code == 2
  })
}

test "nothing is checked without usable descriptions" with scenarios {
  with_tool(() => {
    save_session("s.xml", "", [])
    expect run_command(each("s.xml", "-d shutter.xml")).exit_code == 2
    expect run_command("-d s.xml s.xml") == CommandResult {
      exit_code: 2,
      stderr: "promises: s.xml:1: a description is an <scpd>, not <session>\n",
    }

    expect run_command("-d shutter.xml -d ./shutter.xml s.xml") == CommandResult {
      exit_code: 2,
      stderr: "promises: ./shutter.xml: another description is also named shutter\n",
    }
  })
}

test "lost output has its own exit code" with scenarios {
  with_tool(() => {
    save_session("s.xml", "", sets(20))
    process = start_command("-d shutter.xml s.xml")
    process.close_output()
    expect process.wait_for_exit(1m) == 3
  })
}

fn in_propertyset(variable: Str) -> Text {
  "<event><e:propertyset xmlns:e='urn:e'><e:property>{variable}</e:property></e:propertyset></event>"
}

test "an event in a SOAP envelope is checked like any other" with scenarios {
  with_tool(() => {
    raised: List<Text> = [request("SetTarget", "NewTarget=30"), reply("SetTarget")]
    first = enveloped(in_propertyset("<Target>5</Target>"))
    expect thermostat.report_on([first] + raised + [enveloped(event("Target=30")), quiet])
      == "s.xml: no contradiction in 5 messages (1 request, 0 refused, 0 unanswered)"
    expect thermostat.report_on([
      event("Target=20"),
      enveloped(in_propertyset("<Target>25</Target>")),
    ]) == """
      s.xml:3: contradiction: Target is reported as 25, but should be 20
          line 2: event Target=20
        > line 3: event Target=25
      """
  })
}

test "a property or a body that was saved on its own isn't the device's fault" with scenarios {
  with_tool(() => {
    (lines, problem): (List<Text>, Text) = each(
      (
        ["<event><property><Target>20</Target></property></event>"],
        "<property> has to be in a <propertyset>",
      ),
      (
        ["<request><Body><GetTarget/></Body></request>", reply("GetTarget", "CurrentTarget=20")],
        "<Body> has to be in an <Envelope>",
      ),
      (["<event><Body><Target>20</Target></Body></event>"], "<Body> has to be in an <Envelope>"),
    )
    result = thermostat.check(lines)
    expect result.exit_code == 2 and result.stderr == "promises: s.xml:2: {problem}\n"
    expect result.stdout.ends_with("Sessions: 0 passed, 0 contradicted, 1 unreadable\n")
  })
}

test "envelopes change no answer, whichever messages are in them" (
  good: Steps,
  rest: Steps,
  seed: u64,
) with scenarios {
  with_tool(() => {
    var rng = random.new(seed)
    lines = model.as_xml(model.honest(good) + rest)
    wrapped = lines.map(line => match rng.below(3) {
      0 => line
      1 => enveloped(line)
      else => enveloped(enveloped(line))
    })

    expect blind.check(wrapped) == blind.check(lines)
  })
}

// A device whose one variable, action and argument have these names.
fn device_with(variable_name: Str, action_name: Str, input: Str = "X") -> Device {
  xml = samples.description_xml(
    variable(variable_name, "ui1"),
    action(action_name, argument(input, "in", variable_name)),
  )
  Device("d", xml)
}

test "a wrapper's name is the device's own just where it's advertised, in an envelope or not"
    with scenarios {
  with_tool(() => {
    (name, input) = (each("Envelope", "Body", "property"), each("X", "Body"))
    announced: List<Text> = [event("{name}=1")]
    asked: List<Text> = [request(name, "{input}=1"), reply(name)]
    cases: List<(Device, List<Text>, Int)> = [
      (device_with(name, "A"), announced, 0),
      (device_with(name, "A"), announced + [event("{name}=2")], 1),
      (device_with(name, "A"), [event("")], 0),
      (device_with("V", name, input), asked, 0),
      (device_with("V", name), announced, 2),
      (device_with("V", "A"), [event("V=1 {name}=1")], 2),
      (device_with("V", "A"), [in_propertyset("<{name}>1</{name}>")], 1),
      (device_with(name, "A"), asked, if name == "property" { 1 } else { 2 }),
    ]
    for (device, lines, exit_code) in cases {
      bare = device.check(lines)
      wrapped = device.check(lines.map(line => enveloped(line)))
      expect bare.exit_code == exit_code
      expect wrapped.exit_code == exit_code and wrapped.stdout == bare.stdout
    }
  })
}

test "an honest event is never blamed, whichever of its wrappers are left on" with scenarios {
  with_tool(() => {
    var inside = "<Target>20</Target>", kept = List<Text>()
    for wrapper in ["property", "propertyset", "Body", "Envelope"] {
      if each(true, false) { continue }
      inside = "<{wrapper}>{inside}</{wrapper}>"
      kept.push(wrapper)
    }

    is_whole =
      kept.has("property") == kept.has("propertyset") and kept.has("Body") == kept.has("Envelope")
    expect thermostat.check(["<event>{inside}</event>"]).exit_code == if is_whole { 0 } else { 2 }
  })
}
