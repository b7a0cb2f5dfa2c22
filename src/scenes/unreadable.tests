// Tries files that get nobody passed or blamed, and some odd ones that can still be read.
import server/scenarios { CommandResult, run_command, write_file }
import ./tool { Device, nothing_exercised, save_session, small_shutter, thermostat, with_tool }
import ../samples { event, quiet, reads, refusal, reply, request, set, sets }

test "a description may have UPnP's other names and a maker's extensions" with scenarios {
  with_tool(() => {
    result = small_shutter.check(sets(100) + [event("Position=100")] + reads(100))
    expect result.exit_code == 0
    expect result.stdout == """
      s.xml: no contradiction in 5 messages (2 requests, 0 refused, 0 unanswered)

      small: 1 of 5 advertised behaviors never exercised
          value Position=0

      Sessions: 1 passed, 0 contradicted, 0 unreadable

      """
  })
}

test "a slip in a description gets nobody passed or blamed" with scenarios {
  with_tool(() => {
    warmer: List<Text> = [event("Temperature=20"), event("Temperature=21")]
    off_step: List<Text> = [request("SetPosition", "NewPosition=21"), refusal(601)]
    stuck: List<Text> = [event("Position=0"), request("Open"), reply("Open"), quiet]
    (document, right, wrong, lines, line) = each(
      (samples.thermostat_xml, "changesOnItsOwn", "changesOnitsOwn", warmer, 72),
      (samples.shutter_xml, "step", "Step", off_step, 62),
      (samples.shutter_xml, "effectList", "effectlist", stuck, 26),
    )
    result = Device("d", document.replace(right, wrong)).check(lines)
    expect result.exit_code == 2 and result.stdout == ""
    expect result.stderr.starts_with("promises: d.xml:{line}: ") and result.stderr.contains(wrong)
  })
}

test "stray text in a description gets nobody passed or blamed" with scenarios {
  with_tool(() => {
    warmer: List<Text> = [event("Temperature=20"), event("Temperature=21")]
    off_step: List<Text> = [request("SetTarget", "NewTarget=20.3"), reply("SetTarget")]
    (right, wrong, lines, problem) = each(
      (" changesOnItsOwn", "> changesOnItsOwn", warmer, "72: <stateVariable> can't hold text"),
      ("<step>0.5</step>", "0.5", off_step, "59: <allowedValueRange> can't hold text"),
    )
    expect Device("d", thermostat.xml.replace(right, wrong)).check(lines)
      == CommandResult { exit_code: 2, stderr: "promises: d.xml:{problem}\n" }
  })
}

test "a mistake in an effect is named with its line, ahead of stray text before it" with scenarios {
  with_tool(() => {
    (mistake, problem) = each(
      ("<stop>\n<X_soft/></stop>", "8: for Position, <stop> can't hold <X_soft>"),
      ("100", "6: <effect> can only hold a <variable> and a <value>"),
    )
    document = """
      <scpd>stray
      <serviceStateTable><stateVariable travels="yes"><name>Position</name><dataType>ui1</dataType>
      <allowedValueRange><minimum>0</minimum><maximum>100</maximum></allowedValueRange>
      </stateVariable></serviceStateTable>
      <actionList><action><name>Halt</name><effectList>
      <effect><variable>Position</variable>
      {mistake}
      </effect></effectList></action></actionList>
      </scpd>
      """
    expect Device("d", document).check([event("Position=0")])
      == CommandResult { exit_code: 2, stderr: "promises: d.xml:{problem}\n" }
  })
}

const latin1 = `<?xml version="1.0" encoding="ISO-8859-1"?>`

test "a file that names two encodings is unreadable, unless it's all ASCII" with scenarios {
  with_tool(() => {
    advertised = samples.thermostat_xml.replace("Eco", "Metà")
    write_file("it.xml", advertised)
    write_file("marked-it.xml", concat(["\u{feff}", advertised.replace("UTF-8", "ISO-8859-1")]))

    plain = "<session>{request("SetMode", "NewMode=Metà")}{reply("SetMode")}</session>"
    write_file("plain.xml", plain)
    write_file("marked.xml", "\u{feff}{latin1}{plain}")
    inner = plain.replace("<request>", `<request><?xml version="1.0" encoding="utf-8"?>`)
    write_file("inner.xml", latin1 + inner)
    write_file("ascii.xml", "\u{feff}{latin1}{plain.replace("Metà", "Off")}")
    expect run_command("-d it.xml plain.xml ascii.xml").exit_code == 0

    (files, at_fault) = each(
      ("it.xml marked.xml", "marked.xml"),
      ("it.xml inner.xml", "inner.xml"),
      ("marked-it.xml plain.xml", "marked-it.xml"),
    )
    result = run_command("-d {files}")
    expect result.exit_code == 2 and not result.stdout.contains(".xml")
    expect result.stderr.starts_with("promises: {at_fault}:1: ")
    expect result.stderr.contains("encoding")
  })
}

test "a session in which the device sent nothing is unreadable" with scenarios {
  with_tool(() => {
    get = request("GetPosition")
    save_session("unplugged.xml", "", [set(20), get, get, quiet])
    save_session("empty.xml", "", [])
    save_session("refused.xml", "", [set(21), refusal(601)])
    expect small_shutter.check_files("unplugged.xml empty.xml refused.xml") == CommandResult {
      exit_code: 2,
      stdout: """
        refused.xml: no contradiction in 2 messages (1 request, 1 refused, 0 unanswered)

        {nothing_exercised}

        Sessions: 1 passed, 0 contradicted, 2 unreadable

        """,
      stderr: """
        promises: unplugged.xml: the device sent nothing
        promises: empty.xml: the device sent nothing

        """,
    }
  })
}
