// Tries the command line and its exit codes. The other tests of the whole command are in scenes/.
import server/scenarios { CommandResult, run_command, start_command, write_file }
import ./samples { event, refusal, reply, request, sets }
import ./scenes/tool { save_session, with_tool }

test "each session is checked against its own device" with scenarios {
  with_tool(() => {
    save_session("a.xml", "device='shutter'", [request("Open"), refusal(701), request("Open")])
    save_session("b.xml", "device='thermostat'", [request("Open"), reply("Open"), event("X=1")])
    result = run_command("-d shutter.xml --description ./thermostat.xml a.xml b.xml")
    expect result.exit_code == 1 and result.stderr == ""
    expect result.stdout == """
      a.xml: no contradiction in 3 messages (2 requests, 1 refused, 1 unanswered)
      b.xml:3: contradiction: an invalid request was accepted: Open isn't advertised
          line 2: request Open()
        > line 3: reply OpenResponse()
          1 later message was not checked

      shutter: 14 of 14 advertised behaviors never exercised
          action SetPosition
          action GetPosition
          action Open
          action MoveBy
          action SetLock
          action Reset
          value Position=0
          value Position=100
          event Position
          value Locked=0
          value Locked=1
          event Locked
          value A_ARG_TYPE_Distance=-100
          value A_ARG_TYPE_Distance=100

      thermostat: 14 of 14 advertised behaviors never exercised
          action SetTarget
          action SetMode
          action GetTarget
          action GetMode
          action GetTemperature
          value Target=5
          value Target=30
          event Target
          value Mode=Off
          value Mode=Heat
          value Mode=Eco
          value Temperature=-20
          value Temperature=60
          event Temperature

      Sessions: 1 passed, 1 contradicted, 0 unreadable

      """
    expect run_command("-d shutter.xml a.xml").exit_code == 0
  })
}

test "a session that can't be used is nobody's pass, and doesn't stop the others" with scenarios {
  with_tool(() => {
    write_file("cut.xml", "<session device='shutter'>\n<request>")
    save_session("unnamed.xml", "", [])
    save_session("other.xml", "device='lamp'", [])
    save_session("bad.xml", "device='shutter'", [event("Tilt=1")])
    result =
      run_command("-d shutter.xml -d thermostat.xml gone.xml cut.xml unnamed.xml other.xml bad.xml")
    expect result.exit_code == 2
    expect result.stdout.ends_with("Sessions: 0 passed, 1 contradicted, 4 unreadable\n")
    expect result.stderr == """
      promises: gone.xml: no such file or folder
      promises: cut.xml:2: unexpected EOF
      promises: unnamed.xml: the session doesn't name its device
      promises: other.xml: no description is named lamp

      """
    expect run_command("-d shutter.xml other.xml").exit_code == 2
  })
}

test "nothing is checked without usable descriptions" with scenarios {
  with_tool(() => {
    save_session("s.xml", "", [])
    expect run_command(each("s.xml", "-d shutter.xml")).exit_code == 2
    expect run_command("-d s.xml s.xml") == CommandResult {
      exit_code: 2,
      stderr: "promises: s.xml:1: a description is an <scpd>, not <session>\n",
    }

    expect run_command("-d shutter.xml -d ./shutter.xml s.xml") == CommandResult {
      exit_code: 2,
      stderr: "promises: ./shutter.xml: another description is also named shutter\n",
    }
  })
}

test "lost output has its own exit code" with scenarios {
  with_tool(() => {
    save_session("s.xml", "", sets(20))
    process = start_command("-d shutter.xml s.xml")
    process.close_output()
    expect process.wait_for_exit(1m) == 3
  })
}
