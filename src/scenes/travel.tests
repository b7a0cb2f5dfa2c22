// Tries a shutter that takes time to arrive.
import server/scenarios { CommandResult }
import ./tool { Device, roller, save_session, with_tool }
import ../samples { events_at, quiet, reads, refusal, request, set, sets, stops }

fn roller_with(flag: Str) -> Device {
  Device { ..roller, xml: roller.xml.replace(`sendEvents="yes"`, flag) }
}

const there_and_back = events_at([0])
  + sets(100)
  + events_at([25])
  + reads(40)
  + sets(0)
  + events_at([35, 60, 45])
  + stops
  + events_at([30])
  + [quiet]
  + reads(30)

const lost_stop = events_at([0]) + sets(100) + [request("Stop")] + events_at([50, 100]) + [quiet]
const turning_back = events_at([0]) + sets(100) + events_at([25, 50, 25, 100])
const overshooting = reads(20) + sets(60) + reads(65)

const stalling = events_at([100])
  + sets(0)
  + events_at([75])
  + [request("Stop"), refusal(701)]
  + events_at([50])
  + [quiet]

const creeping = reads(0) + sets(100) + stops + reads(40) + reads(45)
const falling_short = sets(100) + [quiet] + reads(95)

test "a shutter may travel, with late events and lost replies" with scenarios {
  with_tool(() => {
    expect roller.report_on(there_and_back)
      == "s.xml: no contradiction in 17 messages (5 requests, 0 refused, 0 unanswered)"
    expect roller.report_on(lost_stop)
      == "s.xml: no contradiction in 7 messages (2 requests, 0 refused, 1 unanswered)"

    // The event overtakes the reply.
    overtaken = events_at([0]) + sets(100) + [reads(40)[0]] + events_at([50]) + [reads(40)[1]]
    expect roller.check(overtaken).exit_code == 0
    expect roller.report_on(overtaken + reads(45)).contains("should be between 50 and 100")
  })
}

test "a shutter may not turn back, pass its goal or move once it's stopped" with scenarios {
  with_tool(() => {
    expect roller.report_on(turning_back) == """
      s.xml:7: contradiction: Position is reported as 25, but should be between 50 and 100
          line 3: request SetPosition(NewPosition=100)
          line 4: reply SetPositionResponse()
          line 6: event Position=50
        > line 7: event Position=25
          1 later message was not checked
      """
    expect roller.report_on(overshooting) == """
      s.xml:7: contradiction: Position is reported as 65, but should be between 20 and 60
          line 2: request GetPosition()
          line 3: reply GetPositionResponse(CurrentPosition=20)
          line 4: request SetPosition(NewPosition=60)
          line 5: reply SetPositionResponse()
          line 6: request GetPosition()
        > line 7: reply GetPositionResponse(CurrentPosition=65)
      """
    expect roller.report_on(creeping) == """
      s.xml:11: contradiction: Position is reported as 45, but should be 40
          line 6: request Stop()
          line 7: reply StopResponse()
          line 8: request GetPosition()
          line 9: reply GetPositionResponse(CurrentPosition=40)
          line 10: request GetPosition()
        > line 11: reply GetPositionResponse(CurrentPosition=45)
      """
  })
}

test "a shutter has arrived by a quiet spell, whether or not it sends events" with scenarios {
  with_tool(() => {
    expect roller.report_on(stalling) == """
      s.xml:9: contradiction: no event announced that Position went from 50 to 0
          line 3: request SetPosition(NewPosition=0)
          line 4: reply SetPositionResponse()
          line 6: request Stop()
          line 7: refusal with error 701
          line 8: event Position=50
        > line 9: quiet
      """
    expect roller_with("sendEvents='no'").report_on(falling_short) == """
      s.xml:6: contradiction: Position is reported as 95, but should be 100
          line 2: request SetPosition(NewPosition=100)
          line 3: reply SetPositionResponse()
          line 4: quiet
          line 5: request GetPosition()
        > line 6: reply GetPositionResponse(CurrentPosition=95)
      """
  })
}

test "a shutter's possible values come in rising order, with stretches by their ends"
    with scenarios {
  with_tool(() => {
    lines = events_at([0]) + sets(100) + [set(55), set(20), set(50), quiet]
    expect roller.check(lines).exit_code == 1
    expect roller.check(lines).stdout == """
      s.xml:8: contradiction: no event announced that Position went from 0 to 20 or between 50 and 55 or 100
          line 2: event Position=0
          line 3: request SetPosition(NewPosition=100)
          line 4: reply SetPositionResponse()
          line 5: request SetPosition(NewPosition=55), never answered
          line 6: request SetPosition(NewPosition=20), never answered
          line 7: request SetPosition(NewPosition=50), never answered
        > line 8: quiet

      roller: 4 of 8 advertised behaviors never exercised
          action GetPosition
          action Stop
          travel Position up
          travel Position down

      Sessions: 0 passed, 1 contradicted, 0 unreadable

      """
    expect roller.report_on(sets(100) + reads(40) + [quiet])
      .contains("went from between 0 and 40 to 100\n")
  })
}

test "a wrong travel is shown with the earlier messages that it needs, and not every step"
    with scenarios {
  with_tool(() => {
    lines =
      events_at([0]) + sets(60) + events_at([5, 10, 15]) + stops + stops + events_at([20, 25, 80])
    expect roller.report_on(lines) == """
      s.xml:14: contradiction: Position is reported as 80, but should be between 25 and 60
          line 3: request SetPosition(NewPosition=60)
          line 4: reply SetPositionResponse()
          line 10: request Stop()
          line 11: reply StopResponse()
          line 13: event Position=25
        > line 14: event Position=80
      """
    expect roller.report_on(sets(100) + reads(50) + reads(60) + events_at([10, 20, 30, 25])) == """
      s.xml:11: contradiction: Position is reported as 25, but should be between 60 and 100
          line 2: request SetPosition(NewPosition=100)
          line 3: reply SetPositionResponse()
          line 6: request GetPosition()
          line 7: reply GetPositionResponse(CurrentPosition=60)
          line 10: event Position=30
        > line 11: event Position=25
      """
  })
}

test "a shutter can't both travel and change on its own" with scenarios {
  with_tool(() => {
    expect roller_with("changesOnItsOwn='yes'").check(events_at([0])) == CommandResult {
      exit_code: 2,
      stderr: "promises: roller.xml:32: Position travels, so it can't change on its own\n",
    }
  })
}

test "a shutter's travel up and down is listed until a session shows it" with scenarios {
  with_tool(() => {
    (up, down, unused) =
      ("travel Position up", "travel Position down", "action GetPosition,action Stop")
    cases: List<(List<Text>, Bool, Int, Text)> = [
      (there_and_back, true, 0, ""),
      (lost_stop, true, 0, "{unused},{down}"),
      (turning_back, true, 1, "{unused},{down}"),
      (
        overshooting,
        true,
        1,
        "action Stop,value Position=0,value Position=100,event Position,{up},{down}",
      ),
      (stalling, true, 1, "{unused},{up}"),
      (creeping, true, 1, "event Position,{down}"),
      (falling_short, false, 1, "{unused},value Position=0,{up},{down}"),
    ]
    for (lines, sends_events, blamed, unexercised) in cases {
      listed =
        unexercised.split(',').filter(name => not name.is_empty()).map(name => "    {name}\n")
      total = if sends_events { 8 } else { 7 }
      result = roller_with("sendEvents='{sends_events}'").check(lines)
      expect result.exit_code == blamed
      expect result.stdout.cut_text("\n\n").1
        == "roller: {listed.size} of {total} advertised behaviors never exercised\n"
          + listed.join("")
          + "\nSessions: {1 - blamed} passed, {blamed} contradicted, 0 unreadable\n"
    }
  })
}

test "no travel is exercised from one session to the next" with scenarios {
  with_tool(() => {
    save_session("a.xml", "", events_at([0]))
    save_session("b.xml", "", events_at([100]))
    expect roller.check_files("a.xml b.xml").stdout.contains("travel Position up")
  })
}
