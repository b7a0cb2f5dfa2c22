// Tries how a contradiction is worded, and which messages are shown with it.
import server/scenarios { CommandResult }
import ./tool { roller, small_shutter, thermostat, with_tool }
import ../samples { event, events_at, quiet, reads, refusal, reply, request, set, sets, with_ids }

test "a refusal and an invalid reply are shown with their requests" with scenarios {
  with_tool(() => {
    expect thermostat.report_on([request("SetMode", "NewMode=Eco"), refusal(600)]) == """
      s.xml:3: contradiction: a valid request was refused with 600 Argument Value Invalid
          line 2: request SetMode(NewMode=Eco)
        > line 3: refusal with error 600
      """
    expect thermostat.report_on([request("GetMode"), reply("GetMode", "A=<b/> C=")]) == """
      s.xml:3: contradiction: the reply isn't as advertised: A isn't an advertised argument
          line 2: request GetMode()
        > line 3: reply GetModeResponse(A=<…>, C="")
      """
  })
}

test "only a plain request that's called invalid gets a refusal blamed" with scenarios {
  with_tool(() => {
    lines = [("20", 701), ("+20", 600), ("30", 601)].flat_map(((target, code)) => [
      request("SetTarget", "NewTarget={target}"),
      refusal(code),
    ])
    expect thermostat.check(lines) == CommandResult {
      exit_code: 1,
      stdout: """
        s.xml:7: contradiction: a valid request was refused with 601 Argument Value Out of Range
            line 6: request SetTarget(NewTarget=30)
          > line 7: refusal with error 601

        thermostat: 14 of 14 advertised behaviors never exercised
            action SetTarget
            action SetMode
            action GetTarget
            action GetMode
            action GetTemperature
            value Target=5
            value Target=30
            event Target
            value Mode=Off
            value Mode=Heat
            value Mode=Eco
            value Temperature=-20
            value Temperature=60
            event Temperature

        Sessions: 0 passed, 1 contradicted, 0 unreadable

        """,
    }
  })
}

test "a device's text can't forge a line of the report" with scenarios {
  with_tool(() => {
    expect thermostat.report_on([event("Target=a&#10;b")]) == """
      s.xml:2: contradiction: the event isn't as advertised: Target="a\u{fffd}b" isn't a valid r4
        > line 2: event Target="a\u{fffd}b"
      """
  })
}

test "a wrong value is shown with the messages that rule it out, and no others" with scenarios {
  with_tool(() => {
    lines = [
      request("SetTarget", "NewTarget=18"),
      reply("SetTarget"),
      request("SetTarget", "NewTarget=19"),
      reply("SetTarget"),
      request("SetTarget", "NewTarget=20"),
      request("SetMode", "NewMode=Cool"),
      refusal(600),
      request("SetTarget", "NewTarget=21"),
      refusal(501),
      request("GetTarget"),
      reply("GetTarget", "CurrentTarget=21.0"),
    ]
    expect thermostat.report_on(with_ids(lines)) == """
      s.xml:12: contradiction: Target is reported as 21, but should be 19 or 20
          line 4: request SetTarget(NewTarget=19)
          line 5: reply SetTargetResponse()
          line 6: request SetTarget(NewTarget=20), never answered
          line 9: request SetTarget(NewTarget=21)
          line 10: refusal with error 501
          line 11: request GetTarget()
        > line 12: reply GetTargetResponse(CurrentTarget=21.0)
      """
  })
}

test "a missing event is shown with the last one that came" with scenarios {
  with_tool(() => {
    lines = [event("Target=18"), request("SetTarget", "NewTarget=19"), reply("SetTarget"), quiet]
    expect thermostat.report_on(lines) == """
      s.xml:5: contradiction: no event announced that Target went from 18 to 19
          line 2: event Target=18
          line 3: request SetTarget(NewTarget=19)
          line 4: reply SetTargetResponse()
        > line 5: quiet
      """
  })
}

test "a missing event is shown with every value that it could have left" with scenarios {
  with_tool(() => {
    set = [18, 19, 20].map(target => request("SetTarget", "NewTarget={target}"))
    lines = [set[0], reply("SetTarget"), set[1], quiet, set[2], reply("SetTarget"), quiet]
    expect thermostat.report_on(lines) == """
      s.xml:8: contradiction: no event announced that Target went from 18 or 19 to 20
          line 2: request SetTarget(NewTarget=18)
          line 3: reply SetTargetResponse()
          line 4: request SetTarget(NewTarget=19), never answered
          line 5: quiet
          line 6: request SetTarget(NewTarget=20)
          line 7: reply SetTargetResponse()
        > line 8: quiet
      """
  })
}

test "a value that a quiet spell ruled out is shown with that spell" with scenarios {
  with_tool(() => {
    lines = [event("Target=18"), request("SetTarget", "NewTarget=19"), quiet, event("Target=19")]
    expect thermostat.report_on(lines) == """
      s.xml:5: contradiction: Target is reported as 19, but should be 18
          line 2: event Target=18
          line 4: quiet
        > line 5: event Target=19
      """
  })
}

fn refused(positions: [Int], code: Int) -> List<Text> {
  positions.flat_map(position => [set(position), refusal(code)])
}

test "of many refusals, the latest three are shown, with the likely cause" with scenarios {
  with_tool(() => {
    lines = reads(20) + refused([50, 50], 501) + refused([1, 2, 3, 4], 601) + reads(50) + [quiet]
    expect small_shutter.report_on(lines) == """
      s.xml:17: contradiction: Position is reported as 50, but should be 20
          line 2: request GetPosition()
          line 3: reply GetPositionResponse(CurrentPosition=20)
          line 6: request SetPosition(NewPosition=50)
          line 7: refusal with error 501
          line 10: request SetPosition(NewPosition=2)
          line 11: refusal with error 601
          line 12: request SetPosition(NewPosition=3)
          line 13: refusal with error 601
          line 14: request SetPosition(NewPosition=4)
          line 15: refusal with error 601
          line 16: request GetPosition()
        > line 17: reply GetPositionResponse(CurrentPosition=50)
          2 other refused or invalid commands are not shown
          1 later message was not checked
      """
  })
}

test "of many refusals with no likely cause, just the latest three are shown" with scenarios {
  with_tool(() => {
    lines = sets(20) + refused([101, 102, 103, 104], 601) + reads(100)
    expect small_shutter.report_on(lines) == """
      s.xml:13: contradiction: Position is reported as 100, but should be 20
          line 2: request SetPosition(NewPosition=20)
          line 3: reply SetPositionResponse()
          line 6: request SetPosition(NewPosition=102)
          line 7: refusal with error 601
          line 8: request SetPosition(NewPosition=103)
          line 9: refusal with error 601
          line 10: request SetPosition(NewPosition=104)
          line 11: refusal with error 601
          line 12: request GetPosition()
        > line 13: reply GetPositionResponse(CurrentPosition=100)
          1 other refused or invalid command is not shown
      """
  })
}

test "a shutter's refusals are chosen from all those since its latest accepted command"
    with scenarios {
  with_tool(() => {
    lines = refused([5], 501) + sets(100) + refused([25, 1, 2, 3, 4], 501) + events_at([50, 25])
    expect roller.report_on(lines) == """
      s.xml:17: contradiction: Position is reported as 25, but should be between 50 and 100
          line 4: request SetPosition(NewPosition=100)
          line 5: reply SetPositionResponse()
          line 6: request SetPosition(NewPosition=25)
          line 7: refusal with error 501
          line 10: request SetPosition(NewPosition=2)
          line 11: refusal with error 501
          line 12: request SetPosition(NewPosition=3)
          line 13: refusal with error 501
          line 14: request SetPosition(NewPosition=4)
          line 15: refusal with error 501
          line 16: event Position=50
        > line 17: event Position=25
          1 other refused or invalid command is not shown
      """
  })
}
