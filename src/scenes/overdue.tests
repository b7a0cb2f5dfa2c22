// Tries replies whose ids show that they came after the next request.
import server/scenarios { CommandResult }
import ./tool { nothing_exercised, roller, save_session, small_shutter, thermostat, with_tool }
import ../samples { accepts, asks, event, events_at, orders, quiet, refusal, reply, request }
import ../samples { stops, tells, with_id }

test "an overdue reply is counted, and the rest of the session is checked" with scenarios {
  with_tool(() => {
    lines = [asks(1), asks(2), tells(1, 0), tells(2, 0), orders(3, 100), accepts(3)]
    expect small_shutter.check(lines + events_at([100]) + [quiet]) == CommandResult {
      exit_code: 0,
      stdout: """
        s.xml: no contradiction in 8 messages (3 requests, 0 refused, 1 unanswered, 1 overdue reply)

        small: 0 of 5 advertised behaviors never exercised

        Sessions: 1 passed, 0 contradicted, 0 unreadable

        """,
    }
  })
}

test "an overdue reply and its request exercise nothing" with scenarios {
  with_tool(() => {
    sent = events_at([0]) + [orders(1, 40), asks(2)] + events_at([40]) + [asks(3)]
    result = small_shutter.check(sent + [accepts(1), tells(2, 40), tells(3, 40), quiet])
    expect result.exit_code == 0
    expect result.stdout == """
      s.xml: no contradiction in 9 messages (3 requests, 0 refused, 2 unanswered, 2 overdue replies)

      small: 2 of 5 advertised behaviors never exercised
          action SetPosition
          value Position=100

      Sessions: 1 passed, 0 contradicted, 0 unreadable

      """
  })
}

test "an overdue reply counts among the later messages" with scenarios {
  with_tool(() => {
    before = events_at([0]) + [asks(1), orders(2, 40), tells(1, 0), accepts(2)]
    later = [asks(4), asks(5), tells(4, 60), tells(5, 60)]
    result = small_shutter.check(before + [asks(3), tells(3, 60)] + later)
    expect result.exit_code == 1
    expect result.stdout == """
      s.xml:8: contradiction: Position is reported as 60, but should be 40
          line 4: request SetPosition(NewPosition=40)
          line 6: reply SetPositionResponse()
          line 7: request GetPosition()
        > line 8: reply GetPositionResponse(CurrentPosition=60)
          4 later messages were not checked

      small: 2 of 5 advertised behaviors never exercised
          action GetPosition
          value Position=100

      Sessions: 0 passed, 1 contradicted, 0 unreadable

      """
  })
}

test "a shutter may have travelled on by the time of an overdue reply" with scenarios {
  with_tool(() => {
    lines = events_at([0])
      + [orders(1, 100), accepts(1)]
      + events_at([25])
      + [asks(2), with_id(3, stops[0])]
      + events_at([50])
      + [tells(2, 30), with_id(3, stops[1])]
      + events_at([55])
      + [quiet, asks(4), tells(4, 55)]
    result = roller.check(lines)
    expect result.exit_code == 0
    expect result.stdout == """
      s.xml: no contradiction in 13 messages (4 requests, 0 refused, 1 unanswered, 1 overdue reply)

      roller: 1 of 8 advertised behaviors never exercised
          travel Position down

      Sessions: 1 passed, 0 contradicted, 0 unreadable

      """
  })
}

test "a reply that no request is waiting for isn't overdue" with scenarios {
  with_tool(() => {
    (lines, line): (List<Text>, Int) = each(
      ([asks(1), asks(2), tells(7, 0), tells(2, 0)], 4),
      ([asks(1), asks(2), tells(1, 0), tells(1, 0), tells(2, 0)], 5),
      ([asks(1), asks(2), tells(2, 0), asks(3), tells(1, 0), tells(3, 0)], 6),
      ([asks(1), quiet, asks(2), tells(1, 0), tells(2, 0)], 5),
    )
    expect small_shutter.check(lines) == CommandResult {
      exit_code: 2,
      stdout: "\n{nothing_exercised}\n\nSessions: 0 passed, 0 contradicted, 1 unreadable\n",
      stderr: "promises: s.xml:{line}: this reply's id isn't that of the latest request\n",
    }
  })
}

test "a missing reply isn't overdue, and an overdue one is something that the device sent"
    with scenarios {
  with_tool(() => {
    expect roller.report_on([asks(1), asks(2), tells(2, 0)])
      == "s.xml: no contradiction in 3 messages (2 requests, 0 refused, 1 unanswered)"
    expect roller.report_on([asks(1), asks(2), with_id(1, refusal(501))])
      == "s.xml: no contradiction in 3 messages (2 requests, 0 refused, 2 unanswered, "
        + "1 overdue reply)"
  })
}

test "a command changes nothing if its refusal is overdue" with scenarios {
  with_tool(() => {
    sent = events_at([0]) + [orders(1, 40), asks(2), with_id(1, refusal(501))]
    expect small_shutter.check(sent + [tells(2, 0)]).exit_code == 0
    expect small_shutter.report_on(sent + [tells(2, 60)])
      .contains("reported as 60, but should be 0\n")
    expect roller.report_on(sent + [tells(2, 20)]).contains("reported as 20, but should be 0\n")
    expect small_shutter.report_on(sent + [tells(2, 40)]) == """
      s.xml:6: contradiction: Position is reported as 40, but should be 0
          line 2: event Position=0
          line 3: request SetPosition(NewPosition=40)
          line 4: request GetPosition()
          line 5: refusal with error 501
        > line 6: reply GetPositionResponse(CurrentPosition=40)
      """
  })
}

test "a request is shown as answered late if its overdue reply isn't shown" with scenarios {
  with_tool(() => {
    sent = events_at([0]) + [orders(1, 40), orders(2, 41), asks(3)]
    expect small_shutter.report_on(sent + [accepts(1), with_id(2, refusal(601)), tells(3, 60)])
      == """
        s.xml:8: contradiction: Position is reported as 60, but should be 0 or 40
            line 2: event Position=0
            line 3: request SetPosition(NewPosition=40), answered late
            line 4: request SetPosition(NewPosition=41), answered late
            line 5: request GetPosition()
          > line 8: reply GetPositionResponse(CurrentPosition=60)
        """
  })
}

test "a request with no reply is shown as never answered, beside one that was answered late"
    with scenarios {
  with_tool(() => {
    sent: List<Text> = [
      event("Target=10"),
      with_id(1, request("SetTarget", "NewTarget=15")),
      with_id(2, request("SetTarget", "NewTarget=20")),
      with_id(3, request("GetTarget")),
    ]
    expect thermostat.report_on(sent + [with_id(2, reply("SetTarget")), event("Target=25")]) == """
      s.xml:7: contradiction: Target is reported as 25, but should be 10 or 15 or 20
          line 2: event Target=10
          line 3: request SetTarget(NewTarget=15), never answered
          line 4: request SetTarget(NewTarget=20), answered late
        > line 7: event Target=25
      """
  })
}

test "each request is shown with what became of it, wherever its reply comes" with scenarios {
  with_tool(() => {
    // Each reply is left out, or comes before the wrong event or after it.
    (one, two) = (each("never", "before", "after"), each("never", "before", "after"))
    if one == "after" and two == "before" { return }

    answer = each(reply("SetPosition"), refusal(501))
    var lines = events_at([0]) + [orders(1, 20), orders(2, 40), asks(3)]
    for now in ["before", "after"] {
      if one == now { lines.push(with_id(1, answer)) }
      if two == now { lines.push(with_id(2, answer)) }
      if now == "before" { lines.append(events_at([60])) }
    }

    report = small_shutter.report_on(lines) + "\n"
    for (position, comes) in [(20, one), (40, two)] {
      // A refusal from before the last supporting message isn't shown.
      if comes != "never" and two == "never" and answer == refusal(501) {
        expect not report.contains("NewPosition={position}")
        continue
      }

      outcome = if comes == "never" {
        ", never answered"
      } else if answer == refusal(501) {
        ""  // The refusal itself is shown.
      } else {
        ", answered late"
      }

      expect report.contains("request SetPosition(NewPosition={position}){outcome}\n")
    }
  })
}

test "a device doesn't get away with a wrong reply because it was overdue" with scenarios {
  with_tool(() => {
    (sent, answer, reason): (Text, Text, Text) = each(
      (orders(1, 200), accepts(1), "an invalid request was accepted"),
      (orders(1, 40), with_id(1, refusal(601)), "a valid request was refused"),
      (asks(1), tells(1, 7), "the reply isn't as advertised"),
      (asks(1), tells(1, 60), "Position is reported as 60, but should be 0\n"),
    )
    lines = events_at([0]) + [sent, orders(2, 60)] + events_at([60]) + [answer, accepts(2)]
    expect small_shutter.report_on(lines).starts_with("s.xml:6: contradiction: {reason}")
    expect roller.report_on(lines).starts_with("s.xml:6: contradiction: {reason}")
  })
}

test "an overdue refusal or acceptance can show a contradiction" with scenarios {
  with_tool(() => {
    refused_late: List<Text> = [
      event("Target=10"),
      with_id(1, request("SetTarget", "NewTarget=20")),
      with_id(2, request("GetTarget")),
      with_id(1, refusal(501)),
      with_id(2, reply("GetTarget", "CurrentTarget=20")),
    ]
    accepted_late: List<Text> = [
      with_id(1, request("SetTarget", "NewTarget=35")),
      with_id(2, request("GetMode")),
      with_id(1, reply("SetTarget")),
      with_id(2, reply("GetMode", "CurrentMode=Off")),
    ]
    save_session("refusal.xml", "", refused_late)
    save_session("accepted.xml", "", accepted_late)
    expect thermostat.check_files("refusal.xml accepted.xml") == CommandResult {
      exit_code: 1,
      stdout: """
        refusal.xml:6: contradiction: Target is reported as 20, but should be 10
            line 2: event Target=10
            line 3: request SetTarget(NewTarget=20)
            line 4: request GetTarget()
            line 5: refusal with error 501
          > line 6: reply GetTargetResponse(CurrentTarget=20)
        accepted.xml:4: contradiction: an invalid request was accepted: NewTarget=35 is above the maximum of 30
            line 2: request SetTarget(NewTarget=35)
          > line 4: reply SetTargetResponse()
            1 later message was not checked

        thermostat: 13 of 14 advertised behaviors never exercised
            action SetTarget
            action SetMode
            action GetTarget
            action GetMode
            action GetTemperature
            value Target=5
            value Target=30
            value Mode=Off
            value Mode=Heat
            value Mode=Eco
            value Temperature=-20
            value Temperature=60
            event Temperature

        Sessions: 0 passed, 2 contradicted, 0 unreadable

        """,
    }
  })
}

test "a contradiction is shown with the overdue replies that it rests on" with scenarios {
  with_tool(() => {
    lines = [orders(1, 100), asks(2), asks(3), accepts(1), tells(2, 0), tells(3, 100)]
    expect small_shutter.check(lines).stdout == """
      s.xml:6: contradiction: Position is reported as 0, but should be 100
          line 2: request SetPosition(NewPosition=100)
          line 3: request GetPosition()
          line 5: reply SetPositionResponse()
        > line 6: reply GetPositionResponse(CurrentPosition=0)
          1 later message was not checked

      {nothing_exercised}

      Sessions: 0 passed, 1 contradicted, 0 unreadable

      """
  })
}

test "an event that overtakes an overdue reply is judged first, and knowing it" with scenarios {
  with_tool(() => {
    expect small_shutter.report_on([asks(1), asks(2)] + events_at([10]) + [tells(1, 20)]) == """
      s.xml:4: contradiction: Position is reported as 10, but should be 20
          line 2: request GetPosition()
        > line 4: event Position=10
          line 5: reply GetPositionResponse(CurrentPosition=20)
          1 later message was not checked
      """

    sent = [asks(1), orders(2, 200), asks(3), tells(1, 20)]
    expect small_shutter.report_on(sent + events_at([10]) + [accepts(2)])
      .starts_with("s.xml:6: contradiction")
    expect small_shutter.report_on(sent + events_at([20]) + [accepts(2)])
      .starts_with("s.xml:7: contradiction")
  })
}
