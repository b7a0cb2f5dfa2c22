// Tries replies that may be late or may be another request's, and so may be taken as lost.
import server/scenarios { CommandResult }
import ./tool {
  Device, blind, nothing_exercised, save_session, small_shutter, thermostat, with_tool,
}
import ../coverage_model { blind_promises, lists_just, shown_by }
import ../model { Level, Part, Reading, Step, Steps }
import ../samples { accepts, action, argument, asks, event, events_at, orders, quiet, range }
import ../samples { reads, refusal, reply, request, set, sets, tells, variable, with_id, with_ids }
import ../travel_model

test "a reply that may be a late one to an earlier request isn't blamed" with scenarios {
  with_tool(() => {
    (valid, invalid) = (request("SetTarget", "NewTarget=20"), request("SetTarget", "NewTarget=35"))
    result = thermostat.check(
      each(
        [invalid, valid, refusal(601)],
        [valid, invalid, reply("SetTarget")],
        [request("GetMode"), valid, reply("GetMode", "CurrentMode=Eco")],
      )
    )
    expect result.exit_code == 2
    expect result.stderr
      == "promises: s.xml:4: can't tell whether this is a contradiction, since "
        + "the reply on line 4 may be a late one to an earlier request\n"
  })
}

test "a device is blamed if ids show that a reply wasn't late, or if that doesn't matter"
    with scenarios {
  with_tool(() => {
    retried: List<Text> = [request("SetMode", "NewMode=Eco"), request("SetMode", "NewMode=Eco")]
    expect thermostat.report_on(with_ids(retried + [refusal(600)]))
      .starts_with("s.xml:4: contradiction")

    lines = [event("Target=18")] + retried + [reply("SetMode"), event("Target=19")]
    expect thermostat.report_on(lines).starts_with("s.xml:6: contradiction")
  })
}

test "an overdue reply that may be another request's gets nobody blamed" with scenarios {
  with_tool(() => {
    sent = events_at([0]) + [orders(1, 40), orders(1, 41), asks(2), with_id(1, refusal(501))]
    expect small_shutter.check(sent + [tells(2, 0)]).exit_code == 0
    expect small_shutter.check(sent + [tells(2, 60)]).exit_code == 1

    result = small_shutter.check(sent + [tells(2, 40)])
    expect result.exit_code == 2
    expect result.stderr
      == "promises: s.xml:7: can't tell whether this is a contradiction, since "
        + "the reply on line 6 may be to another request with the same id\n"
  })
}

test "a reused id leaves a session undecided, until a contradiction stands without its reply"
    with scenarios {
  with_tool(() => {
    (asked, told) = (request("GetTarget"), reply("GetTarget", "CurrentTarget=25"))
    doubtful: List<Text> = [
      event("Target=10"),
      with_id(1, request("SetTarget", "NewTarget=20")),
      with_id(1, request("SetMode", "NewMode=Cool")),
      with_id(2, asked),
      with_id(1, refusal(501)),
      with_id(2, reply("GetTarget", "CurrentTarget=20")),
    ]
    save_session("undecided.xml", "", doubtful)
    save_session("lost.xml", "", doubtful + [with_id(3, asked), with_id(3, told)])
    expect thermostat.check_files("undecided.xml lost.xml") == CommandResult {
      exit_code: 2,
      stdout: """
        lost.xml:9: contradiction: Target is reported as 25, but should be 20
            line 3: request SetTarget(NewTarget=20), never answered
            line 5: request GetTarget()
            line 7: reply GetTargetResponse(CurrentTarget=20)
            line 8: request GetTarget()
          > line 9: reply GetTargetResponse(CurrentTarget=25)

        thermostat: 12 of 14 advertised behaviors never exercised
            action SetTarget
            action SetMode
            action GetMode
            action GetTemperature
            value Target=5
            value Target=30
            value Mode=Off
            value Mode=Heat
            value Mode=Eco
            value Temperature=-20
            value Temperature=60
            event Temperature

        Sessions: 0 passed, 1 contradicted, 1 unreadable

        """,
      stderr: "promises: undecided.xml:7: can't tell whether this is a contradiction, since "
        + "the reply on line 6 may be to another request with the same id\n",
    }
  })
}

// The refusal is fair if it's the first request's, and a contradiction if it's the second's.
const doubtful_refusal: List<Text> = [set(21), request("GetPosition"), refusal(601), quiet]

test "a reply that may be late doesn't hide a contradiction that stands without it" with scenarios {
  with_tool(() => {
    result = small_shutter.check(doubtful_refusal + sets(200) + [request("GetPosition")])
    expect result.exit_code == 1 and result.stderr == ""
    expect result.stdout == """
      s.xml:7: contradiction: an invalid request was accepted: NewPosition=200 is above the maximum of 100
          line 6: request SetPosition(NewPosition=200)
        > line 7: reply SetPositionResponse()
          1 later message was not checked

      {nothing_exercised}

      Sessions: 0 passed, 1 contradicted, 0 unreadable

      """
  })
}

test "a session whose only contradiction rests on a doubtful reply is undecided" with scenarios {
  with_tool(() => {
    result = small_shutter.check(doubtful_refusal + sets(100))
    expect result.exit_code == 2 and result.stderr.contains("late")
    expect result.stdout
      == "\n{nothing_exercised}\n\nSessions: 0 passed, 0 contradicted, 1 unreadable\n"
  })
}

test "a reply that's taken as lost supports nothing, and exercises nothing" with scenarios {
  with_tool(() => {
    result = small_shutter.check(reads(20) + [set(0)] + sets(100) + reads(0) + reads(50))
    expect result.stdout.starts_with("s.xml:10: contradiction: Position is reported as 50, but")
    expect result.stdout.contains("action SetPosition\n    value Position=100\n    event")

    lines = reads(20) + [set(21), set(40), refusal(601)] + reads(50)
    expect small_shutter.report_on(lines) == """
      s.xml:8: contradiction: Position is reported as 50, but should be 20 or 40
          line 2: request GetPosition()
          line 3: reply GetPositionResponse(CurrentPosition=20)
          line 5: request SetPosition(NewPosition=40), never answered
          line 7: request GetPosition()
        > line 8: reply GetPositionResponse(CurrentPosition=50)
      """
  })
}

test "a request whose overdue reply is taken as lost is shown as never answered" with scenarios {
  with_tool(() => {
    // The second reply is sure, and the first may be the second request's.
    sent = events_at([0]) + [orders(1, 40), orders(1, 41), orders(2, 20), asks(3)]
    report =
      small_shutter.report_on(sent + [with_id(1, refusal(501)), accepts(2)] + events_at([40, 60]))
    expect report.contains("(NewPosition=40), never answered\n")
    expect report.contains("(NewPosition=20), answered late\n")
  })
}

// A shutter with a position and a lock.
fn locking_shutter() -> Device {
  variables = variable("Position", "ui1", range("0", "100", "5")) + variable("Locked", "boolean")
  actions = action("SetPosition", argument("NewPosition", "in", "Position"))
    + action("GetPosition", argument("CurrentPosition", "out", "Position"))
    + action("SetLock", argument("NewLocked", "in", "Locked"))
  Device("locking", samples.description_xml(variables, actions))
}

const unlocked: List<Text> = [event("Position=0 Locked=0")]

test "a missing event is reported for the variable that's certain to lack one" with scenarios {
  with_tool(() => {
    locks: List<Text> = [request("SetLock", "NewLocked=1"), reply("SetLock")]
    expect locking_shutter().check(unlocked + locks + [set(0)] + sets(100) + [quiet])
      == CommandResult {
        exit_code: 1,
        stdout: """
          s.xml:8: contradiction: no event announced that Locked went from 0 to 1
              line 2: event Position=0, Locked=0
              line 3: request SetLock(NewLocked=1)
              line 4: reply SetLockResponse()
            > line 8: quiet

          locking: 3 of 9 advertised behaviors never exercised
              action SetPosition
              action GetPosition
              value Position=100

          Sessions: 0 passed, 1 contradicted, 0 unreadable

          """,
      }
  })
}

test "a wrong value is reported for the variable whose replies aren't in doubt" with scenarios {
  with_tool(() => {
    doubtful: List<Text> = each(
      [set(105), set(60), refusal(501), request("GetPosition")],
      [orders(1, 60), orders(1, 105), asks(2), with_id(1, refusal(501))],
    )
    expect locking_shutter().check(unlocked + doubtful + [event("Position=60 Locked=1")])
      == CommandResult {
        exit_code: 1,
        stdout: """
          s.xml:7: contradiction: Locked is reported as 1, but should be 0
              line 2: event Position=0, Locked=0
            > line 7: event Position=60, Locked=1

          locking: 5 of 9 advertised behaviors never exercised
              action SetPosition
              action GetPosition
              action SetLock
              value Position=100
              value Locked=1

          Sessions: 0 passed, 1 contradicted, 0 unreadable

          """,
      }
  })
}

// Checks a session that has no ids, and expects the model's verdict and unexercised behavior.
fn compare_without_ids(steps: [Step]) {
  result = blind.check(model.as_xml(steps))
  certain = model.with_doubtful_replies_lost(steps)
  suspected = model.first_objection(steps)
  standing = model.first_objection(certain) else {
    expect result.exit_code == if suspected is none { 0 } else { 2 }
    return
  }

  // Where each message that's left is in the whole session.
  var positions = List<Int>(), start = 0
  for index, step in steps {
    for offset in 0..certain[index].xml().size { positions.push(start + offset) }
    start += step.xml().size
  }

  at = positions[standing]
  expect result.exit_code == 1 and result.stdout.starts_with("s.xml:{at + 2}: contradiction")

  // A variable is only blamed if it's wrong without the doubtful replies.
  at_fault = model.blamed_parts(certain)
  for part in Part.all {
    if ["{part.name} is reported", "{part.name} went"].any(words => result.stdout.contains(words)) {
      expect at_fault.has(part)
    }
  }

  stands = suspected == at and at_fault.has(model.blamed_parts(steps)[0])
  (counted, count) = if stands { (copy steps, at) } else { (certain, standing) }
  checked = counted.flat_map(step => shown_by(step))[..count]
  unexercised = blind_promises().filter(promise => not checked.any(shown => shown.has(promise)))
  expect lists_just(result.stdout, unexercised)
}

test "a session is blamed just where the model objects without its doubtful replies" (
  good: Steps,
  rest: Steps,
) with scenarios {
  with_tool(() => {
    raise = model.Command.set(Reading { part: :position, level: :high })
    before = model.honest(good) + [:command(raise, :unanswered, none)]
    for command in [raise, :off_step(:position)] {
      for outcome in [model.Outcome.accepted(:low), :refused, :called_invalid] {
        doubtful = Step.command(command, outcome, none)
        compare_without_ids(before + [doubtful] + rest)
        compare_without_ids(before + [:command(raise, :accepted(:low), none), doubtful] + rest)
      }
    }
  })
}

test "of two variables in one message, only one that's wrong without doubtful replies is blamed" (
  good: Steps,
  position: Level,
  tilt: Level,
) with scenarios {
  with_tool(() => {
    readings = [Reading { part: :position, level: position }, Reading { part: :tilt, level: tilt }]
    for [sure, unsure] in [readings, [readings[1], readings[0]]] {
      changes: List<Step> = [
        :command(:set(sure), :accepted(:low), none),
        :command(:set(Reading { ..unsure, level: :low }), :unanswered, none),
        :command(:set(unsure), :accepted(:low), none),
      ]
      before = model.honest(good + changes)
      compare_without_ids(before + [:quiet])
      for level in Level.all {
        (first, second) = (Reading { ..unsure, level }, Reading { ..sure, level })
        compare_without_ids(before + [:event(model.Event { first, second })])
      }
    }
  })
}

// From the line at `start` on, each reply comes after the next request. It's lost if a quiet spell
// or the end comes first.
fn with_late_replies(lines: [Text], start: Size) -> List<Text> {
  var seen = List<Text>(), on_its_way: Text? = none
  for at, line in lines {
    if at >= start and line.starts_with("<reply") {
      on_its_way = line
      continue
    }

    seen.push(line)
    if line == quiet { on_its_way = none }
    if line.starts_with("<request") and on_its_way.take() is some(late) { seen.push(late) }
  }

  seen
}

test "an honest device is never blamed, whenever its replies start to come late" (steps: Steps)
    with scenarios {
  with_tool(() => {
    honest = model.honest(steps)
    lines = model.as_xml(honest)
    var files = ""
    for start in 0..=lines.size {
      save_session("{start}.xml", "", with_late_replies(lines, start))
      files.add(" {start}.xml")
    }

    report = blind.check_files(files).stdout
    expect report.contains(" passed, 0 contradicted, ")
    expect report.contains("{lines.size}.xml: no contradiction") == not model.is_silent(honest)
  })
}

test "an honest shutter is never blamed, whenever its replies start to come late" (seed: u64)
    with scenarios {
  with_tool(() => {
    device = Device("model", travel_model.description_xml(true))
    var bench = travel_model.Bench.new(seed), files = ""
    lines = travel_model.as_xml(bench.honest(16, true))
    for start in 0..=lines.size {
      save_session("{start}.xml", "", with_late_replies(lines, start))
      files.add(" {start}.xml")
    }

    expect device.check_files(files).stdout.contains(" passed, 0 contradicted, ")
  })
}
