// Tries the list of behavior that was never exercised. travel.tests has travel up and down.
import server/scenarios { CommandResult, run_command }
import ./tool { blind, save_session, shutter, thermostat, with_tool }
import ../coverage_model { blind_promises, lists_just, shown_by }
import ../model { Steps }
import ../samples { event, quiet, reply, request, with_ids }

test "coverage adds up over sessions, each as far as its first contradiction" with scenarios {
  with_tool(() => {
    save_session("a.xml", "", [event("Position=0")])
    save_session("b.xml", "", [event("Locked=0"), event("Locked=1"), event("Position=100")])
    report = shutter.check_files("a.xml b.xml").stdout
    expect report.contains("shutter: 10 of 14 advertised behaviors never exercised\n")
    expect report.contains("Reset\n    value Position=100\n    value Locked=1\n    value A_ARG")
  })
}

test "each device's sessions exercise its own behavior" with scenarios {
  with_tool(() => {
    measures: List<Text> = [
      request("GetTemperature"),
      reply("GetTemperature", "CurrentTemperature=60"),
    ]
    save_session("room.xml", "device='thermostat'", [event("Temperature=19")] + measures + [quiet])
    moves: List<Text> = [
      event("Position=0 Locked=1"),
      request("Open"),
      reply("Open"),
      event("Position=100"),
      request("MoveBy", "Distance=-100"),
      reply("MoveBy"),
      event("Position=0"),
      request("Reset"),
      reply("Reset"),
      event("Locked=0"),
      quiet,
    ]
    save_session("window.xml", "device='shutter'", moves)
    expect run_command("-d thermostat.xml -d shutter.xml room.xml window.xml") == CommandResult {
      exit_code: 0,
      stdout: """
        room.xml: no contradiction in 4 messages (1 request, 0 refused, 0 unanswered)
        window.xml: no contradiction in 11 messages (3 requests, 0 refused, 0 unanswered)

        thermostat: 11 of 14 advertised behaviors never exercised
            action SetTarget
            action SetMode
            action GetTarget
            action GetMode
            value Target=5
            value Target=30
            event Target
            value Mode=Off
            value Mode=Heat
            value Mode=Eco
            value Temperature=-20

        shutter: 4 of 14 advertised behaviors never exercised
            action SetPosition
            action GetPosition
            action SetLock
            value A_ARG_TYPE_Distance=100

        Sessions: 2 passed, 0 contradicted, 0 unreadable

        """,
    }
  })
}

test "a reply or an event that isn't as advertised exercises nothing" with scenarios {
  with_tool(() => {
    save_session("reply.xml", "", [request("GetTarget"), reply("GetTarget")])
    save_session("event.xml", "", [event("Target=5"), event("Target=5 Mode=Eco")])
    expect thermostat.check_files("reply.xml event.xml") == CommandResult {
      exit_code: 1,
      stdout: """
        reply.xml:3: contradiction: the reply isn't as advertised: CurrentTarget is missing
            line 2: request GetTarget()
          > line 3: reply GetTargetResponse()
        event.xml:3: contradiction: the event isn't as advertised: Mode is advertised as sending no events
          > line 3: event Target=5, Mode=Eco

        thermostat: 12 of 14 advertised behaviors never exercised
            action SetTarget
            action SetMode
            action GetTarget
            action GetMode
            action GetTemperature
            value Target=30
            value Mode=Off
            value Mode=Heat
            value Mode=Eco
            value Temperature=-20
            value Temperature=60
            event Temperature

        Sessions: 0 passed, 2 contradicted, 0 unreadable

        """,
    }
  })
}

// A session that starts honestly, goes on anyhow, and may end with something unreadable.
data Drawn { good: Steps, rest: Steps, is_damaged: Bool }
type DrawnSessions = List<Drawn> where 1 <= it.size <= 3

test "the verdicts, the unexercised behavior and the exit code are the model's" (
  sessions: DrawnSessions,
) with scenarios {
  with_tool(() => {
    var files = "", verdicts = List<Text>(), unexercised = blind_promises(), exit_code = 0
    for number, drawn in sessions {
      steps = model.honest(drawn.good) + drawn.rest
      file = "{number}.xml"
      files.add(" {file}")
      damage: List<Text> = if drawn.is_damaged { ["<noise/>"] } else { [] }
      lines = model.as_xml(steps) + damage

      // The model knows that an unanswered request stayed so, which it takes ids to tell.
      needs_ids = model.first_objection(steps) is not none
        and steps.any(step => step is :command(_, :unanswered, _))
      save_session(file, "", if needs_ids { with_ids(lines) } else { lines })
      if drawn.is_damaged or model.is_silent(steps) {
        exit_code = 2
        continue
      }

      var checked = steps.flat_map(step => shown_by(step))
      if model.first_objection(steps) is some(at) {
        checked.truncate(at)
        verdicts.push("{file}:{at + 2}: contradiction")
        exit_code = max(exit_code, 1)
      } else {
        verdicts.push("{file}: no contradiction")
      }

      unexercised.retain(promise => not checked.any(shown => shown.has(promise)))
    }

    result = blind.check_files(files)
    expect result.exit_code == exit_code

    headlines = result.stdout.lines().filter(line => line.contains(".xml"))
    expect headlines.size == verdicts.size
    for at, verdict in verdicts { expect headlines[at].starts_with(verdict) }

    expect lists_just(result.stdout, unexercised)
  })
}
