// Compares the checker with a slow model, which follows every run that an honest shutter could have
// made. A message is a contradiction when no run is left. The model calls none of the checker's
// code.
import ./checker
import ./samples { event, initial_event, quiet, refusal, reply, request, session_of, shutter }

table Level | percent: Int {
  low       | 0
  middle    | 50
  high      | 100
}

type Command = set(Level) | open | reset | off_step
type Outcome = accepted | refused | unanswered

type Step =
  | command(Command, Outcome, event_meanwhile: Level?)
  | reading(Level)
  | event(Level)
  | quiet

type Steps = List<Step> where it.size <= 12

// The levels that the shutter has had, from the one that it last announced to the current one.
type Run = List<Level>

fn moved(run: Run, level: Level) -> Run {
  if run.last() == level { run } else { run + [level] }
}

fn carried_out(runs: [Run], command: Command) -> List<Run> {
  levels: List<Level> = match command {
    :set(level) => [level]
    :open => [:high]
    :reset => Level.all
    :off_step => []
  }

  runs.flat_map(run => levels.map(level => moved(run, level)))
}

fn announced(runs: [Run], heard: Level?) -> List<Run> {
  level = heard else return runs
  var left = List<Run>()
  for run in runs {
    for at, had in run {
      if had == level { left.push(run[at..]) }
    }
  }

  left
}

fn after(runs: [Run], step: Step) -> List<Run> {
  left: List<Run> = match step {
    :command(command, outcome, heard) => {
      done =
        carried_out(announced(runs, heard), command) + announced(carried_out(runs, command), heard)
      match outcome {
        :accepted => done
        :refused => announced(runs, heard)
        :unanswered => done + announced(runs, heard)
      }
    }
    :reading(level) => runs.filter(run => run.last() == level)
    :event(level) => announced(runs, level)
    :quiet => runs.filter(run => run.first() == run.last()).map(run => copy run.last_items(1))
  }

  Set.of(left).keys()
}

fn as_xml(step: Step, announce: fn(Str) -> Text) -> List<Text> {
  match step {
    :command(command, outcome, heard) => {
      (name, inputs): (Str, Text) = match command {
        :set(level) => ("SetPosition", "NewPosition={level.percent}")
        :open => ("Open", "")
        :reset => ("Reset", "")
        :off_step => ("SetPosition", "NewPosition=51")
      }

      var lines: List<Text> = [request(name, inputs)]
      if heard is some(level) { lines.push(announce("Position={level.percent}")) }
      if outcome is :accepted { lines.push(reply(name)) }
      if outcome is :refused { lines.push(refusal(501)) }
      lines
    }
    :reading(level) => [
      request("GetPosition"),
      reply("GetPosition", "CurrentPosition={level.percent}"),
    ]
    :event(level) => [announce("Position={level.percent}")]
    :quiet => [quiet]
  }
}

// Takes each step that an honest shutter could. Before each, it also tries every observation.
fn compare(start: Level?, steps: Steps, is_new_subscription: Bool) {
  device = shutter()
  var runs = Level.all.map(level => moved([], level)), lines = List<Text>()
  var opening = List<Step>()
  if start is some(level) { opening.push(:event(level)) }

  var has_heard = false
  for next in opening + steps {
    probes =
      Level.all.flat_map(level => [Step.reading(level), Step.event(level)]) + [Step.quiet, next]
    for probe in probes {
      added = as_xml(probe, variables => if has_heard or not is_new_subscription {
        event(variables)
      } else {
        initial_event(variables)
      })

      found = checker.first_contradiction(device, session_of(lines + added))
      if found is some(contradiction) {
        expect after(runs, probe).is_empty() and contradiction.at >= lines.size
      } else {
        expect not after(runs, probe).is_empty()
      }
    }

    if after(runs, next).is_empty() { continue }
    runs = after(runs, next)
    lines.append(as_xml(next, variables => if has_heard or not is_new_subscription {
      event(variables)
    } else {
      initial_event(variables)
    }))

    if next is :event(_) | :command(_, _, some(_)) { has_heard = true }
  }
}

test "a device is blamed exactly when no honest one could have done the same" (
  start: Level,
  steps: Steps,
  is_new_subscription: Bool,
) {
  compare(start, steps, is_new_subscription)
}

test "the same holds if the session starts with nothing known" (
  steps: Steps,
  is_new_subscription: Bool,
) {
  compare(none, steps, is_new_subscription)
}
