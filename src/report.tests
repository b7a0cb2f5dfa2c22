// Holds the report of a wrong value or a missing event to the model, on drawn sessions.
import ./checker
import ./model { Level, Move, Moves, Part, Run, Step, Steps }
import ./samples { read_description, session_of }

// The position of each message that the report shows, and of the one that it marks.
fn shown_in(report: Str) -> (List<Int>, List<Int>) {
  var shown = List<Int>(), marked = List<Int>()
  for text in report.lines()[1..] {
    number = text.cut_text("line ").1 else continue
    at = (number.cut(':').0.to_int() else panic("a line has a number")) - 1
    shown.push(at)
    if text.starts_with("  >") { marked.push(at) }
  }

  (shown, marked)
}

// The values that the report's first line says the variable should have, in order of size.
fn expected_in(report: Str) -> List<Int> {
  headline = report.lines()[0]
  listed = headline.cut_text("should be ").1 else headline.cut_text(" to ").1 else ""
  listed.words().filter_map(word => word.to_int()).sorted()
}

// The session as an engineer sees it who only reads the messages at these positions.
fn excerpt(steps: [Step], shown: [Int]) -> List<Step> {
  var kept = List<Step>(), at = 0
  for step in steps {
    if step is :command(command, outcome, meanwhile) {
      heard = if meanwhile is not none and shown.has(at + 1) { meanwhile } else { none }

      // A request and its reply are shown together or not at all.
      if outcome is not :unanswered { expect shown.has(at) == shown.has(at + step.xml().size - 1) }
      if shown.has(at) {
        kept.push(:command(command, outcome, heard))
      } else if heard is some(event) {
        kept.push(:event(event))
      }
    } else if shown.has(at) {
      kept.push(step)
    }

    at += step.xml().size
  }

  kept
}

fn runs_after(steps: [Step], part: Part) -> List<Run> {
  var runs = model.any_start()
  for step in steps { runs = model.after(runs, part, step) }
  runs
}

fn possible_after(steps: [Step], part: Part) -> List<Int> {
  runs = runs_after(steps, part)
  Level.all.filter(level => runs.any(run => run.last() == level)).map(level => level.percent)
}

fn concerns(step: Step, part: Part) -> Bool {
  match step {
    :command(:off_step(target), _, _) => target == part
    :command(command, _, _) => not command.targets(part).is_empty() or command.outputs().has(part)
    :event(event) => event.readings().any(reading => reading.part == part)
    :quiet => part.sends_events
  }
}

// Ends an honest session with each observation in turn, and examines the reports that result.
fn examine(steps: [Step]) {
  device = read_description(model.blind_xml())
  for last in model.observations() {
    recorded = session_of(model.as_xml(steps + [last]))
    found = checker.first_contradiction(device, recorded) else continue
    :wrong_value(mismatch) | :missing_event(mismatch) = found.breach else continue
    part = Part.from_name(mismatch.variable.name) else panic("every variable is a part")
    report = contradicted("s.xml", recorded, found)
    (shown, marked) = shown_in(report)
    expect marked == [recorded.messages.size - 1]
    expect expected_in(report) == possible_after(steps, part)

    // The messages that are shown lead to those values by themselves, and rule out the last one.
    grounds = excerpt(steps, shown)
    expect runs_after(grounds + [last], part).is_empty()
    expect grounds.all(step => concerns(step, part))
    expect possible_after(grounds, part) == expected_in(report)
  }
}

test "the supporting messages are enough to show the contradiction, and are all about it" (
  steps: Steps,
) {
  examine(model.honest(steps))
}

test "the same holds when every step is about one variable" (moves: Moves) {
  examine(model.honest(moves.map(move => move.step())))
}

// Turns each two events in a row into one that has both values.
fn with_joined_events(steps: [Step]) -> List<Step> {
  var joined = List<Step>()
  for step in steps {
    if step is :event(next) and joined.last() is some(:event(last)) and last.second is none {
      joined[joined.size - 1] = :event(model.Event { ..last, second: next.first })
    } else {
      joined.push(step)
    }
  }

  joined
}

test "the same holds when an event has two values of that variable" (
  before: Moves,
  first: Level,
  second: Level,
  later: Moves,
) {
  moves = before + [:event(first), :event(second)] + later
  steps = with_joined_events(model.honest(moves.map(move => move.step())))
  for count in 1..=steps.size { examine(steps[..count]) }
}

test "a command that shouldn't have counted is shown with the wrong value that follows it" (
  moves: Moves,
  level: Level,
) {
  (command, outcome): (model.Command, model.Outcome) = each(
    (:off_step(:position), :accepted(:low)),
    (:off_step(:position), :unanswered),
    (:off_step(:position), :called_invalid),
    (:open, :refused),
  )
  steps = model.honest(moves.map(move => move.step()))
  heard = model.Event { first: model.Reading { part: :position, level } }
  recorded = session_of(model.as_xml(steps + [:command(command, outcome, heard)]))
  found = checker.first_contradiction(read_description(model.blind_xml()), recorded) else return
  if found.breach is :wrong_value(_) {
    expect shown_in(contradicted("s.xml", recorded, found)).0.has(model.as_xml(steps).size)
  }
}

test "the value that an open-ended command left is shown with all that it rests on" {
  moves: List<Move> = each(
    [:event(:low), :reset(false), :event(:high)],
    [:reset(false), :event(:low), :reading(:high), :event(:high)],
  )
  examine(moves.map(move => move.step()))
}
