// Holds the report of a wrong value or a missing event to the model, on drawn sessions.
import ./checker
import ./model { Level, Move, Moves, Part, Run, Step, Steps }
import ./samples { read_description, session_of }
import ./travel_model

// The position of each message that the report shows, and of the one that it marks.
fn shown_in(report: Str) -> (List<Int>, List<Int>) {
  var shown = List<Int>(), marked = List<Int>()
  for text in report.lines()[1..] {
    number = text.cut_text("line ").1 else continue
    at = (number.cut(':').0.to_int() else panic("a line has a number")) - 1
    shown.push(at)
    if text.starts_with("  >") { marked.push(at) }
  }

  (shown, marked)
}

// The values that the report's first line says the variable should have, in order of size.
fn expected_in(report: Str) -> List<Int> {
  headline = report.lines()[0]
  listed = headline.cut_text("should be ").1 else headline.cut_text(" to ").1 else ""
  listed.words().filter_map(word => word.to_int()).sorted()
}

// The session as an engineer sees it who only reads the messages at these positions.
fn excerpt(steps: [Step], shown: [Int]) -> List<Step> {
  var kept = List<Step>(), at = 0
  for step in steps {
    if step is :command(command, outcome, meanwhile) {
      heard = if meanwhile is not none and shown.has(at + 1) { meanwhile } else { none }

      // A request and its reply are shown together or not at all.
      if outcome is not :unanswered { expect shown.has(at) == shown.has(at + step.xml().size - 1) }
      if shown.has(at) {
        kept.push(:command(command, outcome, heard))
      } else if heard is some(event) {
        kept.push(:event(event))
      }
    } else if shown.has(at) {
      kept.push(step)
    }

    at += step.xml().size
  }

  kept
}

fn runs_after(steps: [Step], part: Part) -> List<Run> {
  var runs = model.any_start()
  for step in steps { runs = model.after(runs, part, step) }
  runs
}

fn possible_after(steps: [Step], part: Part) -> List<Int> {
  runs = runs_after(steps, part)
  Level.all.filter(level => runs.any(run => run.last() == level)).map(level => level.percent)
}

fn concerns(step: Step, part: Part) -> Bool {
  match step {
    :command(:off_step(target), _, _) => target == part
    :command(command, _, _) => not command.targets(part).is_empty() or command.outputs().has(part)
    :event(event) => event.readings().any(reading => reading.part == part)
    :quiet => part.sends_events
  }
}

// Ends an honest session with each observation in turn, and examines the reports that result.
fn examine(steps: [Step]) {
  device = read_description(model.blind_xml())
  for last in model.observations() {
    recorded = session_of(model.as_xml(steps + [last]))
    found = checker.first_contradiction(device, recorded) else continue
    :wrong_value(mismatch) | :missing_event(mismatch) = found.breach else continue
    part = Part.from_name(mismatch.variable.name) else panic("every variable is a part")
    report = contradicted("s.xml", recorded, found)
    (shown, marked) = shown_in(report)
    expect marked == [recorded.messages.size - 1]
    expect expected_in(report) == possible_after(steps, part)

    // The messages that are shown lead to those values by themselves, and rule out the last one.
    grounds = excerpt(steps, shown)
    expect runs_after(grounds + [last], part).is_empty()
    expect grounds.all(step => concerns(step, part))
    expect possible_after(grounds, part) == expected_in(report)
  }
}

test "the supporting messages are enough to show the contradiction, and are all about it" (
  steps: Steps,
) {
  examine(model.honest(steps))
}

test "the supporting messages are enough when every step is about one variable" (moves: Moves) {
  examine(model.honest(moves.map(move => move.step())))
}

// Turns each two events in a row into one that has both values.
fn with_joined_events(steps: [Step]) -> List<Step> {
  var joined = List<Step>()
  for step in steps {
    if step is :event(next) and joined.last() is some(:event(last)) and last.second is none {
      joined[joined.size - 1] = :event(model.Event { ..last, second: next.first })
    } else {
      joined.push(step)
    }
  }

  joined
}

test "the supporting messages are enough when an event has two values of one variable" (
  before: Moves,
  first: Level,
  second: Level,
  later: Moves,
) {
  moves = before + [:event(first), :event(second)] + later
  steps = with_joined_events(model.honest(moves.map(move => move.step())))
  for count in 1..=steps.size { examine(steps[..count]) }
}

test "a command that shouldn't have counted is shown with the wrong value that follows it" (
  moves: Moves,
  level: Level,
) {
  (command, outcome): (model.Command, model.Outcome) = each(
    (:off_step(:position), :accepted(:low)),
    (:off_step(:position), :unanswered),
    (:off_step(:position), :called_invalid),
    (:open, :refused),
  )
  steps = model.honest(moves.map(move => move.step()))
  heard = model.Event { first: model.Reading { part: :position, level } }
  recorded = session_of(model.as_xml(steps + [:command(command, outcome, heard)]))
  found = checker.first_contradiction(read_description(model.blind_xml()), recorded) else return
  if found.breach is :wrong_value(_) {
    expect shown_in(contradicted("s.xml", recorded, found)).0.has(model.as_xml(steps).size)
  }
}

// A command that changes nothing, as it's refused or invalid.
type Attempt = set(Level) | other(model.Command) | off_step(is_answered: Bool)
type Attempts = List<Attempt> where it.size <= 12

fn Attempt.parts(self) -> (model.Command, model.Outcome) {
  match self {
    :set(level) => (:set(model.Reading { part: :position, level }), :refused)
    :other(command) => (command, :refused)
    :off_step(true) => (:off_step(:position), :called_invalid)
    :off_step(false) => (:off_step(:position), :unanswered)
  }
}

test "the latest three attempts and the likely cause are shown, and the rest are counted" (
  attempts: Attempts,
) {
  // The position is low, and that has yet to be announced.
  var lines = model.as_xml([Move.event(:middle).step(), Move.set(:low, true).step()])
  var tried = List<(List<Int>, List<Level>)>()  // each one's messages, and what it could have set
  for attempt in attempts {
    (command, outcome) = attempt.parts()
    sent = Step.command(command, outcome, none).xml()
    if concerns(:command(command, outcome, none), :position) and command is not :get(_) {
      tried.push((List.filled_by(sent.size, at => lines.size + at), command.targets(:position)))
    }

    lines.append(sent)
  }

  device = read_description(model.blind_xml())
  for last in [Move.reading(:middle), :reading(:high), :event(:high), :quiet] {
    cause = tried.find_last_where(((_, targets)) => {
      last is :reading(level) | :event(level) and targets == [level]
    })

    var expected: List<Int> = if last is :reading(_) { [1, 2] } else { [0, 1, 2] }, left_out = 0
    for index, (positions, _) in tried {
      is_shown = index >= tried.size - 3 or cause == index
      if is_shown { expected.extend(positions) } else { left_out += 1 }
    }

    recorded = session_of(lines + last.step().xml())
    for at in lines.size..recorded.messages.size { expected.push(at) }

    found = checker.first_contradiction(device, recorded) else panic("each ending is wrong")
    report = contradicted("s.xml", recorded, found)
    expect shown_in(report).0 == expected

    counted: Text = match left_out {
      0 => ""
      1 => "    1 other refused or invalid command is not shown"
      else => "    {left_out} other refused or invalid commands are not shown"
    }

    expect report.lines()[1 + expected.size..].join("\n") == counted
  }
}

test "the value that an open-ended command left is shown with all that it rests on" {
  moves: List<Move> = each(
    [:event(:low), :reset(false), :event(:high)],
    [:reset(false), :event(:low), :reading(:high), :event(:high)],
  )
  examine(moves.map(move => move.step()))
}

fn in_stretches(levels: [Int]) -> Text {
  firsts = levels.filter(level => not levels.has(level - 1))
  lasts = levels.filter(level => not levels.has(level + 1))
  var listed = List<Text>()
  for at, first in firsts {
    listed.push(
      if first == lasts[at] { "{first * 25}" } else { "between {first * 25} and {lasts[at] * 25}" }
    )
  }

  listed.join(" or ")
}

// What the model finds wrong with the last message, which has to be the first that it can't
// explain.
fn travel_verdict(messages: [travel_model.Message], sends_events: Bool) -> Text {
  earlier = messages[..messages.size - 1]
  expect travel_model.explains(earlier, sends_events)
    and not travel_model.explains(messages, sends_events)
  (level, expected) = match messages[earlier.size] {
    :reply(exchange) => (
      exchange.output else panic("only an output is blamed"),
      travel_model.readable_levels(earlier, sends_events),
    )
    :event(announced) => (announced, travel_model.current_levels(earlier))
    else => {
      (from, to) = (travel_model.announced_levels(earlier), travel_model.resting_levels(earlier))
      return "no event announced that P went from {in_stretches(from)} to {in_stretches(to)}"
    }
  }

  "P is reported as {level * 25}, but should be {in_stretches(expected)}"
}

test "a travel is blamed as the model blames it, from a few messages that are enough" (seed: u64) {
  set_time_limit(120s)
  sends_events = each(true, false)
  device = read_description(travel_model.description_xml(sends_events))
  var bench = travel_model.Bench.new(seed)
  honest = bench.honest(Int(seed % 40), sends_events)
  for _ in 0..8 {
    messages =
      honest + bench.step().filter(message => sends_events or message is not :event(_)) + [:quiet]
    recorded = session_of(travel_model.as_xml(messages))
    found = checker.first_contradiction(device, recorded) else {
      expect travel_model.explains(messages, sends_events)
      continue
    }

    report = contradicted("s.xml", recorded, found)
    verdict = travel_verdict(messages[..found.at + 1], sends_events)
    expect report.lines()[0] == "s.xml:{found.at + 1}: contradiction: {verdict}"

    shown = shown_in(report).0.filter(at => at <= found.at)
    expect travel_verdict(shown.map(at => messages[at]), sends_events) == verdict
    expect shown.count(at => messages[at] is :event(_)) <= 5

    latest = messages[..found.at].find_last_where(message => {
      message is :request(exchange)
        and exchange.outcome is :accepted
        and exchange.order is not :query
    })

    if latest is some(command) { expect shown.has(command) }
  }
}
