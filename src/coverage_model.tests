// A slow model of what model.tests' blind advertises, and what each of its messages exercises. It
// calls none of the checker's code.
import ./model { Level, Part, Reading, Step }

// The blind's promises, as the report words them and in its order.
pub fn blind_promises() -> List<Text> {
  actions = Part.all.flat_map(part => ["set_{part.name}", "get_{part.name}"])
  var all = (actions + ["move", "open", "nudge", "reset"]).map(name => "action {name}")
  for part in Part.all {
    all.append(["value {part.name}=0", "value {part.name}=100"])
    if part.sends_events { all.push("event {part.name}") }
  }

  all
}

// What each of the step's messages shows.
pub fn shown_by(step: Step) -> List<List<Text>> {
  match step {
    :command(command, outcome, meanwhile) => {
      var shown: List<List<Text>> = [[]]
      if meanwhile is some(heard) { shown.push(shown_by_event(heard)) }
      match outcome {
        :accepted(output) => shown.push(shown_by_success(command, output))
        :refused | :called_invalid => shown.push([])
        :unanswered => {}
      }

      shown
    }
    :event(heard) => [shown_by_event(heard)]
    :quiet => [[]]
  }
}

fn shown_by_event(heard: model.Event) -> List<Text> {
  heard.readings().flat_map(reading => ["event {reading.part.name}", value_promise(reading)])
}

fn shown_by_success(command: model.Command, output: Level) -> List<Text> {
  var readings = command.outputs().map(part => Reading { part, level: output })
  for part in Part.all {
    if command.targets(part) is [level] { readings.push(Reading { part, level }) }
  }

  readings.map(reading => value_promise(reading)) + ["action {command.action_name()}"]
}

fn value_promise(reading: Reading) -> Text { "value {reading.part.name}={reading.level.percent}" }

pub fn lists_just(report: Str, unexercised: [Text]) -> Bool {
  listed = unexercised.map(promise => "    {promise}\n").join("")
  title = "blind: {unexercised.size} of 23 advertised behaviors never exercised"
  report.contains("\n{title}\n{listed}\nSessions: ")
}
