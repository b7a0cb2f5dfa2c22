// Compares the checker with a slow model, which follows every run that an honest blind could have
// made. A message is a contradiction when no run is left. The model calls none of the checker's
// code.
import ./checker
import ./samples { action, argument, event, initial_event, quiet, refusal, reply, request }
import ./samples { range, session_of, variable }

pub table Level | percent: Int {
  low           | 0
  middle        | 50
  high          | 100
}

// The blind's variables. Those that a check passes over come first, so that it has to go on past
// them.
pub table Part | sends_events: Bool | changes_on_its_own: Bool {
  wind         | true               | true
  speed        | false              | false
  position     | true               | false
  tilt         | true               | false
}

pub data Reading { part: Part, level: Level }

pub type Command =
  | set(Reading)
  | get(Part)
  | move(position: Level, speed: Level)  // also shuts the slats, and returns the wind and the tilt
  | open                                 // the position and the tilt go to the top
  | nudge                                // may leave any position, and returns it
  | reset                                // may change anything
  | off_step(Part)                       // invalid

// Every output of an accepted command has the same level.
pub type Outcome = accepted(output: Level) | refused | called_invalid | unanswered

pub data Event { first: Reading, second: Reading? = none, is_initial: Bool = false }

pub type Step = command(Command, Outcome, meanwhile: Event?) | event(Event) | quiet
pub type Steps = List<Step> where it.size <= 12

pub fn blind_xml() -> Text {
  var variables = "", actions = ""
  for part in Part.all {
    flags = "sendEvents='{part.sends_events}' changesOnItsOwn='{part.changes_on_its_own}'"
    variables.add(variable(part.name, "ui1", range("0", "100", "50"), flags))
    actions.add(action("set_{part.name}", arguments("in", [part])))
    actions.add(action("get_{part.name}", arguments("out", [part])))
  }

  moves = arguments("in", [:position, :speed]) + arguments("out", [:wind, :tilt])
  actions.add(action("move", moves, effects([(:tilt, 0)])))
  actions.add(action("open", "", effects([(:position, 100), (:tilt, 100)])))
  actions.add(action("nudge", arguments("out", [:position]), effects([(:position, none)])))
  actions.add(action("reset", ""))
  samples.description_xml(variables, actions)
}

fn arguments(direction: Str, parts: [Part]) -> Text {
  parts.map(part => argument(part.name, direction, part.name)).join("")
}

fn effects(changes: [(Part, Int?)]) -> Text {
  items = changes.map(((part, percent)) => {
    value = percent.map(given => "<value>{given}</value>") else ""
    "<effect><variable>{part.name}</variable>{value}</effect>"
  })

  "<effectList>{items.join("")}</effectList>"
}

pub fn Command.action_name(self) -> Text {
  match self {
    :set(reading) => "set_{reading.part.name}"
    :get(part) => "get_{part.name}"
    :move(_, _) => "move"
    :open => "open"
    :nudge => "nudge"
    :reset => "reset"
    :off_step(part) => "set_{part.name}"
  }
}

pub fn Command.outputs(self) -> List<Part> {
  match self {
    :get(part) => [part]
    :move(_, _) => [:wind, :tilt]
    :nudge => [:position]
    :set(_) | :open | :reset | :off_step(_) => []
  }
}

// The levels that the command may leave the part at. There are none if it leaves the part alone.
pub fn Command.targets(self, part: Part) -> List<Level> {
  match (self, part) {
    (:set(reading), _) if reading.part == part => [reading.level]
    (:move(level, _), :position) | (:move(_, level), :speed) => [level]
    (:move(_, _), :tilt) => [:low]
    (:open, :position | :tilt) => [:high]
    (:nudge, :position) | (:reset, _) => Level.all
    else => []
  }
}

pub fn Event.readings(self) -> List<Reading> {
  if @second is some(second) { [@first, second] } else { [@first] }
}

fn assignments(readings: [Reading]) -> Text {
  readings.map(reading => "{reading.part.name}={reading.level.percent}").join(" ")
}

fn Event.xml(self) -> Text {
  variables = assignments(@readings())
  if @is_initial { initial_event(variables) } else { event(variables) }
}

pub fn Step.xml(self) -> List<Text> {
  match self {
    :command(command, outcome, meanwhile) => {
      inputs: Text = match command {
        :set(reading) => assignments([reading])
        :move(position, speed) => "position={position.percent} speed={speed.percent}"
        :off_step(part) => "{part.name}=51"
        :get(_) | :open | :nudge | :reset => ""
      }

      var lines: List<Text> = [request(command.action_name(), inputs)]
      if meanwhile is some(heard) { lines.push(heard.xml()) }
      match outcome {
        :accepted(level) => {
          outputs = assignments(command.outputs().map(part => Reading { part, level }))
          lines.push(reply(command.action_name(), outputs))
        }
        :refused => lines.push(refusal(501))
        :called_invalid => lines.push(refusal(601))
        :unanswered => {}
      }

      lines
    }
    :event(heard) => [heard.xml()]
    :quiet => [quiet]
  }
}

pub fn as_xml(steps: [Step]) -> List<Text> { steps.flat_map(step => step.xml()) }

// The levels that a part has had, from the one that it last announced to the current one.
pub type Run = List<Level>

pub fn any_start() -> List<Run> { Level.all.map(level => moved([], level)) }

fn moved(run: Run, level: Level) -> Run {
  if run.last() == level { run } else { run + [level] }
}

fn carried_out(runs: [Run], targets: [Level]) -> List<Run> {
  if targets.is_empty() { return runs }
  runs.flat_map(run => targets.map(level => moved(run, level)))
}

fn announced(runs: [Run], part: Part, heard: Event?) -> List<Run> {
  var left: List<Run> = copy runs
  for reading in heard?.readings() else [] {
    if reading.part != part { continue }
    if not part.sends_events { return [] }
    if not part.changes_on_its_own { left = left.flat_map(run => tails_from(run, reading.level)) }
  }

  left
}

fn tails_from(run: Run, level: Level) -> List<Run> {
  var tails = List<Run>()
  for at, had in run {
    if had == level { tails.push(run[at..]) }
  }

  tails
}

// The runs that are left after each of the step's messages. An event that comes before a reply is
// judged knowing that reply. Each part is followed alone, so an unanswered command may have been
// carried out for some parts and not for others.
fn stages(runs: [Run], part: Part, step: Step) -> List<List<Run>> {
  match step {
    :command(command, outcome, meanwhile) => {
      targets = command.targets(part)
      undone = announced(runs, part, meanwhile)
      done = carried_out(undone, targets) + announced(carried_out(runs, targets), part, meanwhile)
      left: List<Run> = match outcome {
        :accepted(_) => done
        :refused | :called_invalid => undone
        :unanswered => done + undone
      }

      is_valid = command is not :off_step(_)
      is_read = command.outputs().has(part) and not part.changes_on_its_own
      var all: List<List<Run>> = if meanwhile is none { [left] } else { [runs, left] }
      match outcome {
        :accepted(level) =>
          all.push(left.filter(run => is_valid and (not is_read or run.last() == level)))
        :refused => all.push(left)
        :called_invalid => all.push(left.filter(_ => not is_valid))
        :unanswered => {}
      }

      all
    }
    :event(heard) => [announced(runs, part, heard)]
    :quiet if part.changes_on_its_own or not part.sends_events => [runs]
    :quiet => [runs.filter(run => run.first() == run.last()).map(run => copy run.last_items(1))]
  }
}

pub fn after(runs: [Run], part: Part, step: Step) -> List<Run> {
  left = stages(runs, part, step).last() else panic("a step has a message")
  if part.changes_on_its_own and not left.is_empty() { return any_start() }
  Set.of(left.map(run => if part.sends_events { run } else { copy run.last_items(1) })).keys()
}

// Every run of every part that fits the steps so far, which took `length` messages.
pub type Blind { runs: List<List<Run>> = Part.all.map(_ => any_start()), length: Size = 0 }

// Returns the position of the step's first message that no honest blind could have sent.
pub fn Blind.objection(self, step: Step) -> Int? {
  offsets = Part.all.filter_map(part => {
    stages(@runs[Int(part)], part, step).find_where(runs => runs.is_empty())
  })

  @length + try offsets.min()
}

pub fn Blind.new() -> Blind { Blind {} }

pub fn Blind.advance(edit self, step: Step) {
  @runs = Part.all.map(part => after(@runs[Int(part)], part, step))
  @length += step.xml().size
}

pub fn first_objection(steps: [Step]) -> Int? {
  var blind = Blind.new()
  for step in steps {
    if blind.objection(step) is some(at) { return at }
    blind.advance(step)
  }

  none
}

// The parts that the first objection is about, in the order that a report would choose among them.
pub fn blamed_parts(steps: [Step]) -> List<Part> {
  var blind = Blind.new()
  for step in steps {
    at = blind.objection(step) else {
      blind.advance(step)
      continue
    }

    offset = at - blind.length
    heard = match step {
      :event(only) => some(only)
      :command(_, _, meanwhile) if offset == 1 => meanwhile
      else => none
    }

    // That a part sends no events comes before anything about a value.
    named = heard?.readings().map(reading => reading.part).sorted_by(part => part.sends_events)
    parts: List<Part> = named else Part.all
    return parts.filter(part => stages(blind.runs[Int(part)], part, step)[offset].is_empty())
  }

  []
}

pub fn is_silent(steps: [Step]) -> Bool {
  steps.all(step => step is :quiet | :command(_, :unanswered, none))
}

// Leaves out each step that an honest blind couldn't take.
pub fn honest(steps: [Step]) -> List<Step> {
  var blind = Blind.new(), kept = List<Step>()
  for step in steps {
    if blind.objection(step) is not none { continue }
    blind.advance(step)
    kept.push(step)
  }

  kept
}

// Takes each reply that may be late as lost. It follows every list of requests that could still be
// waiting, given that replies keep their order and that none comes after a quiet spell.
pub fn with_doubtful_replies_lost(steps: [Step]) -> List<Step> {
  var kept: List<Step> = copy steps, queues: List<List<Text>> = [[]]
  for index, step in steps {
    if step is :quiet { queues = [[]] }
    :command(command, outcome, meanwhile) = step else continue
    for edit queue in queues { queue.push(command.action_name()) }
    if outcome is :unanswered { continue }

    var left = List<List<Text>>()
    for queue in queues {
      for at, name in queue {
        fits = outcome is not :accepted(_) or name == command.action_name()
        if fits { left.push_unique(queue[at + 1..]) }
      }
    }

    if left.any(queue => not queue.is_empty()) {
      kept[index] = :command(command, :unanswered, meanwhile)
    }

    queues = left
  }

  kept
}

// Every reading, every event with one variable, and a quiet spell.
pub fn observations() -> List<Step> {
  var all: List<Step> = [:quiet]
  for part in Part.all {
    for level in Level.all {
      all.push(:command(:get(part), :accepted(level), none))
      all.push(:event(Event { first: Reading { part, level } }))
    }
  }

  all
}

// With four parts, few steps are about the same one. These are all about the position.
pub type Move =
  | set(Level, is_answered: Bool)
  | reset(is_answered: Bool)
  | reading(Level)
  | event(Level)
  | quiet

pub type Moves = List<Move> where it.size <= 12

pub fn Move.step(self) -> Step {
  match self {
    :set(level, is_answered) =>
      :command(:set(Reading { part: :position, level }), answer(is_answered), none)
    :reset(is_answered) => :command(:reset, answer(is_answered), none)
    :reading(level) => :command(:get(:position), :accepted(level), none)
    :event(level) => :event(Event { first: Reading { part: :position, level } })
    :quiet => :quiet
  }
}

fn answer(is_answered: Bool) -> Outcome {
  if is_answered { :accepted(:low) } else { :unanswered }
}

// Takes each step that an honest blind could. Before each, it also tries every observation.
fn compare(steps: [Step]) {
  device = samples.read_description(blind_xml())
  var blind = Blind.new(), lines = List<Text>()
  for next in steps {
    for probe in observations() + [next] {
      found = checker.first_contradiction(device, session_of(lines + probe.xml()))
      expect found?.at == blind.objection(probe)
    }

    if blind.objection(next) is not none { continue }
    blind.advance(next)
    lines.append(next.xml())
  }
}

test "a message is blamed exactly when no honest device could have sent it" (steps: Steps) {
  compare(steps)
}

test "the checker blames what the model does when every step is about one variable" (moves: Moves) {
  compare(moves.map(move => move.step()))
}

test "what comes after a contradiction doesn't move it" (good: Steps, rest: Steps) {
  steps = honest(good) + rest
  device = samples.read_description(blind_xml())
  expect checker.first_contradiction(device, session_of(as_xml(steps)))?.at
    == first_objection(steps)
}
