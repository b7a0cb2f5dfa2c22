// A slow model of a roller, which is a shutter that travels. It tries every way in which one could
// have moved, a level at a time, and sent a session's events. It calls none of the checker's code.
import random
import ./samples { action, argument, range, variable }

pub const top = 4
pub type Level = Int where 0 <= it <= top

pub type Order = set(Level) | stop | move_by | query
pub type Outcome = accepted | unanswered | refused

// The output only counts if the order is accepted.
pub data Exchange { order: Order, outcome: Outcome = :accepted, output: Level? = none }

pub type Message = request(Exchange) | reply(Exchange) | event(Level) | quiet

// How far the roller has got with the latest request.
type Stage = received | took_hold | done

data Roller {
  level: Level,
  goal: Level,
  stage: Stage = :done,
  sent: Size = 0,  // how many of the session's events it has sent, whether or not they've come
  said: Level,     // the last of those, or the level that it began at
}

// What the roller can do next, with this request in hand and this event as the next one to send.
fn Roller.moves(self, asked: Exchange, event: Level?) -> List<Roller> {
  var all: List<Roller> = [Roller { ..self, level: @level + (@goal - @level).sign() }]
  if event == @level { all.push(Roller { ..self, sent: @sent + 1, said: @level }) }
  if asked.outcome is not :accepted { all.push(Roller { ..self, stage: :done }) }
  if @stage is :took_hold and (asked.output else @level) == @level {
    all.push(Roller { ..self, stage: :done })
  }

  if @stage is :received and asked.outcome is not :refused {
    for goal in 0..=top {
      is_given = match asked.order {
        :set(level) => goal == level
        :stop => goal == @level
        :move_by => true
        :query => goal == @goal
      }

      if is_given { all.push(Roller { ..self, goal, stage: :took_hold }) }
    }
  }

  all
}

// Every state that an honest roller could be in, at the last message or at any time after it.
fn states_after(messages: [Message], sends_events: Bool) -> List<Roller> {
  events = messages.filter_map(message => if message is :event(level) { level } else { none })
  var states = List<Roller>(), asked = Exchange { order: :query }, heard = 0
  for level in 0..=top { states.push(Roller { level, goal: level, said: level }) }
  states = in_time(states, asked, events)
  for message in messages {
    match message {
      :request(exchange) => {
        asked = exchange
        states = states.map(state => Roller { ..state, stage: :received })
      }
      :reply(_) => states.retain(state => state.stage is :done)
      :event(_) => {
        heard += 1
        states.retain(state => sends_events and state.sent >= heard)
      }
      :quiet => states.retain(state => {
        state.stage is :done
          and state.level == state.goal
          and state.sent == heard
          and (state.said == state.level or not sends_events)
      })
    }

    if message is :request(_) | :quiet { states = in_time(states, asked, events) }
  }

  states
}

fn in_time(states: [Roller], asked: Exchange, events: [Level]) -> List<Roller> {
  var found = Set<Roller>(), waiting: List<Roller> = copy states
  while waiting.pop() is some(state) {
    if found.has(state) { continue }
    found.add(state)
    waiting.append(state.moves(asked, events.get(state.sent)))
  }

  found.keys()
}

pub fn explains(messages: [Message], sends_events: Bool) -> Bool {
  not states_after(messages, sends_events).is_empty()
}

// The levels, in rising order, that a field has in the states after these messages.
fn levels_after(messages: [Message], field: fn(Roller) -> Int) -> List<Int> {
  Set.of(states_after(messages, true).map(field)).keys().sorted()
}

pub fn current_levels(messages: [Message]) -> List<Int> {
  levels_after(messages, state => state.level)
}

pub fn resting_levels(messages: [Message]) -> List<Int> {
  levels_after(messages, state => state.goal)
}

pub fn announced_levels(messages: [Message]) -> List<Int> {
  levels_after(messages, state => state.said)
}

// The outputs that a reply to the latest request could have.
pub fn readable_levels(messages: [Message], sends_events: Bool) -> List<Int> {
  at = messages.find_last_where(message => message is :request(_)) else panic("there's a request")
  :request(asked) = messages[at] else panic("it was just found")
  List.filled_by(top + 1, level => level).filter(level => {
    exchange = Exchange { ..asked, output: level }
    explains(
      messages[..at] + [:request(exchange)] + messages[at + 1..] + [:reply(exchange)],
      sends_events,
    )
  })
}

pub fn reading(level: Level) -> Exchange { Exchange { order: :query, output: level } }

// An exchange's messages, with these events ahead of its reply.
pub fn Exchange.messages(self, meanwhile: [Level] = []) -> List<Message> {
  var all: List<Message> = [:request(self)]
  for level in meanwhile { all.push(:event(level)) }
  if @outcome is not :unanswered { all.push(:reply(self)) }
  all
}

// Each session has its own mix of steps, so that some have long runs with no reply or quiet spell.
pub type Bench { rng: random.Rng, kinds: List<Int> }

pub fn Bench.new(seed: u64) -> Bench {
  var rng = random.new(seed)
  kinds = List.filled_by(8, _ => rng.below(10)) + [0, 2, 4]
  Bench { rng, kinds }
}

fn Bench.level(edit self) -> Level { @rng.below(top + 1) }

fn Bench.order(edit self) -> Order {
  match @rng.below(6) {
    0 => :stop
    1 => :move_by
    else => :set(@level())
  }
}

// The messages of one step, which may not be an honest one.
pub fn Bench.step(edit self) -> List<Message> {
  (level, order) = (@level(), @order())
  meanwhile = [@level(), @level(), @level()]
  count = @rng.below(4)
  match @rng.choice(@kinds) else 0 {
    0 | 1 => [:event(level)]
    2 | 3 => reading(level).messages()
    4 | 5 => Exchange { order, outcome: :unanswered }.messages()
    6 => Exchange { order }.messages()
    7 => reading(level).messages(meanwhile[..count])
    8 => {
      outcome = Outcome.all[@rng.below(3)]
      Exchange { order, outcome, output: level }.messages(meanwhile[..count])
    }
    else => [:quiet]
  }
}

// A session that an honest roller could have, from this many tries at a step.
pub fn Bench.honest(edit self, tries: Int, sends_events: Bool) -> List<Message> {
  var session = List<Message>()
  for _ in 0..tries {
    step = @step()
    if explains(session + step, sends_events) { session.append(step) }
  }

  session
}

// The levels are 25 apart. Each order has a second action, which also gives the position.
pub fn description_xml(sends_events: Bool) -> Text {
  effect = "<effectList><effect><variable>P</variable><stop/></effect></effectList>"
  var actions = ""
  for (suffix, output) in [("", ""), ("_get", argument("P", "out", "P"))] {
    actions.add(action("set{suffix}", argument("P", "in", "P") + output))
    actions.add(action("stop{suffix}", output, effect))
    actions.add(action("move_by{suffix}", output, effect.replace("<stop/>", "")))
    actions.add(action("query{suffix}", output, "<effectList/>"))
  }

  flags = "travels='yes' sendEvents='{sends_events}'"
  samples.description_xml(variable("P", "ui1", range("0", "110", "25"), flags), actions)
}

fn Exchange.action_name(self) -> Text {
  name = match @order {
    :set(_) => "set"
    :stop => "stop"
    :move_by => "move_by"
    :query => "query"
  }

  if @output is none { name } else { "{name}_get" }
}

fn assignment(level: Level?) -> Text { level.map(given => "P={given * 25}") else "" }

pub fn as_xml(messages: [Message]) -> List<Text> {
  messages.map(message => match message {
    :request(exchange) => samples.request(
      exchange.action_name(),
      assignment(if exchange.order is :set(level) { level } else { none }),
    )
    :reply(exchange) if exchange.outcome is :refused => samples.refusal(501)
    :reply(exchange) => samples.reply(exchange.action_name(), assignment(exchange.output))
    :event(level) => samples.event(assignment(level))
    :quiet => samples.quiet
  })
}
