import ./travel_model { Bench, Exchange, Message, Order }

const whole = Span { low: 0, high: travel_model.top }

fn levels(places: Places) -> List<Int> {
  List.filled_by(travel_model.top + 1, level => level).filter(level => places.has(level))
}

// A travel, with the messages that it has accepted.
data Trial {
  sends_events: Bool,
  travel: Travel = Travel.new(Places.of([whole])),
  session: List<Message> = [],
}

// Returns false if the step is a contradiction. The model has to agree on that, and on the places
// that were possible instead.
fn Trial.follow(edit self, step: [Message]) -> Bool {
  start = @session.size
  for message in step {
    is_accepted = @accepts(message, start)
    expect is_accepted == travel_model.explains(@session + [message], @sends_events)
    if is_accepted {
      @session.push(message)
      continue
    }

    if message is :reply(_) {
      expect levels(@travel.readable_places(start))
        == travel_model.readable_levels(@session, @sends_events)
    } else if message is :event(_) {
      expect levels(@travel.current_places()) == travel_model.current_levels(@session)
    } else {
      expect levels(@travel.resting_places()) == travel_model.resting_levels(@session)
      expect levels(@travel.last_announced()) == travel_model.announced_levels(@session)
    }

    return false
  }

  true
}

fn Trial.accepts(edit self, message: Message, asked_at: Position) -> Bool {
  match message {
    :request(exchange) if exchange.outcome is not :refused => {
      goal: Goal = match exchange.order {
        :set(level) => :within(Span.at(level))
        :stop => :stop
        :move_by => :within(whole)
        :query => return true
      }

      @travel.command(goal, exchange.outcome is :accepted)
      true
    }
    :reply(exchange) if exchange.outcome is :accepted and exchange.output is some(level) =>
      @travel.observe(level, asked_at)
    :event(level) => @travel.announce(level, @session.size)
    :quiet => @travel.settle(@sends_events)
    :request(_) | :reply(_) => true
  }
}

test "a message is accepted just when some travel explains it" (seed: u64) {
  set_time_limit(120s)
  var bench = Bench.new(seed), trial = Trial { sends_events: each(true, false) }
  for _ in 0..60 {
    step = bench.step().filter(message => trial.sends_events or message is not :event(_))
    var next = copy trial
    if not next.follow(step) { continue }
    trial = next
    _ = next.follow([:quiet])
  }
}

// Tries every sequence of `depth` more steps.
fn explore(trial: Trial, steps: [List<Message>], depth: Size) {
  for step in steps {
    var next = copy trial
    if next.follow(step) and depth > 1 { explore(next, steps, depth - 1) }
  }
}

test "every travel of up to four steps with three levels is judged as the model judges it" {
  set_time_limit(120s)
  var steps: List<List<Message>> = [[:quiet]], orders: List<Order> = [:stop, :move_by]
  for level in [0, 2, 3] {
    steps.append([[:event(level)], travel_model.reading(level).messages()])
    orders.push(:set(level))
  }

  for order in orders {
    steps.append([
      Exchange { order }.messages(),
      Exchange { order, outcome: :unanswered }.messages(),
    ])
  }

  explore(Trial { sends_events: true }, steps, 4)
}

test "a late event may be from before or after a reading, and each leaves its own way on" {
  var trial = Trial { sends_events: true }
  lower = Exchange { order: :set(0), outcome: :unanswered }
  steps: List<List<Message>> = [
    [:event(0)],
    Exchange { order: :set(4) }.messages(),
    lower.messages(),
    travel_model.reading(1).messages(),
    [:event(3)],
  ]
  for step in steps { expect trial.follow(step) }
  expect levels(trial.travel.current_places()) == [0, 1, 3, 4]
}

test "an unknown goal may have been the way back from one trip, or the way out on a later one" {
  var trial = Trial { sends_events: true }
  orders: List<Order> = [:move_by, :set(1), :move_by]
  steps = [travel_model.reading(1).messages()]
    + orders.map(order => Exchange { order, outcome: :unanswered }.messages())
    + [
      travel_model.reading(2).messages(),
      Exchange { order: :set(4), output: 2 }.messages([4, 3, 1]),
    ]
  for step in steps { expect trial.follow(step) }
  expect trial.follow([:event(0)])
}

// When an event comes, and whether it has the place of that poll, the one before or the one after.
table Timing     | is_ahead_of_reply: Bool | offset: Int {
  after_reply    | false                   | 0
  late           | false                   | -1
  ahead_of_reply | true                    | 0
  late_but_ahead | true                    | -1
  overtaking     | true                    | 1
}

// A shutter that goes back and forth could have sent a sparse event many trips ago. If the work for
// one grew with that lag, this test would run out of time.
test "a long run of polls takes little time, whenever its events come" {
  (timing, is_certain) = (each(Timing.all), each(true, false))
  (interval, silent) = each((9, 0), (17, 0), (1, 20_000))
  var travel = Travel.new(Places.of([whole]))
  for poll in 0..40_000 {
    if poll % 4 == 0 {
      travel.command(:within(Span.at(place_at(poll + 3))), is_certain)
    }

    // It can't go on from its goal until the next command.
    from = poll + if poll % 4 == 3 { min(timing.offset, 0) } else { timing.offset }
    has_event = poll >= silent and poll % interval == 0
    if has_event and timing.is_ahead_of_reply {
      expect travel.announce(place_at(from), 3 * poll + 1)
    }

    expect travel.observe(place_at(poll), 3 * poll)
    if has_event and not timing.is_ahead_of_reply {
      expect travel.announce(place_at(from), 3 * poll + 2)
    }
  }
}

fn place_at(poll: Int) -> Rank { [1, 2, 3, 4, 3, 2, 1, 0][poll.floor_mod(8)] }
